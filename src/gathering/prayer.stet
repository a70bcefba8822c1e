// The silences that the leader marks for prayer.
part of gathering

spec fn Gathering.is_marked_from(self, cue: Cue, until: MonotonicTime) -> Bool {
  @covers(cue, until)
    and every number in cue.frame..@recorded.size() { @recorded.frame(number).is_marked }
}

spec fn Gathering.has_added_cue(self, earlier: Gathering, now: MonotonicTime) -> Bool {
  @prayer_cues == earlier.prayer_cues + [Cue { at: now, frame: @recorded.size() }]
}

fn Gathering.end_prayer(edit self, now: MonotonicTime) {
  claim every cue in old @prayer_cues { @is_marked_from(cue, until: now) }

  if @is_praying {
    record_silence(edit @recorded, @timekeeper.take_all_silence(now), is_marked: true)
  }

  @is_praying = false
  @prayer_cues = proof_only([])
}
