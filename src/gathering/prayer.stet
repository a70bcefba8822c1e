// The silences that the leader marks for prayer.
part of gathering

// **Marks.** A frame is marked exactly if it's recorded during a prayer.
spec fn Gathering.has_marked_just_prayer(self, earlier: Gathering) -> Bool {
  every number in earlier.recorded.size()..@recorded.size() {
    @recorded.frame(number).is_marked == earlier.is_praying
  }
}

// Whatever time has been accounted for since a cue has been recorded, and marked. Only a prayer has
// cues, and none comes before the gathering.
spec fn Gathering.covers_prayer_so_far(self) -> Bool {
  (if @is_praying { @declared_phase is not :waiting } else { @prayer_cues.is_empty() })
    and every cue in @prayer_cues { @is_marked_from(cue, until: @timekeeper.recorded_until) }
}

// A prayer lasts from `pray` until `amen` or the end.
//
// **A marked silence is never shortened.** When a prayer ends, its frames cover all the time since
// `pray`. They also cover the time since each voice in it, so a burst can't stand in for silence.
spec fn Gathering.prayer_follows(
  self,
  earlier: Gathering,
  command: Command,
  now: MonotonicTime,
) -> Bool {
  match command {
    :lead(:pray) => @is_praying and @has_added_cue(earlier, now)
    :voice(_) if earlier.is_praying => @is_praying and @has_added_cue(earlier, now)
    :lead(:amen | :end) => not @is_praying
      and every cue in earlier.prayer_cues { @is_marked_from(cue, until: now) }
    else => @is_praying == earlier.is_praying and @prayer_cues == earlier.prayer_cues
  }
}

spec fn Gathering.is_marked_from(self, cue: Cue, until: MonotonicTime) -> Bool {
  @covers(cue, until)
    and every number in cue.frame..@recorded.size() { @recorded.frame(number).is_marked }
}

spec fn Gathering.has_added_cue(self, earlier: Gathering, now: MonotonicTime) -> Bool {
  @prayer_cues == earlier.prayer_cues + [Cue { at: now, frame: @recorded.size() }]
}

fn Gathering.begin_prayer(edit self, now: MonotonicTime) {
  proved require @declared_phase is :open

  claim @has_added_cue(old self, now)

  @timekeeper.forget_lead(now)
  @is_praying = true
  @prayer_cues = proof_only(@prayer_cues + [Cue { at: now, frame: @recorded.size() }])
}

fn Gathering.end_prayer(edit self, now: MonotonicTime) {
  claim every cue in old @prayer_cues { @is_marked_from(cue, until: now) }

  if @is_praying {
    record_silence(edit @recorded, @timekeeper.take_all_silence(now), is_marked: true)
  }

  @is_praying = false
  @prayer_cues = proof_only([])
}
