// Whose voice enters the gathering, and how it's recorded.
part of gathering

// **Speech.** A voice is recorded as holding speech exactly if it reaches the speech level.
spec fn Gathering.judges_speech_by_level(self) -> Bool {
  every number in 0..@recorded.size() {
    if @recorded.frame(number).voice is some(voice) {
      voice.holds_speech == sound.reaches_level(voice.samples.value, @speech_level)
    }
  }
}

// **No voice from the past.** Each new voice is the speaker's, who was hearing the present.
spec fn Gathering.has_no_voice_from_the_past(self, earlier: Gathering) -> Bool {
  every number in earlier.recorded.size()..@recorded.size() {
    if @recorded.frame(number).voice is some(voice) {
      earlier.turns.holder == :speaker(voice.speaker)
        and earlier.is_hearing_the_present(voice.speaker)
    }
  }
}

spec fn Gathering.is_hearing_the_present(self, name: Str) -> Bool {
  @members.get(name) is some(member)
    and not member.is_away
    and @time_behind(name) <= 1.5s
    and has_heard_the_others(member.place, @recorded, name)
}

// **No word is lost.** A voice enters exactly if it's in turn, live and within its pace.
spec fn Gathering.may_speak(self, name: Str, now: MonotonicTime) -> Bool {
  @phase() is :open
    and @turns.holder == :speaker(name)
    and @counts_as_live(name)
    and @timekeeper.is_within_pace(now)
}

// Only a voice, or the end of a prayer, gives the others more to hear.
spec fn Gathering.recording_follows(self, earlier: Gathering, name: Str, command: Command) -> Bool {
  match command {
    // **A member's own voice never puts them behind.**
    :voice(samples) => @has_just_recorded(earlier, name, samples)
      and @time_behind(name) == earlier.time_behind(name)
      and @counts_as_live(name)
    :lead(:amen | :end) if earlier.is_praying => true
    else => @recorded.size() == earlier.recorded.size()
  }
}

spec fn Gathering.has_just_recorded(self, earlier: Gathering, name: Str, samples: Samples) -> Bool {
  @recorded.size() == earlier.recorded.size() + 1
    and @recorded.frame(earlier.recorded.size()).voice is some(voice)
    and voice.speaker == name
    and voice.samples.value == samples
}

fn Gathering.speak(edit self, name: Str, samples: Samples, now: MonotonicTime) fails Refusal {
  claim if @members.has(name) { succeeds == (old self).may_speak(name, now) }
  claim if succeeds {
    @has_just_recorded(old self, name, samples)
  } else {
    identical(self, old self)
  }

  claim if @members.has(name) { @frames_behind(name) == (old self).frames_behind(name) }
  claim @is_praying == old @is_praying
  claim if succeeds and @is_praying {
    @has_added_cue(old self, now)
  } else {
    @prayer_cues == old @prayer_cues
  }

  if @phase() is not :open { fail :not_open }
  if @standing(name) is not :live { fail :behind }
  if not @turns.holder.is_speaker(name) { fail :not_your_turn }
  if not @timekeeper.admit_voice(now) { fail :too_fast }
  if @is_praying { @timekeeper.forget_lead(now) }

  holds_speech = sound.holds_speech(samples, @speech_level)
  voice = Voice { speaker: name, samples: Frozen.of(samples), holds_speech }
  @recorded.append(Frame { voice, is_marked: @is_praying })
  if @is_praying {
    @prayer_cues = proof_only(@prayer_cues + [Cue { at: now, frame: @recorded.size() }])
  }
}
