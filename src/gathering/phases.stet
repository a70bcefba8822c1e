// How the gathering begins, keeps time and ends.
part of gathering

// A gathering ends by itself at this length, which bounds the relay's memory.
const max_frames = 4h / sound.frame_duration

// A time on the clock, and the number of the first frame that was recorded after it.
data Cue { at: MonotonicTime, frame: Size }

// Whether the frames since a cue take at least as long to play as the clock took to reach `until`.
// Only the gathering's four hours can cut that short.
spec fn Gathering.covers(self, cue: Cue, until: MonotonicTime) -> Bool {
  cue.frame <= @recorded.size()
    and (20ms * (@recorded.size() - cue.frame) >= until - cue.at or 20ms * @recorded.size() >= 4h)
}

// Whatever time has been accounted for since `begin` has been recorded.
spec fn Gathering.covers_time_since_begin(self) -> Bool {
  @covers(Cue { at: @began_at, frame: 0 }, until: @timekeeper.recorded_until)
}

// A tick records silence as it passes: within 200 ms, and never ahead of the clock.
spec fn Gathering.has_kept_time(self, earlier: Gathering, now: MonotonicTime) -> Bool {
  20ms * (@recorded.size() - earlier.recorded.size())
      <= max(now - earlier.timekeeper.recorded_until, 0s)
    and if @phase() is :open {
      now - @timekeeper.recorded_until < 200ms and now - @began_at < 20ms * @recorded.size() + 200ms
    }
}

// Of the commands, only `begin` and `end` change the phase.
spec fn Gathering.phase_follows(
  self,
  earlier: Gathering,
  command: Command,
  now: MonotonicTime,
) -> Bool {
  match command {
    :lead(:begin) => @declared_phase is :open and @began_at == now
    :lead(:end) => @declared_phase is :ended and @began_at == earlier.began_at
    else => @declared_phase == earlier.declared_phase and @began_at == earlier.began_at
  }
}

fn Gathering.phase(self) -> Phase {
  claim result == if 20ms * @recorded.size() < 4h { @declared_phase } else { :ended }

  if @recorded.size() >= max_frames { :ended } else { @declared_phase }
}

fn Gathering.begin(edit self, now: MonotonicTime) fails Refusal {
  if @phase() is not :waiting { fail :already_begun }
  @declared_phase = :open
  @timekeeper = Timekeeper.new(now)
  @began_at = proof_only(now)
}

fn record_silence(edit recorded: Recording, count: Size, is_marked: Bool) {
  claim recorded.continues(old recorded)
  claim recorded.size() == max(old recorded.size(), min(old recorded.size() + count, max_frames))
  claim every number in old recorded.size()..recorded.size() {
    recorded.frame(number).voice is none and recorded.frame(number).is_marked == is_marked
  }

  for _ in 0..min(count, max_frames - recorded.size()) {
    recorded.append(Frame { voice: none, is_marked })
  }
}

// ## Running out of memory

pub fn Gathering.next_growth(self) -> Int { @recorded.next_growth() }

// Ends an open gathering at its last frame, as four hours do, and returns whether it was open.
// Unlike `end` it records nothing, so it needs no memory.
pub fn Gathering.cut_short(edit self) -> Bool {
  claim result == ((old self).phase() is :open)
  claim identical(self, Gathering {
    ..old self,
    declared_phase: if result { :ended } else { old @declared_phase },
  })

  if @phase() is not :open { return false }
  @declared_phase = :ended
  true
}
