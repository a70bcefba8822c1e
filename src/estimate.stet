// Roughly when a listener will catch up.
import ./place { Place }
import ./recording { Recording }
import ./sound { frame_duration }

// The gathering is expected to go on pausing as much as it has in this many of its latest frames.
const recent_frames = 10m / frame_duration

pub data Estimate {
  behind_by: Duration,
  time_needed: Duration?,  // none if there have been too few pauses to say
}

// `frames_left` is the most that the gathering can still add, which is 0 once it has ended.
pub fn catching_up(listener: Place, recorded: Recording, name: Str, frames_left: Size) -> Estimate {
  behind_by = frame_duration * listener.lag(recorded, name)
  to_play = listener.unconfirmed.size + count_to_send(recorded, listener.next, name)
  if frames_left == 0 {
    return Estimate { behind_by, time_needed: frame_duration * to_play }
  }

  recent = min(recent_frames, recorded.size())
  trimmed = recorded.trimmed_from(recorded.size() - recent)
  if trimmed == 0 { return Estimate { behind_by, time_needed: none } }

  // A frame is added for each one that's played, so only the trimmed ones shorten the backlog.
  frames_needed = to_play * recent / trimmed
  if frames_needed > frames_left { return Estimate { behind_by, time_needed: none } }
  Estimate { behind_by, time_needed: frame_duration * frames_needed }
}

// How many frames from frame `start` on are neither trimmed nor the listener's own voice. Some may
// be both, as when their microphone was open during a pause.
fn count_to_send(recorded: Recording, start: Size, name: Str) -> Int {
  own_untrimmed = recorded.own_stretches(start, name)
    .sum(own => untrimmed_from(recorded, own.start) - untrimmed_from(recorded, own.end))
  untrimmed_from(recorded, start) - own_untrimmed
}

fn untrimmed_from(recorded: Recording, start: Size) -> Int {
  recorded.size() - start - recorded.trimmed_from(start)
}
