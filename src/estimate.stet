// Roughly when a listener will catch up.
import ./place { Place }
import ./recording { Recording }
import ./sound { Speed, frame_duration, normal_speed }

// The gathering is expected to go on pausing and praying as much as it has in this many of its
// latest frames.
const recent_frames = 10m / frame_duration

pub data Estimate {
  behind_by: Duration,
  time_needed: Duration?,  // none if they wouldn't catch up in the time that's left
  speed: Speed,            // at which it takes that long
}

// What the gathering will add for a listener to hear, while they're catching up.
pub type Outlook = nothing_more | more(max_frames: Size)

pub fn catching_up(
  listener: Place,
  recorded: Recording,
  name: Str,
  chosen: Speed,
  outlook: Outlook,
) -> Estimate {
  backlog =
    place.playing_time(listener.unconfirmed) + time_of_others(recorded, listener.next, name, chosen)
  time_needed: Duration? = match outlook {
    :nothing_more => backlog
    :more(max_frames) => time_to_overtake(recorded, backlog, chosen, max_frames)
  }

  Estimate { behind_by: frame_duration * listener.lag(recorded, name), time_needed, speed: chosen }
}

// The gathering goes on while they listen, so only the time that's saved shortens the backlog.
fn time_to_overtake(
  recorded: Recording,
  backlog: Duration,
  chosen: Speed,
  max_frames: Size,
) -> Duration? {
  recent = min(recent_frames, recorded.size())
  saved = frame_duration * recent - time_from(recorded, recorded.size() - recent, chosen)
  if saved == 0s { return none }

  frames_needed = backlog * recent / saved
  if frames_needed > max_frames { none } else { frame_duration * frames_needed }
}

// Like `time_from`, without the listener's own voice. Some of that may be trimmed too, as when
// their microphone was open during a pause.
fn time_of_others(recorded: Recording, start: Size, name: Str, chosen: Speed) -> Duration {
  var time = time_from(recorded, start, chosen)
  for own in recorded.own_stretches(start, name) {
    time -= time_from(recorded, own.start, chosen) - time_from(recorded, own.end, chosen)
  }

  time
}

// How long the frames from frame `start` on take to play, for someone who's catching up.
fn time_from(recorded: Recording, start: Size, chosen: Speed) -> Duration {
  marked = recorded.marked_from(start)
  hurried = recorded.size() - start - recorded.trimmed_from(start) - marked
  frame_duration * marked + frame_duration * hurried * normal_speed / chosen
}
