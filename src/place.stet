// One listener's private place in the recording.
//
// A frame that has been sent may still be on its way, or waiting to be played. So the place only
// moves past it when the listener confirms that they've heard it.
import ./recording { Recording }
import ./sound { Speed, normal_speed }

const max_unconfirmed = 50

// A listener is live once they're within 0.3 s of the present, and until they trail it by over
// 1.5 s. The gap between the two keeps a network's jitter from switching them back and forth.
const caught_up_lag = 15
const max_live_lag = 75

// A frame's speed is fixed when it's sent.
pub data SentFrame { number: Size, speed: Speed }

pub type Place {
  pub readonly next: Size = 0,  // the first frame that hasn't been sent or skipped
  // the frames that have been sent but not yet heard
  pub readonly unconfirmed: List<SentFrame> = [],
  pub readonly has_caught_up: Bool = false,
}
  claim is_rising(@unconfirmed)
  claim every sent in @unconfirmed { sent.number < @next }
  claim @unconfirmed.size <= 50

pub spec fn is_rising(frames: [SentFrame]) -> Bool {
  every later in 0..frames.size {
    every earlier in 0..later { frames[earlier].number < frames[later].number }
  }
}

spec fn includes(frames: [SentFrame], number: Int) -> Bool {
  frames.any(sent => sent.number == number)
}

// Whether a listener has to be sent this frame, because it holds speech or is marked for prayer.
// Nobody is sent their own voice.
pub spec fn is_owed(frame: recording.Frame, name: Str) -> Bool {
  match frame.voice {
    some(voice) => voice.speaker != name and (voice.holds_speech or frame.is_marked)
    none => frame.is_marked
  }
}

pub fn playing_time(frames: [SentFrame]) -> Duration {
  1us * frames.sum(sent => sound.time_at(sent.speed).micros())
}

pub fn Place.at_start() -> Place {
  claim result.next == 0 and result.unconfirmed.is_empty()

  Place {}
}

// The first frame that the listener may have yet to hear.
pub fn Place.position(self) -> Size {
  claim result == @next or includes(@unconfirmed, result)
  claim every sent in @unconfirmed { result <= sent.number }

  @unconfirmed.first()?.number else @next
}

// How many frames the listener is behind. Their own voice never counts, since they aren't sent it.
pub fn Place.lag(self, recorded: Recording, name: Str) -> Int {
  claim max(result, 0) == recorded.count_of_others(@position(), name)

  own_count = recorded.own_stretches(@position(), name).sum(own => own.end - own.start)
  recorded.size() - @position() - own_count
}

pub fn Place.is_live(self, recorded: Recording, name: Str) -> Bool {
  @lag(recorded, name) <= if @has_caught_up { max_live_lag } else { caught_up_lag }
}

// Moves on through the recording, and returns the frames to send, which take at most
// `allowance` to play.
pub fn Place.advance(
  edit self,
  recorded: Recording,
  name: Str,
  chosen: Speed,
  allowance: Duration,
) -> List<SentFrame> {
  // **Once and in order.**
  claim is_rising(result) and @next >= old @next
  claim every sent in result {
    old @next <= sent.number < @next and sent.number < recorded.size()
  }

  claim @unconfirmed == old @unconfirmed + result

  // **No word and no marked silence is skipped.**
  claim every number in old @next..@next {
    if is_owed(recorded.frame(number), name) { includes(result, number) }
  }

  // Nor is one held back, unless the listener has been sent all that they can take. Only a pause
  // that's still going on may wait, and only for a listener who is behind.
  claim if playing_time(result) + 20ms <= allowance and @unconfirmed.size < max_unconfirmed {
    every number in @next..recorded.size() {
      recorded.frame(number).is_pause() and not (old self).is_live(recorded, name)
    }
  }

  claim result.is_empty() or playing_time(result) <= allowance
  claim every sent in result { not recorded.frame(sent.number).is_from(name) }
  claim @has_caught_up
    == ((old self).is_live(recorded, name) or recorded.count_of_others(@position(), name) <= 15)

  // **Nothing is trimmed for a live listener.**
  claim if (old self).is_live(recorded, name) {
    every number in old @next..@next {
      includes(result, number) or recorded.frame(number).is_from(name)
    }
  }

  // For any other, just the middle of each long pause is, and at most the newest 100 ms wait.
  claim if not (old self).is_live(recorded, name) {
    every number in old @next..@next {
      includes(result, number)
        == not (recorded.frame(number).is_from(name) or recorded.is_deep_in_pause(number))
    }
  }

  claim if playing_time(result) + 20ms <= allowance and @unconfirmed.size < max_unconfirmed {
    @next >= recorded.size() - 5
  }

  // **Only a listener who is still behind is hurried,** and never through a prayer.
  claim every sent in result {
    sent.speed == if @has_caught_up or recorded.frame(sent.number).is_marked { 100 } else { chosen }
  }

  is_live = @is_live(recorded, name)
  @next = skip_from(recorded, @next, name, is_live)

  // Sending a frame doesn't make it heard, so nothing below brings the listener any closer.
  @has_caught_up = is_live or @lag(recorded, name) <= caught_up_lag

  room = max_unconfirmed - @unconfirmed.size
  var frames = List<SentFrame>(), next = @next, time_left = allowance
  while next < recorded.size() and frames.size < room {
    if not is_live and recorded.fate(next) is :undecided { break }
    speed = if @has_caught_up or recorded.frame(next).is_marked { normal_speed } else { chosen }
    if sound.time_at(speed) > time_left { break }
    time_left -= sound.time_at(speed)
    frames.push(SentFrame { number: next, speed })
    next = skip_from(recorded, next + 1, name, is_live)
  }

  @next = next
  @unconfirmed.extend(frames)
  frames
}

// The first frame from `start` on that's neither the listener's own voice nor trimmed for them.
// Each of those is skipped in one step, since it may be hours long and everyone is waiting.
fn skip_from(recorded: Recording, start: Size, name: Str, is_live: Bool) -> Size {
  var next = start
  while next < recorded.size() {
    if recorded.frame(next).is_from(name) {
      next = recorded.end_of_stretch(next)
    } else if not is_live and recorded.fate(next) is :trimmed {
      next = recorded.end_of_trim(next)
    } else {
      break
    }
  }

  next
}

// Notes that the listener has heard frame `last_heard`, and those that were sent before it. Returns
// false if they haven't been sent that far.
pub fn Place.confirm(edit self, last_heard: Size) -> Bool {
  claim result == (last_heard < old @next)
  claim @next == old @next and @position() >= old @position()
  claim every sent: SentFrame {
    @unconfirmed.has(sent)
      == ((old @unconfirmed).has(sent) and (sent.number > last_heard or not result))
  }

  if last_heard >= @next { return false }
  @unconfirmed.retain(sent => sent.number > last_heard)
  true
}

// Goes back to the first frame that wasn't confirmed, since the rest went with a lost connection.
pub fn Place.rewind(edit self) {
  claim @next == old @position() and @unconfirmed.is_empty()

  self = Place { next: @position() }
}
