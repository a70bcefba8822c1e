// One listener's private place in the recording.
//
// A frame that has been sent may still be on its way, or waiting to be played. So the place only
// moves past it when the listener confirms that they've heard it.
import ./recording { Recording }
import ./sound { Speed, normal_speed }

const max_unconfirmed = 50

// A listener is live once they're within 0.3 s of the present, and until they trail it by over
// 1.5 s. The gap between the two keeps a network's jitter from switching them back and forth.
const caught_up_lag = 15
const max_live_lag = 75

// A frame's speed is fixed when it's sent.
pub data SentFrame { number: Size, speed: Speed }

pub type Place {
  pub readonly next: Size = 0,  // the first frame that hasn't been sent or skipped
  // the frames that have been sent but not yet heard
  pub readonly unconfirmed: List<SentFrame> = [],
  pub readonly has_caught_up: Bool = false,
}
  claim is_rising(@unconfirmed)
  claim every sent in @unconfirmed { sent.number < @next }
  claim @unconfirmed.size <= 50

pub spec fn is_rising(frames: [SentFrame]) -> Bool {
  every later in 0..frames.size {
    every earlier in 0..later { frames[earlier].number < frames[later].number }
  }
}

spec fn includes(frames: [SentFrame], number: Int) -> Bool {
  frames.any(sent => sent.number == number)
}

// Whether a listener has to be sent this frame, because it holds speech or is marked for prayer.
// Nobody is sent their own voice.
pub spec fn is_owed(frame: recording.Frame, name: Str) -> Bool {
  match frame.voice {
    some(voice) => voice.speaker != name and (voice.holds_speech or frame.is_marked)
    none => frame.is_marked
  }
}

pub spec fn micros_to_play(frames: [SentFrame]) -> Int {
  frames.sum(sent => sound.micros_at(sent.speed))
}

pub fn playing_time(frames: [SentFrame]) -> Duration {
  require frames.size <= max_unconfirmed

  claim result.micros() == micros_to_play(frames)
  claim 0s <= result <= 1s

  var total = 0s
  for at, sent in frames {
    invariant total.micros() == micros_to_play(frames[..at]) and 0 <= total.micros() <= 20_000 * at

    total += sound.time_at(sent.speed)
  }

  total
}

pub fn Place.at_start() -> Place {
  claim result.next == 0 and result.unconfirmed.is_empty()

  Place {}
}

// The first frame that the listener may have yet to hear.
pub fn Place.position(self) -> Size {
  claim result == @next or includes(@unconfirmed, result)
  claim every sent in @unconfirmed { result <= sent.number }

  @unconfirmed.first()?.number else @next
}

// How many frames the listener is behind. Their own voice never counts, since they aren't sent it.
pub fn Place.lag(self, recorded: Recording, name: Str) -> Int {
  claim max(result, 0) == recorded.count_of_others(@position(), name)
  claim result >= 0 or @position() > recorded.size()

  own_count = recorded.own_stretches(@position(), name).sum(own => own.end - own.start)
  recorded.size() - @position() - own_count
}

pub spec fn Place.counts_as_live(self, recorded: Recording, name: Str) -> Bool {
  recorded.count_of_others(@position(), name) <= if @has_caught_up { 75 } else { 15 }
}

pub fn Place.is_live(self, recorded: Recording, name: Str) -> Bool {
  claim result == @counts_as_live(recorded, name)

  @lag(recorded, name) <= if @has_caught_up { max_live_lag } else { caught_up_lag }
}

// Moves on through the recording, and returns the frames to send, which take at most
// `allowance` to play.
pub fn Place.advance(
  edit self,
  recorded: Recording,
  name: Str,
  chosen: Speed,
  allowance: Duration,
) -> List<SentFrame> {
  // **Once and in order.**
  claim is_rising(result) and @next >= old @next
  claim every sent in result {
    old @next <= sent.number < @next and sent.number < recorded.size()
  }

  claim @unconfirmed == old @unconfirmed + result
  claim @next <= max(old @next, recorded.size())

  // **No word and no marked silence is skipped.**
  claim every number in old @next..@next {
    if is_owed(recorded.frame(number), name) { includes(result, number) }
  }

  // Nothing is held back, unless the listener has been sent all that they can take. Only the newest
  // 100 ms of a pause that's still going on may wait, and only for a listener who is behind.
  claim if micros_to_play(result) + 20_000 <= allowance.micros()
      and @unconfirmed.size < max_unconfirmed {
    @next >= recorded.size() - 5 and every number in @next..recorded.size() {
      recorded.frame(number).is_pause() and not (old self).counts_as_live(recorded, name)
    }
  }

  // Nobody is sent more than they can take, or their own voice.
  claim result.is_empty() or micros_to_play(result) <= allowance.micros()
  claim every sent in result { not recorded.frame(sent.number).is_from(name) }

  // A listener has caught up if they were live, or are now within 0.3 s of the present.
  claim @has_caught_up
    == ((old self).counts_as_live(recorded, name)
      or recorded.count_of_others(@position(), name) <= 15)

  // **Nothing is trimmed for a live listener.**
  claim if (old self).counts_as_live(recorded, name) {
    every number in old @next..@next {
      includes(result, number) or recorded.frame(number).is_from(name)
    }
  }

  // For any other, just the middle of each long pause is.
  claim if not (old self).counts_as_live(recorded, name) {
    every number in old @next..@next {
      includes(result, number)
        == not (recorded.frame(number).is_from(name) or recorded.is_deep_in_pause(number))
    }
  }

  // **Only a listener who is still behind is hurried,** and never through a prayer.
  claim every sent in result {
    sent.speed == if @has_caught_up or recorded.frame(sent.number).is_marked { 100 } else { chosen }
  }

  is_live = @is_live(recorded, name)
  @next = skip_from(recorded, @next, name, is_live)

  // Sending a frame doesn't make it heard, so nothing below brings the listener any closer.
  @has_caught_up = is_live or @lag(recorded, name) <= caught_up_lag

  room = max_unconfirmed - @unconfirmed.size
  var frames = List<SentFrame>(), next = @next, time_left = allowance
  while next < recorded.size() and frames.size < room {
    invariant time_left.micros() == allowance.micros() - micros_to_play(frames)
    invariant frames.is_empty() or time_left >= 0s
    invariant next >= recorded.size() or not is_skipped(recorded, next, name, is_live)

    if not is_live and recorded.fate(next) is :undecided { break }
    speed = if @has_caught_up or recorded.frame(next).is_marked { normal_speed } else { chosen }
    if sound.time_at(speed) > time_left { break }
    time_left -= sound.time_at(speed)
    frames.push(SentFrame { number: next, speed })
    next = skip_from(recorded, next + 1, name, is_live)
  }

  @next = next
  @unconfirmed.extend(frames)
  frames
}

spec fn is_skipped(recorded: Recording, number: Int, name: Str, is_live: Bool) -> Bool {
  recorded.frame(number).is_from(name) or (not is_live and recorded.is_deep_in_pause(number))
}

// The first frame from `start` on that's neither the listener's own voice nor trimmed for them.
// Each of those is skipped in one step, since it may be hours long and everyone is waiting.
fn skip_from(recorded: Recording, start: Size, name: Str, is_live: Bool) -> Size {
  claim start <= result <= max(start, recorded.size())
  claim every number in start..result { is_skipped(recorded, number, name, is_live) }
  claim result >= recorded.size() or not is_skipped(recorded, result, name, is_live)

  var next = start
  while next < recorded.size() {
    if recorded.frame(next).is_from(name) {
      next = recorded.end_of_stretch(next)
    } else if not is_live and recorded.fate(next) is :trimmed {
      next = recorded.end_of_trim(next)
    } else {
      break
    }
  }

  next
}

// Whether a frame has been sent or skipped, so that the listener may confirm it.
pub fn Place.has_passed(self, number: Size) -> Bool { number < @next }

// Whether all that has changed is that the frames up to `last_heard` now count as heard.
pub spec fn Place.has_confirmed(self, earlier: Place, last_heard: Int) -> Bool {
  @next == earlier.next and @has_caught_up == earlier.has_caught_up and every sent: SentFrame {
    @unconfirmed.has(sent) == (earlier.unconfirmed.has(sent) and sent.number > last_heard)
  }
}

// Notes that the listener has heard frame `last_heard`, and those that were sent before it.
pub fn Place.confirm(edit self, last_heard: Size) {
  require @has_passed(last_heard)

  claim @has_confirmed(old self, last_heard) and @position() >= old @position()

  @unconfirmed.retain(sent => sent.number > last_heard)
}

// Goes back to the first frame that wasn't confirmed, since the rest went with a lost connection.
pub fn Place.rewind(edit self) {
  claim @next == old @position() and @unconfirmed.is_empty()

  self = Place { next: @position() }
}
