// Keeps the recording in step with the clock. A voice is recorded as it arrives, and silence fills
// the time that no voice covers.
import rate_limit { Bucket, BucketLimit }
import ./sound { frame_duration }

// How late a speaker's next frame may be before silence is recorded. Without this, a network's
// jitter would put gaps in their words.
const grace_period = 200ms

// A voice comes at the pace of real time, though a network may deliver two seconds of it at once.
const voice_pace = BucketLimit { n: 1, per: frame_duration, burst: 100 }

pub type Timekeeper {
  pub readonly recorded_until: MonotonicTime,
  allowance: Bucket,
  expects_voice: Bool = false,
}

pub fn Timekeeper.new(now: MonotonicTime) -> Timekeeper {
  Timekeeper { recorded_until: now, allowance: Bucket.full(voice_pace, now) }
}

pub spec fn Timekeeper.is_within_pace(self, now: MonotonicTime) -> Bool {
  @allowance.remaining(voice_pace, now) >= 1
}

// Accounts for one frame of a voice, or returns false if it's coming too fast.
pub fn Timekeeper.admit_voice(edit self, now: MonotonicTime) -> Bool {
  claim result or identical(self, old self)

  var allowance = @allowance
  if allowance.try_take(voice_pace, now) is not :allowed { return false }
  @allowance = allowance
  @recorded_until += frame_duration
  @expects_voice = true
  true
}

// Accounts for the silence that's due, and returns its number of frames.
pub fn Timekeeper.take_silence(edit self, now: MonotonicTime) -> Size {
  gap = now - @recorded_until
  if gap < (if @expects_voice { grace_period } else { frame_duration }) { return 0 }

  @account_for_silence(gap / frame_duration)
}

// Like `take_silence`, for the end of a marked silence, which mustn't come up short. It doesn't
// wait for a late voice, and it rounds up.
pub fn Timekeeper.take_all_silence(edit self, now: MonotonicTime) -> Size {
  // A gap of some 36,000 years has no room to be rounded up, and no gathering outlasts a day.
  claim 20ms * result >= min(now - old @recorded_until, 24h)

  gap = now - @recorded_until
  if gap <= 0s { return 0 }

  @account_for_silence(gap.round_up(frame_duration) / frame_duration)
}

fn Timekeeper.account_for_silence(edit self, count: Size) -> Size {
  @recorded_until += frame_duration * count
  @expects_voice = false
  count
}

// When a voice has run ahead of the clock, the silence after it normally makes up the difference.
// This lets that silence have its full length instead.
pub fn Timekeeper.forget_lead(edit self, now: MonotonicTime) {
  @recorded_until = min(@recorded_until, now)
}
