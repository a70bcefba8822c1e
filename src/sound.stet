// A frame's worth of sound, and how it's judged to hold speech.

pub const frame_duration = 20ms
const samples_per_frame = 320  // 16 kHz

// Signed 16-bit samples in one channel, low byte first.
pub type Samples = List<u8> where it.size == 2 * samples_per_frame

// How fast a frame is played, as a percentage.
pub type Speed = Int where 100 <= it <= 200
pub const normal_speed: Speed = 100

// How long a frame takes to play. It's rounded up to the microsecond, so that the rounding never
// gets anyone ahead. Over four hours it takes at most 0.72 s from the second that they're sent
// ahead.
pub fn time_at(speed: Speed) -> Duration {
  claim result.micros() == micros_at(speed)

  1us * (frame_duration.micros() * normal_speed).ceil_div(speed)
}

pub spec fn micros_at(speed: Speed) -> Int {
  claim 10_000 <= result <= 20_000

  (20_000 * 100).ceil_div(speed)
}

// A loudness, as the root mean square of the samples.
pub type Level = Int where 1 <= it <= 32_767

// About 50 dB below full scale. It errs toward speech, because keeping a noisy pause only costs
// time, while trimming a frail voice loses words.
pub const default_speech_level: Level = 100

// A frame's sample, read from its two bytes.
spec fn sample_at(samples: Samples, index: Int) -> Int {
  unsigned = Int(samples.get(2 * index) else 0) + 256 * Int(samples.get(2 * index + 1) else 0)
  if unsigned < 32_768 { unsigned } else { unsigned - 65_536 }
}

spec fn total_of(samples: Samples, count: Int) -> Int {
  range_list(0, count).sum(index => sample_at(samples, index))
}

spec fn squared(number: Int) -> Int { number * number }

// The squares of the first `count` samples' distances from a center, added up. The center and the
// distances are 320 times their true size, so that a mean needs no rounding.
spec fn spread_around(center: Int, samples: Samples, count: Int) -> Int {
  range_list(0, count).sum(index => squared(320 * sample_at(samples, index) - center))
}

// Whether the root mean square of the samples, around their mean, is at least `level`.
pub spec fn reaches_level(samples: Samples, level: Int) -> Bool {
  spread_around(total_of(samples, 320), samples, 320) >= 320 * squared(320 * level)
}

spec fn total_of_squares(samples: Samples, count: Int) -> Int {
  range_list(0, count).sum(index => squared(sample_at(samples, index)))
}

// The spread can be worked out from two totals, which take only one pass.
proof fn spread_from_totals(center: Int, samples: Samples, count: Int) {
  require count >= 0

  claim spread_around(center, samples, count)
    == 320 * 320 * total_of_squares(samples, count)
      - 2 * 320 * center * total_of(samples, count)
      + count * squared(center)

  if count > 0 { spread_from_totals(center, samples, count - 1) }
}

// Loudness is measured around the samples' mean, since a cheap microphone can add a steady offset
// that nobody hears.
pub fn holds_speech(samples: Samples, speech_level: Level) -> Bool {
  claim result == reaches_level(samples, speech_level)

  var sum = 0, sum_of_squares = 0
  for index in 0..samples_per_frame {
    invariant sum == total_of(samples, index) and sum_of_squares == total_of_squares(samples, index)

    bits = samples.le16(2 * index) else panic("a frame has all of its samples")
    sample = Int(i16.wrap(bits))
    sum += sample
    sum_of_squares += sample * sample
  }

  proof spread_from_totals(sum, samples, 320)

  // This compares the variance with the level's square, scaled so that nothing is rounded.
  samples_per_frame * sum_of_squares - sum * sum >= (samples_per_frame * speech_level).pow(2)
}
