// A frame's worth of sound, and how it's judged to hold speech.

pub const frame_duration = 20ms
const samples_per_frame = 320  // 16 kHz

// Signed 16-bit samples in one channel, low byte first.
pub type Samples = List<u8> where it.size == 2 * samples_per_frame

// A loudness, as the root mean square of the samples.
pub type Level = Int where 1 <= it <= 32_767

// About 50 dB below full scale. It errs toward speech, because keeping a noisy pause only costs
// time, while trimming a frail voice loses words.
pub const default_speech_level: Level = 100

// Loudness is measured around the samples' mean, since a cheap microphone can add a steady offset
// that nobody hears.
pub fn holds_speech(samples: Samples, speech_level: Level) -> Bool {
  var sum = 0, sum_of_squares = 0
  for index in 0..samples_per_frame {
    bits = samples.le16(2 * index) else panic("a frame has all of its samples")
    sample = Int(i16.wrap(bits))
    sum += sample
    sum_of_squares += sample * sample
  }

  // This compares the variance with the level's square, scaled so that nothing is rounded.
  samples_per_frame * sum_of_squares - sum * sum >= (samples_per_frame * speech_level).pow(2)
}
