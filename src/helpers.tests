// What the tests of several modules share.
import ./recording { Frame, Recording, Voice }
import ./sound { Samples }

// Small counts, for generated tests.
pub type Few = Int where 0 <= it <= 8
pub type Frames = Int where 0 <= it <= 90

// A square wave, whose root mean square around `offset` is `amplitude`.
pub fn tone(amplitude: Int, offset: Int = 0) -> Samples {
  var bytes = List<u8>()
  for index in 0..320 {
    bytes.put_le16(u16.wrap(if index % 32 < 16 { offset + amplitude } else { offset - amplitude }))
  }

  bytes
}

// Builds a frame from its symbol: `S` is Lee's speech, `A` is Ann's, `,` is Lee's quiet microphone,
// `.` is a silence and `P` is a silence that's marked for prayer.
pub fn frame_of(symbol: u8) -> Frame {
  samples = Frozen.of(tone(0))
  voice: Voice? = match symbol {
    'S' => Voice { speaker: "lee", samples, holds_speech: true }
    'A' => Voice { speaker: "ann", samples, holds_speech: true }
    ',' => Voice { speaker: "lee", samples, holds_speech: false }
    '.' | 'P' => none
    else => panic("unknown symbol")
  }

  Frame { voice, is_marked: symbol == 'P' }
}

pub fn recording_of(symbols: Str) -> Recording {
  var recorded = Recording.new()
  for symbol in symbols.bytes { recorded.append(frame_of(symbol)) }
  recorded
}
