// What the tests of several modules share.
import ./sound { Samples }

// A square wave, whose root mean square around `offset` is `amplitude`.
pub fn tone(amplitude: Int, offset: Int = 0) -> Samples {
  var bytes = List<u8>()
  for index in 0..320 {
    bytes.put_le16(u16.wrap(if index % 32 < 16 { offset + amplitude } else { offset - amplitude }))
  }

  bytes
}
