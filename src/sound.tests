import ./helpers { tone }

test "speech begins exactly at the level, whatever the microphone's offset" {
  offset = each(0, 50, -9000, 30_000)
  expect holds_speech(tone(100, offset), 100)
  expect not holds_speech(tone(each(0, 99), offset), 100)
}

test "the loudest frames are judged like any other" {
  expect holds_speech(tone(32_767), 32_767)
  expect not holds_speech(tone(0, offset: -32_768), 1)
}

test "a word that starts in a frame's last sample counts" {
  var bytes = List.filled(638, u8(0))
  bytes.put_le16(5000)
  expect holds_speech(bytes, default_speech_level)
}
