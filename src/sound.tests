import ./helpers { tone }

test "speech begins exactly at the level, whatever the microphone's offset" {
  offset = each(0, 50, -9000, 30_000)
  expect holds_speech(tone(100, offset), 100)
  expect not holds_speech(tone(each(0, 99), offset), 100)
}

test "the loudest frames are judged like any other" {
  expect holds_speech(tone(32_767), 32_767)
  expect not holds_speech(tone(0, offset: -32_768), 1)
}

test "a word that starts in a frame's last sample counts" {
  var bytes = List.filled(638, u8(0))
  bytes.put_le16(5000)
  expect holds_speech(bytes, default_speech_level)
}

test "a frame takes 20 ms at 100, and less in proportion at a higher speed" {
  expect time_at(100) == 20ms and time_at(150) == 13_334us and time_at(200) == 10ms
}
