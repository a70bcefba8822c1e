test "silence keeps time, however unevenly it's asked for" (gaps: List<u8>) {
  start = Clock.monotonic()
  var keeper = Timekeeper.new(start), elapsed_ms = 0, frames = 0
  for gap in gaps {
    elapsed_ms += gap
    frames += keeper.take_silence(start + 1ms * elapsed_ms)
    expect frames == elapsed_ms / 20
  }
}

test "a voice that's a little late gets no gap, and one that stops is followed by silence" {
  start = Clock.monotonic()
  var keeper = Timekeeper.new(start)
  expect keeper.admit_voice(start)
  expect keeper.take_silence(start + 219ms) == 0
  expect keeper.take_silence(start + 220ms) == 10
  expect keeper.take_silence(start + 240ms) == 1
}

test "short gaps in a voice add up, and are recorded as one silence" {
  start = Clock.monotonic()
  var keeper = Timekeeper.new(start)
  expect keeper.admit_voice(start)
  expect keeper.take_silence(start + 140ms) == 0 and keeper.admit_voice(start + 140ms)
  expect keeper.take_silence(start + 240ms) == 10
}

test "a voice can't run more than two seconds ahead of the clock" {
  start = Clock.monotonic()
  var keeper = Timekeeper.new(start)
  for _ in 0..100 { expect keeper.admit_voice(start) }
  expect not keeper.admit_voice(start)
  expect keeper.admit_voice(start + 20ms)
  expect keeper.take_silence(start + 3s) == 49
}
