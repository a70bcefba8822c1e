import ./helpers { frame_of, recording_of }

const plenty = 100_000

test "in a gathering that keeps its rhythm, the estimate is right to within a sentence" {
  sentence = "S".repeat(150) + ".".repeat(each(40, 100, 300))
  var recorded = recording_of(sentence.repeat(10)), listener = Place.at_start(), elapsed = 0s
  guess = catching_up(listener, recorded, "ann", plenty)
  expect guess.behind_by == 20ms * (10 * sentence.size)

  while not listener.is_live(recorded, "ann") {
    _ = listener.advance(recorded, "ann", 100, 1s)
    if listener.unconfirmed.first() is some(sent) { expect listener.confirm(sent.number) }
    recorded.append(frame_of(sentence[recorded.size() % sentence.size]))
    elapsed += 20ms
  }

  expect guess.time_needed is some(needed) and (needed - elapsed).abs() <= 20ms * sentence.size
}

test "there's no estimate with no pauses to trim, or too few to catch up in the time left" {
  symbols = each("", "S".repeat(500), "P".repeat(500), "S".repeat(500) + ".".repeat(16))
  expect catching_up(Place.at_start(), recording_of(symbols), "ann", plenty).time_needed is none
}

test "after the end, the estimate is what's left to play, with marked silences in full" {
  recorded = recording_of("S".repeat(85) + ".".repeat(1000) + "P".repeat(400))
  expect catching_up(Place.at_start(), recorded, "ann", 0).time_needed == 10s
}
