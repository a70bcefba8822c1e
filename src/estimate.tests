import ./helpers { frame_of, recording_of }

const plenty = Outlook.more(100_000)

test "in a gathering that keeps its rhythm, the estimate is right to within a sentence" {
  sentence = "S".repeat(150) + ".".repeat(each(40, 100, 300))
  var recorded = recording_of(sentence.repeat(10)), listener = Place.at_start(), elapsed = 0s
  guess = catching_up(listener, recorded, "ann", 100, plenty)
  expect guess.behind_by == 20ms * (10 * sentence.size)

  while not listener.is_live(recorded, "ann") {
    _ = listener.advance(recorded, "ann", 100, 1s)
    if listener.unconfirmed.first() is some(sent) { listener.confirm(sent.number) }
    recorded.append(frame_of(sentence[recorded.size() % sentence.size]))
    elapsed += 20ms
  }

  expect guess.time_needed is some(needed) and (needed - elapsed).abs() <= 20ms * sentence.size
}

test "there's no estimate with no pauses to trim, or too few to catch up in the time left" {
  symbols = each("", "S".repeat(500), "P".repeat(500), "S".repeat(500) + ".".repeat(16))
  expect catching_up(Place.at_start(), recording_of(symbols), "ann", 100, plenty).time_needed
    is none
}

test "after the end, the estimate is what's left to play, with marked silences in full" {
  recorded = recording_of("S".repeat(85) + ".".repeat(1000) + "P".repeat(400))
  expect catching_up(Place.at_start(), recorded, "ann", 100, :nothing_more).time_needed == 10s
}

fn time_needed_at(speed: Speed, symbols: Str, outlook: Outlook = plenty) -> Duration? {
  catching_up(Place.at_start(), recording_of(symbols), "ann", speed, outlook).time_needed
}

test "above 100 a talk with no pauses has an estimate, if there's time left to catch up" {
  (speed, frames_needed) = each((200, 500), (150, 1000), (101, 50_000))
  talk = "S".repeat(500)
  expect time_needed_at(speed, talk) is some(needed)
    and (needed - 20ms * frames_needed).abs() <= 20ms
  expect time_needed_at(speed, talk, :more(frames_needed - 2)) is none
}

test "no speed gains on a prayer" {
  expect time_needed_at(200, "P".repeat(500)) is none
  expect time_needed_at(200, "S".repeat(500) + "P".repeat(500)) == 60s
  expect time_needed_at(200, "S".repeat(500) + "P".repeat(500), :nothing_more) == 15s
}

test "only the last ten minutes say how much the gathering will pray" {
  expect time_needed_at(200, "P".repeat(1000) + "S".repeat(30_000)) == 640s
  expect time_needed_at(200, "S".repeat(1000) + "P".repeat(30_000)) is none
}

test "at any speed, the estimate is right to within one round of talk and prayer" {
  speed = each(110, 150, 200)
  rhythm = "S".repeat(150) + ".".repeat(each(0, 40)) + "P".repeat(each(0, 100))
  var recorded = recording_of(rhythm.repeat(10)), listener = Place.at_start(), elapsed = 0s
  guess = catching_up(listener, recorded, "ann", speed, plenty)

  while not listener.is_live(recorded, "ann") {
    for sent in listener.advance(recorded, "ann", speed, 20ms) {
      listener.confirm(sent.number)
      elapsed += 20ms * 100 / sent.speed
    }

    while 20ms * (recorded.size() - 10 * rhythm.size) < elapsed {
      recorded.append(frame_of(rhythm[recorded.size() % rhythm.size]))
    }
  }

  // The estimate is for reaching the present, and a listener is live 0.3 s short of that.
  needed = guess.time_needed else panic("there's no estimate")
  until_live = needed - needed * 300 / guess.behind_by.ms()
  expect (until_live - elapsed).abs() <= 20ms * rhythm.size
}
