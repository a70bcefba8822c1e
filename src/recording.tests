import ./helpers { recording_of }

// Shows a trimmed frame as `x`, and an undecided one as `?`.
fn fates(symbols: Str) -> Text {
  recorded = recording_of(symbols)
  var shown = ""
  for number in 0..symbols.size {
    shown.add(match recorded.fate(number) {
      :kept => symbols[number..number + 1]
      :trimmed => "x"
      :undecided => "?"
    })
  }

  shown
}

test "only the middle of a long pause is trimmed" {
  expect fates("S...............S") == "S...............S"
  expect fates("S................S") == "S..........x.....S"
  expect fates("S,,,,,,,,,,,,........S") == "S,,,,,,,,,,xxxxx.....S"
  expect fates("..................S") == "..........xxx.....S"
}

test "the end of a pause that's still going on is undecided" {
  expect fates("S..........") == "S.........."
  expect fates("S............") == "S..........??"
  expect fates("S.................") == "S..........xx?????"
}

test "a marked silence is kept whole, while the pause beside it is trimmed" {
  prayer = "P".repeat(100)
  expect fates("{prayer}.................{prayer}") == "{prayer}..........xx.....{prayer}"
}

type PauseLength = Int where 0 <= it <= 30

test "the count of trimmed frames agrees with their fates" (pauses: List<PauseLength>) {
  symbols = pauses.map(length => ".".repeat(length)).join("S")
  recorded = recording_of(symbols)
  shown = fates(symbols)
  for start in 0..=symbols.size {
    expect recorded.trimmed_from(start) == shown[start..].count("x")
  }
}
