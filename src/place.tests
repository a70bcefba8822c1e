import ./helpers { frame_of, recording_of }

fn numbers(from: Size, to: Size) -> List<Size> {
  List.filled_by(to - from, index => Size(from + index))
}

// Returns just the numbers of the frames to send.
fn Place.send(
  edit self,
  recorded: Recording,
  name: Str,
  allowance: Duration,
  chosen: Speed = 100,
) -> List<Size> {
  @advance(recorded, name, chosen, allowance).map(sent => sent.number)
}

test "a latecomer starts at the beginning, and skips the middle of a pause" {
  recorded = recording_of("SS" + ".".repeat(100) + "S")
  var place = Place.at_start()
  expect place.send(recorded, "ann", 1s) == numbers(0, 12) + numbers(97, 103)
}

test "a listener is live only once they've heard what was sent" {
  recorded = recording_of("S".repeat(40))
  var place = Place.at_start()
  expect place.send(recorded, "ann", 1s) == numbers(0, 40)
  place.confirm(23)
  expect not place.is_live(recorded, "ann")
  place.confirm(24)
  expect place.is_live(recorded, "ann")
}

test "a live listener hears a whole pause, until they trail by over a second and a half" {
  var place = Place.at_start()
  expect place.send(recording_of(""), "ann", 1s).is_empty()

  var slower = copy place
  expect place.send(recording_of(".".repeat(75)), "ann", 1s) == numbers(0, 50)
  expect slower.send(recording_of(".".repeat(76)), "ann", 1s) == numbers(0, 10)
}

test "only a second of sound is sent ahead, and only what was sent can be confirmed" {
  recorded = recording_of("S".repeat(200))
  var place = Place.at_start()
  expect place.send(recorded, "ann", 20s) == numbers(0, 50)
  expect place.has_passed(49) and not place.has_passed(50)
  expect place.send(recorded, "ann", 20s).is_empty()
  place.confirm(2)
  expect place.send(recorded, "ann", 20s) == numbers(50, 53)
}

test "only the frames that fit in the allowance are sent" {
  (allowance, count) = each((-20ms, 0), (19ms, 0), (20ms, 1), (119ms, 5))
  var place = Place.at_start()
  expect place.send(recording_of("S".repeat(200)), "ann", allowance) == numbers(0, count)
}

test "faster frames take less of the allowance, but only 50 may be unconfirmed" {
  (speed, allowance, count) = each((200, 100ms, 10), (150, 110ms, 8), (200, 1s, 50))
  var place = Place.at_start()
  expect place.send(recording_of("S".repeat(200)), "ann", allowance, speed) == numbers(0, count)
}

test "a marked frame goes at 100, and takes its full length from the allowance" {
  var place = Place.at_start()
  frames = place.advance(recording_of("SSPP" + "S".repeat(100)), "ann", 200, 75ms)
  expect frames.map(sent => Int(sent.speed)) == [200, 200, 100, 100, 200]
}

test "the very delivery that brings a listener to the present goes at 100" {
  // Skipping the rest of the pause leaves them its last 5 frames to hear, and then the words.
  (words, speed) = each((10, 100), (11, 200))
  var place = Place { next: 10 }
  frames = place.advance(recording_of(".".repeat(100) + "S".repeat(words)), "ann", 200, 1s)
  expect frames.size == 5 + words and frames.all(sent => sent.speed == speed)
}

test "nobody is sent their own voice" {
  var place = Place.at_start()
  expect place.send(recording_of("SAAS"), "ann", 1s) == [0, 3]
}

table Sound  | symbol: u8 {
  speech     | 'S'
  own_speech | 'A'
  quiet      | ','
  silence    | '.'
  prayer     | 'P'
}

type Count = Int where 0 <= it <= 60
type Step = record(Sound, Count) | send(Count, Speed) | play(Count) | lose_connection

// Ann's device, with the frames that it has yet to play.
type Player { place: Place = Place.at_start(), buffer: List<Size> = [], played: List<Size> = [] }

fn Player.play(edit self, count: Int) {
  for _ in 0..min(count, @buffer.size) {
    number = @buffer.remove(0)
    @played.push(number)
    @place.confirm(number)
  }
}

test "each word and marked silence is played once and in order, whatever happens" (
  steps: List<Step>,
) {
  var recorded = Recording.new(), owed = List<Size>(), player = Player {}
  for step in steps {
    match step {
      :record(sound, count) => {
        for _ in 0..count {
          if sound is :speech | :prayer { owed.push(recorded.size()) }
          recorded.append(frame_of(sound.symbol))
        }
      }
      :send(count, speed) =>
        player.buffer.append(player.place.send(recorded, "ann", 20ms * count, speed))
      :play(count) => player.play(count)
      :lose_connection => {
        player.buffer.clear()
        player.place.rewind()
      }
    }
  }

  loop {
    player.play(player.buffer.size)
    player.buffer = player.place.send(recorded, "ann", 1s)
    if player.buffer.is_empty() { break }
  }

  expect player.played.is_sorted() and Set.of(player.played).size == player.played.size
  expect Set.of(player.played).has_all(Set.of(owed))
  expect player.place.is_live(recorded, "ann")
}
