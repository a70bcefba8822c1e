// Who gets a free floor.
import tasks
import server/scenarios { close }
import ../helpers { Frames }
import ../main { Circle, join, members, receive, send, voice_line, with_relay }
import ../talk { Room, Shared, TimedClient, new_gathering }

with Shared = new_gathering()

// ## Raising a hand

test "hands that are raised before the gathering begins wait for it, in order" with scenarios {
  with_relay(() => {
    var circle = Circle.before_begin()
    for name in ["bob", "ann"] {
      circle.send(name, "hand\n")
      circle.expect_only(name, ["hand up"])
    }

    circle.send("bob", voice_line(1000))
    circle.expect_only("bob", ["refused not_open"])
    circle.send("lee", "begin\n")
    for name in members[..4] {
      expect circle.notices(name).filter(line => line.starts_with("floor ")) == ["floor taken bob"]
    }

    circle.send("bob", "done\n")
    circle.expect_floor("taken ann", hand_down: "ann")
  })
}

test "a member who raises her hand while she's away is passed over, and keeps her place"
    with scenarios {
  with_relay(() => {
    var circle = Circle.begin()
    for (line, reply) in [
      ("away\n", "you away"),
      ("hand\n", "hand up"),
      (voice_line(1000), "refused behind"),
    ] {
      circle.send("ann", line)
      circle.expect_only("ann", [reply])
    }

    circle.send("bob", "hand\n")
    expect circle.notices("cy") == ["floor taken bob"]
    circle.send("cy", "hand\n")
    circle.expect_only("cy", ["hand up"])
    circle.send("ann", "back\n")
    circle.pass(1.2s)
    expect circle.notices("ann").last() == "you live"
    circle.send("bob", "done\n")
    circle.expect_floor("taken ann", hand_down: "ann")
  })
}

test "of members who raise their hands at once, one gets the floor, and a hang-up passes it on"
    with scenarios {
  with_relay(() => {
    names: List<Text> = ["ann", "bob"]
    for name in names + ["lee"] { _ = join(name) }
    _ = send("lee", "begin\n")
    _ = simulate(only: [], () => tasks.map(names, name => send(name, "hand\n")))

    speakers = receive("lee").lines().filter_map(line => line.strip_prefix("floor taken "))
    expect speakers.size == 1
    close(speakers[0])
    other = if speakers[0] == "ann" { "bob" } else { "ann" }
    expect receive("lee").contains("floor taken {other}\n")
  })
}

// ## Waiting for the first in line

fn TimedClient.has_confirmed_every_word(self) -> Bool {
  @frames[..@played_count].count(frame => frame.is_word) == @owed.size
}

test "the floor waits for a live member at the front of the line to confirm the last word" {
  var room = Room.begin_with_hands(["ann", "bob", "cy"])
  (round_trip, before_done) = each((500ms, 0s), (200ms, 100ms), (1s, 500ms))
  room.clients["bob"].round_trip = round_trip
  room.talk(1s, "ann")
  room.pass(before_done)
  room.send("ann", "done")
  while not room.clients["bob"].has_confirmed_every_word() { room.pass(20ms) }
  expect room.clients["cy"].has_confirmed_every_word()
  room.expect_floor(["free"])

  room.pass(20ms)
  room.expect_floor(["taken bob"])
  expect room.clients["cy"].has_hand_up()
  room.send("bob", "done")
  room.pass(20ms)
  room.expect_floor(["taken cy"])
}

test "a distant leader who raises his hand and cuts the speaker short has the next turn" {
  var room = Room.begin_with_hands(["ann", "bob"])
  room.clients["lee"].round_trip = 200ms
  room.talk(1s, "ann")
  room.send("lee", "hand")
  room.send("lee", "next")
  room.pass(1s)
  room.expect_floor(["free", "taken lee"])
}

test "a member who stops confirming is waited for until he's behind, and keeps his place" {
  var room = Room.begin_with_hands(["ann", "bob", "cy"])
  room.talk(800ms, "ann")
  room.clients["bob"].round_trip = forever
  room.talk(200ms, "ann")
  room.send("ann", "done")
  room.pass(1.2s)
  if each(false, true) { room.send("lee", "next") }
  room.pass(40ms)
  room.expect_floor(["free"])

  expect room.time_until("bob", "behind") <= 2s - 1.24s
  room.expect_floor(["taken cy"])
  expect room.clients["bob"].has_hand_up()
}

test "a latecomer at the front of the line isn't waited for" {
  var room = Room.begin_with_hands(["ann"])
  room.send("bob", "away")
  room.talk(20s, "ann")
  room.send("bob", "back")
  for name in ["bob", "cy"] { room.send(name, "hand") }
  room.clients["cy"].round_trip = 100ms
  room.talk(1s, "ann")
  room.send("ann", "done")
  while not room.clients["cy"].has_confirmed_every_word() { room.pass(20ms) }
  room.pass(20ms)
  room.expect_floor(["free", "taken cy"])
  expect room.clients["bob"].has_hand_up()
}

type Member = lee | ann | bob | cy

type Millis = Int where 0 <= it <= 2000

// A member gets a new round trip and raises their hand. Then any speaker talks, and finishes.
data Round { member: Member, round_trip: Millis, words: Frames, before_done: Frames, after: Frames }

type Rounds = List<Round> where it.size <= 12

// The turns as the members know them.
type Line { speaker: Text?, waiting: List<Text>, last_word_at: MonotonicTime }

// Lets time pass, and checks each change of speaker against what the members have been told.
fn Line.watch(edit self, edit room: Room, frames: Int) {
  for _ in 0..frames {
    was_live = @waiting.filter(name => room.clients[name].standing == "live")
    _ = tasks.sleep(20ms)
    for name in room.clients.keys() { room.clients[name].confirm() }
    room.tick()
    first_live = was_live.first_where(name => room.clients[name].standing == "live")

    earlier = replace(edit @speaker, copy room.clients["lee"].floor.strip_prefix("taken "))
    if @speaker is some(speaker) and earlier != speaker {
      at = @waiting.find(speaker) else panic("the speaker was in line")
      expect room.clients[speaker].has_confirmed_every_word()
      expect not @waiting[..at].any(ahead => first_live == ahead)
      _ = @waiting.remove(at)
    }

    if @speaker is none and first_live is not none {
      expect Clock.monotonic() - @last_word_at <= 2s
    }
  }
}

test "at any distance, a live member keeps their place, and isn't waited for long" (
  rounds: Rounds,
) {
  set_time_limit(120s)
  var room = Room.begin_with_hands(["ann", "bob", "cy"])
  var line = Line { speaker: "ann", waiting: ["bob", "cy"], last_word_at: Clock.monotonic() }
  for round in rounds {
    name = round.member.name
    room.clients[name].round_trip = 1ms * round.round_trip
    room.send(name, "hand")
    if line.speaker != name and not line.waiting.has(name) {
      line.waiting.insert(if name == "lee" { 0 } else { line.waiting.size }, name)
    }

    if line.speaker is some(speaker) and room.clients[speaker].standing == "live" {
      room.talk(20ms * round.words, speaker)
      line.last_word_at = Clock.monotonic()
    }

    line.watch(edit room, round.before_done)
    if line.speaker.take() is some(speaker) { room.send(speaker, "done") }
    line.watch(edit room, round.after)
  }
}
