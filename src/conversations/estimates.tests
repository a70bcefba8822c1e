// When a `catch_up` is sent, and what it says. src/estimate.tests has the arithmetic.
import server/scenarios { wait }
import ../main { begin, join, receive, send, voice_line, with_relay }
import ../talk { Events, Room, Shared, new_gathering }

with Shared = new_gathering()

test "a latecomer is told when they'll catch up, at once and then every five seconds"
    with scenarios {
  with_relay(() => {
    begin()
    _ = send("lee", "pray\n")
    wait(3s)
    expect join("ann").contains("catch_up 4 unknown\n")

    _ = send("lee", "amen\n")
    wait(4s)
    expect not receive("ann").contains("catch_up")
    wait(1s)
    expect receive("ann") == "catch_up 9 7\n"
  })
}

test "each change of speed gets an estimate at once, even if several arrive together"
    with scenarios {
  with_relay(() => {
    begin()
    _ = send("lee", voice_line(1000).repeat(100))
    _ = send("lee", "end\n")
    expect join("ann").contains("catch_up 3 3\n")
    lines = send("ann", "speed 200\nspeed 200\nspeed 99\nspeed 100\n")
    expect lines == "catch_up 3 2\nrefused bad_speed\ncatch_up 3 3\n"
  })
}

// ## While the floor is kept

// Waits until Ann has the floor. Meanwhile everyone has to see that it's kept for her, and each
// WAIT that she's told has to be right to within two seconds. Returns how many there were.
fn Room.check_waits(edit self) -> Int {
  var promised = List<MonotonicTime>()
  while @clients["ann"].floor != "taken ann" {
    earlier = @clients["ann"].estimates().size
    @pass(20ms)
    floor = @clients["ann"].floor
    expect floor is "kept ann" | "taken ann" and @clients.all((_, client) => client.floor == floor)
    for line in @clients["ann"].estimates()[earlier..] {
      seconds = line.cut_last(' ').1?.to_int() else panic("her WAIT is unknown")
      promised.push(Clock.monotonic() + 1s * seconds)
    }
  }

  for moment in promised { expect (moment - Clock.monotonic()).abs() <= 2s }
  promised.size
}

test "everyone is told whom the floor is kept for, and she's told how long she has to listen" {
  var room = Room.begin_with_hands(["bob"])
  room.hang_up("ann")
  room.talk(30s, "bob")
  room.join("ann")
  room.clients["ann"].notices.clear()
  room.send("lee", "call ann")
  room.pass(20ms)
  room.join("dee")
  room.expect_floor(["kept ann"])
  expect room.check_waits() == 6
  room.expect_floor(["taken ann"])
}

test "a call changes nobody else's estimate, nor the called member's during a prayer" {
  var room = Room.with_two_behind()
  room.send("lee", "pray")
  room.send("lee", "call ann")
  room.pass(1s)
  expect room.clients["ann"].estimates() == ["catch_up 23 144"]
  expect room.clients["cy"].estimates() == ["catch_up 23 144"]

  room.send("lee", "amen")
  room.pass(5s)
  expect room.clients["cy"].estimates()[1..] == ["catch_up 23 68"]
  expect room.clients["ann"].estimates()[1..] == ["catch_up 23 17"]
}

test "whatever a called member has left to hear, everyone knows of the wait, and she of its length" (
  while_away: Events,
  events: Events,
) {
  set_time_limit(120s)
  var room = Room.begin()
  room.talk(6s)
  for event in while_away {
    if event is not :back | :reconnect { room.follow(event) }
  }

  room.join("bob")
  for event in events { room.follow(event) }
  for (name, line) in [("ann", "back"), ("bob", "hand"), ("lee", "amen"), ("lee", "call ann")] {
    room.send(name, line)
  }

  _ = room.check_waits()
}
