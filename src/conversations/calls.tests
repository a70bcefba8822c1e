// The leader calls on someone.
import tasks
import server/scenarios { close, write_bytes }
import ../main { Circle, Client, join, receive, send, voice_line, with_relay }
import ../talk { Room, Shared, new_gathering }

with Shared = new_gathering()

test "a member who is called on gets a free floor, with no hand up, and is heard" with scenarios {
  with_relay(() => {
    var circle = Circle.begin()
    circle.call("ann")
    circle.expect_floor("taken ann")

    circle.send("ann", voice_line(1000).repeat(50))
    circle.pass(1s)
    for name in ["lee", "bob", "cy"] { expect circle.lines(name).count(" speech ann ") == 50 }
    circle.send("ann", "done\n")
    circle.expect_floor("free")
  })
}

test "a call ends the present turn, and the others in line keep their places" with scenarios {
  with_relay(() => {
    var circle = Circle.begin()
    for name in ["lee", "bob", "ann", "cy"] { circle.send(name, "hand\n") }
    circle.call("ann")
    circle.expect_floor("taken ann", hand_down: "ann")
    circle.send("lee", voice_line(1000))
    circle.expect_only("lee", ["refused not_your_turn"])

    circle.send("ann", "done\n")
    circle.expect_floor("taken bob", hand_down: "bob")
    circle.send("bob", "done\n")
    circle.expect_floor("taken cy", hand_down: "cy")
    circle.send("cy", "done\n")
    circle.expect_floor("free")
  })
}

test "calling the speaker changes nothing, and their turn ends like any other" with scenarios {
  with_relay(() => {
    var circle = Circle.begin()
    circle.call("ann")
    circle.send("bob", "hand\n")
    circle.call("ann")
    circle.expect_only("lee", [])
    circle.call("cy")
    circle.expect_floor("taken cy")
    circle.send("lee", "next\n")
    circle.expect_floor("taken bob", hand_down: "bob")
    circle.call("lee")
    circle.expect_floor("taken lee")
  })
}

test "a prayer goes on through a call" with scenarios {
  with_relay(() => {
    var circle = Circle.begin()
    circle.send("lee", "pray\n")
    circle.call("ann")
    circle.expect_floor("taken ann")

    circle.send("ann", voice_line(0).repeat(50))
    circle.pass(1s)
    circle.expect_only("ann", [])
    for name in ["lee", "bob", "cy"] { expect circle.lines(name).count(" prayer ann ") == 50 }
  })
}

test "a call doesn't wait for the member at the front of the line" {
  var room = Room.begin_with_hands(["ann", "bob", "cy"])
  room.clients["bob"].round_trip = 500ms
  room.talk(1s, "ann")
  room.send("ann", "done")
  room.pass(100ms)
  room.expect_floor(["free"])
  room.send("lee", "call cy")
  room.pass(1s)
  room.expect_floor(["taken cy"])
  expect room.clients["bob"].has_hand_up()
}

test "the floor line follows each call, and the end of each wait" {
  var room = Room.with_two_behind()
  for (name, line, floor) in [
    ("lee", "call ann", "kept ann"),
    ("lee", "call cy", "kept cy"),
    ("lee", "next", "free"),
    ("lee", "call ann", "kept ann"),
    ("ann", "done", "free"),
    ("lee", "call bob", "taken bob"),
  ] {
    room.send(name, line)
    room.pass(80ms)
    room.expect_floor([floor])
  }
}

// ## Who can call, and be called

test "a call is refused from anyone but the leader, and then unless the gathering is open"
    with scenarios {
  with_relay(() => {
    for name in ["lee", "ann", "bob"] { _ = join(name) }
    opening = each("", "begin\n", "begin\nend\n")
    _ = send("lee", opening)
    expect send("bob", "call bob\ncall zed\n").count("refused not_leader\n") == 2
    if opening != "begin\n" {
      expect send("lee", "call ann\ncall zed\n").count("refused not_open\n") == 2
    }

    expect not receive("ann").contains("floor")
  })
}

test "a call without exactly one name is a bad line" with scenarios {
  with_relay(() => {
    name = each("lee", "bob")
    _ = join(name)
    reply = write_bytes(name, each("call\n", "call \n", "call ann bob\n"), 1s)
    expect reply.bytes() == "bye bad_line\n" and reply.is_closed()
  })
}

test "only a member of exactly that name, who's connected and not away, can be called on"
    with scenarios {
  with_relay(() => {
    var circle = Circle.begin()
    circle.send("bob", "hand\n")
    circle.send("ann", "away\n")
    circle.hang_up("cy")
    for name in ["ann", "cy", "dee", "zed", "Bob"] {
      circle.call(name)
      circle.expect_only("lee", ["refused not_here"])
    }

    circle.send("bob", voice_line(1000))
    expect circle.lines("lee").count(" speech bob ") == 1
  })
}

test "a member whose old connection was replaced can be called on, until the new one ends"
    with scenarios {
  with_relay(() => {
    var circle = Circle.begin()
    circle.clients[1] = Client { ..Client("ann"), connection: "tablet" }
    circle.send("tablet", "join secret-token-of-ann\n")
    expect receive("ann").ends_with("bye replaced\n")
    circle.call("ann")
    circle.expect_floor("taken ann")

    circle.send("bob", "hand\n")
    circle.hang_up("tablet")
    circle.expect_floor("taken bob", hand_down: "bob")
  })
}

// ## Races

test "a call that races with the speaker's done and a raised hand still gives the floor"
    with scenarios {
  with_relay(() => {
    var circle = Circle.begin()
    circle.send("bob", "hand\n")
    lines: List<Text> = ["call ann\n", "hand\n", "done\n", "call cy\n"]
    simulate(
      only: [],
      () => tasks.each(edit circle.clients, (at, client) => client.keep_up(lines[at])),
    )
    circle.pass(500ms)
    for client in circle.clients {
      notices = circle.notices(client.connection)
      expect notices.last_where(line => line.starts_with("floor ")) == "floor taken ann"
      expect not notices.has("floor taken cy")
    }

    expect circle.notices("cy").has("refused not_leader")
    circle.send("ann", "done\n")
    circle.expect_floor("free")
  })
}

test "a member who hangs up just as they're called on doesn't hold the floor" with scenarios {
  with_relay(() => {
    var circle = Circle.begin()
    circle.send("lee", "hand\n")
    circle.send("bob", "hand\n")
    _ = circle.clients.remove(1)
    _ = simulate(
      only: [],
      () => tasks.all(
        () => circle.clients[0].keep_up("call ann\n"),
        () => {
          _ = tasks.sleep(each(0ms, 1ms, 30ms))
          close("ann")
        },
      ),
    )
    circle.pass(500ms)

    // Either the call came too late and Lee still has the floor, or it has gone on to Bob.
    notices = circle.notices("lee")
    expect notices == ["refused not_here"] or notices.last() == "floor taken bob"
  })
}
