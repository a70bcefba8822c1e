// `next` is refused for a second after a turn or a call ends by itself.
import tasks
import server/scenarios { close }
import ../gathering { Meeting, Person }
import ../helpers { Frames }
import ../main { Circle, send, with_relay }
import ../protocol
import ../refusal { Refusal }
import ../talk { Room, Shared, new_gathering }

with Shared = new_gathering()

// ## The reply, and the edges of that second

// Sends a line, and returns the relay's reply, which is empty unless it's refused.
fn Room.reply_to(edit self, name: Str, line: Str) -> Text {
  @send(name, line) catch reason { return protocol.refusal_line(reason) }
  ""
}

test "a next that comes just after the speaker has stopped doesn't end the following turn" {
  var room = Room.begin_with_hands(["ann", "bob", "cy"])
  line = each("done", "away", "")
  if line == "" { room.hang_up("ann") } else { room.send("ann", line) }
  room.pass(80ms)
  expect room.reply_to("lee", "next") == "refused too_soon\n"
  expect room.reply_to("cy", "next") == "refused not_leader\n"
  room.pass(900ms)
  expect room.reply_to("lee", "next") == "refused too_soon\n"
  room.pass(each(20ms, 520ms))
  room.expect_floor(["taken bob"])
  expect room.clients["cy"].has_hand_up()

  room.send("lee", "next")
  room.pass(20ms)
  room.expect_floor(["taken cy"])
}

test "the leader's own next doesn't make another too soon" {
  var room = Room.begin_with_hands(["ann", "bob", "cy"])
  for _ in 0..2 {
    room.send("lee", "next")
    room.pass(200ms)
  }

  room.expect_floor(["taken bob", "taken cy"])
}

test "a lowered hand doesn't make next too soon" {
  var room = Room.begin_with_hands(["ann", "bob", "cy"])
  room.send("cy", "done")
  room.pass(80ms)
  room.send("lee", "next")
  room.pass(20ms)
  room.expect_floor(["taken bob"])
}

test "a call is never too soon, and after the end next is refused as not open" {
  var room = Room.begin_with_hands(["ann", "bob"])
  room.send("ann", "done")
  room.pass(80ms)
  room.send("lee", "call cy")
  room.pass(20ms)
  room.expect_floor(["taken bob", "taken cy"])
  expect room.reply_to("lee", "next") == "refused too_soon\n"
  room.send("lee", "end")
  expect room.reply_to("lee", "next") == "refused not_open\n"
}

// ## Every way that a turn or a call can end, drawn on the gathering alone

// `freeze` stops the device of whoever has the turn or the call, until they lose it.
type Move = pass(Frames) | freeze | next | call(Person) | own(Person, OwnMove)

type OwnMove = hand | done | away | back | reconnect | hang_up | stall | resume

// Does something other than `next` or `call`, and notes the time if that ends a turn or a call.
fn Meeting.watch(edit self, edit stopped_at: MonotonicTime, act: fn(edit Meeting) fails Refusal) {
  earlier = copy @floor().holder.member()
  act(edit self)
  if earlier is not none and @floor().holder.member() != earlier { stopped_at = @now }
}

fn Meeting.make_move(edit self, name: Str, move: OwnMove) {
  match move {
    :hand => @run(name, :hand)
    :done => @run(name, :done)
    :away => @run(name, :away)
    :back => @run(name, :back)
    :reconnect => @join(name)
    :hang_up => @hang_up(name)
    :stall | :resume => @devices[name].is_playing = move is :resume
  }
}

test "however a turn or a call ends by itself, next does nothing for just a second" (
  moves: List<Move>,
) {
  set_time_limit(120s)
  var meeting = Meeting.begin_with_ann_behind(1s), stopped_at = meeting.now - 1h
  for move in moves {
    match move {
      :pass(frames) => for _ in 0..frames {
        meeting.watch(edit stopped_at, watched => watched.pass(1))
      }
      :freeze => if copy meeting.floor().holder.member() is some(name) {
        meeting.devices[name].is_playing = false
        while meeting.floor().holder.member() == name {
          meeting.watch(edit stopped_at, watched => watched.pass(1))
        }

        meeting.devices[name].is_playing = true
      }
      :own(person, own) =>
        meeting.watch(edit stopped_at, watched => watched.make_move(person.name, own))
      :call(person) => meeting.run("lee", :lead(:call(person.name))) catch :not_here {}
      :next => {
        earlier = copy meeting.floor()
        var refusal = ""
        meeting.run("lee", :lead(:next)) catch reason { refusal = reason.name }
        if meeting.now - stopped_at < 1s {
          expect refusal == "too_soon" and meeting.floor() == earlier
        } else {
          expect refusal == "" and meeting.floor().holder is :nobody
        }
      }
    }
  }
}

// ## Either order of the two lines, on separate connections to the whole relay

test "a next that races with the end of a turn leaves the following member their turn"
    with scenarios {
  with_relay(() => {
    var circle = Circle.begin()
    for name in ["ann", "bob", "cy"] { circle.send(name, "hand\n") }
    _ = circle.clients.remove(1)
    (delay, is_hang_up) = (each(0ms, 1ms, 80ms), each(false, true))
    _ = simulate(
      only: [],
      () => tasks.all(
        () => {
          _ = tasks.sleep(delay)
          circle.clients[0].keep_up("next\n")
        },
        () => if is_hang_up { close("ann") } else { _ = send("ann", "done\n") },
      ),
    )
    circle.pass(500ms)

    // Either `next` came first and ended Ann's turn, or it was refused. The floor is then free
    // until the next tick, which Cy sees if his update is made in between.
    notices = circle.notices("cy")
    expect notices == ["hand up", "floor taken bob"]
      or notices == ["hand up", "floor free", "floor taken bob"]
  })
}
