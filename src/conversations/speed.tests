// Listening faster while behind.
import server/scenarios { wait, write_bytes }
import ../main { Client, begin, join, send, voice_line, with_relay }
import ../talk { Event, Events, Room, Shared, new_gathering }

with Shared = new_gathering()

// ## Choosing a speed

test "a speed is from 100 to 200, and may be chosen at any time" with scenarios {
  with_relay(() => {
    _ = join("lee")
    _ = join("ann")
    _ = send("lee", each("", "begin\n", "begin\nend\n"))
    _ = send("ann", each("", "away\n"))
    expect not send("ann", "speed 100\nspeed 200\n").contains("refused")
    expect send("ann", "speed 99\nspeed 201\nspeed 0\n").count("refused bad_speed\n") == 3
  })
}

test "a speed that isn't a whole number is a bad line" with scenarios {
  with_relay(() => {
    _ = join("ann")
    reply = write_bytes("ann", each("speed", "speed fast", "speed 1.5", "speed -150") + "\n", 1s)
    expect reply.bytes() == "bye bad_line\n" and reply.is_closed()
  })
}

test "a refused speed changes nothing, and 100 is a speed like any other" {
  var room = Room.begin()
  room.talk(10s)
  room.send("ann", "speed 150")
  room.send("ann", "back")
  for percent in [99, 201, 0] {
    expect room.send("ann", "speed {percent}") fails :bad_speed
    room.talk(100ms)
  }

  expect room.clients["ann"].plays() == ["play 150"]
  room.send("ann", "speed 100")
  room.talk(20ms)
  expect room.clients["ann"].plays() == ["play 150", "play 100"]
}

// ## Which frames are hurried

test "a latecomer is told their speed just before a frame, and a new connection is back at 100"
    with scenarios {
  with_relay(() => {
    begin()
    _ = send("lee", "pray\n")
    wait(1s)
    _ = send("lee", "amen\n" + voice_line(1000).repeat(50))

    var ann = Client("ann")
    ann.connect()
    ann.exchange("speed 150\n")
    for _ in 0..3 { ann.keep_up() }
    expect ann.lines.count("play ") == 1 and ann.lines.contains("play 150\nframe ")

    replay = send("tablet", "join secret-token-of-ann\n")
    expect replay.contains(" speech lee ") and not replay.contains("play ")
  })
}

test "a talk takes half as long at 200, and as long as ever for someone who doesn't ask" {
  var room = Room.begin()
  room.send("ann", "speed 200")
  room.talk(20s)
  room.send("lee", "end")
  room.send("ann", "back")
  room.deliver("ann")
  room.join("bob")
  expect room.clients["ann"].estimates() == ["catch_up 20 10"]
  expect room.clients["bob"].estimates() == ["catch_up 20 20"]

  expect room.time_until("ann", "finished") == 10s
  expect room.clients["ann"].word_count == 1000 and room.clients["ann"].plays() == ["play 200"]
  expect room.time_until("bob", "finished") == 10s
  expect room.clients["bob"].word_count == 1000 and room.clients["bob"].plays().is_empty()
}

test "a prayer goes at 100, whether it's spoken or silent" {
  var room = Room.after_a_prayer()
  room.send("ann", "back")
  room.deliver("ann")

  // A prayer's silence runs from the moment that its last word arrives, so there's one frame more.
  expect room.clients["ann"].estimates() == ["catch_up 15 11"]
  expect room.time_until("ann", "finished") == 10.02s

  ann = room.clients["ann"]
  expect ann.plays() == ["play 200", "play 100", "play 200"]
  prayer = ann.frames.filter(frame => frame.speed == 100)
  expect prayer.size == 301 and prayer[0].is_word and prayer.all(frame => frame.is_marked)
}

test "the same frames are trimmed at any speed" {
  var room = Room.begin()
  room.send("ann", "speed 200")
  room.talk(2s)
  room.pass(5s)
  room.talk(2s)
  room.send("lee", "end")
  room.send("ann", "back")
  room.join("bob")
  _ = room.time_until("bob", "finished")

  frames = room.clients["ann"].frames
  expect frames.map(frame => frame.number) == room.clients["bob"].frames.map(frame => frame.number)
  expect frames.size == 215 and frames.all(frame => frame.speed == 200)
}

// ## How long a speed lasts, and whom it affects

// Sends a line of Ann's, and returns the first word of each notice that she gets in the next 100
// ms.
fn Room.notices_after(edit self, line: Str) -> List<Text> {
  earlier = @clients["ann"].notices.size
  @send("ann", line)
  @talk(100ms)
  @clients["ann"].notices[earlier..].map(notice => copy notice.cut(' ').0)
}

test "a speed lasts as long as its connection, and only a change is answered" {
  var room = Room.begin()
  room.talk(1m)
  room.send("ann", "speed 150")
  expect room.notices_after("back") == ["you", "catch_up", "play"]
  expect room.notices_after("speed 120") == ["catch_up", "play"]
  expect room.notices_after("speed 120").is_empty()
  expect room.notices_after("away") == ["you"]
  expect room.notices_after("back") == ["you", "catch_up"]
  expect room.clients["ann"].plays() == ["play 150", "play 120"]

  room.join("ann")
  room.talk(3s)
  expect room.clients["ann"].plays().is_empty()
  expect room.notices_after("speed 120") == ["catch_up", "play"]
}

test "a speed that's chosen while live waits until its listener is behind" {
  var room = Room.begin()
  room.send("ann", "back")
  room.talk(1s)
  expect room.notices_after("speed 200").is_empty()
  room.pass(2s)
  room.talk(1s)
  expect room.clients["ann"].frames.count(frame => not frame.is_word) == 100
  expect room.clients["ann"].plays().is_empty() and room.clients["ann"].estimates().is_empty()

  room.send("ann", "away")
  room.talk(10s)
  expect room.notices_after("back") == ["you", "catch_up", "play"]
  expect room.clients["ann"].plays() == ["play 200"]
}

// What Bob is sent, and when, if he comes late to a gathering in which these things happen.
fn seen_by_bob(events: [Event]) -> (List<Text>, List<(Int, Duration)>) {
  with Shared = new_gathering() {
    start = Clock.monotonic()
    var room = Room.begin()
    room.talk(2s)
    room.join("bob")
    room.send("ann", "back")
    for event in events { room.follow(event) }
    bob = room.clients["bob"]
    (copy bob.notices, bob.frames.map(frame => (frame.number, frame.at - start)))
  }
}

test "one member's speed changes nothing for another" (events: Events) {
  set_time_limit(120s)
  expect seen_by_bob(events) == seen_by_bob(events.filter(event => event is not :speed(_)))
}
