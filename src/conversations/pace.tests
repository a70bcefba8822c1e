// Frames go out fast enough to be played without a gap, and at most a second ahead of that.
import server/scenarios { checkpoint, close, wait }
import ../helpers { Few, Frames }
import ../main { Client, begin, send, voice_line, with_relay }
import ../sound { Speed }
import ../talk { Events, Room, Shared, new_gathering }

with Shared = new_gathering()

// ## Never too fast

test "a latecomer who confirms frames without playing them still gets them in real time"
    with scenarios {
  with_relay(() => {
    begin()
    var lee = Client("lee"), ann = Client("ann")
    lee.exchange("")
    for _ in 0..30 { lee.keep_up(voice_line(1000).repeat(7)) }

    since = checkpoint()
    ann.connect()
    for _ in 0..5 { ann.keep_up() }
    expect 75 <= ann.frames().size <= 50 + (checkpoint().at - since.at) / 20
    expect send("ann", voice_line(1000)).contains("refused behind\n")
  })
}

test "reconnecting doesn't get a latecomer to the present any sooner" with scenarios {
  with_relay(() => {
    begin()
    _ = send("lee", "pray\n")
    wait(20s)

    since = checkpoint()
    var ann = Client("ann")
    ann.connect()
    for _ in 0..10 {
      ann.play_all()
      ann.reconnect()
    }

    expect 100 <= ann.frames().size <= 50 + (checkpoint().at - since.at) / 20
  })
}

test "confirming early, reconnecting and changing speed don't hurry a prayer" {
  var room = Room.after_a_prayer()
  room.clients["ann"].is_hasty = true
  while room.clients["ann"].standing != "finished" {
    room.join("ann")
    room.send("ann", "speed 100")
    room.send("ann", "speed 200")
    room.pass(100ms)
  }

  prayer = room.clients["ann"].frames.filter(frame => frame.is_marked)
  expect prayer[prayer.size - 1].at - prayer[0].at >= 4.98s
}

// What a client may try, to get ahead. It confirms frames that it hasn't had the time to play.
type Haste = confirm | rejoin_with_number | rejoin_without_number | away | back | pause(Few)

type Hastes = List<Haste> where it.size <= 24

test "whatever a client does, it's never sent more than a second ahead of real time" (
  attempts: Hastes,
) with scenarios {
  with_relay(() => {
    begin()
    _ = send("lee", "pray\n")
    wait(20s)

    since = checkpoint()
    var ann = Client("ann")
    ann.connect()
    for attempt in attempts {
      match attempt {
        :confirm => ann.keep_up()
        :rejoin_with_number => {
          ann.play_all()
          ann.reconnect()
        }
        :rejoin_without_number => {
          last = ann.frames().last()?.number else panic("she has been sent a frame")
          close("ann")
          ann.unplayed.clear()
          ann.exchange("join secret-token-of-ann\n")

          // What was lost with a connection is sent again at once, and doesn't count twice.
          expect ann.unplayed.first()?.number == (ann.played.last()?.number else -1) + 1
          expect ann.unplayed.any(frame => frame.number >= last)
        }
        :away => ann.exchange("away\n")
        :back => ann.exchange("back\n")
        :pause(tenths) => {
          wait(100ms * tenths)
          ann.exchange("")
        }
      }

      expect ann.frames().size <= 50 + (checkpoint().at - since.at) / 20
    }
  })
}

test "whatever a client does, it hears every word, and never gains more than a second" (
  while_away: Events,
  events: Events,
  is_hasty: Bool,
) {
  set_time_limit(120s)
  var room = Room.begin()
  for event in while_away {
    if event is not :back | :reconnect { room.follow(event) }
  }

  room.clients["ann"].is_hasty = is_hasty
  room.send("ann", "back")
  for event in events { room.follow(event) }
  room.send("lee", "end")
  room.send("ann", "back")
  _ = room.time_until("ann", "finished")

  // This is when a client that played every frame, as soon as it could, would be done with each.
  ann = room.clients["ann"]
  var done_at = MonotonicTime.distant_past()
  for frame in ann.frames {
    done_at = max(done_at, frame.at) + 20ms * 100 / frame.speed
    expect done_at - frame.at <= 1s
  }

  expect ann.word_count == room.words.size
  expect every at in 1..ann.frames.size { ann.frames[at - 1].number < ann.frames[at].number }
}

// ## Never too slow

type Changes = List<(Speed, Frames)> where it.size <= 8

test "a client that confirms only every 100 ms never runs out of frames while it's behind" (
  changes: Changes,
) {
  set_time_limit(120s)
  var room = Room.after_a_prayer()
  room.clients["ann"].confirm_interval = 100ms
  room.send("ann", "back")
  for (percent, frames) in changes {
    room.follow(:speed(percent))
    room.pass(20ms * frames)
  }

  _ = room.time_until("ann", "finished")
  frames = room.clients["ann"].frames
  expect every at in 1..frames.size { frames[at].at <= frames[at - 1].played_at }
}
