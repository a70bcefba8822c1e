// What a latecomer hears, and one who steps away.
import codec
import server/scenarios { checkpoint, wait }
import ../helpers { Few, tone }
import ../main { Client, begin, frame_numbers, join, receive, send, voice_line, with_relay }
import ../talk { Room, Shared, new_gathering }

with Shared = new_gathering()

test "a latecomer is sent the frames of a marked silence, and not of the pause before it"
    with scenarios {
  with_relay(() => {
    begin()
    wait(20s)
    expect send("lee", "pray\n").contains("prayer on\n")
    wait(5s)
    lines = join("ann")
    expect lines.count(" pause\n") == 15 and lines.count(" prayer\n") == 35
  })
}

test "a member can be away for a nurse's visit without saying a word" with scenarios {
  with_relay(() => {
    _ = join("ann")
    expect send("ann", "away\n") == "you away\n"
    begin()
    wait(3m)  // That's three times the listener library's usual limit on a silent client.
    expect frame_numbers(receive("ann")).is_empty()

    lines = send("ann", "back\n")
    expect lines.starts_with("you behind\n") and frame_numbers(lines).first() == 0
  })
}

test "a latecomer catches up with an unbroken talk, and hears its last word before her turn" {
  var room = Room.begin()
  room.talk(10s)
  room.send("ann", "back")
  room.send("ann", "hand")
  room.deliver("ann")
  room.send("ann", "speed 150")
  room.deliver("ann")
  expect room.clients["ann"].estimates() == ["catch_up 10 unknown", "catch_up 10 21"]
  expect 20s <= room.time_until("ann", "live", is_lee_talking: true) <= 21s

  room.talk(5s)
  expect room.clients["ann"].plays() == ["play 150", "play 100"]
  room.send("lee", "done")
  last_word = room.clients["ann"].frames.last_where(frame => frame.is_word)?.played_at
    else panic("she has been sent words")
  expect room.clients["ann"].word_count == room.words.size and last_word > Clock.monotonic()
  while Clock.monotonic() < last_word {
    expect not room.clients["ann"].notices.has("floor taken ann")
    room.pass(20ms)
  }

  room.pass(20ms)
  expect room.clients["ann"].notices.has("floor taken ann")
}

// Lee speaks and marks silences, while Ann comes and goes. `drop` plays some frames, and then loses
// the connection before confirming them.
type Incident = speak(Few) | pray | amen | listen | away | back | drop(Few)

type Incidents = List<Incident> where it.size <= 24

test "a listener who comes and goes hears every word once, and each prayer for as long as it took" (
  incidents: Incidents,
) with scenarios {
  set_time_limit(120s)
  with_relay(() => {
    var lee = Client("lee"), ann = Client("ann")
    var spoken = List<Text?>(), prayed_ms = 0, words_in_prayer = 0, is_praying = false
    lee.connect()
    lee.exchange("begin\nhand\n")
    for _ in 0..4 { lee.keep_up() }
    ann.connect()

    for incident in incidents {
      since = checkpoint()
      var said = ""
      match incident {
        :speak(frames) => for _ in 0..frames {
          said.add(voice_line(1000 + spoken.size))
          spoken.push(codec.base64(tone(1000 + spoken.size)))
          if is_praying { words_in_prayer += 1 }
        }
        :pray | :amen => {
          is_praying = incident is :pray
          said = if is_praying { "pray\n" } else { "amen\n" }
        }
        :listen => ann.keep_up()
        :away => ann.exchange("away\n")
        :back => ann.exchange("back\n")
        :drop(frames) => {
          ann.play(frames)
          ann.reconnect()
        }
      }

      lee.keep_up(said)
      if is_praying { prayed_ms += checkpoint().at - since.at }
    }

    lee.keep_up("end\n")
    ann.exchange("back\n")
    while not lee.unplayed.is_empty() { lee.keep_up() }
    while not ann.unplayed.is_empty() { ann.keep_up() }

    expect every at in 1..ann.played.size { ann.played[at - 1].number < ann.played[at].number }
    expect ann.of_kind("speech").map(frame => frame.samples) == spoken
    expect ann.of_kind("prayer") == lee.of_kind("prayer")
    expect 20 * (ann.of_kind("prayer").size + words_in_prayer) >= prayed_ms
  })
}
