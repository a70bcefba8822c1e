// Fills the built relay's memory with a voice, in real time, which takes about seven minutes:
//
//     stet build && PROGRAM=tmp/main PORT=7400 stet run slow/full.stet
import net
import tasks
import server/listener { Connection }
import /test/relay { loud_voice_line, parse_frame, read_and_confirm, with_connection, with_relay }

// Speaks until that's refused, and then prays. Returns how many frames of speech were accepted.
fn lead(edit connection: Connection) -> Int {
  connection.send("begin\nhand\n")
  while read_and_confirm(edit connection) != "floor taken leader" {}

  voice = loud_voice_line()
  start = Clock.monotonic()
  var sent = 0, refused = 0
  while refused == 0 {
    if Clock.monotonic() >= start + 20ms * sent {
      connection.send(voice)
      sent += 1
    } else if connection.wait_for_input_or(tasks.Notify.new(), 10ms, () => false) is :input {
      line = read_and_confirm(edit connection)
      if line == "gathering ended" { panic("the gathering ended before a voice was refused") }
      if line.starts_with("refused") and line != "refused full" { panic("the leader was refused") }
      if line == "refused full" { refused += 1 }
    }
  }

  connection.send("pray\n")
  var prayer_frames = 0
  loop {
    line = read_and_confirm(edit connection)
    if line == "you finished" { break }
    if line == "refused full" { refused += 1 }
    if parse_frame(line) is some((_, "prayer")) { prayer_frames += 1 }
  }

  if prayer_frames == 0 {
    panic("the gathering didn't go on after a voice was refused")
  }

  sent - refused
}

// Listens until the end, or until `limit` frames of speech, and returns how many there were.
fn count_speech(edit connection: Connection, limit: Int) -> Int {
  var count = 0
  while count < limit {
    line = read_and_confirm(edit connection)
    if line == "you finished" { break }
    if parse_frame(line) is some((_, "speech")) { count += 1 }
  }

  count
}

fn fill_memory(port: net.Port) {
  (spoken, heard) = tasks.all(
    () => with_connection(port, "leader", connection => lead(edit connection)),
    () => with_connection(
      port,
      "ann",
      connection => count_speech(edit connection, Int.max_value()),
    ),
  )
  if heard != spoken {
    panic("a frame that wasn't refused was lost, or a refused one was heard")
  }

  late = with_connection(port, "bob", connection => count_speech(edit connection, 500))
  if late != 500 { panic("a newcomer couldn't hear the gathering") }
  Console.print("{spoken} frames were spoken before memory ran out")
}

fn main() {
  with_relay(["ann", "bob"], memory_limit: "16M", port => fill_memory(port))
}
