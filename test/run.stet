// Holds a short gathering on the built relay, over real sockets and in real time. The leader
// speaks, pauses, marks a silence and speaks again, while a hundred members join one after another.
// A third of them ask for a higher speed. Before he speaks again, he calls on the first of them and
// then on himself.
import net
import tasks
import server/listener { Connection }
import ./relay {
  loud_voice_line, parse_frame, read_and_confirm, read_line, with_connection, with_relay,
}

const member_count = 100
const frames_per_sentence = 100
const prayer_frames = 50

// The numbers of the frames that a member played, and how many of them went faster than 100.
data Heard {
  speech: List<Int> = [],
  prayer: List<Int> = [],
  pause: List<Int> = [],
  hurried_count: Int = 0,
}

// The leader confirms each frame at once, and is never refused.
fn read_as_leader(edit connection: Connection) -> Text {
  line = read_and_confirm(edit connection)
  if line.starts_with("refused") { panic("the leader was refused") }
  line
}

fn wait_for(edit connection: Connection, wanted: Str, count: Int = 1) {
  var seen = 0
  while seen < count {
    if read_as_leader(edit connection).contains(wanted) { seen += 1 }
  }
}

fn say_sentence(edit connection: Connection) {
  for _ in 0..frames_per_sentence / 10 {
    connection.send(loud_voice_line().repeat(10))

    // A speaker has to go on listening, or they'd fall behind.
    while connection.wait_for_input_or(tasks.Notify.new(), 150ms, () => false) is :input {
      _ = read_as_leader(edit connection)
    }
  }
}

fn lead(edit connection: Connection) {
  connection.send("begin\nhand\n")
  wait_for(edit connection, "floor taken leader")
  say_sentence(edit connection)
  wait_for(edit connection, " pause", count: 150)
  connection.send("pray\n")
  wait_for(edit connection, " prayer", count: prayer_frames)
  connection.send("amen\ncall member0\n")
  wait_for(edit connection, "floor taken member0")
  connection.send("call leader\n")
  wait_for(edit connection, "floor taken leader")
  say_sentence(edit connection)
  connection.send("end\n")
  wait_for(edit connection, "you finished")
}

fn listen(edit connection: Connection, chosen_speed: Int) -> Heard {
  if chosen_speed != 100 { connection.send("speed {chosen_speed}\n") }
  var heard = Heard {}, previous = -1, speed = 100
  loop {
    line = read_line(edit connection)
    if line == "you finished" { return heard }
    if line.strip_prefix("play ")?.to_int() is some(told) { speed = told }
    (number, kind) = parse_frame(line) else continue
    if speed != 100 {
      if speed != chosen_speed or kind == "prayer" { panic("a frame came at the wrong speed") }
      heard.hurried_count += 1
    }

    if number <= previous { panic("a frame came twice, or out of order") }
    previous = number
    match kind {
      "speech" => heard.speech.push(number)
      "prayer" => heard.prayer.push(number)
      else => heard.pause.push(number)
    }

    _ = tasks.sleep(20ms * 100 / speed)
    connection.send("heard {number}\n")
    connection.flush()
  }
}

fn main() {
  names = List.filled_by(member_count, index => "member{index}")
  with_relay(names, memory_limit: "1G", port => hold_gathering(port, names))
}

fn hold_gathering(port: net.Port, names: [Text]) {
  (_, members) = tasks.all(
    () => with_connection(port, "leader", connection => lead(edit connection)),
    () => tasks.map_index(member_count, index => {
      _ = tasks.sleep(60ms * index)
      speed = if index % 3 == 1 { 100 + index } else { 100 }
      with_connection(port, names[index], connection => listen(edit connection, speed))
    }),
  )

  earliest = members[0]
  if earliest.speech.size != 2 * frames_per_sentence { panic("speech was lost") }
  if earliest.prayer.size < prayer_frames { panic("the marked silence was shortened") }
  if members.any(heard => heard.speech != earliest.speech or heard.prayer != earliest.prayer) {
    panic("a latecomer missed something")
  }

  if members[member_count - 1].pause.size >= earliest.pause.size { panic("no pause was trimmed") }
  if members.all(heard => heard.hurried_count == 0) { panic("nobody listened faster") }
}
