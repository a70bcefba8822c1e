// Members join the built relay until it has no room for another connection.
import net
import tasks
import ./relay { read_line, with_connection, with_relay }

// 16 MB of memory has room for this many.
const room = 32

fn greeting_for(port: net.Port, name: Str) -> Text {
  with_connection(port, name, connection => read_line(edit connection))
}

// Joins each of these members in turn, and keeps them all connected while the leader tries.
fn crowd_in(port: net.Port, names: [Text]) {
  name = names.first() else {
    if greeting_for(port, "leader") != "bye try_later" { panic("the leader wasn't told to wait") }
    return
  }

  with_connection(port, name, connection => {
    if read_line(edit connection) != "welcome {name}" { panic("a member was turned away") }
    crowd_in(port, names[1..])

    connection.send("begin\n")
    while read_line(edit connection) != "refused not_leader" {}  // They're still being served.
  })
}

fn main() {
  names = List.filled_by(room, index => "member{index}")
  with_relay(names, memory_limit: "16M", port => {
    crowd_in(port, names)
    _ = tasks.sleep(1s)
    if greeting_for(port, "leader") != "welcome leader" { panic("the room wasn't given back") }
  })
}
