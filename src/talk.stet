// Handles each connection.
import net
import shared_state { SharedState }
import tasks
import server/auth_throttle
import server/config
import server/listener
import ./gathering { Gathering }
import ./protocol

const max_line_size = 1024
const changed = tasks.Notify.new()

pub shared port Shared = SharedState<Gathering>

pub const options: listener.Options = listener.Options {
  shutdown_timeout: 4s,
  files_per_connection: 0,
  limits: tasks.Limits { cpu: :per_slice(10s), memory: 4 << 20 },
}

pub fn handle_connection(edit connection: listener.Connection, tokens: config.Tokens) {
  connection.mark_idle()
  request = protocol.parse_join(connection.read_line(max_line_size))
    else return connection.send("bye bad_line\n")
  name = match auth_throttle.verify_token_text(connection.socket, request.token, tokens) {
    :valid(owner) => owner
    :invalid => return connection.send("bye bad_token\n")
    :try_later => return connection.send("bye try_later\n")
  }

  session = shared_state.change(Shared, (state, tx) => {
    tx.wake_all(changed)
    state.join(name)
  })

  connection.send("welcome {name}\n")

  // A nurse's visit can be long. Each member has only one connection, so idle ones can't pile up.
  connection.idle_timeout = forever
  connection.mark_idle()
  line = connection.read_line_or(
    max_line_size,
    changed,
    () => not shared_state.read(Shared, state => state.is_current(session)),
  )
  connection.send(if line is none { "bye replaced\n" } else { "bye bad_line\n" })
}

pub fn send_goodbye(socket: net.Conn, reason: listener.EndReason) {
  match reason {
    :full => _ = Net.write(socket, "bye try_later\n")
    :draining => _ = Net.write(socket, "bye stopping\n")
    :too_long => _ = Net.write(socket, "bye bad_line\n")
    :idle | :stopped(_) | :closed | :aborted => {}
  }
}
