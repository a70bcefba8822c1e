// What the scripts share: starting the built relay, and talking to it.
import codec
import exec
import net
import settings
import server/listener { Connection }

// Each is as long as a token can be.
fn token_of(name: Str) -> Text { "a-test-token-for-{name}".pad_end(1000, '.') }

pub fn with_connection<R: Owned, E>(
  port: net.Port,
  name: Str,
  converse: fn(edit Connection) -> R fails E,
) -> R {
  socket = net.connect("127.0.0.1", port)
  var connection = listener.wrap_outgoing(socket.id(), 30s)
  connection.send("join {token_of(name)}\n")
  converse(edit connection)
}

pub fn read_line(edit connection: Connection) -> Text { connection.read_line(2000).utf8_lossy() }

// Returns a frame's number and kind.
pub fn parse_frame(line: Str) -> (Int, Text)? {
  ["frame", number, kind, ..] = line.words().list() else return none
  (try number.to_int(), kind)
}

// Reads a line, and confirms it at once if it's a frame.
pub fn read_and_confirm(edit connection: Connection) -> Text {
  line = read_line(edit connection)
  if parse_frame(line) is some((number, _)) { connection.send("heard {number}\n") }
  line
}

// One frame that's loud enough to be speech.
pub fn loud_voice_line() -> Text {
  "voice {codec.base64(List.filled_by(640, index => u8(index % 100)))}\n"
}

// Runs `scenario` against a relay that "leader" leads, which then has to stop cleanly.
pub fn with_relay<E>(members: [Text], memory_limit: Str, scenario: fn(net.Port) fails E) {
  program = Env.get("PROGRAM") else panic("PROGRAM isn't set")
  port = settings.port("PORT") else panic("PORT isn't set")
  tokens = (members + ["leader"]).map(name => "{name}:{token_of(name)}").join(",")
  command = exec.any_program(program, ["--listen", "127.0.0.1:{port}", "--leader", "leader"])
  start = exec.Start {
    output: :pipe,
    error: :inherit,
    env: [
      exec.Variable { name: "TOKENS", value: tokens },
      exec.Variable { name: "STET_MEMORY", value: memory_limit },
    ],
  }

  :started(relay) = exec.start(command, start) else panic("the relay didn't start")
  if Exec.stream(relay, :output)?.next() is none { panic("the relay didn't start") }
  scenario(port)
  if exec.stop(relay, :term, 10s) is not :exited(0) { panic("the relay didn't stop cleanly") }
}
