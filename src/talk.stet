// Handles each connection, and keeps time for all of them.
import net
import serving
import shared_state { SharedState }
import tasks
import server/auth_throttle
import server/config
import server/listener
import ./feed { Feed }
import ./gathering { Command, Gathering, Session }
import ./protocol { max_line_size }
import ./refusal { Refusal }
import ./sound { frame_duration }

const ticked = tasks.Notify.new()

// A voice is refused at 70% of the memory limit, but silence goes on being recorded. At 75% the
// shared state can't grow, so no tick would work and no newcomer could join. The gathering ends in
// between, while there's still room for everyone to hear it.
const closing_memory_percent = 74
const page_size = 4096

pub shared port Shared = SharedState<Gathering>

shared port Ticks = TickCount { advance, current }
default Ticks = TickCount {}

type TickCount { count: u32 = 0 }

fn TickCount.advance(edit self) {
  @count +%= 1  // It only has to differ from the tick before.
  ticked.wake_all()
}

fn TickCount.current(self) -> u32 { @count }

// Ticks once for each frame, until the relay stops.
pub fn keep_time() {
  while tasks.sleep(frame_duration) is :woke {
    tasks.isolated(() => tick()) catch why { Log.line("a tick failed: {why}") }
    Ticks.advance()
  }
}

fn tick() {
  growth = shared_state.read(Shared, state => state.next_growth())
  if serving.lasts_past(closing_memory_percent, pages: growth / page_size) {
    was_open = shared_state.change(Shared, (state, _) => state.cut_short())
    if was_open {
      Log.line("the gathering has ended, because the relay is out of memory")
    }
  }

  shared_state.change(Shared, (state, _) => state.tick(Clock.monotonic()))
}

pub const options: listener.Options = listener.Options {
  shutdown_timeout: 4s,
  files_per_connection: 0,
  memory_per_connection: 256 << 10,
  limits: tasks.Limits { cpu: :per_slice(10s), memory: 4 << 20 },
}

// However a connection ends, its member gives up the floor.
unique type Presence { session: Session } cleanup leave(session)

fn leave(session: Session) {
  shared_state.change(Shared, (state, _) => state.leave(session, Clock.monotonic()))
}

pub fn handle_connection(edit connection: listener.Connection, tokens: config.Tokens) {
  // **Only members get in,** each under the name that their token belongs to.
  claim before Gathering.join(_, joining, _, _) {
    last auth_throttle.verify_token_text(_, _, listed) returned :valid(owner)
      and owner == joining
      and identical(listed, tokens)
  }

  connection.mark_idle()
  request = protocol.parse_join(connection.read_line(max_line_size))
    else return connection.send("bye bad_line\n")
  name = match auth_throttle.verify_token_text(connection.socket, request.token, tokens) {
    :valid(owner) => owner
    :invalid => return connection.send("bye bad_token\n")
    :try_later => return connection.send("bye try_later\n")
  }

  session = shared_state.change(
    Shared,
    (state, _) => state.join(name, Clock.monotonic(), request.last_heard),
  ) catch reason {
    return connection.send("bye {reason.name}\n")
  }

  presence = Presence { session }
  connection.send("welcome {name}\n")

  // A nurse's visit can be long. Each member has only one connection, so idle ones can't pile up.
  connection.idle_timeout = forever
  converse(edit connection, presence.session)
}

// Runs the member's commands as they come, and sends them an update at each tick.
fn converse(edit connection: listener.Connection, session: Session) {
  var feed = Feed.new()
  loop {
    if feed.is_due(Ticks.current()) {
      lines = next_lines(edit feed, session) else return connection.send("bye replaced\n")
      connection.send(lines)
    }

    connection.mark_idle()
    line = connection.read_line_or(max_line_size, ticked, () => feed.is_due(Ticks.current()))
      else continue
    command = protocol.parse_command(line) else return connection.send("bye bad_line\n")
    run(session, command) catch reason { connection.send(protocol.refusal_line(reason)) }
    feed.note_command(command)
  }
}

fn run(session: Session, command: Command) fails Refusal {
  if command is :voice(_) and not config.has_memory_for_growth() { fail :full }
  shared_state.change(Shared, (state, _) => state.run(session, command, Clock.monotonic()))
}

// Returns none if the session has been replaced.
fn next_lines(edit feed: Feed, session: Session) -> Text? {
  now = Clock.monotonic()
  latest = try shared_state.change(Shared, (state, _) => state.deliver(session, now))
  feed.lines_for(latest, Ticks.current(), now)
}

pub fn send_goodbye(socket: net.Conn, reason: listener.EndReason) {
  match reason {
    :full => _ = Net.write(socket, "bye try_later\n")
    :draining => _ = Net.write(socket, "bye stopping\n")
    :too_long => _ = Net.write(socket, "bye bad_line\n")
    :idle | :stopped(_) | :closed | :aborted => {}
  }
}
