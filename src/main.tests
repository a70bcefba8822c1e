// These helpers run the real main on a simulated network and clock, for src/conversations/ and for
// the tests of its settings.
import codec
import server/scenarios { HostProcess, checkpoint, close, write_bytes }
import ./helpers { tone }

with scenarios

pub const members: List<Text> = ["lee", "ann", "bob", "cy", "dee"]

const tokens = "TOKENS=" + members.map(name => "{name}:secret-token-of-{name}").join(",")

// Starts a relay that Lee leads, and runs `scenario` against it.
pub fn with_relay(scenario: fn()) {
  scenarios.run(main, settings: [tokens, "--listen", "127.0.0.1:8090", "--leader", "lee"], scenario)
}

// Starts a relay with `list` as its TOKENS, and gives it time to listen or to exit.
pub fn with_tokens(list: Str, scenario: fn(HostProcess)) {
  scenarios.run(main, autostart: false, settings: ["TOKENS={list}"], () => {
    relay = scenarios.start_command("--listen 127.0.0.1:8090 --leader lee")
    _ = relay.wait_for_exit(100ms)
    scenario(relay)
  })
}

// ## Single lines

// Sends text on the named connection, and returns what arrives in the next 200 ms or so.
pub fn send(connection: Str, text: Str) -> Text {
  write_bytes(connection, text, 100ms).bytes().utf8_lossy()
}

pub fn receive(connection: Str) -> Text { send(connection, "") }

pub fn join(name: Str) -> Text { send(name, "join secret-token-of-{name}\n") }

// Lee joins, begins the gathering and takes the floor.
pub fn begin() {
  _ = join("lee")
  expect send("lee", "begin\nhand\n").contains("floor taken lee\n")
}

// Nothing is trimmed from a prayer, so a listener is sent every frame.
pub fn begin_in_prayer() { _ = send("lee", "join secret-token-of-lee\nbegin\npray\n") }

pub fn voice_line(amplitude: Int) -> Text { "voice {codec.base64(tone(amplitude))}\n" }

// The numbers of the frames among some lines.
pub fn frame_numbers(lines: Str) -> List<Int> {
  lines.lines().filter_map(line => (try line.strip_prefix("frame ")).cut(' ').0.to_int())
}

// ## A client

pub data HeardFrame { number: Int, kind: Text, samples: Text? }

// A client that keeps to README.md. Unless it `may_be_refused`, a refusal fails the test.
pub data Client {
  name: Text,
  connection: Text,
  may_be_refused: Bool,
  lines: Text = "",  // all that has arrived
  unplayed: List<HeardFrame> = [],
  played: List<HeardFrame> = [],
}

pub fn Client.new(name: Str, may_be_refused: Bool = false) -> Client {
  Client { name, connection: name, may_be_refused }
}

pub fn Client.exchange(edit self, text: Str) { @take_in(send(@connection, text)) }

fn Client.take_in(edit self, reply: Str) {
  @lines.add(reply)
  for line in reply.lines() {
    expect (@may_be_refused or not line.starts_with("refused")) and not line.starts_with("bye")
    words = line.words().list()
    ["frame", digits, kind, ..] = words else continue
    number = digits.to_int() else panic("a frame has a number")
    @unplayed.push(HeardFrame { number, kind, samples: words.get(4) })
  }
}

pub fn Client.play(edit self, frames: Int) {
  for _ in 0..min(frames, @unplayed.size) { @played.push(@unplayed.remove(0)) }
}

pub fn Client.play_all(edit self) { @play(@unplayed.size) }

// Plays all that has arrived, which takes no time, and confirms it along with `text`.
pub fn Client.keep_up(edit self, text: Str = "") {
  @play_all()
  @exchange((@played.last().map(last => "heard {last.number}\n") else "") + text)
}

// Joins, after the last frame that it has played if the relay still knows of that one.
pub fn Client.connect(edit self) {
  @unplayed.clear()
  resume = @played.last().map(last => " {last.number}") else ""
  reply = send(@connection, "join secret-token-of-{@name}{resume}\n")
  if reply != "bye not_sent\n" { return @take_in(reply) }

  close(@connection)
  @played.clear()
  @connect()
}

pub fn Client.reconnect(edit self) {
  close(@connection)
  @connect()
}

pub fn Client.frames(self) -> List<HeardFrame> { @played + @unplayed }

pub fn Client.of_kind(self, kind: Str) -> List<HeardFrame> {
  @played.filter(frame => frame.kind == kind)
}

// ## Several clients

// The members who are connected, and who all keep listening.
pub data Circle { clients: List<Client> }

// Ann, Bob and Cy join before Lee begins. Dee never joins.
pub fn Circle.before_begin() -> Circle {
  present = members[..4]
  for name in present { _ = join(name) }
  Circle { clients: present.map(name => Client(name, may_be_refused: true)) }
}

pub fn Circle.begin() -> Circle {
  var circle = Circle.before_begin()
  circle.send("lee", "begin\n")
  circle
}

// Forgets what has arrived so far, sends text on one connection, and gives it time to take effect.
pub fn Circle.send(edit self, connection: Str, text: Str) {
  for edit client in @clients { client.lines.clear() }
  tasks.each(
    edit @clients,
    (_, client) => client.keep_up(if client.connection == connection { text } else { "" }),
  )
  @pass(500ms)
}

pub fn Circle.pass(edit self, time: Duration) {
  end = checkpoint().at + time.ms()
  while checkpoint().at < end { tasks.each(edit @clients, (_, client) => client.keep_up()) }
}

// Lee calls on a member, after two seconds in which nobody has spoken.
pub fn Circle.call(edit self, name: Str) {
  @pass(2s)
  @send("lee", "call {name}\n")
}

pub fn Circle.hang_up(edit self, connection: Str) {
  close(connection)
  @clients.retain(client => client.connection != connection)
  @send("lee", "")
}

// What a connection has received since the last `send`.
pub fn Circle.lines(self, connection: Str) -> Text {
  @clients.first_where(client => client.connection == connection)?.lines
    else panic("it's connected")
}

// The same, without the frames.
pub fn Circle.notices(self, connection: Str) -> List<Text> {
  @lines(connection).lines().filter(line => not line.starts_with("frame ")).map(line => copy line)
}

// Expects that everyone was told this of the floor and nothing else, apart from one member whose
// hand came down too.
pub fn Circle.expect_floor(self, floor: Str, hand_down: Str = "") {
  for client in @clients {
    hand: List<Text> = if client.connection == hand_down { ["hand down"] } else { [] }
    expect @notices(client.connection) == hand + ["floor {floor}"]
  }
}

// Expects that one connection got this reply, and that nobody was told anything else.
pub fn Circle.expect_only(self, connection: Str, reply: [Text]) {
  for client in @clients {
    expect @notices(client.connection) == if client.connection == connection { reply } else { [] }
  }
}

// ## The settings that the relay starts with

test "the relay won't start with a leader who isn't a member" {
  scenarios.run(main, autostart: false, settings: [tokens], () => {
    started = scenarios.run_command("--listen 127.0.0.1:8090 --leader eve")
    expect started.exit_code == 2 and started.stderr.contains("--leader has to be a name in TOKENS")
  })
}

test "the relay won't start with a name that could pass for several words of a line" {
  scenarios.run(main, autostart: false, settings: ["{tokens},ann lee:secret-token-of-al"], () => {
    started = scenarios.run_command("--listen 127.0.0.1:8090 --leader lee")
    expect started.exit_code == 2 and started.stderr.contains("has to be one word")
  })
}

test "the relay starts only with a speech level from 1 to 32,767" {
  (level, is_valid) = each((0, false), (1, true), (32_767, true), (32_768, false))
  scenarios.run(main, autostart: false, settings: ["TOKENS=lee:0123456789abcdef"], () => {
    relay = scenarios.start_command("--listen 127.0.0.1:8090 --leader lee --speech-level {level}")
    _ = relay.wait_for_exit(100ms)
    expect relay.stdout().contains("listening on") == is_valid
    expect relay.exit_code() == if is_valid { none } else { 2 }
  })
}

test "a higher speech level makes a noisy room's hum a pause" {
  flags: List<Str> = [
    tokens,
    "--listen",
    "127.0.0.1:8090",
    "--leader",
    "lee",
    "--speech-level",
    "500",
  ]
  scenarios.run(main, settings: flags, () => {
    begin()
    _ = send("lee", voice_line(499))
    expect join("ann").contains(" pause lee ")
  })
}
