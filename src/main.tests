// These tests run the real main on a simulated network and clock.
import codec
import runtime
import tasks
import server/scenarios { HostProcess, checkpoint, close, send_sigterm, wait, write_bytes }
import ./helpers { Few, tone }

with scenarios

const members: List<Text> = ["lee", "ann", "bob", "cy", "dee"]

const tokens = "TOKENS=" + members.map(name => "{name}:secret-token-of-{name}").join(",")

// Starts a relay that Lee leads, and runs `scenario` against it.
fn with_relay(scenario: fn()) {
  scenarios.run(main, settings: [tokens, "--listen", "127.0.0.1:8090", "--leader", "lee"], scenario)
}

// Sends text on the named connection, and returns what arrives in the next 200 ms or so.
pub fn send(connection: Str, text: Str) -> Text {
  write_bytes(connection, text, 100ms).bytes().utf8_lossy()
}

fn receive(connection: Str) -> Text { send(connection, "") }

fn join(name: Str) -> Text { send(name, "join secret-token-of-{name}\n") }

test "only a member's token gets in" {
  with_relay(() => {
    expect join("ann").starts_with("welcome ann\n")

    reply = write_bytes("stranger", "join secret-token-of-eve\n", 1s)
    expect reply.bytes() == "bye bad_token\n" and reply.is_closed()
  })
}

test "a command before joining does nothing, and a part of a token doesn't get in" {
  with_relay(() => {
    _ = join("ann")
    (line, goodbye) =
      each(("begin\n", "bye bad_line\n"), ("join secret-token-of-le\nbegin\n", "bye bad_token\n"))
    reply = write_bytes("stranger", line, 1s)
    expect reply.bytes() == goodbye and reply.is_closed()
    expect receive("ann") == ""
  })
}

test "a bad line closes the connection, before joining or after" {
  with_relay(() => {
    if each(false, true) { _ = join("ann") }
    reply = write_bytes("ann", "x".repeat(each(0, 4, 2000)) + "\n", 1s)
    expect reply.bytes() == "bye bad_line\n" and reply.is_closed()
  })
}

test "white space around a line's words doesn't matter, but their case does, and one join is all" {
  with_relay(() => {
    expect send("ann", "  join\tsecret-token-of-ann \r\n").starts_with("welcome ann\n")
    expect send("ann", " hand \r\n") == "hand up\n"
    reply = write_bytes("ann", each("DONE\n", "join secret-token-of-ann\n"), 1s)
    expect reply.bytes() == "bye bad_line\n" and reply.is_closed()
  })
}

test "the relay won't start with a leader who isn't a member" {
  scenarios.run(main, autostart: false, settings: [tokens], () => {
    started = scenarios.run_command("--listen 127.0.0.1:8090 --leader eve")
    expect started.exit_code == 2 and started.stderr.contains("--leader has to be a name in TOKENS")
  })
}

test "the relay won't start with a name that could pass for several words of a line" {
  scenarios.run(main, autostart: false, settings: ["{tokens},ann lee:secret-token-of-al"], () => {
    started = scenarios.run_command("--listen 127.0.0.1:8090 --leader lee")
    expect started.exit_code == 2 and started.stderr.contains("has to be one word")
  })
}

test "a member's new connection replaces the old one" {
  with_relay(() => {
    _ = join("ann")
    expect send("tablet", "join secret-token-of-ann\n").starts_with("welcome ann\n")
    expect receive("ann") == "bye replaced\n"
  })
}

test "a shutdown says goodbye, and doesn't wait for listeners" {
  with_relay(() => {
    _ = join("ann")
    since = checkpoint()
    send_sigterm()
    expect since.exit_codes() == [0]
    expect checkpoint().at - since.at < 1000
    expect receive("ann") == "bye stopping\n"
  })
}

// The numbers of the frames among some lines.
pub fn frame_numbers(lines: Str) -> List<Int> {
  lines.lines().filter_map(line => (try line.strip_prefix("frame ")).cut(' ').0.to_int())
}

test "the leader begins the gathering and ends it, once" {
  with_relay(() => {
    expect join("lee").contains("gathering waiting\n")
    _ = join("ann")
    expect send("ann", "begin\n") == "refused not_leader\n"
    expect send("lee", "end\n") == "refused not_open\n"

    _ = send("lee", "begin\n")
    _ = send("lee", "end\n")
    lines = receive("ann")
    expect lines.starts_with("gathering open\nframe 0 pause\nframe 1 pause\n")
    expect lines.contains("gathering ended\n")
    expect send("ann", "heard {frame_numbers(lines).size - 1}\n") == "you finished\n"
    expect send("lee", "begin\n") == "refused already_begun\n"
  })
}

test "a listener who reconnects resumes after the last frame that they heard" {
  with_relay(() => {
    _ = join("lee")
    _ = send("lee", "begin\n")
    wait(5s)
    expect send("lee", "heard 2\nheard 999\n").contains("refused not_sent\n")
    expect frame_numbers(send("second", "join secret-token-of-lee\n")).first() == 3
    expect frame_numbers(send("third", "join secret-token-of-lee 6\n")).first() == 7
    expect send("fourth", "join secret-token-of-lee 999\n") == "bye not_sent\n"
    expect not receive("third").contains("bye")
  })
}

test "of members who raise their hands at once, one gets the floor, and a hang-up passes it on" {
  with_relay(() => {
    names: List<Text> = ["ann", "bob"]
    for name in names + ["lee"] { _ = join(name) }
    _ = send("lee", "begin\n")
    _ = simulate(only: [], () => tasks.map(names, name => send(name, "hand\n")))

    speakers = receive("lee").lines().filter_map(line => line.strip_prefix("floor taken "))
    expect speakers.size == 1
    close(speakers[0])
    other = if speakers[0] == "ann" { "bob" } else { "ann" }
    expect receive("lee").contains("floor taken {other}\n")
  })
}

fn voice_line(amplitude: Int) -> Text { "voice {codec.base64(tone(amplitude))}\n" }

// Lee joins, begins the gathering and takes the floor.
fn begin() {
  _ = join("lee")
  expect send("lee", "begin\nhand\n").contains("floor taken lee\n")
}

test "a voice reaches the others unchanged, and is judged by its loudness" {
  with_relay(() => {
    begin()
    expect not send("lee", voice_line(100) + voice_line(99)).contains(" lee ")
    lines = join("ann")
    expect lines.contains(" speech lee {codec.base64(tone(100))}\n")
    expect lines.contains(" pause lee {codec.base64(tone(99))}\n")
  })
}

test "a voice of the wrong size is a bad line" {
  with_relay(() => {
    begin()
    expect send("lee", "voice AAAA\n").ends_with("bye bad_line\n")
  })
}

test "a latecomer who confirms frames without playing them still gets them in real time" {
  with_relay(() => {
    begin()
    var lee = Client("lee"), ann = Client("ann")
    lee.exchange("")
    for _ in 0..30 { lee.keep_up(voice_line(1000).repeat(7)) }

    since = checkpoint()
    ann.connect()
    for _ in 0..5 { ann.keep_up() }
    expect 75 <= ann.frames().size <= 50 + (checkpoint().at - since.at) / 20
    expect send("ann", voice_line(1000)).contains("refused behind\n")
  })
}

test "reconnecting doesn't get a latecomer to the present any sooner" {
  with_relay(() => {
    begin()
    _ = send("lee", "pray\n")
    wait(20s)

    since = checkpoint()
    var ann = Client("ann")
    ann.connect()
    for _ in 0..10 {
      ann.play_all()
      ann.reconnect()
    }

    expect 100 <= ann.frames().size <= 50 + (checkpoint().at - since.at) / 20
  })
}

test "a latecomer is sent the frames of a marked silence, and not of the pause before it" {
  with_relay(() => {
    begin()
    wait(20s)
    expect send("lee", "pray\n").contains("prayer on\n")
    wait(5s)
    lines = join("ann")
    expect lines.count(" pause\n") == 15 and lines.count(" prayer\n") == 35
  })
}

test "a member can be away for a nurse's visit without saying a word" {
  with_relay(() => {
    _ = join("ann")
    expect send("ann", "away\n") == "you away\n"
    begin()
    wait(3m)  // That's three times the listener library's usual limit on a silent client.
    expect frame_numbers(receive("ann")).is_empty()

    lines = send("ann", "back\n")
    expect lines.starts_with("you behind\n") and frame_numbers(lines).first() == 0
  })
}

test "a latecomer is told when they'll catch up, at once and then every five seconds" {
  with_relay(() => {
    begin()
    _ = send("lee", "pray\n")
    wait(3s)
    expect join("ann").contains("catch_up 4 unknown\n")

    _ = send("lee", "amen\n")
    wait(4s)
    expect not receive("ann").contains("catch_up")
    wait(1s)
    expect receive("ann") == "catch_up 9 7\n"
  })
}

test "a voice that outruns the clock is refused" {
  with_relay(() => {
    begin()
    var lee = Client("lee", may_be_refused: true)
    lee.exchange("")
    for _ in 0..6 {
      lee.lines.clear()
      lee.keep_up(voice_line(1000).repeat(30))
    }

    expect lee.lines.contains("refused too_fast\n")
  })
}

test "frames that arrive at once are all heard, up to two seconds of them" {
  with_relay(() => {
    (frames, recorded) = each((95, 95), (130, 100))
    begin()
    reply = send("lee", voice_line(1000).repeat(frames))
    expect not reply.contains("behind")
    expect reply.count("refused too_fast\n") == frames - recorded

    var ann = Client("ann")
    ann.connect()
    for _ in 0..20 { ann.keep_up() }
    expect ann.lines.count(" speech lee ") == recorded
  })
}

test "a higher speech level makes a noisy room's hum a pause" {
  flags: List<Str> = [
    tokens,
    "--listen",
    "127.0.0.1:8090",
    "--leader",
    "lee",
    "--speech-level",
    "500",
  ]
  scenarios.run(main, settings: flags, () => {
    begin()
    _ = send("lee", voice_line(499))
    expect join("ann").contains(" pause lee ")
  })
}

test "the relay starts only with a speech level from 1 to 32,767" {
  (level, is_valid) = each((0, false), (1, true), (32_767, true), (32_768, false))
  scenarios.run(main, autostart: false, settings: ["TOKENS=lee:0123456789abcdef"], () => {
    relay = scenarios.start_command("--listen 127.0.0.1:8090 --leader lee --speech-level {level}")
    _ = relay.wait_for_exit(100ms)
    expect relay.stdout().contains("listening on") == is_valid
    expect relay.exit_code() == if is_valid { none } else { 2 }
  })
}

test "a speed is from 100 to 200, and may be chosen at any time" {
  with_relay(() => {
    _ = join("lee")
    _ = join("ann")
    _ = send("lee", each("", "begin\n", "begin\nend\n"))
    _ = send("ann", each("", "away\n"))
    expect not send("ann", "speed 100\nspeed 200\n").contains("refused")
    expect send("ann", "speed 99\nspeed 201\nspeed 0\n").count("refused bad_speed\n") == 3
  })
}

test "a latecomer is told their speed just before a frame, and a new connection is back at 100" {
  with_relay(() => {
    begin()
    _ = send("lee", "pray\n")
    wait(1s)
    _ = send("lee", "amen\n" + voice_line(1000).repeat(50))

    var ann = Client("ann")
    ann.connect()
    ann.exchange("speed 150\n")
    for _ in 0..3 { ann.keep_up() }
    expect ann.lines.count("play ") == 1 and ann.lines.contains("play 150\nframe ")

    replay = send("tablet", "join secret-token-of-ann\n")
    expect replay.contains(" speech lee ") and not replay.contains("play ")
  })
}

test "each change of speed gets an estimate at once, even if several arrive together" {
  with_relay(() => {
    begin()
    _ = send("lee", voice_line(1000).repeat(100))
    _ = send("lee", "end\n")
    expect join("ann").contains("catch_up 3 3\n")
    lines = send("ann", "speed 200\nspeed 200\nspeed 99\nspeed 100\n")
    expect lines == "catch_up 3 2\nrefused bad_speed\ncatch_up 3 3\n"
  })
}

test "a speed that isn't a whole number is a bad line" {
  with_relay(() => {
    _ = join("ann")
    reply = write_bytes("ann", each("speed", "speed fast", "speed 1.5", "speed -150") + "\n", 1s)
    expect reply.bytes() == "bye bad_line\n" and reply.is_closed()
  })
}

// The members who are connected, and who all keep listening.
type Circle { clients: List<Client> }

// Ann, Bob and Cy join before Lee begins. Dee never joins.
fn Circle.before_begin() -> Circle {
  present = members[..4]
  for name in present { _ = join(name) }
  Circle { clients: present.map(name => Client(name, may_be_refused: true)) }
}

fn Circle.begin() -> Circle {
  var circle = Circle.before_begin()
  circle.send("lee", "begin\n")
  circle
}

// Forgets what has arrived so far, sends text on one connection, and gives it time to take effect.
fn Circle.send(edit self, connection: Str, text: Str) {
  for edit client in @clients { client.lines.clear() }
  tasks.each(
    edit @clients,
    (_, client) => client.keep_up(if client.connection == connection { text } else { "" }),
  )
  @pass(500ms)
}

fn Circle.pass(edit self, time: Duration) {
  end = checkpoint().at + time.ms()
  while checkpoint().at < end { tasks.each(edit @clients, (_, client) => client.keep_up()) }
}

// Lee calls on a member, after two seconds in which nobody has spoken.
fn Circle.call(edit self, name: Str) {
  @pass(2s)
  @send("lee", "call {name}\n")
}

fn Circle.hang_up(edit self, connection: Str) {
  close(connection)
  @clients.retain(client => client.connection != connection)
  @send("lee", "")
}

// What a connection has received since the last `send`.
fn Circle.lines(self, connection: Str) -> Text {
  @clients.first_where(client => client.connection == connection)?.lines
    else panic("it's connected")
}

// The same, without the frames.
fn Circle.notices(self, connection: Str) -> List<Text> {
  @lines(connection).lines().filter(line => not line.starts_with("frame ")).map(line => copy line)
}

// Expects that everyone was told this of the floor and nothing else, apart from one member whose
// hand came down too.
fn Circle.expect_floor(self, floor: Str, hand_down: Str = "") {
  for client in @clients {
    hand: List<Text> = if client.connection == hand_down { ["hand down"] } else { [] }
    expect @notices(client.connection) == hand + ["floor {floor}"]
  }
}

// Expects that one connection got this reply, and that nobody was told anything else.
fn Circle.expect_only(self, connection: Str, reply: [Text]) {
  for client in @clients {
    expect @notices(client.connection) == if client.connection == connection { reply } else { [] }
  }
}

test "a member who is called on gets a free floor, with no hand up, and is heard" {
  with_relay(() => {
    var circle = Circle.begin()
    circle.call("ann")
    circle.expect_floor("taken ann")

    circle.send("ann", voice_line(1000).repeat(50))
    circle.pass(1s)
    for name in ["lee", "bob", "cy"] { expect circle.lines(name).count(" speech ann ") == 50 }
    circle.send("ann", "done\n")
    circle.expect_floor("free")
  })
}

test "a call ends the present turn, and the others in line keep their places" {
  with_relay(() => {
    var circle = Circle.begin()
    for name in ["lee", "bob", "ann", "cy"] { circle.send(name, "hand\n") }
    circle.call("ann")
    circle.expect_floor("taken ann", hand_down: "ann")
    circle.send("lee", voice_line(1000))
    circle.expect_only("lee", ["refused not_your_turn"])

    circle.send("ann", "done\n")
    circle.expect_floor("taken bob", hand_down: "bob")
    circle.send("bob", "done\n")
    circle.expect_floor("taken cy", hand_down: "cy")
    circle.send("cy", "done\n")
    circle.expect_floor("free")
  })
}

test "calling the speaker changes nothing, and their turn ends like any other" {
  with_relay(() => {
    var circle = Circle.begin()
    circle.call("ann")
    circle.send("bob", "hand\n")
    circle.call("ann")
    circle.expect_only("lee", [])
    circle.call("cy")
    circle.expect_floor("taken cy")
    circle.send("lee", "next\n")
    circle.expect_floor("taken bob", hand_down: "bob")
    circle.call("lee")
    circle.expect_floor("taken lee")
  })
}

test "only a member of exactly that name, who's connected and not away, can be called on" {
  with_relay(() => {
    var circle = Circle.begin()
    circle.send("bob", "hand\n")
    circle.send("ann", "away\n")
    circle.hang_up("cy")
    for name in ["ann", "cy", "dee", "zed", "Bob"] {
      circle.call(name)
      circle.expect_only("lee", ["refused not_here"])
    }

    circle.send("bob", voice_line(1000))
    expect circle.lines("lee").count(" speech bob ") == 1
  })
}

test "a member whose old connection was replaced can be called on, until the new one ends" {
  with_relay(() => {
    var circle = Circle.begin()
    circle.clients[1] = Client { ..Client("ann"), connection: "tablet" }
    circle.send("tablet", "join secret-token-of-ann\n")
    expect receive("ann").ends_with("bye replaced\n")
    circle.call("ann")
    circle.expect_floor("taken ann")

    circle.send("bob", "hand\n")
    circle.hang_up("tablet")
    circle.expect_floor("taken bob", hand_down: "bob")
  })
}

test "a call is refused from anyone but the leader, and then unless the gathering is open" {
  with_relay(() => {
    for name in ["lee", "ann", "bob"] { _ = join(name) }
    opening = each("", "begin\n", "begin\nend\n")
    _ = send("lee", opening)
    expect send("bob", "call bob\ncall zed\n").count("refused not_leader\n") == 2
    if opening != "begin\n" {
      expect send("lee", "call ann\ncall zed\n").count("refused not_open\n") == 2
    }

    expect not receive("ann").contains("floor")
  })
}

test "a call without exactly one name is a bad line" {
  with_relay(() => {
    name = each("lee", "bob")
    _ = join(name)
    reply = write_bytes(name, each("call\n", "call \n", "call ann bob\n"), 1s)
    expect reply.bytes() == "bye bad_line\n" and reply.is_closed()
  })
}

test "a prayer goes on through a call" {
  with_relay(() => {
    var circle = Circle.begin()
    circle.send("lee", "pray\n")
    circle.call("ann")
    circle.expect_floor("taken ann")

    circle.send("ann", voice_line(0).repeat(50))
    circle.pass(1s)
    circle.expect_only("ann", [])
    for name in ["lee", "bob", "cy"] { expect circle.lines(name).count(" prayer ann ") == 50 }
  })
}

test "a call that races with the speaker's done and a raised hand still gives the floor" {
  with_relay(() => {
    var circle = Circle.begin()
    circle.send("bob", "hand\n")
    lines: List<Text> = ["call ann\n", "hand\n", "done\n", "call cy\n"]
    simulate(
      only: [],
      () => tasks.each(edit circle.clients, (at, client) => client.keep_up(lines[at])),
    )
    circle.pass(500ms)
    for client in circle.clients {
      notices = circle.notices(client.connection)
      expect notices.last_where(line => line.starts_with("floor ")) == "floor taken ann"
      expect not notices.has("floor taken cy")
    }

    expect circle.notices("cy").has("refused not_leader")
    circle.send("ann", "done\n")
    circle.expect_floor("free")
  })
}

test "a member who hangs up just as they're called on doesn't hold the floor" {
  with_relay(() => {
    var circle = Circle.begin()
    circle.send("lee", "hand\n")
    circle.send("bob", "hand\n")
    _ = circle.clients.remove(1)
    _ = simulate(
      only: [],
      () => tasks.all(
        () => circle.clients[0].keep_up("call ann\n"),
        () => {
          _ = tasks.sleep(each(0ms, 1ms, 30ms))
          close("ann")
        },
      ),
    )
    circle.pass(500ms)

    // Either the call came too late and Lee still has the floor, or it has gone on to Bob.
    notices = circle.notices("lee")
    expect notices == ["refused not_here"] or notices.last() == "floor taken bob"
  })
}

test "hands that are raised before the gathering begins wait for it, in order" {
  with_relay(() => {
    var circle = Circle.before_begin()
    for name in ["bob", "ann"] {
      circle.send(name, "hand\n")
      circle.expect_only(name, ["hand up"])
    }

    circle.send("bob", voice_line(1000))
    circle.expect_only("bob", ["refused not_open"])
    circle.send("lee", "begin\n")
    for name in members[..4] {
      expect circle.notices(name).filter(line => line.starts_with("floor ")) == ["floor taken bob"]
    }

    circle.send("bob", "done\n")
    circle.expect_floor("taken ann", hand_down: "ann")
  })
}

test "a member who raises her hand while she's away is passed over, and keeps her place" {
  with_relay(() => {
    var circle = Circle.begin()
    for (line, reply) in [
      ("away\n", "you away"),
      ("hand\n", "hand up"),
      (voice_line(1000), "refused behind"),
    ] {
      circle.send("ann", line)
      circle.expect_only("ann", [reply])
    }

    circle.send("bob", "hand\n")
    expect circle.notices("cy") == ["floor taken bob"]
    circle.send("cy", "hand\n")
    circle.expect_only("cy", ["hand up"])
    circle.send("ann", "back\n")
    circle.pass(1.2s)
    expect circle.notices("ann").last() == "you live"
    circle.send("bob", "done\n")
    circle.expect_floor("taken ann", hand_down: "ann")
  })
}

test "a command that finds nothing to do isn't refused, and tells nobody anything" {
  with_relay(() => {
    var circle = Circle.begin()
    circle.send("ann", "back\ndone\n")
    circle.expect_only("ann", [])
    for line in ["amen\n", "next\n", "pray\n", "pray\n", "amen\n"] {
      tasks.each(
        edit circle.clients,
        (at, client) => client.keep_up(if at == 0 { line } else { "" }),
      )
    }

    circle.pass(500ms)
    for name in ["lee", "ann"] { expect circle.notices(name) == ["prayer on", "prayer off"] }
  })
}

test "the end closes a prayer, a turn and the line, and nothing opens them again" {
  with_relay(() => {
    var circle = Circle.begin()
    for name in ["ann", "bob"] { circle.send(name, "hand\n") }
    circle.send("lee", "pray\n")
    since = checkpoint()
    circle.send("lee", "end\n")
    expect checkpoint().at - since.at <= 1000
    expect circle.notices("bob").sorted()
      == ["floor free", "gathering ended", "hand down", "prayer off", "you finished"]

    circle.send("ann", voice_line(1000) + "hand\ndone\n")
    circle.expect_only("ann", ["refused not_open", "refused not_open"])
    circle.send("lee", "begin\n")
    circle.expect_only("lee", ["refused already_begun"])
  })
}

test "a next that races with the end of a turn leaves the following member their turn" {
  with_relay(() => {
    var circle = Circle.begin()
    for name in ["ann", "bob", "cy"] { circle.send(name, "hand\n") }
    _ = circle.clients.remove(1)
    (delay, is_hang_up) = (each(0ms, 1ms, 80ms), each(false, true))
    _ = simulate(
      only: [],
      () => tasks.all(
        () => {
          _ = tasks.sleep(delay)
          circle.clients[0].keep_up("next\n")
        },
        () => if is_hang_up { close("ann") } else { _ = send("ann", "done\n") },
      ),
    )
    circle.pass(500ms)

    // Either `next` came first and ended Ann's turn, or it was refused.
    expect circle.notices("cy") == ["hand up", "floor taken bob"]
  })
}

// Starts a relay with `list` as its TOKENS, and gives it time to listen or to exit.
pub fn with_tokens(list: Str, scenario: fn(HostProcess)) {
  scenarios.run(main, autostart: false, settings: ["TOKENS={list}"], () => {
    relay = scenarios.start_command("--listen 127.0.0.1:8090 --leader lee")
    _ = relay.wait_for_exit(100ms)
    scenario(relay)
  })
}

test "a member's two tokens share one place, which an older frame's number doesn't take back" {
  with_tokens("lee:secret-token-of-lee,ann:secret-token-of-ann,ann:a-second-token-of-ann", _ => {
    begin_in_prayer()
    wait(2s)
    _ = join("ann")
    _ = send("ann", "heard 29\n")
    lines = send("tablet", "join a-second-token-of-ann 9\n")
    expect lines.starts_with("welcome ann\n")
    expect lines.lines().first_where(line => line.starts_with("frame ")) == "frame 30 prayer"
    expect receive("ann").ends_with("bye replaced\n")
  })
}

data HeardFrame { number: Int, kind: Text, samples: Text? }

// A client that keeps to README.md. Unless it `may_be_refused`, a refusal fails the test.
data Client {
  name: Text,
  connection: Text,
  may_be_refused: Bool,
  lines: Text = "",  // all that has arrived
  unplayed: List<HeardFrame> = [],
  played: List<HeardFrame> = [],
}

fn Client.new(name: Str, may_be_refused: Bool = false) -> Client {
  Client { name, connection: name, may_be_refused }
}

fn Client.exchange(edit self, text: Str) { @take_in(send(@connection, text)) }

fn Client.take_in(edit self, reply: Str) {
  @lines.add(reply)
  for line in reply.lines() {
    expect (@may_be_refused or not line.starts_with("refused")) and not line.starts_with("bye")
    words = line.words().list()
    ["frame", digits, kind, ..] = words else continue
    number = digits.to_int() else panic("a frame has a number")
    @unplayed.push(HeardFrame { number, kind, samples: words.get(4) })
  }
}

fn Client.play(edit self, frames: Int) {
  for _ in 0..min(frames, @unplayed.size) { @played.push(@unplayed.remove(0)) }
}

fn Client.play_all(edit self) { @play(@unplayed.size) }

// Plays all that has arrived, which takes no time, and confirms it along with `text`.
fn Client.keep_up(edit self, text: Str = "") {
  @play_all()
  @exchange((@played.last().map(last => "heard {last.number}\n") else "") + text)
}

// Joins, after the last frame that it has played if the relay still knows of that one.
fn Client.connect(edit self) {
  @unplayed.clear()
  resume = @played.last().map(last => " {last.number}") else ""
  reply = send(@connection, "join secret-token-of-{@name}{resume}\n")
  if reply != "bye not_sent\n" { return @take_in(reply) }

  close(@connection)
  @played.clear()
  @connect()
}

fn Client.reconnect(edit self) {
  close(@connection)
  @connect()
}

fn Client.frames(self) -> List<HeardFrame> { @played + @unplayed }

fn Client.of_kind(self, kind: Str) -> List<HeardFrame> {
  @played.filter(frame => frame.kind == kind)
}

// Lee speaks and marks silences, while Ann comes and goes. `drop` plays some frames, and then loses
// the connection before confirming them.
type Event = speak(Few) | pray | amen | listen | away | back | drop(Few)

type Events = List<Event> where it.size <= 24

test "a listener who comes and goes hears every word once, and each prayer for as long as it took" (
  events: Events,
) {
  set_time_limit(120s)
  with_relay(() => {
    var lee = Client("lee"), ann = Client("ann")
    var spoken = List<Text?>(), prayed_ms = 0, words_in_prayer = 0, is_praying = false
    lee.connect()
    lee.exchange("begin\nhand\n")
    for _ in 0..4 { lee.keep_up() }
    ann.connect()

    for event in events {
      since = checkpoint()
      var said = ""
      match event {
        :speak(frames) => for _ in 0..frames {
          said.add(voice_line(1000 + spoken.size))
          spoken.push(codec.base64(tone(1000 + spoken.size)))
          if is_praying { words_in_prayer += 1 }
        }
        :pray | :amen => {
          is_praying = event is :pray
          said = if is_praying { "pray\n" } else { "amen\n" }
        }
        :listen => ann.keep_up()
        :away => ann.exchange("away\n")
        :back => ann.exchange("back\n")
        :drop(frames) => {
          ann.play(frames)
          ann.reconnect()
        }
      }

      lee.keep_up(said)
      if is_praying { prayed_ms += checkpoint().at - since.at }
    }

    lee.keep_up("end\n")
    ann.exchange("back\n")
    while not lee.unplayed.is_empty() { lee.keep_up() }
    while not ann.unplayed.is_empty() { ann.keep_up() }

    expect every at in 1..ann.played.size { ann.played[at - 1].number < ann.played[at].number }
    expect ann.of_kind("speech").map(frame => frame.samples) == spoken
    expect ann.of_kind("prayer") == lee.of_kind("prayer")
    expect 20 * (ann.of_kind("prayer").size + words_in_prayer) >= prayed_ms
  })
}

fn restart_relay() {
  send_sigterm()
  for name in ["lee", "ann"] { close(name) }
  scenarios.start([])
}

test "after a restart the old place is gone, and a client gets back in at the first frame" {
  with_relay(() => {
    var ann = Client("ann")
    ann.connect()
    begin()
    while ann.frames().size < 100 { ann.keep_up() }
    ann.play(100 - ann.played.size)
    expect ann.played.last()?.number == 99

    restart_relay()
    expect send("tablet", "join secret-token-of-ann 99\n") == "bye not_sent\n"
    ann.connect()
    begin()
    ann.keep_up()
    expect ann.unplayed.first()?.number == 0
  })
}

// Nothing is trimmed from a prayer, so a listener is sent every frame.
fn begin_in_prayer() { _ = send("lee", "join secret-token-of-lee\nbegin\npray\n") }

type Mishap = listen | drop(Few) | restart_relay

type Mishaps = List<Mishap> where it.size <= 10

test "whatever is lost, a client gets back in, and hears the present gathering from its start" (
  mishaps: Mishaps,
) {
  set_time_limit(120s)
  with_relay(() => {
    var ann = Client("ann")
    begin_in_prayer()
    ann.connect()
    for mishap in mishaps {
      match mishap {
        :listen => ann.keep_up()
        :drop(frames) => {
          ann.play(frames)
          ann.reconnect()
        }
        :restart_relay => {
          restart_relay()
          begin_in_prayer()
          ann.connect()
          expect ann.unplayed.first()?.number == 0
        }
      }

      frames = ann.frames()
      expect not frames.is_empty() and every at in 0..frames.size { frames[at].number == at }
    }
  })
}

// What a client may try, to get ahead. It confirms frames that it hasn't had the time to play.
type Haste = confirm | rejoin_with_number | rejoin_without_number | away | back | pause(Few)

type Hastes = List<Haste> where it.size <= 24

test "whatever a client does, it's never sent more than a second ahead of real time" (
  attempts: Hastes,
) {
  with_relay(() => {
    begin()
    _ = send("lee", "pray\n")
    wait(20s)

    since = checkpoint()
    var ann = Client("ann")
    ann.connect()
    for attempt in attempts {
      match attempt {
        :confirm => ann.keep_up()
        :rejoin_with_number => {
          ann.play_all()
          ann.reconnect()
        }
        :rejoin_without_number => {
          last = ann.frames().last()?.number else panic("she has been sent a frame")
          close("ann")
          ann.unplayed.clear()
          ann.exchange("join secret-token-of-ann\n")

          // What was lost with a connection is sent again at once, and doesn't count twice.
          expect ann.unplayed.first()?.number == (ann.played.last()?.number else -1) + 1
          expect ann.unplayed.any(frame => frame.number >= last)
        }
        :away => ann.exchange("away\n")
        :back => ann.exchange("back\n")
        :pause(tenths) => {
          wait(100ms * tenths)
          ann.exchange("")
        }
      }

      expect ann.frames().size <= 50 + (checkpoint().at - since.at) / 20
    }
  })
}

test "a voice is refused when memory is short, and none of it is recorded" {
  with_relay(() => {
    begin()
    _ = join("ann")
    _ = send("lee", voice_line(1000))
    runtime.simulate_memory_shortage(true)
    expect send("lee", voice_line(2000).repeat(3)).count("refused full\n") == 3

    lines = receive("ann")
    expect lines.count(" speech lee ") == 1 and lines.contains(codec.base64(tone(1000)))
  })
}

test "with no room even for silence the gathering ends, and can still be heard" {
  with_relay(() => {
    begin()
    _ = join("ann")
    _ = send("ann", "away\n")
    _ = send("lee", voice_line(1000).repeat(5) + each("", "pray\n"))
    since = checkpoint()
    runtime.simulate_memory_shortage(true)
    lines = receive("lee")
    expect lines.contains("gathering ended\n") and lines.contains("floor free\n")
    expect send("lee", "amen\n") == "refused not_open\n"
    expect since.log_lines().size == 1 and since.was_logged("out of memory")

    replay = send("tablet", "join secret-token-of-ann\n")
    expect replay.contains("prayer off\n") and replay.count(" speech lee ") == 5
    last = frame_numbers(replay).last() else panic("no frame was sent")
    expect send("tablet", "heard {last}\n") == "you finished\n"
  })
}
