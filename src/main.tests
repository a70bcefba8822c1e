// These tests run the real main on a simulated network and clock.
import server/scenarios { checkpoint, send_sigterm, write_bytes }

with scenarios

const tokens = "TOKENS=lee:secret-token-of-lee,ann:secret-token-of-ann,bob:secret-token-of-bob"

// Starts a relay that Lee leads, and runs `scenario` against it.
fn with_relay(scenario: fn()) {
  scenarios.run(main, settings: [tokens, "--listen", "127.0.0.1:8090", "--leader", "lee"], scenario)
}

// Sends text on the named connection, and returns what arrives in the next 200 ms or so.
fn send(connection: Str, text: Str) -> Text {
  write_bytes(connection, text, 100ms).bytes().utf8_lossy()
}

fn receive(connection: Str) -> Text { send(connection, "") }

fn join(name: Str) -> Text { send(name, "join secret-token-of-{name}\n") }

test "only a member's token gets in" {
  with_relay(() => {
    expect join("ann").starts_with("welcome ann\n")

    reply = write_bytes("stranger", "join secret-token-of-eve\n", 1s)
    expect reply.bytes() == "bye bad_token\n" and reply.is_closed()
  })
}

test "a bad line closes the connection, before joining or after" {
  with_relay(() => {
    if each(false, true) { _ = join("ann") }
    reply = write_bytes("ann", "x".repeat(each(0, 4, 2000)) + "\n", 1s)
    expect reply.bytes() == "bye bad_line\n" and reply.is_closed()
  })
}

test "a member's new connection replaces the old one" {
  with_relay(() => {
    _ = join("ann")
    expect send("tablet", "join secret-token-of-ann\n").starts_with("welcome ann\n")
    expect receive("ann") == "bye replaced\n"
  })
}

test "a shutdown says goodbye, and doesn't wait for listeners" {
  with_relay(() => {
    _ = join("ann")
    since = checkpoint()
    send_sigterm()
    expect since.exit_codes() == [0]
    expect checkpoint().at - since.at < 1000
    expect receive("ann") == "bye stopping\n"
  })
}
