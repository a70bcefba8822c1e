// Joining, being turned away, and coming back.
import server/scenarios { checkpoint, close, send_sigterm, wait, write_bytes }
import ../helpers { Few }
import ../main {
  Client, begin, begin_in_prayer, frame_numbers, join, receive, send, with_relay, with_tokens,
}

with scenarios

// ## Getting in

test "only a member's token gets in" {
  with_relay(() => {
    expect join("ann").starts_with("welcome ann\n")

    reply = write_bytes("stranger", "join secret-token-of-eve\n", 1s)
    expect reply.bytes() == "bye bad_token\n" and reply.is_closed()
  })
}

test "a command before joining does nothing, and a part of a token doesn't get in" {
  with_relay(() => {
    _ = join("ann")
    (line, goodbye) =
      each(("begin\n", "bye bad_line\n"), ("join secret-token-of-le\nbegin\n", "bye bad_token\n"))
    reply = write_bytes("stranger", line, 1s)
    expect reply.bytes() == goodbye and reply.is_closed()
    expect receive("ann") == ""
  })
}

test "a bad line closes the connection, before joining or after" {
  with_relay(() => {
    if each(false, true) { _ = join("ann") }
    reply = write_bytes("ann", "x".repeat(each(0, 4, 2000)) + "\n", 1s)
    expect reply.bytes() == "bye bad_line\n" and reply.is_closed()
  })
}

test "white space around a line's words doesn't matter, but their case does, and one join is all" {
  with_relay(() => {
    expect send("ann", "  join\tsecret-token-of-ann \r\n").starts_with("welcome ann\n")
    expect send("ann", " hand \r\n") == "hand up\n"
    reply = write_bytes("ann", each("DONE\n", "join secret-token-of-ann\n"), 1s)
    expect reply.bytes() == "bye bad_line\n" and reply.is_closed()
  })
}

// ## Reconnecting

test "a member's new connection replaces the old one" {
  with_relay(() => {
    _ = join("ann")
    expect send("tablet", "join secret-token-of-ann\n").starts_with("welcome ann\n")
    expect receive("ann") == "bye replaced\n"
  })
}

test "a listener who reconnects resumes after the last frame that they heard" {
  with_relay(() => {
    _ = join("lee")
    _ = send("lee", "begin\n")
    wait(5s)
    expect send("lee", "heard 2\nheard 999\n").contains("refused not_sent\n")
    expect frame_numbers(send("second", "join secret-token-of-lee\n")).first() == 3
    expect frame_numbers(send("third", "join secret-token-of-lee 6\n")).first() == 7
    expect send("fourth", "join secret-token-of-lee 999\n") == "bye not_sent\n"
    expect not receive("third").contains("bye")
  })
}

test "a member's two tokens share one place, which an older frame's number doesn't take back" {
  with_tokens("lee:secret-token-of-lee,ann:secret-token-of-ann,ann:a-second-token-of-ann", _ => {
    begin_in_prayer()
    wait(2s)
    _ = join("ann")
    _ = send("ann", "heard 29\n")
    lines = send("tablet", "join a-second-token-of-ann 9\n")
    expect lines.starts_with("welcome ann\n")
    expect lines.lines().first_where(line => line.starts_with("frame ")) == "frame 30 prayer"
    expect receive("ann").ends_with("bye replaced\n")
  })
}

// ## When the relay stops

test "a shutdown says goodbye, and doesn't wait for listeners" {
  with_relay(() => {
    _ = join("ann")
    since = checkpoint()
    send_sigterm()
    expect since.exit_codes() == [0]
    expect checkpoint().at - since.at < 1000
    expect receive("ann") == "bye stopping\n"
  })
}

fn restart_relay() {
  send_sigterm()
  for name in ["lee", "ann"] { close(name) }
  scenarios.start([])
}

test "after a restart the old place is gone, and a client gets back in at the first frame" {
  with_relay(() => {
    var ann = Client("ann")
    ann.connect()
    begin()
    while ann.frames().size < 100 { ann.keep_up() }
    ann.play(100 - ann.played.size)
    expect ann.played.last()?.number == 99

    restart_relay()
    expect send("tablet", "join secret-token-of-ann 99\n") == "bye not_sent\n"
    ann.connect()
    begin()
    ann.keep_up()
    expect ann.unplayed.first()?.number == 0
  })
}

type Mishap = listen | drop(Few) | restart_relay

type Mishaps = List<Mishap> where it.size <= 10

test "whatever is lost, a client gets back in, and hears the present gathering from its start" (
  mishaps: Mishaps,
) {
  set_time_limit(120s)
  with_relay(() => {
    var ann = Client("ann")
    begin_in_prayer()
    ann.connect()
    for mishap in mishaps {
      match mishap {
        :listen => ann.keep_up()
        :drop(frames) => {
          ann.play(frames)
          ann.reconnect()
        }
        :restart_relay => {
          restart_relay()
          begin_in_prayer()
          ann.connect()
          expect ann.unplayed.first()?.number == 0
        }
      }

      frames = ann.frames()
      expect not frames.is_empty() and every at in 0..frames.size { frames[at].number == at }
    }
  })
}
