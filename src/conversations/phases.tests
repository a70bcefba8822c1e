// How a gathering begins and ends.
import codec
import runtime
import tasks
import server/scenarios { checkpoint }
import ../helpers { tone }
import ../main { Circle, begin, frame_numbers, join, receive, send, voice_line, with_relay }

with scenarios

test "the leader begins the gathering and ends it, once" {
  with_relay(() => {
    expect join("lee").contains("gathering waiting\n")
    _ = join("ann")
    expect send("ann", "begin\n") == "refused not_leader\n"
    expect send("lee", "end\n") == "refused not_open\n"

    _ = send("lee", "begin\n")
    _ = send("lee", "end\n")
    lines = receive("ann")
    expect lines.starts_with("gathering open\nframe 0 pause\nframe 1 pause\n")
    expect lines.contains("gathering ended\n")
    expect send("ann", "heard {frame_numbers(lines).size - 1}\n") == "you finished\n"
    expect send("lee", "begin\n") == "refused already_begun\n"
  })
}

test "a command that finds nothing to do isn't refused, and tells nobody anything" {
  with_relay(() => {
    var circle = Circle.begin()
    circle.send("ann", "back\ndone\n")
    circle.expect_only("ann", [])
    for line in ["amen\n", "next\n", "pray\n", "pray\n", "amen\n"] {
      tasks.each(
        edit circle.clients,
        (at, client) => client.keep_up(if at == 0 { line } else { "" }),
      )
    }

    circle.pass(500ms)
    for name in ["lee", "ann"] { expect circle.notices(name) == ["prayer on", "prayer off"] }
  })
}

test "the end closes a prayer, a turn and the line, and nothing opens them again" {
  with_relay(() => {
    var circle = Circle.begin()
    for name in ["ann", "bob"] { circle.send(name, "hand\n") }
    circle.send("lee", "pray\n")
    since = checkpoint()
    circle.send("lee", "end\n")
    expect checkpoint().at - since.at <= 1000
    expect circle.notices("bob").sorted()
      == ["floor free", "gathering ended", "hand down", "prayer off", "you finished"]

    circle.send("ann", voice_line(1000) + "hand\ndone\n")
    circle.expect_only("ann", ["refused not_open", "refused not_open"])
    circle.send("lee", "begin\n")
    circle.expect_only("lee", ["refused already_begun"])
  })
}

// ## When memory runs short

test "a voice is refused when memory is short, and none of it is recorded" {
  with_relay(() => {
    begin()
    _ = join("ann")
    _ = send("lee", voice_line(1000))
    runtime.simulate_memory_shortage(true)
    expect send("lee", voice_line(2000).repeat(3)).count("refused full\n") == 3

    lines = receive("ann")
    expect lines.count(" speech lee ") == 1 and lines.contains(codec.base64(tone(1000)))
  })
}

test "with no room even for silence the gathering ends, and can still be heard" {
  with_relay(() => {
    begin()
    _ = join("ann")
    _ = send("ann", "away\n")
    _ = send("lee", voice_line(1000).repeat(5) + each("", "pray\n"))
    since = checkpoint()
    runtime.simulate_memory_shortage(true)
    lines = receive("lee")
    expect lines.contains("gathering ended\n") and lines.contains("floor free\n")
    expect send("lee", "amen\n") == "refused not_open\n"
    expect since.log_lines().size == 1 and since.was_logged("out of memory")

    replay = send("tablet", "join secret-token-of-ann\n")
    expect replay.contains("prayer off\n") and replay.count(" speech lee ") == 5
    last = frame_numbers(replay).last() else panic("no frame was sent")
    expect send("tablet", "heard {last}\n") == "you finished\n"
  })
}
