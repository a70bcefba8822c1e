// What becomes of a speaker's frames.
import codec
import server/scenarios
import ../helpers { tone }
import ../main { Client, begin, join, send, voice_line, with_relay }

with scenarios

test "a voice reaches the others unchanged, and is judged by its loudness" {
  with_relay(() => {
    begin()
    expect not send("lee", voice_line(100) + voice_line(99)).contains(" lee ")
    lines = join("ann")
    expect lines.contains(" speech lee {codec.base64(tone(100))}\n")
    expect lines.contains(" pause lee {codec.base64(tone(99))}\n")
  })
}

test "a voice of the wrong size is a bad line" {
  with_relay(() => {
    begin()
    expect send("lee", "voice AAAA\n").ends_with("bye bad_line\n")
  })
}

test "a voice that outruns the clock is refused" {
  with_relay(() => {
    begin()
    var lee = Client("lee", may_be_refused: true)
    lee.exchange("")
    for _ in 0..6 {
      lee.lines.clear()
      lee.keep_up(voice_line(1000).repeat(30))
    }

    expect lee.lines.contains("refused too_fast\n")
  })
}

test "frames that arrive at once are all heard, up to two seconds of them" {
  with_relay(() => {
    (frames, recorded) = each((95, 95), (130, 100))
    begin()
    reply = send("lee", voice_line(1000).repeat(frames))
    expect not reply.contains("behind")
    expect reply.count("refused too_fast\n") == frames - recorded

    var ann = Client("ann")
    ann.connect()
    for _ in 0..20 { ann.keep_up() }
    expect ann.lines.count(" speech lee ") == recorded
  })
}
