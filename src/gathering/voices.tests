import ../helpers { tone }

// ## No voice from the past

test "a latecomer hears every word, catches up, and only then may speak" {
  var meeting = Meeting.begin(["bob"])
  expect meeting.speaker_after("lee", :hand) == "lee"
  meeting.talk("lee", 300)
  meeting.join("ann")
  meeting.run("ann", :hand)

  // Each pause wins back 85 frames of the 301.
  for _ in 0..3 {
    meeting.pass(100)
    meeting.talk("lee", 100)
    expect meeting.run("ann", :voice(tone(1000))) fails :behind
  }

  expect meeting.speaker_after("lee", :done) is none
  meeting.pass(100)
  expect meeting.words_heard("ann") == meeting.words_heard("bob")
    and meeting.words_heard("ann").size == 600
  expect meeting.view("ann").standing is :live and meeting.speaker_seen_by("ann") == "ann"
  meeting.talk("ann", 20)
  meeting.pass(10)  // Lee trails by the grace period that followed his own last word.
  expect meeting.words_heard("lee").size == 20
  expect meeting.run("lee", :voice(tone(1000))) fails :not_your_turn
}

test "a speaker who falls behind keeps their turn, but isn't heard until they catch up" {
  var meeting = Meeting.begin(["ann"])
  _ = meeting.speaker_after("ann", :hand)
  meeting.devices["ann"].is_playing = false
  meeting.pass(76)
  expect meeting.run("ann", :voice(tone(1000))) fails :behind

  meeting.devices["ann"].is_playing = true
  meeting.pass(60)
  meeting.talk("ann", 5)
  expect meeting.words_heard("lee").size == 5
}

// ## Bursts

test "a burst is recorded as far as the voice's pace allows, and leaves its speaker live" {
  (frames, recorded) = each((95, 95), (130, 100))
  var meeting = Meeting.begin_with_lee_speaking()
  expect meeting.burst("lee", frames) == List.filled(frames - recorded, Refusal.too_fast)
  expect meeting.view("lee").standing is :live

  meeting.pass(100)
  expect meeting.words_heard("ann").size == recorded
}

test "a burst enters with a second and a half of silence left to hear, and not with more" {
  var meeting = Meeting.begin(["ann"])
  _ = meeting.speaker_after("ann", :hand)
  meeting.devices["ann"].is_playing = false
  (silence, recorded) = each((75, 20), (76, 0))
  meeting.pass(silence)
  expect meeting.burst("ann", 20) == List.filled(20 - recorded, Refusal.behind)

  meeting.pass(20)
  expect meeting.words_heard("lee").size == recorded
}

// ## When a speaker's connection freezes

// What became of Lee's 500 frames. Each is known by its loudness, which is 1000 more than its
// index.
data Hiccup {
  heard: List<Int> = [],    // by Ann
  refused: List<Int> = [],  // as `behind`
  arrived_behind: List<Int> = [],
  was_told_behind: Bool = false,
}

// Lee speaks 500 frames in real time. Two seconds in, his connection freezes both ways, and then
// delivers everything in order.
fn speak_through(freeze: Duration) -> Hiccup {
  var meeting = Meeting.begin_with_lee_speaking(), hiccup = Hiccup {}, on_the_way = List<Int>()
  for index in 0..500 {
    is_frozen = 2s <= 20ms * index < 2s + freeze
    meeting.devices["lee"].is_playing = not is_frozen
    on_the_way.push(index)
    if not is_frozen {
      for arrived in replace(edit on_the_way, []) {
        if meeting.view("lee").standing is :behind { hiccup.arrived_behind.push(arrived) }
        meeting.run("lee", :voice(tone(1000 + arrived))) catch :behind {
          hiccup.refused.push(arrived)
        }
      }
    }

    meeting.pass(1)
    expect meeting.speaker_seen_by("lee") == "lee"
    if meeting.view("lee").standing is :behind { hiccup.was_told_behind = true }
  }

  meeting.pass(200)
  hiccup.heard = meeting.devices["ann"].played.filter_map(
    each => Int(try (try each.frame.voice).samples.value.le16(0)) - 1000
  )
  hiccup
}

test "a speaker's words all arrive after a short freeze" {
  hiccup = speak_through(each(800ms, 1s, 1.2s, 1.5s))
  expect hiccup.heard.size == 500 and hiccup.heard == List.filled_by(500, index => index)
  expect hiccup.refused.is_empty() and not hiccup.was_told_behind
}

test "after a long freeze a speaker keeps their turn, and loses what arrives while they're behind" {
  hiccup = speak_through(each(1.52s, 3s))
  expect hiccup.was_told_behind and hiccup.refused == hiccup.arrived_behind

  // He's live again once he has played the second of silence that he was sent.
  last_refused = hiccup.refused.last() else panic("nothing was refused")
  expect hiccup.refused == List.filled_by(last_refused - 99, index => 100 + index)
  expect last_refused <= 100 + 150 + 50
  expect hiccup.heard
    == List.filled_by(500, index => index).filter(index => not hiccup.refused.has(index))
}
