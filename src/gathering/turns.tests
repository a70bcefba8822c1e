import ../helpers { tone }

// ## The line

test "turns go in the order that hands were raised, but the leader's goes first" {
  var meeting = Meeting.begin(["ann", "bob", "cal"])
  for name in ["cal", "bob", "ann", "bob", "cal", "lee"] {
    expect meeting.speaker_after(name, :hand) == "cal"
  }

  expect meeting.speaker_after("cal", :done) == "lee"
  expect meeting.speaker_after("lee", :done) == "bob"
  expect meeting.speaker_after("bob", :done) == "ann"
  expect meeting.speaker_after("ann", :done) is none
}

test "someone who's behind keeps their place in line, without holding it up" {
  var meeting = Meeting.begin(["bob"])
  _ = meeting.speaker_after("lee", :hand)
  meeting.talk("lee", 200)
  meeting.join("ann")
  meeting.run("ann", :hand)
  meeting.run("bob", :hand)
  expect meeting.speaker_after("lee", :done) == "bob"

  meeting.pass(300)
  meeting.run("bob", :done)
  expect meeting.speaker_after("bob", :hand) == "ann"
}

test "a live listener doesn't get the floor until they've heard the very last word" {
  var meeting = Meeting.begin(["ann"])
  _ = meeting.speaker_after("lee", :hand)
  meeting.run("ann", :hand)
  meeting.devices["ann"].is_playing = false
  meeting.talk("lee", 1)
  expect meeting.speaker_after("lee", :done) is none and meeting.view("ann").standing is :live

  meeting.devices["ann"].is_playing = true
  meeting.pass(2)
  expect meeting.speaker_seen_by("ann") == "ann"
}

test "a member's own last words don't keep them from another turn" {
  var meeting = Meeting.begin_with_lee_speaking()
  meeting.devices["lee"].is_playing = false
  meeting.pass(1)
  meeting.talk("lee", 10)
  meeting.run("lee", :done)
  expect meeting.speaker_after("lee", :hand) == "lee"
}

// ## Losing a turn

test "only the leader can cut another's turn short" {
  var meeting = Meeting.begin(["ann", "bob"])
  expect meeting.speaker_after("ann", :hand) == "ann"
  expect meeting.speaker_after("bob", :done) == "ann"
  expect meeting.run("bob", :lead(:next)) fails :not_leader
  expect meeting.speaker_after("lee", :lead(:next)) is none
}

test "a speaker whose device stops responding loses the floor after ten seconds" {
  var meeting = Meeting.begin(["ann", "bob"])
  meeting.run("ann", :hand)
  meeting.run("bob", :hand)
  meeting.devices["ann"].is_playing = false
  meeting.pass(500)
  expect meeting.speaker_seen_by("bob") == "ann"
  meeting.pass(1)
  expect meeting.speaker_seen_by("bob") == "bob"
}

test "a speaker's own voice is no part of the ten seconds that cost them their turn" {
  var meeting = Meeting.begin_with_lee_speaking()
  meeting.devices["lee"].is_playing = false
  meeting.pass(1)
  meeting.talk("lee", each(50, 600))
  meeting.pass(499)
  expect meeting.speaker_seen_by("ann") == "lee"
  meeting.pass(1)
  expect meeting.speaker_seen_by("ann") is none
}

// ## Calling on someone

test "a member who is called on gets the floor at once, or else when they've heard the last word" {
  var meeting = Meeting.begin(["ann", "bob"])
  meeting.run("lee", :lead(:call("lee")))
  expect meeting.speaker_seen_by("lee") == "lee"

  meeting.run("bob", :hand)
  meeting.devices["ann"].is_playing = false
  meeting.talk("lee", 10)
  expect meeting.speaker_after("lee", :lead(:call("ann"))) is none
  expect meeting.run(each("lee", "ann", "bob"), :voice(tone(1000))) fails :not_your_turn
  expect meeting.speaker_after("lee", :hand) is none

  meeting.devices["ann"].is_playing = true
  meeting.pass(10)
  expect meeting.speaker_seen_by("ann") is none
  meeting.pass(2)
  meeting.talk("ann", 5)
  meeting.pass(10)  // The others trail by the grace period that followed Lee's last word.
  expect meeting.words_heard("ann").size == 10 and meeting.words_heard("bob").size == 15
  expect meeting.speaker_after("ann", :done) == "lee"
    and meeting.speaker_after("lee", :done) == "bob"
}

test "a latecomer who is called on has the next turn, once she has heard every word" {
  time_behind = each(3s, 10s, 30s)
  var meeting = Meeting.begin_with_ann_behind(time_behind)
  meeting.run("lee", :lead(:call("ann")))
  while meeting.speaker_seen_by("ann") is none {
    expect meeting.view("ann").has_hand_up
    meeting.pass(1)
  }

  expect meeting.speaker_seen_by("ann") == "ann" and not meeting.view("ann").has_hand_up
  expect meeting.words_heard("ann").size == time_behind / 20ms
  meeting.talk("ann", 5)
  meeting.pass(10)
  expect meeting.speaker_after("ann", :done) == "bob"
}

test "the leader can stop waiting for a latecomer, who keeps her place in line" {
  var meeting = Meeting.begin_with_ann_behind(3s)
  expect meeting.speaker_after("lee", :lead(:call("ann"))) is none
  (direction, speaker) = each((Direction.next, "bob"), (:call("cal"), "cal"))
  expect meeting.speaker_after("lee", :lead(direction)) == speaker

  meeting.run("lee", :lead(:call("cal")))
  meeting.run("bob", :hand)
  meeting.pass(300)
  expect meeting.speaker_after("cal", :done) == "ann"
    and meeting.speaker_after("ann", :done) == "bob"
}

test "a latecomer gives up a call in the ways that she'd give up a turn" {
  var meeting = Meeting.begin_with_ann_behind(3s)
  expect meeting.speaker_after("lee", :lead(:call("ann"))) is none
  expect meeting.speaker_after("cal", :done) is none
  match each("done", "away", "reconnect", "hang up") {
    "done" => meeting.run("ann", :done)
    "away" => meeting.run("ann", :away)
    "reconnect" => meeting.join("ann")
    else => meeting.hang_up("ann")
  }

  meeting.pass(1)
  expect meeting.speaker_seen_by("bob") == "bob" and not meeting.view("ann").has_hand_up
}

test "a called member whose device stops responding holds up the line for only ten seconds" {
  var meeting = Meeting.begin_with_ann_behind(each(1s, 30s))
  meeting.pass(20)  // The silence after Lee's last word is now recorded as it passes.
  meeting.run("lee", :lead(:call("ann")))
  meeting.devices["ann"].is_playing = false
  meeting.pass(250)
  meeting.run("lee", :lead(:call("ann")))
  meeting.pass(250)
  expect meeting.speaker_seen_by("bob") is none
  meeting.pass(1)
  expect meeting.speaker_seen_by("bob") == "bob" and meeting.view("ann").has_hand_up
}

test "the ground that a called member has gained doesn't lengthen those ten seconds" {
  var meeting = Meeting.begin_with_ann_behind(30s)
  meeting.run("ann", :speed(200))
  meeting.run("lee", :lead(:call("ann")))
  meeting.pass(1)

  // She hears two frames for each one that's recorded.
  for _ in 0..600 {
    _ = meeting.devices["ann"].buffer.pop_front()
    meeting.pass(1)
  }

  expect meeting.state.lag("ann") < 1000
  meeting.devices["ann"].is_playing = false
  meeting.pass(490)
  expect meeting.speaker_seen_by("bob") is none
  meeting.pass(20)
  expect meeting.speaker_seen_by("bob") == "bob"
}

test "a call that's still waiting ends with the gathering" {
  var meeting = Meeting.begin_with_ann_behind(3s)
  meeting.run("lee", :lead(:call("ann")))
  meeting.run("lee", :lead(:end))
  meeting.pass(300)
  expect meeting.view("ann").standing is :finished and meeting.state.turns == Floor.new()
}
