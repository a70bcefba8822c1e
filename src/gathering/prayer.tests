import ../helpers { tone }

fn Meeting.marked_silence_heard(self, name: Str) -> Duration {
  20ms * @devices[name].played.count(each => each.frame.is_marked and not each.frame.holds_speech())
}

test "a latecomer hears a marked silence whole, with or without an open microphone" {
  var meeting = Meeting.begin([])
  _ = meeting.speaker_after("lee", :hand)
  meeting.pass(500)
  meeting.run("lee", :lead(:pray))
  is_microphone_open = each(false, true)
  if is_microphone_open { meeting.talk("lee", 500, amplitude: 5) } else { meeting.pass(500) }
  meeting.run("lee", :lead(:amen))
  meeting.pass(500)

  meeting.join("ann")
  meeting.pass(499)
  expect meeting.view("ann").standing is :behind
  meeting.pass(40)
  expect meeting.view("ann").standing is :live

  // The microphone's first frame arrives at the very moment of the mark, and is marked too.
  expect meeting.marked_silence_heard("ann") == if is_microphone_open { 10.02s } else { 10s }
}

test "a burst of voice doesn't eat into the marked silence after it" {
  var meeting = Meeting.begin([])
  _ = meeting.speaker_after("lee", :hand)
  if each(false, true) { meeting.run("lee", :lead(:pray)) }
  for _ in 0..50 { meeting.run("lee", :voice(tone(1000))) }
  meeting.run("lee", :lead(:pray))

  frames = each(0, 5, 100)
  meeting.pass(frames)
  meeting.now += 1ms
  meeting.run("lee", :lead(each(:amen, :end)))

  meeting.join("ann")
  meeting.pass(200)
  expect meeting.marked_silence_heard("ann") == 20ms * (frames + 1)
}

test "a mark is the leader's alone to lift, and outlasts their connection" {
  var meeting = Meeting.begin(["ann"])
  expect meeting.run("ann", :lead(:pray)) fails :not_leader
  meeting.run("lee", :lead(:pray))
  meeting.hang_up("lee")
  expect meeting.run("ann", :lead(:amen)) fails :not_leader
  expect meeting.view("ann").is_praying
}
