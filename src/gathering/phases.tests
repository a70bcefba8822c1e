import ../helpers { tone }

test "after the end nobody speaks, and a latecomer still hears it all" {
  var meeting = Meeting.begin([])
  _ = meeting.speaker_after("lee", :hand)
  meeting.talk("lee", 100)
  meeting.pass(100)
  meeting.run("lee", :lead(:end))
  expect meeting.run("lee", :voice(tone(1000))) fails :not_open
  expect meeting.run("lee", :hand) fails :not_open

  meeting.join("ann")
  meeting.pass(120)
  expect meeting.words_heard("ann").size == 100 and meeting.view("ann").standing is :finished
}

test "a gathering ends by itself after four hours, and a latecomer can still finish it" {
  set_time_limit(120s)
  var meeting = Meeting.begin([])
  _ = meeting.speaker_after("lee", :hand)
  meeting.talk("lee", 10)
  meeting.now += 5h
  meeting.join("ann")
  meeting.pass(30)

  expect meeting.state.recorded.size() == 720_000 and meeting.view("ann").phase is :ended
  expect meeting.words_heard("ann").size == 10 and meeting.view("ann").standing is :finished
}
