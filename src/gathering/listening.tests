test "a member who steps away gives up the floor, and comes back to the next word" {
  var meeting = Meeting.begin(["ann", "bob"])
  _ = meeting.speaker_after("ann", :hand)
  meeting.run("lee", :hand)
  expect meeting.speaker_after("ann", :away) == "lee"

  meeting.talk("lee", 200)
  expect meeting.words_heard("ann").is_empty() and meeting.view("ann").standing is :away
  meeting.run("ann", :back)
  expect meeting.view("ann").standing is :behind
  meeting.pass(220)
  expect meeting.words_heard("ann") == meeting.words_heard("bob")
    and meeting.view("ann").standing is :live
}

test "a member who's away is sent nothing, even at the present, and misses no pause" {
  var meeting = Meeting.begin_with_lee_speaking()
  meeting.run("ann", :away)
  meeting.talk("lee", 10)
  meeting.pass(50)
  expect meeting.devices["ann"].buffer.is_empty() and meeting.devices["ann"].played.size == 1

  // She's back within a second and a half, so she's still live.
  meeting.run("ann", :back)
  meeting.pass(60)
  expect meeting.devices["ann"].played.map(each => Int(each.number)) == List.filled_by(61, at => at)
}
