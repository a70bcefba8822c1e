import tasks

test "a replaced session can't act, and its end doesn't disturb the new one" {
  var meeting = Meeting.begin(["ann"])
  replaced = meeting.devices["ann"].session
  meeting.join("ann")
  expect meeting.speaker_after("ann", :hand) == "ann"
  expect meeting.state.run(replaced, :done, meeting.now) fails :replaced
  meeting.state.leave(replaced, meeting.now)
  expect meeting.speaker_seen_by("ann") == "ann"
}

test "a member is here while their newest connection lasts, unless they're away" {
  var meeting = Meeting.begin(["ann"])
  expect meeting.state.is_here("ann") and not meeting.state.is_here(each("Ann", "bob"))
  meeting.run("ann", :away)
  expect not meeting.state.is_here("ann")

  replaced = meeting.devices["ann"].session
  meeting.join("ann")
  meeting.state.leave(replaced, meeting.now)
  expect meeting.state.is_here("ann")
  meeting.hang_up("ann")
  expect not meeting.state.is_here("ann")
  meeting.join("ann")
  expect meeting.state.is_here("ann")
}

// ## What one member can cost the others

// Every connection waits while the state is changed, so this has to be quick however long the
// gathering is. A test counts its processor time in steps, so the machine's speed doesn't matter.
fn Meeting.expect_cheap_reconnecting(self, name: Str) {
  tasks.isolated(limits: tasks.Limits { cpu: :total(2s) }, () => {
    var meeting = copy self
    for _ in 0..5000 {
      meeting.join(name)
      meeting.run(name, :hand)
      meeting.state.tick(meeting.now)
      _ = meeting.state.deliver(meeting.devices[name].session, meeting.now)
    }
  })
}

test "reconnecting over and over before a long pause doesn't hold up the gathering" {
  set_time_limit(120s)
  var meeting = Meeting.begin([])
  meeting.now += 1h
  meeting.pass(1)
  meeting.expect_cheap_reconnecting("ann")
}

type Run = nothing | speech | open_microphone | silence | prayer | bursts_of_hum

// Fills the gathering with several minutes of one kind of sound, in this member's turn.
fn Meeting.fill(edit self, name: Str, run: Run) {
  frames = 10_000
  @run("lee", :lead(:next))
  @run("lee", :lead(if run is :prayer { :pray } else { :amen }))
  expect @speaker_after(name, :hand) == name
  match run {
    :nothing => {}
    :speech => @talk(name, frames)
    :open_microphone => @talk(name, frames, amplitude: 5)
    :silence | :prayer => @pass(frames)
    :bursts_of_hum => for _ in 0..frames / 20 {
      @talk(name, 5, amplitude: 5)
      @pass(15)
    }
  }
}

test "nothing that a member or anyone else has said makes reconnecting costly" {
  set_time_limit(120s)

  // Ann never confirms the first frame, so each connection of hers starts from there.
  var meeting = Meeting.begin(["ann"])
  meeting.devices["ann"].is_playing = false
  meeting.fill("ann", each(:nothing, :speech, :open_microphone))
  meeting.fill("lee", each(Run.all))
  meeting.expect_cheap_reconnecting("ann")
}
