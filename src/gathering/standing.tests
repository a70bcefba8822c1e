import ../helpers { Frames }

test "a member who is told that they're live is allowed the second and a half at once" {
  var meeting = Meeting.begin_with_lee_speaking()
  meeting.pass(20)
  meeting.run("ann", :away)
  meeting.pass(100)
  meeting.talk("lee", 10)

  // With the pause trimmed, she has just 0.3 s to hear. Her confirmations are slow to arrive.
  meeting.run("ann", :back)
  meeting.devices["ann"].is_playing = false
  expect meeting.state.deliver(meeting.devices["ann"].session, meeting.now)?.view.standing
    is some(:live)
  meeting.talk("lee", 60)
  expect meeting.view("ann").standing is :live
  meeting.talk("lee", 1)
  expect meeting.view("ann").standing is :behind
}

test "a member's own voice, loud or quiet, is in neither figure of their estimate" {
  var meeting = Meeting.begin_with_lee_speaking()
  meeting.devices["lee"].is_playing = false
  meeting.run("lee", :lead(:pray))
  meeting.pass(55)
  meeting.run("lee", :lead(:amen))
  meeting.talk("lee", 20, amplitude: each(1000, 5))
  meeting.run("lee", :lead(:pray))
  meeting.pass(45)
  meeting.run("lee", :lead(:end))
  expect meeting.state.catch_up("lee") == Estimate { behind_by: 2s, time_needed: 2s, speed: 100 }
}

// ## How far behind, counted one frame at a time

// The frames from `start` on that aren't this member's own voice.
fn Meeting.frames_of_others(self, name: Str, start: Size) -> List<Size> {
  List
    .filled_by(@state.recorded.size() - start, index => Size(start + index))
    .filter(number => @state.recorded.frame(number).voice?.speaker != name)
}

fn Meeting.check_standing(self, name: Str) {
  listener = @state.members.at(name).place
  behind_by = 20ms * @frames_of_others(name, listener.position()).size
  is_behind = behind_by > if listener.has_caught_up { 1.5s } else { 300ms }
  expect (@view(name).standing is :behind) == is_behind
  guess = @state.catch_up(name) else return
  expect guess.behind_by == behind_by
  if @view(name).phase is not :ended { return }

  unsent = @frames_of_others(name, listener.next)
    .filter(number => @state.recorded.fate(number) is not :trimmed)
  chosen = @state.members.at(name).chosen_speed
  speeds = listener.unconfirmed.map(sent => Int(sent.speed))
    + unsent.map(number => if @state.recorded.frame(number).is_marked { 100 } else { Int(chosen) })

  // Only a frame that's faster than 100 can be rounded, and by less than a microsecond.
  time_left = 1us * speeds.sum(speed => 20_000 * 100 / speed)
  rounding = 1us * speeds.count(speed => speed > 100)
  expect guess.time_needed is some(needed) and (needed - time_left).abs() <= rounding
}

type Gap = Int where 0 <= it <= 40

// Some time passes, and then a burst of the speaker's voice arrives.
data Phrase {
  speed: Speed,
  is_playing: Bool,
  is_praying: Bool,
  gap: Gap,
  frames: Frames,
  is_loud: Bool,
}

test "how far behind a member is leaves out their own voice, and nothing else" (
  turns: List<(Person, List<Phrase>)>,
) {
  var meeting = Meeting.begin(["ann", "bob"])
  for (person, phrases) in turns {
    meeting.insist_on_next()
    meeting.run(person.name, :hand)
    for phrase in phrases {
      meeting.devices[person.name].is_playing = phrase.is_playing
      meeting.run("lee", :lead(if phrase.is_praying { :pray } else { :amen }))
      meeting.run(person.name, :speed(phrase.speed))
      meeting.pass(phrase.gap)
      was_behind = meeting.view(person.name).standing is :behind
      refusals = meeting.burst(person.name, phrase.frames, if phrase.is_loud { 1000 } else { 5 })
      expect was_behind or not refusals.has(:behind)
      for name in meeting.devices.keys() { meeting.check_standing(name) }
    }
  }

  // Reconnecting makes their own frames unsent again, along with the rest.
  meeting.run("lee", :lead(:end))
  for name in meeting.devices.keys() {
    meeting.check_standing(name)
    meeting.join(name)
    meeting.check_standing(name)
    meeting.run(name, :speed(170))
    meeting.check_standing(name)
  }
}
