// These tests drive a gathering one frame's time after another, with members whose devices play
// what they're sent in real time.

type Device {
  session: Session,
  is_playing: Bool = true,
  buffer: Deque<NumberedFrame> = Deque(),
  played: List<NumberedFrame> = [],
}

type Call { state: Gathering, now: MonotonicTime, devices: Map<Text, Device> = Map() }

// Lee leads, and these members are there from the start too.
fn Call.begin(names: [Str]) -> Call {
  var call = Call { state: Gathering.new("lee"), now: Clock.monotonic() }
  call.join("lee")
  for name in names { call.join(name) }
  call.run("lee", :lead(:begin))
  call
}

fn Call.join(edit self, name: Str) {
  played = copy @devices.get(name)?.played else []
  @devices[name] = Device { session: @state.join(name), played }
}

fn Call.run(edit self, name: Str, command: Command) {
  @state.run(@devices[name].session, command, @now)
}

fn Call.pass(edit self, frames: Int) {
  for _ in 0..frames {
    @now += 20ms
    @state.tick(@now)
    for name in @devices.keys() {
      edit device = @devices[name]
      latest = @state.deliver(device.session, 50) else panic("the session is current")
      for numbered in latest.frames { device.buffer.push_back(numbered) }
      if device.is_playing and device.buffer.pop_front() is some(numbered) {
        @state.run(device.session, :heard(numbered.number), @now)
        device.played.push(numbered)
      }
    }
  }
}

fn Call.view(self, name: Str) -> View { @state.view(name) }

// Runs a command, and returns who has the floor a moment later.
fn Call.speaker_after(edit self, name: Str, command: Command) -> Text? {
  @run(name, command)
  @pass(1)
  @view(name).speaker
}

// ## Turns

test "turns go in the order that hands were raised, but the leader's goes first" {
  var call = Call.begin(["ann", "bob", "cal"])
  for name in ["cal", "bob", "ann", "bob", "cal", "lee"] {
    expect call.speaker_after(name, :hand) == "cal"
  }

  expect call.speaker_after("cal", :done) == "lee"
  expect call.speaker_after("lee", :done) == "bob"
  expect call.speaker_after("bob", :done) == "ann"
  expect call.speaker_after("ann", :done) is none
}

test "only the leader can cut another's turn short" {
  var call = Call.begin(["ann", "bob"])
  expect call.speaker_after("ann", :hand) == "ann"
  expect call.speaker_after("bob", :done) == "ann"
  expect call.run("bob", :lead(:next)) fails :not_leader
  expect call.speaker_after("lee", :lead(:next)) is none
}

test "a speaker whose device stops responding loses the floor after ten seconds" {
  var call = Call.begin(["ann", "bob"])
  call.run("ann", :hand)
  call.run("bob", :hand)
  call.devices["ann"].is_playing = false
  call.pass(500)
  expect call.view("bob").speaker == "ann"
  call.pass(1)
  expect call.view("bob").speaker == "bob"
}

test "a replaced session can't act, and its end doesn't disturb the new one" {
  var call = Call.begin(["ann"])
  replaced = call.devices["ann"].session
  call.join("ann")
  expect call.speaker_after("ann", :hand) == "ann"
  expect call.state.run(replaced, :done, call.now) fails :replaced
  call.state.leave(replaced)
  expect call.view("ann").speaker == "ann"
}
