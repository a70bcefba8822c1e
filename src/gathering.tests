// A Meeting drives a gathering one frame's time after another, with members whose devices play what
// they're sent in real time. Each part's tests use it, and the one test here mixes all subjects.
import ./helpers { Frames, tone }

pub type Person = lee | ann | bob

pub data Device {
  session: Session,
  is_playing: Bool = true,
  buffer: Deque<NumberedFrame> = Deque(),
  played: List<NumberedFrame> = [],
}

// A gathering, with its clock and its members' devices.
pub data Meeting { state: Gathering, now: MonotonicTime, devices: Map<Text, Device> = Map() }

// Lee leads, and these members are there from the start too.
fn Meeting.begin(names: [Str]) -> Meeting {
  var meeting = Meeting { state: Gathering.new("lee", 100), now: Clock.monotonic() }
  meeting.join("lee")
  for name in names { meeting.join(name) }
  meeting.run("lee", :lead(:begin))
  meeting
}

// Lee has the floor, and he and Ann have heard all that they were sent.
fn Meeting.begin_with_lee_speaking() -> Meeting {
  var meeting = Meeting.begin(["ann"])
  expect meeting.speaker_after("lee", :hand) == "lee"
  meeting
}

// Ann has just joined, this far into Lee's talk. Her hand is up, and Bob's is up after hers.
pub fn Meeting.begin_with_ann_behind(by: Duration) -> Meeting {
  var meeting = Meeting.begin(["bob", "cal"])
  _ = meeting.speaker_after("lee", :hand)
  meeting.talk("lee", by / 20ms)
  meeting.join("ann")
  meeting.run("ann", :hand)
  meeting.run("bob", :hand)
  meeting
}

pub fn Meeting.join(edit self, name: Str) {
  played = copy @devices.get(name)?.played else []
  @devices[name] = Device { session: @state.join(name, @now), played }
}

pub fn Meeting.hang_up(edit self, name: Str) { @state.leave(@devices[name].session, @now) }

pub fn Meeting.run(edit self, name: Str, command: Command) {
  @state.run(@devices[name].session, command, @now)
}

pub fn Meeting.pass(edit self, frames: Int) {
  for _ in 0..frames {
    @now += 20ms
    @state.tick(@now)
    for name in @devices.keys() {
      edit device = @devices[name]
      latest = @state.deliver(device.session, @now) else panic("the session is current")
      for numbered in latest.frames { device.buffer.push_back(numbered) }
      if device.is_playing and device.buffer.pop_front() is some(numbered) {
        @state.run(device.session, :heard(numbered.number), @now)
        device.played.push(numbered)
      }
    }
  }
}

fn Meeting.talk(edit self, name: Str, frames: Int, amplitude: Int = 1000) {
  command = Command.voice(tone(amplitude))
  for _ in 0..frames {
    @run(name, command)
    @pass(1)
  }
}

// Runs frames of a voice that arrive at one instant, and returns why any of them were refused.
fn Meeting.burst(edit self, name: Str, frames: Int, amplitude: Int = 1000) -> List<Refusal> {
  command = Command.voice(tone(amplitude))
  var refusals = List<Refusal>()
  for _ in 0..frames {
    @run(name, command) catch reason { refusals.push(reason) }
  }

  refusals
}

// Lee sends `next`, and tries again at each tick for as long as it's too soon.
fn Meeting.insist_on_next(edit self) {
  loop {
    @run("lee", :lead(:next)) catch :too_soon {
      @pass(1)
      continue
    }

    return
  }
}

fn Meeting.words_heard(self, name: Str) -> List<Size> {
  @devices[name].played.filter(each => each.frame.holds_speech()).map(each => each.number)
}

fn Meeting.view(self, name: Str) -> View { @state.view(name) }

pub fn Meeting.floor(self) -> Floor { @state.turns }

fn Meeting.speaker_seen_by(self, name: Str) -> Text? {
  if @view(name).holder is :speaker(speaker) { speaker } else { none }
}

// Runs a command, and returns who has the floor a moment later.
fn Meeting.speaker_after(edit self, name: Str, command: Command) -> Text? {
  @run(name, command)
  @pass(1)
  @speaker_seen_by(name)
}

// ## Anything at all

type Act =
  | away
  | back
  | hand
  | done
  | reconnect
  | stall
  | resume
  | talk(Frames)
  | take_floor(Frames)
  | be_called
  | answer_call(Frames)

type Step = pass(Frames) | pray | amen | act(Person, Act)

// Talks for as long as the relay allows, and adds each word to what the others have to hear.
fn Meeting.try_to_talk(edit self, name: Str, frames: Int, edit owed: Map<Text, List<Size>>) {
  command = Command.voice(tone(1000))
  for _ in 0..frames {
    number = @state.recorded.size()
    @run(name, command) catch _ { return }
    expect @words_heard(name) == owed[name]
    for other in owed.keys() {
      if other != name { owed[other].push(number) }
    }

    @pass(1)
  }
}

// Lee calls on a member, which works unless they're away, and moves nobody else in line.
fn Meeting.try_to_call(edit self, name: Str) -> Bool {
  earlier = copy @state.turns
  is_away = @view(name).standing is :away
  @run("lee", :lead(:call(name))) catch :not_here {
    expect is_away and @state.turns == earlier
    return false
  }

  speaker = @speaker_seen_by(name)
  expect not is_away and (speaker is none or speaker == name)
  expect @state.turns.hands == earlier.hands.filter(hand => hand != speaker)
  true
}

// A member who is called on afresh listens until the floor is taken, and it has to be theirs. The
// prayer is ended first, since it could keep them behind for good.
fn Meeting.answer_call(edit self, name: Str) {
  @insist_on_next()
  @run("lee", :lead(:amen))
  if not @try_to_call(name) { return }
  @devices[name].is_playing = true
  for _ in 0..@state.recorded.size() + 50 {
    if @speaker_seen_by(name) is none { @pass(1) }
  }

  expect @speaker_seen_by(name) == name and @view(name).standing is :live
}

test "everyone hears every word once and in order, and before they speak" (steps: List<Step>) {
  var meeting = Meeting.begin(["ann", "bob"])
  var owed = Map.of(meeting.devices.keys(), name => (name, List<Size>()))
  for step in steps {
    match step {
      :pass(frames) => meeting.pass(frames)
      :pray => meeting.run("lee", :lead(:pray))
      :amen => meeting.run("lee", :lead(:amen))
      :act(person, act) => match act {
        :away => meeting.run(person.name, :away)
        :back => meeting.run(person.name, :back)
        :hand => meeting.run(person.name, :hand)
        :done => meeting.run(person.name, :done)
        :reconnect => meeting.join(person.name)
        :stall => meeting.devices[person.name].is_playing = false
        :resume => meeting.devices[person.name].is_playing = true
        :talk(frames) => meeting.try_to_talk(person.name, frames, edit owed)
        :take_floor(frames) => {
          meeting.insist_on_next()
          _ = meeting.speaker_after(person.name, :hand)
          meeting.try_to_talk(person.name, frames, edit owed)
        }
        :be_called => _ = meeting.try_to_call(person.name)
        :answer_call(frames) => {
          meeting.answer_call(person.name)
          meeting.try_to_talk(person.name, frames, edit owed)
        }
      }
    }
  }

  meeting.run("lee", :lead(:end))
  for name in owed.keys() { meeting.join(name) }
  meeting.pass(meeting.state.recorded.size() + 1)
  for name, words in owed {
    expect meeting.words_heard(name) == words and meeting.view(name).standing is :finished
  }
}
