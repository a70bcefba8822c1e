// These tests drive a gathering one frame's time after another, with members whose devices play
// what they're sent in real time.
import tasks
import ./helpers { tone }

type Device {
  session: Session,
  is_playing: Bool = true,
  buffer: Deque<NumberedFrame> = Deque(),
  played: List<NumberedFrame> = [],
}

// A gathering, with its clock and its members' devices.
type Meeting { state: Gathering, now: MonotonicTime, devices: Map<Text, Device> = Map() }

// Lee leads, and these members are there from the start too.
fn Meeting.begin(names: [Str]) -> Meeting {
  var meeting = Meeting { state: Gathering.new("lee", 100), now: Clock.monotonic() }
  meeting.join("lee")
  for name in names { meeting.join(name) }
  meeting.run("lee", :lead(:begin))
  meeting
}

fn Meeting.join(edit self, name: Str) {
  played = copy @devices.get(name)?.played else []
  @devices[name] = Device { session: @state.join(name, @now), played }
}

fn Meeting.run(edit self, name: Str, command: Command) {
  @state.run(@devices[name].session, command, @now)
}

fn Meeting.pass(edit self, frames: Int) {
  for _ in 0..frames {
    @now += 20ms
    @state.tick(@now)
    for name in @devices.keys() {
      edit device = @devices[name]
      latest = @state.deliver(device.session, @now) else panic("the session is current")
      for numbered in latest.frames { device.buffer.push_back(numbered) }
      if device.is_playing and device.buffer.pop_front() is some(numbered) {
        @state.run(device.session, :heard(numbered.number), @now)
        device.played.push(numbered)
      }
    }
  }
}

fn Meeting.talk(edit self, name: Str, frames: Int, amplitude: Int = 1000) {
  command = Command.voice(tone(amplitude))
  for _ in 0..frames {
    @run(name, command)
    @pass(1)
  }
}

fn Meeting.words_heard(self, name: Str) -> List<Size> {
  @devices[name].played.filter(each => each.frame.holds_speech()).map(each => each.number)
}

fn Meeting.view(self, name: Str) -> View { @state.view(name) }

fn Meeting.speaker_seen_by(self, name: Str) -> Text? {
  if @view(name).holder is :speaker(speaker) { speaker } else { none }
}

// Runs a command, and returns who has the floor a moment later.
fn Meeting.speaker_after(edit self, name: Str, command: Command) -> Text? {
  @run(name, command)
  @pass(1)
  @speaker_seen_by(name)
}

// ## Turns

test "turns go in the order that hands were raised, but the leader's goes first" {
  var meeting = Meeting.begin(["ann", "bob", "cal"])
  for name in ["cal", "bob", "ann", "bob", "cal", "lee"] {
    expect meeting.speaker_after(name, :hand) == "cal"
  }

  expect meeting.speaker_after("cal", :done) == "lee"
  expect meeting.speaker_after("lee", :done) == "bob"
  expect meeting.speaker_after("bob", :done) == "ann"
  expect meeting.speaker_after("ann", :done) is none
}

test "only the leader can cut another's turn short" {
  var meeting = Meeting.begin(["ann", "bob"])
  expect meeting.speaker_after("ann", :hand) == "ann"
  expect meeting.speaker_after("bob", :done) == "ann"
  expect meeting.run("bob", :lead(:next)) fails :not_leader
  expect meeting.speaker_after("lee", :lead(:next)) is none
}

test "a speaker whose device stops responding loses the floor after ten seconds" {
  var meeting = Meeting.begin(["ann", "bob"])
  meeting.run("ann", :hand)
  meeting.run("bob", :hand)
  meeting.devices["ann"].is_playing = false
  meeting.pass(500)
  expect meeting.speaker_seen_by("bob") == "ann"
  meeting.pass(1)
  expect meeting.speaker_seen_by("bob") == "bob"
}

test "a replaced session can't act, and its end doesn't disturb the new one" {
  var meeting = Meeting.begin(["ann"])
  replaced = meeting.devices["ann"].session
  meeting.join("ann")
  expect meeting.speaker_after("ann", :hand) == "ann"
  expect meeting.state.run(replaced, :done, meeting.now) fails :replaced
  meeting.state.leave(replaced, meeting.now)
  expect meeting.speaker_seen_by("ann") == "ann"
}

test "a member is here while their newest connection lasts, unless they're away" {
  var meeting = Meeting.begin(["ann"])
  expect meeting.state.is_here("ann") and not meeting.state.is_here(each("Ann", "bob"))
  meeting.run("ann", :away)
  expect not meeting.state.is_here("ann")

  replaced = meeting.devices["ann"].session
  meeting.join("ann")
  meeting.state.leave(replaced, meeting.now)
  expect meeting.state.is_here("ann")
  meeting.state.leave(meeting.devices["ann"].session, meeting.now)
  expect not meeting.state.is_here("ann")
  meeting.join("ann")
  expect meeting.state.is_here("ann")
}

// ## Speaking and catching up

test "a latecomer hears every word, catches up, and only then may speak" {
  var meeting = Meeting.begin(["bob"])
  expect meeting.speaker_after("lee", :hand) == "lee"
  meeting.talk("lee", 300)
  meeting.join("ann")
  meeting.run("ann", :hand)

  // Each pause wins back 85 frames of the 301.
  for _ in 0..3 {
    meeting.pass(100)
    meeting.talk("lee", 100)
    expect meeting.run("ann", :voice(tone(1000))) fails :behind
  }

  expect meeting.speaker_after("lee", :done) is none
  meeting.pass(100)
  expect meeting.words_heard("ann") == meeting.words_heard("bob")
    and meeting.words_heard("ann").size == 600
  expect meeting.view("ann").standing is :live and meeting.speaker_seen_by("ann") == "ann"
  meeting.talk("ann", 20)
  meeting.pass(10)  // Lee trails by the grace period that followed his own last word.
  expect meeting.words_heard("lee").size == 20
  expect meeting.run("lee", :voice(tone(1000))) fails :not_your_turn
}

test "someone who's behind keeps their place in line, without holding it up" {
  var meeting = Meeting.begin(["bob"])
  _ = meeting.speaker_after("lee", :hand)
  meeting.talk("lee", 200)
  meeting.join("ann")
  meeting.run("ann", :hand)
  meeting.run("bob", :hand)
  expect meeting.speaker_after("lee", :done) == "bob"

  meeting.pass(300)
  meeting.run("bob", :done)
  expect meeting.speaker_after("bob", :hand) == "ann"
}

test "a live listener doesn't get the floor until they've heard the very last word" {
  var meeting = Meeting.begin(["ann"])
  _ = meeting.speaker_after("lee", :hand)
  meeting.run("ann", :hand)
  meeting.devices["ann"].is_playing = false
  meeting.talk("lee", 1)
  expect meeting.speaker_after("lee", :done) is none and meeting.view("ann").standing is :live

  meeting.devices["ann"].is_playing = true
  meeting.pass(2)
  expect meeting.speaker_seen_by("ann") == "ann"
}

test "a speaker who falls behind keeps their turn, but isn't heard until they catch up" {
  var meeting = Meeting.begin(["ann"])
  _ = meeting.speaker_after("ann", :hand)
  meeting.devices["ann"].is_playing = false
  meeting.pass(76)
  expect meeting.run("ann", :voice(tone(1000))) fails :behind

  meeting.devices["ann"].is_playing = true
  meeting.pass(60)
  meeting.talk("ann", 5)
  expect meeting.words_heard("lee").size == 5
}

test "after the end nobody speaks, and a latecomer still hears it all" {
  var meeting = Meeting.begin([])
  _ = meeting.speaker_after("lee", :hand)
  meeting.talk("lee", 100)
  meeting.pass(100)
  meeting.run("lee", :lead(:end))
  expect meeting.run("lee", :voice(tone(1000))) fails :not_open
  expect meeting.run("lee", :hand) fails :not_open

  meeting.join("ann")
  meeting.pass(120)
  expect meeting.words_heard("ann").size == 100 and meeting.view("ann").standing is :finished
}

// ## Calling on someone

test "a member who is called on gets the floor at once, or else when they've heard the last word" {
  var meeting = Meeting.begin(["ann", "bob"])
  meeting.run("lee", :lead(:call("lee")))
  expect meeting.speaker_seen_by("lee") == "lee"

  meeting.run("bob", :hand)
  meeting.devices["ann"].is_playing = false
  meeting.talk("lee", 10)
  expect meeting.speaker_after("lee", :lead(:call("ann"))) is none
  expect meeting.run(each("lee", "ann", "bob"), :voice(tone(1000))) fails :not_your_turn
  expect meeting.speaker_after("lee", :hand) is none

  meeting.devices["ann"].is_playing = true
  meeting.pass(10)
  expect meeting.speaker_seen_by("ann") is none
  meeting.pass(2)
  meeting.talk("ann", 5)
  meeting.pass(10)  // The others trail by the grace period that followed Lee's last word.
  expect meeting.words_heard("ann").size == 10 and meeting.words_heard("bob").size == 15
  expect meeting.speaker_after("ann", :done) == "lee"
    and meeting.speaker_after("lee", :done) == "bob"
}

// Ann has just joined, this far into Lee's talk. Her hand is up, and Bob's is up after hers.
fn Meeting.begin_with_ann_behind(by: Duration) -> Meeting {
  var meeting = Meeting.begin(["bob", "cal"])
  _ = meeting.speaker_after("lee", :hand)
  meeting.talk("lee", by / 20ms)
  meeting.join("ann")
  meeting.run("ann", :hand)
  meeting.run("bob", :hand)
  meeting
}

test "a latecomer who is called on has the next turn, once she has heard every word" {
  time_behind = each(3s, 10s, 30s)
  var meeting = Meeting.begin_with_ann_behind(time_behind)
  meeting.run("lee", :lead(:call("ann")))
  while meeting.speaker_seen_by("ann") is none {
    expect meeting.view("ann").has_hand_up
    meeting.pass(1)
  }

  expect meeting.speaker_seen_by("ann") == "ann" and not meeting.view("ann").has_hand_up
  expect meeting.words_heard("ann").size == time_behind / 20ms
  meeting.talk("ann", 5)
  meeting.pass(10)
  expect meeting.speaker_after("ann", :done) == "bob"
}

test "the leader can stop waiting for a latecomer, who keeps her place in line" {
  var meeting = Meeting.begin_with_ann_behind(3s)
  expect meeting.speaker_after("lee", :lead(:call("ann"))) is none
  (direction, speaker) = each((Direction.next, "bob"), (:call("cal"), "cal"))
  expect meeting.speaker_after("lee", :lead(direction)) == speaker

  meeting.run("lee", :lead(:call("cal")))
  meeting.run("bob", :hand)
  meeting.pass(300)
  expect meeting.speaker_after("cal", :done) == "ann"
    and meeting.speaker_after("ann", :done) == "bob"
}

test "a latecomer gives up a call in the ways that she'd give up a turn" {
  var meeting = Meeting.begin_with_ann_behind(3s)
  expect meeting.speaker_after("lee", :lead(:call("ann"))) is none
  expect meeting.speaker_after("cal", :done) is none
  match each("done", "away", "reconnect", "hang up") {
    "done" => meeting.run("ann", :done)
    "away" => meeting.run("ann", :away)
    "reconnect" => meeting.join("ann")
    else => meeting.state.leave(meeting.devices["ann"].session, meeting.now)
  }

  meeting.pass(1)
  expect meeting.speaker_seen_by("bob") == "bob" and not meeting.view("ann").has_hand_up
}

test "a called member whose device stops responding holds up the line for only ten seconds" {
  var meeting = Meeting.begin_with_ann_behind(each(1s, 30s))
  meeting.pass(20)  // The silence after Lee's last word is now recorded as it passes.
  meeting.run("lee", :lead(:call("ann")))
  meeting.devices["ann"].is_playing = false
  meeting.pass(250)
  meeting.run("lee", :lead(:call("ann")))
  meeting.pass(250)
  expect meeting.speaker_seen_by("bob") is none
  meeting.pass(1)
  expect meeting.speaker_seen_by("bob") == "bob" and meeting.view("ann").has_hand_up
}

test "the ground that a called member has gained doesn't lengthen those ten seconds" {
  var meeting = Meeting.begin_with_ann_behind(30s)
  meeting.run("ann", :speed(200))
  meeting.run("lee", :lead(:call("ann")))
  meeting.pass(1)

  // She hears two frames for each one that's recorded.
  for _ in 0..600 {
    _ = meeting.devices["ann"].buffer.pop_front()
    meeting.pass(1)
  }

  expect meeting.state.lag("ann") < 1000
  meeting.devices["ann"].is_playing = false
  meeting.pass(490)
  expect meeting.speaker_seen_by("bob") is none
  meeting.pass(20)
  expect meeting.speaker_seen_by("bob") == "bob"
}

test "a call that's still waiting ends with the gathering" {
  var meeting = Meeting.begin_with_ann_behind(3s)
  meeting.run("lee", :lead(:call("ann")))
  meeting.run("lee", :lead(:end))
  meeting.pass(300)
  expect meeting.view("ann").standing is :finished and meeting.state.turns == Floor.new()
}

// ## A speaker's own voice

// Lee has the floor, and he and Ann have heard all that they were sent.
fn Meeting.begin_with_lee_speaking() -> Meeting {
  var meeting = Meeting.begin(["ann"])
  expect meeting.speaker_after("lee", :hand) == "lee"
  meeting
}

// Runs frames of a voice that arrive at one instant, and returns why any of them were refused.
fn Meeting.burst(edit self, name: Str, frames: Int, amplitude: Int = 1000) -> List<Refusal> {
  command = Command.voice(tone(amplitude))
  var refusals = List<Refusal>()
  for _ in 0..frames {
    @run(name, command) catch reason { refusals.push(reason) }
  }

  refusals
}

// What became of Lee's 500 frames. Each is known by its loudness, which is 1000 more than its
// index.
data Hiccup {
  heard: List<Int> = [],    // by Ann
  refused: List<Int> = [],  // as `behind`
  arrived_behind: List<Int> = [],
  was_told_behind: Bool = false,
}

// Lee speaks 500 frames in real time. Two seconds in, his connection freezes both ways, and then
// delivers everything in order.
fn speak_through(freeze: Duration) -> Hiccup {
  var meeting = Meeting.begin_with_lee_speaking(), hiccup = Hiccup {}, on_the_way = List<Int>()
  for index in 0..500 {
    is_frozen = 2s <= 20ms * index < 2s + freeze
    meeting.devices["lee"].is_playing = not is_frozen
    on_the_way.push(index)
    if not is_frozen {
      for arrived in replace(edit on_the_way, []) {
        if meeting.view("lee").standing is :behind { hiccup.arrived_behind.push(arrived) }
        meeting.run("lee", :voice(tone(1000 + arrived))) catch :behind {
          hiccup.refused.push(arrived)
        }
      }
    }

    meeting.pass(1)
    expect meeting.speaker_seen_by("lee") == "lee"
    if meeting.view("lee").standing is :behind { hiccup.was_told_behind = true }
  }

  meeting.pass(200)
  hiccup.heard = meeting.devices["ann"].played.filter_map(
    each => Int(try (try each.frame.voice).samples.value.le16(0)) - 1000
  )
  hiccup
}

test "a speaker's words all arrive after a short freeze" {
  hiccup = speak_through(each(800ms, 1s, 1.2s, 1.5s))
  expect hiccup.heard.size == 500 and hiccup.heard == List.filled_by(500, index => index)
  expect hiccup.refused.is_empty() and not hiccup.was_told_behind
}

test "after a long freeze a speaker keeps their turn, and loses what arrives while they're behind" {
  hiccup = speak_through(each(1.52s, 3s))
  expect hiccup.was_told_behind and hiccup.refused == hiccup.arrived_behind

  // He's live again once he has played the second of silence that he was sent.
  last_refused = hiccup.refused.last() else panic("nothing was refused")
  expect hiccup.refused == List.filled_by(last_refused - 99, index => 100 + index)
  expect last_refused <= 100 + 150 + 50
  expect hiccup.heard
    == List.filled_by(500, index => index).filter(index => not hiccup.refused.has(index))
}

test "a burst is recorded as far as the voice's pace allows, and leaves its speaker live" {
  (frames, recorded) = each((95, 95), (130, 100))
  var meeting = Meeting.begin_with_lee_speaking()
  expect meeting.burst("lee", frames) == List.filled(frames - recorded, Refusal.too_fast)
  expect meeting.view("lee").standing is :live

  meeting.pass(100)
  expect meeting.words_heard("ann").size == recorded
}

test "a burst enters with a second and a half of silence left to hear, and not with more" {
  var meeting = Meeting.begin(["ann"])
  _ = meeting.speaker_after("ann", :hand)
  meeting.devices["ann"].is_playing = false
  (silence, recorded) = each((75, 20), (76, 0))
  meeting.pass(silence)
  expect meeting.burst("ann", 20) == List.filled(20 - recorded, Refusal.behind)

  meeting.pass(20)
  expect meeting.words_heard("lee").size == recorded
}

test "a speaker's own voice is no part of the ten seconds that cost them their turn" {
  var meeting = Meeting.begin_with_lee_speaking()
  meeting.devices["lee"].is_playing = false
  meeting.pass(1)
  meeting.talk("lee", each(50, 600))
  meeting.pass(499)
  expect meeting.speaker_seen_by("ann") == "lee"
  meeting.pass(1)
  expect meeting.speaker_seen_by("ann") is none
}

test "a member's own voice, loud or quiet, is in neither figure of their estimate" {
  var meeting = Meeting.begin_with_lee_speaking()
  meeting.devices["lee"].is_playing = false
  meeting.run("lee", :lead(:pray))
  meeting.pass(55)
  meeting.run("lee", :lead(:amen))
  meeting.talk("lee", 20, amplitude: each(1000, 5))
  meeting.run("lee", :lead(:pray))
  meeting.pass(45)
  meeting.run("lee", :lead(:end))
  expect meeting.state.catch_up("lee") == Estimate { behind_by: 2s, time_needed: 2s, speed: 100 }
}

test "a member's own last words don't keep them from another turn" {
  var meeting = Meeting.begin_with_lee_speaking()
  meeting.devices["lee"].is_playing = false
  meeting.pass(1)
  meeting.talk("lee", 10)
  meeting.run("lee", :done)
  expect meeting.speaker_after("lee", :hand) == "lee"
}

// ## Prayer

fn Meeting.marked_silence_heard(self, name: Str) -> Duration {
  20ms * @devices[name].played.count(each => each.frame.is_marked and not each.frame.holds_speech())
}

test "a latecomer hears a marked silence whole, with or without an open microphone" {
  var meeting = Meeting.begin([])
  _ = meeting.speaker_after("lee", :hand)
  meeting.pass(500)
  meeting.run("lee", :lead(:pray))
  is_microphone_open = each(false, true)
  if is_microphone_open { meeting.talk("lee", 500, amplitude: 5) } else { meeting.pass(500) }
  meeting.run("lee", :lead(:amen))
  meeting.pass(500)

  meeting.join("ann")
  meeting.pass(499)
  expect meeting.view("ann").standing is :behind
  meeting.pass(40)
  expect meeting.view("ann").standing is :live

  // The microphone's first frame arrives at the very moment of the mark, and is marked too.
  expect meeting.marked_silence_heard("ann") == if is_microphone_open { 10.02s } else { 10s }
}

test "a burst of voice doesn't eat into the marked silence after it" {
  var meeting = Meeting.begin([])
  _ = meeting.speaker_after("lee", :hand)
  if each(false, true) { meeting.run("lee", :lead(:pray)) }
  for _ in 0..50 { meeting.run("lee", :voice(tone(1000))) }
  meeting.run("lee", :lead(:pray))

  frames = each(0, 5, 100)
  meeting.pass(frames)
  meeting.now += 1ms
  meeting.run("lee", :lead(each(:amen, :end)))

  meeting.join("ann")
  meeting.pass(200)
  expect meeting.marked_silence_heard("ann") == 20ms * (frames + 1)
}

test "a mark is the leader's alone to lift, and outlasts their connection" {
  var meeting = Meeting.begin(["ann"])
  expect meeting.run("ann", :lead(:pray)) fails :not_leader
  meeting.run("lee", :lead(:pray))
  meeting.state.leave(meeting.devices["lee"].session, meeting.now)
  expect meeting.run("ann", :lead(:amen)) fails :not_leader
  expect meeting.view("ann").is_praying
}

// ## Stepping away

test "a member who steps away gives up the floor, and comes back to the next word" {
  var meeting = Meeting.begin(["ann", "bob"])
  _ = meeting.speaker_after("ann", :hand)
  meeting.run("lee", :hand)
  expect meeting.speaker_after("ann", :away) == "lee"

  meeting.talk("lee", 200)
  expect meeting.words_heard("ann").is_empty() and meeting.view("ann").standing is :away
  meeting.run("ann", :back)
  expect meeting.view("ann").standing is :behind
  meeting.pass(220)
  expect meeting.words_heard("ann") == meeting.words_heard("bob")
    and meeting.view("ann").standing is :live
}

test "a member who's away is sent nothing, even at the present, and misses no pause" {
  var meeting = Meeting.begin_with_lee_speaking()
  meeting.run("ann", :away)
  meeting.talk("lee", 10)
  meeting.pass(50)
  expect meeting.devices["ann"].buffer.is_empty() and meeting.devices["ann"].played.size == 1

  // She's back within a second and a half, so she's still live.
  meeting.run("ann", :back)
  meeting.pass(60)
  expect meeting.devices["ann"].played.map(each => Int(each.number)) == List.filled_by(61, at => at)
}

test "a member who is told that they're live is allowed the second and a half at once" {
  var meeting = Meeting.begin_with_lee_speaking()
  meeting.pass(20)
  meeting.run("ann", :away)
  meeting.pass(100)
  meeting.talk("lee", 10)

  // With the pause trimmed, she has just 0.3 s to hear. Her confirmations are slow to arrive.
  meeting.run("ann", :back)
  meeting.devices["ann"].is_playing = false
  expect meeting.state.deliver(meeting.devices["ann"].session, meeting.now)?.view.standing
    is some(:live)
  meeting.talk("lee", 60)
  expect meeting.view("ann").standing is :live
  meeting.talk("lee", 1)
  expect meeting.view("ann").standing is :behind
}

// ## Anything at all

type Person = lee | ann | bob
type Frames = Int where 0 <= it <= 90

type Act =
  | away
  | back
  | hand
  | done
  | reconnect
  | stall
  | resume
  | talk(Frames)
  | take_floor(Frames)
  | be_called
  | answer_call(Frames)

type Step = pass(Frames) | pray | amen | act(Person, Act)

// Talks for as long as the relay allows, and adds each word to what the others have to hear.
fn Meeting.try_to_talk(edit self, name: Str, frames: Int, edit owed: Map<Text, List<Size>>) {
  command = Command.voice(tone(1000))
  for _ in 0..frames {
    number = @state.recorded.size()
    @run(name, command) catch _ { return }
    expect @words_heard(name) == owed[name]
    for other in owed.keys() {
      if other != name { owed[other].push(number) }
    }

    @pass(1)
  }
}

// Lee sends `next`, and tries again at each tick for as long as it's too soon.
fn Meeting.insist_on_next(edit self) {
  loop {
    @run("lee", :lead(:next)) catch :too_soon {
      @pass(1)
      continue
    }

    return
  }
}

// Lee calls on a member, which works unless they're away, and moves nobody else in line.
fn Meeting.try_to_call(edit self, name: Str) -> Bool {
  earlier = copy @state.turns
  is_away = @view(name).standing is :away
  @run("lee", :lead(:call(name))) catch :not_here {
    expect is_away and @state.turns == earlier
    return false
  }

  speaker = @speaker_seen_by(name)
  expect not is_away and (speaker is none or speaker == name)
  expect @state.turns.hands == earlier.hands.filter(hand => hand != speaker)
  true
}

// A member who is called on afresh listens until the floor is taken, and it has to be theirs. The
// prayer is ended first, since it could keep them behind for good.
fn Meeting.answer_call(edit self, name: Str) {
  @insist_on_next()
  @run("lee", :lead(:amen))
  if not @try_to_call(name) { return }
  @devices[name].is_playing = true
  for _ in 0..@state.recorded.size() + 50 {
    if @speaker_seen_by(name) is none { @pass(1) }
  }

  expect @speaker_seen_by(name) == name and @view(name).standing is :live
}

test "everyone hears every word once and in order, and before they speak" (steps: List<Step>) {
  var meeting = Meeting.begin(["ann", "bob"])
  var owed = Map.of(meeting.devices.keys(), name => (name, List<Size>()))
  for step in steps {
    match step {
      :pass(frames) => meeting.pass(frames)
      :pray => meeting.run("lee", :lead(:pray))
      :amen => meeting.run("lee", :lead(:amen))
      :act(person, act) => match act {
        :away => meeting.run(person.name, :away)
        :back => meeting.run(person.name, :back)
        :hand => meeting.run(person.name, :hand)
        :done => meeting.run(person.name, :done)
        :reconnect => meeting.join(person.name)
        :stall => meeting.devices[person.name].is_playing = false
        :resume => meeting.devices[person.name].is_playing = true
        :talk(frames) => meeting.try_to_talk(person.name, frames, edit owed)
        :take_floor(frames) => {
          meeting.insist_on_next()
          _ = meeting.speaker_after(person.name, :hand)
          meeting.try_to_talk(person.name, frames, edit owed)
        }
        :be_called => _ = meeting.try_to_call(person.name)
        :answer_call(frames) => {
          meeting.answer_call(person.name)
          meeting.try_to_talk(person.name, frames, edit owed)
        }
      }
    }
  }

  meeting.run("lee", :lead(:end))
  for name in owed.keys() { meeting.join(name) }
  meeting.pass(meeting.state.recorded.size() + 1)
  for name, words in owed {
    expect meeting.words_heard(name) == words and meeting.view(name).standing is :finished
  }
}

// ## When `next` is too soon

// `freeze` stops the device of whoever has the turn or the call, until they lose it.
type Move = pass(Frames) | freeze | next | call(Person) | own(Person, OwnMove)
type OwnMove = hand | done | away | back | reconnect | hang_up | stall | resume

// Does something other than `next` or `call`, and notes the time if that ends a turn or a call.
fn Meeting.watch(edit self, edit stopped_at: MonotonicTime, act: fn(edit Meeting) fails Refusal) {
  earlier = copy @state.turns.holder.member()
  act(edit self)
  if earlier is not none and @state.turns.holder.member() != earlier { stopped_at = @now }
}

fn Meeting.make_move(edit self, name: Str, move: OwnMove) {
  match move {
    :hand => @run(name, :hand)
    :done => @run(name, :done)
    :away => @run(name, :away)
    :back => @run(name, :back)
    :reconnect => @join(name)
    :hang_up => @state.leave(@devices[name].session, @now)
    :stall | :resume => @devices[name].is_playing = move is :resume
  }
}

test "however a turn or a call ends by itself, next does nothing for just a second" (
  moves: List<Move>,
) {
  set_time_limit(120s)
  var meeting = Meeting.begin_with_ann_behind(1s), stopped_at = meeting.now - 1h
  for move in moves {
    match move {
      :pass(frames) => for _ in 0..frames {
        meeting.watch(edit stopped_at, watched => watched.pass(1))
      }
      :freeze => if copy meeting.state.turns.holder.member() is some(name) {
        meeting.devices[name].is_playing = false
        while meeting.state.turns.holder.member() == name {
          meeting.watch(edit stopped_at, watched => watched.pass(1))
        }

        meeting.devices[name].is_playing = true
      }
      :own(person, own) =>
        meeting.watch(edit stopped_at, watched => watched.make_move(person.name, own))
      :call(person) => meeting.run("lee", :lead(:call(person.name))) catch :not_here {}
      :next => {
        earlier = copy meeting.state.turns
        var refusal = ""
        meeting.run("lee", :lead(:next)) catch reason { refusal = reason.name }
        if meeting.now - stopped_at < 1s {
          expect refusal == "too_soon" and meeting.state.turns == earlier
        } else {
          expect refusal == "" and meeting.state.turns.holder is :nobody
        }
      }
    }
  }
}

// ## How far behind, counted one frame at a time

// The frames from `start` on that aren't this member's own voice.
fn Meeting.frames_of_others(self, name: Str, start: Size) -> List<Size> {
  List
    .filled_by(@state.recorded.size() - start, index => Size(start + index))
    .filter(number => @state.recorded.frame(number).voice?.speaker != name)
}

fn Meeting.check_standing(self, name: Str) {
  listener = @state.members.at(name).place
  behind_by = 20ms * @frames_of_others(name, listener.position()).size
  is_behind = behind_by > if listener.has_caught_up { 1.5s } else { 300ms }
  expect (@view(name).standing is :behind) == is_behind
  guess = @state.catch_up(name) else return
  expect guess.behind_by == behind_by
  if @view(name).phase is not :ended { return }

  unsent = @frames_of_others(name, listener.next)
    .filter(number => @state.recorded.fate(number) is not :trimmed)
  chosen = @state.members.at(name).chosen_speed
  speeds = listener.unconfirmed.map(sent => Int(sent.speed))
    + unsent.map(number => if @state.recorded.frame(number).is_marked { 100 } else { Int(chosen) })

  // Only a frame that's faster than 100 can be rounded, and by less than a microsecond.
  time_left = 1us * speeds.sum(speed => 20_000 * 100 / speed)
  rounding = 1us * speeds.count(speed => speed > 100)
  expect guess.time_needed is some(needed) and (needed - time_left).abs() <= rounding
}

type Gap = Int where 0 <= it <= 40

// Some time passes, and then a burst of the speaker's voice arrives.
data Phrase {
  speed: Speed,
  is_playing: Bool,
  is_praying: Bool,
  gap: Gap,
  frames: Frames,
  is_loud: Bool,
}

test "how far behind a member is leaves out their own voice, and nothing else" (
  turns: List<(Person, List<Phrase>)>,
) {
  var meeting = Meeting.begin(["ann", "bob"])
  for (person, phrases) in turns {
    meeting.insist_on_next()
    meeting.run(person.name, :hand)
    for phrase in phrases {
      meeting.devices[person.name].is_playing = phrase.is_playing
      meeting.run("lee", :lead(if phrase.is_praying { :pray } else { :amen }))
      meeting.run(person.name, :speed(phrase.speed))
      meeting.pass(phrase.gap)
      was_behind = meeting.view(person.name).standing is :behind
      refusals = meeting.burst(person.name, phrase.frames, if phrase.is_loud { 1000 } else { 5 })
      expect was_behind or not refusals.has(:behind)
      for name in meeting.devices.keys() { meeting.check_standing(name) }
    }
  }

  // Reconnecting makes their own frames unsent again, along with the rest.
  meeting.run("lee", :lead(:end))
  for name in meeting.devices.keys() {
    meeting.check_standing(name)
    meeting.join(name)
    meeting.check_standing(name)
    meeting.run(name, :speed(170))
    meeting.check_standing(name)
  }
}

// ## The longest gathering

test "a gathering ends by itself after four hours, and a latecomer can still finish it" {
  set_time_limit(120s)
  var meeting = Meeting.begin([])
  _ = meeting.speaker_after("lee", :hand)
  meeting.talk("lee", 10)
  meeting.now += 5h
  meeting.join("ann")
  meeting.pass(30)

  expect meeting.state.recorded.size() == 720_000 and meeting.view("ann").phase is :ended
  expect meeting.words_heard("ann").size == 10 and meeting.view("ann").standing is :finished
}

// ## What one member can cost the others

// Every connection waits while the state is changed, so this has to be quick however long the
// gathering is. A test counts its processor time in steps, so the machine's speed doesn't matter.
fn Meeting.expect_cheap_reconnecting(self, name: Str) {
  tasks.isolated(limits: tasks.Limits { cpu: :total(2s) }, () => {
    var meeting = copy self
    for _ in 0..5000 {
      meeting.join(name)
      meeting.run(name, :hand)
      meeting.state.tick(meeting.now)
      _ = meeting.state.deliver(meeting.devices[name].session, meeting.now)
    }
  })
}

test "reconnecting over and over before a long pause doesn't hold up the gathering" {
  set_time_limit(120s)
  var meeting = Meeting.begin([])
  meeting.now += 1h
  meeting.pass(1)
  meeting.expect_cheap_reconnecting("ann")
}

type Run = nothing | speech | open_microphone | silence | prayer | bursts_of_hum

// Fills the gathering with several minutes of one kind of sound, in this member's turn.
fn Meeting.fill(edit self, name: Str, run: Run) {
  frames = 10_000
  @run("lee", :lead(:next))
  @run("lee", :lead(if run is :prayer { :pray } else { :amen }))
  expect @speaker_after(name, :hand) == name
  match run {
    :nothing => {}
    :speech => @talk(name, frames)
    :open_microphone => @talk(name, frames, amplitude: 5)
    :silence | :prayer => @pass(frames)
    :bursts_of_hum => for _ in 0..frames / 20 {
      @talk(name, 5, amplitude: 5)
      @pass(15)
    }
  }
}

test "nothing that a member or anyone else has said makes reconnecting costly" {
  set_time_limit(120s)

  // Ann never confirms the first frame, so each connection of hers starts from there.
  var meeting = Meeting.begin(["ann"])
  meeting.devices["ann"].is_playing = false
  meeting.fill("ann", each(:nothing, :speech, :open_microphone))
  meeting.fill("lee", each(Run.all))
  meeting.expect_cheap_reconnecting("ann")
}
