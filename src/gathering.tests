// These tests drive a gathering one frame's time after another, with members whose devices play
// what they're sent in real time.
import tasks
import ./helpers { tone }

type Device {
  session: Session,
  is_playing: Bool = true,
  buffer: Deque<NumberedFrame> = Deque(),
  played: List<NumberedFrame> = [],
}

type Call { state: Gathering, now: MonotonicTime, devices: Map<Text, Device> = Map() }

// Lee leads, and these members are there from the start too.
fn Call.begin(names: [Str]) -> Call {
  var call = Call { state: Gathering.new("lee", 100), now: Clock.monotonic() }
  call.join("lee")
  for name in names { call.join(name) }
  call.run("lee", :lead(:begin))
  call
}

fn Call.join(edit self, name: Str) {
  played = copy @devices.get(name)?.played else []
  @devices[name] = Device { session: @state.join(name, @now), played }
}

fn Call.run(edit self, name: Str, command: Command) {
  @state.run(@devices[name].session, command, @now)
}

fn Call.pass(edit self, frames: Int) {
  for _ in 0..frames {
    @now += 20ms
    @state.tick(@now)
    for name in @devices.keys() {
      edit device = @devices[name]
      latest = @state.deliver(device.session, @now) else panic("the session is current")
      for numbered in latest.frames { device.buffer.push_back(numbered) }
      if device.is_playing and device.buffer.pop_front() is some(numbered) {
        @state.run(device.session, :heard(numbered.number), @now)
        device.played.push(numbered)
      }
    }
  }
}

fn Call.talk(edit self, name: Str, frames: Int, amplitude: Int = 1000) {
  command = Command.voice(tone(amplitude))
  for _ in 0..frames {
    @run(name, command)
    @pass(1)
  }
}

fn Call.words_heard(self, name: Str) -> List<Size> {
  @devices[name].played.filter(each => each.frame.holds_speech()).map(each => each.number)
}

fn Call.view(self, name: Str) -> View { @state.view(name) }

fn Call.speaker_seen_by(self, name: Str) -> Text? {
  if @view(name).holder is :speaker(speaker) { speaker } else { none }
}

// Runs a command, and returns who has the floor a moment later.
fn Call.speaker_after(edit self, name: Str, command: Command) -> Text? {
  @run(name, command)
  @pass(1)
  @speaker_seen_by(name)
}

// ## Turns

test "turns go in the order that hands were raised, but the leader's goes first" {
  var call = Call.begin(["ann", "bob", "cal"])
  for name in ["cal", "bob", "ann", "bob", "cal", "lee"] {
    expect call.speaker_after(name, :hand) == "cal"
  }

  expect call.speaker_after("cal", :done) == "lee"
  expect call.speaker_after("lee", :done) == "bob"
  expect call.speaker_after("bob", :done) == "ann"
  expect call.speaker_after("ann", :done) is none
}

test "only the leader can cut another's turn short" {
  var call = Call.begin(["ann", "bob"])
  expect call.speaker_after("ann", :hand) == "ann"
  expect call.speaker_after("bob", :done) == "ann"
  expect call.run("bob", :lead(:next)) fails :not_leader
  expect call.speaker_after("lee", :lead(:next)) is none
}

test "a speaker whose device stops responding loses the floor after ten seconds" {
  var call = Call.begin(["ann", "bob"])
  call.run("ann", :hand)
  call.run("bob", :hand)
  call.devices["ann"].is_playing = false
  call.pass(500)
  expect call.speaker_seen_by("bob") == "ann"
  call.pass(1)
  expect call.speaker_seen_by("bob") == "bob"
}

test "a replaced session can't act, and its end doesn't disturb the new one" {
  var call = Call.begin(["ann"])
  replaced = call.devices["ann"].session
  call.join("ann")
  expect call.speaker_after("ann", :hand) == "ann"
  expect call.state.run(replaced, :done, call.now) fails :replaced
  call.state.leave(replaced, call.now)
  expect call.speaker_seen_by("ann") == "ann"
}

test "a member is here while their newest connection lasts, unless they're away" {
  var call = Call.begin(["ann"])
  expect call.state.is_here("ann") and not call.state.is_here(each("Ann", "bob"))
  call.run("ann", :away)
  expect not call.state.is_here("ann")

  replaced = call.devices["ann"].session
  call.join("ann")
  call.state.leave(replaced, call.now)
  expect call.state.is_here("ann")
  call.state.leave(call.devices["ann"].session, call.now)
  expect not call.state.is_here("ann")
  call.join("ann")
  expect call.state.is_here("ann")
}

// ## Speaking and catching up

test "a latecomer hears every word, catches up, and only then may speak" {
  var call = Call.begin(["bob"])
  expect call.speaker_after("lee", :hand) == "lee"
  call.talk("lee", 300)
  call.join("ann")
  call.run("ann", :hand)

  // Each pause wins back 85 frames of the 301.
  for _ in 0..3 {
    call.pass(100)
    call.talk("lee", 100)
    expect call.run("ann", :voice(tone(1000))) fails :behind
  }

  expect call.speaker_after("lee", :done) is none
  call.pass(100)
  expect call.words_heard("ann") == call.words_heard("bob") and call.words_heard("ann").size == 600
  expect call.view("ann").standing is :live and call.speaker_seen_by("ann") == "ann"
  call.talk("ann", 20)
  call.pass(10)  // Lee trails by the grace period that followed his own last word.
  expect call.words_heard("lee").size == 20
  expect call.run("lee", :voice(tone(1000))) fails :not_your_turn
}

test "someone who's behind keeps their place in line, without holding it up" {
  var call = Call.begin(["bob"])
  _ = call.speaker_after("lee", :hand)
  call.talk("lee", 200)
  call.join("ann")
  call.run("ann", :hand)
  call.run("bob", :hand)
  expect call.speaker_after("lee", :done) == "bob"

  call.pass(300)
  call.run("bob", :done)
  expect call.speaker_after("bob", :hand) == "ann"
}

test "a live listener doesn't get the floor until they've heard the very last word" {
  var call = Call.begin(["ann"])
  _ = call.speaker_after("lee", :hand)
  call.run("ann", :hand)
  call.devices["ann"].is_playing = false
  call.talk("lee", 1)
  expect call.speaker_after("lee", :done) is none and call.view("ann").standing is :live

  call.devices["ann"].is_playing = true
  call.pass(2)
  expect call.speaker_seen_by("ann") == "ann"
}

test "a speaker who falls behind keeps their turn, but isn't heard until they catch up" {
  var call = Call.begin(["ann"])
  _ = call.speaker_after("ann", :hand)
  call.devices["ann"].is_playing = false
  call.pass(76)
  expect call.run("ann", :voice(tone(1000))) fails :behind

  call.devices["ann"].is_playing = true
  call.pass(60)
  call.talk("ann", 5)
  expect call.words_heard("lee").size == 5
}

test "after the end nobody speaks, and a latecomer still hears it all" {
  var call = Call.begin([])
  _ = call.speaker_after("lee", :hand)
  call.talk("lee", 100)
  call.pass(100)
  call.run("lee", :lead(:end))
  expect call.run("lee", :voice(tone(1000))) fails :not_open
  expect call.run("lee", :hand) fails :not_open

  call.join("ann")
  call.pass(120)
  expect call.words_heard("ann").size == 100 and call.view("ann").standing is :finished
}

// ## Calling on someone

test "a member who is called on gets the floor at once, or else when they've heard the last word" {
  var call = Call.begin(["ann", "bob"])
  call.run("lee", :lead(:call("lee")))
  expect call.speaker_seen_by("lee") == "lee"

  call.run("bob", :hand)
  call.devices["ann"].is_playing = false
  call.talk("lee", 10)
  expect call.speaker_after("lee", :lead(:call("ann"))) is none
  expect call.run(each("lee", "ann", "bob"), :voice(tone(1000))) fails :not_your_turn
  expect call.speaker_after("lee", :hand) is none

  call.devices["ann"].is_playing = true
  call.pass(10)
  expect call.speaker_seen_by("ann") is none
  call.pass(2)
  call.talk("ann", 5)
  call.pass(10)  // The others trail by the grace period that followed Lee's last word.
  expect call.words_heard("ann").size == 10 and call.words_heard("bob").size == 15
  expect call.speaker_after("ann", :done) == "lee" and call.speaker_after("lee", :done) == "bob"
}

// Ann has just joined, this far into Lee's talk. Her hand is up, and Bob's is up after hers.
fn Call.begin_with_ann_behind(by: Duration) -> Call {
  var call = Call.begin(["bob", "cal"])
  _ = call.speaker_after("lee", :hand)
  call.talk("lee", by / 20ms)
  call.join("ann")
  call.run("ann", :hand)
  call.run("bob", :hand)
  call
}

test "a latecomer who is called on has the next turn, once she has heard every word" {
  time_behind = each(3s, 10s, 30s)
  var call = Call.begin_with_ann_behind(time_behind)
  call.run("lee", :lead(:call("ann")))
  while call.speaker_seen_by("ann") is none {
    expect call.view("ann").has_hand_up
    call.pass(1)
  }

  expect call.speaker_seen_by("ann") == "ann" and not call.view("ann").has_hand_up
  expect call.words_heard("ann").size == time_behind / 20ms
  call.talk("ann", 5)
  call.pass(10)
  expect call.speaker_after("ann", :done) == "bob"
}

test "the leader can stop waiting for a latecomer, who keeps her place in line" {
  var call = Call.begin_with_ann_behind(3s)
  expect call.speaker_after("lee", :lead(:call("ann"))) is none
  (direction, speaker) = each((Direction.next, "bob"), (:call("cal"), "cal"))
  expect call.speaker_after("lee", :lead(direction)) == speaker

  call.run("lee", :lead(:call("cal")))
  call.run("bob", :hand)
  call.pass(300)
  expect call.speaker_after("cal", :done) == "ann" and call.speaker_after("ann", :done) == "bob"
}

test "a latecomer gives up a call in the ways that she'd give up a turn" {
  var call = Call.begin_with_ann_behind(3s)
  expect call.speaker_after("lee", :lead(:call("ann"))) is none
  expect call.speaker_after("cal", :done) is none
  match each("done", "away", "reconnect", "hang up") {
    "done" => call.run("ann", :done)
    "away" => call.run("ann", :away)
    "reconnect" => call.join("ann")
    else => call.state.leave(call.devices["ann"].session, call.now)
  }

  call.pass(1)
  expect call.speaker_seen_by("bob") == "bob" and not call.view("ann").has_hand_up
}

test "a called member whose device stops responding holds up the line for only ten seconds" {
  var call = Call.begin_with_ann_behind(each(1s, 30s))
  call.pass(20)  // The silence after Lee's last word is now recorded as it passes.
  call.run("lee", :lead(:call("ann")))
  call.devices["ann"].is_playing = false
  call.pass(250)
  call.run("lee", :lead(:call("ann")))
  call.pass(250)
  expect call.speaker_seen_by("bob") is none
  call.pass(1)
  expect call.speaker_seen_by("bob") == "bob" and call.view("ann").has_hand_up
}

test "the ground that a called member has gained doesn't lengthen those ten seconds" {
  var call = Call.begin_with_ann_behind(30s)
  call.run("ann", :speed(200))
  call.run("lee", :lead(:call("ann")))
  call.pass(1)

  // She hears two frames for each one that's recorded.
  for _ in 0..600 {
    _ = call.devices["ann"].buffer.pop_front()
    call.pass(1)
  }

  expect call.state.lag("ann") < 1000
  call.devices["ann"].is_playing = false
  call.pass(490)
  expect call.speaker_seen_by("bob") is none
  call.pass(20)
  expect call.speaker_seen_by("bob") == "bob"
}

test "a call that's still waiting ends with the gathering" {
  var call = Call.begin_with_ann_behind(3s)
  call.run("lee", :lead(:call("ann")))
  call.run("lee", :lead(:end))
  call.pass(300)
  expect call.view("ann").standing is :finished and call.state.turns == Floor.new()
}

// ## A speaker's own voice

// Lee has the floor, and he and Ann have heard all that they were sent.
fn Call.begin_with_lee_speaking() -> Call {
  var call = Call.begin(["ann"])
  expect call.speaker_after("lee", :hand) == "lee"
  call
}

// Runs frames of a voice that arrive at one instant, and returns why any of them were refused.
fn Call.burst(edit self, name: Str, frames: Int, amplitude: Int = 1000) -> List<Refusal> {
  command = Command.voice(tone(amplitude))
  var refusals = List<Refusal>()
  for _ in 0..frames {
    @run(name, command) catch reason { refusals.push(reason) }
  }

  refusals
}

// What became of Lee's 500 frames. Each is known by its loudness, which is 1000 more than its
// index.
data Hiccup {
  heard: List<Int> = [],    // by Ann
  refused: List<Int> = [],  // as `behind`
  arrived_behind: List<Int> = [],
  was_told_behind: Bool = false,
}

// Lee speaks 500 frames in real time. Two seconds in, his connection freezes both ways, and then
// delivers everything in order.
fn speak_through(freeze: Duration) -> Hiccup {
  var call = Call.begin_with_lee_speaking(), hiccup = Hiccup {}, on_the_way = List<Int>()
  for index in 0..500 {
    is_frozen = 2s <= 20ms * index < 2s + freeze
    call.devices["lee"].is_playing = not is_frozen
    on_the_way.push(index)
    if not is_frozen {
      for arrived in replace(edit on_the_way, []) {
        if call.view("lee").standing is :behind { hiccup.arrived_behind.push(arrived) }
        call.run("lee", :voice(tone(1000 + arrived))) catch :behind { hiccup.refused.push(arrived) }
      }
    }

    call.pass(1)
    expect call.speaker_seen_by("lee") == "lee"
    if call.view("lee").standing is :behind { hiccup.was_told_behind = true }
  }

  call.pass(200)
  hiccup.heard = call.devices["ann"].played.filter_map(
    each => Int(try (try each.frame.voice).samples.value.le16(0)) - 1000
  )
  hiccup
}

test "a speaker's words all arrive after a short freeze" {
  hiccup = speak_through(each(800ms, 1s, 1.2s, 1.5s))
  expect hiccup.heard.size == 500 and hiccup.heard == List.filled_by(500, index => index)
  expect hiccup.refused.is_empty() and not hiccup.was_told_behind
}

test "after a long freeze a speaker keeps their turn, and loses what arrives while they're behind" {
  hiccup = speak_through(each(1.52s, 3s))
  expect hiccup.was_told_behind and hiccup.refused == hiccup.arrived_behind

  // He's live again once he has played the second of silence that he was sent.
  last_refused = hiccup.refused.last() else panic("nothing was refused")
  expect hiccup.refused == List.filled_by(last_refused - 99, index => 100 + index)
  expect last_refused <= 100 + 150 + 50
  expect hiccup.heard
    == List.filled_by(500, index => index).filter(index => not hiccup.refused.has(index))
}

test "a burst is recorded as far as the voice's pace allows, and leaves its speaker live" {
  (frames, recorded) = each((95, 95), (130, 100))
  var call = Call.begin_with_lee_speaking()
  expect call.burst("lee", frames) == List.filled(frames - recorded, Refusal.too_fast)
  expect call.view("lee").standing is :live

  call.pass(100)
  expect call.words_heard("ann").size == recorded
}

test "a burst enters with a second and a half of silence left to hear, and not with more" {
  var call = Call.begin(["ann"])
  _ = call.speaker_after("ann", :hand)
  call.devices["ann"].is_playing = false
  (silence, recorded) = each((75, 20), (76, 0))
  call.pass(silence)
  expect call.burst("ann", 20) == List.filled(20 - recorded, Refusal.behind)

  call.pass(20)
  expect call.words_heard("lee").size == recorded
}

test "a speaker's own voice is no part of the ten seconds that cost them their turn" {
  var call = Call.begin_with_lee_speaking()
  call.devices["lee"].is_playing = false
  call.pass(1)
  call.talk("lee", each(50, 600))
  call.pass(499)
  expect call.speaker_seen_by("ann") == "lee"
  call.pass(1)
  expect call.speaker_seen_by("ann") is none
}

test "a member's own voice, loud or quiet, is in neither figure of their estimate" {
  var call = Call.begin_with_lee_speaking()
  call.devices["lee"].is_playing = false
  call.run("lee", :lead(:pray))
  call.pass(55)
  call.run("lee", :lead(:amen))
  call.talk("lee", 20, amplitude: each(1000, 5))
  call.run("lee", :lead(:pray))
  call.pass(45)
  call.run("lee", :lead(:end))
  expect call.state.catch_up("lee") == Estimate { behind_by: 2s, time_needed: 2s, speed: 100 }
}

test "a member's own last words don't keep them from another turn" {
  var call = Call.begin_with_lee_speaking()
  call.devices["lee"].is_playing = false
  call.pass(1)
  call.talk("lee", 10)
  call.run("lee", :done)
  expect call.speaker_after("lee", :hand) == "lee"
}

// ## Prayer

fn Call.marked_silence_heard(self, name: Str) -> Duration {
  20ms * @devices[name].played.count(each => each.frame.is_marked and not each.frame.holds_speech())
}

test "a latecomer hears a marked silence whole, with or without an open microphone" {
  var call = Call.begin([])
  _ = call.speaker_after("lee", :hand)
  call.pass(500)
  call.run("lee", :lead(:pray))
  is_microphone_open = each(false, true)
  if is_microphone_open { call.talk("lee", 500, amplitude: 5) } else { call.pass(500) }
  call.run("lee", :lead(:amen))
  call.pass(500)

  call.join("ann")
  call.pass(499)
  expect call.view("ann").standing is :behind
  call.pass(40)
  expect call.view("ann").standing is :live

  // The microphone's first frame arrives at the very moment of the mark, and is marked too.
  expect call.marked_silence_heard("ann") == if is_microphone_open { 10.02s } else { 10s }
}

test "a burst of voice doesn't eat into the marked silence after it" {
  var call = Call.begin([])
  _ = call.speaker_after("lee", :hand)
  if each(false, true) { call.run("lee", :lead(:pray)) }
  for _ in 0..50 { call.run("lee", :voice(tone(1000))) }
  call.run("lee", :lead(:pray))

  frames = each(0, 5, 100)
  call.pass(frames)
  call.now += 1ms
  call.run("lee", :lead(each(:amen, :end)))

  call.join("ann")
  call.pass(200)
  expect call.marked_silence_heard("ann") == 20ms * (frames + 1)
}

test "a mark is the leader's alone to lift, and outlasts their connection" {
  var call = Call.begin(["ann"])
  expect call.run("ann", :lead(:pray)) fails :not_leader
  call.run("lee", :lead(:pray))
  call.state.leave(call.devices["lee"].session, call.now)
  expect call.run("ann", :lead(:amen)) fails :not_leader
  expect call.view("ann").is_praying
}

// ## Stepping away

test "a member who steps away gives up the floor, and comes back to the next word" {
  var call = Call.begin(["ann", "bob"])
  _ = call.speaker_after("ann", :hand)
  call.run("lee", :hand)
  expect call.speaker_after("ann", :away) == "lee"

  call.talk("lee", 200)
  expect call.words_heard("ann").is_empty() and call.view("ann").standing is :away
  call.run("ann", :back)
  expect call.view("ann").standing is :behind
  call.pass(220)
  expect call.words_heard("ann") == call.words_heard("bob") and call.view("ann").standing is :live
}

test "a member who's away is sent nothing, even at the present, and misses no pause" {
  var call = Call.begin_with_lee_speaking()
  call.run("ann", :away)
  call.talk("lee", 10)
  call.pass(50)
  expect call.devices["ann"].buffer.is_empty() and call.devices["ann"].played.size == 1

  // She's back within a second and a half, so she's still live.
  call.run("ann", :back)
  call.pass(60)
  expect call.devices["ann"].played.map(each => Int(each.number)) == List.filled_by(61, at => at)
}

test "a member who is told that they're live is allowed the second and a half at once" {
  var call = Call.begin_with_lee_speaking()
  call.pass(20)
  call.run("ann", :away)
  call.pass(100)
  call.talk("lee", 10)

  // With the pause trimmed, she has just 0.3 s to hear. Her confirmations are slow to arrive.
  call.run("ann", :back)
  call.devices["ann"].is_playing = false
  expect call.state.deliver(call.devices["ann"].session, call.now)?.view.standing is some(:live)
  call.talk("lee", 60)
  expect call.view("ann").standing is :live
  call.talk("lee", 1)
  expect call.view("ann").standing is :behind
}

// ## Anything at all

type Person = lee | ann | bob
type Frames = Int where 0 <= it <= 90

type Act =
  | away
  | back
  | hand
  | done
  | reconnect
  | stall
  | resume
  | talk(Frames)
  | take_floor(Frames)
  | be_called
  | answer_call(Frames)

type Step = pass(Frames) | pray | amen | act(Person, Act)

// Talks for as long as the relay allows, and adds each word to what the others have to hear.
fn Call.try_to_talk(edit self, name: Str, frames: Int, edit owed: Map<Text, List<Size>>) {
  command = Command.voice(tone(1000))
  for _ in 0..frames {
    number = @state.recorded.size()
    @run(name, command) catch _ { return }
    expect @words_heard(name) == owed[name]
    for other in owed.keys() {
      if other != name { owed[other].push(number) }
    }

    @pass(1)
  }
}

// Lee sends `next`, and tries again at each tick for as long as it's too soon.
fn Call.move_on(edit self) {
  loop {
    @run("lee", :lead(:next)) catch :too_soon {
      @pass(1)
      continue
    }

    return
  }
}

// Lee calls on a member, which works unless they're away, and moves nobody else in line.
fn Call.try_to_call(edit self, name: Str) -> Bool {
  earlier = copy @state.turns
  is_away = @view(name).standing is :away
  @run("lee", :lead(:call(name))) catch :not_here {
    expect is_away and @state.turns == earlier
    return false
  }

  speaker = @speaker_seen_by(name)
  expect not is_away and (speaker is none or speaker == name)
  expect @state.turns.hands == earlier.hands.filter(hand => hand != speaker)
  true
}

// A member who is called on afresh listens until the floor is taken, and it has to be theirs. The
// prayer is ended first, since it could keep them behind for good.
fn Call.answer_call(edit self, name: Str) {
  @move_on()
  @run("lee", :lead(:amen))
  if not @try_to_call(name) { return }
  @devices[name].is_playing = true
  for _ in 0..@state.recorded.size() + 50 {
    if @speaker_seen_by(name) is none { @pass(1) }
  }

  expect @speaker_seen_by(name) == name and @view(name).standing is :live
}

test "everyone hears every word once and in order, and before they speak" (steps: List<Step>) {
  var call = Call.begin(["ann", "bob"])
  var owed = Map.of(call.devices.keys(), name => (name, List<Size>()))
  for step in steps {
    match step {
      :pass(frames) => call.pass(frames)
      :pray => call.run("lee", :lead(:pray))
      :amen => call.run("lee", :lead(:amen))
      :act(person, act) => match act {
        :away => call.run(person.name, :away)
        :back => call.run(person.name, :back)
        :hand => call.run(person.name, :hand)
        :done => call.run(person.name, :done)
        :reconnect => call.join(person.name)
        :stall => call.devices[person.name].is_playing = false
        :resume => call.devices[person.name].is_playing = true
        :talk(frames) => call.try_to_talk(person.name, frames, edit owed)
        :take_floor(frames) => {
          call.move_on()
          _ = call.speaker_after(person.name, :hand)
          call.try_to_talk(person.name, frames, edit owed)
        }
        :be_called => _ = call.try_to_call(person.name)
        :answer_call(frames) => {
          call.answer_call(person.name)
          call.try_to_talk(person.name, frames, edit owed)
        }
      }
    }
  }

  call.run("lee", :lead(:end))
  for name in owed.keys() { call.join(name) }
  call.pass(call.state.recorded.size() + 1)
  for name, words in owed {
    expect call.words_heard(name) == words and call.view(name).standing is :finished
  }
}

// ## When `next` is too soon

// `freeze` stops the device of whoever has the turn or the call, until they lose it.
type Move = pass(Frames) | freeze | next | call(Person) | own(Person, OwnMove)
type OwnMove = hand | done | away | back | reconnect | hang_up | stall | resume

// Does something other than `next` or `call`, and notes the time if that ends a turn or a call.
fn Call.watch(edit self, edit stopped_at: MonotonicTime, act: fn(edit Call) fails Refusal) {
  earlier = copy @state.turns.holder.member()
  act(edit self)
  if earlier is not none and @state.turns.holder.member() != earlier { stopped_at = @now }
}

fn Call.make_move(edit self, name: Str, move: OwnMove) {
  match move {
    :hand => @run(name, :hand)
    :done => @run(name, :done)
    :away => @run(name, :away)
    :back => @run(name, :back)
    :reconnect => @join(name)
    :hang_up => @state.leave(@devices[name].session, @now)
    :stall | :resume => @devices[name].is_playing = move is :resume
  }
}

test "however a turn or a call ends by itself, next does nothing for just a second" (
  moves: List<Move>,
) {
  set_time_limit(120s)
  var call = Call.begin_with_ann_behind(1s), stopped_at = call.now - 1h
  for move in moves {
    match move {
      :pass(frames) => for _ in 0..frames {
        call.watch(edit stopped_at, watched => watched.pass(1))
      }
      :freeze => if copy call.state.turns.holder.member() is some(name) {
        call.devices[name].is_playing = false
        while call.state.turns.holder.member() == name {
          call.watch(edit stopped_at, watched => watched.pass(1))
        }

        call.devices[name].is_playing = true
      }
      :own(person, own) =>
        call.watch(edit stopped_at, watched => watched.make_move(person.name, own))
      :call(person) => call.run("lee", :lead(:call(person.name))) catch :not_here {}
      :next => {
        earlier = copy call.state.turns
        var refusal = ""
        call.run("lee", :lead(:next)) catch reason { refusal = reason.name }
        if call.now - stopped_at < 1s {
          expect refusal == "too_soon" and call.state.turns == earlier
        } else {
          expect refusal == "" and call.state.turns.holder is :nobody
        }
      }
    }
  }
}

// ## How far behind, counted one frame at a time

// The frames from `start` on that aren't this member's own voice.
fn Call.frames_of_others(self, name: Str, start: Size) -> List<Size> {
  List
    .filled_by(@state.recorded.size() - start, index => Size(start + index))
    .filter(number => @state.recorded.frame(number).voice?.speaker != name)
}

fn Call.check_standing(self, name: Str) {
  listener = @state.members.at(name).place
  behind_by = 20ms * @frames_of_others(name, listener.position()).size
  is_behind = behind_by > if listener.has_caught_up { 1.5s } else { 300ms }
  expect (@view(name).standing is :behind) == is_behind
  guess = @state.catch_up(name) else return
  expect guess.behind_by == behind_by
  if @view(name).phase is not :ended { return }

  unsent = @frames_of_others(name, listener.next)
    .filter(number => @state.recorded.fate(number) is not :trimmed)
  chosen = @state.members.at(name).chosen_speed
  speeds = listener.unconfirmed.map(sent => Int(sent.speed))
    + unsent.map(number => if @state.recorded.frame(number).is_marked { 100 } else { Int(chosen) })

  // Only a frame that's faster than 100 can be rounded, and by less than a microsecond.
  time_left = 1us * speeds.sum(speed => 20_000 * 100 / speed)
  rounding = 1us * speeds.count(speed => speed > 100)
  expect guess.time_needed is some(needed) and (needed - time_left).abs() <= rounding
}

type Gap = Int where 0 <= it <= 40

// Some time passes, and then a burst of the speaker's voice arrives.
data Phrase {
  speed: Speed,
  is_playing: Bool,
  is_praying: Bool,
  gap: Gap,
  frames: Frames,
  is_loud: Bool,
}

test "how far behind a member is leaves out their own voice, and nothing else" (
  turns: List<(Person, List<Phrase>)>,
) {
  var call = Call.begin(["ann", "bob"])
  for (person, phrases) in turns {
    call.move_on()
    call.run(person.name, :hand)
    for phrase in phrases {
      call.devices[person.name].is_playing = phrase.is_playing
      call.run("lee", :lead(if phrase.is_praying { :pray } else { :amen }))
      call.run(person.name, :speed(phrase.speed))
      call.pass(phrase.gap)
      was_behind = call.view(person.name).standing is :behind
      refusals = call.burst(person.name, phrase.frames, if phrase.is_loud { 1000 } else { 5 })
      expect was_behind or not refusals.has(:behind)
      for name in call.devices.keys() { call.check_standing(name) }
    }
  }

  // Reconnecting makes their own frames unsent again, along with the rest.
  call.run("lee", :lead(:end))
  for name in call.devices.keys() {
    call.check_standing(name)
    call.join(name)
    call.check_standing(name)
    call.run(name, :speed(170))
    call.check_standing(name)
  }
}

// ## The longest gathering

test "a gathering ends by itself after four hours, and a latecomer can still finish it" {
  set_time_limit(120s)
  var call = Call.begin([])
  _ = call.speaker_after("lee", :hand)
  call.talk("lee", 10)
  call.now += 5h
  call.join("ann")
  call.pass(30)

  expect call.state.recorded.size() == 720_000 and call.view("ann").phase is :ended
  expect call.words_heard("ann").size == 10 and call.view("ann").standing is :finished
}

// ## What one member can cost the others

// Every connection waits while the state is changed, so this has to be quick however long the
// gathering is. A test counts its processor time in steps, so the machine's speed doesn't matter.
fn Call.expect_cheap_reconnecting(self, name: Str) {
  tasks.isolated(limits: tasks.Limits { cpu: :total(2s) }, () => {
    var call = copy self
    for _ in 0..5000 {
      call.join(name)
      call.run(name, :hand)
      call.state.tick(call.now)
      _ = call.state.deliver(call.devices[name].session, call.now)
    }
  })
}

test "reconnecting over and over before a long pause doesn't hold up the gathering" {
  set_time_limit(120s)
  var call = Call.begin([])
  call.now += 1h
  call.pass(1)
  call.expect_cheap_reconnecting("ann")
}

type Run = nothing | speech | open_microphone | silence | prayer | bursts_of_hum

// Fills the gathering with several minutes of one kind of sound, in this member's turn.
fn Call.fill(edit self, name: Str, run: Run) {
  frames = 10_000
  @run("lee", :lead(:next))
  @run("lee", :lead(if run is :prayer { :pray } else { :amen }))
  expect @speaker_after(name, :hand) == name
  match run {
    :nothing => {}
    :speech => @talk(name, frames)
    :open_microphone => @talk(name, frames, amplitude: 5)
    :silence | :prayer => @pass(frames)
    :bursts_of_hum => for _ in 0..frames / 20 {
      @talk(name, 5, amplitude: 5)
      @pass(15)
    }
  }
}

test "nothing that a member or anyone else has said makes reconnecting costly" {
  set_time_limit(120s)

  // Ann never confirms the first frame, so each connection of hers starts from there.
  var call = Call.begin(["ann"])
  call.devices["ann"].is_playing = false
  call.fill("ann", each(:nothing, :speech, :open_microphone))
  call.fill("lee", each(Run.all))
  call.expect_cheap_reconnecting("ann")
}
