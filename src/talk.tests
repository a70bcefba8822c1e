// These tests exchange the protocol's lines with no network in between, so they can tell to the
// frame when each line comes.
import codec
import ./helpers { Frames, tone }
import ./sound { Speed }

with Shared = gathering.share(Gathering.new("lee", 100))

// A frame as its client got it.
data Arrival {
  number: Int,
  is_word: Bool,
  is_marked: Bool,
  speed: Int,
  at: MonotonicTime,
  played_at: MonotonicTime,  // when the client has finished with it
}

// A frame of someone's speech.
data Word { speaker: Text, samples: Text, is_marked: Bool }

// One connection. It plays each frame at the speed that it's told, unless it's hasty and confirms
// them as they arrive.
type TimedClient {
  session: Session,
  owed: List<Word>,  // all that the others have said
  feed: Feed = Feed.new(),
  is_hasty: Bool = false,
  slows_down: Bool = false,   // whether it plays a frame at 100 if no later one is waiting
  round_trip: Duration = 0s,  // how much later the relay learns that a frame has been played
  confirm_interval: Duration = 0s,
  confirmed_at: MonotonicTime = MonotonicTime.distant_past(),
  asked_speed: Int = 100,
  told_speed: Int = 100,
  standing: Text = "",
  floor: Text = "",
  notices: List<Text> = [],  // every line but the frames
  frames: List<Arrival> = [],
  played_count: Size = 0,
  word_count: Size = 0,
}

// Whatever else a test looks at, this checks each frame's words and speed against the rules.
fn TimedClient.receive(edit self, text: Str) {
  lines = text.lines()
  for index, line in lines {
    if not line.starts_with("frame ") { @notices.push(line) }
    match line.words().list() {
      ["you", standing] => @standing = standing
      ["floor", ..] => @floor = line.trim_prefix("floor ")
      ["play", percent] => {
        expect number_in(percent) != @told_speed and lines[index + 1].starts_with("frame ")
        @told_speed = number_in(percent)
      }
      ["frame", number, "speech", _, samples] => {
        word = @owed[@word_count]
        expect samples == word.samples
        @word_count += 1
        @queue(number_in(number), is_word: true, is_marked: word.is_marked)
      }
      ["frame", number, kind, ..] => @queue(number_in(number), false, is_marked: kind == "prayer")
      else => {}
    }
  }
}

fn number_in(word: Str) -> Int { word.to_int() else panic("a number was expected") }

fn TimedClient.queue(edit self, number: Int, is_word: Bool, is_marked: Bool) {
  expect @told_speed == if @standing == "behind" and not is_marked { @asked_speed } else { 100 }
  expect @frames.size - @played_count < 50

  at = Clock.monotonic()
  if @slows_down and edit @frames.last() is some(last) and last.played_at - 20ms >= at {
    last.played_at -= 20ms - 20ms * 100 / last.speed  // It hasn't begun, and needn't be slowed now.
  }

  start = max(at, @frames.last()?.played_at else at)
  length = if @slows_down { 20ms } else { 20ms * 100 / @told_speed }
  played_at = if @is_hasty { at } else { start + length }
  @frames.push(Arrival { number, is_word, is_marked, speed: @told_speed, at, played_at })
}

fn TimedClient.confirm(edit self) {
  if Clock.monotonic() - @confirmed_at < @confirm_interval { return }
  @confirmed_at = Clock.monotonic()
  while @frames.get(@played_count) is some(frame)
      and Clock.monotonic() - frame.played_at >= @round_trip {
    run(@session, :heard(Size(frame.number)))
    @played_count += 1
  }
}

fn TimedClient.plays(self) -> List<Text> { @notices.filter(line => line.starts_with("play ")) }

fn TimedClient.estimates(self) -> List<Text> {
  @notices.filter(line => line.starts_with("catch_up "))
}

type Room {
  clients: Map<Text, TimedClient> = Map(),
  words: List<Word> = [],
  is_praying: Bool = false,
}

// Ann joins and steps away. Then Lee begins, and takes the floor.
fn Room.begin() -> Room {
  var room = Room {}
  room.join("lee")
  room.join("ann")
  room.send("ann", "away")
  room.send("lee", "begin")
  room.send("lee", "hand")
  tick()
  room
}

// A member who has been here before keeps the frames that they've played, and drops the rest.
fn Room.join(edit self, name: Str) {
  var client = TimedClient {
    session: shared_state.change(Shared, (state, _) => state.join(name, Clock.monotonic())),
    owed: @words.filter(word => word.speaker != name),
  }

  if @clients.get(name) is some(earlier) {
    client.is_hasty = earlier.is_hasty
    client.frames = copy earlier.frames[..earlier.played_count]
    client.played_count = earlier.played_count
    client.word_count = client.frames.count(frame => frame.is_word)
  }

  @clients[name] = client
  @deliver(name)
}

fn Room.deliver(edit self, name: Str) {
  edit client = @clients[name]
  client.confirm()
  lines = next_lines(edit client.feed, client.session) else panic("the session is current")
  client.receive(lines)
  client.confirm()
}

fn Room.send(edit self, name: Str, line: Str) {
  command = protocol.parse_command(line) else panic("the line is a command")
  run(@clients[name].session, command)
  if command is :speed(percent) { @clients[name].asked_speed = percent }
  if command is :lead(:pray | :amen) { @is_praying = command is :lead(:pray) }
}

fn Room.pass(edit self, time: Duration) {
  for _ in 0..time / 20ms {
    _ = tasks.sleep(20ms)
    @tick()
  }
}

fn Room.tick(edit self) {
  tick()
  for name in @clients.keys() { @deliver(name) }
}

// A member speaks with no pause, and each frame has a loudness of its own.
fn Room.talk(edit self, time: Duration, speaker: Str = "lee") {
  for _ in 0..time / 20ms {
    samples = codec.base64(tone(1000 + @words.size))
    word = Word { speaker, samples, is_marked: @is_praying }
    for name in @clients.keys() {
      if name != speaker { @clients[name].owed.push(word) }
    }

    @words.push(word)
    @send(speaker, "voice {samples}")
    @pass(20ms)
  }
}

// Returns how long it takes for a member to be told `you STANDING`.
fn Room.time_until(edit self, name: Str, standing: Str, is_lee_talking: Bool = false) -> Duration {
  start = Clock.monotonic()
  while @clients[name].standing != standing {
    if is_lee_talking { @talk(20ms) } else { @pass(20ms) }
  }

  Clock.monotonic() - start
}

// ## Speeds

test "a talk takes half as long at 200, and as long as ever for someone who doesn't ask" {
  var room = Room.begin()
  room.send("ann", "speed 200")
  room.talk(20s)
  room.send("lee", "end")
  room.send("ann", "back")
  room.deliver("ann")
  room.join("bob")
  expect room.clients["ann"].estimates() == ["catch_up 20 10"]
  expect room.clients["bob"].estimates() == ["catch_up 20 20"]

  expect room.time_until("ann", "finished") == 10s
  expect room.clients["ann"].word_count == 1000 and room.clients["ann"].plays() == ["play 200"]
  expect room.time_until("bob", "finished") == 10s
  expect room.clients["bob"].word_count == 1000 and room.clients["bob"].plays().is_empty()
}

// Lee speaks for 4 s, prays aloud for 2 s and silently for 4 s, speaks for 4 s, and ends.
fn Room.after_a_prayer() -> Room {
  var room = Room.begin()
  room.send("ann", "speed 200")
  room.talk(4s)
  room.send("lee", "pray")
  room.talk(2s)
  room.pass(4s)
  room.send("lee", "amen")
  room.talk(4s)
  room.send("lee", "end")
  room
}

test "a prayer goes at 100, whether it's spoken or silent" {
  var room = Room.after_a_prayer()
  room.send("ann", "back")
  room.deliver("ann")

  // A prayer's silence runs from the moment that its last word arrives, so there's one frame more.
  expect room.clients["ann"].estimates() == ["catch_up 15 11"]
  expect room.time_until("ann", "finished") == 10.02s

  ann = room.clients["ann"]
  expect ann.plays() == ["play 200", "play 100", "play 200"]
  prayer = ann.frames.filter(frame => frame.speed == 100)
  expect prayer.size == 301 and prayer[0].is_word and prayer.all(frame => frame.is_marked)
}

test "confirming early, reconnecting and changing speed don't hurry a prayer" {
  var room = Room.after_a_prayer()
  room.clients["ann"].is_hasty = true
  while room.clients["ann"].standing != "finished" {
    room.join("ann")
    room.send("ann", "speed 100")
    room.send("ann", "speed 200")
    room.pass(100ms)
  }

  prayer = room.clients["ann"].frames.filter(frame => frame.is_marked)
  expect prayer[prayer.size - 1].at - prayer[0].at >= 4.98s
}

test "the same frames are trimmed at any speed" {
  var room = Room.begin()
  room.send("ann", "speed 200")
  room.talk(2s)
  room.pass(5s)
  room.talk(2s)
  room.send("lee", "end")
  room.send("ann", "back")
  room.join("bob")
  _ = room.time_until("bob", "finished")

  frames = room.clients["ann"].frames
  expect frames.map(frame => frame.number) == room.clients["bob"].frames.map(frame => frame.number)
  expect frames.size == 215 and frames.all(frame => frame.speed == 200)
}

test "a refused speed changes nothing, and 100 is a speed like any other" {
  var room = Room.begin()
  room.talk(10s)
  room.send("ann", "speed 150")
  room.send("ann", "back")
  for percent in [99, 201, 0] {
    expect room.send("ann", "speed {percent}") fails :bad_speed
    room.talk(100ms)
  }

  expect room.clients["ann"].plays() == ["play 150"]
  room.send("ann", "speed 100")
  room.talk(20ms)
  expect room.clients["ann"].plays() == ["play 150", "play 100"]
}

// ## Changing speed

test "a latecomer catches up with an unbroken talk, and hears its last word before her turn" {
  var room = Room.begin()
  room.talk(10s)
  room.send("ann", "back")
  room.send("ann", "hand")
  room.deliver("ann")
  room.send("ann", "speed 150")
  room.deliver("ann")
  expect room.clients["ann"].estimates() == ["catch_up 10 unknown", "catch_up 10 21"]
  expect 20s <= room.time_until("ann", "live", is_lee_talking: true) <= 21s

  room.talk(5s)
  expect room.clients["ann"].plays() == ["play 150", "play 100"]
  room.send("lee", "done")
  last_word = room.clients["ann"].frames.last_where(frame => frame.is_word)?.played_at
    else panic("she has been sent words")
  expect room.clients["ann"].word_count == room.words.size and last_word > Clock.monotonic()
  while Clock.monotonic() < last_word {
    expect not room.clients["ann"].notices.has("floor taken ann")
    room.pass(20ms)
  }

  room.pass(20ms)
  expect room.clients["ann"].notices.has("floor taken ann")
}

// Sends a line of Ann's, and returns the first word of each notice that she gets in the next 100
// ms.
fn Room.notices_after(edit self, line: Str) -> List<Text> {
  earlier = @clients["ann"].notices.size
  @send("ann", line)
  @talk(100ms)
  @clients["ann"].notices[earlier..].map(notice => copy notice.cut(' ').0)
}

test "a speed lasts as long as its connection, and only a change is answered" {
  var room = Room.begin()
  room.talk(1m)
  room.send("ann", "speed 150")
  expect room.notices_after("back") == ["you", "catch_up", "play"]
  expect room.notices_after("speed 120") == ["catch_up", "play"]
  expect room.notices_after("speed 120").is_empty()
  expect room.notices_after("away") == ["you"]
  expect room.notices_after("back") == ["you", "catch_up"]
  expect room.clients["ann"].plays() == ["play 150", "play 120"]

  room.join("ann")
  room.talk(3s)
  expect room.clients["ann"].plays().is_empty()
  expect room.notices_after("speed 120") == ["catch_up", "play"]
}

test "a speed that's chosen while live waits until its listener is behind" {
  var room = Room.begin()
  room.send("ann", "back")
  room.talk(1s)
  expect room.notices_after("speed 200").is_empty()
  room.pass(2s)
  room.talk(1s)
  expect room.clients["ann"].frames.count(frame => not frame.is_word) == 100
  expect room.clients["ann"].plays().is_empty() and room.clients["ann"].estimates().is_empty()

  room.send("ann", "away")
  room.talk(10s)
  expect room.notices_after("back") == ["you", "catch_up", "play"]
  expect room.clients["ann"].plays() == ["play 200"]
}

// Ann comes back five seconds into a talk of Lee's, from a distance.
fn Room.with_distant_ann(round_trip: Duration, speed: Speed) -> Room {
  var room = Room.begin()
  room.clients["ann"].round_trip = round_trip
  room.clients["ann"].slows_down = true
  room.talk(5s)
  room.send("ann", "speed {speed}")
  room.send("ann", "back")
  room
}

fn TimedClient.count_gaps(self) -> Int {
  var count = 0
  for at in 1..@frames.size {
    if @frames[at].at > @frames[at - 1].played_at { count += 1 }
  }

  count
}

test "a distant member stays hurried until the speaker pauses, but hears no gaps" {
  var room = Room.with_distant_ann(300ms, 200)
  room.talk(30s)
  ann = room.clients["ann"]
  expect ann.standing == "behind" and ann.plays() == ["play 200"]
  expect ann.estimates()[2..] == List.filled(4, "catch_up 1 1")
  expect ann.count_gaps() == 0

  expect room.time_until("ann", "live") <= 1s
  room.talk(5s)
  expect room.clients["ann"].standing == "live"
  expect room.clients["ann"].plays() == ["play 200", "play 100"]
}

// ## Whose turn is next

// Lee, Ann, Bob and Cy join before Lee begins. These raise their hands in order, so the first of
// them has the floor.
fn Room.begin_with_hands(names: [Str]) -> Room {
  var room = Room {}
  for name in ["lee", "ann", "bob", "cy"] { room.join(name) }
  room.send("lee", "begin")
  for name in names { room.send(name, "hand") }
  room.pass(2s)
  room.expect_floor(["free", "taken {names[0]}"])
  room
}

// Expects that everyone has been told just this of the floor since the last time.
fn Room.expect_floor(edit self, floors: [Text]) {
  for name in @clients.keys() {
    edit notices = @clients[name].notices
    expect notices.filter_map(line => copy try line.strip_prefix("floor ")) == floors
    notices.retain(line => not line.starts_with("floor "))
  }
}

fn TimedClient.has_hand_up(self) -> Bool {
  @notices.last_where(line => line.starts_with("hand ")) == "hand up"
}

fn TimedClient.has_confirmed_every_word(self) -> Bool {
  @frames[..@played_count].count(frame => frame.is_word) == @owed.size
}

test "the floor waits for a live member at the front of the line to confirm the last word" {
  var room = Room.begin_with_hands(["ann", "bob", "cy"])
  (round_trip, before_done) = each((500ms, 0s), (200ms, 100ms), (1s, 500ms))
  room.clients["bob"].round_trip = round_trip
  room.talk(1s, "ann")
  room.pass(before_done)
  room.send("ann", "done")
  while not room.clients["bob"].has_confirmed_every_word() { room.pass(20ms) }
  expect room.clients["cy"].has_confirmed_every_word()
  room.expect_floor(["free"])

  room.pass(20ms)
  room.expect_floor(["taken bob"])
  expect room.clients["cy"].has_hand_up()
  room.send("bob", "done")
  room.pass(20ms)
  room.expect_floor(["taken cy"])
}

test "a distant leader who raises his hand and cuts the speaker short has the next turn" {
  var room = Room.begin_with_hands(["ann", "bob"])
  room.clients["lee"].round_trip = 200ms
  room.talk(1s, "ann")
  room.send("lee", "hand")
  room.send("lee", "next")
  room.pass(1s)
  room.expect_floor(["free", "taken lee"])
}

test "a member who stops confirming is waited for until he's behind, and keeps his place" {
  var room = Room.begin_with_hands(["ann", "bob", "cy"])
  room.talk(800ms, "ann")
  room.clients["bob"].round_trip = forever
  room.talk(200ms, "ann")
  room.send("ann", "done")
  room.pass(1.2s)
  if each(false, true) { room.send("lee", "next") }
  room.pass(40ms)
  room.expect_floor(["free"])

  expect room.time_until("bob", "behind") <= 2s - 1.24s
  room.expect_floor(["taken cy"])
  expect room.clients["bob"].has_hand_up()
}

test "a latecomer at the front of the line isn't waited for" {
  var room = Room.begin_with_hands(["ann"])
  room.send("bob", "away")
  room.talk(20s, "ann")
  room.send("bob", "back")
  for name in ["bob", "cy"] { room.send(name, "hand") }
  room.clients["cy"].round_trip = 100ms
  room.talk(1s, "ann")
  room.send("ann", "done")
  while not room.clients["cy"].has_confirmed_every_word() { room.pass(20ms) }
  room.pass(20ms)
  room.expect_floor(["free", "taken cy"])
  expect room.clients["bob"].has_hand_up()
}

test "a call doesn't wait for the member at the front of the line" {
  var room = Room.begin_with_hands(["ann", "bob", "cy"])
  room.clients["bob"].round_trip = 500ms
  room.talk(1s, "ann")
  room.send("ann", "done")
  room.pass(100ms)
  room.expect_floor(["free"])
  room.send("lee", "call cy")
  room.pass(1s)
  room.expect_floor(["taken cy"])
  expect room.clients["bob"].has_hand_up()
}

type Member = lee | ann | bob | cy
type Millis = Int where 0 <= it <= 2000

// A member gets a new round trip and raises their hand. Then any speaker talks, and finishes.
data Round { member: Member, round_trip: Millis, words: Frames, before_done: Frames, after: Frames }

type Rounds = List<Round> where it.size <= 12

// The turns as the members know them.
type Line { speaker: Text?, waiting: List<Text>, last_word_at: MonotonicTime }

// Lets time pass, and checks each change of speaker against what the members have been told.
fn Line.watch(edit self, edit room: Room, frames: Int) {
  for _ in 0..frames {
    was_live = @waiting.filter(name => room.clients[name].standing == "live")
    _ = tasks.sleep(20ms)
    for name in room.clients.keys() { room.clients[name].confirm() }
    room.tick()
    first_live = was_live.first_where(name => room.clients[name].standing == "live")

    earlier = replace(edit @speaker, copy room.clients["lee"].floor.strip_prefix("taken "))
    if @speaker is some(speaker) and earlier != speaker {
      at = @waiting.find(speaker) else panic("the speaker was in line")
      expect room.clients[speaker].has_confirmed_every_word()
      expect not @waiting[..at].any(ahead => first_live == ahead)
      _ = @waiting.remove(at)
    }

    if @speaker is none and first_live is not none {
      expect Clock.monotonic() - @last_word_at <= 2s
    }
  }
}

test "at any distance, a live member keeps their place, and isn't waited for long" (
  rounds: Rounds,
) {
  set_time_limit(120s)
  var room = Room.begin_with_hands(["ann", "bob", "cy"])
  var line = Line { speaker: "ann", waiting: ["bob", "cy"], last_word_at: Clock.monotonic() }
  for round in rounds {
    name = round.member.name
    room.clients[name].round_trip = 1ms * round.round_trip
    room.send(name, "hand")
    if line.speaker != name and not line.waiting.has(name) {
      line.waiting.insert(if name == "lee" { 0 } else { line.waiting.size }, name)
    }

    if line.speaker is some(speaker) and room.clients[speaker].standing == "live" {
      room.talk(20ms * round.words, speaker)
      line.last_word_at = Clock.monotonic()
    }

    line.watch(edit room, round.before_done)
    if line.speaker.take() is some(speaker) { room.send(speaker, "done") }
    line.watch(edit room, round.after)
  }
}

// ## A `next` that comes too soon

// Sends a line, and returns the relay's reply, which is empty unless it's refused.
fn Room.reply_to(edit self, name: Str, line: Str) -> Text {
  @send(name, line) catch reason { return protocol.refusal_line(reason) }
  ""
}

fn Room.hang_up(edit self, name: Str) {
  client = @clients.swap_remove(name) else panic("they're connected")
  leave(client.session)
}

test "a next that comes just after the speaker has stopped doesn't end the following turn" {
  var room = Room.begin_with_hands(["ann", "bob", "cy"])
  line = each("done", "away", "")
  if line == "" { room.hang_up("ann") } else { room.send("ann", line) }
  room.pass(80ms)
  expect room.reply_to("lee", "next") == "refused too_soon\n"
  expect room.reply_to("cy", "next") == "refused not_leader\n"
  room.pass(900ms)
  expect room.reply_to("lee", "next") == "refused too_soon\n"
  room.pass(each(20ms, 520ms))
  room.expect_floor(["taken bob"])
  expect room.clients["cy"].has_hand_up()

  room.send("lee", "next")
  room.pass(20ms)
  room.expect_floor(["taken cy"])
}

test "the leader's own next doesn't make another too soon" {
  var room = Room.begin_with_hands(["ann", "bob", "cy"])
  for _ in 0..2 {
    room.send("lee", "next")
    room.pass(200ms)
  }

  room.expect_floor(["taken bob", "taken cy"])
}

test "a lowered hand doesn't make next too soon" {
  var room = Room.begin_with_hands(["ann", "bob", "cy"])
  room.send("cy", "done")
  room.pass(80ms)
  room.send("lee", "next")
  room.pass(20ms)
  room.expect_floor(["taken bob"])
}

test "a call is never too soon, and after the end next is refused as not open" {
  var room = Room.begin_with_hands(["ann", "bob"])
  room.send("ann", "done")
  room.pass(80ms)
  room.send("lee", "call cy")
  room.pass(20ms)
  room.expect_floor(["taken bob", "taken cy"])
  expect room.reply_to("lee", "next") == "refused too_soon\n"
  room.send("lee", "end")
  expect room.reply_to("lee", "next") == "refused not_open\n"
}

// ## While the floor is kept

// Waits until Ann has the floor. Meanwhile everyone has to see that it's kept for her, and each
// WAIT that she's told has to be right to within two seconds. Returns how many there were.
fn Room.check_waits(edit self) -> Int {
  var promised = List<MonotonicTime>()
  while @clients["ann"].floor != "taken ann" {
    earlier = @clients["ann"].estimates().size
    @pass(20ms)
    floor = @clients["ann"].floor
    expect floor is "kept ann" | "taken ann" and @clients.all((_, client) => client.floor == floor)
    for line in @clients["ann"].estimates()[earlier..] {
      seconds = line.cut_last(' ').1?.to_int() else panic("her WAIT is unknown")
      promised.push(Clock.monotonic() + 1s * seconds)
    }
  }

  for moment in promised { expect (moment - Clock.monotonic()).abs() <= 2s }
  promised.size
}

test "everyone is told whom the floor is kept for, and she's told how long she has to listen" {
  var room = Room.begin_with_hands(["bob"])
  room.hang_up("ann")
  room.talk(30s, "bob")
  room.join("ann")
  room.clients["ann"].notices.clear()
  room.send("lee", "call ann")
  room.pass(20ms)
  room.join("dee")
  room.expect_floor(["kept ann"])
  expect room.check_waits() == 6
  room.expect_floor(["taken ann"])
}

// Ann and Cy are back, with 20 s of Bob's talk to hear. He has finished, and nobody is in line.
fn Room.with_two_behind() -> Room {
  var room = Room.begin_with_hands(["bob"])
  for name in ["ann", "cy"] { room.send(name, "away") }
  room.talk(20s, "bob")
  room.send("bob", "done")
  room.pass(2s)
  for name in ["ann", "cy"] { room.send(name, "back") }
  room.expect_floor(["free"])
  room
}

test "the floor line follows each call, and the end of each wait" {
  var room = Room.with_two_behind()
  for (name, line, floor) in [
    ("lee", "call ann", "kept ann"),
    ("lee", "call cy", "kept cy"),
    ("lee", "next", "free"),
    ("lee", "call ann", "kept ann"),
    ("ann", "done", "free"),
    ("lee", "call bob", "taken bob"),
  ] {
    room.send(name, line)
    room.pass(80ms)
    room.expect_floor([floor])
  }
}

test "a call changes nobody else's estimate, nor the called member's during a prayer" {
  var room = Room.with_two_behind()
  room.send("lee", "pray")
  room.send("lee", "call ann")
  room.pass(1s)
  expect room.clients["ann"].estimates() == ["catch_up 23 144"]
  expect room.clients["cy"].estimates() == ["catch_up 23 144"]

  room.send("lee", "amen")
  room.pass(5s)
  expect room.clients["cy"].estimates()[1..] == ["catch_up 23 68"]
  expect room.clients["ann"].estimates()[1..] == ["catch_up 23 17"]
}

// ## Anything at all

type Event = talk(Frames) | pause(Frames) | pray | amen | speed(Speed) | away | back | reconnect

type Events = List<Event> where it.size <= 30

// Lee leads, and the rest is what Ann does.
fn Room.follow(edit self, event: Event) {
  match event {
    :talk(frames) => @talk(20ms * frames)
    :pause(frames) => @pass(20ms * frames)
    :pray => @send("lee", "pray")
    :amen => @send("lee", "amen")
    :speed(percent) => {
      @send("ann", "speed {percent}")
      @deliver("ann")
    }
    :away => @send("ann", "away")
    :back => @send("ann", "back")
    :reconnect => @join("ann")
  }
}

test "whatever a client does, it hears every word, and never gains more than a second" (
  while_away: Events,
  events: Events,
  is_hasty: Bool,
) {
  set_time_limit(120s)
  var room = Room.begin()
  for event in while_away {
    if event is not :back | :reconnect { room.follow(event) }
  }

  room.clients["ann"].is_hasty = is_hasty
  room.send("ann", "back")
  for event in events { room.follow(event) }
  room.send("lee", "end")
  room.send("ann", "back")
  _ = room.time_until("ann", "finished")

  // This is when a client that played every frame, as soon as it could, would be done with each.
  ann = room.clients["ann"]
  var done_at = MonotonicTime.distant_past()
  for frame in ann.frames {
    done_at = max(done_at, frame.at) + 20ms * 100 / frame.speed
    expect done_at - frame.at <= 1s
  }

  expect ann.word_count == room.words.size
  expect every at in 1..ann.frames.size { ann.frames[at - 1].number < ann.frames[at].number }
}

test "whatever a called member has left to hear, everyone knows of the wait, and she of its length" (
  while_away: Events,
  events: Events,
) {
  set_time_limit(120s)
  var room = Room.begin()
  room.talk(6s)
  for event in while_away {
    if event is not :back | :reconnect { room.follow(event) }
  }

  room.join("bob")
  for event in events { room.follow(event) }
  for (name, line) in [("ann", "back"), ("bob", "hand"), ("lee", "amen"), ("lee", "call ann")] {
    room.send(name, line)
  }

  _ = room.check_waits()
}

type Changes = List<(Speed, Frames)> where it.size <= 8

test "a client that confirms only every 100 ms never runs out of frames while it's behind" (
  changes: Changes,
) {
  set_time_limit(120s)
  var room = Room.after_a_prayer()
  room.clients["ann"].confirm_interval = 100ms
  room.send("ann", "back")
  for (percent, frames) in changes {
    room.follow(:speed(percent))
    room.pass(20ms * frames)
  }

  _ = room.time_until("ann", "finished")
  frames = room.clients["ann"].frames
  expect every at in 1..frames.size { frames[at].at <= frames[at - 1].played_at }
}

// Fifty unconfirmed frames cover this much at any speed.
type NearMillis = Int where 0 <= it <= 460

test "at any speed and distance, a client that is catching up has no gap in the sound" (
  round_trip: NearMillis,
  speed: Speed,
) {
  set_time_limit(120s)
  var room = Room.with_distant_ann(1ms * round_trip, speed)
  room.talk(12s)
  expect room.clients["ann"].count_gaps() == 0
}

// What Bob is sent, and when, if he comes late to a gathering in which these things happen.
fn seen_by_bob(events: [Event]) -> (List<Text>, List<(Int, Duration)>) {
  with Shared = gathering.share(Gathering.new("lee", 100)) {
    start = Clock.monotonic()
    var room = Room.begin()
    room.talk(2s)
    room.join("bob")
    room.send("ann", "back")
    for event in events { room.follow(event) }
    bob = room.clients["bob"]
    (copy bob.notices, bob.frames.map(frame => (frame.number, frame.at - start)))
  }
}

test "one member's speed changes nothing for another" (events: Events) {
  set_time_limit(120s)
  expect seen_by_bob(events) == seen_by_bob(events.filter(event => event is not :speed(_)))
}
