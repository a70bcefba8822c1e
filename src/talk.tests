// A Room exchanges the protocol's lines with no network in between, so a test in src/conversations/
// can tell to the frame when each line comes.
import codec
import ./helpers { Frames, tone }
import ./sound { Speed }

// A test that uses a Room provides this as Shared.
pub fn new_gathering() -> SharedState<Gathering> { gathering.share(Gathering.new("lee", 100)) }

// ## A client

// A frame as its client got it.
pub data Arrival {
  number: Int,
  is_word: Bool,
  is_marked: Bool,
  speed: Int,
  at: MonotonicTime,
  played_at: MonotonicTime,  // when the client has finished with it
}

// A frame of someone's speech.
pub data Word { speaker: Text, samples: Text, is_marked: Bool }

// One connection. It plays each frame at the speed that it's told, unless it's hasty and confirms
// them as they arrive.
pub data TimedClient {
  session: Session,
  owed: List<Word>,  // all that the others have said
  feed: Feed = Feed.new(),
  is_hasty: Bool = false,
  slows_down: Bool = false,   // whether it plays a frame at 100 if no later one is waiting
  round_trip: Duration = 0s,  // how much later the relay learns that a frame has been played
  confirm_interval: Duration = 0s,
  confirmed_at: MonotonicTime = MonotonicTime.distant_past(),
  asked_speed: Int = 100,
  told_speed: Int = 100,
  standing: Text = "",
  floor: Text = "",
  notices: List<Text> = [],  // every line but the frames
  frames: List<Arrival> = [],
  played_count: Size = 0,
  word_count: Size = 0,
}

// Whatever else a test looks at, this checks each frame's words and speed against the rules.
fn TimedClient.receive(edit self, text: Str) {
  lines = text.lines()
  for index, line in lines {
    if not line.starts_with("frame ") { @notices.push(line) }
    match line.words().list() {
      ["you", standing] => @standing = standing
      ["floor", ..] => @floor = line.trim_prefix("floor ")
      ["play", percent] => {
        expect number_in(percent) != @told_speed and lines[index + 1].starts_with("frame ")
        @told_speed = number_in(percent)
      }
      ["frame", number, "speech", _, samples] => {
        word = @owed[@word_count]
        expect samples == word.samples
        @word_count += 1
        @queue(number_in(number), is_word: true, is_marked: word.is_marked)
      }
      ["frame", number, kind, ..] => @queue(number_in(number), false, is_marked: kind == "prayer")
      else => {}
    }
  }
}

fn number_in(word: Str) -> Int { word.to_int() else panic("a number was expected") }

fn TimedClient.queue(edit self, number: Int, is_word: Bool, is_marked: Bool) {
  expect @told_speed == if @standing == "behind" and not is_marked { @asked_speed } else { 100 }
  expect @frames.size - @played_count < 50

  at = Clock.monotonic()
  if @slows_down and edit @frames.last() is some(last) and last.played_at - 20ms >= at {
    last.played_at -= 20ms - 20ms * 100 / last.speed  // It hasn't begun, and needn't be slowed now.
  }

  start = max(at, @frames.last()?.played_at else at)
  length = if @slows_down { 20ms } else { 20ms * 100 / @told_speed }
  played_at = if @is_hasty { at } else { start + length }
  @frames.push(Arrival { number, is_word, is_marked, speed: @told_speed, at, played_at })
}

pub fn TimedClient.confirm(edit self) {
  if Clock.monotonic() - @confirmed_at < @confirm_interval { return }
  @confirmed_at = Clock.monotonic()
  while @frames.get(@played_count) is some(frame)
      and Clock.monotonic() - frame.played_at >= @round_trip {
    run(@session, :heard(Size(frame.number)))
    @played_count += 1
  }
}

pub fn TimedClient.plays(self) -> List<Text> { @notices.filter(line => line.starts_with("play ")) }

pub fn TimedClient.estimates(self) -> List<Text> {
  @notices.filter(line => line.starts_with("catch_up "))
}

pub fn TimedClient.has_hand_up(self) -> Bool {
  @notices.last_where(line => line.starts_with("hand ")) == "hand up"
}

// ## A room of them

pub data Room {
  clients: Map<Text, TimedClient> = Map(),
  words: List<Word> = [],
  is_praying: Bool = false,
}

// A member who has been here before keeps the frames that they've played, and drops the rest.
pub fn Room.join(edit self, name: Str) {
  var client = TimedClient {
    session: shared_state.change(Shared, (state, _) => state.join(name, Clock.monotonic())),
    owed: @words.filter(word => word.speaker != name),
  }

  if @clients.get(name) is some(earlier) {
    client.is_hasty = earlier.is_hasty
    client.frames = copy earlier.frames[..earlier.played_count]
    client.played_count = earlier.played_count
    client.word_count = client.frames.count(frame => frame.is_word)
  }

  @clients[name] = client
  @deliver(name)
}

pub fn Room.hang_up(edit self, name: Str) {
  client = @clients.swap_remove(name) else panic("they're connected")
  leave(client.session)
}

pub fn Room.deliver(edit self, name: Str) {
  edit client = @clients[name]
  client.confirm()
  lines = next_lines(edit client.feed, client.session) else panic("the session is current")
  client.receive(lines)
  client.confirm()
}

pub fn Room.send(edit self, name: Str, line: Str) {
  command = protocol.parse_command(line) else panic("the line is a command")
  run(@clients[name].session, command)
  if command is :speed(percent) { @clients[name].asked_speed = percent }
  if command is :lead(:pray | :amen) { @is_praying = command is :lead(:pray) }
}

pub fn Room.pass(edit self, time: Duration) {
  for _ in 0..time / 20ms {
    _ = tasks.sleep(20ms)
    @tick()
  }
}

pub fn Room.tick(edit self) {
  tick()
  for name in @clients.keys() { @deliver(name) }
}

// A member speaks with no pause, and each frame has a loudness of its own.
pub fn Room.talk(edit self, time: Duration, speaker: Str = "lee") {
  for _ in 0..time / 20ms {
    samples = codec.base64(tone(1000 + @words.size))
    word = Word { speaker, samples, is_marked: @is_praying }
    for name in @clients.keys() {
      if name != speaker { @clients[name].owed.push(word) }
    }

    @words.push(word)
    @send(speaker, "voice {samples}")
    @pass(20ms)
  }
}

// Returns how long it takes for a member to be told `you STANDING`.
pub fn Room.time_until(
  edit self,
  name: Str,
  standing: Str,
  is_lee_talking: Bool = false,
) -> Duration {
  start = Clock.monotonic()
  while @clients[name].standing != standing {
    if is_lee_talking { @talk(20ms) } else { @pass(20ms) }
  }

  Clock.monotonic() - start
}

// Expects that everyone has been told just this of the floor since the last time.
pub fn Room.expect_floor(edit self, floors: [Text]) {
  for name in @clients.keys() {
    edit notices = @clients[name].notices
    expect notices.filter_map(line => copy try line.strip_prefix("floor ")) == floors
    notices.retain(line => not line.starts_with("floor "))
  }
}

// ## Where a test starts

// Ann joins and steps away. Then Lee begins, and takes the floor.
pub fn Room.begin() -> Room {
  var room = Room {}
  room.join("lee")
  room.join("ann")
  room.send("ann", "away")
  room.send("lee", "begin")
  room.send("lee", "hand")
  tick()
  room
}

// Lee, Ann, Bob and Cy join before Lee begins. These raise their hands in order, so the first of
// them has the floor.
pub fn Room.begin_with_hands(names: [Str]) -> Room {
  var room = Room {}
  for name in ["lee", "ann", "bob", "cy"] { room.join(name) }
  room.send("lee", "begin")
  for name in names { room.send(name, "hand") }
  room.pass(2s)
  room.expect_floor(["free", "taken {names[0]}"])
  room
}

// Lee speaks for 4 s, prays aloud for 2 s and silently for 4 s, speaks for 4 s, and ends.
pub fn Room.after_a_prayer() -> Room {
  var room = Room.begin()
  room.send("ann", "speed 200")
  room.talk(4s)
  room.send("lee", "pray")
  room.talk(2s)
  room.pass(4s)
  room.send("lee", "amen")
  room.talk(4s)
  room.send("lee", "end")
  room
}

// Ann and Cy are back, with 20 s of Bob's talk to hear. He has finished, and nobody is in line.
pub fn Room.with_two_behind() -> Room {
  var room = Room.begin_with_hands(["bob"])
  for name in ["ann", "cy"] { room.send(name, "away") }
  room.talk(20s, "bob")
  room.send("bob", "done")
  room.pass(2s)
  for name in ["ann", "cy"] { room.send(name, "back") }
  room.expect_floor(["free"])
  room
}

// ## Generated events

pub type Event = talk(Frames) | pause(Frames) | pray | amen | speed(Speed) | away | back | reconnect

pub type Events = List<Event> where it.size <= 30

// Lee leads, and the rest is what Ann does.
pub fn Room.follow(edit self, event: Event) {
  match event {
    :talk(frames) => @talk(20ms * frames)
    :pause(frames) => @pass(20ms * frames)
    :pray => @send("lee", "pray")
    :amen => @send("lee", "amen")
    :speed(percent) => {
      @send("ann", "speed {percent}")
      @deliver("ann")
    }
    :away => @send("ann", "away")
    :back => @send("ann", "back")
    :reconnect => @join("ann")
  }
}
