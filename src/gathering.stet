// The gathering that all connections share, and its rules. A change runs on a draft, so one that's
// refused leaves nothing behind.
import shared_state { SharedState, Table, Visitor }
import ./estimate { Estimate }
import ./floor { Floor, Invitation }
import ./place { Place, SentFrame }
import ./recording { Frame, Recording, Voice }
import ./refusal { Refusal }
import ./sound { Level, Samples, Speed, normal_speed }
import ./timekeeper { Timekeeper }
import ./update { NumberedFrame, Phase, Standing, Update, View }

// A gathering ends by itself at this length, which bounds the relay's memory.
const max_frames = 4h / sound.frame_duration

// A speaker who falls this far behind loses their turn, so that a dead connection can't hold it.
// The wait for a member who has been called on ends if they fall back by as much.
const max_speaker_lag = 10s / sound.frame_duration

// For this long after a turn or a call has ended by itself, a `next` may have been meant for it.
const next_delay = 1s

// Frames go out at most this far ahead of when they can be played, so confirming them early doesn't
// get anyone to the present sooner.
const max_lead = 1s

pub type Command =
  | heard(Size)
  | voice(Samples)
  | speed(Size)
  | away
  | back
  | hand
  | done
  | lead(Direction)

// What only the leader may do.
pub type Direction = begin | pray | amen | next | call(Text) | end

// One connection of a member's, which only `join` makes. Their newest replaces any earlier one.
pub type Session { name: Text, number: Int }

type Member {
  // the soonest that they can have played all that they've been sent, on any connection
  busy_until: MonotonicTime,
  place: Place = Place.at_start(),
  is_connected: Bool = true,
  is_away: Bool = false,
  chosen_speed: Speed = normal_speed,  // by their present connection
  session_count: Int = 0,
}

// A time on the clock, and the number of the first frame that was recorded after it.
data Cue { at: MonotonicTime, frame: Size }

pub type Gathering {
  leader: Text,
  speech_level: Level,
  declared_phase: Phase = :waiting,
  timekeeper: Timekeeper = Timekeeper.new(MonotonicTime.distant_future()),  // set going by `begin`
  began_at: ProofOnly<MonotonicTime> = proof_only(MonotonicTime.distant_future()),
  is_praying: Bool = false,
  // each `pray` of the present prayer, and each frame of a voice during it
  prayer_cues: ProofOnly<List<Cue>> = proof_only([]),
  recorded: Recording = Recording.new(),
  members: Table<Text, Member> = Table(),
  turns: Floor = Floor.new(),
}
  // What has been said is never changed or lost.
  claim every method { @recorded.continues(old @recorded) }

  // Nothing moves a listener on but sending them frames, or takes them back but joining again.
  claim every method except [deliver, join] {
    every name: Text { @next_for(name) == (old self).next_for(name) }
  }
  claim every method except [deliver, join, leave, run] {
    every name: Text { @members.get(name) == (old @members).get(name) }
  }

  // Nobody's place is past the present.
  claim every name: Text { @next_for(name) <= @recorded.size() }

  // The leader and the speech level are the ones that the relay was started with.
  claim every method {
    @leader == old @leader and @speech_level == old @speech_level
  }

  // **Speech.** A voice is recorded as holding speech exactly if it reaches the speech level.
  claim every number in 0..@recorded.size() {
    if @recorded.frame(number).voice is some(voice) {
      voice.holds_speech == sound.reaches_level(voice.samples.value, @speech_level)
    }
  }

  // **Marks.** A frame is marked exactly if it's recorded during a prayer.
  claim every method {
    every number in old @recorded.size()..@recorded.size() {
      @recorded.frame(number).is_marked == old @is_praying
    }
  }

  // Only a command begins or ends a prayer, and none comes before the gathering.
  claim every method except [run, speak, follow, end_prayer] {
    @is_praying == old @is_praying and @prayer_cues == old @prayer_cues
  }
  claim if @is_praying { @declared_phase is not :waiting } else { @prayer_cues.is_empty() }

  // Whatever time has been accounted for since a cue has been recorded, and marked.
  claim every cue in @prayer_cues { @is_marked_from(cue, until: @timekeeper.recorded_until) }

  // The same goes for all the time since `begin`, marked or not.
  claim @covers(Cue { at: @began_at, frame: 0 }, until: @timekeeper.recorded_until)
  claim every method except [run, follow] { @began_at == old @began_at }

  // **Turns.** Whoever has the floor has heard every word that anyone else has said.
  claim if @turns.speaker is some(name) {
    @members.get(name) is some(member) and has_heard_the_others(member.place, @recorded, name)
  }

  // **Nobody gets the floor ahead of a live member who is before them in line,** unless they've
  // been called on. `run` says that no command but `call` gives anyone the floor.
  claim every method except [run, follow] {
    every at, name in old @turns.hands {
      if @turns.speaker == name and old @turns.called?.name != name {
        every ahead in 0..at { not @counts_as_live((old @turns.hands)[ahead]) }
      }
    }
  }

  claim every name in @turns.hands { @members.has(name) }
  claim if @turns.called is some(called) { @members.has(called.name) and called.least_lag >= 0 }

  // Only a command begins or ends the gathering, unless its four hours or its memory run out.
  claim every method except [run, follow, cut_short] { @declared_phase == old @declared_phase }

  // **No voice from the past.**
  claim every method {
    every number in old @recorded.size()..@recorded.size() {
      if @recorded.frame(number).voice is some(voice) {
        old @turns.speaker == voice.speaker and (old self).is_hearing_the_present(voice.speaker)
      }
    }
  }

// Whether the frames since a cue take at least as long to play as the clock took to reach `until`.
// Only the gathering's four hours can cut that short.
spec fn Gathering.covers(self, cue: Cue, until: MonotonicTime) -> Bool {
  cue.frame <= @recorded.size()
    and (20ms * (@recorded.size() - cue.frame) >= until - cue.at or 20ms * @recorded.size() >= 4h)
}

spec fn Gathering.is_marked_from(self, cue: Cue, until: MonotonicTime) -> Bool {
  @covers(cue, until)
    and every number in cue.frame..@recorded.size() { @recorded.frame(number).is_marked }
}

spec fn Gathering.is_hearing_the_present(self, name: Str) -> Bool {
  @members.get(name) is some(member)
    and not member.is_away
    and @time_behind(name) <= 1.5s
    and has_heard_the_others(member.place, @recorded, name)
}

// How far behind a member is. Every frame from their place on counts, except their own voice.
spec fn Gathering.frames_behind(self, name: Str) -> Int {
  @recorded.count_of_others(@members.at(name).place.position(), name)
}

spec fn Gathering.time_behind(self, name: Str) -> Duration {
  sound.frame_duration * @frames_behind(name)
}

spec fn Gathering.counts_as_live(self, name: Str) -> Bool {
  member = @members.at(name)
  not member.is_away and @time_behind(name) <= if member.place.has_caught_up { 1.5s } else { 300ms }
}

spec fn has_heard_the_others(listener: Place, recorded: Recording, name: Str) -> Bool {
  every number in listener.position()..recorded.size() {
    if recorded.frame(number).holds_speech() { recorded.frame(number).is_from(name) }
  }
}

spec fn Gathering.next_for(self, name: Str) -> Int { @members.get(name)?.place.next else 0 }

spec fn Gathering.leaves_others_alone(self, earlier: Gathering, name: Str) -> Bool {
  every other: Text {
    other == name or @members.get(other) == earlier.members.get(other)
  }
}

pub fn Gathering.new(leader: Str, speech_level: Level) -> Gathering {
  claim result.leader == leader and result.speech_level == speech_level
  claim result.turns.vacated_at == MonotonicTime.distant_past()

  Gathering { leader, speech_level }
}

fn Gathering.visit_tables(edit self, edit visitor: Visitor) {
  @recorded.visit_tables(edit visitor)
  @members.visit(edit visitor)
}

pub fn share(take gathering: Gathering) -> SharedState<Gathering> {
  shared_state.new(gathering, Gathering.visit_tables)
}

fn Gathering.phase(self) -> Phase {
  claim result == if 20ms * @recorded.size() < 4h { @declared_phase } else { :ended }

  if @recorded.size() >= max_frames { :ended } else { @declared_phase }
}

// ## Coming and going

// A member who has been here before resumes where they left off. `last_heard` stands in for any
// confirmation that was lost with their last connection.
pub fn Gathering.join(edit self, name: Str, now: MonotonicTime, last_heard: Size? = none) -> Session
    fails Refusal {
  claim @leaves_others_alone(old self, name)
  claim @turns.has_timed_vacancy(old @turns, now)
  claim if succeeds and not (old @members).has(name) { @next_for(name) == 0 }

  // A member is let in unless they say that they've heard a frame that they hadn't reached.
  claim fails == (last_heard is some(number) and number >= (old self).next_for(name))
  claim if succeeds {
    result.name == name
      and result.number == ((old @members).get(name)?.session_count else 0) + 1
      and @is_current(result)
      and @members.at(name).is_connected
      and not @members.at(name).is_away
      and @members.at(name).chosen_speed == 100
      and not @members.at(name).place.has_caught_up
      and @turns.has_let_go(old @turns, name)
  }

  // Nothing that they've heard is repeated, and nothing that they haven't is passed over.
  claim if succeeds and (old @members).get(name) is some(earlier) {
    @members.at(name).place.unconfirmed.is_empty()
      and @next_for(name)
        == (earlier.place.unconfirmed.first_where(
          sent => sent.number > (last_heard else -1)
        )?.number else earlier.place.next)
  }

  // They get back just the time of the frames that were lost.
  claim if succeeds {
    @members.at(name).busy_until == match (old @members).get(name) {
      some(earlier) => earlier.busy_until - place.playing_time(
        earlier.place.unconfirmed.filter(sent => sent.number > (last_heard else -1))
      )
      none => now
    }
  }

  edit member = @members.get_or_insert(name, Member { busy_until: now })
  if last_heard is some(number) and not member.place.confirm(number) { fail :not_sent }

  // The frames that went with the last connection are sent again, and don't count twice.
  member.busy_until -= place.playing_time(member.place.unconfirmed)
  member.place.rewind()
  member.is_connected = true
  member.is_away = false
  member.chosen_speed = normal_speed
  member.session_count += 1
  @turns.withdraw(name, now)
  Session { name, number: member.session_count }
}

pub fn Gathering.leave(edit self, session: Session, now: MonotonicTime) {
  claim if @is_current(session) {
    @turns.has_let_go(old @turns, session.name)
  } else {
    @turns == old @turns
  }

  claim @turns.has_timed_vacancy(old @turns, now)

  // The end of a replaced connection doesn't disconnect its member.
  claim @leaves_others_alone(old self, session.name)
  claim @members.get(session.name)
    == if @is_current(session) {
      Member { ..(old @members).at(session.name), is_connected: false }
    } else {
      (old @members).get(session.name)
    }

  if not @is_current(session) { return }
  @members.at_to_edit(session.name).is_connected = false
  @turns.withdraw(session.name, now)
}

fn Gathering.is_current(self, session: Session) -> Bool {
  claim result == (@members.get(session.name)?.session_count == session.number)

  @members.at(session.name).session_count == session.number
}

fn Gathering.is_here(self, name: Str) -> Bool {
  claim result
    == (@members.has(name) and @members.at(name).is_connected and not @members.at(name).is_away)

  @members.get(name) is some(member) and member.is_connected and not member.is_away
}

// ## Commands

pub fn Gathering.run(edit self, session: Session, command: Command, now: MonotonicTime)
    fails Refusal {
  claim if command is :lead(_) and session.name != old @leader {
    fails and identical(self, old self)
  }

  // A replaced connection can do nothing, and any other is refused only for these reasons.
  claim if not (old self).is_current(session) { fails and identical(self, old self) }
  claim if (old self).is_current(session) {
    match command {
      :heard(number) => succeeds == (number < @next_for(session.name))
      :voice(_) => true  // See below.
      :speed(percent) => succeeds == (100 <= percent <= 200)
      :away | :back | :done => succeeds
      :hand => fails == (@phase() is :ended)
      :lead(:begin) => succeeds == (session.name == @leader and (old self).phase() is :waiting)
      :lead(:call(name)) => succeeds
        == (session.name == @leader and (old self).phase() is :open and (old self).is_here(name))
      :lead(:next) => succeeds
        == (session.name == @leader
          and (old self).phase() is :open
          and now - old @turns.vacated_at >= 1s)
      :lead(_) => succeeds == (session.name == @leader and (old self).phase() is :open)
    }
  }

  claim @declared_phase == match command {
    :lead(:begin) if succeeds => :open
    :lead(:end) if succeeds => :ended
    else => old @declared_phase
  }

  claim @began_at == if succeeds and command is :lead(:begin) { now } else { old @began_at }

  // Only the leader's `next` and `call` touch anyone else's turn, and only the leader's hand goes
  // ahead of them.
  claim match command {
    :hand if succeeds =>
      @turns.has_lined_up(old @turns, session.name, goes_first: session.name == @leader)
    :away | :done if succeeds => @turns.has_let_go(old @turns, session.name)
    :lead(:next) if succeeds =>
      @turns.speaker is none and @turns.called is none and @turns.hands == old @turns.hands
    :lead(:call(name)) if succeeds => @has_called_on(old @turns, name)
    else => @turns == old @turns
  }

  // **A `next` changes nothing for a second after a turn or a call has ended by itself.**
  claim if command is :lead(:next) and now - old @turns.vacated_at < 1s {
    fails and identical(self, old self)
  }

  claim if command is :lead(:next | :call(_)) {
    @turns.vacated_at == old @turns.vacated_at
  } else {
    @turns.has_timed_vacancy(old @turns, now)
  }

  // **A refused call changes nothing.**
  claim if command is :lead(:call(_)) and fails { identical(self, old self) }

  // **A call leaves the line as it was,** apart from anyone to whom it gives the floor.
  claim if command is :lead(:call(_)) {
    @turns.hands == (old @turns.hands).filter(hand => @turns.speaker != hand)
  }

  // A member is away from `away` until `back`. No command makes them caught up, or replaces them.
  claim @members.at(session.name).is_away == match command {
    :away if succeeds => true
    :back if succeeds => false
    else => (old @members).at(session.name).is_away
  }

  claim @members.at(session.name).place.has_caught_up
      == (old @members).at(session.name).place.has_caught_up
    and @members.at(session.name).session_count == (old @members).at(session.name).session_count

  // A member's speed is the last one that they asked for.
  claim @members.at(session.name).chosen_speed == match command {
    :speed(percent) if succeeds => percent
    else => (old @members).at(session.name).chosen_speed
  }

  claim @members.at(session.name).is_connected == (old @members).at(session.name).is_connected

  // No command gains a listener any time.
  claim @members.at(session.name).busy_until == (old @members).at(session.name).busy_until

  // A frame counts as heard only when its own listener says so, and then stays heard.
  claim @leaves_others_alone(old self, session.name)
  claim every sent: SentFrame {
    @members.at(session.name).place.unconfirmed.has(sent)
      == ((old @members).at(session.name).place.unconfirmed.has(sent)
        and not (succeeds and command is :heard(number) and sent.number <= number))
  }

  // Only a voice, or the end of a prayer, gives the others more to hear.
  claim @recorded.size() == old @recorded.size()
    or (succeeds and (command is :voice(_) or (old @is_praying and command is :lead(:amen | :end))))

  // **No word is lost.** A voice enters exactly if it's in turn, live and within its pace.
  claim if command is :voice(samples) {
    succeeds == ((old self).is_current(session) and (old self).may_speak(session.name, now))
      and if succeeds { @has_just_recorded(old self, session.name, samples) }
  }

  // **A member's own voice never puts them behind.**
  claim if command is :voice(_) {
    @time_behind(session.name) == (old self).time_behind(session.name)
  }

  claim if command is :voice(_) and succeeds { @counts_as_live(session.name) }

  // A prayer lasts from `pray` until `amen` or the end.
  claim @is_praying == match command {
    :lead(:pray) if succeeds => true
    :lead(:amen | :end) if succeeds => false
    else => old @is_praying
  }

  // **A marked silence is never shortened.** When a prayer ends, its frames cover all the time
  // since `pray`. They also cover the time since each voice in it, so a burst can't stand in for
  // silence.
  claim if succeeds and command is :lead(:amen | :end) {
    every cue in old @prayer_cues { @is_marked_from(cue, until: now) }
  }

  claim if succeeds and @is_praying and command is :lead(:pray) | :voice(_) {
    @has_added_cue(old self, now)
  } else if @is_praying {
    @prayer_cues == old @prayer_cues
  }

  if not @is_current(session) { fail :replaced }
  name = session.name
  match command {
    :heard(number) => if not @members.at_to_edit(name).place.confirm(number) { fail :not_sent }
    :voice(samples) => @speak(name, samples, now)
    :speed(percent) => {
      speed = Speed.of(percent) else fail :bad_speed
      @members.at_to_edit(name).chosen_speed = speed
    }
    :away => {
      @members.at_to_edit(name).is_away = true
      @turns.withdraw(name, now)
    }
    :back => @members.at_to_edit(name).is_away = false
    :hand => {
      if @phase() is :ended { fail :not_open }
      @turns.raise_hand(name, goes_first: name == @leader)
    }
    :done => @turns.withdraw(name, now)
    :lead(direction) => {
      if name != @leader { fail :not_leader }
      @follow(direction, now)
    }
  }
}

// Calling on the speaker changes nothing, and calling again doesn't make the wait any longer.
spec fn Gathering.has_called_on(self, earlier: Floor, name: Str) -> Bool {
  if earlier.speaker == name { return @turns == earlier }

  @turns.has_gone_to(earlier, name, @is_ready(name))
    and if @turns.called is some(called) {
      if earlier.called?.name == name {
        earlier.called == called
      } else {
        called.least_lag == @frames_behind(name)
      }
    }
}

spec fn Gathering.may_speak(self, name: Str, now: MonotonicTime) -> Bool {
  @phase() is :open
    and @turns.speaker == name
    and @counts_as_live(name)
    and @timekeeper.is_within_pace(now)
}

spec fn Gathering.has_just_recorded(self, earlier: Gathering, name: Str, samples: Samples) -> Bool {
  @recorded.size() == earlier.recorded.size() + 1
    and @recorded.frame(earlier.recorded.size()).voice is some(voice)
    and voice.speaker == name
    and voice.samples.value == samples
}

spec fn Gathering.has_added_cue(self, earlier: Gathering, now: MonotonicTime) -> Bool {
  @prayer_cues == earlier.prayer_cues + [Cue { at: now, frame: @recorded.size() }]
}

fn Gathering.speak(edit self, name: Str, samples: Samples, now: MonotonicTime) fails Refusal {
  claim if @members.has(name) { succeeds == (old self).may_speak(name, now) }
  claim if succeeds { @has_just_recorded(old self, name, samples) }
  claim if @members.has(name) { @frames_behind(name) == (old self).frames_behind(name) }
  claim @is_praying == old @is_praying
  claim if succeeds and @is_praying {
    @has_added_cue(old self, now)
  } else {
    @prayer_cues == old @prayer_cues
  }

  if @phase() is not :open { fail :not_open }
  if @standing(name) is not :live { fail :behind }
  if @turns.speaker != name { fail :not_your_turn }
  if not @timekeeper.admit_voice(now) { fail :too_fast }
  if @is_praying { @timekeeper.forget_lead(now) }

  holds_speech = sound.holds_speech(samples, @speech_level)
  voice = Voice { speaker: name, samples: Frozen.of(samples), holds_speech }
  @recorded.append(Frame { voice, is_marked: @is_praying })
  if @is_praying {
    @prayer_cues = proof_only(@prayer_cues + [Cue { at: now, frame: @recorded.size() }])
  }
}

fn Gathering.follow(edit self, direction: Direction, now: MonotonicTime) fails Refusal {
  claim if succeeds and direction is :amen | :end {
    every cue in old @prayer_cues { @is_marked_from(cue, until: now) }
  }

  claim if succeeds and direction is :pray {
    @has_added_cue(old self, now)
  } else if @is_praying {
    @prayer_cues == old @prayer_cues
  }

  if direction is not :begin and @phase() is not :open { fail :not_open }
  match direction {
    :begin => {
      if @phase() is not :waiting { fail :already_begun }
      @declared_phase = :open
      @timekeeper = Timekeeper.new(now)
      @began_at = proof_only(now)
    }
    :pray => {
      @timekeeper.forget_lead(now)
      @is_praying = true
      @prayer_cues = proof_only(@prayer_cues + [Cue { at: now, frame: @recorded.size() }])
    }
    :amen => @end_prayer(now)
    :next => {
      if now - @turns.vacated_at < next_delay { fail :too_soon }
      @turns.move_on()
    }
    :call(name) => {
      if not @is_here(name) { fail :not_here }
      @turns.call_on(name, @lag(name))
      @offer_floor()
    }
    :end => {
      @end_prayer(now)
      @declared_phase = :ended
    }
  }
}

fn Gathering.end_prayer(edit self, now: MonotonicTime) {
  claim every cue in old @prayer_cues { @is_marked_from(cue, until: now) }

  if @is_praying {
    record_silence(edit @recorded, @timekeeper.take_all_silence(now), is_marked: true)
  }

  @is_praying = false
  @prayer_cues = proof_only([])
}

// ## The passing of time

pub fn Gathering.tick(edit self, now: MonotonicTime) {
  // The floor is passed on at every tick of an open gathering, and at no other.
  claim match @phase() {
    :waiting => @turns == old @turns
    :open => @has_passed_floor(old @turns)
    :ended => @turns.speaker is none and @turns.called is none and @turns.hands.is_empty()
  }

  claim if @phase() is :open { @turns.has_timed_vacancy(old @turns, now) }

  // **Nobody speaks ahead of a member who has been called on,** unless they've fallen back by over
  // ten seconds.
  claim if old @turns.called is some(called) and @turns.speaker is some(name) {
    name == called.name or @has_fallen_back(called)
  }

  // Silence is recorded as it passes: within 200 ms, and never ahead of the clock.
  claim if @phase() is :open { now - @timekeeper.recorded_until < 200ms }
  claim if @phase() is :open { now - @began_at < 20ms * @recorded.size() + 200ms }
  claim 20ms * (@recorded.size() - old @recorded.size())
    <= max(now - old @timekeeper.recorded_until, 0s)

  if @phase() is :open {
    record_silence(edit @recorded, @timekeeper.take_silence(now), is_marked: @is_praying)
  }

  match @phase() {
    :waiting => {}
    :open => @pass_floor(now)
    :ended => @turns = Floor.new()
  }
}

// A speaker keeps their turn until they're over ten seconds behind, and a member who has been
// called on is waited for until they've fallen back by that much. Otherwise a free floor goes to
// the first in line who's live, as soon as they're ready, and the rest keep their places.
spec fn Gathering.has_passed_floor(self, earlier: Floor) -> Bool {
  if earlier.speaker is some(name) and @time_behind(name) <= 10s { return @turns == earlier }

  if earlier.called is some(called) and not @has_fallen_back(called) {
    return @turns.has_gone_to(earlier, called.name, @is_ready(called.name))
      and if @turns.called is some(still) {
        still.least_lag == min(called.least_lag, @frames_behind(called.name))
      }
  }

  @has_served_line(earlier.hands)
}

spec fn Gathering.has_served_line(self, line: [Text]) -> Bool {
  if @turns.called is not none { return false }
  speaker = @turns.speaker
    else return @turns.hands == line and every at in 0..line.size { not @is_due(line, at) }

  any first in 0..line.size {
    speaker == line[first] and @turns.hands == line.without(first) and @is_due(line, first)
  }
}

// Whether the member at this place in line is ready, and nobody ahead of them is live.
spec fn Gathering.is_due(self, line: [Text], at: Int) -> Bool {
  @is_ready(line[at]) and every ahead in 0..at { not @counts_as_live(line[ahead]) }
}

spec fn Gathering.has_fallen_back(self, called: Invitation) -> Bool {
  @frames_behind(called.name) - called.least_lag > 10s / 20ms
}

spec fn Gathering.is_ready(self, name: Str) -> Bool {
  @counts_as_live(name) and has_heard_the_others(@members.at(name).place, @recorded, name)
}

fn Gathering.pass_floor(edit self, now: MonotonicTime) {
  claim @has_passed_floor(old @turns)
  claim @turns.has_timed_vacancy(old @turns, now)

  // A speaker keeps their turn until they're over ten seconds behind.
  claim if old @turns.speaker is some(name) {
    (@turns.speaker == name) == (@time_behind(name) <= 10s)
  }

  // The floor isn't left free while someone in line is live and has heard the others, unless it's
  // kept for a member who has been called on, or waits for a live one who is ahead of them.
  claim if @turns.speaker is none and @turns.called is none {
    every at, name in @turns.hands {
      if @is_ready(name) {
        any ahead in 0..at { @counts_as_live(@turns.hands[ahead]) }
      }
    }
  }

  if @turns.speaker is some(name) and @lag(name) > max_speaker_lag { @turns.vacate(now) }
  if @turns.called is some(called) {
    @turns.wait_for_called(@lag(called.name), max_speaker_lag, now)
  }

  @offer_floor()
}

fn Gathering.lag(self, name: Str) -> Int {
  claim result == @frames_behind(name)

  @members.at(name).place.lag(@recorded, name)
}

fn Gathering.offer_floor(edit self) {
  claim if old @turns.speaker is none and old @turns.called is none {
    @has_served_line(old @turns.hands)
  }

  @turns.offer(
    is_live: name => @members.at(name).is_live(@recorded, name),
    has_heard: name => not @recorded.has_words_of_others(@members.at(name).place.position(), name),
  )
}

fn Member.is_live(self, recorded: Recording, name: Str) -> Bool {
  not @is_away and @place.is_live(recorded, name)
}

fn record_silence(edit recorded: Recording, count: Size, is_marked: Bool) {
  claim recorded.continues(old recorded)
  claim recorded.size() == max(old recorded.size(), min(old recorded.size() + count, max_frames))
  claim every number in old recorded.size()..recorded.size() {
    recorded.frame(number).voice is none and recorded.frame(number).is_marked == is_marked
  }

  for _ in 0..min(count, max_frames - recorded.size()) {
    recorded.append(Frame { voice: none, is_marked })
  }
}

// ## Running out of memory

pub fn Gathering.next_growth(self) -> Int { @recorded.next_growth() }

// Ends an open gathering at its last frame, as four hours do, and returns whether it was open.
// Unlike `end` it records nothing, so it needs no memory.
pub fn Gathering.cut_short(edit self) -> Bool {
  claim result == ((old self).phase() is :open)
  claim identical(self, Gathering {
    ..old self,
    declared_phase: if result { :ended } else { old @declared_phase },
  })

  if @phase() is not :open { return false }
  @declared_phase = :ended
  true
}

// ## Listening

// Returns what to send a listener next, or none if their session has been replaced.
pub fn Gathering.deliver(edit self, session: Session, now: MonotonicTime) -> Update? {
  spec start = max((old @members).at(session.name).busy_until, now)
  spec allowance = 1s - (start - now)
  spec from = (old self).next_for(session.name)
  spec was_live = (old self).counts_as_live(session.name)

  claim @leaves_others_alone(old self, session.name)
  claim (result is none) == not (old self).is_current(session)
  claim @turns == old @turns
    and @members.at(session.name).is_connected == (old @members).at(session.name).is_connected
    and @members.at(session.name).is_away == (old @members).at(session.name).is_away
    and @members.at(session.name).chosen_speed == (old @members).at(session.name).chosen_speed
    and @members.at(session.name).session_count == (old @members).at(session.name).session_count
  claim if result is none { identical(self, old self) }

  // **Delivery.** The frames are the recording's own, in order, and include all that are owed.
  claim if result is some(latest) {
    from <= @next_for(session.name)
      and place.is_rising(as_sent(latest.frames))
      and every sent in latest.frames {
        from <= sent.number < @next_for(session.name) and sent.frame == @recorded.frame(sent.number)
      }
  }

  claim if result is some(latest) {
    every number in from..@next_for(session.name) {
      if place.is_owed(@recorded.frame(number), session.name) {
        latest.frames.any(sent => sent.number == number)
      }
    }
  }

  // Nobody is sent their own voice, or more than they can take.
  claim if result is some(latest) {
    (latest.frames.is_empty() or place.micros_to_play(as_sent(latest.frames)) <= allowance.micros())
      and every sent in latest.frames { not sent.frame.is_from(session.name) }
  }

  // **Speed.** A frame goes at the chosen speed exactly if it isn't marked, and the same update
  // tells its listener that they're behind.
  claim if result is some(latest) {
    every sent in latest.frames {
      sent.speed
        == if latest.view.standing is :behind and not sent.frame.is_marked {
          @members.at(session.name).chosen_speed
        } else {
          100
        }
    }
  }

  // **Pace.** Each frame keeps its listener busy for as long as it takes to play.
  claim if result is some(latest) and not (old @members).at(session.name).is_away {
    @members.at(session.name).busy_until == start + place.playing_time(as_sent(latest.frames))
  }

  // **Someone who's away is sent no frame,** and keeps their place.
  claim if result is some(latest) and (old @members).at(session.name).is_away {
    latest.frames.is_empty() and @members.at(session.name) == (old @members).at(session.name)
  }

  // **Nothing is held back** from anyone else, unless they've been sent all that they can take. If
  // they're behind, the newest 100 ms of a pause that's still going on may wait.
  claim if result is some(latest)
      and not (old @members).at(session.name).is_away
      and place.micros_to_play(as_sent(latest.frames)) + 20_000 <= allowance.micros()
      and @members.at(session.name).place.unconfirmed.size < 50 {
    every number in @next_for(session.name)..@recorded.size() {
      not was_live and @recorded.frame(number).is_pause() and number >= @recorded.size() - 5
    }
  }

  // **Nothing is trimmed for a live listener.**
  claim if result is some(latest) and was_live {
    every number in from..@next_for(session.name) {
      @recorded.frame(number).is_from(session.name)
        or latest.frames.any(sent => sent.number == number)
    }
  }

  // **Catching up.** Any other listener skips just the middle of each long pause.
  claim if result is some(latest) and not was_live {
    every number in from..@next_for(session.name) {
      latest.frames.any(sent => sent.number == number)
        == not (@recorded.frame(number).is_from(session.name) or @recorded.is_deep_in_pause(number))
    }
  }

  // A listener who's live, or whom this delivery brings to the present, is allowed a second and a
  // half from now on. Any other has to catch up.
  claim if result is not none and not (old @members).at(session.name).is_away {
    @members.at(session.name).place.has_caught_up
      == (was_live or @time_behind(session.name) <= 300ms)
  }

  // Nobody is told that they're live and then held to less than that.
  claim if result is some(latest) and latest.view.standing is :live {
    @members.at(session.name).place.has_caught_up
  }

  // What a listener is told goes by how far behind they are.
  claim if result is some(latest) and not @members.at(session.name).is_away {
    (latest.view.standing is :behind) == not @counts_as_live(session.name)
  }

  claim if result is some(latest) and latest.catch_up is some(guess) {
    guess.behind_by == @time_behind(session.name)
  }

  // Everyone is told who has the floor, or whom it's kept for.
  claim if result is some(latest) {
    latest.view.speaker == @turns.speaker and latest.view.kept_for == @turns.called?.name
  }

  // Sending a frame doesn't make it heard.
  claim if result is some(latest) {
    @members.at(session.name).place.unconfirmed
      == (old @members).at(session.name).place.unconfirmed + as_sent(latest.frames)
  }

  if not @is_current(session) { return none }
  edit member = @members.at_to_edit(session.name)

  // This carries the claims of `advance` over to this function's.
  prove was_live == (member.place.counts_as_live(@recorded, session.name) and not member.is_away)

  to_send: List<SentFrame> = if member.is_away {
    []
  } else {
    member.advance(@recorded, session.name, now)
  }

  frames = to_send.map(sent => NumberedFrame {
    number: sent.number,
    speed: sent.speed,
    frame: @recorded.frame(sent.number),
  })

  prove as_sent(frames) == to_send
  Update { view: @view(session.name), catch_up: @catch_up(session.name), frames }
}

spec fn as_sent(frames: [NumberedFrame]) -> [SentFrame] {
  frames.map(sent => SentFrame { number: sent.number, speed: sent.speed })
}

// Moves a member on as far as their pace allows, and returns the frames to send.
fn Member.advance(
  edit self,
  recorded: Recording,
  name: Str,
  now: MonotonicTime,
) -> List<SentFrame> {
  start = max(@busy_until, now)
  frames = @place.advance(recorded, name, @chosen_speed, allowance: max_lead - (start - now))
  @busy_until = start + place.playing_time(frames)
  frames
}

fn Gathering.view(self, name: Str) -> View {
  View {
    phase: @phase(),
    is_praying: @is_praying and @phase() is :open,
    standing: @standing(name),
    speaker: @turns.speaker,
    kept_for: @turns.called?.name,
    has_hand_up: @turns.hands.has(name),
    chosen_speed: @members.at(name).chosen_speed,
  }
}

fn Gathering.catch_up(self, name: Str) -> Estimate? {
  if @standing(name) is not :behind { return none }

  // While everyone waits for this member there's only a pause to add, unless it's marked.
  is_awaited = @turns.called?.name == name and not @is_praying
  frames_left = if @phase() is :ended or is_awaited { 0 } else { max_frames - @recorded.size() }
  member = @members.at(name)
  estimate.catching_up(member.place, @recorded, name, member.chosen_speed, frames_left)
}

fn Gathering.standing(self, name: Str) -> Standing {
  claim (result is :live | :finished) == @counts_as_live(name)

  member = @members.at(name)
  if member.is_away { return :away }
  if @phase() is :ended and member.place.lag(@recorded, name) == 0 { return :finished }
  if member.place.is_live(@recorded, name) { :live } else { :behind }
}
