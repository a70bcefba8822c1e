// The gathering that all connections share, and its rules. A change runs on a draft, so one that's
// refused leaves nothing behind.
import shared_state { SharedState, Table, Visitor }
import ./estimate { Estimate }
import ./floor { Floor, Invitation }
import ./place { Place, SentFrame }
import ./recording { Frame, Recording, Voice }
import ./refusal { Refusal }
import ./sound { Level, Samples, Speed, normal_speed }
import ./timekeeper { Timekeeper }
import ./update { NumberedFrame, Phase, Standing, Update, View }

part gathering/members
part gathering/phases
part gathering/turns
part gathering/voices
part gathering/prayer
part gathering/standing
part gathering/listening

pub type Command =
  | heard(Size)
  | voice(Samples)
  | speed(Size)
  | away
  | back
  | hand
  | done
  | lead(Direction)

// What only the leader may do.
pub type Direction = begin | pray | amen | next | call(Text) | end

pub type Gathering {
  leader: Text,
  speech_level: Level,
  declared_phase: Phase = :waiting,
  timekeeper: Timekeeper = Timekeeper.new(MonotonicTime.distant_future()),  // set going by `begin`
  began_at: ProofOnly<MonotonicTime> = proof_only(MonotonicTime.distant_future()),
  is_praying: Bool = false,
  // each `pray` of the present prayer, and each frame of a voice during it
  prayer_cues: ProofOnly<List<Cue>> = proof_only([]),
  recorded: Recording = Recording.new(),
  members: Table<Text, Member> = Table(),
  turns: Floor = Floor.new(),
}
  // What has been said is never changed or lost.
  claim every method { @recorded.continues(old @recorded) }

  // Nothing moves a listener on but sending them frames, or takes them back but joining again.
  claim every method except [deliver, join] {
    every name: Text { @next_for(name) == (old self).next_for(name) }
  }
  claim every method except [deliver, join, leave, run] {
    every name: Text { @members.get(name) == (old @members).get(name) }
  }

  // Nobody's place is past the present.
  claim every name: Text { @next_for(name) <= @recorded.size() }

  // The leader and the speech level are the ones that the relay was started with.
  claim every method {
    @leader == old @leader and @speech_level == old @speech_level
  }

  // **Speech.** A voice is recorded as holding speech exactly if it reaches the speech level.
  claim every number in 0..@recorded.size() {
    if @recorded.frame(number).voice is some(voice) {
      voice.holds_speech == sound.reaches_level(voice.samples.value, @speech_level)
    }
  }

  // **Marks.** A frame is marked exactly if it's recorded during a prayer.
  claim every method {
    every number in old @recorded.size()..@recorded.size() {
      @recorded.frame(number).is_marked == old @is_praying
    }
  }

  // Only a command begins or ends a prayer, and none comes before the gathering.
  claim every method except [run, speak, follow, end_prayer] {
    @is_praying == old @is_praying and @prayer_cues == old @prayer_cues
  }
  claim if @is_praying { @declared_phase is not :waiting } else { @prayer_cues.is_empty() }

  // Whatever time has been accounted for since a cue has been recorded, and marked.
  claim every cue in @prayer_cues { @is_marked_from(cue, until: @timekeeper.recorded_until) }

  // The same goes for all the time since `begin`, marked or not.
  claim @covers(Cue { at: @began_at, frame: 0 }, until: @timekeeper.recorded_until)
  claim every method except [run, follow] { @began_at == old @began_at }

  // **Turns.** Whoever has the floor has heard every word that anyone else has said.
  claim if @turns.speaker is some(name) {
    @members.get(name) is some(member) and has_heard_the_others(member.place, @recorded, name)
  }

  // **Nobody gets the floor ahead of a live member who is before them in line,** unless they've
  // been called on. `run` says that no command but `call` gives anyone the floor.
  claim every method except [run, follow] {
    every at, name in old @turns.hands {
      if @turns.speaker == name and old @turns.called?.name != name {
        every ahead in 0..at { not @counts_as_live((old @turns.hands)[ahead]) }
      }
    }
  }

  claim every name in @turns.hands { @members.has(name) }
  claim if @turns.called is some(called) { @members.has(called.name) and called.least_lag >= 0 }

  // Only a command begins or ends the gathering, unless its four hours or its memory run out.
  claim every method except [run, follow, cut_short] { @declared_phase == old @declared_phase }

  // **No voice from the past.**
  claim every method {
    every number in old @recorded.size()..@recorded.size() {
      if @recorded.frame(number).voice is some(voice) {
        old @turns.speaker == voice.speaker and (old self).is_hearing_the_present(voice.speaker)
      }
    }
  }

pub fn Gathering.new(leader: Str, speech_level: Level) -> Gathering {
  claim result.leader == leader and result.speech_level == speech_level
  claim result.turns.vacated_at == MonotonicTime.distant_past()

  Gathering { leader, speech_level }
}

fn Gathering.visit_tables(edit self, edit visitor: Visitor) {
  @recorded.visit_tables(edit visitor)
  @members.visit(edit visitor)
}

pub fn share(take gathering: Gathering) -> SharedState<Gathering> {
  shared_state.new(gathering, Gathering.visit_tables)
}

pub fn Gathering.run(edit self, session: Session, command: Command, now: MonotonicTime)
    fails Refusal {
  claim if command is :lead(_) and session.name != old @leader {
    fails and identical(self, old self)
  }

  // A replaced connection can do nothing, and any other is refused only for these reasons.
  claim if not (old self).is_current(session) { fails and identical(self, old self) }
  claim if (old self).is_current(session) {
    match command {
      :heard(number) => succeeds == (number < @next_for(session.name))
      :voice(_) => true  // See below.
      :speed(percent) => succeeds == (100 <= percent <= 200)
      :away | :back | :done => succeeds
      :hand => fails == (@phase() is :ended)
      :lead(:begin) => succeeds == (session.name == @leader and (old self).phase() is :waiting)
      :lead(:call(name)) => succeeds
        == (session.name == @leader and (old self).phase() is :open and (old self).is_here(name))
      :lead(:next) => succeeds
        == (session.name == @leader
          and (old self).phase() is :open
          and now - old @turns.vacated_at >= 1s)
      :lead(_) => succeeds == (session.name == @leader and (old self).phase() is :open)
    }
  }

  claim @declared_phase == match command {
    :lead(:begin) if succeeds => :open
    :lead(:end) if succeeds => :ended
    else => old @declared_phase
  }

  claim @began_at == if succeeds and command is :lead(:begin) { now } else { old @began_at }

  // Only the leader's `next` and `call` touch anyone else's turn, and only the leader's hand goes
  // ahead of them.
  claim match command {
    :hand if succeeds =>
      @turns.has_lined_up(old @turns, session.name, goes_first: session.name == @leader)
    :away | :done if succeeds => @turns.has_let_go(old @turns, session.name)
    :lead(:next) if succeeds =>
      @turns.speaker is none and @turns.called is none and @turns.hands == old @turns.hands
    :lead(:call(name)) if succeeds => @has_called_on(old @turns, name)
    else => @turns == old @turns
  }

  // **A `next` changes nothing for a second after a turn or a call has ended by itself.**
  claim if command is :lead(:next) and now - old @turns.vacated_at < 1s {
    fails and identical(self, old self)
  }

  claim if command is :lead(:next | :call(_)) {
    @turns.vacated_at == old @turns.vacated_at
  } else {
    @turns.has_timed_vacancy(old @turns, now)
  }

  // **A refused call changes nothing.**
  claim if command is :lead(:call(_)) and fails { identical(self, old self) }

  // **A call leaves the line as it was,** apart from anyone to whom it gives the floor.
  claim if command is :lead(:call(_)) {
    @turns.hands == (old @turns.hands).filter(hand => @turns.speaker != hand)
  }

  // A member is away from `away` until `back`. No command makes them caught up, or replaces them.
  claim @members.at(session.name).is_away == match command {
    :away if succeeds => true
    :back if succeeds => false
    else => (old @members).at(session.name).is_away
  }

  claim @members.at(session.name).place.has_caught_up
      == (old @members).at(session.name).place.has_caught_up
    and @members.at(session.name).session_count == (old @members).at(session.name).session_count

  // A member's speed is the last one that they asked for.
  claim @members.at(session.name).chosen_speed == match command {
    :speed(percent) if succeeds => percent
    else => (old @members).at(session.name).chosen_speed
  }

  claim @members.at(session.name).is_connected == (old @members).at(session.name).is_connected

  // No command gains a listener any time.
  claim @members.at(session.name).busy_until == (old @members).at(session.name).busy_until

  // A frame counts as heard only when its own listener says so, and then stays heard.
  claim @leaves_others_alone(old self, session.name)
  claim every sent: SentFrame {
    @members.at(session.name).place.unconfirmed.has(sent)
      == ((old @members).at(session.name).place.unconfirmed.has(sent)
        and not (succeeds and command is :heard(number) and sent.number <= number))
  }

  // Only a voice, or the end of a prayer, gives the others more to hear.
  claim @recorded.size() == old @recorded.size()
    or (succeeds and (command is :voice(_) or (old @is_praying and command is :lead(:amen | :end))))

  // **No word is lost.** A voice enters exactly if it's in turn, live and within its pace.
  claim if command is :voice(samples) {
    succeeds == ((old self).is_current(session) and (old self).may_speak(session.name, now))
      and if succeeds { @has_just_recorded(old self, session.name, samples) }
  }

  // **A member's own voice never puts them behind.**
  claim if command is :voice(_) {
    @time_behind(session.name) == (old self).time_behind(session.name)
  }

  claim if command is :voice(_) and succeeds { @counts_as_live(session.name) }

  // A prayer lasts from `pray` until `amen` or the end.
  claim @is_praying == match command {
    :lead(:pray) if succeeds => true
    :lead(:amen | :end) if succeeds => false
    else => old @is_praying
  }

  // **A marked silence is never shortened.** When a prayer ends, its frames cover all the time
  // since `pray`. They also cover the time since each voice in it, so a burst can't stand in for
  // silence.
  claim if succeeds and command is :lead(:amen | :end) {
    every cue in old @prayer_cues { @is_marked_from(cue, until: now) }
  }

  claim if succeeds and @is_praying and command is :lead(:pray) | :voice(_) {
    @has_added_cue(old self, now)
  } else if @is_praying {
    @prayer_cues == old @prayer_cues
  }

  if not @is_current(session) { fail :replaced }
  name = session.name
  match command {
    :heard(number) => if not @members.at_to_edit(name).place.confirm(number) { fail :not_sent }
    :voice(samples) => @speak(name, samples, now)
    :speed(percent) => {
      speed = Speed.of(percent) else fail :bad_speed
      @members.at_to_edit(name).chosen_speed = speed
    }
    :away => {
      @members.at_to_edit(name).is_away = true
      @turns.withdraw(name, now)
    }
    :back => @members.at_to_edit(name).is_away = false
    :hand => {
      if @phase() is :ended { fail :not_open }
      @turns.raise_hand(name, goes_first: name == @leader)
    }
    :done => @turns.withdraw(name, now)
    :lead(direction) => {
      if name != @leader { fail :not_leader }
      @follow(direction, now)
    }
  }
}

fn Gathering.follow(edit self, direction: Direction, now: MonotonicTime) fails Refusal {
  claim if succeeds and direction is :amen | :end {
    every cue in old @prayer_cues { @is_marked_from(cue, until: now) }
  }

  claim if succeeds and direction is :pray {
    @has_added_cue(old self, now)
  } else if @is_praying {
    @prayer_cues == old @prayer_cues
  }

  if direction is not :begin and @phase() is not :open { fail :not_open }
  match direction {
    :begin => {
      if @phase() is not :waiting { fail :already_begun }
      @declared_phase = :open
      @timekeeper = Timekeeper.new(now)
      @began_at = proof_only(now)
    }
    :pray => {
      @timekeeper.forget_lead(now)
      @is_praying = true
      @prayer_cues = proof_only(@prayer_cues + [Cue { at: now, frame: @recorded.size() }])
    }
    :amen => @end_prayer(now)
    :next => {
      if now - @turns.vacated_at < next_delay { fail :too_soon }
      @turns.move_on()
    }
    :call(name) => {
      if not @is_here(name) { fail :not_here }
      @turns.call_on(name, @lag(name))
      @offer_floor()
    }
    :end => {
      @end_prayer(now)
      @declared_phase = :ended
    }
  }
}

pub fn Gathering.tick(edit self, now: MonotonicTime) {
  // The floor is passed on at every tick of an open gathering, and at no other.
  claim match @phase() {
    :waiting => @turns == old @turns
    :open => @has_passed_floor(old @turns)
    :ended => @turns.speaker is none and @turns.called is none and @turns.hands.is_empty()
  }

  claim if @phase() is :open { @turns.has_timed_vacancy(old @turns, now) }

  // **Nobody speaks ahead of a member who has been called on,** unless they've fallen back by over
  // ten seconds.
  claim if old @turns.called is some(called) and @turns.speaker is some(name) {
    name == called.name or @has_fallen_back(called)
  }

  // Silence is recorded as it passes: within 200 ms, and never ahead of the clock.
  claim if @phase() is :open { now - @timekeeper.recorded_until < 200ms }
  claim if @phase() is :open { now - @began_at < 20ms * @recorded.size() + 200ms }
  claim 20ms * (@recorded.size() - old @recorded.size())
    <= max(now - old @timekeeper.recorded_until, 0s)

  if @phase() is :open {
    record_silence(edit @recorded, @timekeeper.take_silence(now), is_marked: @is_praying)
  }

  match @phase() {
    :waiting => {}
    :open => @pass_floor(now)
    :ended => @turns = Floor.new()
  }
}
