// The gathering that all connections share, and its rules. A change runs on a draft, so one that's
// refused leaves nothing behind.
import shared_state { SharedState, Table, Visitor }
import ./estimate { Estimate }
import ./floor { Floor, Invitation }
import ./place { Place, SentFrame }
import ./recording { Frame, Recording, Voice }
import ./refusal { Refusal }
import ./sound { Level, Samples, Speed, normal_speed }
import ./timekeeper { Timekeeper }
import ./update { NumberedFrame, Phase, Standing, Update, View }

part gathering/members
part gathering/phases
part gathering/turns
part gathering/voices
part gathering/prayer
part gathering/standing
part gathering/listening

pub type Command =
  | heard(Size)
  | voice(Samples)
  | speed(Size)
  | away
  | back
  | hand
  | done
  | lead(Direction)

// What only the leader may do.
pub type Direction = begin | pray | amen | next | call(Text) | end

pub type Gathering {
  leader: Text,
  speech_level: Level,
  declared_phase: Phase = :waiting,
  timekeeper: Timekeeper = Timekeeper.new(MonotonicTime.distant_future()),  // set going by `begin`
  began_at: ProofOnly<MonotonicTime> = proof_only(MonotonicTime.distant_future()),
  is_praying: Bool = false,
  // each `pray` of the present prayer, and each frame of a voice during it
  prayer_cues: ProofOnly<List<Cue>> = proof_only([]),
  recorded: Recording = Recording.new(),
  members: Table<Text, Member> = Table(),
  turns: Floor = Floor.new(),
}
  // What has been said is never changed or lost.
  claim every method { @recorded.continues(old @recorded) }

  // Nothing moves a listener on but sending them frames, or takes them back but joining again.
  claim every method except [deliver, join] {
    every name: Text { @next_for(name) == (old self).next_for(name) }
  }
  claim every method except [deliver, join, leave, run] {
    every name: Text { @members.get(name) == (old @members).get(name) }
  }

  // Nobody's place is past the present.
  claim every name: Text { @next_for(name) <= @recorded.size() }

  // The leader and the speech level are the ones that the relay was started with.
  claim every method {
    @leader == old @leader and @speech_level == old @speech_level
  }

  // **Speech.** A voice is recorded as holding speech exactly if it reaches the speech level.
  claim every number in 0..@recorded.size() {
    if @recorded.frame(number).voice is some(voice) {
      voice.holds_speech == sound.reaches_level(voice.samples.value, @speech_level)
    }
  }

  // **Marks.** A frame is marked exactly if it's recorded during a prayer.
  claim every method {
    every number in old @recorded.size()..@recorded.size() {
      @recorded.frame(number).is_marked == old @is_praying
    }
  }

  // Only a command begins or ends a prayer, and none comes before the gathering.
  claim every method except [run, speak, follow, begin_prayer, end_prayer] {
    @is_praying == old @is_praying and @prayer_cues == old @prayer_cues
  }
  claim if @is_praying { @declared_phase is not :waiting } else { @prayer_cues.is_empty() }

  // Whatever time has been accounted for since a cue has been recorded, and marked.
  claim every cue in @prayer_cues { @is_marked_from(cue, until: @timekeeper.recorded_until) }

  // The same goes for all the time since `begin`, marked or not.
  claim @covers(Cue { at: @began_at, frame: 0 }, until: @timekeeper.recorded_until)
  claim every method except [run, follow, begin] { @began_at == old @began_at }

  // **Turns.** Whoever has the floor has heard every word that anyone else has said.
  claim if @turns.speaker is some(name) {
    @members.get(name) is some(member) and has_heard_the_others(member.place, @recorded, name)
  }

  // **Nobody gets the floor ahead of a live member who is before them in line,** unless they've
  // been called on. `run` says that no command but `call` gives anyone the floor.
  claim every method except [run, follow, call_on] {
    every at, name in old @turns.hands {
      if @turns.speaker == name and old @turns.called?.name != name {
        every ahead in 0..at { not @counts_as_live((old @turns.hands)[ahead]) }
      }
    }
  }

  claim every name in @turns.hands { @members.has(name) }
  claim if @turns.called is some(called) { @members.has(called.name) and called.least_lag >= 0 }

  // Only a command begins or ends the gathering, unless its four hours or its memory run out.
  claim every method except [run, follow, begin, cut_short] {
    @declared_phase == old @declared_phase
  }

  // **No voice from the past.**
  claim every method {
    every number in old @recorded.size()..@recorded.size() {
      if @recorded.frame(number).voice is some(voice) {
        old @turns.speaker == voice.speaker and (old self).is_hearing_the_present(voice.speaker)
      }
    }
  }

pub fn Gathering.new(leader: Str, speech_level: Level) -> Gathering {
  claim result.leader == leader and result.speech_level == speech_level
  claim result.turns.vacated_at == MonotonicTime.distant_past()

  Gathering { leader, speech_level }
}

fn Gathering.visit_tables(edit self, edit visitor: Visitor) {
  @recorded.visit_tables(edit visitor)
  @members.visit(edit visitor)
}

pub fn share(take gathering: Gathering) -> SharedState<Gathering> {
  shared_state.new(gathering, Gathering.visit_tables)
}

// A replaced connection can do nothing, and any other is refused only for these reasons.
spec fn Gathering.accepts(self, session: Session, command: Command, now: MonotonicTime) -> Bool {
  @is_current(session) and match command {
    :heard(number) => number < @next_for(session.name)
    :voice(_) => @may_speak(session.name, now)
    :speed(percent) => 100 <= percent <= 200
    :away | :back | :done => true
    :hand => @phase() is not :ended
    :lead(direction) => session.name == @leader and match direction {
      :begin => @phase() is :waiting
      :pray | :amen | :end => @phase() is :open
      :next => @phase() is :open and not @is_too_soon(now)
      :call(name) => @phase() is :open and @is_here(name)
    }
  }
}

pub fn Gathering.run(edit self, session: Session, command: Command, now: MonotonicTime)
    fails Refusal {
  claim succeeds == (old self).accepts(session, command, now)

  // **A refused command changes nothing.**
  claim if fails { identical(self, old self) }

  // Each part says what any other does to its own subject.
  claim if succeeds {
    @members_follow(old self, session.name, command)
      and @phase_follows(old self, command, now)
      and @turns_follow(old self, session.name, command, now)
      and @recording_follows(old self, session.name, command)
      and @prayer_follows(old self, command, now)
  }

  if not @is_current(session) { fail :replaced }
  name = session.name
  match command {
    :heard(number) => {
      if not @members.at(name).place.has_passed(number) { fail :not_sent }
      @members.at_to_edit(name).place.confirm(number)
    }
    :voice(samples) => @speak(name, samples, now)
    :speed(percent) => {
      speed = Speed.of(percent) else fail :bad_speed
      @members.at_to_edit(name).chosen_speed = speed
    }
    :away => {
      @members.at_to_edit(name).is_away = true
      @turns.withdraw(name, now)
    }
    :back => @members.at_to_edit(name).is_away = false
    :hand => {
      if @phase() is :ended { fail :not_open }
      @turns.raise_hand(name, goes_first: name == @leader)
    }
    :done => @turns.withdraw(name, now)
    :lead(direction) => {
      if name != @leader { fail :not_leader }
      @follow(direction, now)
    }
  }
}

fn Gathering.follow(edit self, direction: Direction, now: MonotonicTime) fails Refusal {
  if direction is not :begin and @phase() is not :open { fail :not_open }
  match direction {
    :begin => @begin(now)
    :pray => @begin_prayer(now)
    :amen => @end_prayer(now)
    :next => @skip_to_next(now)
    :call(name) => @call_on(name)
    :end => {
      @end_prayer(now)
      @declared_phase = :ended
    }
  }
}

pub fn Gathering.tick(edit self, now: MonotonicTime) {
  // The floor is passed on at every tick of an open gathering, and at no other.
  claim match @phase() {
    :waiting => @turns == old @turns
    :open => @has_passed_floor(old @turns)
    :ended => @turns.speaker is none and @turns.called is none and @turns.hands.is_empty()
  }

  claim if @phase() is :open { @turns.has_timed_vacancy(old @turns, now) }

  // **Nobody speaks ahead of a member who has been called on,** unless they've fallen back by over
  // ten seconds.
  claim if old @turns.called is some(called) and @turns.speaker is some(name) {
    name == called.name or @has_fallen_back(called)
  }

  // Silence is recorded as it passes: within 200 ms, and never ahead of the clock.
  claim if @phase() is :open { now - @timekeeper.recorded_until < 200ms }
  claim if @phase() is :open { now - @began_at < 20ms * @recorded.size() + 200ms }
  claim 20ms * (@recorded.size() - old @recorded.size())
    <= max(now - old @timekeeper.recorded_until, 0s)

  if @phase() is :open {
    record_silence(edit @recorded, @timekeeper.take_silence(now), is_marked: @is_praying)
  }

  match @phase() {
    :waiting => {}
    :open => @pass_floor(now)
    :ended => @turns = Floor.new()
  }
}
