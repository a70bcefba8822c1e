// The gathering that all connections share. A change runs on a draft, so one that's refused leaves
// nothing behind.
//
// Each part holds one subject's code, and its rules as spec functions. This file has the state and
// the two steps that touch several subjects, and its claims say when each of those rules holds.
import shared_state { SharedState, Table, Visitor }
import ./estimate { Estimate, Outlook }
import ./floor { Floor }
import ./place { Place, SentFrame }
import ./recording { Frame, Recording, Voice }
import ./refusal { Refusal }
import ./sound { Level, Samples, Speed, normal_speed }
import ./timekeeper { Timekeeper }
import ./update { NumberedFrame, Phase, Standing, Update, View }

part gathering/members
part gathering/phases
part gathering/turns
part gathering/voices
part gathering/prayer
part gathering/standing
part gathering/listening

pub type Command =
  | heard(Size)
  | voice(Samples)
  | speed(Size)
  | away
  | back
  | hand
  | done
  | lead(Direction)

// What only the leader may do.
pub type Direction = begin | pray | amen | next | call(Text) | end

pub type Gathering {
  leader: Text,
  speech_level: Level,
  declared_phase: Phase = :waiting,
  timekeeper: Timekeeper = Timekeeper.new(MonotonicTime.distant_future()),  // set going by `begin`
  began_at: ProofOnly<MonotonicTime> = proof_only(MonotonicTime.distant_future()),
  is_praying: Bool = false,
  // each `pray` of the present prayer, and each frame of a voice during it
  prayer_cues: ProofOnly<List<Cue>> = proof_only([]),
  recorded: Recording = Recording.new(),
  members: Table<Text, Member> = Table(),
  turns: Floor = Floor.new(),
}
  // The leader and the speech level are the ones that the relay was started with.
  claim every method {
    @leader == old @leader and @speech_level == old @speech_level
  }

  // Members
  claim every method except [deliver, join, leave, run] {
    every name: Text { @members.get(name) == (old @members).get(name) }
  }

  // Phases. Only a command begins or ends the gathering, unless its four hours or memory run out.
  claim every method except [run, follow, begin, cut_short] {
    @declared_phase == old @declared_phase
  }
  claim every method except [run, follow, begin] { @began_at == old @began_at }
  claim @covers_time_since_begin()

  // Turns
  claim @speaker_has_heard_the_others() and @only_members_wait()
  claim every method except [run, follow, call_on] { @has_respected_line(old @turns) }

  // Voices. What has been said is never changed or lost.
  claim every method { @recorded.continues(old @recorded) }
  claim every method { @has_no_voice_from_the_past(old self) }
  claim @judges_speech_by_level()

  // Prayer. Only a command begins or ends one.
  claim every method except [run, speak, follow, begin_prayer, end_prayer] {
    @is_praying == old @is_praying and @prayer_cues == old @prayer_cues
  }
  claim every method { @has_marked_just_prayer(old self) }
  claim @covers_prayer_so_far()

  // Listening. Nothing moves a listener on but sending them frames, or takes them back but joining
  // again, and nobody's place is past the present.
  claim every method except [deliver, join] {
    every name: Text { @next_for(name) == (old self).next_for(name) }
  }
  claim every name: Text { @next_for(name) <= @recorded.size() }

pub fn Gathering.new(leader: Str, speech_level: Level) -> Gathering {
  claim result.leader == leader and result.speech_level == speech_level
  claim result.turns.ended_by_itself_at == MonotonicTime.distant_past()

  Gathering { leader, speech_level }
}

fn Gathering.visit_tables(edit self, edit visitor: Visitor) {
  @recorded.visit_tables(edit visitor)
  @members.visit(edit visitor)
}

pub fn share(take gathering: Gathering) -> SharedState<Gathering> {
  shared_state.new(gathering, Gathering.visit_tables)
}

// A replaced connection can do nothing, and any other is refused only for these reasons.
spec fn Gathering.accepts(self, session: Session, command: Command, now: MonotonicTime) -> Bool {
  @is_current(session) and match command {
    :heard(number) => number < @next_for(session.name)
    :voice(_) => @may_speak(session.name, now)
    :speed(percent) => 100 <= percent <= 200
    :away | :back | :done => true
    :hand => @phase() is not :ended
    :lead(direction) => session.name == @leader and match direction {
      :begin => @phase() is :waiting
      :pray | :amen | :end => @phase() is :open
      :next => @phase() is :open and not @is_too_soon(now)
      :call(name) => @phase() is :open and @is_here(name)
    }
  }
}

pub fn Gathering.run(edit self, session: Session, command: Command, now: MonotonicTime)
    fails Refusal {
  claim succeeds == (old self).accepts(session, command, now)

  // **A refused command changes nothing.**
  claim if fails { identical(self, old self) }

  // For one that's accepted, each part says what becomes of its own subject.
  claim if succeeds {
    @members_follow(old self, session.name, command)
      and @phase_follows(old self, command, now)
      and @turns_follow(old self, session.name, command, now)
      and @recording_follows(old self, session.name, command)
      and @prayer_follows(old self, command, now)
  }

  if not @is_current(session) { fail :replaced }
  name = session.name
  match command {
    :heard(number) => {
      if not @members.at(name).place.has_passed(number) { fail :not_sent }
      @members.at_to_edit(name).place.confirm(number)
    }
    :voice(samples) => @speak(name, samples, now)
    :speed(percent) => {
      speed = Speed.of(percent) else fail :bad_speed
      @members.at_to_edit(name).chosen_speed = speed
    }
    :away => {
      @members.at_to_edit(name).is_away = true
      @turns.give_up_turn_and_place(name, now)
    }
    :back => @members.at_to_edit(name).is_away = false
    :hand => {
      if @phase() is :ended { fail :not_open }
      @turns.raise_hand(name, goes_first: name == @leader)
    }
    :done => @turns.give_up_turn_and_place(name, now)
    :lead(direction) => {
      if name != @leader { fail :not_leader }
      @follow(direction, now)
    }
  }
}

fn Gathering.follow(edit self, direction: Direction, now: MonotonicTime) fails Refusal {
  if direction is not :begin and @phase() is not :open { fail :not_open }
  match direction {
    :begin => @begin(now)
    :pray => @begin_prayer(now)
    :amen => @end_prayer(now)
    :next => @skip_to_next(now)
    :call(name) => @call_on(name)
    :end => {
      @end_prayer(now)
      @declared_phase = :ended
    }
  }
}

pub fn Gathering.tick(edit self, now: MonotonicTime) {
  claim @has_kept_time(old self, now)
  claim @turns_follow_tick(old @turns, now)

  if @phase() is :open {
    record_silence(edit @recorded, @timekeeper.take_silence(now), is_marked: @is_praying)
  }

  match @phase() {
    :waiting => {}
    :open => @pass_floor(now)
    :ended => @turns = Floor.new()
  }
}
