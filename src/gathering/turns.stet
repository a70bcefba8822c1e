// Who gets the floor, and who loses it.
part of gathering

// A speaker who falls this far behind loses their turn, so that a dead connection can't hold it.
// The wait for a member who has been called on ends if they fall back by as much.
const max_speaker_lag = 10s / sound.frame_duration

// For this long after a turn or a call has ended by itself, a `next` may have been meant for it.
const next_delay = 1s

// ## At all times

// Whoever has the floor has heard every word that anyone else has said.
spec fn Gathering.speaker_has_heard_the_others(self) -> Bool {
  if @turns.speaker is some(name) {
    @members.get(name) is some(member) and has_heard_the_others(member.place, @recorded, name)
  }
}

spec fn Gathering.only_members_wait(self) -> Bool {
  (every name in @turns.hands { @members.has(name) })
    and if @turns.called is some(called) { @members.has(called.name) and called.least_lag >= 0 }
}

// **Nobody gets the floor ahead of a live member who is before them in line,** unless they've been
// called on. `turns_follow` says that no command but `call` gives anyone the floor.
spec fn Gathering.has_respected_line(self, earlier: Floor) -> Bool {
  every at, name in earlier.hands {
    if @turns.speaker == name and earlier.called?.name != name {
      every ahead in 0..at { not @counts_as_live(earlier.hands[ahead]) }
    }
  }
}

spec fn Gathering.is_ready(self, name: Str) -> Bool {
  @counts_as_live(name) and has_heard_the_others(@members.at(name).place, @recorded, name)
}

// Everyone is told who has the floor, or whom it's kept for.
spec fn Gathering.has_told_floor(self, view: View) -> Bool {
  view.speaker == @turns.speaker and view.kept_for == @turns.called?.name
}

// ## At a command

// Only the leader's `next` and `call` touch anyone else's turn, and only the leader's hand goes
// ahead of them.
spec fn Gathering.turns_follow(
  self,
  earlier: Gathering,
  name: Str,
  command: Command,
  now: MonotonicTime,
) -> Bool {
  before = earlier.turns
  match command {
    :hand => @turns.has_lined_up(before, name, goes_first: name == @leader)
      and @turns.vacated_at == before.vacated_at
    :away | :done => @turns.has_let_go(before, name) and @turns.has_timed_vacancy(before, now)
    :lead(:next) => @turns.speaker is none
      and @turns.called is none
      and @turns.hands == before.hands
      and @turns.vacated_at == before.vacated_at
    :lead(:call(called)) => @has_called_on(before, called)
    else => @turns == before
  }
}

// **`next` is refused for a second after a turn or a call has ended by itself.**
spec fn Gathering.is_too_soon(self, now: MonotonicTime) -> Bool { now - @turns.vacated_at < 1s }

fn Gathering.skip_to_next(edit self, now: MonotonicTime) fails Refusal {
  if now - @turns.vacated_at < next_delay { fail :too_soon }
  @turns.move_on()
}

// **A call leaves the line as it was,** apart from anyone to whom it gives the floor. Calling on
// the speaker changes nothing, and calling again doesn't make the wait any longer.
spec fn Gathering.has_called_on(self, earlier: Floor, name: Str) -> Bool {
  if earlier.speaker == name { return @turns == earlier }

  @turns.has_gone_to(earlier, name, @is_ready(name))
    and @turns.hands == earlier.hands.filter(hand => @turns.speaker != hand)
    and @turns.vacated_at == earlier.vacated_at
    and if @turns.called is some(called) {
      if earlier.called?.name == name {
        earlier.called == called
      } else {
        called.least_lag == @frames_behind(name)
      }
    }
}

fn Gathering.call_on(edit self, name: Str) fails Refusal {
  claim if succeeds { @has_called_on(old @turns, name) }

  if not @is_here(name) { fail :not_here }
  @turns.call_on(name, @lag(name))
  @offer_floor()
}

// ## At a tick

// The floor is passed on at every tick of an open gathering, and at no other.
spec fn Gathering.turns_follow_tick(self, earlier: Floor, now: MonotonicTime) -> Bool {
  @has_waited_for_called(earlier) and match @phase() {
    :waiting => @turns == earlier
    :open => @has_passed_floor(earlier) and @turns.has_timed_vacancy(earlier, now)
    :ended => @turns.speaker is none and @turns.called is none and @turns.hands.is_empty()
  }
}

// **Nobody speaks ahead of a member who has been called on,** unless they've fallen back by over
// ten seconds.
spec fn Gathering.has_waited_for_called(self, earlier: Floor) -> Bool {
  if earlier.called is some(called) and @turns.speaker is some(name) {
    name == called.name or @has_fallen_back(called)
  }
}

// A speaker keeps their turn until they're over ten seconds behind, and a member who has been
// called on is waited for until they've fallen back by that much. Otherwise a free floor goes to
// the first in line who's live, as soon as they're ready, and the rest keep their places.
spec fn Gathering.has_passed_floor(self, earlier: Floor) -> Bool {
  if earlier.speaker is some(name) and @time_behind(name) <= 10s { return @turns == earlier }

  if earlier.called is some(called) and not @has_fallen_back(called) {
    return @turns.has_gone_to(earlier, called.name, @is_ready(called.name))
      and if @turns.called is some(still) {
        still.least_lag == min(called.least_lag, @frames_behind(called.name))
      }
  }

  @has_served_line(earlier.hands)
}

spec fn Gathering.has_served_line(self, line: [Text]) -> Bool {
  if @turns.called is not none { return false }
  speaker = @turns.speaker
    else return @turns.hands == line and every at in 0..line.size { not @is_due(line, at) }

  any first in 0..line.size {
    speaker == line[first] and @turns.hands == line.without(first) and @is_due(line, first)
  }
}

// Whether the member at this place in line is ready, and nobody ahead of them is live.
spec fn Gathering.is_due(self, line: [Text], at: Int) -> Bool {
  @is_ready(line[at]) and every ahead in 0..at { not @counts_as_live(line[ahead]) }
}

spec fn Gathering.has_fallen_back(self, called: Invitation) -> Bool {
  @frames_behind(called.name) - called.least_lag > 10s / 20ms
}

fn Gathering.pass_floor(edit self, now: MonotonicTime) {
  claim @has_passed_floor(old @turns)
  claim @turns.has_timed_vacancy(old @turns, now)

  // A speaker keeps their turn until they're over ten seconds behind.
  claim if old @turns.speaker is some(name) {
    (@turns.speaker == name) == (@time_behind(name) <= 10s)
  }

  // The floor isn't left free while someone in line is live and has heard the others, unless it's
  // kept for a member who has been called on, or waits for a live one who is ahead of them.
  claim if @turns.speaker is none and @turns.called is none {
    every at, name in @turns.hands {
      if @is_ready(name) {
        any ahead in 0..at { @counts_as_live(@turns.hands[ahead]) }
      }
    }
  }

  if @turns.speaker is some(name) and @lag(name) > max_speaker_lag { @turns.vacate(now) }
  if @turns.called is some(called) {
    @turns.wait_for_called(@lag(called.name), max_speaker_lag, now)
  }

  @offer_floor()
}

fn Gathering.offer_floor(edit self) {
  claim if old @turns.speaker is none and old @turns.called is none {
    @has_served_line(old @turns.hands)
  }

  @turns.offer(
    is_live: name => @members.at(name).is_live(@recorded, name),
    has_heard: name => not @recorded.has_words_of_others(@members.at(name).place.position(), name),
  )
}
