// Who gets the floor, and who loses it.
part of gathering

// Whoever holds the floor loses it if they fall back this far, so that a dead connection can't keep
// it.
const max_holder_setback = 10s / sound.frame_duration

// For this long after a turn or a call has ended by itself, a `next` may have been meant for it.
const too_soon_window = 1s

// ## At all times

// Whoever has the floor has heard every word that anyone else has said.
spec fn Gathering.speaker_has_heard_the_others(self) -> Bool {
  if @turns.holder is :speaker(name) {
    @members.get(name) is some(member) and has_heard_the_others(member.place, @recorded, name)
  }
}

spec fn Gathering.only_members_wait(self) -> Bool {
  (every name in @turns.hands { @members.has(name) })
    and if @turns.holder is :called(name) { @members.has(name) and @turns.least_lag >= 0 }
}

// **Nobody gets the floor ahead of a live member who is before them in line,** unless they've been
// called on. `turns_follow` says that no command but `call` gives anyone the floor.
spec fn Gathering.has_respected_line(self, earlier: Floor) -> Bool {
  every at, name in earlier.hands {
    if @turns.holder == :speaker(name) and earlier.holder != :called(name) {
      every ahead in 0..at { not @counts_as_live(earlier.hands[ahead]) }
    }
  }
}

spec fn Gathering.is_ready(self, name: Str) -> Bool {
  @counts_as_live(name) and has_heard_the_others(@members.at(name).place, @recorded, name)
}

// ## At a command

// Only the leader's `next` and `call` touch anyone else's turn, and only the leader's hand goes
// ahead of them.
spec fn Gathering.turns_follow(
  self,
  earlier: Gathering,
  name: Str,
  command: Command,
  now: MonotonicTime,
) -> Bool {
  before = earlier.turns
  match command {
    :hand => @turns.has_lined_up(before, name, goes_first: name == @leader)
    :away | :done => @turns.has_let_go(before, name) and @turns.has_timed_any_end(before, now)
    :lead(:next) => @turns.holder is :nobody
      and @turns.hands == before.hands
      and @turns.ended_by_itself_at == before.ended_by_itself_at
    :lead(:call(called)) => @has_called_on(before, called)
    else => @turns == before
  }
}

// **`next` is refused for a second after a turn or a call has ended by itself.**
spec fn Gathering.is_too_soon(self, now: MonotonicTime) -> Bool {
  now - @turns.ended_by_itself_at < 1s
}

fn Gathering.skip_to_next(edit self, now: MonotonicTime) fails Refusal {
  if now - @turns.ended_by_itself_at < too_soon_window { fail :too_soon }
  @turns.end_turn_by_leader()
}

// **A call leaves the line as it was,** apart from anyone to whom it gives the floor. Calling on
// the speaker changes nothing, and calling again doesn't make the wait any longer.
spec fn Gathering.has_called_on(self, earlier: Floor, name: Str) -> Bool {
  if earlier.holder == :speaker(name) { return @turns == earlier }

  @turns.has_gone_to(earlier, name, @is_ready(name))
    and @turns.hands == earlier.hands.filter(hand => @turns.holder != :speaker(hand))
    and @turns.ended_by_itself_at == earlier.ended_by_itself_at
    and if @turns.holder is :called(_) {
      @turns.least_lag
        == if earlier.holder == :called(name) { earlier.least_lag } else { @frames_behind(name) }
    }
}

fn Gathering.call_on(edit self, name: Str) fails Refusal {
  claim if succeeds { @has_called_on(old @turns, name) }

  if not @is_here(name) { fail :not_here }
  @turns.call_on(name, @lag(name))
  @offer_floor()
}

// ## At a tick

// The floor is passed on at every tick of an open gathering, and at no other.
spec fn Gathering.turns_follow_tick(self, earlier: Floor, now: MonotonicTime) -> Bool {
  @has_waited_for_called(earlier) and match @phase() {
    :waiting => @turns == earlier
    :open => @has_passed_floor(earlier) and @turns.has_timed_any_end(earlier, now)
    :ended => @turns.holder is :nobody and @turns.hands.is_empty()
  }
}

// **Nobody speaks ahead of a member who has been called on,** unless they've fallen back by over
// ten seconds.
spec fn Gathering.has_waited_for_called(self, earlier: Floor) -> Bool {
  if earlier.holder is :called(called) and @turns.holder is :speaker(name) {
    name == called or @has_fallen_back(called, earlier.least_lag)
  }
}

// A speaker keeps their turn until they're over ten seconds behind, and a member who has been
// called on is waited for until they've fallen back by that much. Otherwise a free floor goes to
// the first in line who's live, as soon as they're ready, and the rest keep their places.
spec fn Gathering.has_passed_floor(self, earlier: Floor) -> Bool {
  match earlier.holder {
    :speaker(name) if @time_behind(name) <= 10s => @turns == earlier
    :called(name) if not @has_fallen_back(name, earlier.least_lag) => {
      least_lag = min(earlier.least_lag, @frames_behind(name))
      @turns.has_gone_to(earlier, name, @is_ready(name))
        and if @turns.holder is :called(_) { @turns.least_lag == least_lag }
    }
    else => @has_served_line(earlier.hands)
  }
}

spec fn Gathering.has_served_line(self, line: [Text]) -> Bool {
  match @turns.holder {
    :nobody => @turns.hands == line and every at in 0..line.size { not @is_due(line, at) }
    :called(_) => false
    :speaker(name) => any first in 0..line.size {
      name == line[first] and @turns.hands == line.without(first) and @is_due(line, first)
    }
  }
}

// Whether the member at this place in line is ready, and nobody ahead of them is live.
spec fn Gathering.is_due(self, line: [Text], at: Int) -> Bool {
  @is_ready(line[at]) and every ahead in 0..at { not @counts_as_live(line[ahead]) }
}

spec fn Gathering.has_fallen_back(self, name: Str, least_lag: Int) -> Bool {
  @frames_behind(name) - least_lag > 10s / 20ms
}

fn Gathering.pass_floor(edit self, now: MonotonicTime) {
  claim @has_passed_floor(old @turns)
  claim @turns.has_timed_any_end(old @turns, now)

  // A speaker keeps their turn until they're over ten seconds behind.
  claim if old @turns.holder is :speaker(name) {
    (@turns.holder == :speaker(name)) == (@time_behind(name) <= 10s)
  }

  // The floor isn't left free while someone in line is live and has heard the others, unless it's
  // kept for a member who has been called on, or waits for a live one who is ahead of them.
  claim if @turns.holder is :nobody {
    every at, name in @turns.hands {
      if @is_ready(name) {
        any ahead in 0..at { @counts_as_live(@turns.hands[ahead]) }
      }
    }
  }

  if @turns.holder.member() is some(name) {
    @turns.note_holder_lag(@lag(name), max_holder_setback, now)
  }

  @offer_floor()
}

fn Gathering.offer_floor(edit self) {
  claim if old @turns.holder is :nobody { @has_served_line(old @turns.hands) }

  @turns.offer(
    is_live: name => @members.at(name).is_live(@recorded, name),
    has_heard: name => not @recorded.has_words_of_others(@members.at(name).place.position(), name),
  )
}
