// Who gets the floor, and who loses it.
part of gathering

// A speaker who falls this far behind loses their turn, so that a dead connection can't hold it.
// The wait for a member who has been called on ends if they fall back by as much.
const max_speaker_lag = 10s / sound.frame_duration

// For this long after a turn or a call has ended by itself, a `next` may have been meant for it.
const next_delay = 1s

spec fn Gathering.is_ready(self, name: Str) -> Bool {
  @counts_as_live(name) and has_heard_the_others(@members.at(name).place, @recorded, name)
}

// Calling on the speaker changes nothing, and calling again doesn't make the wait any longer.
spec fn Gathering.has_called_on(self, earlier: Floor, name: Str) -> Bool {
  if earlier.speaker == name { return @turns == earlier }

  @turns.has_gone_to(earlier, name, @is_ready(name))
    and if @turns.called is some(called) {
      if earlier.called?.name == name {
        earlier.called == called
      } else {
        called.least_lag == @frames_behind(name)
      }
    }
}

// A speaker keeps their turn until they're over ten seconds behind, and a member who has been
// called on is waited for until they've fallen back by that much. Otherwise a free floor goes to
// the first in line who's live, as soon as they're ready, and the rest keep their places.
spec fn Gathering.has_passed_floor(self, earlier: Floor) -> Bool {
  if earlier.speaker is some(name) and @time_behind(name) <= 10s { return @turns == earlier }

  if earlier.called is some(called) and not @has_fallen_back(called) {
    return @turns.has_gone_to(earlier, called.name, @is_ready(called.name))
      and if @turns.called is some(still) {
        still.least_lag == min(called.least_lag, @frames_behind(called.name))
      }
  }

  @has_served_line(earlier.hands)
}

spec fn Gathering.has_served_line(self, line: [Text]) -> Bool {
  if @turns.called is not none { return false }
  speaker = @turns.speaker
    else return @turns.hands == line and every at in 0..line.size { not @is_due(line, at) }

  any first in 0..line.size {
    speaker == line[first] and @turns.hands == line.without(first) and @is_due(line, first)
  }
}

// Whether the member at this place in line is ready, and nobody ahead of them is live.
spec fn Gathering.is_due(self, line: [Text], at: Int) -> Bool {
  @is_ready(line[at]) and every ahead in 0..at { not @counts_as_live(line[ahead]) }
}

spec fn Gathering.has_fallen_back(self, called: Invitation) -> Bool {
  @frames_behind(called.name) - called.least_lag > 10s / 20ms
}

fn Gathering.pass_floor(edit self, now: MonotonicTime) {
  claim @has_passed_floor(old @turns)
  claim @turns.has_timed_vacancy(old @turns, now)

  // A speaker keeps their turn until they're over ten seconds behind.
  claim if old @turns.speaker is some(name) {
    (@turns.speaker == name) == (@time_behind(name) <= 10s)
  }

  // The floor isn't left free while someone in line is live and has heard the others, unless it's
  // kept for a member who has been called on, or waits for a live one who is ahead of them.
  claim if @turns.speaker is none and @turns.called is none {
    every at, name in @turns.hands {
      if @is_ready(name) {
        any ahead in 0..at { @counts_as_live(@turns.hands[ahead]) }
      }
    }
  }

  if @turns.speaker is some(name) and @lag(name) > max_speaker_lag { @turns.vacate(now) }
  if @turns.called is some(called) {
    @turns.wait_for_called(@lag(called.name), max_speaker_lag, now)
  }

  @offer_floor()
}

fn Gathering.offer_floor(edit self) {
  claim if old @turns.speaker is none and old @turns.called is none {
    @has_served_line(old @turns.hands)
  }

  @turns.offer(
    is_live: name => @members.at(name).is_live(@recorded, name),
    has_heard: name => not @recorded.has_words_of_others(@members.at(name).place.position(), name),
  )
}
