// What each listener is sent, and how fast.
part of gathering

// Frames go out at most this far ahead of when they can be played, so confirming them early doesn't
// get anyone to the present sooner.
const max_lead = 1s

spec fn Gathering.next_for(self, name: Str) -> Int { @members.get(name)?.place.next else 0 }

// Returns what to send a listener next, or none if their session has been replaced.
pub fn Gathering.deliver(edit self, session: Session, now: MonotonicTime) -> Update? {
  claim (result is none) == not (old self).is_current(session)
  claim if result is none { identical(self, old self) }
  claim @has_only_moved_on(old self, session.name)
  claim if result is some(latest) {
    @has_sent_once_and_in_order(old self, session.name, latest.frames)
      and @has_trimmed_only_pauses(old self, session.name, latest.frames)
      and @has_kept_pace(old self, session.name, latest.frames, now)
      and @has_set_speeds(session.name, latest)
      and @has_told_standing(old self, session.name, latest)
      and latest.view.holder == @turns.holder
  }

  if not @is_current(session) { return none }
  edit member = @members.at_to_edit(session.name)

  // This carries the claims of `advance` over to this function's.
  prove (old self).counts_as_live(session.name)
    == (member.place.counts_as_live(@recorded, session.name) and not member.is_away)

  to_send: List<SentFrame> = if member.is_away {
    []
  } else {
    member.advance(@recorded, session.name, now)
  }

  frames = to_send.map(sent => NumberedFrame {
    number: sent.number,
    speed: sent.speed,
    frame: @recorded.frame(sent.number),
  })

  prove as_sent(frames) == to_send
  prove member.is_away or member.place.has_caught_up == @counts_as_live(session.name)
  Update { view: @view(session.name), catch_up: @catch_up(session.name), frames }
}

// A delivery changes only its own listener's place and pace.
spec fn Gathering.has_only_moved_on(self, earlier: Gathering, name: Str) -> Bool {
  member = @members.at(name)
  @turns == earlier.turns
    and @leaves_others_alone(earlier, name)
    and member
      == Member { ..earlier.members.at(name), place: member.place, busy_until: member.busy_until }
}

// **Once and in order.** The frames are the recording's own, include all that are owed, and never
// hold the listener's own voice. Sending a frame doesn't make it heard.
spec fn Gathering.has_sent_once_and_in_order(
  self,
  earlier: Gathering,
  name: Str,
  frames: [NumberedFrame],
) -> Bool {
  (from, to) = (earlier.next_for(name), @next_for(name))
  from <= to
    and place.is_rising(as_sent(frames))
    and every sent in frames {
      from <= sent.number < to
        and sent.frame == @recorded.frame(sent.number)
        and not sent.frame.is_from(name)
    }
    and every number in from..to {
      if place.is_owed(@recorded.frame(number), name) { frames.any(sent => sent.number == number) }
    }
    and @members.at(name).place.unconfirmed
      == earlier.members.at(name).place.unconfirmed + as_sent(frames)
}

// **Nothing is trimmed for a live listener.** Any other skips just the middle of each long pause.
spec fn Gathering.has_trimmed_only_pauses(
  self,
  earlier: Gathering,
  name: Str,
  frames: [NumberedFrame],
) -> Bool {
  every number in earlier.next_for(name)..@next_for(name) {
    is_trimmed = not earlier.counts_as_live(name) and @recorded.is_deep_in_pause(number)
    frames.any(sent => sent.number == number)
      == not (is_trimmed or @recorded.frame(number).is_from(name))
  }
}

// **Pace.** Someone who's away is sent no frame, and keeps their place. For anyone else, each frame
// keeps them busy for as long as it takes to play, and none puts them over a second ahead.
spec fn Gathering.has_kept_pace(
  self,
  earlier: Gathering,
  name: Str,
  frames: [NumberedFrame],
  now: MonotonicTime,
) -> Bool {
  member = @members.at(name)
  if earlier.members.at(name).is_away {
    return frames.is_empty() and member == earlier.members.at(name)
  }

  start = max(earlier.members.at(name).busy_until, now)
  spare_micros = (1s - (start - now)).micros() - place.micros_to_play(as_sent(frames))
  member.busy_until == start + place.playing_time(as_sent(frames))
    and (frames.is_empty() or spare_micros >= 0)
    and if spare_micros >= 20_000 and member.place.unconfirmed.size < 50 {
      @holds_nothing_back(earlier, name)
    }
}

// **Nothing is held back** from a listener who can take more. If they're behind, the newest 100 ms
// of a pause that's still going on may wait.
spec fn Gathering.holds_nothing_back(self, earlier: Gathering, name: Str) -> Bool {
  every number in @next_for(name)..@recorded.size() {
    not earlier.counts_as_live(name)
      and @recorded.frame(number).is_pause()
      and number >= @recorded.size() - 5
  }
}

// **Speed.** A frame goes at the chosen speed exactly if it isn't marked, and the same update tells
// its listener that they're behind.
spec fn Gathering.has_set_speeds(self, name: Str, latest: Update) -> Bool {
  every sent in latest.frames {
    is_hurried = latest.view.standing is :behind and not sent.frame.is_marked
    sent.speed == if is_hurried { @members.at(name).chosen_speed } else { 100 }
  }
}

spec fn as_sent(frames: [NumberedFrame]) -> [SentFrame] {
  frames.map(sent => SentFrame { number: sent.number, speed: sent.speed })
}

// Moves a member on as far as their pace allows, and returns the frames to send.
fn Member.advance(
  edit self,
  recorded: Recording,
  name: Str,
  now: MonotonicTime,
) -> List<SentFrame> {
  start = max(@busy_until, now)
  frames = @place.advance(recorded, name, @chosen_speed, allowance: max_lead - (start - now))
  @busy_until = start + place.playing_time(frames)
  frames
}

fn Gathering.view(self, name: Str) -> View {
  View {
    phase: @phase(),
    is_praying: @is_praying and @phase() is :open,
    standing: @standing(name),
    holder: @turns.holder,
    has_hand_up: @turns.hands.has(name),
  }
}
