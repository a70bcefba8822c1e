// What each listener is sent, and how fast.
part of gathering

// Frames go out at most this far ahead of when they can be played, so confirming them early doesn't
// get anyone to the present sooner.
const max_lead = 1s

spec fn Gathering.next_for(self, name: Str) -> Int { @members.get(name)?.place.next else 0 }

// Returns what to send a listener next, or none if their session has been replaced.
pub fn Gathering.deliver(edit self, session: Session, now: MonotonicTime) -> Update? {
  spec start = max((old @members).at(session.name).busy_until, now)
  spec allowance = 1s - (start - now)
  spec from = (old self).next_for(session.name)
  spec was_live = (old self).counts_as_live(session.name)

  claim @leaves_others_alone(old self, session.name)
  claim (result is none) == not (old self).is_current(session)
  claim @turns == old @turns
    and @members.at(session.name).is_connected == (old @members).at(session.name).is_connected
    and @members.at(session.name).is_away == (old @members).at(session.name).is_away
    and @members.at(session.name).chosen_speed == (old @members).at(session.name).chosen_speed
    and @members.at(session.name).session_count == (old @members).at(session.name).session_count
  claim if result is none { identical(self, old self) }

  // **Delivery.** The frames are the recording's own, in order, and include all that are owed.
  claim if result is some(latest) {
    from <= @next_for(session.name)
      and place.is_rising(as_sent(latest.frames))
      and every sent in latest.frames {
        from <= sent.number < @next_for(session.name) and sent.frame == @recorded.frame(sent.number)
      }
  }

  claim if result is some(latest) {
    every number in from..@next_for(session.name) {
      if place.is_owed(@recorded.frame(number), session.name) {
        latest.frames.any(sent => sent.number == number)
      }
    }
  }

  // Nobody is sent their own voice, or more than they can take.
  claim if result is some(latest) {
    (latest.frames.is_empty() or place.micros_to_play(as_sent(latest.frames)) <= allowance.micros())
      and every sent in latest.frames { not sent.frame.is_from(session.name) }
  }

  // **Speed.** A frame goes at the chosen speed exactly if it isn't marked, and the same update
  // tells its listener that they're behind.
  claim if result is some(latest) {
    every sent in latest.frames {
      sent.speed
        == if latest.view.standing is :behind and not sent.frame.is_marked {
          @members.at(session.name).chosen_speed
        } else {
          100
        }
    }
  }

  // **Pace.** Each frame keeps its listener busy for as long as it takes to play.
  claim if result is some(latest) and not (old @members).at(session.name).is_away {
    @members.at(session.name).busy_until == start + place.playing_time(as_sent(latest.frames))
  }

  // **Someone who's away is sent no frame,** and keeps their place.
  claim if result is some(latest) and (old @members).at(session.name).is_away {
    latest.frames.is_empty() and @members.at(session.name) == (old @members).at(session.name)
  }

  // **Nothing is held back** from anyone else, unless they've been sent all that they can take. If
  // they're behind, the newest 100 ms of a pause that's still going on may wait.
  claim if result is some(latest)
      and not (old @members).at(session.name).is_away
      and place.micros_to_play(as_sent(latest.frames)) + 20_000 <= allowance.micros()
      and @members.at(session.name).place.unconfirmed.size < 50 {
    every number in @next_for(session.name)..@recorded.size() {
      not was_live and @recorded.frame(number).is_pause() and number >= @recorded.size() - 5
    }
  }

  // **Nothing is trimmed for a live listener.**
  claim if result is some(latest) and was_live {
    every number in from..@next_for(session.name) {
      @recorded.frame(number).is_from(session.name)
        or latest.frames.any(sent => sent.number == number)
    }
  }

  // **Catching up.** Any other listener skips just the middle of each long pause.
  claim if result is some(latest) and not was_live {
    every number in from..@next_for(session.name) {
      latest.frames.any(sent => sent.number == number)
        == not (@recorded.frame(number).is_from(session.name) or @recorded.is_deep_in_pause(number))
    }
  }

  // A listener who's live, or whom this delivery brings to the present, is allowed a second and a
  // half from now on. Any other has to catch up.
  claim if result is not none and not (old @members).at(session.name).is_away {
    @members.at(session.name).place.has_caught_up
      == (was_live or @time_behind(session.name) <= 300ms)
  }

  // Nobody is told that they're live and then held to less than that.
  claim if result is some(latest) and latest.view.standing is :live {
    @members.at(session.name).place.has_caught_up
  }

  // What a listener is told goes by how far behind they are.
  claim if result is some(latest) and not @members.at(session.name).is_away {
    (latest.view.standing is :behind) == not @counts_as_live(session.name)
  }

  claim if result is some(latest) and latest.catch_up is some(guess) {
    guess.behind_by == @time_behind(session.name)
  }

  // Everyone is told who has the floor, or whom it's kept for.
  claim if result is some(latest) {
    latest.view.speaker == @turns.speaker and latest.view.kept_for == @turns.called?.name
  }

  // Sending a frame doesn't make it heard.
  claim if result is some(latest) {
    @members.at(session.name).place.unconfirmed
      == (old @members).at(session.name).place.unconfirmed + as_sent(latest.frames)
  }

  if not @is_current(session) { return none }
  edit member = @members.at_to_edit(session.name)

  // This carries the claims of `advance` over to this function's.
  prove was_live == (member.place.counts_as_live(@recorded, session.name) and not member.is_away)

  to_send: List<SentFrame> = if member.is_away {
    []
  } else {
    member.advance(@recorded, session.name, now)
  }

  frames = to_send.map(sent => NumberedFrame {
    number: sent.number,
    speed: sent.speed,
    frame: @recorded.frame(sent.number),
  })

  prove as_sent(frames) == to_send
  Update { view: @view(session.name), catch_up: @catch_up(session.name), frames }
}

spec fn as_sent(frames: [NumberedFrame]) -> [SentFrame] {
  frames.map(sent => SentFrame { number: sent.number, speed: sent.speed })
}

// Moves a member on as far as their pace allows, and returns the frames to send.
fn Member.advance(
  edit self,
  recorded: Recording,
  name: Str,
  now: MonotonicTime,
) -> List<SentFrame> {
  start = max(@busy_until, now)
  frames = @place.advance(recorded, name, @chosen_speed, allowance: max_lead - (start - now))
  @busy_until = start + place.playing_time(frames)
  frames
}

fn Gathering.view(self, name: Str) -> View {
  View {
    phase: @phase(),
    is_praying: @is_praying and @phase() is :open,
    standing: @standing(name),
    speaker: @turns.speaker,
    kept_for: @turns.called?.name,
    has_hand_up: @turns.hands.has(name),
    chosen_speed: @members.at(name).chosen_speed,
  }
}
