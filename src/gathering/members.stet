// Members, and their coming and going.
part of gathering

// One connection of a member's, which only `join` makes. Their newest replaces any earlier one.
pub type Session { name: Text, number: Int }

type Member {
  // the soonest that they can have played all that they've been sent, on any connection
  busy_until: MonotonicTime,
  place: Place = Place.at_start(),
  is_connected: Bool = true,
  is_away: Bool = false,
  chosen_speed: Speed = normal_speed,  // by their present connection
  session_count: Int = 0,
}

spec fn Gathering.leaves_others_alone(self, earlier: Gathering, name: Str) -> Bool {
  every other: Text {
    other == name or @members.get(other) == earlier.members.get(other)
  }
}

// A command touches only its own member, and gains them no time. They're away from `away` until
// `back`, and their speed is the last one that they asked for.
spec fn Gathering.members_follow(self, earlier: Gathering, name: Str, command: Command) -> Bool {
  member = @members.at(name)
  before = earlier.members.at(name)
  @leaves_others_alone(earlier, name) and match command {
    :away => member == Member { ..before, is_away: true }
    :back => member == Member { ..before, is_away: false }
    :speed(percent) => member.chosen_speed == percent
      and member == Member { ..before, chosen_speed: member.chosen_speed }
    :heard(number) => member.place.has_confirmed(before.place, number)
      and member == Member { ..before, place: member.place }
    :voice(_) | :hand | :done | :lead(_) => member == before
  }
}

// A member who has been here before resumes where they left off. `last_heard` stands in for any
// confirmation that was lost with their last connection.
pub fn Gathering.join(edit self, name: Str, now: MonotonicTime, last_heard: Size? = none) -> Session
    fails Refusal {
  claim @leaves_others_alone(old self, name)
  claim @turns.has_timed_any_end(old @turns, now)
  claim if succeeds and not (old @members).has(name) { @next_for(name) == 0 }

  // A member is let in unless they say that they've heard a frame that they hadn't reached.
  claim fails == (last_heard is some(number) and number >= (old self).next_for(name))
  claim if succeeds {
    result.name == name
      and result.number == ((old @members).get(name)?.session_count else 0) + 1
      and @is_current(result)
      and @members.at(name).is_connected
      and not @members.at(name).is_away
      and @members.at(name).chosen_speed == 100
      and not @members.at(name).place.has_caught_up
      and @turns.has_let_go(old @turns, name)
  }

  // Nothing that they've heard is repeated, and nothing that they haven't is passed over.
  claim if succeeds and (old @members).get(name) is some(earlier) {
    @members.at(name).place.unconfirmed.is_empty()
      and @next_for(name)
        == (earlier.place.unconfirmed.first_where(
          sent => sent.number > (last_heard else -1)
        )?.number else earlier.place.next)
  }

  // They get back just the time of the frames that were lost.
  claim if succeeds {
    @members.at(name).busy_until == match (old @members).get(name) {
      some(earlier) => earlier.busy_until - place.playing_time(
        earlier.place.unconfirmed.filter(sent => sent.number > (last_heard else -1))
      )
      none => now
    }
  }

  edit member = @members.get_or_insert(name, Member { busy_until: now })
  if last_heard is some(number) {
    if not member.place.has_passed(number) { fail :not_sent }
    member.place.confirm(number)
  }

  // The frames that went with the last connection are sent again, and don't count twice.
  member.busy_until -= place.playing_time(member.place.unconfirmed)
  member.place.rewind()
  member.is_connected = true
  member.is_away = false
  member.chosen_speed = normal_speed
  member.session_count += 1
  @turns.give_up_turn_and_place(name, now)
  Session { name, number: member.session_count }
}

pub fn Gathering.leave(edit self, session: Session, now: MonotonicTime) {
  claim if @is_current(session) {
    @turns.has_let_go(old @turns, session.name)
  } else {
    @turns == old @turns
  }

  claim @turns.has_timed_any_end(old @turns, now)

  // The end of a replaced connection doesn't disconnect its member.
  claim @leaves_others_alone(old self, session.name)
  claim @members.get(session.name)
    == if @is_current(session) {
      Member { ..(old @members).at(session.name), is_connected: false }
    } else {
      (old @members).get(session.name)
    }

  if not @is_current(session) { return }
  @members.at_to_edit(session.name).is_connected = false
  @turns.give_up_turn_and_place(session.name, now)
}

fn Gathering.is_current(self, session: Session) -> Bool {
  claim result == (@members.get(session.name)?.session_count == session.number)

  @members.at(session.name).session_count == session.number
}

fn Gathering.is_here(self, name: Str) -> Bool {
  claim result
    == (@members.has(name) and @members.at(name).is_connected and not @members.at(name).is_away)

  @members.get(name) is some(member) and member.is_connected and not member.is_away
}
