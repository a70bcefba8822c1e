// Whose turn it is to speak, and who is waiting for one.

// A member whom the leader has called on, and for whom the floor is kept until they're ready.
pub data Invitation {
  name: Text,
  least_lag: Int,  // the fewest frames that they've been behind since the call
}

pub type Floor {
  pub readonly speaker: Text? = none,
  pub readonly called: Invitation? = none,
  pub readonly hands: List<Text> = [],  // first in line first
  // when someone last gave up or lost a turn or a call, other than by the leader's `next` or `call`
  pub readonly vacated_at: MonotonicTime = MonotonicTime.distant_past(),
}
  // Nobody is in line twice, or during their own turn.
  claim every later in 0..@hands.size {
    @speaker != @hands[later] and every earlier in 0..later { @hands[earlier] != @hands[later] }
  }

  // Nobody has the floor while it's kept for someone.
  claim @speaker is none or @called is none

pub fn Floor.new() -> Floor { Floor {} }

// Whoever has the turn or the call.
spec fn Floor.holder(self) -> Text? { @speaker else @called?.name }

// Whether `vacated_at` is now if someone has just lost a turn or a call, and otherwise as it was.
pub spec fn Floor.has_timed_vacancy(self, earlier: Floor, now: MonotonicTime) -> Bool {
  has_lost = earlier.holder() is some(name) and @holder() != name
  @vacated_at == if has_lost { now } else { earlier.vacated_at }
}

// Whether all that has changed is that this member has joined the line, if they needed to.
pub spec fn Floor.has_lined_up(self, earlier: Floor, name: Str, goes_first: Bool) -> Bool {
  if earlier.speaker == name or earlier.hands.has(name) { return self == earlier }

  at = if goes_first { 0 } else { earlier.hands.size }
  @speaker == earlier.speaker
    and @called == earlier.called
    and @hands.get(at) == name
    and @hands.without(at) == earlier.hands
}

// Whether all that has changed is that this member has no turn, no call and no place in line.
pub spec fn Floor.has_let_go(self, earlier: Floor, name: Str) -> Bool {
  @hands == earlier.hands.filter(hand => hand != name)
    and if earlier.speaker == name { @speaker is none } else { @speaker == earlier.speaker }
    and if earlier.called?.name == name { @called is none } else { @called == earlier.called }
}

// Whether a member who was called on now has the floor and their hand down, if they're ready. If
// they aren't, the floor has to be kept for them, with the line as it was.
pub spec fn Floor.has_gone_to(self, earlier: Floor, name: Str, is_ready: Bool) -> Bool {
  if is_ready {
    @speaker == name and @hands == earlier.hands.filter(hand => hand != name)
  } else {
    @called?.name == name and @hands == earlier.hands
  }
}

pub fn Floor.raise_hand(edit self, name: Str, goes_first: Bool) {
  claim @has_lined_up(old self, name, goes_first)

  if @speaker == name or @hands.has(name) { return }
  @hands.insert(if goes_first { 0 } else { @hands.size }, name)
}

// Ends the present turn, or the wait for a member who has been called on, as the leader asks.
pub fn Floor.move_on(edit self) {
  @speaker = none
  @called = none
}

// The same, when the member gives it up or loses it.
pub fn Floor.vacate(edit self, now: MonotonicTime) {
  @move_on()
  @vacated_at = now
}

// Ends anyone else's turn, and keeps the floor for this member, who is `lag` frames behind.
pub fn Floor.call_on(edit self, name: Str, lag: Int) {
  if @speaker == name or @called?.name == name { return }
  @speaker = none
  @called = Invitation { name, least_lag: lag }
}

// Notes how far behind the member who was called on is now, and gives up on them if they've fallen
// back by over `max_loss` frames.
pub fn Floor.wait_for_called(edit self, lag: Int, max_loss: Size, now: MonotonicTime) {
  claim @hands == old @hands and @speaker == old @speaker
  claim @called == match old @called {
    some(called) if lag <= called.least_lag + max_loss => Invitation {
      ..called,
      least_lag: min(called.least_lag, lag),
    }
    else => none
  }

  edit called = @called else return
  called.least_lag = min(called.least_lag, lag)
  if lag - called.least_lag > max_loss { @vacate(now) }
}

// Gives up a member's turn, their call and their place in line.
pub fn Floor.withdraw(edit self, name: Str, now: MonotonicTime) {
  claim @has_let_go(old self, name)

  if @speaker == name or @called?.name == name { @vacate(now) }
  @hands.retain(hand => hand != name)
}

// If the floor is free, gives it to the first in line who's live, once they've heard the last word.
// Those who aren't live keep their places. But once a member has been called on, everyone waits for
// them.
pub fn Floor.offer(edit self, is_live: pure fn(Str) -> Bool, has_heard: pure fn(Str) -> Bool) {
  if @speaker is not none { return }
  if @called?.name is some(name) {
    if is_live(name) and has_heard(name) {
      self = Floor {
        ..self,
        speaker: name,
        called: none,
        hands: @hands.filter(hand => hand != name),
      }
    }

    return
  }

  index = @hands.find_where(hand => is_live(hand)) else return
  if has_heard(@hands[index]) { @speaker = @hands.remove(index) }
}
