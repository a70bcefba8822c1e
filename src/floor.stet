// Whose turn it is to speak, and who is waiting for one.

// Whose turn it is. A member whom the leader has called on holds the floor without speaking, until
// they're ready and become the speaker.
pub type Holder = nobody | called(Text) | speaker(Text)

pub fn Holder.member(self) -> Str? {
  match self {
    :nobody => none
    :called(name) | :speaker(name) => name
  }
}

pub fn Holder.is_speaker(self, name: Str) -> Bool { self is :speaker(speaker) and speaker == name }

pub fn Holder.is_called(self, name: Str) -> Bool { self is :called(called) and called == name }

pub type Floor {
  pub readonly holder: Holder = :nobody,
  // The fewest frames that a called member has been behind since the call. It isn't in Holder,
  // which everyone is told of whenever it changes.
  pub readonly least_lag: Int = 0,
  pub readonly hands: List<Text> = [],  // first in line first
  // when a holder last gave up or lost the floor, other than by the leader's `next` or `call`
  pub readonly ended_by_itself_at: MonotonicTime = MonotonicTime.distant_past(),
}
  // Nobody is in line twice, or while they're the speaker.
  claim every later in 0..@hands.size {
    @holder != :speaker(@hands[later])
      and every earlier in 0..later { @hands[earlier] != @hands[later] }
  }

pub fn Floor.new() -> Floor { Floor {} }

// ## What a change may do

pub spec fn Floor.is_held_by(self, name: Str) -> Bool {
  @holder == :speaker(name) or @holder == :called(name)
}

pub spec fn Floor.has_same_holder(self, earlier: Floor) -> Bool {
  @holder == earlier.holder and @least_lag == earlier.least_lag
}

// Whether `ended_by_itself_at` is now if a holder has just lost the floor, and otherwise as it was.
pub spec fn Floor.has_timed_any_end(self, earlier: Floor, now: MonotonicTime) -> Bool {
  has_ended = match earlier.holder {
    :nobody => false
    :called(name) | :speaker(name) => not @is_held_by(name)
  }

  @ended_by_itself_at == if has_ended { now } else { earlier.ended_by_itself_at }
}

// Whether all that has changed is that this member has joined the line, if they needed to.
pub spec fn Floor.has_lined_up(self, earlier: Floor, name: Str, goes_first: Bool) -> Bool {
  if earlier.holder == :speaker(name) or earlier.hands.has(name) { return self == earlier }

  at = if goes_first { 0 } else { earlier.hands.size }
  self == Floor { ..earlier, hands: @hands }
    and @hands.get(at) == name
    and @hands.without(at) == earlier.hands
}

// Whether this member now has neither the floor nor a place in line, and nobody else is affected.
pub spec fn Floor.has_let_go(self, earlier: Floor, name: Str) -> Bool {
  @hands == earlier.hands.filter(hand => hand != name)
    and if earlier.is_held_by(name) { @holder is :nobody } else { @has_same_holder(earlier) }
}

// Whether a called member is now the speaker with their hand down, if they're ready. If they
// aren't, they have to hold the floor still, with the line as it was.
pub spec fn Floor.has_gone_to(self, earlier: Floor, name: Str, is_ready: Bool) -> Bool {
  if is_ready {
    @holder == :speaker(name) and @hands == earlier.hands.filter(hand => hand != name)
  } else {
    @holder == :called(name) and @hands == earlier.hands
  }
}

// ## Getting the floor

pub fn Floor.raise_hand(edit self, name: Str, goes_first: Bool) {
  claim @has_lined_up(old self, name, goes_first)

  if @holder.is_speaker(name) or @hands.has(name) { return }
  @hands.insert(if goes_first { 0 } else { @hands.size }, name)
}

// Takes the floor from anyone else, and keeps it for this member, who is `lag` frames behind.
pub fn Floor.call_on(edit self, name: Str, lag: Int) {
  if @holder.member() == name { return }
  @holder = :called(name)
  @least_lag = lag
}

// A free floor goes to the first in line who's live, once they've heard the last word. Those who
// aren't live keep their places. A called member becomes the speaker on the same terms.
pub fn Floor.offer(edit self, is_live: pure fn(Str) -> Bool, has_heard: pure fn(Str) -> Bool) {
  match @holder {
    :nobody => {
      index = @hands.find_where(hand => is_live(hand)) else return
      if has_heard(@hands[index]) { @holder = :speaker(@hands.remove(index)) }
    }
    :called(name) => if is_live(name) and has_heard(name) {
      @hands.retain(hand => hand != name)
      @holder = :speaker(name)
    }
    :speaker(_) => {}
  }
}

// ## Losing it

pub fn Floor.end_turn_by_leader(edit self) { @holder = :nobody }

// The time is noted, since a `next` that was meant for this turn may still be on its way.
fn Floor.end_turn_by_itself(edit self, now: MonotonicTime) {
  @holder = :nobody
  @ended_by_itself_at = now
}

pub fn Floor.give_up_turn_and_place(edit self, name: Str, now: MonotonicTime) {
  claim @has_let_go(old self, name)

  if @holder.member() == name { @end_turn_by_itself(now) }
  @hands.retain(hand => hand != name)
}

// The holder is now `lag` frames behind. Their turn ends if they've fallen back by over
// `max_setback`: a speaker from the present, and a called member from their `least_lag`.
pub fn Floor.note_holder_lag(edit self, lag: Int, max_setback: Size, now: MonotonicTime) {
  claim @hands == old @hands
  claim match old @holder {
    :called(_) if lag <= old @least_lag + max_setback =>
      @holder == old @holder and @least_lag == min(old @least_lag, lag)
    :speaker(_) if lag <= max_setback => self == old self
    else => @holder is :nobody
  }

  match @holder {
    :nobody => {}
    :called(_) => {
      @least_lag = min(@least_lag, lag)
      if lag - @least_lag > max_setback { @end_turn_by_itself(now) }
    }
    :speaker(_) => if lag > max_setback { @end_turn_by_itself(now) }
  }
}
