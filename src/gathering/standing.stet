// How far behind a member is, and what follows from that.
part of gathering

// How far behind a member is. Every frame from their place on counts, except their own voice.
spec fn Gathering.frames_behind(self, name: Str) -> Int {
  @recorded.count_of_others(@members.at(name).place.position(), name)
}

spec fn Gathering.time_behind(self, name: Str) -> Duration {
  sound.frame_duration * @frames_behind(name)
}

spec fn Gathering.counts_as_live(self, name: Str) -> Bool {
  member = @members.at(name)
  not member.is_away and @time_behind(name) <= if member.place.has_caught_up { 1.5s } else { 300ms }
}

spec fn has_heard_the_others(listener: Place, recorded: Recording, name: Str) -> Bool {
  every number in listener.position()..recorded.size() {
    if recorded.frame(number).holds_speech() { recorded.frame(number).is_from(name) }
  }
}

// What a listener is told goes by how far behind they are. One who was live, or whom a delivery
// brings to the present, is allowed a second and a half from then on, so nobody is told that
// they're live and then held to less.
spec fn Gathering.has_told_standing(self, earlier: Gathering, name: Str, latest: Update) -> Bool {
  member = @members.at(name)
  (if latest.view.standing is :live { member.place.has_caught_up })
    and (if latest.catch_up is some(guess) { guess.behind_by == @time_behind(name) })
    and if not member.is_away {
      (latest.view.standing is :behind) == not @counts_as_live(name)
        and member.place.has_caught_up
          == (earlier.counts_as_live(name) or @time_behind(name) <= 300ms)
    }
}

fn Gathering.lag(self, name: Str) -> Int {
  claim result == @frames_behind(name)

  @members.at(name).place.lag(@recorded, name)
}

fn Member.is_live(self, recorded: Recording, name: Str) -> Bool {
  not @is_away and @place.is_live(recorded, name)
}

fn Gathering.standing(self, name: Str) -> Standing {
  claim (result is :live | :finished) == @counts_as_live(name)

  member = @members.at(name)
  if member.is_away { return :away }
  if @phase() is :ended and member.place.lag(@recorded, name) == 0 { return :finished }
  if member.place.is_live(@recorded, name) { :live } else { :behind }
}

fn Gathering.catch_up(self, name: Str) -> Estimate? {
  if @standing(name) is not :behind { return none }
  member = @members.at(name)
  estimate.catching_up(member.place, @recorded, name, member.chosen_speed, @outlook_for(name))
}

fn Gathering.outlook_for(self, name: Str) -> Outlook {
  if @phase() is :ended { return :nothing_more }

  // While everyone waits for a called member there's only a pause, which is trimmed unless it's
  // marked.
  if @turns.holder.is_called(name) and not @is_praying { return :nothing_more }
  :more(max_frames - @recorded.size())
}
