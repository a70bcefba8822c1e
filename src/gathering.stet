// The gathering that all connections share, and its rules.
import shared_state { SharedState, Table, Visitor }

// One connection of a member's. Their newest session replaces any earlier one.
pub data Session { name: Text, number: Int }

type Member { session_count: Int = 0 }

pub type Gathering { leader: Text, members: Table<Text, Member> = Table() }

pub fn Gathering.new(leader: Str) -> Gathering { Gathering { leader } }

fn Gathering.visit_tables(edit self, edit visitor: Visitor) { @members.visit(edit visitor) }

pub fn share(take gathering: Gathering) -> SharedState<Gathering> {
  shared_state.new(gathering, Gathering.visit_tables)
}

// ## Coming and going

pub fn Gathering.join(edit self, name: Str) -> Session {
  edit member = @members.get_or_insert(name, Member {})
  member.session_count += 1
  Session { name, number: member.session_count }
}

pub fn Gathering.is_current(self, session: Session) -> Bool {
  @members.at(session.name).session_count == session.number
}
