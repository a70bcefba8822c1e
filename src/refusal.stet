// Why a command was refused. The client is sent the case's name.
pub type Refusal =
  | replaced  // the member has a newer connection
  | not_leader
  | already_begun
  | not_open  // the gathering hasn't begun, or has ended
  | not_here  // the member who was called on isn't connected, or is away
  | too_soon  // for `next`, since a turn or a call has only just ended by itself
  | not_sent  // the listener confirmed a frame that they haven't reached
  | behind    // the member is away, or still hearing the past
  | not_your_turn
  | too_fast   // the voice is coming faster than real time
  | bad_speed  // the speed isn't from 100 to 200
  | full       // the relay has no memory for more sound
