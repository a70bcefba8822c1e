// What the relay tells a listener.
import ./estimate { Estimate }
import ./floor { Holder }
import ./recording { Frame }
import ./sound { Speed }

pub type Phase = waiting | open | ended

// A listener has finished once the gathering has ended and they've heard all of it.
pub type Standing = away | behind | live | finished

// How things stand at present, whatever the listener is hearing. Each field is a status line.
pub data View {
  phase: Phase,
  is_praying: Bool,
  standing: Standing,
  holder: Holder,
  has_hand_up: Bool,
}

pub data NumberedFrame { number: Size, speed: Speed, frame: Frame }

pub data Update {
  view: View,
  catch_up: Estimate?,  // for a listener who is behind
  frames: List<NumberedFrame>,
}
