// The lines that clients send and receive.
import codec
import ./estimate { Estimate }
import ./floor { Holder }
import ./gathering { Command }
import ./refusal { Refusal }
import ./sound { Samples, Speed }
import ./update { NumberedFrame, Update, View }

// ## What a line can carry

pub const max_line_size = 1024

// The longest token has to fit in a line with `join`, two spaces, a frame's number of up to 17
// digits and a carriage return.
pub const max_token_size = max_line_size - 24

// A token only comes in, so it just has to get through `parse_join` whole.
pub fn is_read_as_one_word(token: [u8]) -> Bool {
  not token.is_empty() and token.utf8() is not none and not token.any(byte => byte.is_space())
}

// A name also goes out, to clients that may split a line at other bytes than the relay does. So
// this is stricter, and rules out every byte up to the space.
pub fn is_safe_to_send(name: Str) -> Bool {
  not name.is_empty() and name.bytes.all(byte => byte > ' ')
}

expect is_safe_to_send("Zoë") and not is_safe_to_send(each("", "ann lee", "ann\n"))

// ## From a client

// A connection's first line.
pub data Join { token: Text, last_heard: Size? }

pub fn parse_join(line: [u8]) -> Join? {
  match (try line.utf8()).words().list() {
    ["join", token] => Join { token, last_heard: none }
    ["join", token, number] => Join { token, last_heard: try parse_number(number) }
    else => none
  }
}

pub fn parse_command(line: [u8]) -> Command? {
  match (try line.utf8()).words().list() {
    ["heard", number] => :heard(try parse_number(number))
    ["voice", samples] => :voice(try Samples.of(try codec.from_base64(samples)))
    ["speed", percent] => :speed(try parse_number(percent))
    ["away"] => :away
    ["back"] => :back
    ["hand"] => :hand
    ["done"] => :done
    ["begin"] => :lead(:begin)
    ["pray"] => :lead(:pray)
    ["amen"] => :lead(:amen)
    ["next"] => :lead(:next)
    ["call", name] => :lead(:call(name))
    ["end"] => :lead(:end)
    else => none
  }
}

fn parse_number(word: Str) -> Size? { Size.of(try word.parse_digits(10)) }

// ## To a client

pub fn refusal_line(reason: Refusal) -> Text { "refused {reason.name}\n" }

// Returns what has changed since the listener was `told`, then any estimate, and then the frames.
// `last_speed` is that of the last frame on this connection.
pub fn update_lines(latest: Update, told: View?, edit last_speed: Speed) -> Text {
  var lines = if told == latest.view { "" } else { changed_lines(latest.view, told) }
  if latest.catch_up is some(guess) { lines.add(estimate_line(guess)) }
  for numbered in latest.frames {
    if numbered.speed != last_speed { lines.add("play {numbered.speed}\n") }
    last_speed = numbered.speed
    lines.add(frame_line(numbered))
  }

  lines
}

fn changed_lines(view: View, told: View?) -> Text {
  known = told.map(earlier => view_lines(earlier)) else []
  view_lines(view).filter(line => not known.has(line)).join("")
}

fn view_lines(view: View) -> List<Text> {
  [
    "gathering {view.phase.name}\n",
    if view.is_praying { "prayer on\n" } else { "prayer off\n" },
    "you {view.standing.name}\n",
    if view.has_hand_up { "hand up\n" } else { "hand down\n" },
    floor_line(view.holder),
  ]
}

fn floor_line(holder: Holder) -> Text {
  match holder {
    :nobody => "floor free\n"
    :called(name) => "floor kept {name}\n"
    :speaker(name) => "floor taken {name}\n"
  }
}

fn estimate_line(guess: Estimate) -> Text {
  time_needed = guess.time_needed.map(needed => "{whole_seconds(needed)}") else "unknown"
  "catch_up {whole_seconds(guess.behind_by)} {time_needed}\n"
}

fn whole_seconds(duration: Duration) -> Int { duration.round_up(1s).seconds() }

fn frame_line(numbered: NumberedFrame) -> Text {
  NumberedFrame { number, frame, .. } = numbered
  kind = if frame.holds_speech() { "speech" } else if frame.is_marked { "prayer" } else { "pause" }
  voice = frame.voice else return "frame {number} {kind}\n"
  "frame {number} {kind} {voice.speaker} {codec.base64(voice.samples.value)}\n"
}
