// The lines that clients send and receive.

// A name is sent as one word of a line.
pub fn is_name(name: Str) -> Bool { not name.is_empty() and name.bytes.all(byte => byte > ' ') }

expect is_name("Zoë") and not is_name(each("", "ann lee", "ann\n"))

// A connection's first line.
pub data Join { token: Text }

pub fn parse_join(line: [u8]) -> Join? {
  match (try line.utf8()).words().list() {
    ["join", token] => Join { token }
    else => none
  }
}
