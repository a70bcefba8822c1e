import ./helpers { tone }

test "a frame number or a speed is digits alone, and has to be in range" {
  expect parse_command("heard 0") == :heard(0) and parse_command("speed 0150") == :speed(150)
  number = each("", "-1", "+1", "1.5", "1 2", "9223372036854775807", "99999999999999999999")
  expect parse_command("heard {number}") is none and parse_command("speed {number}") is none
}

test "each word is read as its own command" {
  (line, command) = each(
    ("away", Command.away),
    ("back", :back),
    ("hand", :hand),
    ("done", :done),
    ("begin", :lead(:begin)),
    ("pray", :lead(:pray)),
    ("amen", :lead(:amen)),
    ("next", :lead(:next)),
    ("call Zoë", :lead(:call("Zoë"))),
    ("end", :lead(:end)),
  )
  expect parse_command(line) == command
}

test "a voice has exactly one frame of samples" {
  expect parse_command("voice {codec.base64(tone(7))}") == :voice(tone(7))
  expect parse_command("voice {codec.base64(List.filled(each(0, 639, 641), u8(0)))}") is none
}

test "no line is both a join and a command" (line: List<u8>) {
  expect parse_join(line) is none or parse_command(line) is none
}

test "a word is exactly what a join line gives back as its token" (token: List<u8>) {
  request = parse_join(concat(["join ", token]))
  expect is_read_as_one_word(token) == (request is some(join) and join.token.bytes == token)
}

test "a control byte is never safe in a name, though only white space splits a word" {
  byte = u8(each(0..128))
  word = "a{Char(byte)}z"
  expect is_safe_to_send(word) == (byte > 32)
  expect is_read_as_one_word(word) == (byte is not 9 | 10 | 12 | 13 | 32)
}
