// Which tokens the relay starts with. These tests run the real main.
import system
import server/scenarios { close, write_bytes }
import ./helpers { Few }
import ./main { frame_numbers, send, with_tokens }

with scenarios

// The error has to be all that's printed, so there's no room in it for a part of an entry.
fn expect_refused(list: Str, error: Str) {
  with_tokens(list, relay => {
    expect relay.exit_code() == 2
    expect relay.stdout() == "" and relay.stderr() == "error: TOKENS: {error}\n"
  })
}

fn too_short(entry: Int) -> Text {
  "entry {entry} is too short: a token needs at least 16 bytes"
}

fn too_long(entry: Int) -> Text {
  "entry {entry} is too long: a token can have at most 1000 bytes"
}

fn not_one_word(entry: Int) -> Text {
  "entry {entry} is not one word: a token has to be UTF-8, with no space, tab or line break"
}

// ## Tokens that are refused

test "the relay won't start with a token that's short enough to guess" {
  (list, entry) = each(
    ("lee:7391,ann:0123456789abcdef", 1),
    ("lee:0123456789abcdef,ann:fedcba987654321", 2),
    ("lee:0123456789abcdef,lee:7391,ann:a b", 2),
    ("lee:0123456789abcdef,fedcba9876543210:ann", 2),
    ("lee:0123456789abcdef,ann:", 2),
  )
  expect_refused(list, too_short(entry))
}

test "the relay won't start with a token of over 1,000 bytes" {
  token = each("x".repeat(1001), "x".repeat(1020), "é".repeat(501), "x".repeat(20_000))
  expect_refused("lee:{token}", too_long(1))
}

test "the relay won't start with a token that isn't one word of a join line" {
  token = each(
    "the lord is my shepherd",
    "the-lord-is\tmy-shepherd",
    " 0123456789abcdef",
    "0123456789abcdef\n",
    "0123456789abcdef\r",
    "0123456789abcdef 7",
    system.decode_file_name(concat(["0123456789abcdef", [0xe9]])),
  )
  expect_refused("lee:{token}", not_one_word(1))
}

test "the error is about the first bad token, and about its size before its spaces" {
  long = "a b".repeat(400)
  (list, error) = each(
    ("lee:a b,ann:{long}", too_short(1)),
    ("lee:{long},ann:7391", too_long(1)),
    ("lee:0123456789abcdef,lee:the lord is my shepherd,ann:7391", not_one_word(2)),
    ("lee,ann:{long}", too_long(2)),
  )
  expect_refused(list, error)
}

test "the relay won't take its tokens as JSON" {
  list =
    each(`{"7391":"lee"}`, `{"0123456789abcdef":"lee"}`, `{"7391":"a-name-as-long-as-a-token"}`)
  expect_refused(
    each("", " \t\r\n") + list,
    "it has to be name:token pairs separated by commas, and can't be JSON",
  )
}

test "the relay won't start with one token for two members, and doesn't print it" {
  with_tokens("lee:0123456789abcdef,ann:0123456789abcdef", relay => {
    expect relay.exit_code() == 2 and relay.stdout() == ""
    expect not relay.stderr().contains("0123456789abcdef")
  })
}

// ## Tokens that work

test "16 bytes are enough for a token, and a shorter guess is just a wrong one" {
  token = each("0123456789abcdef", "éééééééé")
  with_tokens("lee:{token},ann:fedcba9876543210", _ => {
    expect send("lee", "join {token}\n").starts_with("welcome lee\n")
    expect send("ann", "join fedcba9876543210\n").starts_with("welcome ann\n")
    expect send("stranger", "join 7391\n") == "bye bad_token\n"
  })
}

test "the leader can join and reconnect with a phrase in one word, or with the longest token" {
  token = each("the-lord-is-my-shepherd", "psalm:23:the-lord", "x".repeat(1000))
  with_tokens("lee:{token}", _ => {
    lines = send("lee", "join {token}\nbegin\n")
    expect lines.starts_with("welcome lee\n") and frame_numbers(lines).first() == 0
    expect send("tablet", "join {token} 0\n").starts_with("welcome lee\n")

    // The line has room for any frame's number.
    expect send("phone", "join {token} {1 << 56}\r\n") == "bye not_sent\n"
  })
}

// ## Any tokens at all

// A name may come twice, and may be long enough to pass for a token.
type Owner = lee | ann | the_reverend_annabelle

type TokenSize = Int where 0 <= it <= 40

type Roster = List<(Owner, TokenSize)> where it.size <= 4

// Each entry's token has a letter of its own, so that none is repeated.
fn letters(index: Int, size: Int) -> Text { "wxyz"[index..index + 1].repeat(size) }

test "the relay never listens while any token is under 16 bytes, however it's listed" (
  roster: Roster,
  is_json: Bool,
) {
  var entries = List<Text>()
  for index, (owner, size) in roster {
    token = letters(index, size)
    entries.push(if is_json { "\"{token}\":\"{owner.name}\"" } else { "{owner.name}:{token}" })
  }

  entries.push(if is_json { `"0123456789abcdef":"lee"` } else { "lee:0123456789abcdef" })
  list = entries.join(",")
  with_tokens(if is_json { "\{{list}}" } else { list }, relay => {
    is_listening = relay.stdout().contains("listening on")
    if roster.any(((_, size)) => size < 16) {
      expect not is_listening
    } else {
      expect is_listening or is_json
    }
  })
}

// A token of letters, on either side of what a line can hold, with anything at all put among them.
type Oddity = nothing | byte(u8) | char(Char)

type LetterCount = Int where 0 <= it <= 1100

data OddToken { before: LetterCount, oddity: Oddity, after: Few }

type OddTokens = List<OddToken> where it.size <= 3

fn OddToken.bytes(self, index: Int) -> List<u8> {
  middle: List<u8> = match @oddity {
    :nothing => []
    :byte(byte) => [byte]
    :char(char) => copy "{char}".bytes
  }

  concat([letters(index, 16 + @before), middle, letters(index, @after)])
}

test "if the relay starts, every token joins and reconnects, and either way none is printed" (
  drawn: OddTokens,
) {
  given = List.filled_by(drawn.size, index => drawn[index].bytes(index))
  entries = given.map(token => ",ann:{system.decode_file_name(token)}")
  with_tokens("lee:0123456789abcdef" + entries.join(""), relay => {
    if relay.exit_code() is none {
      _ = send("lee", "join 0123456789abcdef\nbegin\n")
      for token in given {
        for resume in ["", " 0"] {
          reply = write_bytes("ann", concat(["join ", token, resume, "\n"]), 100ms)
          expect reply.bytes().starts_with("welcome ann\n")
          close("ann")
        }
      }
    } else {
      expect relay.exit_code() == 2
      expect drawn.any(token => token.oddity is not :nothing)
        or given.any(token => token.size > 1000)
    }

    printed = relay.stdout() + relay.stderr()
    expect not printed.contains("0123456789abcdef")
    expect every index in 0..given.size { not printed.contains(letters(index, 16)) }
  })
}
