// Reads TOKENS, and refuses a token that a stranger could guess or its member couldn't send.
import settings
import server/config
import ./protocol { max_token_size }

const min_token_size = 16

// An entry is known only by its place, counting from 1, since even its name may be a token.
type Mistake = is_json | too_short(entry: Int) | too_long(entry: Int) | not_one_word(entry: Int)

// Holds if this `name:token` entry has a token that keeps the rule, or has none at all.
spec fn is_sound(entry: [u8]) -> Bool {
  token = entry.cut(':').1 else return true
  16 <= token.size <= 1000
    and token.utf8() is not none
    and every byte in token { byte is not ' ' | '\t' | '\n' | '\r' | 12 }
}

spec fn is_first_unsound(entries: [[u8]], place: Int) -> Bool {
  1 <= place <= entries.size
    and not is_sound(entries[place - 1])
    and every at in 0..place - 1 { is_sound(entries[at]) }
}

pub fn read_from_env() -> config.Tokens {
  // The library is only asked for a list that has no mistake, or one that isn't set.
  claim before config.tokens_from_env(_) {
    last settings.secret(_) returned given
      and if given is some(secret) {
        last first_mistake(checked) returned none and checked == secret.expose().exact_bytes()
      }
  }

  // This comes first, since the library's errors don't say which entry is wrong. The library keeps
  // only hashes, so the tokens can't be checked afterward either.
  if settings.secret("TOKENS") is some(list)
      and first_mistake(list.expose().exact_bytes()) is some(mistake) {
    fail config.invalid("TOKENS", describe(mistake))
  }

  config.tokens_from_env("TOKENS")
}

// Splits the list as the library does, and leaves it to refuse an entry that has no token.
fn first_mistake(list: [u8]) -> Mistake? {
  spec entries = list.split(',').list()
  claim if result is none {
    every entry in entries { is_sound(entry) }
  }

  claim if result is some(:too_short(place) | :too_long(place) | :not_one_word(place)) {
    is_first_unsound(entries, place)
  }

  if list.trim_start().starts_with("\{") { return :is_json }
  for index, entry in list.split(',').list() {
    token = entry.cut(':').1 else continue
    if token.size < min_token_size { return :too_short(index + 1) }
    if token.size > max_token_size { return :too_long(index + 1) }
    if not protocol.is_read_as_one_word(token) { return :not_one_word(index + 1) }
  }

  none
}

fn describe(mistake: Mistake) -> LogLine {
  match mistake {
    :is_json => "it has to be name:token pairs separated by commas, and can't be JSON"
    :too_short(entry) => "entry {entry} is too short: a token needs at least {min_token_size} bytes"
    :too_long(entry) => "entry {entry} is too long: a token can have at most {max_token_size} bytes"
    :not_one_word(entry) =>
      "entry {entry} is not one word: a token has to be UTF-8, with no space, tab or line break"
  }
}
