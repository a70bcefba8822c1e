// TOKENS=NAME:TOKEN,… relay --listen HOST:PORT --leader NAME [--speech-level N]
//
// A voice relay for one gathering. README.md describes its protocol.

import cli
import net
import tasks
import server/config
import server/listener
import ./gathering
import ./member_tokens
import ./protocol
import ./sound
import ./talk { Shared }

// There's no way in that skips the token.
claim never uses gathering.Gathering.join except [talk.handle_connection]

data Options is cli.Cli {
  listen: net.Address,  // where members connect
  leader: Text,         // which of the names in TOKENS leads the gathering
  // the least loudness that counts as speech
  speech_level: sound.Level = sound.default_speech_level,
}

fn main() {
  // The relay doesn't listen until its tokens have been checked.
  claim before listener.serve { member_tokens.read_from_env returned _ }

  Options { listen: address, leader, speech_level } = cli.read<Options>("relay")
  tokens = member_tokens.read_from_env()
  if not tokens.names().all(name => protocol.is_safe_to_send(name)) {
    fail config.exit_error(2, "each name in TOKENS has to be one word")
  }

  if not tokens.has(leader) {
    fail config.exit_error(2, "--leader has to be a name in TOKENS")
  }

  with Shared = gathering.share(gathering.Gathering.new(leader, speech_level)) {
    has_listened = listener.serve(
      address.host,
      address.port,
      talk.options,
      port => Console.line("listening on {address.line_with_port(port)}"),
      connection => talk.handle_connection(edit connection, tokens),
      talk.send_goodbye,
      background: talk.keep_time,
    )
    if not has_listened { tasks.quit(1) }
  }
}
