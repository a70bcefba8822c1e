// What one connection has been sent, and so when it's due an update or a `catch_up`.
import ./estimate { Estimate }
import ./gathering { Command }
import ./protocol
import ./sound { Speed, normal_speed }
import ./update { Update, View }

const estimate_interval = 5s

data SentEstimate { at: MonotonicTime, speed: Speed }

pub type Feed {
  told: View? = none,
  last_speed: Speed = normal_speed,  // of a frame
  last_tick: u32? = none,
  has_asked_for_speed: Bool = false,    // since the last update
  last_estimate: SentEstimate? = none,  // since they fell behind
}

pub fn Feed.new() -> Feed { Feed {} }

// An update is due at each tick. A `speed` doesn't wait for one, so that each of several in a row
// gets its own estimate.
pub fn Feed.is_due(self, tick: u32) -> Bool { @last_tick != tick or @has_asked_for_speed }

pub fn Feed.note_command(edit self, command: Command) {
  if command is :speed(_) { @has_asked_for_speed = true }
}

// Every update has an estimate while its listener is behind. It's sent as soon as they fall behind
// or change their speed, and otherwise five seconds after the last one.
fn Feed.is_estimate_due(self, guess: Estimate, now: MonotonicTime) -> Bool {
  last = @last_estimate else return true
  guess.speed != last.speed or now >= last.at + estimate_interval
}

// Returns the lines to send for an update, and counts them as sent.
pub fn Feed.lines_for(edit self, take latest: Update, tick: u32, now: MonotonicTime) -> Text {
  match latest.catch_up {
    none => @last_estimate = none
    some(guess) => if @is_estimate_due(guess, now) {
      @last_estimate = SentEstimate { at: now, speed: guess.speed }
    } else {
      latest.catch_up = none
    }
  }

  lines = protocol.update_lines(latest, @told, edit @last_speed)
  @told = latest.view
  @last_tick = tick
  @has_asked_for_speed = false
  lines
}
