// A member who is too far away to become live during an unbroken talk.
import ../sound { Speed }
import ../talk { Room, Shared, TimedClient, new_gathering }

with Shared = new_gathering()

// Ann comes back five seconds into a talk of Lee's, from a distance.
fn Room.with_distant_ann(round_trip: Duration, speed: Speed) -> Room {
  var room = Room.begin()
  room.clients["ann"].round_trip = round_trip
  room.clients["ann"].slows_down = true
  room.talk(5s)
  room.send("ann", "speed {speed}")
  room.send("ann", "back")
  room
}

fn TimedClient.count_gaps(self) -> Int {
  var count = 0
  for at in 1..@frames.size {
    if @frames[at].at > @frames[at - 1].played_at { count += 1 }
  }

  count
}

test "a distant member stays hurried until the speaker pauses, but hears no gaps" {
  var room = Room.with_distant_ann(300ms, 200)
  room.talk(30s)
  ann = room.clients["ann"]
  expect ann.standing == "behind" and ann.plays() == ["play 200"]
  expect ann.estimates()[2..] == List.filled(4, "catch_up 1 1")
  expect ann.count_gaps() == 0

  expect room.time_until("ann", "live") <= 1s
  room.talk(5s)
  expect room.clients["ann"].standing == "live"
  expect room.clients["ann"].plays() == ["play 200", "play 100"]
}

// Fifty unconfirmed frames cover this much at any speed.
type NearMillis = Int where 0 <= it <= 460

test "at any speed and distance, a client that is catching up has no gap in the sound" (
  round_trip: NearMillis,
  speed: Speed,
) {
  set_time_limit(120s)
  var room = Room.with_distant_ann(1ms * round_trip, speed)
  room.talk(12s)
  expect room.clients["ann"].count_gaps() == 0
}
