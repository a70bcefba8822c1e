# Catch Up With the Gathering

A voice relay that lets latecomers hear a gathering from the start and catch up through shortened pauses, and then admits them to the live conversation.

A latecomer may also listen up to twice as fast. The relay never trims or hurries what the leader marks for prayer. One run of the relay carries one gathering, of up to four hours, and keeps it only in memory: about 140 MB for each hour of sound.

## Running it

    stet build
    lee=$(openssl rand -hex 16) ann=$(openssl rand -hex 16)
    TOKENS=lee:$lee,ann:$ann tmp/main --listen 127.0.0.1:7400 --leader lee

`TOKENS` lists the members as `name:token,name:token`, and can't be JSON. A name is one word, and a member may have several tokens. Each token has from 16 to 1,000 bytes, and has to be one word of a `join` line: UTF-8, with no space, tab or line break. If one breaks that rule, the relay exits with code 2 before it listens. The error gives the place of the first such entry, counting from 1, and says whether its token is too short, too long or not one word. It prints no part of any entry.

A comma always starts the next entry, so no token can hold one. The relay also exits with code 2 if a token is repeated, or has a double quote or an ASCII control character. That error comes from the server library, so ignore what it says of JSON and of longer tokens.

The relay can't tell whether a token is random, and doesn't try, so make each one with `openssl rand -hex 16`. It speaks plain TCP, so put a TLS tunnel or a VPN in front of it to reach people's homes. Wrong tokens from a local or private address aren't slowed down, so behind those it matters all the more that tokens are random.

Four hours of unbroken sound need a memory limit of about 1 GB. The limit is `STET_MEMORY`, as in `STET_MEMORY=1G`, or else the container's or the machine's. At 70% of it, every voice is `refused full`. When there's no room left for silence either, the gathering ends, and members can still join and hear it. There's room for at most one connection for each half megabyte of the limit, and any more are told `bye try_later`.

A frame is judged to hold speech if the root mean square of its samples, around their mean, is at least 100. If a noisy room leaves no pauses to trim, raise that with `--speech-level`.

To try it, start the relay in the background with `&`, and run this in the same bash. Lee begins the gathering, and Ann comes three seconds late.

    exec 3<>/dev/tcp/127.0.0.1/7400; printf 'join %s\nbegin\n' $lee >&3
    sleep 3
    exec 4<>/dev/tcp/127.0.0.1/7400; printf 'join %s\n' $ann >&4; head -n 9 <&4

She sees something like this:

    welcome ann
    gathering open
    prayer off
    you behind
    hand down
    floor free
    catch_up 3 1
    frame 0 pause
    frame 1 pause

## The protocol

Each message is one line. A frame is 20 ms of sound. Its SAMPLES are 640 bytes in base64: 320 signed 16-bit samples at 16 kHz, low byte first.

| A client sends | To |
|-|-|
| `join TOKEN [N]` | Sign in, as its first line. On reconnecting, N is the last frame that it played |
| `heard N` | Confirm that it has played everything that it was sent, up to frame N |
| `away`, `back` | Stop the frames, and resume them from the same place |
| `speed N` | Listen at N percent, from 100 to 200, whenever it's behind. It may ask at any time, and the choice lasts as long as the connection |
| `hand` | Ask for a turn, which it may do while it's still catching up |
| `voice SAMPLES` | Speak one frame, in its turn |
| `done` | End its turn, lower its hand, or decline a call |
| `begin`, `end` | Begin or end the gathering (the leader only) |
| `pray`, `amen` | Begin or end a marked silence (the leader only) |
| `next` | End the speaker's turn, or the wait for a member who was called on (the leader only) |
| `call NAME` | End the speaker's turn, and give the next one to NAME (the leader only) |

| The relay sends | Meaning |
|-|-|
| `welcome NAME` | The token was good, and any older connection of this member's is replaced. The new one may stay silent for any length of time. The next five lines follow it, and each comes again when it changes |
| `gathering waiting`, `open` or `ended` | |
| `prayer on` or `off` | Whether the present moment is marked |
| `you behind`, `live`, `away` or `finished` | `finished` means that the gathering has ended, and this listener has heard all of it |
| `hand up` or `down` | Whether this member is in line for a turn |
| `floor taken NAME`, `kept NAME` or `free` | Whose turn it is at present, or which called member everyone is waiting for |
| `frame N KIND [NAME SAMPLES]` | Frame N, whose KIND is `speech`, `prayer` or `pause`. Without samples, it's 20 ms of silence |
| `play N` | The frames after this line go at N percent, so each takes 20 ms × 100 / N to play. A connection starts at 100, and this comes only just before a frame whose speed differs from the last |
| `catch_up BEHIND WAIT` | Every five seconds while behind, and at once on a change of speed: by how many seconds, and roughly how many it will take to catch up at the chosen speed, or `unknown`. BEHIND counts 20 ms for each frame, at any speed. After the end, WAIT is the time that's left to listen |
| `refused WHY` | A command did nothing: `behind`, `not_your_turn`, `too_fast`, `full`, `not_leader`, `not_open`, `not_here`, `too_soon`, `already_begun`, `not_sent`, `bad_speed` or `replaced`. A command that works has no reply of its own |
| `bye WHY` | The connection is closing: `bad_token`, `bad_line`, `not_sent`, `replaced`, `try_later` or `stopping` |

A frame's speed is fixed when it's sent. It's the chosen speed if the latest `you` line says `behind` and the frame isn't marked for prayer, and otherwise 100. Speed changes neither the samples nor which frames are trimmed, so the client does the speeding up.

The relay knows what someone has heard only from their client, so a client has to:
- Play each frame for the full time that its speed gives it, silent ones too. A gap in the numbers is a trimmed pause or the member's own voice, and takes no time.
- Keep the pitch when it speeds a frame up. It may play slower than it's told, but never faster. A `play` line doesn't apply to earlier frames that are still waiting to be played.
- Slow to 100 rather than leave gaps, when it's short of frames. It can play a frame at 100 whenever no later one is waiting, and needn't send `speed` for that.
- Send `heard` after playing a frame and never before, at least every 100 ms while it's playing, even in its own turn. The relay sends at most 50 unconfirmed frames, which at 200 last only half a second.
- Send `heard` at once whenever it runs out of frames to play. Until then its member may stay behind for the whole of a pause, and can't be given the floor.
- Send a `voice` every 20 ms while its member is speaking, the quiet frames too. Voices carry no numbers, so the relay can't tell a short gap from a slow network, and puts it in the wrong place.
- Keep its unplayed frames across `away` and `back`, but drop them when it reconnects, since they're sent again. It has to send `speed` again then too.
- Forget N if `join TOKEN N` gets `bye not_sent`, and join again without it, on a new connection. That's the answer once the relay has been restarted, since the old place is gone and frames are numbered from 0 again.

## A distant member

The relay can't tell distance from lateness. A member becomes live when their confirmations come within 0.3 s of the present, so **with a round trip of about 0.3 s or more, a member who has reached the present stays `you behind` until the speaker pauses.** The pause has to last somewhat longer than the round trip, and a prayer's silence doesn't count, since it's never trimmed.

Until that pause they're told `catch_up 1 1` or the like, and are passed over in line. They also stay at their chosen speed, such as `play 200`, though new frames come no faster than 100. That's why a client has to slow down. Once they're live, they stay so for as long as they're within a second and a half of the present.

## Taking turns

One person speaks at a time, and the leader needs a turn too. Stepping away, hanging up or reconnecting gives up a turn, a call or a place in line, but never a place in the recording.

A free floor goes to the first live member in line, and **waits for them until they've heard the last word.** Everyone sees `floor free` meanwhile, and `next` doesn't shorten the wait, though a call still comes first. Someone who is behind, or falls behind during the wait, is passed over and keeps their place. So a connection that freezes holds up the line for about a second and a half after the last word has had time to play.

The relay can't know whom the leader meant by `next`. So **`next` is `refused too_soon`, and changes nothing, if less than a second earlier someone gave up or lost a turn or a call,** other than by the leader's `next` or `call`. Lowering a hand doesn't count. `not_leader` and `not_open` come first, and `call` is never too soon.

## Calling on someone

`call NAME` gives that member the floor, whether or not their hand is up, and their hand comes down when they get it. Everyone else in line keeps their place, and the speaker who was cut short isn't put in line. The turn is like any other. The leader may call on themselves, calling on the speaker changes nothing, and a call neither begins nor ends a prayer.

A call is refused for the first of these that applies: `not_leader`, `not_open`, or `not_here` if no member of exactly that name is connected, or if they're away. Without exactly one name, it's `bye bad_line`.

Nobody speaks before they've heard every word of the others, so **a member who is called on may have to be waited for.** That takes a moment if the leader has only just stopped speaking, and as long as it takes to catch up if they came late.
- Meanwhile everyone sees `floor kept NAME`, and nobody else can get it. `floor taken NAME` comes when the member is live and has heard the last word. The floor is kept for as long as that takes, even through a prayer.
- Unless a prayer is on, the WAIT of that member's `catch_up` is then the time that's left to listen.
- The leader can stop waiting with `next`, or by calling on someone else. A member whose hand was up then still has their place in line.
- The wait also ends if the member sends `done` or `away`, hangs up or reconnects, or falls back by over ten seconds from the least that they've been behind since the call.

## When a speaker's connection freezes

How far behind a member is counts every frame that they have yet to hear or skip, and never their own voice. That one measure decides `you live` and `you behind`, `refused behind`, and when a speaker loses their turn. Their own voice is in neither figure of `catch_up`.

While a speaker's connection is frozen, the relay records silence, which they then have to hear.
- **A freeze of up to about a second and a half loses nothing.** The others hear a gap, and then every word. The margin is smaller by whatever the speaker already had left to hear.
- **After a longer one, the speaker is told `you behind`.** All that they said during the freeze is `refused behind`, and so is what they say until they're told `you live`. None of it is saved for later, so they have to say it again. Catching up takes about a second, or longer during a prayer, whose silence is never trimmed.
- If only their sending stalls for that long, their confirmations arrive among their words, and make them live partway through. Then up to two seconds from the middle of what they said enter late, and the rest is `refused behind` or `refused too_fast`.
- They keep their turn, unless they fall more than ten seconds behind.

## Limits

- If the leader's `pray` is held up on its way, the time before it arrives isn't marked. It's an ordinary pause, and can be trimmed.
- A member's devices share one place, and nobody can go back to hear something again. A device that's left playing uses up that place.
- Only the speaker is told of `refused full`. The others just hear silence.
- If a name and its token are swapped in `TOKENS`, a name of 16 bytes or more becomes a token, and anyone who knows it can join. The real token is then shown to the others as a name.
- A gathering ends by itself after four hours, even during a prayer. Once it has ended it can't begin again, but any member may still hear it until the relay stops.

## What's proved

Here "heard" means that the listener's client confirmed it. A "word" is a frame that reaches the speech level, so a voice that's quieter than that can be trimmed as a pause. A "tick" is when the relay records the silence that has passed and hands out the floor, every 20 ms.

**Every word, once and in order**
- A voice's frame is recorded as speech exactly if the root mean square of its samples, around their mean, reaches the speech level. Nothing that's recorded ever changes.
- Frames are handed to a listener in order and unchanged. None is skipped that holds speech or is marked for prayer, apart from the listener's own voice, which they're never handed.
- No such frame is held back, unless the listener is away, has 50 unconfirmed, or already has over 0.98 s of playing time ahead of them. Someone who's away is handed nothing, and keeps their place.
- A newcomer starts at the first frame. Someone who reconnects resumes at the first frame that they hadn't heard, and no frame is repeated in any other way.
- No pause is trimmed for a listener whom the relay counts as live. Any other skips all of a pause but its first 200 ms and its last 100 ms.

**Speed and pace**
- A member's speed is 100 when they join, and after that the last one from 100 to 200 that they asked for. Any other is refused, and nobody else can change it.
- A frame goes at that speed if it isn't marked and its listener is `you behind` when it's sent. Every other frame goes at 100.
- Each frame that's handed to a member is counted for its full playing time, and none is handed over that would put them more than a second ahead of the clock. No command gives any of that time back. Reconnecting gives back just that of the frames that they hadn't heard.
- All else that's proved here holds at every speed.

**A marked silence is never shortened**
- A prayer lasts from `pray` until `amen` or the end, and every frame that's recorded during it is marked.
- When `amen` or `end` closes it, its frames take at least as long to play as the clock says it lasted. So do the frames that follow any voice in it, so a burst of voice can't stand in for the silence after it. Only the limit of four hours cuts that short.
- Nothing is proved about how much longer a prayer may come out. Network hiccups in a spoken one add up, and can leave every listener behind until `amen`.
- After each tick of an open gathering, the recording is less than 200 ms short of the time since `begin`. The same goes for the time since `pray`, so a prayer that's still on when memory runs out is whole up to 200 ms before the last tick.

**No voice from the past**
- A voice enters the gathering only if its speaker has the floor, isn't away, has at most a second and a half of other frames left to hear, and has heard every word that the others have said.
- While the gathering is open and there's memory for it, every frame from a live speaker who has the floor is recorded unchanged, unless the relay finds that it's coming too fast. What counts as too fast is only tested. Speaking leaves them live, and no further behind.
- `you behind`, the BEHIND of `catch_up` and the ten seconds that cost a speaker their turn all count the frames that a member has yet to hear or skip, and never their own voice. Someone who has been told that they're live stays live until they're over a second and a half behind, step away or reconnect.

**Turns and the leader**
- At each tick of an open gathering, a free floor that isn't kept for a called member goes to the first in line who is live, if they've heard every word of the others, and otherwise stays free. The rest keep their places. A raised hand joins the back of the line, or the front if it's the leader's.
- Nobody gets the floor ahead of a member who is before them in line and live at that moment, unless the leader called on them. How long the floor may wait for that member is only tested.
- A turn ends only by the speaker's own `done`, `away`, hanging up or reconnecting, by their falling over ten seconds behind, by the leader's `next` or `call` of someone else, or with the gathering.
- The leader's commands are refused from anyone else. From the leader, `begin` is accepted while the gathering is waiting, and the others while it's open, though `call` also needs its member to be connected and not away, and `next` mustn't be too soon. A replaced connection's commands do nothing.
- `next` is too soon for exactly a second after someone gives up or loses a turn or a call, other than by `next` or `call`. It's then refused, and changes nothing.
- Nobody joins unless the server library has accepted their token, and then only under that token's name.

**Calling on someone**
- A member who is called on gets the floor at once if they're live and have heard every word of the others, and otherwise at the first tick when that's so. Calling on the speaker leaves the floor and the line as they were.
- Until then nobody else gets the floor. The wait has no time limit, and during a prayer it can last until after `amen`. Each update that a member is handed says who has the floor, or whom it's kept for.
- The wait ends early only in the ways that a turn does. For this, the ten seconds count from the least that the member has been behind since the call.
- A call leaves the line as it was, except that the called member leaves it when they get the floor. A call neither begins nor ends a prayer.
- A call from anyone but the leader is refused, and a refused call changes nothing.
- A member counts as connected from when they join until the relay notices that their newest connection has ended.

**Tokens**
- The relay doesn't listen until `TOKENS` has been read and checked. The check splits it at each comma, and takes what follows an entry's first colon as its token. It passes only if each of those has from 16 to 1,000 bytes, is UTF-8, and has no ASCII white space.
- When the check blames an entry, that's the first one whose token breaks the rule.

**Where the proofs stop.** Apart from those about tokens, each is about one step in src/gathering.stet: a join, a hang-up, a command, a tick or a delivery of frames. Running those steps at the right times, and sending their answers, is only tested. If a step panics, or a join is refused, it's the server library that undoes its changes, and that isn't proved here.

## What's only tested

- That the relay ticks and delivers every 20 ms, with the real time and the `--speech-level` that it was given, and that a hang-up is noticed.
- Reading and writing the protocol's lines, and that only a member's token is accepted. src/main.tests checks generated conversations as a client sees them, and test/run.stet holds a gathering of a hundred members on the built relay.
- That a client that does as this page says gets back in after a restart.
- That JSON is refused, that the server library finds the same tokens in `TOKENS` as the check does, and that each can then join and reconnect. The same goes for the error's wording and exit code, and for no token being printed.
- That over a whole conversation, frames go out fast enough to be played without a gap, and at most a second ahead of that, however often a member reconnects or changes speed.
- The `play` lines, the `catch_up` that follows a change of speed, and that one member's speed changes nothing that another is sent. src/talk.tests checks these frame by frame.
- That a distant member becomes live in a pause, and that a client that slows to 100 has no gaps, at round trips of up to 0.46 s.
- That a member who reconnects over and over doesn't hold up the others, even with an hour's pause to skip.
- `bye try_later` from a relay with no room, in test/crowd.stet. It's also sent after many wrong tokens from a public address, which has no test.
- That listeners do catch up in the end, the WAIT of `catch_up`, which reason a refusal gives, and the status lines other than `you behind`.
- That a voice isn't too fast if it comes in real time, or up to two seconds at once, and how long a freeze a speaker can ride out.
- `refused full`, and ending the gathering before memory runs out. src/main.tests simulates a shortage, and slow/full.stet really fills the built relay. That takes seven minutes, so it's run by hand, as its first lines say.

NOTES.md has the rules that must always hold, and the smaller ones.
