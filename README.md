# Catch Up With the Gathering

This is a voice relay for a congregation's weekly call, whose homebound members often join late or step away. Each of them hears the gathering from where they left off, with its pauses shortened, until they catch up and can take a turn to speak. They may also listen up to twice as fast. The relay never trims or hurries what the leader marks for prayer.

One run of the relay carries one gathering, of up to four hours, and keeps it only in memory.

## Try it

Run this in bash. It starts a relay for Lee and Ann. Lee begins the gathering, takes the floor, and makes two short sounds with a second's pause between them. Then Ann comes late.

    stet build
    lee=$(openssl rand -hex 16) ann=$(openssl rand -hex 16)
    TOKENS=lee:$lee,ann:$ann tmp/main --listen 127.0.0.1:7400 --leader lee &
    sleep 1

    sound=$(openssl rand 640 | openssl base64 -A)
    exec 3<>/dev/tcp/127.0.0.1/7400
    printf 'join %s\nbegin\ncall lee\nvoice %s\n' $lee $sound >&3
    sleep 1
    printf 'voice %s\n' $sound >&3

    exec 4<>/dev/tcp/127.0.0.1/7400
    printf 'join %s\n' $ann >&4
    head -n 24 <&4 | cut -c 1-32
    kill $!

Ann is told how things stand, and is then sent both sounds. The frames' numbers jump where the middle of the pause was trimmed. Your samples will differ, and the numbers may a little.

    welcome ann
    gathering open
    prayer off
    you behind
    hand down
    floor taken lee
    catch_up 2 1
    frame 0 speech lee OhO7bzy8wF5LJ
    frame 1 pause
    frame 2 pause
    frame 3 pause
    frame 4 pause
    frame 5 pause
    frame 6 pause
    frame 7 pause
    frame 8 pause
    frame 9 pause
    frame 10 pause
    frame 45 pause
    frame 46 pause
    frame 47 pause
    frame 48 pause
    frame 49 pause
    frame 50 speech lee OhO7bzy8wF5L

## Running it

The relay speaks plain TCP on the `--listen` address, so put a TLS tunnel or a VPN in front of it to reach people's homes. `--leader` names the member who leads.

**Members.** `TOKENS` lists them as `name:token,name:token`, and can't be JSON. A name is one word, and a member may have several tokens. Make each token with `openssl rand -hex 16`, since the relay can't tell whether one is random, and doesn't slow down wrong guesses from a local or private address, such as a tunnel's.

A token has from 16 to 1,000 bytes of UTF-8, with no comma, space, tab or line break. Otherwise the relay exits with code 2 before it listens. Its error gives the first bad entry's place, counting from 1, and what's wrong, but prints no part of any entry. It also exits with code 2 if a token is repeated, or has a double quote or an ASCII control character. That error is the server library's, so ignore what it says of JSON and of longer tokens.

**Speech.** A frame holds speech if the root mean square of its samples, around their mean, is at least 100. A quieter voice can be trimmed as a pause. If a noisy room leaves no pauses to trim, raise the level with `--speech-level`, which takes 1 to 32767.

**Memory.** An hour of sound takes about 140 MB, and four hours need a limit of about 1 GB. The limit is `STET_MEMORY`, as in `STET_MEMORY=1G`, or else the container's or the machine's. At 70% of it, every voice is `refused full`. When there's no room left for silence either, the gathering ends. There's room for at most one connection for each half megabyte of the limit, and any more are told `bye try_later`.

## Limits

- If the leader's `pray` is held up on its way, the time before it arrives isn't marked. It's an ordinary pause, and can be trimmed.
- A member's devices share one place, and nobody can go back to hear something again. A device that's left playing uses up that place.
- Only the speaker is told of `refused full`. The others just hear silence.
- If a name and its token are swapped in `TOKENS`, a name of 16 bytes or more becomes a token, and anyone who knows it can join. The real token is then shown to the others as a name.
- A gathering ends by itself after four hours, even during a prayer. Once it has ended it can't begin again, but any member may still hear it until the relay stops.

## The protocol

Each message is one line of words. Case matters, and extra white space doesn't. A frame is 20 ms of sound. Its SAMPLES are 640 bytes in base64: 320 signed 16-bit samples at 16 kHz, low byte first.

| A client sends | To |
|-|-|
| `join TOKEN [N]` | Sign in, as its first line. On reconnecting, N is the last frame that it played |
| `heard N` | Confirm that it has played everything that it was sent, up to frame N |
| `away`, `back` | Stop the frames, and resume them from the same place |
| `speed N` | Listen at N percent, from 100 to 200, whenever it's behind. It may ask at any time, and the choice lasts as long as the connection |
| `hand` | Ask for a turn, which it may do while it's still catching up |
| `voice SAMPLES` | Speak one frame, in its turn, and at most two seconds ahead of real time |
| `done` | End its turn, lower its hand, or decline a call |
| `begin`, `end` | Begin or end the gathering (the leader only) |
| `pray`, `amen` | Begin or end a marked silence (the leader only) |
| `next` | End the speaker's turn, or the wait for a member who was called on (the leader only) |
| `call NAME` | End the speaker's turn, and give the next one to NAME (the leader only) |

| The relay sends | Meaning |
|-|-|
| `welcome NAME` | The token was good. This connection replaces the member's last one, and may stay silent for any length of time. The next five lines follow, and each comes again when it changes |
| `gathering waiting`, `open` or `ended` | Whether the gathering has begun or ended |
| `prayer on` or `off` | Whether the present moment is marked |
| `you behind`, `live`, `away` or `finished` | `finished` means that the gathering has ended, and this listener has heard all of it |
| `hand up` or `down` | Whether this member is in line for a turn |
| `floor taken NAME`, `kept NAME` or `free` | Whose turn it is at present, or which called member everyone is waiting for |
| `frame N KIND [NAME SAMPLES]` | Frame N, whose KIND is `speech`, `prayer` or `pause`. Without samples, it's 20 ms of silence |
| `play N` | The frames after this line go at N percent, so each takes 20 ms × 100 / N to play. A connection starts at 100, and this comes only just before a frame whose speed differs from the last |
| `catch_up BEHIND WAIT` | Every five seconds while behind, and at once on a change of speed: by how many seconds, and roughly how many it will take to catch up at the chosen speed, or `unknown`. Their own voice is in neither figure. After the end, WAIT is the time that's left to listen |
| `refused WHY` | A command did nothing: `behind`, `not_your_turn`, `too_fast`, `full`, `not_leader`, `not_open`, `not_here`, `too_soon`, `already_begun`, `not_sent`, `bad_speed` or `replaced`. A command that works has no reply of its own |
| `bye WHY` | The connection is closing: `bad_token`, `bad_line`, `not_sent`, `replaced`, `try_later` or `stopping` |

How far behind a member is counts 20 ms for each frame that they have yet to hear or skip, at any speed, and never their own voice. They become live within 0.3 s of the present, and are behind again beyond 1.5 s. While they're behind, a pause keeps only its first 200 ms and its last 100 ms.

A frame's speed is fixed when it's sent. It's the chosen speed if the latest `you` line says `behind` and the frame isn't marked for prayer, and otherwise 100. Speed changes neither the samples nor which frames are trimmed, so the client does the speeding up.

### What a client has to do

The relay knows what someone has heard only from their client, so a client has to:
- Play each frame for the full time that its speed gives it, silent ones too. A gap in the numbers is a trimmed pause or the member's own voice, and takes no time.
- Keep the pitch when it speeds a frame up. It may play slower than it's told, but never faster. A `play` line doesn't apply to earlier frames that are still waiting to be played.
- Slow to 100 rather than leave gaps, when it's short of frames. It can play a frame at 100 whenever no later one is waiting, and needn't send `speed` for that.
- Send `heard` after playing a frame and never before, at least every 100 ms while it's playing, even in its own turn. The relay sends at most 50 unconfirmed frames, which at 200 last only half a second.
- Send `heard` at once whenever it runs out of frames to play. Until then its member may stay behind for the whole of a pause, and can't be given the floor.
- Send a `voice` every 20 ms while its member is speaking, the quiet frames too. Voices carry no numbers, so the relay can't tell a short gap from a slow network, and puts it in the wrong place.
- Keep its unplayed frames across `away` and `back`, but drop them when it reconnects, since they're sent again. It has to send `speed` again then too.
- Forget N if `join TOKEN N` gets `bye not_sent`, and join again without it, on a new connection. That's the answer once the relay has been restarted, since the old place is gone and frames are numbered from 0 again.

### Taking turns

One person speaks at a time, and the leader needs a turn too. A raised hand joins the back of the line, or the front if it's the leader's. Stepping away, hanging up or reconnecting gives up a turn, a call or a place in line, but never a place in the recording.

A free floor goes to the first live member in line, and **waits for them until they've heard the last word.** Everyone sees `floor free` meanwhile. A call ends that wait, but `next` doesn't. Someone who is behind is passed over and keeps their place, so a frozen connection holds up the line for only about a second and a half.

The relay can't know whom the leader meant by `next`. So **`next` is `refused too_soon` if less than a second earlier someone gave up or lost a turn or a call,** other than by the leader's `next` or `call`. Lowering a hand doesn't count. `not_leader` and `not_open` come first, and `call` is never too soon.

### Calling on someone

`call NAME` gives that member the next turn, whether or not their hand is up, and their hand comes down when they get it. Everyone else keeps their place in line, and the speaker who was cut short isn't put in it. The leader may call on themselves, and calling on the speaker changes nothing. A call is refused for the first of these that applies: `not_leader`, `not_open`, or `not_here` if no member of exactly that name is connected, or if they're away. Without exactly one name, it's `bye bad_line`.

**A called member is waited for until they're live and have heard the last word.** Meanwhile everyone sees `floor kept NAME`, and nobody else can get it. There's no time limit, and since a prayer is never trimmed, the wait can last until after `amen`. Unless a prayer is on, the WAIT of that member's next `catch_up` is the time that's left to listen.

The leader can stop waiting with `next` or another call, and a raised hand then keeps its place. The wait also ends if the member sends `done` or `away`, hangs up or reconnects, or falls back by over ten seconds from the least that they've been behind since the call.

### A distant member

The relay can't tell distance from lateness. **With a round trip of about 0.3 s or more, a member who has reached the present stays `you behind` until the speaker pauses,** for somewhat longer than that round trip and not in a prayer. Until then they're told `catch_up 1 1` or the like, and are passed over in line. They also stay at their chosen speed, though new frames come no faster than 100, which is why a client has to slow down.

### When a speaker's connection freezes

The relay records silence meanwhile, which the speaker then has to hear.
- **A freeze of up to about a second and a half loses nothing,** less whatever they already had left to hear. The others hear a gap, and then every word.
- **After a longer one, the speaker is told `you behind`.** All that they say from the freeze until `you live` is `refused behind`, so they have to say it again. Catching up takes about a second, or longer during a prayer.
- If only their sending stalls for that long, they become live partway through. Up to two seconds from the middle of what they said then enter late, and the rest is `refused behind` or `refused too_fast`.
- They keep their turn, unless they fall more than ten seconds behind.

## What's proved

Here a "word" is a frame that reaches the speech level, and "heard" means that the listener's client confirmed it. At each "tick", every 20 ms, the relay records the silence that has passed and hands out the floor.

**Every word arrives, once and in order.**
- A frame is recorded as speech exactly if it reaches the speech level, and nothing that's recorded ever changes.
- A listener is handed every word and every marked frame, in order and unchanged, apart from their own voice. None is held back unless they're away, have 50 unconfirmed, or have over 0.98 s left to play.
- A newcomer starts at the first frame, and someone who reconnects resumes at the first that they hadn't heard. Nothing else repeats a frame.
- Nothing is trimmed for a live listener. Any other skips all of a pause but its first 200 ms and its last 100 ms.

**Nobody is hurried more than they asked.**
- An unmarked frame goes at its listener's chosen speed if they're `you behind` when it's sent, and every other frame goes at 100.
- No frame is handed over that would put its listener more than a second ahead of the clock. Reconnecting gives back just the time of the frames that they hadn't heard, and no command gives back any.

**A marked silence is never shortened.**
- Exactly the frames that are recorded from `pray` until `amen` or the end are marked.
- When `amen` or `end` closes a prayer, its frames take at least as long to play as the relay's clock says it lasted, and so do those after any voice in it. Only the limit of four hours cuts that short. A prayer that's on when memory runs out is whole up to 200 ms before the last tick.

**No voice comes from the past.**
- A voice enters only if its speaker has the floor, isn't away, is at most a second and a half behind, and has heard every word of the others.
- While the gathering is open, each frame from a live speaker who has the floor is recorded unchanged, unless it comes too fast or memory is short. It leaves them no further behind.
- `you behind` and the BEHIND of `catch_up` go by the frames that a member has yet to hear or skip, and never by their own voice. A live member stays live until they're over a second and a half behind, step away or reconnect.

**Turns are fair, and only the leader leads.**
- At each tick of an open gathering, a free floor goes to the first live member in line, if they've heard every word of the others. Nobody gets it ahead of a live member who is before them, unless the leader called on them.
- A called member gets the floor as soon as they're live and have heard every word of the others, at the call or at a tick, and nobody else does while they're waited for. A call moves nobody else in line, and neither begins nor ends a prayer.
- A turn or a call ends only by its member's `done`, `away`, hanging up, reconnecting or falling back by over ten seconds, by the leader's `next` or call of someone else, or with the gathering.
- `next` is too soon for exactly a second after a turn or a call ends by itself.
- The leader's commands are refused from anyone else, and every command is refused from a replaced connection. A refused command changes nothing in the gathering.

**Only members get in.**
- Nobody joins unless the server library has accepted their token, and then only under that token's name.
- The relay doesn't listen unless each token in `TOKENS` has from 16 to 1,000 bytes of UTF-8 with no ASCII white space. When its check blames an entry, that's the first bad one.

## Where the proofs stop

Apart from those about tokens, each proof is about one step of src/gathering.stet: a join, a hang-up, a command, a tick or a delivery of frames. They take a client's `heard` on trust, and rely on the server library to undo a step that panics or a join that's refused. Nothing limits how much longer a prayer may come out: network hiccups in a spoken one add up, and can leave every listener behind until `amen`.

These are only tested:
- The steps run at the right times and with the relay's settings, a hang-up is noticed, and the protocol's lines are read and written correctly. That includes which reason a refusal gives, the `play` lines, and when a `catch_up` is sent.
- Listeners do catch up in the end, and WAIT is about right. The status lines are right, though the facts behind `you behind` and the `floor` line are proved.
- Over a whole conversation, frames go out without a gap and at most a second ahead, and one member's speed changes nothing for another. Gaps and distant members are tested at round trips of up to 0.46 s.
- A voice isn't too fast if it comes in real time, or up to two seconds at once, and a speaker rides out a short freeze.
- The floor doesn't wait long for the first in line, and a member who reconnects over and over doesn't hold up the others.
- The server library finds the same tokens as the check does, and accepts just those. JSON is refused, no token is printed, and a client gets back in after a restart.
- A relay that runs short of room sends `refused full` or `bye try_later`, and ends the gathering before memory runs out. The `bye try_later` that follows many wrong tokens from a public address has no test.

`stet prove` checks the proofs. `stet test --scripts` runs the tests, which include a gathering of a hundred members on the built relay. slow/full.stet really fills its memory, which takes seven minutes, so it's run by hand, as its first lines say.

NOTES.md has the rules that must always hold, and some smaller ones.
