# Reviews

## 2027-01-08, at 5b9f36c (the leader can call on someone)

**No bug found.** The cases that could hurt a user are listed below, for the owner to decide.

### What was tried
All of it ran on the built relay, in real time, with clients that play and confirm frames as README.md asks.
- Eight random gatherings of 150 s, with hundreds of calls among turns, prayers, speeds, stepping away, hang-ups and replaced connections. Everyone heard the same words and prayer frames, once and in order, and no frame was hurried that shouldn't be.
- Calls right after a last word, on a latecomer, on a frozen connection (the line moved on after 10 s), during a prayer, twice over, and on a member whose `join` had been refused.
- Names of 255 bytes, with Unicode spaces, and spelled like commands. A `call` line that was split inside a letter for 75 s, and one that was cut short by a hang-up.
- Every printable ASCII character at the start, middle and end of a token.
- A recording of the full four hours, made quickly with `pray` and `amen`, and then a latecomer.
- Filling 32 MB with a voice while 80 strangers connected every 30 s. Each of the 26,674 frames that weren't refused was heard, and a newcomer could join after the end.
- A stop and a restart.

### For the owner to decide
Worst first. Each was seen, and each follows from a rule or a gap that README.md or NOTES.md gives.

1. **Network hiccups in a spoken prayer put everyone behind, and then no listener can get the floor until `amen`.** Lee sends `pray` and speaks for 11 s. Twice, his frames are held up for 0.8 s and then arrive together. Ann and Bob, who came on time and have perfect connections, are told `you behind`. Lee sends `call ann`, and the floor stays free for the remaining 60 s of the prayer. She gets it 2 s after `amen`. Eight hiccups of 0.3 s do the same. Outside a prayer, the same hiccups put nobody behind, and she gets the floor within half a second. Each hiccup lengthens the prayer, which is never trimmed or hurried. README.md and NOTES.md warn of this wait only for a latecomer. Should a call or a turn be able to go ahead during a prayer?
2. **A half-second drop during a prayer does the same to one member.** Ann is live, loses her connection for 0.5 s, and rejoins. She's under a second behind, but stays `you behind` for the rest of the prayer. `call ann` kept the floor free for the 30 s until `amen`, with Bob's hand up.
3. **A call on someone who's behind silences the gathering, and nobody is told why** (NOTES.md's open questions). With Ann 30 s behind, `call ann` cut the speaker short, and the floor was free for 30 s. The leader got only `floor free`, and Ann wasn't told that she was awaited. Her estimate at the call was 3,091 s, since it assumes that the talk will go on.
4. **If the leader drops out during such a wait in a prayer, nobody can end it.** Ann joins 2 s into a prayer, and Lee calls on her and hangs up. A minute later the floor is still kept for her, and Bob's `amen` and `next` are `refused not_leader`.
5. **Reconnecting loses a call, without a word.** Ann is 8 s behind with her hand up, and is called on. She reconnects 1.5 s later. The floor goes to Bob, her hand is down, and she never learns of the call. To the leader it looks as if Bob jumped the line.
6. **A speaker's freeze of over 1.5 s loses words.** A freeze of 1.3 s lost none, and one of 2 s lost 3 s of speech. When only the sending stalled, for 4 s, the others heard 2 s from the middle, with 1.2 s missing before it and 0.8 s after. Only the speaker is told.
7. **A voice just under the speech level is trimmed as a pause.** A latecomer heard none of 5 s of sound at level 99, though the relay had accepted all of it. Nobody is told. Real frail voices haven't been tried against the default of 100.
8. **A restart loses the gathering, and turns away a client that reconnects as usual.** Its `join TOKEN N` gets `bye not_sent` every time, until it leaves N out. README.md doesn't tell a client to do that.
9. **A swapped entry in `TOKENS` lets in anyone who knows the name.** With `TOKEN:margaret-thompson` the relay starts, and `join margaret-thompson` is welcomed, with the real token as its name.

## 2027-01-08, at 67dd12a (a second look, where the first didn't go)

**No bug found.** There are six more cases for the owner to decide. The first would come up in an ordinary gathering.

### What was tried
All of it ran on the built relay, in real time, with synthetic sound. A "delay" is the time that a client added to each line, in each direction.
- Turns among members with delays of 20 to 150 ms, and catching up with delays of up to 300 ms.
- A talk of 25 minutes, with a member who came 10 minutes late and listened at 150. He heard every word once and in order, and caught up within 2 s of an estimate made 13 minutes earlier. Memory grew by 143 MB an hour, as README.md says.
- A member who flooded the relay with commands or connections and never read, and strangers who sent endless lines, with memory at several levels. No accepted word was lost, and no gathering ended. Near the limit, the strangers brought `refused full` on at least 4% sooner.
- Running out of memory in silence, at six limits from 16 to 80 MB. Each gathering ended cleanly, and 28 newcomers could then join and listen. Also reaching four hours during a prayer.
- Crowds. Each of 1,000 listeners got every word, and so did each of 500 with their hands up. With 2,000 listeners, or 1,000 hands up, the relay couldn't keep up, and the speaker was `refused behind`.
- Pausing the relay itself for 0.5 to 12 s, which acts as a speaker's freeze does (case 6 above).
- Stray commas, spaces and empty parts in `TOKENS`, and bad flags.

Not tried: recorded human speech, four hours of voice, and a public address.

### For the owner to decide
Worst first. Each was seen, and each follows from a rule that README.md, NOTES.md or the ticket gives.

1. **When a turn ends soon after its last word, the floor goes to whoever hears that word first, and not to the first in line.** The rule that passes over someone who isn't ready also passes over a live member who is a fraction of a second later than the others, and it can do so at every turn. Should the floor wait a moment for a live member at the front of the line?
   - Take the ticket's case 2, but let Ann speak, and send `done` 0.2 s after her last word. With a delay of 100 ms for Bob and 20 ms for Cy, Cy got the floor ahead of Bob 20 times in 20. With equal delays and no wait before `done`, it was once in 20. When Ann waited 0.6 s, Bob always got it.
   - Ann has a delay of 150 ms, and is first in line. Bob and Cy have 20 ms, send `done` 0.2 s after their last words, and raise their hands again a second later. They had 26 turns in a minute, and she had none, though she was `you live` and `hand up` throughout.
   - A fast connection isn't safe either. After one stall of 1 s, Ann stayed about 0.8 s late, since nothing is trimmed for a live listener. She was then passed over for all of 23 turns, each of which ended 0.5 s after its last word.
   - The leader is passed over too. Lee, with a delay of 100 ms, raises his hand and cuts Ann off with `next`. Bob got the floor 10 times in 10.
2. **A `next` that crosses the speaker's `done` costs the following member their turn.** Everyone has a delay of 50 ms, and Bob and Cy are in line. Lee sends `next` 80 ms after Ann's `done`, while he still sees `floor taken ann`. Bob has the floor for 0.1 s, and then it's Cy's, and Bob is out of the line.
3. **A stall on the leader's connection shortens a prayer.** Lee sends `pray`, and `amen` 5 s later, but `pray` is held up for 3 s. Only 2 s are marked, and the rest is an ordinary pause.
4. **A distant member who listens at 200 can stay behind, with broken sound, until the speaker pauses.** Ann has a delay of 300 ms, as over a satellite, and comes 10 s late to an unbroken talk. She reached the present after about 25 s, but was never within 0.3 s of it. For the remaining 35 s she was told `catch_up 1 1`, and was still at `play 200`, so she had nothing to play for half of the time. With a delay of 150 ms she was live after 12 s.
5. **Two devices of one member share one place, and the relay doesn't go back for `join TOKEN N`.** Ann's tablet drops, her phone plays the next 3 s, and the tablet rejoins with the last frame that it played. It resumes after those 3 s, with no warning. A device that's left playing during a nurse's visit would use up her place in the same way. Nor can she hear anything again: after the end, `join TOKEN 0` got `you finished` and no frames.
6. **When voices are `refused full`, only the speaker is told.** The listener got silence, with no change in his `gathering`, `you` or `floor` lines.
