# Reviews

## 2027-01-08, at 5b9f36c (the leader can call on someone)

**No bug found.** The cases that could hurt a user are listed below, for the owner to decide.

### What was tried
All of it ran on the built relay, in real time, with clients that play and confirm frames as README.md asks.
- Eight random gatherings of 150 s, with hundreds of calls among turns, prayers, speeds, stepping away, hang-ups and replaced connections. Everyone heard the same words and prayer frames, once and in order, and no frame was hurried that shouldn't be.
- Calls right after a last word, on a latecomer, on a frozen connection (the line moved on after 10 s), during a prayer, twice over, and on a member whose `join` had been refused.
- Names of 255 bytes, with Unicode spaces, and spelled like commands. A `call` line that was split inside a letter for 75 s, and one that was cut short by a hang-up.
- Every printable ASCII character at the start, middle and end of a token.
- A recording of the full four hours, made quickly with `pray` and `amen`, and then a latecomer.
- Filling 32 MB with a voice while 80 strangers connected every 30 s. Each of the 26,674 frames that weren't refused was heard, and a newcomer could join after the end.
- A stop and a restart.

### For the owner to decide
Worst first. Each was seen, and each follows from a rule or a gap that README.md or NOTES.md gives.

1. **Network hiccups in a spoken prayer put everyone behind, and then no listener can get the floor until `amen`.** Lee sends `pray` and speaks for 11 s. Twice, his frames are held up for 0.8 s and then arrive together. Ann and Bob, who came on time and have perfect connections, are told `you behind`. Lee sends `call ann`, and the floor stays free for the remaining 60 s of the prayer. She gets it 2 s after `amen`. Eight hiccups of 0.3 s do the same. Outside a prayer, the same hiccups put nobody behind, and she gets the floor within half a second. Each hiccup lengthens the prayer, which is never trimmed or hurried. README.md and NOTES.md warn of this wait only for a latecomer. Should a call or a turn be able to go ahead during a prayer?
2. **A half-second drop during a prayer does the same to one member.** Ann is live, loses her connection for 0.5 s, and rejoins. She's under a second behind, but stays `you behind` for the rest of the prayer. `call ann` kept the floor free for the 30 s until `amen`, with Bob's hand up.
3. **A call on someone who's behind silences the gathering, and nobody is told why** (NOTES.md's open questions). With Ann 30 s behind, `call ann` cut the speaker short, and the floor was free for 30 s. The leader got only `floor free`, and Ann wasn't told that she was awaited. Her estimate at the call was 3,091 s, since it assumes that the talk will go on.
4. **If the leader drops out during such a wait in a prayer, nobody can end it.** Ann joins 2 s into a prayer, and Lee calls on her and hangs up. A minute later the floor is still kept for her, and Bob's `amen` and `next` are `refused not_leader`.
5. **Reconnecting loses a call, without a word.** Ann is 8 s behind with her hand up, and is called on. She reconnects 1.5 s later. The floor goes to Bob, her hand is down, and she never learns of the call. To the leader it looks as if Bob jumped the line.
6. **A speaker's freeze of over 1.5 s loses words.** A freeze of 1.3 s lost none, and one of 2 s lost 3 s of speech. When only the sending stalled, for 4 s, the others heard 2 s from the middle, with 1.2 s missing before it and 0.8 s after. Only the speaker is told.
7. **A voice just under the speech level is trimmed as a pause.** A latecomer heard none of 5 s of sound at level 99, though the relay had accepted all of it. Nobody is told. Real frail voices haven't been tried against the default of 100.
8. **A restart loses the gathering, and turns away a client that reconnects as usual.** Its `join TOKEN N` gets `bye not_sent` every time, until it leaves N out. README.md doesn't tell a client to do that.
9. **A swapped entry in `TOKENS` lets in anyone who knows the name.** With `TOKEN:margaret-thompson` the relay starts, and `join margaret-thompson` is welcomed, with the real token as its name.
