# Notes

## Rules that must always hold
1. I hear every word that anyone else said, once and in order, however late I come, however often I step away and at any speed.
2. A silence that the leader marked for prayer is never shortened.
3. At any speed, my voice never enters the gathering while I'm still hearing the past: while I have yet to hear a word of someone else's, or more than a second and a half of other frames.
4. I speak only in my turn, and only once I've heard every word that the others have said.
5. Pauses are trimmed only while I'm behind. Once I'm live, I hear everything.
6. Only members get in, and only the leader begins, ends, marks a silence or cuts a turn short.
7. In my turn, while I'm live and within the voice's pace, every frame that I speak enters the gathering, unless the relay is out of room.
8. My own voice never puts me behind.
9. The relay never listens while any of its tokens is under 16 bytes.
10. If the relay starts, every member can join, and reconnect, with the token that they were given.
11. The relay never prints a token.
12. I'm never told to play a frame faster than I asked, or faster than 100 if it's marked for prayer or I've been told that I'm live.
13. Whatever my client does, it gets through the frames at most a second sooner than they take to play.
14. When the leader calls on me, the next turn is mine, whoever is in line.
15. I never lose my place in line because someone else was called on.
16. Only the leader can call on anyone, and a refused call changes nothing.
17. While I'm live, nobody behind me in line gets the floor before me, unless the leader calls on them.
18. When the speaker before me stops by themselves, a `next` in the following second never costs me my turn.

## Other rules
- A trimmed pause keeps its first 200 ms and its last 100 ms, so one of 300 ms or less is left whole.
- A listener becomes live within 0.3 s of the present, and is behind again beyond 1.5 s.
- The gathering's time runs from `begin`. When a voice has fallen 200 ms behind it, in one gap or in several shorter ones, that time is recorded as one silence.
- The speaker may go on speaking during a prayer, and all of their pauses are then kept. A gap of under 200 ms in which no frame of theirs arrives is made up later in the prayer.
- A mark runs from the leader's `pray` to their `amen`, and can't be put on a silence that's over. It applies to the present, even if the leader is catching up, and stays on if the leader's connection drops.
- One person speaks at a time. The leader needs a turn too, but goes to the front of the line, even while the floor is waiting for someone else in it.
- While the floor is kept for a member who was called on, even the leader's raised hand waits. Calling on that member again doesn't restart their ten seconds. A prayer is never trimmed, so a latecomer who is called on during one may be waited for until after `amen`.
- Stepping away, hanging up or reconnecting gives up a turn, a call or a place in line, but never a place in the recording.
- A voice may arrive up to two seconds ahead of real time, whatever speed its speaker listens at.
- Frames go out fast enough to be played at their speeds without a gap, and at most one second of playing time ahead of that. Those that are lost with a connection don't count twice.
- How far behind someone is counts 20 ms for each frame, at any speed. One member's speed changes nothing for another.
- The estimate counts the frames that have been sent at the speeds that they went at, marked ones at their full length, and the rest at the chosen speed. It assumes that the gathering will go on pausing and praying as it has for the last ten minutes. It's `unknown` if that wouldn't catch the listener up within the gathering's four hours. After the end, it's the time that's left to listen, as it is for a called member while the floor is kept for them and no prayer is on.
- The estimate is the time to reach the present, and `you live` comes 0.3 s short of that. At 110 with no pauses, that's 3 s sooner.
- Each change of speed while behind gets an estimate of its own, and the five seconds until the next one start again. A call brings no estimate of its own, so a called member's WAIT changes at their next `catch_up`.
- A gathering ends by itself after four hours, or sooner if memory runs out, even during a prayer. Once it has ended it can't begin again, but any member may still hear it until the relay stops.
- A member has one connection at a time, and a new one replaces the old. Once they've joined, it may stay silent for any length of time.
- In `TOKENS`, a name ends at its entry's first colon, so a token may hold colons. An entry whose name and token are swapped is caught only if the name isn't fit to be a token, as when it's under 16 bytes.
