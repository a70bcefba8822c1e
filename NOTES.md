# Notes

## Rules that must always hold
1. I hear every word that anyone else said, once and in order, however late I come, however often I step away and at any speed.
2. A silence that the leader marked for prayer is never shortened.
3. I speak only in my turn, and never while I'm still hearing the past: while I have yet to hear a word of someone else's, or more than a second and a half of other frames, at any speed.
4. In my turn, while I'm live and within the voice's pace, every frame that I speak enters the gathering, unless the relay is out of room. My own voice never puts me behind.
5. Pauses are trimmed only while I'm behind. Once I'm live, I hear everything.
6. I'm never told to play a frame faster than I asked, or faster than 100 if it's marked for prayer or I've been told that I'm live.
7. Whatever my client does, it gets through the frames at most a second sooner than they take to play.
8. Only members get in. Only the leader begins, ends, marks a silence, cuts a turn short or calls on anyone, and a refused call changes nothing.
9. When the leader calls on me, the next turn is mine, whoever is in line.
10. I never lose my place in line because someone else was called on. While I'm live, only a call gets anyone behind me the floor before me.
11. When the speaker before me stops by themselves, a `next` in the following second never costs me my turn.
12. The relay listens only if every token has at least 16 bytes, and its member can join and reconnect with it.
13. The relay never prints a token.

## Other rules
- The gathering's time runs from `begin`. When a voice has fallen 200 ms behind it, in one gap or in several shorter ones, that time is recorded as one silence.
- The speaker may go on speaking during a prayer, and all of their pauses are then kept. A gap of under 200 ms in which no frame of theirs arrives is made up later in the prayer.
- A mark applies to the present, even if the leader is catching up, and stays on if the leader's connection drops.
- The leader's raised hand goes to the front even while the floor is waiting for someone else in line.
- Calling again on a member for whom the floor is kept doesn't restart their ten seconds.
- The estimate counts the frames that have been sent at the speeds that they went at, marked ones at their full length, and the rest at the chosen speed. It assumes that the gathering will go on pausing and praying as it has for the last ten minutes. It's `unknown` if that wouldn't catch the listener up within the gathering's four hours.
- The estimate is the time to reach the present, and `you live` comes 0.3 s short of that. At 110 with no pauses, that's 3 s sooner.
- Each estimate starts the five seconds until the next one again.
- In `TOKENS`, a name ends at its entry's first colon, so a token may hold colons.
