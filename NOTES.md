# Notes

## Open questions
- Should a gathering outlive the relay? SPEC.md doesn't ask for it, and prayers are private. So one run of the relay carries one gathering, in memory, and stopping it forgets everything.
- How near to the present is "live"? No network has zero delay, so a listener may trail by up to a second and a half. That allowance never covers a word: rule 4 is exact.
- Can the leader mark a silence that's already over? No, since someone may have heard it trimmed by then. A mark runs from the leader's `pray` to their `amen`.
- Does "every frame" include a listener's own voice? No. They heard it as they spoke, and it would come back as an echo.

## Rules that must always hold
1. I hear every word that anyone else said, once and in order, however late I come and however often I step away.
2. A silence that the leader marked for prayer is never shortened.
3. My voice never enters the gathering while I'm still hearing the past.
4. I speak only in my turn, and only once I've heard every word that the others have said.
5. Pauses are trimmed only while I'm behind. Once I'm live, I hear everything.
6. Only members get in, and only the leader begins, ends, marks a silence or cuts a turn short.
