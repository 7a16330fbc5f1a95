# Reviews

## 2027-01-08, at 903e48e

**No bug found.**

Tried on the built server, over real sockets:

- 300 whole games of three to seven players, 150 at once, against a separate model of the rules:
  3,578 turns, 35,734 `try`s, 1,254 escapes, 5,159 agreed deals and 1,417 rejoins in mid-game. The
  buckets, scores, winners, verdicts and records all agreed, and no verdict went to an outsider.
  None of the games ended for want of crabs.
- Odd lines: Unicode spaces, emoji, control characters, bad UTF-8, stray commas, and lines of 1,000,
  1,001 and 300,000 bytes. Time limits from 1 ms to 292 years.
- Wrong keys, repeated accepts, sixty rejoins to one seat at once, a stall in mid-line, a piped script,
  the two minutes' wait for a lost player, 1,500 of the longest messages, and a restart.
- `deals` in the last turn of the largest game (107 KB), while six others each pasted 30 of the longest
  messages. The asker, on a fast line, got everything and stayed connected.

### For the owner to decide

README.md or NOTES.md allows each of these, but each could hurt a player. I saw them all.

1. **A player can betray one rival and look clean to another.** B broke a deal with A and kept one
   with C. B's record was "kept 0 of 1 deal" to A, "kept 1 of 1 deal" to C, and "kept 1 of 2 deals"
   to B. This is the open question in NOTES.md.
2. **Members who aren't ready can flood out one who is.** Three were ready, and four others sent
   1,000-byte `say` lines as fast as allowed. ann, reading at 16 KB a second, was dropped 46 seconds
   into the wait, and the start was called off. At 125 KB a second she got her game. NOTES.md allows
   this by its 280 KB limit, yet its rule 9 promises the game "whatever anyone else in the room does".
3. **Between games, a stranger can take a lost player's name, and get their private messages.** bob
   was cut off, and a stranger typed `join bob`. ann saw "bob left." and "bob joined.", her next
   `tell bob` went to the stranger, and bob's own key was refused.
4. **A player who's cut off at the very end may never learn who won.** C sealed their orders in turn
   12 and was cut off. A and B finished and quit. C's `rejoin`, seconds later and well within the two
   minutes, got "No seat has that key", since the room had closed.
5. **A game is lost** if the server restarts, or if all its players are cut off for two minutes, as
   when a shared tunnel drops, even though the phase has time left.
6. **Strangers can take over a room.** Five joined two friends, so a third friend was refused. Three
   of the five typed `ready`, and a minute later the game started without the friends.

I didn't retry the two reasons that README.md gives for using a trusted network: nothing is encrypted,
and one machine can take every room.
