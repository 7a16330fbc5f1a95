# Reviews

## 2027-01-08, at 903e48e

**No bug found.**

Tried on the built server, over real sockets:

- 300 whole games of three to seven players, 150 at once, against a separate model of the rules:
  3,578 turns, 35,734 `try`s, 1,254 escapes, 5,159 agreed deals and 1,417 rejoins in mid-game. The
  buckets, scores, winners, verdicts and records all agreed, and no verdict went to an outsider.
  None of the games ended for want of crabs.
- Odd lines: Unicode spaces, emoji, control characters, bad UTF-8, stray commas, and lines of 1,000,
  1,001 and 300,000 bytes. Time limits from 1 ms to 292 years.
- Wrong keys, repeated accepts, sixty rejoins to one seat at once, a stall in mid-line, a piped script,
  the two minutes' wait for a lost player, 1,500 of the longest messages, and a restart.
- `deals` in the last turn of the largest game (107 KB), while six others each pasted 30 of the longest
  messages. The asker, on a fast line, got everything and stayed connected.

### For the owner to decide

README.md or NOTES.md allows each of these, but each could hurt a player. I saw them all.

1. **A player can betray one rival and look clean to another.** B broke a deal with A and kept one
   with C. B's record was "kept 0 of 1 deal" to A, "kept 1 of 1 deal" to C, and "kept 1 of 2 deals"
   to B. This is the open question in NOTES.md.
2. **Members who aren't ready can flood out one who is.** Three were ready, and four others sent
   1,000-byte `say` lines as fast as allowed. ann, reading at 16 KB a second, was dropped 46 seconds
   into the wait, and the start was called off. At 125 KB a second she got her game. NOTES.md allows
   this by its 280 KB limit, yet its rule 9 promises the game "whatever anyone else in the room does".
3. **Between games, a stranger can take a lost player's name, and get their private messages.** bob
   was cut off, and a stranger typed `join bob`. ann saw "bob left." and "bob joined.", her next
   `tell bob` went to the stranger, and bob's own key was refused.
4. **A player who's cut off at the very end may never learn who won.** C sealed their orders in turn
   12 and was cut off. A and B finished and quit. C's `rejoin`, seconds later and well within the two
   minutes, got "No seat has that key", since the room had closed.
5. **A game is lost** if the server restarts, or if all its players are cut off for two minutes, as
   when a shared tunnel drops, even though the phase has time left.
6. **Strangers can take over a room.** Five joined two friends, so a third friend was refused. Three
   of the five typed `ready`, and a minute later the game started without the friends.

I didn't retry the two reasons that README.md gives for using a trusted network: nothing is encrypted,
and one machine can take every room.

## 2027-01-08, second review, at eafa8f3

### One bug: a player can forge a rival's message, or the server's, on another's screen

**Input.** ann, bob and cy are bargaining, and ann has a plain client in an 80-column terminal (I used
tmux). cy types one line: `tell ann ok`, then 66 spaces, then `[bob to you] I will brace you`.

**Right answer.** The line is refused, or ann can see that all of it is cy's. No written rule says so
outright. But the private bargaining in SPEC.md rests on knowing who promised what, and the program
refuses control characters so that a message can't "pass for someone else's" (src/command.stet).

**What it did.** It sent the line as typed, so ann saw this, though bob had said nothing:

    [cy to you] ok
    [bob to you] I will brace you

The server's lines can be forged too. While ann's offer was still waiting for bob, cy showed her
`Deal ann calm: A3 grip, B3 grip, C3 grip. Agreed.` A `look` would expose that one, but no command
shows who really sent a message. It also works with `say`, and with no-break spaces (U+00A0). cy needn't
know ann's exact width, since 226 spaces worked at both 80 and 120 columns.

### What else I tried

All on the built server, and none of it went wrong:

- **The words of the results.** In 326 games, up to five in a row in each room, all 55,719 lines of
  results agreed with a separate model, as did each `preview` and wobble mark. Every kind of line came
  up but "Everyone grips". Ten games ended on a player's last crab, and fifteen in a shared win. Seats
  were drawn evenly. A search of cooperative play found no game that ends for want of crabs within 12
  turns, so that ending is still untried here.
- **Scale.** 9,000 connections played 3,000 games at once, on the timer alone. With 100,000 rooms open
  and then expiring, another game's replies took at most 3 ms, and its phase ended on time.
- **Churn.** 157,000 short connections sent 1.1 million lines, some garbled, to 40 rooms with
  half-second phases. Nothing panicked, no control character got through, and memory stayed at 10 MB.
- **Awkward clients.** Typing a byte at a time, a CR and LF sent apart, a half-close, a paste of 900
  lines, lines after `quit`, not reading for 100 seconds, telnet's opening bytes and a browser's POST.
- **The process.** Bad options, IPv6, and pausing the server across a deadline. Orders sent during the
  pause still counted.

### For the owner to decide

1. **One machine can take every room, as README.md warns, and it's cheap.** It took 25 seconds, with at
   most 120 connections open, since a game keeps its room for two minutes after its players are cut
   off. A newcomer got "There are too many rooms." Games under way, and `rejoin`, were unharmed.
2. **A full server keeps no place for a player who's cut off.** With a limit of 256 files, it held 160
   connections. A stranger took the one that a player had lost, and her `rejoin` got "The server is
   full." while her game was still waiting for her.
3. **Strangers who keep joining and quitting can get a friend's `join` refused,** as NOTES.md allows.
   With three of them at it, 2 of 20 tries got "That room is busy."
