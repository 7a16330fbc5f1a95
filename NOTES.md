# Notes

## Open questions
None.

## What must always hold
1. After every turn, each crab in the bucket rests on the floor or on a supported crab, one to a space.
2. None of my crabs vanishes or doubles. Each is in the bucket, or has escaped.
3. Equal opposing forces cancel out.
4. A brace fails if its helper is pulled away.
5. Nobody escapes without standing on someone, and points go only to escapees and those they stood on.
6. The result is the same in whatever order we submit.
7. Nobody sees my orders before the turn is resolved, or reads what I told someone else in private.
8. Nobody takes my seat in a game without my key.
9. Three players who stay ready, and read 16,000 bytes a second, get their game when the wait runs out, whatever anyone else in the room does, and nobody is seated who didn't type `ready`.
10. What I'm shown of past turns is exactly what the room was told, with the verdicts on my own deals, and never includes unresolved orders or private messages.
11. Nothing that I'm sent, not even a refusal, depends on an offer or a deal that I'm no party to.
12. A deal is agreed only when every party has accepted those very orders, and I'm named as breaking it just when one of my crabs' orders differed from it.
13. The same orders give the same results and scores, whatever was tried, offered or agreed.
14. A record agrees with the verdicts: no deal is counted twice, and none counts against a player whom its verdict didn't name.
15. Records change no score and no winner.
16. Every line of talk that I'm sent fits in 80 bytes and begins with its true label, and nothing of a message is lost but the spaces at its breaks.
17. If I'm cut off in a game, I have ten minutes to `rejoin`, unless the room's next game starts or the server restarts.
18. If I read 16,000 bytes a second, nobody's talk gets me disconnected.

## Other rules that a player would notice
- Nothing extends the wait for a game. It's called off if fewer than three ready members remain, and a later one has its full length. It's announced once, in seconds that are rounded up, with a warning 20 seconds before its end if it's longer than that.
- Whoever joins or rejoins the room during the wait is told, alone, how long is left, rounded up and at least "1 second". A past player who only looks in from outside isn't.
- Those whom a game starts without stay connected, but are out of the room, and their keys no longer work.
- Between games, a member who's cut off leaves the room at once, even if they were ready.
- Seats are drawn by lot. There's one more pile than there are players, and everyone starts with a crab on each of levels 1 to 3.
- Fallen crabs land one at a time: those pulled loose, and then those from towers. Each group goes from the left and from the floor up, except that a crab that came loose for want of a helper lands after it.
- A crab that's pulled out from low down can land higher than it was. You may pull your own.
- Orders are refused during bargaining, and talk is refused while orders are open.
- The orders in a `try` or an `offer` are refused whole, for the first of them that names a crab again or isn't allowed where its crab stands. So is a list with a stray comma.
- `try` and `deals` work at any time in a game. `offer`, `accept` and `decline` work only during bargaining, even after `ready`.
- A deal's parties are its proposer, who has thereby accepted, and the owners of the crabs that it gives orders to, connected or not. There must be at least two. Being braced or pulled doesn't make a crab's owner a party.
- Each player may make five offers a turn in all, with different titles, whoever receives them. Titles are spelled as names are. Declined offers count and keep their titles, and refused ones don't. Rule 11 is about the offers that are made, and not what can be guessed from this limit.
- Each party accepts once. Any party may decline until the deal is agreed, even its proposer or one who has accepted. Offers that aren't agreed lapse when orders open.
- In a game, accepting or declining a deal that doesn't exist, has ended or isn't mine gets "You have no such offer.", in either phase.
- A deal is for one turn, and its verdict comes right after that turn's results. A crab keeps its part if the order that counted for it is the one promised, whether or not it worked. No order means grip.
- Deals are listed in the order offered, their orders by crab, and players in order of seat. The screen lists my open and agreed deals just before the prompt.
- Every scoreboard gives each player's record, after the points and before any "ready" or "done", as in "kept 1 of 3 deals" or "kept 0 of 1 deal". It counts this game's deals that have a verdict, and that both that player and the reader were party to, connected or not. With none to count, the line has no record.
- A party kept a deal unless its verdict names them, even if another broke it or it gave their crabs no order. Breaking one deal with several crabs is one broken deal.
- `ready` and `done` can't be taken back, and everyone sees who has typed them.
- When time runs out, the orders given so far count, sealed or not. There's a warning 20 seconds before.
- A player who's cut off in a game is waited for, for up to two minutes, though each phase still ends on time. One who quits isn't waited for. Their crabs stay, and grip once their orders have run out, and `rejoin` with their key gives the seat back.
- With nobody connected or waited for, a game goes on, and each phase runs its full time. If a player who had finished that phase then rejoins, they're shown it, and it ends, since there's nobody to wait for.
- A wrong or expired key closes the connection. A right one closes any connection that still has the seat.
- After a game, a player who rejoins and still has their place is shown that game, and then who's in the room. One who has lost it is shown the game and stays outside, and the room hears nothing. Joining again gives a new key, which takes the new place but doesn't show the game.
- Anyone who knows a room's name may join it between games, even while it's being held.
- A room is held for ten minutes after each player is cut off in its latest game, even once that's over, unless they've since taken their seat back. Looking in after the game, or joining again, neither ends nor extends that. Any other empty room closes at once.
- A player counts as cut off from when the server finds their connection closed. If the game is over by then, the room isn't held for them.
- Names and rooms are up to 16 ASCII letters and digits, and case is ignored. A message can't have control characters.
- Talk that doesn't fit in a line is broken at the last ordinary space that lets it fit, or else after the last whole character that fits. A message's lines arrive together.
- A line is at most 1,000 bytes. After a burst of 30, a client's lines are read at 10 a second. So are a seat's, including `join` and `rejoin`, whichever connections they come from. Lines that come faster wait their turn, but a `join` or `rejoin` that loses its turn to another is refused.
- A message counts as one of its seat's lines for each 200 bytes, or part of them, that it sends to the reader who gets most. So the longest goes at once from a seat that's been quiet for two seconds. A newcomer takes over what's left of a vacant seat's lines, and may wait that long after a flooder.
- A client whose line is waiting its turn is still sent everything at once. Its lines also wait while more than 42 KB is waiting to be sent to it.
- A client that has sent nothing for an hour is disconnected, though not during its game, or while it's ready and the wait for one is running.
- A client is also disconnected if it stalls for a minute in the middle of a line, or once 280 KB is waiting to be sent to it, even if it's ready for a game.
- A refusal begins with `!` and changes nothing.
