# Notes

## What must always hold
1. After every turn, each crab in the bucket rests on the floor or on a supported crab, one to a space.
2. None of my crabs vanishes or doubles. Each is in the bucket, or has escaped.
3. Equal opposing forces cancel out.
4. A brace fails if its helper is pulled away.
5. Nobody escapes without standing on someone, and points go only to escapees and those they stood on.
6. The same orders give the same results, scores and winners, in whatever order we submit them, whatever was tried, offered or agreed, and whatever our records are.
7. Nobody sees my orders before the turn is resolved, or reads what I told someone else in private.
8. Nothing that I'm sent, not even a refusal, depends on an offer or a deal that I'm no party to. That doesn't cover what I can guess from the limit on offers.
9. A deal is agreed only when every party has accepted those very orders, and I'm named as breaking it just when one of my crabs' orders differed from it.
10. A record agrees with the verdicts: no deal is counted twice, and none counts against a player whom its verdict didn't name.
11. Every line of talk that I'm sent fits in 80 bytes and begins with its true label, and nothing of a message is lost but the spaces at its breaks.
12. If I read 16,000 bytes a second, nobody's talk gets me disconnected. Three such players who stay ready get their game when the wait runs out, whatever anyone else in the room does.
13. Nobody is seated who didn't type `ready`, and nobody takes my seat in a game without my key.
14. If I'm cut off in a game, I have ten minutes to `rejoin`, unless the room's next game starts or the server restarts.
15. What I'm shown of past turns is exactly what the room was told, with the verdicts on my own deals, and never includes unresolved orders or private messages.

## Other rules that a player would notice

### Starting a game
- Nothing extends the wait for a game. It's called off if fewer than three ready members remain, and a later one has its full length.
- The wait is announced once. Whoever joins or rejoins the room during it is told, alone, how long is left, but a past player who only looks in from outside isn't. Both are in seconds, rounded up to at least 1.
- Those whom a game starts without stay connected, but are out of the room, and their keys no longer work.
- There's one more pile than there are players, and everyone starts with a crab on each of levels 1 to 3.

### Turns
- `ready` and `done` can't be taken back, and everyone sees who has typed them.
- Orders are refused during bargaining, and talk is refused while orders are open.
- A phase, or the wait for a game, has a warning 20 seconds before its end if it's longer than that. When time runs out, the orders given so far count, sealed or not.
- Fallen crabs land one at a time: those pulled loose, and then those from towers. Each group goes from the left and from the floor up, except that a crab that came loose for want of a helper lands after it.
- A crab that's pulled out from low down can land higher than it was. You may pull your own.

### Plans, deals and records
- `try` and `deals` work at any time in a game. `offer`, `accept` and `decline` work only during bargaining, even after `ready`.
- The orders in a `try` or an `offer` are refused whole, for the first of them that names a crab again or isn't allowed where its crab stands. So is a list with a stray comma.
- A deal has at least two parties, who needn't be connected. Being braced or pulled doesn't make a crab's owner a party.
- Each player may make five offers a turn in all, with different titles. Declined offers count and keep their titles, and refused ones don't.
- Each party accepts once, and an offer is its proposer's acceptance. Any party may decline until the deal is agreed, even one who has accepted. Offers that aren't agreed lapse when orders open.
- In a game, accepting or declining a deal that doesn't exist, has ended or isn't mine gets "You have no such offer.", in either phase.
- A crab keeps its part of a deal if the order that counted for it is the one promised, whether or not it worked. No order means grip.
- A party kept a deal unless its verdict names them, even if another broke it or it gave their crabs no order. Breaking one deal with several crabs is one broken deal.
- Deals are listed in the order offered, their orders by crab, and players in order of seat. The screen lists my open and agreed deals just before the prompt.
- On every scoreboard, a record comes after the points and before any "ready" or "done". With no verdict to count, the line has no record.

### Leaving and coming back
- A player counts as cut off from when the server finds their connection closed. If there's no game by then, they leave the room at once, even if they were ready, and it isn't held for them.
- In a game, one who's cut off or quits keeps their seat, which `rejoin` gives back. Their crabs stay, and grip once their orders have run out. One who quits isn't waited for, and no wait makes a phase end late.
- If a player who had finished a phase rejoins when there's nobody else to wait for, they're shown it, and it ends.
- Each player who's cut off has their own hold on the room, which taking their seat back ends. Looking in after the game, or joining again, neither ends nor extends it, and it doesn't stop others from joining between games.
- A wrong or expired key closes the connection. A right one closes any connection that still has the seat.
- After a game, a player who rejoins and still has their place is shown that game, and then who's in the room. One who has lost it is shown the game and stays outside, and the room hears nothing. Joining again gives a new key, which takes the new place but doesn't show the game.

### Lines and connections
- A refusal begins with `!` and changes nothing.
- Names, rooms and titles are up to 16 ASCII letters and digits, and case is ignored. A line is at most 1,000 bytes, and a message can't have control characters.
- Talk that doesn't fit in a line is broken at the last ordinary space that lets it fit, or else after the last whole character that fits. A message's lines arrive together.
- After a burst of 30, a client's lines are read at 10 a second. So are a seat's, including `join` and `rejoin`, whichever connections they come from. Lines that come faster wait their turn, but a `join` or `rejoin` that loses its turn to another is refused.
- A message counts as one of its seat's lines for each 200 bytes, or part of them, that it sends to the reader who gets most. So the longest goes at once from a seat that's been quiet for two seconds. A newcomer takes over what's left of a vacant seat's lines, and may wait that long after a flooder.
- A client whose line is waiting its turn is still sent everything at once. Its lines also wait while more than 42 KB is waiting to be sent to it.
- A client is disconnected if it stalls for a minute in the middle of a line, or once 280 KB is waiting to be sent to it. So is one that has sent nothing for an hour, unless it's in a game, or it's ready and the wait for one is running.
