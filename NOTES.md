# Notes

## Open questions
- Should someone who joins or rejoins during the wait be told how long is left? The ticket only has it announced when it begins, so one who arrives in its last 20 seconds is left out with no warning.
- Should a client that can't keep up with the talk lose talk, and not its connection? Today it's disconnected, and then isn't ready any more, so rule 9 doesn't help it. Four idle members can send it 40 KB a second.
- Should a room stay open for a while if its game ends with nobody connected? Today it closes at once, so those players can't learn who won.

## What must always hold
1. After every turn, each crab in the bucket rests on the floor or on a supported crab, one to a space.
2. None of my crabs vanishes or doubles. Each is in the bucket, or has escaped.
3. Equal opposing forces cancel out.
4. A brace fails if its helper is pulled away.
5. Nobody escapes without standing on someone, and points go only to escapees and those they stood on.
6. The result is the same in whatever order we submit.
7. Nobody sees my orders before the turn is resolved, or reads what I told someone else in private.
8. Nobody takes my seat in a game without my key.
9. Three players who stay ready get their game when the wait runs out, whatever anyone else in the room does, and nobody is seated who didn't type `ready`.
10. What I'm shown of past turns is exactly what the room was told, and never includes unresolved orders or private messages.

## Other rules that a player would notice
- Nothing extends the wait for a game. It's called off if fewer than three ready members remain, and a later one has its full length. It's announced once, in seconds that are rounded up, with a warning 20 seconds before its end if it's longer than that.
- Those whom a game starts without stay connected, but are out of the room, and their keys no longer work.
- Between games, a member who's cut off leaves the room at once, even if they were ready.
- Seats are drawn by lot. There's one more pile than there are players, and everyone starts with a crab on each of levels 1 to 3.
- Fallen crabs land one at a time: those pulled loose, and then those from towers. Each group goes from the left and from the floor up, except that a crab that came loose for want of a helper lands after it.
- A crab that's pulled out from low down can land higher than it was. You may pull your own.
- Orders are refused during bargaining, and talk is refused while orders are open.
- `ready` and `done` can't be taken back, and everyone sees who has typed them.
- When time runs out, the orders given so far count, sealed or not. There's a warning 20 seconds before.
- A player who's cut off in a game is waited for, for up to two minutes, though each phase still ends on time. One who quits isn't waited for. Their crabs stay, and grip once their orders have run out, and `rejoin` with their key gives the seat back.
- A wrong or expired key closes the connection. A right one closes any connection that still has the seat.
- After a game, a player who rejoins and still has their place is shown that game, and then who's in the room. One who has lost it is shown the game and stays outside, and the room hears nothing. Joining again gives a new key, which takes the new place but doesn't show the game.
- Anyone who knows a room's name may join it between games. A room closes when nobody is in it or being waited for.
- Names and rooms are up to 16 ASCII letters and digits, and case is ignored. A message can't have control characters.
- A line is at most 1,000 bytes. After a burst of 30, a client's lines are read at 10 a second. So are a seat's, including `join` and `rejoin`, whichever connections they come from. Lines that come faster wait their turn, but a `join` or `rejoin` that loses its turn to another is refused.
- A client that has sent nothing for an hour is disconnected, though not during its game, or while it's ready and the wait for one is running.
- A client is also disconnected if it stalls for a minute in the middle of a line, or once 280 KB is waiting to be sent to it.
- A refusal begins with `!` and changes nothing.
