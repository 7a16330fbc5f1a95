# Out of the Bucket

This is a server for a game of secret orders, which three to seven players reach over TCP. Each has
three crabs in a bucket. Every turn you bargain, and then order each crab to climb, brace, grip or
pull. The server resolves all the orders together and explains what happened. An escape scores 3, and
each crab that it stood on scores 1. The bucket is four crabs deep, so nobody gets out alone.

      4 \             (A1)       / rim
      3 |             ~A2~       |
      2 |             ~B2~       |
      1 | (C1)  (C2)  (B1)       |
        +------------------------+
      pile  1     2     3     4

Here A1 can climb out if B2 braces A2 and C2 braces B2. But if C1 pulls C2 away, the tower falls.

## Running it

    stet build
    tmp/main --listen 127.0.0.1:4000

Use `--listen :4000` to let other machines in. `--bargain-time 3m` and `--order-time 2m` set the
longest that each phase lasts. `--ready-time 1m` sets how long three or more ready players wait for
the rest of the room, before the game starts without them. Those are the defaults.

## Playing a turn

Open three terminals, and connect each with a line-by-line client, such as `nc 127.0.0.1 4000`. Type
`join ann` in the first, `join bob` in the second and `join cy` in the third. That puts them in the
usual room, whereas `join ann pier` would pick another. Then type `ready` in all three to start.

Seats are drawn by lot, and the scoreboard shows who has the A, B and C crabs. This example supposes
that ann drew A and bob drew B. If your draw differs, read "ann" as whoever has A and "bob" as whoever
has B, both in the first column and in what's typed.

| Who | Types | What happens |
|-|-|-|
| ann | `try A3 climb left, B2 brace C3` | She alone sees what those orders would do if every other crab gripped. |
| ann | `tell bob Brace C3, and I'll owe you` | Only bob hears it. With `say`, everyone would. |
| ann | `offer tower A3 climb left, B2 brace C3` | She proposes a deal for this turn to those crabs' owners. |
| bob | `accept ann tower` | The deal is agreed. `decline ann tower` would have ended it. |
| everyone | `ready` | Bargaining ends, and orders open. |
| ann | `A3 climb left` | She gives an order. A crab that has none grips. |
| bob | `B2 brace C3` | He keeps his word. |
| bob | `preview` | He sees what his own orders would do. |
| everyone | `done` | The orders are sealed, and the turn is resolved. |

Everyone is shown these results, and only ann and bob get the last line:

    == Results ==
    B2 braces C3.
    A3 climbs onto pile 1.
    Deal ann tower: kept.

`rules` prints [the rules](src/rules.txt), and `help` lists [the commands](src/help.txt).
[NOTES.md](NOTES.md) has the finer points.

## Deals

A deal's parties are its proposer and the owners of the crabs that it gives orders to, and only they
hear of it. It binds nobody and gives no orders, but right after the turn's results they get its
verdict, which says who broke it. `deals` lists your verdicts so far, and your open and agreed deals.

The scoreboard counts those verdicts into a record for each player, as in `B bob: 1 point, kept 1 of 3
deals`. That means bob was party to three of your deals in this game, and was named as breaking two.
His deals without you stay secret, so another player may see a different record for him.

## Talk

Talk comes in lines of at most 80 bytes, and each begins with its label, such as `[bob]` or `[bob to
you]`. So in a terminal of 80 columns or more, no part of a message can pass for someone else's, or for
the server's. A narrower terminal isn't protected.

If your connection reads 16,000 bytes a second, nobody's talk can get you disconnected, in a game or
while you're ready for one. Each seat may send a reader about 6,000 bytes of talk at once, and then
2,000 a second. A heavier talker's lines wait their turn, and no other seat's do.

## If you're cut off

Connect again, and type the `rejoin` line that you got when you joined. It shows the results of every
turn so far, each with the verdicts on your deals. After the game, it also shows the final bucket, the
scores and who won, until the room's next game starts or the room closes. Talk, public or private,
isn't kept or shown again.

The others wait two minutes for a player who's cut off in a game, but the room is held open for ten,
even if the game ends or everyone else goes. With nobody there, the game goes on, and each phase runs
its full time. Any other empty room closes at once.

## Limits

The server is meant for a trusted network or a tunnel.

- Connections aren't encrypted, so anyone on the path can read orders, deals, private messages and keys.
- There's no limit on one address's rooms, so one machine can take them all.
- Games are kept in memory, so a restart ends them.
- A name isn't reserved between games. Once you're out of the room, anyone may join under yours.
- Strangers who know a room's name can fill it, or keep it so busy that a `join` is refused.
- A full server keeps no place for a returning player, whose `rejoin` has to wait for a free connection.

## What's proved

`stet prove --thorough` checks these, and `stet prove --list-claims` gives each claim in full.

- **Turns.** Given enough memory, a turn is always resolved and explained without a panic. No crab
  floats, shares a space, doubles or vanishes. Opposite pulls cancel, a helper that's pulled away gives
  no help, and a climb has to be stronger than all that opposes it. An escapee stands on another
  player's crab, and only it and the crabs under it score.
- **Orders.** A turn is resolved from the last order that was accepted for each crab. It makes no
  difference which of two players submits first.
- **Secrets.** Until a turn is resolved, nothing that a room addresses to one player depends on
  another's orders. A private message is addressed only to its sender and its receiver. During a game,
  it takes a seat's own name and key to take that seat.
- **Deals.** A deal is agreed just when all its parties have accepted it. Offering, accepting and
  declining change nothing but the deals, and are announced to nobody but the parties. A verdict names
  just those whose orders differed from the deal, and a record counts each of its verdicts once.
- **Starting.** The wait for a game runs just while three or more are ready, and nothing moves its
  deadline. Everyone who typed `ready` and stayed is seated, and nobody who didn't type it is.
- **Coming back.** A room is held for ten minutes for a player who's cut off in its game, unless they
  return or the next game starts, and it accepts their key meanwhile. The past results that it keeps are
  the ones that it announced.
- **Talk.** The lines that a message is broken into fit in 80 bytes, begin with the label and lose only
  the spaces at the breaks.

## What's only tested

`stet test --thorough --scripts` checks the rest, with examples, with random games against plain models,
on a simulated network, and with forty games at once on the built server.

- **Turns.** Tests cover which pile a fallen crab lands on, the order of crabs in a pile, crabs that
  hold only by bracing one another, how games end and who wins.
- **Screens.** Tests cover the picture, all the wording, and what `try`, `deals` and `rejoin` show.
- **Deals.** Tests cover when dealing is allowed, that every party is told, that an agreed deal lasts
  until its verdict, and that nothing at all that you're sent depends on other players' deals.
- **Connections.** Tests cover reading each line and running it for the player who typed it, labeling
  talk correctly, delivering mail to the right player, and the limits on floods.
- **Rooms.** Tests cover that the timer starts games, ends phases and closes rooms on time, that those
  who have gone get no seat, that the right key always works, and that a room changes only by the
  events that its proofs list.
- **Panics.** Outside a turn, only tests guard against a panic or a slow reply. If a room panics when
  its time runs out, it's closed and the others carry on.
