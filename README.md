# Out of the Bucket

A game of secret orders for three to seven players, played over TCP. Each has three crabs in a
bucket. Every turn you bargain, and then order each crab to climb, brace, grip or pull. The server
resolves all the orders together and explains what happened. An escape scores 3, and each crab that
it stood on scores 1. The bucket is four crabs deep, so nobody gets out alone.

      4 \             (A1)       / rim
      3 |             ~A2~       |
      2 |             ~B2~       |
      1 | (C1)  (C2)  (B1)       |
        +------------------------+
      pile  1     2     3     4

Here A1 can climb out if B2 braces A2 and C2 braces B2. But if C1 pulls C2 away, the tower falls.

## Running it

    stet build
    tmp/main --listen 127.0.0.1:4000

Use `--listen :4000` to let other machines in. `--bargain-time 3m` and `--order-time 2m` set the
longest that each phase lasts. `--ready-time 1m` sets how long three or more ready players wait for
the rest of the room, before the game starts without them. Those are the defaults.

Games are kept in memory, so a restart ends them. The server is meant for a trusted network or a
tunnel, for two reasons. Connections aren't encrypted, so anyone on the path can read orders, deals,
private messages and keys. And there's no limit on one address's rooms, so one machine can take them all.

Each player connects with any line-by-line client, such as `nc 127.0.0.1 4000`. Once ann, bob and cy
have joined, a turn for whoever has the A crabs goes like this:

| Type | To |
|-|-|
| `join ann` | enter the usual room. `join ann pier` would pick another. |
| `ready` | start, once everyone in the room has typed it, or a minute after three have |
| `tell bob Brace C3, and I'll owe you` | bargain in private. `say` talks to everyone. |
| `try A3 climb left, B2 brace C3` | see what orders for anyone's crabs would do, if the rest grip |
| `offer tower A3 climb left, B2 brace C3` | propose a deal for this turn to those crabs' owners |
| `accept cy calm` | accept the offer that cy called calm. `decline cy calm` would end it. |
| `ready` | finish bargaining |
| `A3 climb left` | give an order. Others are `A2 brace B3`, `A3 pull C3` and `A1 grip`. |
| `preview` | see what your orders do if everyone else grips |
| `done` | seal them |

Talk comes in lines of at most 80 bytes, and each begins with its label, such as `[bob]` or `[bob to
you]`. So in a terminal of 80 columns or more, no part of a message can pass for someone else's, or for
the server's. A narrower terminal isn't protected.

If your connection reads 16,000 bytes a second, nobody's talk can get you disconnected, in a game or
while you're ready for one. Each seat may send a reader about 6,000 bytes of talk at once, and then
2,000 a second. A heavier talker's lines wait their turn, and no other seat's do.

Only a deal's parties hear of it. It binds nobody and gives no orders, but after the results they're
told who broke it. `deals` lists your verdicts so far, and your open and agreed deals.

The scoreboard counts those verdicts into a record for each player, as in `B bob: 1 point, kept 1 of 3
deals`. That means bob was party to three of your deals in this game, and was named as breaking two.
His deals without you stay secret, so another player may see a different record for him.

`rules` prints [the rules](src/rules.txt), and `help` lists [the commands](src/help.txt).

If you're cut off, connect again and type the `rejoin` line that you got when you joined. It shows the
results of every turn so far, each with the verdicts on your deals. After the game, it also shows the
final bucket, the scores and who won, until the room's next game starts or the room closes. Talk,
public or private, isn't kept or shown again.

The others wait two minutes for a player who's cut off in a game, but the room stays open for ten,
even if the game ends or everyone else goes. With nobody there, the game goes on, and each phase runs
its full time. Any other empty room closes at once.

## Limits

- A name isn't reserved between games. Once you're out of the room, anyone may join under yours.
- Strangers who know a room's name can fill it, or keep it so busy that a `join` is refused.
- A full server keeps no place for a returning player, whose `rejoin` has to wait for a free connection.

## What's proved

**A turn,** for three to seven players and any orders that were accepted:

- It's resolved, scored and explained without a panic, and that always comes to an end. So does a
  `preview`. Running out of memory isn't covered.
- Each crab in the bucket is on the floor or on another crab, and none is left above the rim. A space
  holds one crab, and no crab is in two spaces.
- Everyone starts with three crabs, and after a turn each is still in the bucket or has escaped.
- Pulls from the left and the right cancel one for one, and a pull that's returned doesn't count. A
  crab is loose just when what's left is more than its hold, which is 1 for a grip and 1 for each
  helper that isn't loose. That a pair or a ring of crabs who hold only by bracing one another all
  stay is only tested.
- A climb is made just when the crab is free, can rise that far and is stronger than all that opposes
  it. Climbing over the crab on its back also needs that one to be neither climbing nor pulled loose.
  Two climbers never get the same space, or pass through each other. That the other crabs keep their
  order in a pile is only tested.
- A crab that's wobbling after the climbs buckles just when it has no helper, or all its helpers were
  pulled away. It falls, with all above it. No other crab falls unless it's pulled loose.
- A crab escapes just when it climbed up from a pile of four, or onto one, and that pile lost nobody.
  The crabs credited are the rest of that pile, once each. There are at least three, and at least one
  is another player's.
- Scores change by 3 for an escape and 1 for each credit, and by nothing else in the turn.

**Orders:**

- Until a player seals them, an order for their own crab is taken just when the rules allow it. The
  turn is resolved from the last one taken for each crab, and a refused one changes nothing.
- Whichever of two players submits first, both get the same answers and the game is left the same.

**Secrets,** provided that each message reaches the player it's addressed to:

- Giving an order changes only that player's own orders, and only they hear of it.
- Until the turn is resolved, nothing sent to one player depends on another's orders. That covers
  `look`, `preview`, `try`, `deals`, refusals, the screen on rejoining, and all that's announced.
- A turn is resolved only once its time is up, or everyone who's still waited for is marked as done.
- A private message is addressed only to its sender and its receiver, and leaves no trace in the room
  for a later screen to show.
- During a game, a seat passes to another connection only by `rejoin` with that seat's name and key.
  That the right key always works is only tested.

**Plans and deals:**

- A `try` changes nothing in the room, and only its sender hears of it. What it shows is only tested.
- The check on a list of orders passes just when each is allowed and no crab is named twice. That `try`
  and `offer` refuse every list that fails it is only tested.
- A deal is agreed just when its proposer and the owner of every crab that it orders have accepted.
  Only a player's own `offer` of those orders, or `accept` of that name and title, counts as accepting.
  An offer's orders never change, and no two offers in a turn have the same proposer and title.
- When a turn is resolved, just its agreed deals get verdicts. A player, and a crab, is found to have
  broken one just when the order that counted differed from the one promised. That an agreed deal is
  never forgotten before then is only tested.
- Offering, accepting and declining change nothing but the deals, so they leave the bucket, the
  orders and the scores alone. A turn's outcome comes from just the bucket and the orders.
- When a deal is offered, accepted or declined, nobody but its parties is told, and everyone else's
  deals stay as they were. That every party is told is only tested.
- Nothing that you're sent should depend on a deal that you're no party to. That's proved of the screen
  made for your seat, with its records, lapses and verdicts, and of the rules that take or refuse your
  `offer`, `accept` or `decline`. That the room sends you those and nothing more is only tested. So is
  this rule for `deals`, the past turns in a `rejoin`, and a `rejoin` after the game.
- The record that you see for a player counts each verdict on a deal that you were both party to,
  once. Just those that name them as breaking it count against them. That a record never changes who
  wins is only tested.

**Starting a game:**

- The wait for a game runs just while three or more members are ready. Its deadline is fixed when it
  begins, and nothing that anyone does moves it. Once that has passed, the next check of the
  wait starts the game. That the timer makes that check is only tested, and so is that a game starts
  sooner only if everyone is ready.
- Nobody is seated who didn't type `ready`. Everyone who did is seated, unless they've since left or
  been cut off. That those who have gone get no seat is only tested, and so is that nobody who's ready
  is disconnected for silence during the wait.

**Past turns:**

- A game's history starts empty. Each turn adds the very results that everyone connected was sent, and
  also keeps its verdicts. Nothing else changes the history until the next game starts, so it holds no
  talk and no open orders. That `rejoin` shows every turn's results, in order, is only tested.
- A `rejoin` without a member's name and key changes nothing in the room, and sends its members
  nothing. During a game it's shown nothing, and afterward it needs a name and key that were saved with
  that game. That just its players' keys are saved is only tested.

**Being cut off:**

- A player who's cut off in a game has the room held for ten minutes. Only their own `rejoin` during that
  game, or the start of the next, ends the hold sooner. Meanwhile the room doesn't count as deserted, and
  it accepts their key. That the server closes just the deserted rooms, and on time, is only tested.
- With nobody connected or waited for, no phase ends before its deadline.

**Talk:**

- Each line that a message is broken into fits in 80 bytes and begins with its label, and together they
  hold the whole message but for spaces at the breaks. Where the breaks fall is only tested, and so is
  that all talk is sent as those lines, with the right label.
- What a message costs its seat covers every byte that it sends any one reader, and what seven seats are
  allowed each second comes to under 16,000 bytes. That seats are held to their allowance, and so that
  talk never disconnects such a reader, is only tested.

Except for those on a turn, these proofs don't rule out a panic or a slow reply. Those about a room
cover joining, rejoining, leaving, being cut off, players' commands and time running out, as listed in
src/secrecy.stet. That nothing else happens to a room is only tested.

## What's only tested

- Which pile a fallen crab lands on, how games end, and who wins.
- The picture, and putting the results, verdicts, scores and records into words.
- That a line is read as the order it spells and is run for the player who typed it, and that mail
  reaches the right connection.
- When dealing is allowed, and the order in which deals, crabs and players are listed.
- Rooms, screens, time limits, rejoining and floods, and that none of them panics. If a room does
  panic when its time runs out, it's closed and the others carry on.

src/model.tests compares whole turns with a plain model of the rules, in random games and among tall
piles. src/state.tests runs two servers that differ only in one player's orders and private messages,
and compares what the others are sent. It also has players come and go at random, and checks when each
game starts, who's in it, when its phases end, when the room closes and what each `rejoin` shows. Other
tests use examples, games played in a mirror, and the real server on a simulated network, with slow
readers and heavy talkers. test/games.py plays forty games at once on the built server, and checks the
crabs, the scores and the past results from what the players are shown. It also plays a game with the
most and longest deals that the rules allow. src/room.tests compares deals and records with a plain
model, and plays whole games with and without the deals that one player is no party to.
