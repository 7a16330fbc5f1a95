# Out of the Bucket

A game of secret orders for three to seven players, played over TCP. Each has three crabs in a
bucket. Every turn you bargain, and then order each crab to climb, brace, grip or pull. The server
resolves all the orders together and explains what happened. An escape scores 3, and each crab that
it stood on scores 1. The bucket is four crabs deep, so nobody gets out alone.

      4 \             (A1)       / rim
      3 |             ~A2~       |
      2 |             ~B2~       |
      1 | (C1)  (C2)  (B1)       |
        +------------------------+
      pile  1     2     3     4

Here A1 can climb out if B2 braces A2 and C2 braces B2. But if C1 pulls C2 away, the tower falls.

## Running it

    stet build
    tmp/main --listen 127.0.0.1:4000

Use `--listen :4000` to let other machines in. `--bargain-time 3m` and `--order-time 2m` set the
longest that each phase lasts, and those are the defaults. Games are kept in memory, so a restart
ends them, and connections aren't encrypted.

Each player connects with any line-by-line client, such as `nc 127.0.0.1 4000`. Once ann, bob and cy
have joined, a turn for whoever has the A crabs goes like this:

| Type | To |
|-|-|
| `join ann` | enter the usual room. `join ann pier` would pick another. |
| `ready` | start, once everyone in the room has typed it |
| `tell bob Brace C3, and I'll owe you` | bargain in private. `say` talks to everyone. |
| `ready` | finish bargaining |
| `A3 climb left` | give an order. Others are `A2 brace B3`, `A3 pull C3` and `A1 grip`. |
| `preview` | see what your orders do if everyone else grips |
| `done` | seal them |

`rules` prints [the rules](src/rules.txt), and `help` lists [the commands](src/help.txt).

## What's proved

These hold for every call that returns. That the code never panics, and that a turn's resolution
always ends, is only tested.

- Each crab in the bucket is on the floor or on another crab. A space holds one crab, and no crab is
  in two spaces.
- Everyone starts with three crabs, and after a turn each is still in the bucket or has escaped.
- A crab is pulled loose just when the pull on it is more than its hold. A pull from the left and
  one from the right come to nothing, and a pull that's returned doesn't count. A helper that's
  pulled away adds no brace. The rest of how pull, hold and strength are added up is only tested.
- A climb is allowed only if it's stronger than what opposes it, and two climbers are never allowed
  the same space, or through each other. That the stronger one then does move is only tested.
- An escape credits at least three crabs as stood on. Scores change by 3 for an escape and 1 for
  each credit, and by nothing else. Finding who escaped, and on whom, is only tested.
- Whichever of two players submits first, both get the same answers and the game is left the same.
- Giving an order changes nothing in the game but that player's own orders, and a private message is
  addressed only to its sender and its receiver. That screens leave out other players' orders, and
  that mail reaches the right connection, is only tested.

## What's only tested

Towers, landings and that no crab is left above the rim; the explanations and the picture; how games
end; and rooms, time limits, rejoining and floods. The tests use examples, random games (also played
in a mirror), and the real server on a simulated network. test/games.py plays forty games at once on
the built server, and checks the crabs and the scores from what the players are shown.
