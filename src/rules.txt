== Rules ==
You have three crabs in a bucket that's four crabs deep. Each turn, everyone
bargains, and then secretly gives each of their crabs one order:

  grip         Hold on. A crab with no order grips.
  climb left   Get on top of the next pile. A crab can go down any distance,
  climb right  but rises only as many levels as it has strength.
  climb up     Trade places with the crab on its back, or at the rim, get out.
  brace CRAB   Give a neighbor 1 more strength and hold, and steady it.
  pull CRAB    Pull at a neighbor, with a force of 1.

Neighbors touch, even at a corner. A brace holds if its helper only drops, since
neighbors are judged by where the crabs stood when the turn began.

A crab's STRENGTH is 1, and its HOLD is 1 if it grips, or else 0. A crab with
another on its back is PINNED: it can't pull, or climb left or right. All orders
are resolved together:

1. PULLS. Pulls from opposite sides cancel, and so do those of two crabs on each
   other. If what's left is more than a crab's hold, it's pulled loose. Its
   climb or brace then fails, though its own pull still counts.
2. CLIMBS. If climbers want the same space or meet head on, the strongest goes,
   and equals all stay. Climbing up takes more strength than the upper crab has
   hold, and fails if that crab is climbing too, or is pulled loose. Then crabs
   drop into any gaps beneath them.
3. TOWERS. A crab on level 2 or 3 that's now carrying another, with nobody level
   with it in the next piles, buckles unless it's braced. All above it fall too.
4. ESCAPES. A crab is out if it climbed up from level 4, or onto a pile of four,
   and that pile has lost nobody. It scores 3, and each crab under it scores 1.
5. LANDINGS. Each crab that was pulled loose or fell lands on the lowest of the
   other piles: the nearest, if there's a tie, and then the left one.

While you bargain, even after typing ready, you can offer a DEAL: orders for
anyone's crabs, this turn. You have five offers a turn, each with its own title,
and can try any orders out first. Only a deal's parties, who are you and those
crabs' owners, hear of it. It's agreed once they've all accepted. Until then,
any of them may decline it, and it lapses when orders open.

A deal binds nobody: it gives no order, forbids none and scores nothing, so you
still have to give your orders. After the results, its parties are told who
broke it. A crab keeps its part if it had the promised order, even if it failed.

The scoreboard shows each player's RECORD: of your past deals in this game that
they were party to, how many they kept. A party kept a deal unless they were
named as breaking it, and records change no score.

The game ends after 12 turns, when a player's last crab is out, or when fewer
than four crabs are left. The most points wins. If nobody got out, nobody wins.
