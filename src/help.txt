== Commands ==
  rules                 Read how the game is played.
  join NAME [ROOM]      Enter a room. The usual one is called beach.
  ready                 Start a game, or finish bargaining.
  tell NAME MESSAGE     Talk to one player, in private.
  say MESSAGE           Talk to the whole room.
  try ORDERS            See what orders for anyone's crabs would do, as in:
                        try A3 climb left, B2 brace C3
  offer TITLE ORDERS    Propose a deal for this turn to those crabs' owners.
  accept NAME TITLE     Accept the offer that NAME made.
  decline NAME TITLE    End an offer that isn't yet agreed, even your own.
  deals                 See your deals, and who kept or broke the past ones.
  A1 climb left         Give crab A1 an order, or change it. The others are
                        climb right, climb up, brace B2, pull B2 and grip.
  preview               See what your orders do if every other crab grips.
  done                  Seal your orders.
  look                  See the bucket, the scores, your deals and your orders.
  rejoin NAME ROOM KEY  Take your seat back after you've been cut off.
  quit                  Leave.
