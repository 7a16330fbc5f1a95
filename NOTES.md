# Notes

## Open questions
- SPEC.md gives no numbers, and doesn't say how strong each order is, when a tower falls or when a game ends. Those are decided here.
- Should a game outlast a restart of the server? SPEC.md doesn't ask for it, so games are kept in memory only.

## What must always hold
1. After every turn, each crab in the bucket rests on the floor or on a supported crab, one to a space.
2. None of my crabs vanishes or doubles. Each is in the bucket, or has escaped.
3. Equal opposing forces cancel out.
4. A brace fails if its helper is pulled away.
5. Nobody escapes without standing on someone, and points go only to escapees and those they stood on.
6. The result is the same in whatever order we submit.
7. Nobody sees my orders before the turn is resolved, or reads what I told someone else in private.
