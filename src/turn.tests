import random
import ./helpers { heap, named, parse_orders, random_orders }

fn outcome(piles: Str, orders: Str) -> Outcome {
  resolve(heap(piles), parse_orders(heap(piles), orders))
}

fn after(piles: Str, orders: Str) -> Bucket { outcome(piles, orders).bucket }

test "climbers move together" {
  expect after("A1 | B1 | C1", "A1 climb right, B1 climb right") == heap("| A1 | C1 B1")
  expect after("A1 | B1 | C1", "C1 climb left, B1 climb left") == heap("A1 B1 | C1 |")
  expect after("C1 C2 | A1 B1", "C2 climb right, A1 climb up, B1 brace A1") == heap("C1 | B1 A1 C2")
}

test "those above a crab that's pulled out drop, and it lands on the lowest other pile" {
  expect after("A1 | B1 C1 C2 |", "A1 pull B1, B1 brace C1") == heap("A1 | C1 C2 | B1")
  expect after("C1 | A1 | B1 | C2", "A1 pull B1, B1 brace C2") == heap("C1 | A1 B1 | | C2")
}

test "a crab escapes from the rim, and those it stood on score" {
  escape = outcome("C1 C2 C3 | B1 A2 B2 A1", "A1 climb up")
  expect escape.bucket == heap("C1 C2 C3 | B1 A2 B2")
  expect [0, 1, 2].map(seat => escape.points(seat)) == [4, 2, 0]
}

test "a crab escapes over a full pile" {
  escape = outcome("C1 C2 C3 | B1 A2 B2 A1", "C3 climb right, C2 brace C3, A2 brace B2")
  expect escape.bucket == heap("C1 C2 | B1 A2 B2 A1")
  expect [0, 1, 2].map(seat => escape.points(seat)) == [2, 2, 3]
}

test "reaching the rim isn't yet an escape" {
  expect after("C1 C2 C3 | B1 A2 B2 A1", "B2 climb up, A2 brace B2")
    == heap("C1 C2 C3 | B1 A2 A1 B2")
}

test "an escape fails if the pile shrinks, or an equal climber wants the same way out" {
  piles = "C1 C2 C3 | B1 A2 B2 A1 |"
  expect after(piles, "A1 climb up, B2 brace A1, C3 pull B2") == heap("C1 C2 C3 | B1 A2 A1 | B2")
  expect after(piles, "A1 climb up, B2 brace A1, C3 climb right, C2 brace C3") == heap(piles)
}

test "one betrayal brings down a whole tower" {
  piles = "C1 | C2 | B1 B2 A2 A1 |"
  deal = "A1 climb up, B2 brace A2, C2 brace B2"
  expect outcome(piles, deal).points(0) == 4

  betrayed = outcome(piles, "{deal}, C1 pull C2")
  expect betrayed.escapes == []
  expect betrayed.bucket == heap("C1 | B2 A2 | B1 | C2 A1")
}

test "a crab on level 3 buckles when its helper is pulled away" {
  piles = "B3 | C1 C2 | B1 B2 A2 A1 | C3 A3"
  deal = "A1 climb up, C2 brace A2"
  expect outcome(piles, deal).points(0) == 4

  betrayed = outcome(piles, "{deal}, B3 pull C2")
  expect betrayed.escapes == []
  expect "{betrayed.falls.map(fall => fall.crab)}" == "[C2, A2, A1]"
}

test "a brace holds when its helper only drops" {
  piles = "A1 B2 C3 A3 | B1 C2 | C1 | A2 B3"
  expect after(piles, "A1 brace B2, B1 brace B2, C2 brace C3, C1 pull B1")
    == heap("A1 B2 C3 A3 | C2 | C1 B1 | A2 B3")
}

test "a tower needs its braces every turn, starting with the one in which it's built" {
  expect after("B1 | A1 A2 A3 |", "") == heap("B1 A3 | A1 | A2")
  expect after("B1 B2 | A1 A2 |", "B2 climb right") == heap("B1 B2 | A1 | A2")
  expect after("B1 B2 | A1 A2 |", "B2 climb right, A1 brace A2") == heap("B1 | A1 A2 B2 |")
}

test "a crab that climbs away stops propping up the pile beside it" {
  turn = outcome("C1 C2 C3 | B1 A2 B2 A1 |", "C3 climb right, C2 brace C3")
  expect turn.escapes == []
  expect "{turn.falls.map(fall => fall.crab)}" == "[B2, A1, C3]"
}

fn names(crabs: [Crab]) -> List<Text> { crabs.map(crab => "{crab}").sorted() }

test "through any game, no crab is lost, doubled or left above the rim" (seed: u64) {
  var rng = random.new(seed), bucket = Bucket(3 + rng.below(5))
  for _ in 0..20 {
    turn = resolve(bucket, random_orders(bucket, edit rng))
    escaped = turn.escapes.map(escape => escape.crab)
    expect names(turn.bucket.crabs() + escaped) == names(bucket.crabs())
    expect turn.bucket.piles.all(pile => pile.size <= 4)
    for escape in turn.escapes {
      expect escape.stood_on.any(crab => crab.owner != escape.crab.owner)
    }

    bucket = turn.bucket
  }
}

fn mirrored(bucket: Bucket, orders: Orders) -> Outcome {
  var flipped = orders
  for crab in bucket.crabs() {
    if orders.given_to(crab) is :climb(:left) { flipped.set(crab, :climb(:right)) }
    if orders.given_to(crab) is :climb(:right) { flipped.set(crab, :climb(:left)) }
  }

  resolve(Bucket { piles: bucket.piles.reversed() }, flipped)
}

fn left_standing(turn: Outcome) -> List<List<Crab>> {
  turn.bucket.piles.map(pile => pile.filter(crab => not turn.falls.any(fall => fall.crab == crab)))
}

// The code visits the crabs from left to right. That may only affect where the fallen land.
test "in a mirror, the same crabs climb, fall and escape" (seed: u64) {
  var rng = random.new(seed), bucket = Bucket(3 + rng.below(5))
  for _ in 0..20 {
    orders = random_orders(bucket, edit rng)
    turn = resolve(bucket, orders)
    mirror = mirrored(bucket, orders)
    expect left_standing(mirror).reversed() == left_standing(turn)
    expect mirror.escapes.reversed() == turn.escapes
    bucket = turn.bucket
  }
}
