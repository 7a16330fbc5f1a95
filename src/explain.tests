import random
import ./helpers { heap, parse_orders, random_orders }

fn told(piles: Str, orders: Str) -> List<Text> {
  story(turn.resolve(heap(piles), parse_orders(heap(piles), orders)))
}

expect told("A1 | B1", "") == ["Everyone grips, and nobody moves."]

test "a betrayal is traced from the pull to the crash" {
  expect told("C1 | C2 | B1 B2 A2 A1 |", "A1 climb up, B2 brace A2, C2 brace B2, C1 pull C2") == [
    "C2 is pulled loose by C1 (pull 1 against hold 0).",
    "C2 was pulled away, so its brace on B2 fails.",
    "B2 braces A2.",
    "A1 reaches over the rim.",
    "CRASH! With no brace and nobody beside it, B2 buckles, and brings down A2 and A1.",
    "C2 lands on level 1 of pile 4.",
    "B2 lands on level 1 of pile 2.",
    "A2 lands on level 2 of pile 2.",
    "A1 lands on level 2 of pile 4.",
  ]
}

test "an escape names everyone who scores, and a near miss says what went wrong" {
  piles = "C1 C2 C3 | B1 A2 B2 A1 |"
  expect told(piles, "A1 climb up").last()
    == "A1 ESCAPES (+3), standing on B1, A2 and B2 (+1 each)!"
  expect told(piles, "A1 climb up, B2 brace A1, C3 pull B2")
    .has("With a gap beneath it, A1 misses the rim and drops, ending on level 3 of pile 2.")
}

test "forces that cancel are explained" {
  piles = "A1 | B1 | C1"
  expect told(piles, "A1 pull B1, B1 pull A1") == ["A1 and B1 pull each other, which cancels out."]
  expect told(piles, "A1 pull B1") == ["B1 holds on against A1 (pull 1 against hold 1)."]
  expect told(piles, "A1 pull B1, C1 pull B1")
    == ["A1 and C1 pull B1 from opposite sides, which cancels out."]
  expect told("A1 B1 |", "A1 climb up") == ["A1 is held down by B1 (strength 1 against hold 1)."]
  expect told(piles, "A1 climb right, C1 climb left") == [
    "A1's climb is blocked by C1's (strength 1 against 1).",
    "C1's climb is blocked by A1's (strength 1 against 1).",
  ]
}

test "every crab that acts or moves is in the story" (seed: u64) {
  var rng = random.new(seed), bucket = Bucket(3 + rng.below(5))
  for _ in 0..12 {
    orders = random_orders(bucket, edit rng)
    outcome = turn.resolve(bucket, orders)
    text = story(outcome).join("\n")
    for crab in bucket.crabs() {
      has_moved = outcome.bucket.crab_at(bucket.space_of(crab)) != crab
      if has_moved or orders.given_to(crab) is not :grip { expect text.contains("{crab}") }
    }

    bucket = outcome.bucket
  }
}
