import ./helpers { heap, named, plan }

fn outcome(piles: Str, orders: Str) -> Outcome { resolve(heap(piles), plan(heap(piles), orders)) }

fn after(piles: Str, orders: Str) -> Bucket { outcome(piles, orders).bucket }

test "climbers move together" {
  expect after("A1 | B1 | C1", "A1 climb right, B1 climb right") == heap("| A1 | C1 B1")
  expect after("A1 | B1 | C1", "C1 climb left, B1 climb left") == heap("A1 B1 | C1 |")
  expect after("C1 C2 | A1 B1", "C2 climb right, A1 climb up, B1 brace A1") == heap("C1 | B1 A1 C2")
}

test "those above a crab that's pulled out drop, and it lands on the lowest other pile" {
  expect after("A1 | B1 C1 C2 |", "A1 pull B1, B1 brace C1") == heap("A1 | C1 C2 | B1")
  expect after("C1 | A1 | B1 | C2", "A1 pull B1, B1 brace C2") == heap("C1 | A1 B1 | | C2")
}

test "a crab escapes from the rim, and those it stood on score" {
  escape = outcome("C1 C2 C3 | B1 A2 B2 A1", "A1 climb up")
  expect escape.bucket == heap("C1 C2 C3 | B1 A2 B2")
  expect [0, 1, 2].map(seat => escape.points(seat)) == [4, 2, 0]
}

test "a crab escapes over a full pile" {
  escape = outcome("C1 C2 C3 | B1 A2 B2 A1", "C3 climb right, C2 brace C3")
  expect escape.bucket == heap("C1 C2 | B1 A2 B2 A1")
  expect [0, 1, 2].map(seat => escape.points(seat)) == [2, 2, 3]
}

test "reaching the rim isn't yet an escape" {
  expect after("C1 C2 C3 | B1 A2 B2 A1", "B2 climb up, A2 brace B2")
    == heap("C1 C2 C3 | B1 A2 A1 B2")
}

test "an escape fails if the pile shrinks, or an equal climber wants the same way out" {
  piles = "C1 C2 C3 | B1 A2 B2 A1 |"
  expect after(piles, "A1 climb up, B2 brace A1, C3 pull B2") == heap("C1 C2 C3 | B1 A2 A1 | B2")
  expect after(piles, "A1 climb up, B2 brace A1, C3 climb right, C2 brace C3") == heap(piles)
}
