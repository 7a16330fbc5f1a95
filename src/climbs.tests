import ./helpers { heap, named, parse_orders }

fn judged(crab: Str, piles: Str, orders: Str) -> ClimbResult? {
  bucket = heap(piles)
  judge(Forces(bucket, parse_orders(bucket, orders)), named(crab))
}

test "a crab rises one level, and one more for each brace that holds" {
  expect judged("A1", "A1 | B1", "A1 climb right") == :mounts(1)
  expect judged("A1", "B1 B2 A1 |", "A1 climb right") == :mounts(1)

  piles = "C1 | A2 | A1 | B1 B2"
  expect judged("A1", piles, "A1 climb right") == :too_high(2)
  expect judged("A1", piles, "A1 climb right, A2 brace A1") == :mounts(3)
  expect judged("A1", piles, "A1 climb right, A2 brace A1, C1 pull A2") == :too_high(2)
}

test "equal climbers for one space cancel, and a stronger one wins" {
  piles = "A1 | B1 | C1"
  orders = "A1 climb right, C1 climb left"
  expect judged("A1", piles, orders) == :blocked(named("C1"))
  expect judged("C1", piles, orders) == :blocked(named("A1"))
  expect judged("A1", piles, "{orders}, B1 brace C1") == :blocked(named("C1"))
  expect judged("C1", piles, "{orders}, B1 brace C1") == :mounts(1)
}

test "equal climbers that meet head on cancel, and a stronger one wins" {
  piles = "A1 | B1 | C1"
  orders = "A1 climb right, B1 climb left"
  expect judged("A1", piles, orders) == :blocked(named("B1"))
  expect judged("B1", piles, orders) == :blocked(named("A1"))
  expect judged("B1", piles, "{orders}, C1 brace B1") == :mounts(0)
}

test "a climber that's pulled loose or can't reach is in nobody's way" {
  orders = "A1 climb right, C1 climb left"
  expect judged("C1", "A1 | B1 | C1", "{orders}, B1 pull C1") == :pulled_loose
  expect judged("A1", "A1 | B1 | C1", "{orders}, B1 pull C1") == :mounts(1)
  expect judged("A1", "A2 A1 | B1 B2 | C1", orders) == :mounts(1)
}

test "climbing up has to beat the rider's hold" {
  piles = "A1 B1 | C1"
  rider = named("B1")
  expect judged("A1", piles, "A1 climb up") == :held_down(rider)
  expect judged("A1", piles, "A1 climb up, C1 brace A1") == :overtakes(rider)
  expect judged("A1", piles, "A1 climb up, B1 pull C1") == :overtakes(rider)
  expect judged("A1", piles, "A1 climb up, B1 climb right") == :no_foothold(rider)
  expect judged("A1", piles, "A1 climb up, B1 brace A1, C1 pull B1") == :no_foothold(rider)
}
