import ./helpers { heap, named }

fn reason(crab: Str, order: Order) -> Text {
  objection(heap("A1 B1 | A2 B2 C2 A3 | C1"), named(crab), order)?.reason else "allowed"
}

test "a pinned crab can't pull or walk away" {
  pinned = "A1 is pinned under B1, so it can only grip, brace or climb up."
  expect reason("A1", :pull(named("A2"))) == pinned
  expect reason("A1", :climb(:right)) == pinned
  expect reason("A1", each(Order.grip, :brace(named("B2")), :climb(:up))) == "allowed"
}

test "a climb needs somewhere to go" {
  expect reason("B1", :climb(:left)) == "The wall is too slippery for B1 to climb."
  expect reason("C1", :climb(:right)) == "The wall is too slippery for C1 to climb."
  expect reason("B1", :climb(:up)) == "B1 has nobody above it to climb over. Try left or right."
  expect reason("A3", :climb(each(Direction.all))) == "allowed"

  // It's too high without help, but others may be bracing.
  expect reason("C1", :climb(:left)) == "allowed"
}

test "only a neighbor can be braced or pulled" {
  expect reason("B1", :pull(named(each("A1", "A2", "B2", "C2")))) == "allowed"
  expect reason("B1", :pull(named("A3"))) == "A3 isn't a neighbor of B1."
  expect reason("B1", :brace(named("C1"))) == "C1 isn't a neighbor of B1."
  expect reason("B1", :brace(named("B1"))) == "B1 isn't a neighbor of B1."
  expect reason("B1", :brace(named("G3"))) == "G3 isn't in the bucket."
  expect reason("B3", :grip) == "B3 isn't in the bucket."
}
