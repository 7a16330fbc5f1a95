import ./helpers { heap, named, parse_orders }

fn loose(piles: Str, orders: Str) -> Text {
  bucket = heap(piles)
  Forces(bucket, parse_orders(bucket, orders)).loose.map(crab => "{crab}").sorted().join(" ")
}

test "one pull takes a crab that isn't holding on" {
  expect loose("A1 | B1 | C1", "A1 pull B1, B1 {each("climb right", "brace C1", "pull C1")}")
    == "B1"
}

test "a grip or a brace cancels one pull" {
  expect loose("A1 | B1 | C1", "A1 pull B1") == ""
  expect loose("A1 | B1 | C1", "A1 pull B1, B1 climb right, C1 brace B1") == ""
}

test "pulls from opposite sides cancel" {
  expect loose("A1 | B1 | C1", "A1 pull B1, B1 climb left, C1 pull B1") == ""
}

test "two crabs that pull each other cancel, until a third joins in" {
  expect loose("A1 | B1 | C1", "A1 pull B1, B1 pull A1") == ""
  expect loose("A1 | B1 | C1", "A1 pull B1, B1 pull A1, C1 pull B1") == "B1"
}

test "pulls from the side and from above add up" {
  expect loose("A1 | B1 A2 | C1", "A1 pull B1, A2 pull B1") == "B1"
  expect loose("A1 | B1 A2 | C1", "A1 pull B1, A2 pull B1, C1 {each("brace", "pull")} B1") == ""
}

// Only the top crab of a pile may pull, so no player can arrange two on one side.
test "two pulls against one leave one" {
  bucket = heap("A1 A2 | B1 | C1")
  var orders = Orders()
  for name in ["A1", "A2", "C1"] { orders.set(named(name), :pull(named("B1"))) }
  expect Forces(bucket, orders).net_pull(named("B1")) == 1
}

test "a crab that's pulled loose still pulls" {
  expect loose("A1 | B1 | C1", "A1 pull B1, B1 pull C1, C1 climb left") == "B1 C1"
}

test "a brace fails when its helper is pulled away, whichever side that's on" {
  piles = each("A1 | B1 | B2 | C1", "C1 | B2 | B1 | A1")
  expect loose(piles, "A1 pull B1, B1 climb left, B2 brace B1") == ""
  expect loose(piles, "A1 pull B1, B1 climb left, B2 brace B1, C1 pull B2") == "B1 B2"
}

test "two crabs that brace each other both hold" {
  expect loose("A1 | B1 | B2 | C1", "A1 pull B1, B1 brace B2, B2 brace B1, C1 pull B2") == ""
}
