import ./helpers { heap, named }

expect Bucket(3) == heap("A1 B2 C3 | B1 C2 A3 | C1 A2 B3 |")

test "everyone starts with a crab on each level, and none wobbles" {
  players = each(3..=7)
  bucket = Bucket(players)
  for level in 1..=3 {
    owners = bucket.piles[..players].map(pile => Int(pile[level - 1].owner))
    expect owners.sorted() == List.filled_by(players, seat => seat)
  }

  expect not bucket.crabs().any(crab => bucket.is_wobbly(crab))
}

test "a crab's neighbors are in the eight spaces around it" {
  bucket = heap("A1 A2 A3 | B1 B2 B3 | C1")
  middle = bucket.space_of(named("A1"))
  expect "{bucket.crabs().filter(crab => bucket.space_of(crab).touches(middle))}" == "[A2, B1, B2]"
}

fn wobbly(piles: Str) -> Text {
  bucket = heap(piles)
  "{bucket.crabs().filter(crab => bucket.is_wobbly(crab))}"
}

expect wobbly("| A1 A2 |") == "[]"
expect wobbly("| A1 A2 A3 B1 | C1") == "[A2, A3]"
expect wobbly("| A1 A2 A3 B1 | C1 C2") == "[A3]"
expect wobbly("C1 C2 C3 | A1 A2 A3 B1 |") == "[]"
expect wobbly("A1 A2 A3 | C1") == "[A2]"  // The wall is too slippery to help.
