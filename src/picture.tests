import ./helpers { heap }

test "a tower is drawn with its weak point marked" {
  expect draw(heap("A1 B2 | B1 C2 A3 C3 | C1 |")).lines() == [
    `  4 \       (C3)             / rim`,
    `  3 |       ~A3~             |`,
    `  2 | (B2)  (C2)             |`,
    `  1 | (A1)  (B1)  (C1)       |`,
    `    +------------------------+`,
    `  pile  1     2     3     4`,
    `  A ~crab~ is wobbling, and buckles unless it's braced.`,
  ]
}
