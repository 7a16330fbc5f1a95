test "every order reads back as it's shown" (crab: Crab, order: Order) {
  expect parse("{crab} {order}") == :act(:submit(:order(crab, order)))
}

test "any line is either read or refused" (line: [u8]) {
  _ = parse(line) catch refusal { expect refusal.reason != "" }
}

test "a broken order is answered with the right forms" {
  expect parse(each("a1", "a1 climb", "a1 climb down", "a1 pull z9", "a1 grip b1")) fails Refusal {
    reason: "Type it like this: A1 climb left|right|up, A1 brace|pull OTHER, A1 grip",
  }
}
