test "every order reads back as it's shown" (crab: Crab, order: Order) {
  expect parse("{crab} {order}") == :act(:submit(:order(crab, order)))
}

test "any line is either read or refused" (line: [u8]) {
  _ = parse(line) catch refusal { expect refusal.reason != "" }
}

test "a broken order is answered with the right forms" {
  expect parse(each("a1", "a1 climb", "a1 climb down", "a1 pull z9", "a1 grip b1")) fails Refusal {
    reason: "Type it like this: A1 climb left|right|up, A1 brace|pull OTHER, A1 grip",
  }
}

test "every plan reads back, with or without spaces at its commas" (first: Step, rest: Plan) {
  plan = [first] + rest
  text = plan.map(step => "{step.crab} {step.order}").join(each(",", ", ", " ,\t"))
  expect parse("TRY {text}") == :act(:try_out(plan))
}

test "a broken plan is answered with an example" {
  orders = each("", ",", "a1", "a1 grip,", ",a1 grip", "a1 grip b1 grip", "a1 grip, h1 grip")
  expect parse("try {orders}") fails Refusal {
    reason: "Type it like this: try A3 climb left, B2 brace C3",
  }
}

test "a title is spelled as a name is" {
  plan: Plan = [Step { crab: Crab { owner: 1, index: 1 }, order: :grip }]
  title = each("B2", "Sixteen7890abcde")
  expect parse("offer {title} b2 grip") == :act(:negotiate(:offer(title.lower_ascii(), plan)))
  expect parse("offer {each("a:b", "é", "x".repeat(17))} b2 grip") fails Refusal {
    reason: "A title is up to 16 letters (a to z) and digits.",
  }
}
