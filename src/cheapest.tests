import ./model { waec }

const either: Requirement = Requirement { name: "R", subjects: ["A", "B"], minimum: :c6 }
const only_a: Requirement = Requirement { name: "R", subjects: ["A"], minimum: :b3 }

test "the cheapest choice passes, with prices that show it" {
  entered = [waec(2024, "A", :c5)]
  expect check([either], entered, ["A"], [0])?.held == some([some(entered[0])])

  // The group would rather have A, and the price stands for what that would cost the other.
  expect check([only_a, either], entered, ["A", "B"], [1, 0])?.missing_count() == 2
  expect check([only_a, either], entered, ["A", "B"], [0, 0]) is none
}

test "no price lets a wasteful or impossible choice pass" {
  entered = [waec(2024, "A", :c5)]
  price = each(-2..=2)
  expect check([either], entered, [each("B", "C")], [price]) is none
  expect check([either, either], entered, ["A", "A"], [price, price]) is none
  expect check([either, either], entered, ["A"], [price]) is none
}
