expect find([]) == some([])
expect find([["A"], []]) is none

test "one subject can't fill two requirements" {
  expect find([["A", "A"], ["A"]]) is none
  expect find([["A", "B"], ["A", "B"], ["C", "D"], ["B", "A"]]) is none
}

test "earlier picks move to make room" {
  expect find([["A", "B"], ["B", "C"], ["C", "D"], ["A"]]) == some(["B", "C", "D", "A"])
}
