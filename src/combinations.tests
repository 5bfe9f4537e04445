import ./names { Code }

// One sitting of each examination, a year apart, entered newest first.
const entered: List<Result> = [
  Result { sitting: Sitting { year: 2023, exam: "C", number: "1" }, subject: "X", grade: :a1 },
  Result { sitting: Sitting { year: 2022, exam: "B", number: "1" }, subject: "X", grade: :a1 },
  Result { sitting: Sitting { year: 2021, exam: "A", number: "1" }, subject: "X", grade: :a1 },
  Result { sitting: Sitting { year: 2022, exam: "B", number: "1" }, subject: "Y", grade: :a1 },
]

fn listed(max_sittings: Size, exam_groups: List<List<Code>>) -> List<Text> {
  permitted(Route { max_sittings, exam_groups, requirements: [] }, entered)
    .map(combination => combination.map(sitting => sitting.exam).join(""))
}

test "combinations are limited in size, and the smallest and oldest come first" {
  expect listed(1, [["A", "B", "C"]]) == ["", "A", "B", "C"]
  expect listed(2, [["A", "B", "C"]]) == ["", "A", "B", "C", "AB", "AC", "BC"]
  expect listed(9, [["A", "B", "C"]]).last() == "ABC"
}

test "examinations combine only within one group" {
  expect listed(3, [["A", "B"], ["B", "C"]]) == ["", "A", "B", "C", "AB", "BC"]
  expect listed(3, [["A"], ["C"]]) == ["", "A", "C"]
}
