import ./model { course_of, waec }

test "a subject that was passed twice fills one requirement, with its better grade" {
  twice = [waec(2023, "A", :c6), waec(2024, "A", :b2)]
  expect approve(course_of(2, [(["A"], :c6), (["A", "B"], :c6)]), twice) is none

  others: List<Result> = [waec(2023, "B", :c4), waec(2024, "C", :c4)]
  course = course_of(2, [(["A"], :c6), (["A", "B"], :c6), (["C"], :c6)])
  expect approve(course, twice + others)?.used == some([waec(2024, "A", :b2)] + others)
}

test "a group gives up its best subject to a requirement that needs it" {
  course = course_of(1, [(["A", "B"], :c6), (["A", "C"], :c6)])
  expect approve(course, [waec(2023, "A", :a1), waec(2023, "B", :c6)])?.used
    == some([waec(2023, "B", :c6), waec(2023, "A", :a1)])
}

test "the best grade is passed over if its sitting would be one too many" {
  course = course_of(2, [(["A"], :c6), (["B"], :c6), (["C"], :c6)])
  spread = [waec(2022, "A", :a1), waec(2023, "B", :a1), waec(2024, "C", :a1)]
  expect approve(course, spread) is none
  expect approve(course, spread + [waec(2024, "A", :c6)])?.used
    == some([waec(2024, "A", :c6), waec(2023, "B", :a1), waec(2024, "C", :a1)])
}

test "one sitting is preferred to two" {
  entered = [waec(2023, "A", :a1), waec(2024, "A", :c6), waec(2024, "B", :c6)]
  expect approve(course_of(2, [(["A"], :c6), (["B"], :c6)]), entered)?.used == some(entered[1..])
}

test "the verdict agrees with trying every choice of results" {
  var approved = 0
  for seed in 0..4000 {
    (course, entered) = model.random_case(u64(seed))
    is_approved = approve(course, entered) is not none
    expect is_approved == model.qualifies(course, entered)
    if is_approved { approved += 1 }
  }

  expect 1000 < approved < 3000  // The cases try both verdicts.
}
