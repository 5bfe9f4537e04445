import ./model { course_of, waec }

fn missing_subjects(gap: Shortfall) -> List<Text> {
  gap.missing().map(missing => missing.subjects.join(" "))
}

test "a subject that has to be improved isn't also counted in a group" {
  course = course_of(1, [(["A"], :b3), (["A", "B", "C"], :c6)])
  expect missing_subjects(smallest(course, [waec(2024, "A", :c5)])) == ["A", "B C"]
}

test "a subject that's in use isn't suggested again" {
  course = course_of(1, [(["A", "C"], :c6), (["A", "B"], :c6), (["A", "B"], :c6)])
  expect missing_subjects(smallest(course, [waec(2024, "A", :a1), waec(2024, "B", :a1)])) == ["C"]
}

test "everything is missing if no sitting is of an examination that the course takes" {
  neco = Result {
    sitting: Sitting { year: 2024, exam: "NECO", number: "1" },
    subject: "A",
    grade: :a1,
  }

  expect missing_subjects(smallest(course_of(2, [(["A"], :c6)]), [neco])) == ["A"]
}

test "an applicant who already qualifies has nothing to resit" {
  course = course_of(1, [(["A"], :c6)])
  expect plan_resit(course, [waec(2024, "A", :c6)]).gap.missing_count() == 0
}

test "the missing grades would be enough, and no fewer would" {
  var short_of_two = 0
  for seed in 0..2000 {
    (course, entered) = model.random_case(u64(seed))
    gap = smallest(course, entered)
    expect gap.missing_count() == model.fewest_missing(course, entered)
    if Set.of(gap.missing().map(each => each.name)).size < gap.missing_count() { short_of_two += 1 }

    sitting = gap.sittings.first() else model.new_sitting(gap.route.exam_groups[0][0])
    ways = model.ways_to_follow(gap.missing(), sitting)
    held = gap.held.filter_map(each => each)
    expect held.all(each => entered.has(each))
    expect not ways.is_empty() and ways.all(way => model.qualifies(course, held + way))
  }

  expect short_of_two > 100  // The cases include groups that lack two or more subjects.
}

test "every way of following a resit plan qualifies, and no smaller resit does" {
  for seed in 0..2000 {
    (course, entered) = model.random_case(u64(seed))
    plan = plan_resit(course, entered)
    expect plan.gap.missing_count() == model.fewest_new_grades(course, entered, model.new_sittings)
    expect not plan.exams.is_empty()
    for exam in plan.exams {
      ways = model.ways_to_follow(plan.gap.missing(), model.new_sitting(exam))
      expect not ways.is_empty() and ways.all(way => model.qualifies(course, entered + way))
    }
  }
}
