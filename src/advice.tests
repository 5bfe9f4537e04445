import random
import ./model

const codes: List<Code> = ["V", "W", "X", "Y", "Z"]

test "the nearest courses are the others that fail, closest first and then in the file's order" {
  var reordered = 0
  for seed in 0..300 {
    var rng = random.new(u64(seed))
    courses = codes.map(code => model.random_course(edit rng, code))
    entered = model.random_results(edit rng)
    counts = courses.map(course => (course.code, model.fewest_missing(course, entered)))

    var expected = List<(Code, Int)>()
    for count in 1..=model.subjects.size {
      expected.append(counts.filter(each => each.0 != "X" and each.1 == count))
    }

    misses = nearest(courses, "X", entered)
    expect misses.map(miss => (miss.course, Int(miss.gap.missing_count()))) == expected
    if not misses.map(miss => miss.course).is_sorted() { reordered += 1 }
  }

  expect reordered > 30  // The closest course often isn't the first in the file.
}
