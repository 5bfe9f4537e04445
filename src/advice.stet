// What to tell an applicant who didn't qualify.
import ./eligibility { approve, qualifies }
import ./names { Code }
import ./results { Result }
import ./rules { Course }
import ./shortfall { Shortfall }

pub spec fn satisfied(courses: [Course], results: [Result]) -> [Code] {
  courses.filter(course => qualifies(course, results)).map(course => course.code)
}

// The courses that the results do satisfy.
pub fn alternatives(courses: [Course], results: [Result]) -> List<Code> {
  claim result == satisfied(courses, results)

  var codes = List<Code>()
  for course in courses {
    if approve(course, results) is not none { codes.push(course.code) }
  }

  codes
}

pub data NearMiss { course: Code, gap: Shortfall }

// Each other course that the results don't satisfy is listed once, with the least that it lacks,
// and the closest come first.
pub spec fn are_nearest(
  misses: [NearMiss],
  courses: [Course],
  failed: Code,
  results: [Result],
) -> Bool {
  is_permutation(misses.map(miss => miss.course), unsatisfied(courses, failed, results))
    and (every miss in misses { is_right(miss, courses, results) })
    and every i in 1..misses.size {
      misses[i - 1].gap.missing_count() <= misses[i].gap.missing_count()
    }
}

spec fn unsatisfied(courses: [Course], failed: Code, results: [Result]) -> [Code] {
  courses
    .filter(course => course.code != failed and not qualifies(course, results))
    .map(course => course.code)
}

spec fn is_right(miss: NearMiss, courses: [Course], results: [Result]) -> Bool {
  any course in courses {
    course.code == miss.course and miss.gap.is_smallest(course, results)
  }
}

pub fn nearest(courses: [Course], failed: Code, results: [Result]) -> List<NearMiss> {
  claim are_nearest(result, courses, failed, results)

  var misses = List<NearMiss>()
  for at, course in courses {
    invariant misses.map(miss => miss.course) == unsatisfied(courses[..at], failed, results)
    invariant every miss in misses { is_right(miss, courses, results) }

    if course.code != failed and approve(course, results) is none {
      misses.push(NearMiss { course: course.code, gap: shortfall.smallest(course, results) })
    }
  }

  misses.sort_by(miss => miss.gap.missing_count())
  misses
}
