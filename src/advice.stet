// What to tell an applicant who didn't qualify.
import ./eligibility { approve }
import ./names { Code }
import ./results { Result }
import ./rules { Course }
import ./shortfall { Shortfall }

// The courses that the results do satisfy.
pub fn alternatives(courses: [Course], results: [Result]) -> List<Code> {
  claim every course in courses {
    if approve(course, results) is not none { result.has(course.code) }
  }

  claim every code in result {
    any course in courses { course.code == code and approve(course, results) is not none }
  }

  var codes = List<Code>()
  for course in courses {
    if approve(course, results) is not none { codes.push(course.code) }
  }

  codes
}

pub data NearMiss { course: Code, gap: Shortfall }

// The other courses that the results don't satisfy, with the fewest missing grades first.
pub fn nearest(courses: [Course], failed: Code, results: [Result]) -> List<NearMiss> {
  var misses = List<NearMiss>()
  for course in courses {
    if course.code != failed and approve(course, results) is none {
      misses.push(NearMiss { course: course.code, gap: shortfall.smallest(course, results) })
    }
  }

  misses.sort_by(miss => miss.gap.missing_count())
  misses
}
