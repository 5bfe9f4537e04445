// What to tell an applicant who didn't qualify.
import ./eligibility { approve }
import ./names { Code }
import ./results { Result }
import ./rules { Course }

// The courses that the results do satisfy.
pub fn alternatives(courses: [Course], results: [Result]) -> List<Code> {
  claim every course in courses {
    if approve(course, results) is not none { result.has(course.code) }
  }

  claim every code in result {
    any course in courses { course.code == code and approve(course, results) is not none }
  }

  var codes = List<Code>()
  for course in courses {
    if approve(course, results) is not none { codes.push(course.code) }
  }

  codes
}
