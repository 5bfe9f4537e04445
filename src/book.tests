// A model of the register, written from README.md. It's one list, which is searched every time, and
// it calls none of the program's functions.
import ./model
import ./names { Code }
import ./results { Result, Sitting }
import ./rules { Course }

pub data Entry { applicant: Code, course: Code, grades: List<Result>, used_lines: List<Text> }

// The oldest admission is first.
pub data Book { entries: List<Entry> = [] }

pub fn Book.entry(self, applicant: Code) -> Entry? {
  @entries.first_where(each => each.applicant == applicant)
}

// Zeros at the front make no difference, so both numbers are filled out to the longest there is.
fn is_same(one: Sitting, other: Sitting) -> Bool {
  numbers =
    [one, other].map(each => each.number.replace("-", "").replace("/", "").pad_start(32, '0'))
  one.exam == other.exam and one.year == other.year and numbers[0] == numbers[1]
}

// `grades` are in read-back order.
pub fn Book.refusal(self, applicant: Code, course: Course, grades: List<Result>) -> Text? {
  if @entry(applicant) is some(held) { return "ALREADY-ADMITTED {held.course}" }
  if not model.qualifies(course, grades) { return "NOT-QUALIFIED {course.code}" }
  for grade in grades {
    for other in @entries {
      if other.grades.any(each => is_same(each.sitting, grade.sitting)) {
        return "SITTING-TAKEN {model.named(grade.sitting)} BY {other.applicant}"
      }
    }
  }

  taken = @entries.count(each => each.course == course.code)
  if course.places is some(places) and taken + 1 > places { return "FULL {course.code}" }
  none
}

// A MOVE counts as a WITHDRAW and an ADMIT. It passes if the ADMIT would, once the entry is out.
pub fn Book.refusal_to_move(self, held: Entry, course: Course) -> Text? {
  if held.course == course.code { return "ALREADY-ADMITTED {course.code}" }
  rest = Book { entries: @entries.filter(each => each.applicant != held.applicant) }
  rest.refusal(held.applicant, course, held.grades)
}

// The reply to REGISTER, or none if it's refused.
pub fn Book.listing(self, code: Code, courses: [Course]) -> List<Text>? {
  lines = @entries.filter(each => each.course == code).map(each => "ADMITTED {each.applicant}")
  summary = "OK REGISTER {code} {lines.size}"
  for course in courses.filter(course => course.code == code) {
    return lines + [if course.places is some(places) { "{summary} OF {places}" } else { summary }]
  }

  if lines.is_empty() { none } else { lines + [summary] }
}
