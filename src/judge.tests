// Judges the text of a verdict or of advice against the slow model. Several answers can be equally
// good, so this reads the lines back into results and requirements, and tries them.
import ./grade { Grade }
import ./model
import ./names { Code }
import ./results { Result, Sitting }
import ./rules { Course, Requirement, Route }

// `lines` is the reply without its last line.
pub fn approval(lines: [Text], course: Course, entered: List<Result>) {
  route = course.routes.first_where(route => model.can_finish(route, entered, []))
    else panic("the applicant qualifies")
  expect lines.size == route.requirements.size

  var used = List<Result>()
  for i, requirement in route.requirements {
    each = entered.first_where(each => lines[i] == "USED {requirement.name}: {cited(each)}")
      else panic("{lines[i]} isn't one of the applicant's grades for {requirement.name}")
    expect requirement.subjects.has(each.subject)
    expect each.grade.name[1] <= requirement.minimum.name[1]
    used.push(each)
  }

  expect model.can_finish(route, used, [])

  // It takes the fewest sittings, and each subject's best grade in them.
  sittings = Set.of(used.map(each => each.sitting))
  expect not model.can_finish(Route { ..route, max_sittings: sittings.size - 1 }, entered, [])
  for other in entered.filter(other => sittings.has(other.sitting)) {
    expect used.all(
      each => each.subject != other.subject or each.grade.name[1] <= other.grade.name[1]
    )
  }
}

pub fn refusal(lines: [Text], course: Course, courses: [Course], entered: List<Result>) {
  alternatives = courses.filter(other => model.qualifies(other, entered))
  expect lines.last_items(alternatives.size)
    == alternatives.map(other => "ALTERNATIVE {other.code}")

  (held, missing) = read_gap(lines[..lines.size - alternatives.size], course, entered)
  expect missing.size == model.fewest_missing(course, entered)
  expect is_enough_somewhere(missing, course, held)
}

pub fn nearest(lines: [Text], failed: Code, courses: [Course], entered: List<Result>) {
  counts = courses.map(course => model.fewest_missing(course, entered))
  var at = 0
  for count in 1..=model.subjects.size {
    for i, course in courses {
      if course.code == failed or counts[i] != count { continue }
      expect lines[at] == "SHORT {course.code} BY {count}"
      missing = lines[at + 1..at + 1 + count].map(line => read_missing(line))
      expect is_enough_somewhere(missing, course, entered)
      at += 1 + count
    }
  }

  expect at == lines.size
}

pub fn resit(lines: [Text], course: Course, entered: List<Result>) {
  (held, missing) = read_gap(lines[..lines.size - 1], course, entered)
  expect missing.size == model.fewest_new_grades(course, entered, model.new_sittings)

  words = lines[lines.size - 1].words().list()
  expect words[0] == "EXAMS" and words.size > 1
  expect words[1..].all(exam => is_enough(missing, course, held, model.new_sitting(exam)))
}

// The HAVE lines and then the MISSING lines, which between them are one route's requirements.
fn read_gap(lines: [Text], course: Course, entered: [Result]) -> (List<Result>, List<Requirement>) {
  var held = List<Result>(), names = List<Code>()
  for line in lines[..lines.count(line => line.starts_with("HAVE "))] {
    name = line.trim_prefix("HAVE ").cut(':').0
    each = entered.first_where(each => line == "HAVE {name}: {cited(each)}")
      else panic("{line} isn't one of the applicant's grades")
    held.push(each)
    names.push(name)
  }

  missing = lines[held.size..].map(line => read_missing(line))
  listed = (names + missing.map(each => each.name)).sorted()
  expect course.routes.any(route => route.requirements.map(each => each.name).sorted() == listed)
  (held, missing)
}

fn read_missing(line: Str) -> Requirement {
  words = line.words().list()
  ["MISSING", name, spelling, "IN", _, ..] = words else panic("{line} isn't a MISSING line")
  minimum = Grade.all.first_where(each => model.spelled(each) == spelling) else panic("{line}")
  Requirement { name: name.trim_suffix(":"), subjects: words[4..].map(word => word), minimum }
}

fn is_enough_somewhere(missing: [Requirement], course: Course, held: List<Result>) -> Bool {
  sittings = held.map(each => each.sitting) + model.new_sittings
  sittings.any(sitting => is_enough(missing, course, held, sitting))
}

fn is_enough(missing: [Requirement], course: Course, held: List<Result>, sitting: Sitting) -> Bool {
  ways = model.ways_to_follow(missing, sitting)
  not ways.is_empty() and ways.all(way => model.qualifies(course, held + way))
}

fn cited(each: Result) -> Text {
  "{each.subject} {model.spelled(each.grade)} FROM {model.named(each.sitting)}"
}
