// Reads the university's rules from JSON. A slip in that file could turn applicants away, so
// anything doubtful stops the server from starting.
import json { Json }
import ./names { Code, Title }
import ./rules { Course, Rules }

data RulesEntry is Json { university: Title, courses: List<CourseEntry> }

data CourseEntry { code: Code, name: Title }

pub data BadRules { reason: Text }

pub BadRules is Shown {
  fn text(self) -> Text { @reason }
}

pub fn parse(contents: [u8]) -> Rules {
  file = json.decode_strict<RulesEntry>(contents) catch e { fail BadRules { reason: "{e}" } }
  check_list(file.courses.map(course => course.code), "courses")
  courses = file.courses.map(course => Course { code: course.code, name: course.name })
  Rules { university: file.university, courses }
}

// Checks that a list has something in it, and nothing twice.
fn check_list(codes: [Code], place: Str) {
  if codes.is_empty() { fail BadRules { reason: "{place}: the list is empty" } }
  var seen = Set<Code>()
  for code in codes {
    if not seen.add(code) { fail BadRules { reason: "{place}: {code} is listed twice" } }
  }
}
