// Puts answers into words. A reply is any number of detail lines, and then one line that begins
// with OK or ERR.
import ./refusal { Refusal }
import ./rules { Rules }

pub fn ok(summary: Str, details: [Text] = []) -> Text {
  details.map(detail => "{detail}\r\n").join("") + "OK {summary}\r\n"
}

pub fn refused(refusal: Refusal) -> Text { "ERR {refusal.message()}\r\n" }

pub fn greeting(rules: Rules) -> Text { ok("READY {rules.university}") }

pub fn courses(rules: Rules) -> Text {
  ok("COURSES", rules.courses.map(course => "COURSE {course.code} {course.name}"))
}
