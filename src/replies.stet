// Puts answers into words. A reply is any number of detail lines, and then one line that begins
// with OK or ERR.
import ./refusal { Refusal }
import ./rules { Course, Rules }

pub fn ok(summary: Str, details: [Text] = []) -> Text {
  details.map(detail => "{detail}\r\n").join("") + "OK {summary}\r\n"
}

pub fn refused(refusal: Refusal) -> Text { "ERR {refusal.message()}\r\n" }

pub fn greeting(rules: Rules) -> Text { ok("READY {rules.university}") }

pub fn courses(rules: Rules) -> Text {
  ok("COURSES", rules.courses.map(course => "COURSE {course.code} {course.name}"))
}

pub fn course_rules(course: Course) -> Text {
  var details = List<Text>()
  for index, route in course.routes {
    exams = route.exam_groups.map(group => group.join("+")).join(" ")
    details.push("ROUTE {index + 1} MAX-SITTINGS {route.max_sittings} EXAMS {exams}")
    for requirement in route.requirements {
      subjects = requirement.subjects.join(" ")
      details.push("NEEDS {requirement.name} {requirement.minimum} IN {subjects}")
    }
  }

  ok("RULES {course.code}", details)
}
