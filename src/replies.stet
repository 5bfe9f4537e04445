// Puts answers into words. A reply is any number of detail lines, and then one line that begins
// with OK or ERR.
import ./admission { Admission }
import ./advice { NearMiss }
import ./eligibility { Approval }
import ./names { Code }
import ./protocol { Verb }
import ./refusal { Refusal }
import ./results { Result, sittings_of }
import ./rules { Course, Places, Requirement, Rules }
import ./shortfall { Resit, Shortfall }
import ./wording

pub fn ok(summary: Str, details: [Text] = []) -> Text {
  claim result == wording.ok(summary, details)

  details.map(detail => "{detail}\r\n").join("") + "OK {summary}\r\n"
}

pub fn refused(refusal: Refusal) -> Text { "ERR {refusal.message()}\r\n" }

pub fn greeting(rules: Rules) -> Text { ok("READY {rules.university}") }

pub fn help(rules: Rules) -> Text {
  commands = Verb.all.map(verb => "COMMAND {verb.usage} - {verb.purpose}")
  ok("HELP", commands + ["EXAMS {rules.exams.join(" ")}", "SUBJECTS {rules.subjects.join(" ")}"])
}

pub fn courses(rules: Rules) -> Text {
  ok("COURSES", rules.courses.map(course => "COURSE {course.code} {course.name}"))
}

pub fn course_rules(course: Course) -> Text {
  var details = List<Text>()
  for index, route in course.routes {
    exams = route.exam_groups.map(group => group.join("+")).join(" ")
    details.push("ROUTE {index + 1} MAX-SITTINGS {route.max_sittings} EXAMS {exams}")
    for requirement in route.requirements { details.push("NEEDS {describe(requirement)}") }
  }

  ok("RULES {course.code}", details)
}

// A sitting's grades stay in the order they were entered, so the clerk can follow the certificate.
pub fn read_back(applicant: Code, entered: [Result]) -> Text {
  claim result == wording.read_back(applicant, sittings_of(entered), entered)

  sittings = sittings_of(entered)
  var details = List<Text>()
  for at, sitting in sittings {
    invariant details == wording.sitting_lines(sittings[..at], entered)

    details.push("SITTING {sitting}")
    spec above = details
    for i, each in entered {
      invariant details == above + wording.grade_lines(sitting, entered[..i])

      if each.sitting == sitting { details.push("GRADE {each.subject} {each.grade}") }
    }
  }

  ok("READBACK {applicant} send CONFIRM if this is right", details)
}

pub fn qualified(applicant: Code, course: Course, approval: Approval) -> Text {
  claim result == wording.qualified(applicant, course.code, approval)

  var details = List<Text>()
  for i, requirement in approval.route.requirements {
    invariant details == wording.used_lines(approval, i)

    details.push("USED {requirement.name}: {approval.used[i]}")
  }

  ok("QUALIFIED {applicant} {course.code}", details)
}

// `heading` is ADMITTED or RECORD, which show the same lines.
pub fn admission(heading: Str, applicant: Code, saved: Admission) -> Text {
  claim result == wording.admission(heading, applicant, saved)

  ok("{heading} {applicant} {saved.course}", used_lines(saved))
}

pub fn moved(applicant: Code, from: Code, saved: Admission) -> Text {
  claim result == wording.moved(applicant, from, saved)

  ok("MOVED {applicant} {from} {saved.course}", used_lines(saved))
}

fn used_lines(saved: Admission) -> List<Text> {
  saved.used.map(each => "USED {each.requirement}: {each.filler}")
}

pub fn register(course: Code, admitted: [Code], places: Places?) -> Text {
  limit = if places is some(count) { " OF {count}" } else { "" }
  ok("REGISTER {course} {admitted.size}{limit}", admitted.map(applicant => "ADMITTED {applicant}"))
}

pub fn not_qualified(
  applicant: Code,
  course: Course,
  gap: Shortfall,
  alternatives: [Code],
) -> Text {
  claim result == wording.not_qualified(applicant, course.code, gap, alternatives)

  details = held_lines(gap) + missing_lines(gap) + alternatives.map(code => "ALTERNATIVE {code}")
  ok("NOT-QUALIFIED {applicant} {course.code} advice is open: send NEAREST or RESIT", details)
}

pub fn nearest(misses: [NearMiss]) -> Text {
  claim result == wording.nearest(misses)

  var details = List<Text>()
  for at, miss in misses {
    invariant details == wording.short_lines(misses[..at])

    details.push("SHORT {miss.course} BY {miss.gap.missing_count()}")
    details.append(missing_lines(miss.gap))
  }

  ok("NEAREST", details)
}

pub fn resit(course: Course, plan: Resit) -> Text {
  claim result == wording.resit(course.code, plan)

  details = held_lines(plan.gap) + missing_lines(plan.gap) + ["EXAMS {plan.exams.join(" ")}"]
  ok("RESIT {course.code} pass what's missing at one sitting of any of those", details)
}

fn held_lines(gap: Shortfall) -> List<Text> {
  claim result == wording.held_lines(gap, gap.held.size)

  var lines = List<Text>()
  for i, requirement in gap.route.requirements {
    invariant lines == wording.held_lines(gap, i)

    if gap.held[i] is some(held) { lines.push("HAVE {requirement.name}: {held}") }
  }

  lines
}

fn missing_lines(gap: Shortfall) -> List<Text> {
  claim result == wording.missing_lines(gap)

  gap.missing().map(requirement => "MISSING {describe(requirement)}")
}

fn describe(requirement: Requirement) -> Text {
  "{requirement.name}: {requirement.minimum} IN {requirement.subjects.join(" ")}"
}
