// The exact bytes of each reply that a decision rests on. Only claims use this, and it shares no
// formatting with replies.stet, so a slip there can't be repeated here.
import ./admission { Admission }
import ./advice { NearMiss }
import ./eligibility { Approval }
import ./names { Code }
import ./results { Result, Sitting }
import ./rules { Requirement }
import ./shortfall { Resit, Shortfall }

pub spec fn ok(summary: [u8], details: [[u8]]) -> [u8] {
  details.flat_map(detail => detail + "\r\n") + "OK " + summary + "\r\n"
}

// `sittings` is the order that they're shown in.
pub spec fn read_back(applicant: Code, sittings: [Sitting], entered: [Result]) -> [u8] {
  ok("READBACK {applicant} send CONFIRM if this is right", sitting_lines(sittings, entered))
}

pub spec fn sitting_lines(sittings: [Sitting], entered: [Result]) -> [[u8]] {
  sittings.flat_map(sitting => ["SITTING " + named(sitting)] + grade_lines(sitting, entered))
}

pub spec fn grade_lines(sitting: Sitting, entered: [Result]) -> [[u8]] {
  entered.filter(each => each.sitting == sitting).map(each => "GRADE " + graded(each))
}

pub spec fn qualified(applicant: Code, course: Code, approval: Approval) -> [u8] {
  ok("QUALIFIED {applicant} {course}", used_lines(approval, approval.route.requirements.size))
}

// The lines for the first `count` requirements.
pub spec fn used_lines(approval: Approval, count: Int) -> [[u8]] {
  range_list(0, count).flat_map(i => {
    filled("USED", approval.route.requirements.get(i), approval.used.get(i))
  })
}

pub spec fn admission(heading: [u8], applicant: Code, saved: Admission) -> [u8] {
  ok(heading + " " + applicant + " " + saved.course, saved_lines(saved))
}

pub spec fn moved(applicant: Code, from: Code, saved: Admission) -> [u8] {
  ok("MOVED " + applicant + " " + from + " " + saved.course, saved_lines(saved))
}

spec fn saved_lines(saved: Admission) -> [[u8]] {
  saved.used.map(each => {
    "USED " + each.requirement + ": " + graded(each.filler) + " FROM " + named(each.filler.sitting)
  })
}

pub spec fn not_qualified(applicant: Code, course: Code, gap: Shortfall, others: [Code]) -> [u8] {
  ok(
    "NOT-QUALIFIED {applicant} {course} advice is open: send NEAREST or RESIT",
    held_lines(gap, gap.held.size) + missing_lines(gap) + others.map(code => "ALTERNATIVE " + code),
  )
}

pub spec fn nearest(misses: [NearMiss]) -> [u8] { ok("NEAREST", short_lines(misses)) }

pub spec fn short_lines(misses: [NearMiss]) -> [[u8]] {
  misses.flat_map(miss => {
    ["SHORT " + miss.course + " BY " + signed_decimal(miss.gap.lacking().size)]
      + missing_lines(miss.gap)
  })
}

pub spec fn resit(course: Code, plan: Resit) -> [u8] {
  ok(
    "RESIT {course} pass what's missing at one sitting of any of those",
    held_lines(plan.gap, plan.gap.held.size)
      + missing_lines(plan.gap)
      + ["EXAMS " + plan.exams.join(" ")],
  )
}

pub spec fn held_lines(gap: Shortfall, count: Int) -> [[u8]] {
  range_list(0, count)
    .flat_map(i => filled("HAVE", gap.route.requirements.get(i), gap.held.get(i) else none))
}

pub spec fn missing_lines(gap: Shortfall) -> [[u8]] {
  gap.lacking().map(missing => {
    "MISSING "
      + missing.name
      + ": "
      + missing.minimum.spelling()
      + " IN "
      + missing.subjects.join(" ")
  })
}

spec fn filled(heading: [u8], wanted: Requirement?, filler: Result?) -> [[u8]] {
  (some(requirement), some(each)) = (wanted, filler) else return []
  [heading + " " + requirement.name + ": " + graded(each) + " FROM " + named(each.sitting)]
}

spec fn graded(each: Result) -> [u8] { each.subject + " " + each.grade.spelling() }

pub spec fn named(sitting: Sitting) -> [u8] {
  sitting.exam + " " + signed_decimal(sitting.year) + " " + sitting.number
}
