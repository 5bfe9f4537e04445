// What each line has to do to the applicant's record, and what its reply has to be. Only claims use
// this. `before` and `after` are the clerk's current applicant, on either side of the line.
import ./advice { NearMiss }
import ./application { Application }
import ./eligibility { Approval }
import ./protocol { Command, Line }
import ./results { Sitting, has_sat }
import ./rules { Course, Rules }
import ./shortfall { Resit, Shortfall }
import ./wording

// ## Any line

// The line was either refused, or carried out and rightly answered.
pub spec fn has_answered(
  reply: [u8],
  line: Line,
  before: Application?,
  after: Application?,
  rules: Rules,
) -> Bool {
  is_refused = "ERR ".bytes.is_prefix_of(reply) and follows_refusal(line, before, after)
  :command(command) = line else return is_refused
  (is_refused and not is_owed_an_answer(command, before, rules))
    or (is_carried_out(command, before, after, rules)
      and skips_no_step(command, before, after)
      and is_answer(reply, command, before, rules))
}

// A confirmed applicant always gets a verdict on a course that exists, and in advice mode, advice.
pub spec fn is_owed_an_answer(command: Command, current: Application?, rules: Rules) -> Bool {
  entry = current else return false
  match command {
    :check(code) => entry.is_confirmed() and any course in rules.courses { course.code == code }
    :nearest | :resit => any course in rules.courses { entry.advising_on() == course.code }
    else => false
  }
}

// Grades go only to the current applicant. So if there is one, the latest APPLICANT or RECALL
// line has to have named them, and been accepted.
pub spec fn is_at_named_applicant(
  reply: [u8],
  line: Line,
  before: Application?,
  after: Application?,
) -> Bool {
  now = after else return true
  match line {
    :command(:applicant(number) | :request(:recall(number))) =>
      now.applicant == number and "OK ".bytes.is_prefix_of(reply)
    :invalid(:verb(:applicant | :recall), _) => false
    else => before is some(was) and was.applicant == now.applicant
  }
}

// Grades go only to the open sitting. So if one is open, the latest line that could have been a
// SITTING has to have named it, and been accepted.
pub spec fn is_at_named_sitting(
  reply: [u8],
  line: Line,
  before: Application?,
  after: Application?,
) -> Bool {
  open = after?.named_sitting() else return true
  match line {
    :command(:sitting(named)) => open == named and "OK ".bytes.is_prefix_of(reply)
    :invalid(:verb(:sitting) | :unknown, _) => false
    else => before?.named_sitting() == open
  }
}

// ## The applicant's record

// What a refused line does to the applicant's record.
pub spec fn follows_refusal(line: Line, before: Application?, after: Application?) -> Bool {
  was = before else return after is none
  match line {
    :command(:applicant(_) | :request(:recall(_))) | :invalid(:verb(:applicant | :recall), _) =>
      after is none
    :command(:sitting(_)) | :invalid(:verb(:sitting) | :unknown, _) =>
      after is some(now) and now.has_closed(was)
    else => identical(after, before)
  }
}

// What an accepted command does to the applicant's record.
pub spec fn is_carried_out(
  command: Command,
  before: Application?,
  after: Application?,
  rules: Rules,
) -> Bool {
  if command is :applicant(number) {
    return after is some(new) and new.applicant == number and new.is_blank()
  }

  // The claims in register_commands.stet say which grades a recalled applicant has.
  if command is :request(:recall(number)) {
    return after is some(new)
      and new.applicant == number
      and new.named_sitting() is none
      and not new.is_read_back()
  }

  was = before
    else return after is none
      and command is :courses
        | :rules(_)
        | :request(:record(_) | :register(_) | :withdraw(_, _) | :move(_, _, _))
        | :help
        | :quit
  now = after else return false
  match command {
    :sitting(sitting) => now.has_opened(was, sitting)
    :grade(grades) => now.has_added(was, grades)
    :remove(subject) => now.has_removed(was, subject)
    :drop => now.has_dropped(was)
    :read_back | :confirm => now.keeps(was)
    :check(code) => now.keeps(was)
      and any course in rules.courses { course.code == code and follows_verdict(now, course) }
    else => identical(now, was)
  }
}

// Advice mode is open, on this course, exactly if the check failed.
pub spec fn follows_verdict(entry: Application, course: Course) -> Bool {
  is_qualified = eligibility.qualifies(course, entry.entered())
  entry.advising_on() == if is_qualified { none } else { some(course.code) }
}

// Only READBACK makes these very results count as read back, and only a CONFIRM after that makes
// them count as confirmed.
pub spec fn skips_no_step(command: Command, before: Application?, after: Application?) -> Bool {
  now = after else return true
  if not now.is_read_back() { return true }
  was = before else return false
  now.entered() == was.entered()
    and (was.is_read_back() or command is :read_back)
    and if now.is_confirmed() { was.is_confirmed() or command is :confirm }
}

// ## The reply

// `current` is the record as it was when the command was accepted.
pub spec fn is_answer(reply: [u8], command: Command, current: Application?, rules: Rules) -> Bool {
  if command is :applicant(number) { return reply == wording.ok("APPLICANT " + number, []) }
  entry = current else return true
  match command {
    :sitting(sitting) => reply == wording.ok("SITTING " + wording.named(sitting), [])
    :grade(grades) => entry.named_sitting() is some(sitting)
      and reply == wording.ok("ADDED {grades.size} TO " + wording.named(sitting), [])
    :remove(subject) => reply == wording.ok("REMOVED " + subject, [])
    :drop => entry.named_sitting() is some(sitting)
      and reply == wording.ok("DROPPED " + wording.named(sitting), [])
    :confirm => reply == wording.ok("CONFIRMED " + entry.applicant, [])
    :read_back => is_read_back(reply, entry)
    :check(code) => entry.is_confirmed() and any course in rules.courses {
      course.code == code and is_verdict(reply, course, entry, rules)
    }
    :nearest => entry.advising_on() is some(failed) and any misses: List<NearMiss> {
      advice.are_nearest(misses, rules.courses, failed, entry.entered())
        and reply == wording.nearest(misses)
    }
    :resit => any course in rules.courses {
      entry.advising_on() == course.code and any plan: Resit {
        plan.is_smallest(course, entry.entered()) and reply == wording.resit(course.code, plan)
      }
    }
    :applicant(_) | :courses | :rules(_) | :request(_) | :help | :quit => true
  }
}

// Each sitting is shown once, with all of its grades below it.
spec fn is_read_back(reply: [u8], entry: Application) -> Bool {
  any sittings: List<Sitting> {
    sittings.all_distinct(sitting => sitting)
      and (every each in entry.entered() { sittings.has(each.sitting) })
      and (every sitting in sittings { has_sat(entry.entered(), sitting) })
      and reply == wording.read_back(entry.applicant, sittings, entry.entered())
  }
}

pub spec fn is_verdict(reply: [u8], course: Course, entry: Application, rules: Rules) -> Bool {
  results = entry.entered()
  if eligibility.qualifies(course, results) {
    return any approval: Approval {
      eligibility.is_valid(approval, course, results)
        and reply == wording.qualified(entry.applicant, course.code, approval)
    }
  }

  alternatives = advice.satisfied(rules.courses, results)
  any gap: Shortfall {
    gap.is_smallest(course, results)
      and reply == wording.not_qualified(entry.applicant, course.code, gap, alternatives)
  }
}
