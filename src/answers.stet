// What the text of a reply has to be, given the applicant's record. Only claims use this.
import ./advice { NearMiss }
import ./application { Application }
import ./eligibility { Approval }
import ./protocol { Command }
import ./results { Sitting, has_sat }
import ./rules { Course, Rules }
import ./shortfall { Resit, Shortfall }
import ./wording

// `current` is the record as it was when the command was accepted.
pub spec fn is_answer(reply: [u8], command: Command, current: Application?, rules: Rules) -> Bool {
  if command is :applicant(number) { return reply == wording.ok("APPLICANT " + number, []) }
  entry = current else return true
  match command {
    :sitting(sitting) => reply == wording.ok("SITTING " + wording.named(sitting), [])
    :grade(grades) => entry.named_sitting() is some(sitting)
      and reply == wording.ok("ADDED {grades.size} TO " + wording.named(sitting), [])
    :remove(subject) => reply == wording.ok("REMOVED " + subject, [])
    :drop => entry.named_sitting() is some(sitting)
      and reply == wording.ok("DROPPED " + wording.named(sitting), [])
    :confirm => reply == wording.ok("CONFIRMED " + entry.applicant, [])
    :read_back => is_read_back(reply, entry)
    :check(code) => entry.is_confirmed() and any course in rules.courses {
      course.code == code and is_verdict(reply, course, entry, rules)
    }
    :nearest => entry.advising_on() is some(failed) and any misses: List<NearMiss> {
      advice.are_nearest(misses, rules.courses, failed, entry.entered())
        and reply == wording.nearest(misses)
    }
    :resit => any course in rules.courses {
      entry.advising_on() == course.code and any plan: Resit {
        plan.is_smallest(course, entry.entered()) and reply == wording.resit(course.code, plan)
      }
    }
    :applicant(_) | :courses | :rules(_) | :request(_) | :help | :quit => true
  }
}

// Each sitting is shown once, with all of its grades below it.
spec fn is_read_back(reply: [u8], entry: Application) -> Bool {
  any sittings: List<Sitting> {
    sittings.all_distinct(sitting => sitting)
      and (every each in entry.entered() { sittings.has(each.sitting) })
      and (every sitting in sittings { has_sat(entry.entered(), sitting) })
      and reply == wording.read_back(entry.applicant, sittings, entry.entered())
  }
}

pub spec fn is_verdict(reply: [u8], course: Course, entry: Application, rules: Rules) -> Bool {
  results = entry.entered()
  if eligibility.qualifies(course, results) {
    return any approval: Approval {
      eligibility.is_valid(approval, course, results)
        and reply == wording.qualified(entry.applicant, course.code, approval)
    }
  }

  alternatives = advice.satisfied(rules.courses, results)
  any gap: Shortfall {
    gap.is_smallest(course, results)
      and reply == wording.not_qualified(entry.applicant, course.code, gap, alternatives)
  }
}
