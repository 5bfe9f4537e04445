// One clerk's dialogue. Nothing here waits or uses the register, as register_commands.stet does.
import ./advice
import ./answers {
  follows_refusal, follows_verdict, has_answered, is_answer, is_carried_out, is_owed_an_answer,
  is_verdict, skips_no_step,
}
import ./application { Application }
import ./eligibility
import ./names { Code }
import ./protocol { Command, Line }
import ./refusal { Refusal }
import ./replies
import ./results { Result }
import ./rules { Course, Rules }
import ./shortfall

pub type Session { pub readonly current: Application? = none }

pub fn Session.new() -> Session { Session {} }

pub fn Session.reply_to(edit self, rules: Rules, line: Line) -> Text {
  claim has_answered(result, line, old @current, @current, rules)
  claim Session.run returned result
    or (replies.refused returned result and follows_refusal(line, old @current, @current))

  match line {
    :command(command) => @run(rules, command) catch reason { @refuse(line, reason) }
    :invalid(_, reason) => @refuse(line, reason)
  }
}

pub fn Session.recall(edit self, applicant: Code, saved: [Result]) {
  @current = Application.recall(applicant, saved)
}

// A clerk may not see the refusal, and go on to type grades for the applicant or the sitting that
// the line was meant to begin. Those mustn't go to the last one.
pub fn Session.refuse(edit self, line: Line, reason: Refusal) -> Text {
  match line {
    :command(:applicant(_) | :request(:recall(_))) | :invalid(:verb(:applicant | :recall), _) =>
      @current = none
    :command(:sitting(_)) | :invalid(:verb(:sitting) | :unknown, _) => {
      if edit @current is some(entry) { entry.close_sitting() }
    }
    else => {}
  }

  replies.refused(reason)
}

fn Session.run(edit self, rules: Rules, command: Command) -> Text fails Refusal {
  claim if succeeds { is_carried_out(command, old @current, @current, rules) }
  claim if succeeds { skips_no_step(command, old @current, @current) }
  claim if fails { identical(self, old self) }
  claim if is_owed_an_answer(command, old @current, rules) { succeeds }
  claim if succeeds { is_answer(result, command, old @current, rules) }

  // Only the clerk's own READBACK and CONFIRM count as those steps.
  claim if command is not :read_back { Application.read_back never called }
  claim if command is not :confirm { Application.confirm never called }

  match command {
    :applicant(number) => {
      @current = Application(number)
      replies.ok("APPLICANT {number}")
    }
    :sitting(sitting) => {
      if not rules.exams.has(sitting.exam) { fail Refusal.unknown_exam(sitting.exam) }
      @entry().open(sitting)
      replies.ok("SITTING {sitting}")
    }
    :grade(grades) => {
      for (subject, _) in grades {
        if not rules.subjects.has(subject) { fail Refusal.unknown_subject(subject) }
      }

      sitting = @entry().add_grades(grades)
      replies.ok("ADDED {grades.size} TO {sitting}")
    }
    :remove(subject) => {
      @entry().remove_grade(subject)
      replies.ok("REMOVED {subject}")
    }
    :drop => replies.ok("DROPPED {@entry().drop_sitting()}")
    :read_back => {
      edit entry = @entry()
      entered = entry.read_back()
      replies.read_back(entry.applicant, entered)
    }
    :confirm => {
      edit entry = @entry()
      entry.confirm()
      replies.ok("CONFIRMED {entry.applicant}")
    }
    :check(code) => check(edit @entry(), rules, rules.course(code))
    :nearest => list_nearest(@entry(), rules)
    :resit => advise_resit(@entry(), rules)
    :courses => replies.courses(rules)
    :rules(code) => replies.course_rules(rules.course(code))
    :request(_) => fail Refusal.no_register  // If there is one, register_commands.run gets these.
    :help => replies.help(rules)
    :quit => replies.ok("BYE")
  }
}

fn Session.entry(self) -> edit Application fails Refusal { @current else fail Refusal.no_applicant }

fn check(edit entry: Application, rules: Rules, course: Course) -> Text fails Refusal {
  claim if succeeds { entry.keeps(old entry) }
  claim if fails { identical(entry, old entry) }
  claim succeeds == (old entry).is_confirmed()
  claim if succeeds { is_verdict(result, course, old entry, rules) }
  claim if succeeds { follows_verdict(entry, course) }

  confirmed = entry.confirmed_results()
  verdict = eligibility.approve(course, confirmed)
  reply = match verdict {
    some(approval) => replies.qualified(entry.applicant, course, approval)
    none => replies.not_qualified(
      entry.applicant,
      course,
      shortfall.smallest(course, confirmed),
      advice.alternatives(rules.courses, confirmed),
    )
  }

  entry.record_verdict(course.code, is_qualified: verdict is not none)
  reply
}

fn list_nearest(entry: Application, rules: Rules) -> Text fails Refusal {
  claim if succeeds { is_answer(result, :nearest, entry, rules) }

  failed = entry.failed_course()
  replies.nearest(advice.nearest(rules.courses, failed, entry.confirmed_results()))
}

fn advise_resit(entry: Application, rules: Rules) -> Text fails Refusal {
  claim if succeeds { is_answer(result, :resit, entry, rules) }

  course = rules.course(entry.failed_course())
  replies.resit(course, shortfall.plan_resit(course, entry.confirmed_results()))
}
