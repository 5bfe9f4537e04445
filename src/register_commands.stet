// Carries out the commands that use the register. Unlike a session's own, these may wait.
import cores
import server/listener
import ./admission { Admission }
import ./candidate { Candidate }
import ./names { Code }
import ./protocol { Request }
import ./refusal { Refusal }
import ./register { Change, Register }
import ./register_store { RegisterStore }
import ./replies
import ./rules { Rules }
import ./session { Session }
import ./transfer { Transfer }
import ./wording

pub fn run(edit dialogue: Session, rules: Rules, register: Register, request: Request) -> Text {
  claim if fails or request is not :recall(_) { identical(dialogue, old dialogue) }
  claim if request is :record(applicant) | :recall(applicant) {
    succeeds == (register.saved_for(applicant) is not none)
  }

  claim if succeeds and request is :record(applicant) {
    register.saved_for(applicant) is some(saved)
      and result == wording.admission("RECORD", applicant, saved)
  }

  claim if succeeds and request is :recall(applicant) {
    register.saved_for(applicant) is some(saved)
      and dialogue.current is some(entry)
      and entry.is_recalled(applicant, saved.results)
      and result == wording.ok("RECALLED " + applicant + " " + saved.course, [])
  }

  // The only change is the one that was asked for, and ADMIT's is for the clerk's own applicant.
  claim before RegisterStore.apply(change) {
    match change {
      :admit(proposed) => request == :admit(proposed.course.code)
        and rules.courses.has(proposed.course)
        and identical((old dialogue).current, some(proposed.entry))
      :withdraw(applicant, code) => request == :withdraw(applicant, code)
      :move(proposed) => request == :move(proposed.applicant, proposed.from, proposed.to.code)
        and rules.courses.has(proposed.to)
    }
  }

  claim if succeeds and request is :admit(_) { admit returned result }
  claim if succeeds and request is :withdraw(_, _) { withdraw returned result }
  claim if succeeds and request is :move(_, _, _) { move returned result }

  match request {
    :admit(code) => admit(dialogue, rules, register, code)
    :record(applicant) => replies.admission("RECORD", applicant, register.admission_of(applicant))
    :register(code) => list_admissions(rules, register, code)
    :withdraw(applicant, code) => withdraw(register, applicant, code)
    :move(applicant, from, to) => move(rules, register, applicant, from, to)
    :recall(applicant) => {
      saved = register.admission_of(applicant)
      dialogue.recall(applicant, saved.results)
      replies.ok("RECALLED {applicant} {saved.course}")
    }
  }
}

fn admit(dialogue: Session, rules: Rules, register: Register, code: Code) -> Text {
  // OK is only sent for an admission that was saved, and shows what was saved.
  claim if succeeds {
    dialogue.current is some(admitted) and any save(_, change) returned saved {
      change is :admit(_) and result == wording.admission("ADMITTED", admitted.applicant, saved)
    }
  }

  entry = dialogue.current else fail Refusal.no_applicant
  course = rules.course(code)

  // Only a shutdown cancels the search.
  proposed = cores.compute(() => Candidate(entry, course)) else fail listener.EndReason.draining
  replies.admission("ADMITTED", entry.applicant, save(register, :admit(proposed)))
}

// A course that's gone from the rules is still listed, for as long as it has admissions.
fn list_admissions(rules: Rules, register: Register, code: Code) -> Text fails Refusal {
  admitted = register.admitted_to(code)
  course = rules.courses.first_where(course => course.code == code)
  if course is none and admitted.is_empty() { fail Refusal.unknown_course }
  replies.register(code, admitted, course?.places)
}

fn withdraw(register: Register, applicant: Code, code: Code) -> Text fails Refusal {
  claim if succeeds {
    (any save(_, change) returned _ { change is :withdraw(_, _) })
      and result == wording.ok("WITHDRAWN " + applicant + " " + code, [])
  }

  _ = save(register, :withdraw(applicant, code))
  replies.ok("WITHDRAWN {applicant} {code}")
}

fn move(rules: Rules, register: Register, applicant: Code, from: Code, to: Code) -> Text {
  claim if succeeds {
    any save(_, change) returned saved {
      change is :move(_) and result == wording.moved(applicant, from, saved)
    }
  }

  held = register.check_admitted_to(applicant, from)
  course = rules.course(to)

  // Only a shutdown cancels the search.
  proposed = cores.compute(() => Transfer(applicant, from, course, held.results))
    else fail listener.EndReason.draining
  replies.moved(applicant, from, save(register, :move(proposed)))
}

// `register` is as it was when the line arrived, so the store checks a change again as it saves it.
// Checking here first gets the clerk the real reason even while the disk is refusing changes.
fn save(register: Register, change: Change) -> Admission fails Refusal {
  claim if succeeds {
    any RegisterStore.apply(given) returned outcome {
      identical(given, change) and outcome == :applied(result)
    }
  }

  register.check(change)
  match RegisterStore.apply(change) {
    :applied(affected) => affected
    :refused(reason) => fail reason
    :timed_out | :canceled | :malformed => fail Refusal.not_saved
  }
}
