// One applicant's results, as the clerk enters, reads back and confirms them. The results are
// private, so the only ways to get at them are a read-back and `confirmed_results`.
import ./grade { Grade }
import ./names { Code }
import ./refusal { Refusal }
import ./results { Result, Sitting, sittings_of }

// Far more than anyone sits. A check may try every subset of the sittings, so there has to be a
// limit.
const max_sittings = 10

// Advice mode is part of the last stage, so that it can't outlive the grades that it's about.
type Stage = entering | read_back | confirmed(advising_on: Code?)

pub type Application {
  pub readonly applicant: Code,
  results: List<Result> = [],
  open_sitting: Sitting? = none,
  stage: Stage = :entering,
  last_read_back: ProofOnly<List<Result>> = proof_only([]),
}
  // Any change to the results has to be read back and confirmed again.
  claim @stage is :entering or @results == @last_read_back
  claim every method except [read_back] {
    @stage is :entering or (old @stage is not :entering and @results == old @results)
  }

  claim every method except [confirm] {
    if @stage is :confirmed(_) { old @stage is :confirmed(_) and @results == old @results }
  }

  // A subject never has two grades in one sitting.
  claim @results.all_distinct(each => (each.sitting, each.subject))

// ## What each step does to the results
// Claims in other modules can't read the private fields, so they use these.

pub spec fn Application.entered(self) -> [Result] { @results }

pub spec fn Application.named_sitting(self) -> Sitting? { @open_sitting }

pub spec fn Application.is_read_back(self) -> Bool { @stage is not :entering }

pub spec fn Application.is_confirmed(self) -> Bool { @stage is :confirmed(_) }

pub spec fn Application.advising_on(self) -> Code? {
  :confirmed(course) = @stage else return none
  course
}

pub spec fn Application.is_blank(self) -> Bool {
  @results.is_empty() and @open_sitting is none and @stage is :entering
}

pub spec fn Application.is_recalled(self, applicant: Code, saved: [Result]) -> Bool {
  @applicant == applicant and @results == saved and @open_sitting is none and @stage is :entering
}

// The applicant, the grades and the sitting that's being entered are all as they were.
pub spec fn Application.keeps(self, before: Application) -> Bool {
  @applicant == before.applicant
    and @results == before.results
    and @open_sitting == before.open_sitting
}

pub spec fn Application.has_opened(self, before: Application, sitting: Sitting) -> Bool {
  @applicant == before.applicant and @results == before.results and @open_sitting == sitting
}

pub spec fn Application.has_closed(self, before: Application) -> Bool {
  identical(self, Application { ..before, open_sitting: none })
}

pub spec fn Application.has_added(self, before: Application, grades: [(Code, Grade)]) -> Bool {
  @applicant == before.applicant
    and before.open_sitting is some(sitting)
    and @open_sitting == sitting
    and @results == before.results + results_at(sitting, grades)
}

pub spec fn Application.has_removed(self, before: Application, subject: Code) -> Bool {
  @applicant == before.applicant
    and before.open_sitting is some(sitting)
    and @open_sitting == sitting
    and @results
      == before.results.filter(each => each.sitting != sitting or each.subject != subject)
}

pub spec fn Application.has_dropped(self, before: Application) -> Bool {
  @applicant == before.applicant
    and before.open_sitting is some(sitting)
    and @open_sitting is none
    and @results == before.results.filter(each => each.sitting != sitting)
}

spec fn results_at(sitting: Sitting, grades: [(Code, Grade)]) -> [Result] {
  grades.map(typed => Result { sitting, subject: typed.0, grade: typed.1 })
}

spec fn has_grade(entered: [Result], sitting: Sitting, subject: Code) -> Bool {
  any each in entered { each.sitting == sitting and each.subject == subject }
}

// ## Entering

pub fn Application.new(applicant: Code) -> Application {
  claim result.applicant == applicant and result.is_blank()

  Application { applicant }
}

// Saved grades have to be read back and confirmed again, like any that were typed.
pub fn Application.recall(applicant: Code, saved: [Result]) -> Application {
  require Set.of(saved.map(each => (each.sitting, each.subject))).size == saved.size
  claim result.is_recalled(applicant, saved)

  Application { applicant, results: copy saved }
}

// Begins a sitting, or returns to one that was entered earlier.
pub fn Application.open(edit self, sitting: Sitting) fails Refusal {
  claim if succeeds { @has_opened(old self, sitting) }
  claim if fails {
    identical(self, old self) and sittings_of(@results).size >= max_sittings
  }

  if sittings_of(@results).count(other => other != sitting) >= max_sittings {
    fail Refusal.too_many_sittings(max_sittings)
  }

  @open_sitting = sitting
  @stage = :entering
}

// No grade changes, so a read-back or a confirmation still stands.
pub fn Application.close_sitting(edit self) {
  claim @has_closed(old self)

  @open_sitting = none
}

// A subject that's already there is refused. Replacing it would let the order of entry matter, and
// would hide that the clerk forgot to begin the next sitting.
pub fn Application.add_grades(edit self, grades: [(Code, Grade)]) -> Sitting fails Refusal {
  claim if succeeds { @has_added(old self, grades) and @named_sitting() == result }
  claim if fails { identical(self, old self) }
  claim succeeds
    == (old @open_sitting is some(named)
      and grades.all_distinct(typed => typed.0)
      and every typed in grades { not has_grade(old @results, named, typed.0) })

  sitting = @open_sitting else fail Refusal.no_sitting
  var updated = copy @results
  for at, (subject, earned) in grades {
    invariant updated == @results + results_at(sitting, grades[..at])

    if position_of(updated, sitting, subject) is not none { fail Refusal.duplicate(subject) }
    updated.push(Result { sitting, subject, grade: earned })
  }

  @results = updated
  @stage = :entering
  sitting
}

pub fn Application.remove_grade(edit self, subject: Code) fails Refusal {
  claim if succeeds { @has_removed(old self, subject) }
  claim if fails { identical(self, old self) }
  claim succeeds == (old @open_sitting is some(named) and has_grade(old @results, named, subject))

  sitting = @open_sitting else fail Refusal.no_sitting
  at = position_of(@results, sitting, subject) else fail Refusal.not_entered(subject)
  _ = @results.remove(at)
  @stage = :entering
}

pub fn Application.drop_sitting(edit self) -> Sitting fails Refusal {
  claim if succeeds {
    @has_dropped(old self) and (old self).named_sitting() == result
  }

  claim if fails { identical(self, old self) }
  claim succeeds == (old @open_sitting is not none)

  sitting = @open_sitting.take() else fail Refusal.no_sitting
  @results.retain(each => each.sitting != sitting)
  @stage = :entering
  sitting
}

fn position_of(entered: [Result], sitting: Sitting, subject: Code) -> Size? {
  entered.find_where(each => each.sitting == sitting and each.subject == subject)
}

// ## Confirming

pub fn Application.read_back(edit self) -> List<Result> fails Refusal {
  claim if succeeds {
    result == @last_read_back and result == @entered() and @keeps(old self)
  }

  claim if fails { identical(self, old self) }
  claim fails == (old @results).is_empty()

  if @results.is_empty() { fail Refusal.no_grades }
  @last_read_back = proof_only(@results)
  @stage = :read_back
  @results
}

pub fn Application.confirm(edit self) fails Refusal {
  claim succeeds == (old @stage is not :entering)
  claim if succeeds { @stage is :confirmed(_) and @keeps(old self) }
  claim if fails { identical(self, old self) }

  if @stage is :entering { fail Refusal.not_read_back }
  @stage = :confirmed(none)
}

pub fn Application.confirmed_results(self) -> [Result] fails Refusal {
  claim succeeds == (@stage is :confirmed(_))
  claim if succeeds { result == @last_read_back and result == @entered() }

  if @stage is not :confirmed(_) { fail Refusal.not_confirmed }
  @results
}

// ## Advice mode

// A failed check opens advice mode, and one that passes closes it.
pub fn Application.record_verdict(edit self, course: Code, is_qualified: Bool) {
  require @stage is :confirmed(_)
  claim @keeps(old self) and @advising_on() == if is_qualified { none } else { some(course) }

  @stage = :confirmed(if is_qualified { none } else { course })
}

pub fn Application.failed_course(self) -> Code fails Refusal {
  :confirmed(some(course)) = @stage else fail Refusal.no_advice
  course
}
