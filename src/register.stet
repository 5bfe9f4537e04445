// The register of admissions, and how it may change. Nothing here waits.
import server/saved_state
import server/store
import ./admission { Admission, used_grades }
import ./candidate { Candidate }
import ./eligibility { Approval }
import ./names { Code }
import ./refusal { Refusal }
import ./results { Result, Sitting, SittingKey, has_sat, sittings_of }
import ./rules { Course }
import ./transfer { Transfer }

const max_admissions = 100_000

// Each admission is under its applicant's number.
pub type Register {
  admissions: store.Table<Code, Admission, store.InMemory, Indexes> = store.Table(),
  next_serial: Int = 0,
}

pub Register is store.Tables

// The store tests both rules after every change, and doesn't save one that breaks either.
pub Register is saved_state.Stored {
  fn rules(before: Register, after: Register, edit tx: saved_state.Tx) {
    is_fixed = after.admissions.all_changes(before.admissions, (_, was, now) => {
      (some(left), some(joined)) = (was, now) else return true
      joined.course != left.course and joined.results == left.results
    })

    // `keeps_rule` tests a rule as `guard_rule` does, and lets it be proved of every change too.
    kept_is_fixed = tx.keeps_rule("an admission only changes by moving, with its grades", is_fixed)
    proved require kept_is_fixed

    is_own = after.admissions.all_changes(before.admissions, (applicant, was, now) => {
      (none, some(added)) = (was, now) else return true
      sittings_of(added.results).all(sitting => after.holders_of(sitting) == [applicant])
    })

    tx.guard_rule("a new admission shares no sitting", is_own)

    // `is_own` is about the list that an index gives, which is quick to test, but the prover can't
    // show it. So what it's for is proved instead, in words that cover every pair of applicants and
    // can't be run.
    //
    // `skips_proof` marks a change that called `tx.skip_proof()`, to be tested but not proved. None
    // of ours does. `keeps_rule` allows for such a change by itself, and here it's done by hand.
    if not tx.skips_proof {
      proved require after.shares_nothing_new(before)
    }
  }
}

data Indexes {
  course: store.Index<Code>,
  seniority: store.Index<(Code, Int)>,
  sitting: store.Index<SittingKey>,  // It isn't unique, since older admissions may share one.
}

Indexes is store.Indexes<Code, Admission> {
  fn add_keys(edit self, _applicant: Code, saved: Admission) {
    claim every code: Code {
      @course.has(code) == ((old @course).has(code) or code == saved.course)
    }

    claim every key: SittingKey {
      @sitting.has(key)
        == ((old @sitting).has(key) or any each in saved.results { each.sitting.key() == key })
    }

    @course.add(saved.course)
    @seniority.add((saved.course, saved.serial))
    sittings = sittings_of(saved.results)
    for at, sitting in sittings {
      invariant every key: SittingKey {
        @sitting.has(key)
          == ((old @sitting).has(key) or any sat in sittings[..at] { sat.key() == key })
      }

      @sitting.add(sitting.key())
    }
  }
}

// ## What the claims say of a register

pub spec fn Register.saved_for(self, applicant: Code) -> Admission? { @admissions.row(applicant) }

spec fn Register.holds(self, applicant: Code, sitting: Sitting) -> Bool {
  @saved_for(applicant) is some(saved) and has_sat(saved.results, sitting)
}

spec fn Register.holds_any_spelling(self, applicant: Code, sitting: Sitting) -> Bool {
  any spelled: Sitting {
    @holds(applicant, spelled) and spelled.key() == sitting.key()
  }
}

// Two applicants have one sitting, in any spellings, only if both had it already. A register from
// when numbers were compared as typed may have such pairs.
spec fn Register.shares_nothing_new(self, before: Register) -> Bool {
  every one: Code, other: Code, first: Sitting, second: Sitting {
    if one != other
        and @holds(one, first)
        and @holds(other, second)
        and first.key() == second.key() {
      before.holds(one, first) and before.holds(other, second)
    }
  }
}

spec fn Register.places_taken(self, course: Code) -> Int {
  @admissions.rows_with(it => it.course, course).size()
}

spec fn Register.has_place_on(self, course: Course) -> Bool {
  if course.places is some(places) { @places_taken(course.code) < places }
}

spec fn Register.may_admit(self, proposed: Candidate) -> Bool {
  confirmed = proposed.entry.entered()
  @saved_for(proposed.entry.applicant) is none
    and eligibility.qualifies(proposed.course, confirmed)
    and (every holder: Code {
      every each in confirmed { not @holds_any_spelling(holder, each.sitting) }
    })
    and @has_place_on(proposed.course)
    and @admissions.size() < 100_000
}

// The size of the register doesn't matter, since a move adds nothing to it.
spec fn Register.may_move(self, proposed: Transfer) -> Bool {
  @saved_for(proposed.applicant) is some(saved)
    and saved.course == proposed.from
    and saved.results == proposed.results
    and saved.course != proposed.to.code
    and eligibility.qualifies(proposed.to, saved.results)
    and @has_place_on(proposed.to)
}

// ## Reading it

pub fn Register.new() -> Register {
  claim every applicant: Code { result.saved_for(applicant) is none }

  Register {}
}

pub fn Register.admission_of(self, applicant: Code) -> Admission fails Refusal {
  claim if succeeds { @saved_for(applicant) == result } else { @saved_for(applicant) is none }

  @admissions.get(applicant) else fail Refusal.not_admitted(applicant)
}

// The applicants who have a place on the course, oldest admission first.
pub fn Register.admitted_to(self, course: Code) -> List<Code> {
  @admissions.all_by(it => it.seniority).under(course).keys()
}

fn Register.holders_of(self, sitting: Sitting) -> List<Code> {
  claim every applicant: Code {
    result.has(applicant) == @holds_any_spelling(applicant, sitting)
  }

  @admissions.all_with_key(it => it.sitting, sitting.key()).keys()
}

// ## Changing it

pub type Change = admit(Candidate) | withdraw(applicant: Code, course: Code) | move(Transfer)

// Fails as `apply` would.
pub fn Register.check(self, change: Change) fails Refusal {
  match change {
    :admit(proposed) => _ = @check_admission(proposed)
    :withdraw(applicant, course) => _ = @check_admitted_to(applicant, course)
    :move(proposed) => _ = @check_move(proposed)
  }
}

// Returns the applicant's new admission, or the one that was withdrawn.
pub fn Register.apply(edit self, change: Change) -> Admission fails Refusal {
  claim before Register.admit(_, proposed) { identical(change, Change.admit(proposed)) }
  claim before Register.withdraw(_, applicant, course) {
    identical(change, Change.withdraw(applicant, course))
  }

  claim before Register.move(_, proposed) { identical(change, Change.move(proposed)) }
  claim if succeeds {
    Register.admit returned result
      or Register.withdraw returned result
      or Register.move returned result
  }

  match change {
    :admit(proposed) => @admit(proposed)
    :withdraw(applicant, course) => @withdraw(applicant, course)
    :move(proposed) => @move(proposed)
  }
}

fn Register.check_places(self, course: Course) fails Refusal {
  require @admissions.size() < 1 << 50  // The store counts no higher, and no register comes near.
  claim succeeds == @has_place_on(course)

  taken = @admissions.count_by(it => it.course, course.code)
  if course.places is some(places) and taken >= places { fail Refusal.course_full(course.code) }
}

// Fails if the candidate can't be admitted. The refusals are in the order that README.md gives.
fn Register.check_admission(self, proposed: Candidate) -> Approval fails Refusal {
  claim succeeds == @may_admit(proposed)
  claim if succeeds { proposed.approval == result }

  course = proposed.course
  if @admissions.get(proposed.entry.applicant) is some(held) {
    fail Refusal.already_admitted(held.course)
  }

  approval = proposed.approval else fail Refusal.not_qualified(course.code)
  for sitting in sittings_of(proposed.entry.confirmed_results()) {
    if @holders_of(sitting).first() is some(holder) { fail Refusal.sitting_taken(sitting, holder) }
  }

  @check_places(course)
  if @admissions.size() >= max_admissions { fail Refusal.register_full(max_admissions) }
  approval
}

fn Register.admit(edit self, proposed: Candidate) -> Admission fails Refusal {
  claim succeeds == (old self).may_admit(proposed)
  claim if fails { identical(self, old self) }
  claim if succeeds {
    result.is_approved(proposed.course, proposed.entry.entered())
      and @saved_for(proposed.entry.applicant) == result
      and @admissions.differs_only_at(old @admissions, proposed.entry.applicant)
  }

  // The harm that mustn't happen: a course that's over its places, or a certificate used twice.
  claim if succeeds and proposed.course.places is some(places) {
    @places_taken(proposed.course.code) <= places
  }

  claim @shares_nothing_new(old self)

  approval = @check_admission(proposed)
  added = @next_admission(proposed.course.code, proposed.entry.confirmed_results(), approval)
  @admissions.insert(proposed.entry.applicant, added)
  added
}

// It takes the next serial, which puts it at the end of its course's list.
fn Register.next_admission(
  edit self,
  course: Code,
  confirmed: [Result],
  approval: Approval,
) -> Admission {
  serial = @next_serial
  @next_serial += 1
  Admission { course, serial, results: confirmed, used: used_grades(approval) }
}

pub fn Register.check_admitted_to(self, applicant: Code, course: Code) -> Admission fails Refusal {
  claim succeeds == (@saved_for(applicant)?.course == course)
  claim if succeeds { @saved_for(applicant) == result }

  held = @admission_of(applicant)
  if held.course != course { fail Refusal.not_admitted(applicant) }
  held
}

fn Register.withdraw(edit self, applicant: Code, course: Code) -> Admission fails Refusal {
  claim succeeds == ((old self).saved_for(applicant)?.course == course)
  claim if fails { identical(self, old self) }
  claim if succeeds {
    @saved_for(applicant) is none and @admissions.differs_only_at(old @admissions, applicant)
  }

  removed = @check_admitted_to(applicant, course)
  @admissions.remove(applicant)
  removed
}

// Fails if the applicant can't be moved. The refusals are in the order that README.md gives.
fn Register.check_move(self, proposed: Transfer) -> Approval fails Refusal {
  claim succeeds == @may_move(proposed)
  claim if succeeds { proposed.approval == result }

  held = @check_admitted_to(proposed.applicant, proposed.from)

  // If the grades differ, the admission that was put forward has been withdrawn since.
  if held.results != proposed.results { fail Refusal.not_admitted(proposed.applicant) }

  if proposed.to.code == proposed.from { fail Refusal.already_admitted(proposed.from) }
  approval =
    proposed.approval else fail Refusal.not_qualified_to_move(proposed.applicant, proposed.to.code)
  @check_places(proposed.to)
  approval
}

fn Register.move(edit self, proposed: Transfer) -> Admission fails Refusal {
  claim succeeds == (old self).may_move(proposed)
  claim if fails { identical(self, old self) }
  claim if succeeds {
    (old self).saved_for(proposed.applicant) is some(left)
      and result.is_approved(proposed.to, left.results)
      and @saved_for(proposed.applicant) == result
      and @admissions.differs_only_at(old @admissions, proposed.applicant)
  }

  // The harm that mustn't happen: someone who loses their admission or has their grades changed, a
  // course that's over its places, or a certificate used twice.
  claim every anyone: Code {
    @saved_for(anyone)?.results == (old self).saved_for(anyone)?.results
  }

  claim if succeeds and proposed.to.places is some(places) {
    @places_taken(proposed.to.code) <= places
  }

  claim @shares_nothing_new(old self)

  approval = @check_move(proposed)
  moved = @next_admission(proposed.to.code, proposed.results, approval)
  @admissions.put(proposed.applicant, moved)
  moved
}
