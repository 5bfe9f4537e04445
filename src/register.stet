// The register of admissions, and how it may change. Nothing here waits.
import server/saved_state
import server/store
import ./admission { Admission, used_grades }
import ./candidate { Candidate }
import ./eligibility { Approval }
import ./names { Code }
import ./refusal { Refusal }
import ./results { Sitting, sittings_of }

const max_admissions = 100_000

// Each admission is under its applicant's number.
pub type Register {
  admissions: store.Table<Code, Admission, store.InMemory, Indexes> = store.Table(),
  next_serial: Int = 0,
}

pub Register is store.Tables

pub Register is saved_state.Stored {
  fn rules(before: Register, after: Register, edit tx: saved_state.Tx) {
    is_fixed = after.admissions.all_changes(before.admissions, (_, was, now) => {
      was is none or now is none
    })

    tx.guard_rule("an admission never changes until it's withdrawn", is_fixed)
  }
}

data Indexes {
  course: store.Index<Code>,
  seniority: store.Index<(Code, Int)>,
  sitting: store.Index<Sitting>,
}

Indexes is store.Indexes<Code, Admission> {
  fn add_keys(edit self, _applicant: Code, saved: Admission) {
    @course.add(saved.course)
    @seniority.add((saved.course, saved.serial))
    for sitting in sittings_of(saved.results) { @sitting.add_unique(sitting) }
  }
}

pub fn Register.new() -> Register { Register {} }

pub fn Register.admission_of(self, applicant: Code) -> Admission fails Refusal {
  @admissions.get(applicant) else fail Refusal.not_admitted(applicant)
}

// The applicants who have a place on the course, oldest admission first.
pub fn Register.admitted_to(self, course: Code) -> List<Code> {
  @admissions.all_by(it => it.seniority).under(course).keys()
}

// Fails if the candidate can't be admitted. The refusals are in the order that README.md gives.
pub fn Register.check_admission(self, proposed: Candidate) -> Approval fails Refusal {
  course = proposed.course
  if @admissions.get(proposed.entry.applicant) is some(held) {
    fail Refusal.already_admitted(held.course)
  }

  approval = proposed.approval else fail Refusal.not_qualified(course.code)
  for sitting in sittings_of(proposed.entry.confirmed_results()) {
    if @admissions.find(it => it.sitting, sitting) is some((holder, _)) {
      fail Refusal.sitting_taken(sitting, holder)
    }
  }

  taken = @admissions.count_by(it => it.course, course.code)
  if course.places is some(places) and taken >= places { fail Refusal.course_full(course.code) }
  if @admissions.size() >= max_admissions { fail Refusal.register_full(max_admissions) }
  approval
}

pub fn Register.admit(edit self, proposed: Candidate) -> Admission fails Refusal {
  approval = @check_admission(proposed)
  added = Admission {
    course: proposed.course.code,
    serial: @next_serial,
    results: proposed.entry.confirmed_results(),
    used: used_grades(approval),
  }

  @admissions.insert(proposed.entry.applicant, added)
  @next_serial += 1
  added
}

pub fn Register.check_withdrawal(self, applicant: Code, course: Code) fails Refusal {
  if @admission_of(applicant).course != course { fail Refusal.not_admitted(applicant) }
}

pub fn Register.withdraw(edit self, applicant: Code, course: Code) fails Refusal {
  @check_withdrawal(applicant, course)
  @admissions.remove(applicant)
}
