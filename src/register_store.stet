// Keeps the one register that all clerks share, in the folder that --data names.
import server/rules
import server/saved_state
import ./admission { Admission }
import ./candidate { Candidate }
import ./names { Code }
import ./refusal { Refusal }
import ./register { Register }
import ./transfer { Transfer }

pub const database = saved_state.Database<Register>.new()

pub port RegisterStore {
  // The register as it is on the disk, or none if the server keeps none.
  saved() readonly -> Frozen<Register>?

  // Each of these checks and saves as one step, so no other clerk can come between.
  admit(proposed: Candidate) within forever -> admitted(Admission) | refused(Refusal)
  withdraw(applicant: Code, course: Code) within forever -> withdrawn | refused(Refusal)
  move(proposed: Transfer) within forever -> moved(Admission) | refused(Refusal)
}

// It has to be provided inside the open `database`.
pub data InFolder {}

pub InFolder is RegisterStore {
  fn saved(self) -> Frozen<Register>? { database.state() }

  fn admit(self, proposed: Candidate) -> RegisterStore.admit {
    claim before Register.admit(_, given) { identical(given, proposed) }
    claim if result is :admitted(saved) {
      saved_state.Database<Register>.change<Admission> returned saved
        and Register.admit returned saved
    }

    added = database.change(rules.no_caller(), (register, _) => register.admit(proposed)) catch e {
      return :refused(if e is Refusal(reason) { reason } else { :not_saved })
    }

    :admitted(added)
  }

  fn withdraw(self, applicant: Code, course: Code) -> RegisterStore.withdraw {
    claim before Register.withdraw(_, named, from) { named == applicant and from == course }
    claim if result is :withdrawn {
      saved_state.Database.change returned _ and Register.withdraw returned _
    }

    database.change(
      rules.no_caller(),
      (register, _) => register.withdraw(applicant, course),
    ) catch e {
      return :refused(if e is Refusal(reason) { reason } else { :not_saved })
    }

    :withdrawn
  }

  fn move(self, proposed: Transfer) -> RegisterStore.move {
    claim before Register.move(_, given) { identical(given, proposed) }
    claim if result is :moved(saved) {
      saved_state.Database<Register>.change<Admission> returned saved
        and Register.move returned saved
    }

    moved = database.change(rules.no_caller(), (register, _) => register.move(proposed)) catch e {
      return :refused(if e is Refusal(reason) { reason } else { :not_saved })
    }

    :moved(moved)
  }
}

pub data NoFolder {}

pub NoFolder is RegisterStore {
  fn saved(self) -> Frozen<Register>? { none }

  fn admit(self, _proposed: Candidate) -> RegisterStore.admit { :refused(:no_register) }

  fn withdraw(self, _applicant: Code, _course: Code) -> RegisterStore.withdraw {
    :refused(:no_register)
  }

  fn move(self, _proposed: Transfer) -> RegisterStore.move { :refused(:no_register) }
}
