// Keeps the one register that all clerks share, in the folder that --data names.
import server/rules
import server/saved_state
import ./admission { Admission }
import ./refusal { Refusal }
import ./register { Change, Register }

pub const database = saved_state.Database<Register>.new()

pub port RegisterStore {
  // The register as it is on the disk, or none if the server keeps none.
  saved() readonly -> Frozen<Register>?

  // This checks and saves as one step, so no other clerk can come between.
  apply(change: Change) within forever -> applied(Admission) | refused(Refusal)
}

// It has to be provided inside the open `database`.
pub data InFolder {}

pub InFolder is RegisterStore {
  fn saved(self) -> Frozen<Register>? { database.state() }

  fn apply(self, change: Change) -> RegisterStore.apply {
    claim before Register.apply(_, given) { identical(given, change) }
    claim if result is :applied(saved) {
      saved_state.Database<Register>.change<Admission> returned saved
        and Register.apply returned saved
    }

    affected = database.change(rules.no_caller(), (register, _) => register.apply(change)) catch e {
      return :refused(if e is Refusal(reason) { reason } else { :not_saved })
    }

    :applied(affected)
  }
}

pub data NoFolder {}

pub NoFolder is RegisterStore {
  fn saved(self) -> Frozen<Register>? { none }

  fn apply(self, _change: Change) -> RegisterStore.apply { :refused(:no_register) }
}
