import random
import ./grade { Grade }
import ./model { waec }

fn subject(number: Int) -> Code { "S{number}" }

// `assign` panics if the check fails. These routes are too large for the exhaustive model.
test "the library's answer passes the check on large, crowded routes" (seed: u64) {
  var rng = random.new(seed)
  for size in 1..=16 {
    subject_count = size + rng.below(3)
    requirements = List.filled_by(size, own => {
      var subjects = [subject(own)].list()
      for _ in 0..rng.below(4) { subjects.push_unique(subject(rng.below(subject_count))) }
      Requirement { name: "R", subjects, minimum: Grade.all[rng.below(8)] }
    })

    entered = List.filled_by(rng.below(2 * subject_count), i => {
      waec(2000 + i, subject(rng.below(subject_count)), Grade.all[rng.below(9)])
    })

    expect CostTable(requirements).assign(entered).missing_count() <= size
  }
}

// Each requirement could use the grade in the subject before its own, but the first has only S0.
test "one compulsory subject can push every group off its grade" {
  requirements = List.filled_by(8, own => Requirement {
    name: "R",
    subjects: if own == 0 { [subject(0)] } else { [subject(own - 1), subject(own)] },
    minimum: Grade.all[own],
  })

  entered = List.filled_by(7, i => waec(2024, subject(i), Grade.all[i + 1]))
  expect CostTable(requirements).assign(entered).missing_count() == 8
  expect CostTable(requirements).propose(entered).1 == [7, 6, 5, 4, 3, 2, 1, 0]
}
