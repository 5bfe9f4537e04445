import server/saved_state { fake_tx, run_rules }
import ./application { Application }
import ./grade { Grade }
import ./model
import ./rules { Places }

// The course asks for a credit in A, at one sitting.
fn course(code: Code, places: Places? = none) -> Course {
  Course { ..model.course_of(1, [(["A"], :c6)]), code, places }
}

fn waec(year: Int) -> Sitting { Sitting { year, exam: "WAEC", number: "1" } }

// The applicant has the same grade in A, in each of these years.
fn candidate_for(wanted: Course, applicant: Code, years: [Int], earned: Grade = :c6) -> Candidate {
  var entry = Application(applicant)
  for year in years {
    entry.open(waec(year))
    _ = entry.add_grades([("A", earned)])
  }

  _ = entry.read_back()
  entry.confirm()
  Candidate(entry, wanted)
}

test "an admission keeps every grade, and names the ones that were used" {
  var register = Register()
  expect register.admission_of("ADA") fails :not_admitted("ADA")

  added = register.admit(candidate_for(course("X"), "ADA", [2025, 2024]))
  expect register.admission_of("ADA") == added
  expect added.results == [model.waec(2025, "A", :c6), model.waec(2024, "A", :c6)]
  expect added.used.map(each => "{each.requirement}: {each.filler}") == ["R: A C6 FROM WAEC 2024 1"]
}

test "the first refusal that applies is the one given" {
  var register = Register()
  full = course("X", places: 1)
  _ = register.admit(candidate_for(full, "ADA", [2024]))

  expect register.admit(candidate_for(course("Y", 0), "ADA", [2024], :f9)) fails :already_admitted(
    "X"
  )
  expect register.admit(candidate_for(full, "BAYO", [2024], :f9)) fails :not_qualified("X")
  expect register.admit(candidate_for(full, "BAYO", [2024])) fails :sitting_taken(_, "ADA")
  expect register.admit(candidate_for(full, "BAYO", [2025])) fails :course_full("X")
  expect register.admit(candidate_for(course("Y", 0), "BAYO", [2025])) fails :course_full("Y")
  expect register.admit(candidate_for(course("Y", 1), "BAYO", [2025])) succeeds
}

test "the taken sitting that's named is the first in the read-back, even if nobody used it" {
  var register = Register()
  _ = register.admit(candidate_for(course("X"), "ADA", [2020, 2024]))
  _ = register.admit(candidate_for(course("X"), "BAYO", [2021, 2023]))
  expect register.admit(candidate_for(course("X"), "CHIDI", [2024, 2023, 2019])) fails reason
    and reason == :sitting_taken(waec(2023), "BAYO")
}

test "a withdrawal frees the place and the sittings, if it names the right course" {
  var register = Register()
  _ = register.admit(candidate_for(course("X", 1), "ADA", [2024, 2025]))
  expect register.withdraw("ADA", "Y") fails :not_admitted("ADA")
  expect register.withdraw("BAYO", "X") fails :not_admitted("BAYO")
  expect register.admitted_to("X") == ["ADA"]

  _ = register.withdraw("ADA", "X")
  expect register.admission_of("ADA") fails :not_admitted("ADA")
  expect register.admit(candidate_for(course("X", 1), "BAYO", [2024, 2025])) succeeds
}

test "a course lists only its own admissions, oldest first" {
  var register = Register()
  applicants = List.filled_by(12, i => "P{20 - i}")
  for i, applicant in applicants {
    _ = register.admit(candidate_for(course("X"), applicant, [2000 + i]))
    _ = register.admit(candidate_for(course("X-RAY"), "Q{i}", [3000 + i]))
  }

  expect register.admitted_to("X") == applicants
  expect register.admitted_to("Y").is_empty()

  _ = register.withdraw("P20", "X")
  _ = register.admit(candidate_for(course("X"), "P20", [2000]))
  expect register.admitted_to("X") == applicants[1..] + applicants[..1]
}

test "the store refuses a change that edits an admission" {
  var before = Register()
  _ = before.admit(candidate_for(course("X"), "ADA", [2024]))

  var after = copy before, tx = fake_tx("", Moment.epoch())
  expect after.admissions.update("ADA", saved => { saved.results[0].grade = :a1 })
  run_rules(before, after, edit tx)
  expect tx.broken_rule is not none
}

test "the store refuses a change that adds an admission on someone else's sitting" {
  var before = Register()
  var forged = before.admit(candidate_for(course("X"), "ADA", [2024]))
  (number, is_allowed) = each(("1", false), ("0-1", false), ("10", true))
  forged.results[0].sitting.number = number

  var after = copy before, tx = fake_tx("", Moment.epoch())
  after.admissions.insert("BAYO", forged)
  run_rules(before, after, edit tx)
  expect (tx.broken_rule is none) == is_allowed
}

// ## Moving

fn Register.transfer(self, applicant: Code, from: Code, to: Course) -> Transfer {
  Transfer(applicant, from, to, @admission_of(applicant).results)
}

test "a move frees the old place, keeps the grades and sittings, and joins the end of the list" {
  var register = Register()
  first = register.admit(candidate_for(course("X", 1), "ADA", [2025, 2024]))
  _ = register.admit(candidate_for(course("Y"), "BAYO", [2023]))

  moved = register.move(register.transfer("ADA", "X", course("Y", 2)))
  expect register.admission_of("ADA") == moved and moved.results == first.results
  expect register.admit(candidate_for(course("X", 1), "CHIDI", [2025])) fails :sitting_taken(
    _,
    "ADA",
  )
  expect register.admit(candidate_for(course("X", 1), "CHIDI", [2022])) succeeds

  _ = register.admit(candidate_for(course("Y"), "ABU", [2021]))
  expect register.admitted_to("Y") == ["BAYO", "ADA", "ABU"]
}

test "a move gets the first refusal that applies, and the applicant stays where they were" {
  var register = Register()
  first = register.admit(candidate_for(course("X"), "ADA", [2024]))
  harder = Course { ..model.course_of(1, [(["A"], :a1)]), places: 0 }
  (from, to, reason) = each(
    ("Y", Course { ..harder, code: "Y" }, Refusal.not_admitted("ADA")),
    ("X", Course { ..harder, code: "X" }, Refusal.already_admitted("X")),
    ("X", Course { ..harder, code: "Y" }, Refusal.not_qualified_to_move("ADA", "Y")),
    ("X", course("Y", 0), Refusal.course_full("Y")),
  )

  expect register.move(register.transfer("ADA", from, to)) fails given and given == reason
  expect register.admission_of("ADA") == first
}

test "a move is refused if its admission was withdrawn, even if there's a new one" {
  var register = Register()
  _ = register.admit(candidate_for(course("X"), "ADA", [2024]))
  proposed = register.transfer("ADA", "X", course("Y"))
  _ = register.withdraw("ADA", "X")
  expect register.move(proposed) fails :not_admitted("ADA")

  _ = register.admit(candidate_for(course("X"), "ADA", [2025]))
  expect register.move(proposed) fails :not_admitted("ADA")
}

test "the store lets an admission change only if it moves, and keeps its grades" {
  var before = Register()
  _ = before.admit(candidate_for(course("X"), "ADA", [2024]))

  var after = copy before, tx = fake_tx("", Moment.epoch())
  _ = after.move(before.transfer("ADA", "X", course("Y")))
  (code, earned, is_allowed) =
    each(("Y", Grade.c6, true), ("Y", Grade.a1, false), ("X", Grade.c6, false))

  expect after.admissions.update("ADA", saved => {
    saved.course = code
    saved.results[0].grade = earned
  })

  run_rules(before, after, edit tx)
  expect (tx.broken_rule is none) == is_allowed
}
