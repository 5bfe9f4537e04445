// Clerks who change the register at the same time.
import server/scenarios { start }
import ./ada
import ./office { Clerk, kill_and_restart, send_at_once, sitting_taken, with_register }

with scenarios

// Checks that just one applicant was admitted, and returns them with the other replies.
fn sole_winner(outcomes: [Text]) -> (Text, List<Text>) {
  [winner] = outcomes.filter(each => each.starts_with("OK ADMITTED ")) else panic("{outcomes}")
  (winner.words().list()[2], outcomes.filter(each => each != winner))
}

test "of twenty clerks, one gets a place that was freed, and one gets a sitting" {
  with_register(() => {
    ada.admit()
    clerks = List.filled_by(20, i => Clerk("racer-{i + 1}"))
    clerks[0].admit("ABU", "333", "MICROBIOLOGY")
    clerks[0].accepts(["WITHDRAW ABU MICROBIOLOGY"])
    for i, clerk in clerks { clerk.enter("P{i + 1}", "{901 + i}") }

    (_, too_late) = sole_winner(send_at_once(clerks.map(clerk => (clerk, "ADMIT MICROBIOLOGY"))))
    expect too_late.count(each => each.starts_with("ERR FULL MICROBIOLOGY ")) == 19

    for i, clerk in clerks { clerk.enter("Q{i + 1}", "555") }

    (holder, others) = sole_winner(send_at_once(clerks.map(clerk => (clerk, "ADMIT MEDICINE"))))
    expect others.count(each => each.starts_with("ERR SITTING-TAKEN WAEC 2024 555 BY {holder} "))
      == 19

    // Only the winners were saved.
    start([])
    reader = Clerk("reader")
    expect reader.ask("REGISTER MICROBIOLOGY").last() == "OK REGISTER MICROBIOLOGY 2 OF 2"
    expect reader.ask("REGISTER MEDICINE") == ["ADMITTED {holder}", "OK REGISTER MEDICINE 1"]
  })
}

test "whoever loses a race for a sitting can have it once the winner is withdrawn" {
  with_register(() => {
    entries = [("JIDE", "88/8"), ("KEMI", "0888")]
    clerks = entries.map(entry => Clerk(entry.0))
    for i, (applicant, number) in entries { clerks[i].enter(applicant, number) }
    (winner, others) = sole_winner(send_at_once(clerks.map(clerk => (clerk, "ADMIT MEDICINE"))))
    loser = if winner == "JIDE" { 1 } else { 0 }
    expect others == [sitting_taken("WAEC 2024 {entries[loser].1}", winner)]
    clerks[loser].accepts(["WITHDRAW {winner} MEDICINE", "ADMIT MEDICINE"])
  })
}

test "of two MOVEs of one applicant, only one happens, and it outlasts a kill" {
  with_register(() => {
    clerk = Clerk("a")
    clerk.admit("CHIDI", "444", "MICROBIOLOGY")
    courses = ["MEDICINE", "AGRICULTURE"]
    outcomes = send_at_once([
      (Clerk("b"), "MOVE CHIDI MICROBIOLOGY MEDICINE"),
      (Clerk("c"), "MOVE CHIDI MICROBIOLOGY AGRICULTURE"),
    ])
    winner = if outcomes[0].starts_with("OK ") { 0 } else { 1 }
    expect outcomes[winner] == "OK MOVED CHIDI MICROBIOLOGY {courses[winner]}"
    expect outcomes[1 - winner].starts_with("ERR NOT-ADMITTED CHIDI ")

    record = clerk.ask("RECORD CHIDI")
    expect record.last() == "OK RECORD CHIDI {courses[winner]}"
    kill_and_restart()
    expect Clerk("reader").ask("RECORD CHIDI") == record
  })
}

test "in any order, only one clerk gets an applicant, a sitting or a last place" {
  with_register(() => {
    ada.admit()
    (entries, course, refusal) = each(
      ([("P", 1), ("P", 2), ("P", 3)], "MEDICINE", "ALREADY-ADMITTED"),
      ([("P", 1), ("Q", 1), ("R", 1)], "MEDICINE", "SITTING-TAKEN"),
      ([("P", 1), ("Q", 2), ("R", 3)], "MICROBIOLOGY", "FULL"),
    )

    clerks = List.filled_by(3, i => Clerk("clerk-{i}"))
    for i, (applicant, number) in entries { clerks[i].enter(applicant, "{number}") }
    command = "ADMIT {course}"
    lines = clerks.map(clerk => (clerk, command[..]))
    (winner, others) = sole_winner(simulate(only: [], () => send_at_once(lines)))
    expect others.count(each => each.starts_with("ERR {refusal} ")) == 2
    expect clerks[0].ask("REGISTER {course}").filter(line => line != "ADMITTED ADA") is [only, _]
      and only == "ADMITTED {winner}"
  })
}

test "in any order, only one clerk gets a sitting that each spells differently" {
  with_register(() => {
    numbers = ["88/8", "0888", "8-88"]
    clerks = numbers.map(number => Clerk(number))
    for i, clerk in clerks { clerk.enter("P{i}", numbers[i]) }
    outcomes =
      simulate(only: [], () => send_at_once(clerks.map(clerk => (clerk, "ADMIT MEDICINE"))))
    (winner, _) = sole_winner(outcomes)
    for i, outcome in outcomes {
      if winner != "P{i}" {
        expect outcome == sitting_taken("WAEC 2024 {numbers[i]}", winner)
      }
    }

    expect clerks[0].ask("REGISTER MEDICINE") == ["ADMITTED {winner}", "OK REGISTER MEDICINE 1"]
  })
}

test "in any order, only one of two MOVEs and an ADMIT gets a last place" {
  with_register(() => {
    ada.admit()
    clerk = Clerk("a")
    clerk.admit("P", "1", "MEDICINE")
    clerk.admit("Q", "2", "MEDICINE")
    clerk.enter("R", "3")
    outcomes = simulate(only: [], () => send_at_once([
      (clerk, "ADMIT MICROBIOLOGY"),
      (Clerk("b"), "MOVE P MEDICINE MICROBIOLOGY"),
      (Clerk("c"), "MOVE Q MEDICINE MICROBIOLOGY"),
    ]))

    expect outcomes.count(each => each.starts_with("OK ")) == 1
    expect outcomes.count(each => each.starts_with("ERR FULL MICROBIOLOGY ")) == 2
    expect clerk.ask("REGISTER MICROBIOLOGY").last() == "OK REGISTER MICROBIOLOGY 2 OF 2"
    for (applicant, outcome) in [("P", outcomes[1]), ("Q", outcomes[2])] {
      course = if outcome.starts_with("OK ") { "MICROBIOLOGY" } else { "MEDICINE" }
      expect clerk.ask("RECORD {applicant}").last() == "OK RECORD {applicant} {course}"
    }
  })
}

test "in any order, only one clerk takes an applicant off a course" {
  with_register(() => {
    Clerk("a").admit("P", "1", "MEDICINE")
    outcomes = simulate(only: [], () => send_at_once([
      (Clerk("b"), "MOVE P MEDICINE AGRICULTURE"),
      (Clerk("c"), "MOVE P MEDICINE MICROBIOLOGY"),
      (Clerk("d"), "WITHDRAW P MEDICINE"),
    ]))

    expect outcomes.count(each => each.starts_with("ERR NOT-ADMITTED P ")) == 2
    winner = outcomes.find_where(each => each.starts_with("OK ")) else panic("{outcomes}")
    left = ["OK RECORD P AGRICULTURE", "OK RECORD P MICROBIOLOGY", "ERR NOT-ADMITTED P "][winner]
    expect Clerk("reader").ask("RECORD P").last() is some(last) and last.starts_with(left)
  })
}
