// The register's commands, through the real main. Races, saving, taken sittings and changed rules
// each have a file of their own.
import random
import server/scenarios { start, write_bytes, write_file }
import ./ada
import ./book { Book }
import ./dialogue
import ./drawn
import ./office {
  Clerk, kill_and_restart, sample_rules, with_data, with_places, with_register, without_data,
}

with scenarios

// ## ADMIT

test "ADMIT takes an applicant once, on confirmed grades that qualify" {
  with_register(() => {
    clerk = Clerk("a")
    ada.enter(clerk)
    clerk.refuses("ADMIT MICROBIOLOGY", "NOT-CONFIRMED")
    clerk.confirm()
    clerk.refuses("ADMIT MEDICINE", "NOT-QUALIFIED MEDICINE")
    clerk.refuses("NEAREST", "NO-ADVICE")
    expect clerk.ask("ADMIT MICROBIOLOGY")
      == ada.used_for_microbiology + ["OK ADMITTED ADA MICROBIOLOGY"]
    clerk.refuses("ADMIT MEDICINE", "ALREADY-ADMITTED MICROBIOLOGY")
  })
}

test "ADMIT gets CHECK's refusals first, and in the same order" {
  with_register(() => {
    ada.admit()
    verb = each("CHECK", "ADMIT")
    clerk = Clerk("a")
    clerk.refuses("{verb} NURSING", "NO-APPLICANT")
    ada.enter(clerk)
    clerk.refuses("{verb} NURSING", "UNKNOWN-COURSE")
    clerk.refuses("{verb} LAW", "NOT-CONFIRMED")
  })
}

test "a hyphen in an applicant's number makes a different applicant" {
  with_register(() => {
    ada.admit()
    clerk = Clerk("a")
    clerk.enter("ad-a", "9001")
    expect clerk.ask("ADMIT MEDICINE").last() == "OK ADMITTED AD-A MEDICINE"
    expect clerk.ask("RECORD ADA") == ada.microbiology_record
  })
}

test "ADMIT is refused for a full course, though advice still lists it" {
  with_register(() => {
    ada.admit()
    clerk = Clerk("a")
    clerk.admit("BAYO", "333", "MICROBIOLOGY")
    clerk.enter("CHIDI", "444")
    clerk.refuses("ADMIT MICROBIOLOGY", "FULL MICROBIOLOGY")
    expect clerk.ask("CHECK LAW").has("ALTERNATIVE MICROBIOLOGY")
  })
}

// ## REGISTER and WITHDRAW

test "REGISTER lists a course's admissions, with their count and any limit" {
  with_register(() => {
    ada.admit()
    clerk = Clerk("a")
    clerk.admit("BAYO", "333", "MICROBIOLOGY")
    expect clerk.ask("REGISTER MICROBIOLOGY")
      == ["ADMITTED ADA", "ADMITTED BAYO", "OK REGISTER MICROBIOLOGY 2 OF 2"]
    expect clerk.ask("REGISTER LAW") == ["OK REGISTER LAW 0"]
  })
}

test "a WITHDRAW frees the place and the sitting, and outlasts a kill" {
  with_register(() => {
    ada.admit()
    clerk = Clerk("a")
    clerk.admit("BAYO", "333", "MICROBIOLOGY")
    clerk.enter("ABU", "333")
    clerk.refuses("ADMIT MICROBIOLOGY", "SITTING-TAKEN WAEC 2024 333 BY BAYO")
    clerk.refuses("WITHDRAW BAYO MEDICINE", "NOT-ADMITTED BAYO")
    expect clerk.ask("WITHDRAW BAYO MICROBIOLOGY") == ["OK WITHDRAWN BAYO MICROBIOLOGY"]
    expect clerk.ask("ADMIT MICROBIOLOGY").last() == "OK ADMITTED ABU MICROBIOLOGY"
    clerk.enter("CHIDI", "444")
    clerk.refuses("ADMIT MICROBIOLOGY", "FULL MICROBIOLOGY")

    kill_and_restart()
    reader = Clerk("reader")
    expect reader.ask("RECORD ada") == ada.microbiology_record
    reader.refuses("RECORD BAYO", "NOT-ADMITTED BAYO")
    expect reader.ask("REGISTER MICROBIOLOGY")
      == ["ADMITTED ADA", "ADMITTED ABU", "OK REGISTER MICROBIOLOGY 2 OF 2"]
  })
}

// ## RECALL

test "RECALL gives a copy of the saved grades, which have to be confirmed again" {
  with_register(() => {
    ada.admit()
    kill_and_restart()

    clerk = Clerk("a")
    expect clerk.ask("RECALL ADA") == ["OK RECALLED ADA MICROBIOLOGY"]
    clerk.refuses("CHECK AGRICULTURE", "NOT-CONFIRMED")
    clerk.refuses("CONFIRM", "NOT-READ-BACK")
    clerk.refuses("GRADE FRENCH A1", "NO-SITTING")
    expect clerk.ask("READBACK") == ada.read_back
    clerk.accepts(["SITTING NECO 2025 222", "DROP"])
    expect clerk.ask("RECORD ADA") == ada.microbiology_record
    clerk.refuses("RECALL BAYO", "NOT-ADMITTED BAYO")
    clerk.refuses("READBACK", "NO-APPLICANT")
  })
}

test "a RECALL that's refused for any reason forgets the last applicant" {
  with_register(() => {
    (arguments, line, word) = each(
      (with_data, "RECALL ADA", "NOT-ADMITTED ADA"),
      (with_data, "recall", "USAGE"),
      (with_data, "RECALL A.B", "BAD-WORD"),
      (without_data, "RECALL ADA", "NO-REGISTER"),
    )

    start(arguments)
    clerk = Clerk("a")
    ada.enter(clerk)
    clerk.refuses(line, word)
    clerk.refuses("SITTING NECO 2025 222", "NO-APPLICANT")
  })
}

// ## MOVE

test "MOVE gets the first refusal that applies, and the applicant stays where they were" {
  with_register(() => {
    ada.admit()
    clerk = Clerk("a")
    clerk.refuses("MOVE ADA MICROBIOLOGY", "USAGE")
    clerk.refuses("MOVE ADA LAW NURSING", "NOT-ADMITTED ADA")
    clerk.refuses("MOVE ADA MICROBIOLOGY NURSING", "UNKNOWN-COURSE")
    clerk.refuses("MOVE ADA MICROBIOLOGY MICROBIOLOGY", "ALREADY-ADMITTED MICROBIOLOGY")
    clerk.refuses("MOVE ADA MICROBIOLOGY MEDICINE", "NOT-QUALIFIED MEDICINE")
    expect clerk.ask("RECORD ADA") == ada.microbiology_record
  })
}

test "MOVE needs no current applicant, and joins the end of the new course's list" {
  with_register(() => {
    earlier = Clerk("earlier")
    ada.enter(earlier)
    earlier.confirm()
    earlier.accepts(["ADMIT AGRICULTURE"])
    earlier.admit("BAYO", "333", "MICROBIOLOGY")
    start([])

    clerk = Clerk("a")
    expect clerk.ask("move ada agriculture microbiology")
      == ada.used_for_microbiology + ["OK MOVED ADA AGRICULTURE MICROBIOLOGY"]
    expect clerk.ask("RECORD ADA") == ada.microbiology_record
    expect clerk.ask("REGISTER MICROBIOLOGY")
      == ["ADMITTED BAYO", "ADMITTED ADA", "OK REGISTER MICROBIOLOGY 2 OF 2"]
    expect clerk.ask("REGISTER AGRICULTURE") == ["OK REGISTER AGRICULTURE 0"]
    clerk.refuses("READBACK", "NO-APPLICANT")
  })
}

test "a MOVE frees the old place for the clerk's own applicant" {
  with_register(() => {
    ada.admit()
    clerk = Clerk("a")
    clerk.admit("BAYO", "333", "MICROBIOLOGY")
    clerk.enter("CHIDI", "444")
    clerk.accepts(["CHECK LAW"])
    expect clerk.ask("MOVE ADA MICROBIOLOGY AGRICULTURE")
      == ada.used_for_agriculture + ["OK MOVED ADA MICROBIOLOGY AGRICULTURE"]
    clerk.accepts(["NEAREST"])
    expect clerk.ask("ADMIT MICROBIOLOGY").last() == "OK ADMITTED CHIDI MICROBIOLOGY"
  })
}

test "MOVE uses only the saved grades, and keeps them and their sittings" {
  with_register(() => {
    ada.admit()
    clerk = Clerk("a")
    clerk.accepts(["MOVE ADA MICROBIOLOGY AGRICULTURE"])
    clerk.accepts(["RECALL ADA"])
    expect clerk.ask("READBACK") == ada.read_back
    clerk.accepts(["SITTING NECO 2025 222", "GRADE LITERATURE A1 GOVERNMENT A1 HISTORY A1 CRS A1"])
    clerk.confirm()
    expect clerk.ask("CHECK LAW").last() == "OK QUALIFIED ADA LAW"
    clerk.refuses("MOVE ADA AGRICULTURE LAW", "NOT-QUALIFIED LAW")

    clerk.enter("DAYO", "111")
    clerk.refuses("ADMIT MEDICINE", "SITTING-TAKEN WAEC 2024 111 BY ADA")
  })
}

test "a MOVE to a full course is refused, and the applicant keeps their place" {
  with_register(() => {
    ada.admit()
    clerk = Clerk("a")
    clerk.admit("BAYO", "333", "MICROBIOLOGY")
    clerk.admit("CHIDI", "444", "MEDICINE")
    clerk.refuses("MOVE CHIDI MEDICINE MICROBIOLOGY", "FULL MICROBIOLOGY")
    expect clerk.ask("RECORD CHIDI").last() == "OK RECORD CHIDI MEDICINE"
    clerk.accepts(["MOVE BAYO MICROBIOLOGY MEDICINE", "MOVE CHIDI MEDICINE MICROBIOLOGY"])
  })
}

test "a refused MOVE says how to see what its own applicant lacks" {
  with_register(() => {
    clerk = Clerk("a")
    clerk.admit("EFE", "4250101001", "MEDICINE")
    clerk.accepts(["APPLICANT LOLA", "SITTING WAEC 2024 5"])
    clerk.accepts(["GRADE ENGLISH C6 MATHS C6 LITERATURE C6 HISTORY C6 CRS C6"])
    clerk.confirm()
    expect clerk.ask("MOVE EFE MEDICINE LAW") == [
      "ERR NOT-QUALIFIED LAW to see what's missing, send RECALL EFE, READBACK, CONFIRM and CHECK LAW",
    ]

    expect clerk.ask("ADMIT MEDICINE")
      == ["ERR NOT-QUALIFIED MEDICINE send CHECK to see what's missing"]
    clerk.accepts(["RECALL EFE", "READBACK", "CONFIRM"])
    verdict = clerk.ask("CHECK LAW")
    expect verdict.count(line => line.starts_with("MISSING ")) == 3
    expect verdict.last() is some(last) and last.starts_with("OK NOT-QUALIFIED EFE LAW ")
  })
}

// ## Several commands

test "ADMIT and MOVE name the grades that CHECK does, when there's a choice of them" {
  with_register(() => {
    clerk = Clerk("a")
    ada.enter(clerk)
    clerk.accepts(["GRADE ENGLISH B3 ECONOMICS C6 AGRIC A1 GEOGRAPHY C4"])
    clerk.confirm()
    course = each("AGRICULTURE", "ECONOMICS", "CIVIL-ENG")
    verdict = clerk.ask("CHECK {course}")
    expect verdict.last() == "OK QUALIFIED ADA {course}"
    used = verdict[..verdict.size - 1]

    expect clerk.ask("ADMIT {course}") == used + ["OK ADMITTED ADA {course}"]
    clerk.accepts(["WITHDRAW ADA {course}", "ADMIT MICROBIOLOGY"])
    expect clerk.ask("MOVE ADA MICROBIOLOGY {course}")
      == used + ["OK MOVED ADA MICROBIOLOGY {course}"]
    expect clerk.ask("CHECK {course}") == verdict
  })
}

test "ADMIT, RECORD, REGISTER, WITHDRAW and MOVE leave a clerk's work alone, even if refused" {
  with_register(() => {
    clerk = Clerk("a")
    clerk.enter("BAYO", "333")
    clerk.accepts(["CHECK LAW"])
    clerk.refuses("ADMIT ECONOMICS", "NOT-QUALIFIED ECONOMICS")
    clerk.accepts(["ADMIT MEDICINE", "RECORD BAYO", "REGISTER LAW"])
    clerk.accepts(["MOVE BAYO MEDICINE AGRICULTURE"])
    clerk.refuses("MOVE BAYO AGRICULTURE ECONOMICS", "NOT-QUALIFIED ECONOMICS")
    clerk.refuses("MOVE BAYO AGRICULTURE L.W", "BAD-WORD")
    clerk.accepts(["WITHDRAW BAYO AGRICULTURE"])
    clerk.refuses("RECORD BAYO", "NOT-ADMITTED BAYO")
    clerk.refuses("REGISTER NURSING", "UNKNOWN-COURSE")
    clerk.refuses("WITHDRAW BAYO NURSING", "NOT-ADMITTED BAYO")
    too_short = each("ADMIT", "RECORD", "REGISTER", "WITHDRAW BAYO", "MOVE BAYO AGRICULTURE")
    clerk.refuses(too_short, "USAGE")

    expect clerk.ask("RESIT").last() is some(last) and last.starts_with("OK RESIT LAW ")
    expect clerk.ask("GRADE CIVIC A1") == ["OK ADDED 1 TO WAEC 2024 333"]
  })
}

test "without --data, there's no register" {
  with_register(() => {
    start(without_data)
    clerk = Clerk("a")
    clerk.refuses("ADMIT NURSING", "NO-REGISTER")
    clerk.refuses("MOVE ADA MICROBIOLOGY LAW", "NO-REGISTER")
    clerk.enter("BAYO", "333")
    clerk.refuses("ADMIT", "USAGE")
    clerk.refuses("ADMIT MEDICINE", "NO-REGISTER")
    clerk.refuses(each("RECORD ADA", "REGISTER NURSING", "WITHDRAW ADA LAW"), "NO-REGISTER")
    expect clerk.ask("CHECK MEDICINE").last() == "OK QUALIFIED BAYO MEDICINE"
  })
}

// A long address may arrive in pieces, and its first one doesn't show that it's HTTP.
test "a web page can't have a browser send a command" {
  with_register(() => {
    ada.admit()
    _ = write_bytes("browser", "POST /{"a".repeat(each(0, 2000, 100_000))}", 1s)
    request = " HTTP/1.1\r\nHost: office\r\n\r\nWITHDRAW ADA MICROBIOLOGY\r\n"
    _ = write_bytes("browser", request, 1s)
    expect Clerk("a").ask("RECORD ADA") == ada.microbiology_record
  })
}

// ## Against the model

// Each day, the server is killed, and starts again under new rules that leave out one course.
fn play_days(seed: u64, days: Int) -> List<Text> {
  var rng = random.new(seed), shared: Book? = Book {}, outcomes = List<Text>()
  for day in 0..days {
    var courses = drawn.courses(edit rng)
    _ = courses.remove(rng.below(courses.size))
    write_file("rules.json", drawn.rules_file(courses))
    kill_and_restart()

    clerks = List.filled_by(2, i => Clerk("clerk-{i}-on-{day}", university: "Drawn"))
    outcomes += dialogue.play_together(edit rng, edit shared, courses, (clerk, line) => {
      clerks[clerk].send("{line}\r\n")
    })
  }

  outcomes
}

test "clerks who share a register agree with the model" (seed: u64) {
  with_register(() => _ = play_days(seed, 3))
}

test "drawn clerks who share a register reach each of its replies" {
  with_register(() => {
    outcomes = play_days(1, 60)
    accepted = ["ADMITTED", "RECORD", "REGISTER", "WITHDRAWN", "RECALLED"]
    refused = ["ALREADY-ADMITTED", "NOT-QUALIFIED", "SITTING-TAKEN", "FULL", "NOT-ADMITTED"]
    for wanted in accepted.map(word => "OK {word}") + refused.map(word => "ERR {word}") {
      expect outcomes.count(outcome => outcome == wanted) >= 10
    }

    unmoved = ["NOT-ADMITTED", "UNKNOWN-COURSE", "ALREADY-ADMITTED", "NOT-QUALIFIED", "FULL"]
    for wanted in unmoved.map(word => "MOVE: ERR {word}") + ["MOVE: OK MOVED"] {
      expect outcomes.count(outcome => outcome == wanted) >= 10
    }
  })
}
