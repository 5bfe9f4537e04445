// When a sitting counts as someone else's, so that ADMIT gets SITTING-TAKEN.
import server/scenarios { start, write_file }
import ./ada
import ./office { Clerk, kill_and_restart, sitting_taken, with_register, without_data }

with scenarios

// The USED lines of an applicant who has only the grades that `Clerk.enter` gives.
fn used_from(sitting: Str) -> List<Text> {
  ["ENGLISH", "MATHS", "PHYSICS", "CHEMISTRY", "BIOLOGY"].map(
    subject => "USED {subject}: {subject} C6 FROM {sitting}"
  )
}

test "a taken sitting stops an ADMIT until it's dropped, even if it isn't needed" {
  with_register(() => {
    ada.admit()
    clerk = Clerk("a")
    clerk.enter("BAYO", "333")
    clerk.accepts(["sitting neco 2025 222", "GRADE CIVIC F9"])
    clerk.confirm()
    expect clerk.ask("CHECK MEDICINE").last() == "OK QUALIFIED BAYO MEDICINE"
    clerk.refuses("ADMIT MEDICINE", "SITTING-TAKEN NECO 2025 222 BY ADA")
    clerk.accepts(["DROP"])
    clerk.confirm()
    expect clerk.ask("ADMIT MICROBIOLOGY").last() == "OK ADMITTED BAYO MICROBIOLOGY"
  })
}

test "a sitting with no grades isn't read back, and doesn't stop an ADMIT" {
  with_register(() => {
    ada.admit()
    clerk = Clerk("a")
    clerk.enter("TOLA", "9002")
    clerk.accepts(["SITTING NECO 2025 222"])
    clerk.refuses("ADMIT MEDICINE", "NOT-CONFIRMED")
    expect clerk.ask("READBACK").filter(line => line.starts_with("SITTING "))
      == ["SITTING WAEC 2024 9002"]
    clerk.accepts(["CONFIRM", "ADMIT MEDICINE"])
  })
}

test "a certificate wins one place, however its number is spelled" {
  with_register(() => {
    clerk = Clerk("a")
    clerk.admit("EFE", "4250101001", "MEDICINE")
    for number in ["4250101/001", "4250101-001", "04250101001", "0-0/4250101-001"] {
      clerk.enter("FEMI", number)
      expect clerk.ask("CHECK MEDICINE").last() == "OK QUALIFIED FEMI MEDICINE"
      expect clerk.ask("ADMIT MEDICINE") == [sitting_taken("WAEC 2024 {number}", "EFE")]
    }

    for (applicant, number) in [("FEMI", "42501010010"), ("GOZIE", "425010101")] {
      clerk.admit(applicant, number, "MEDICINE")
    }
  })
}

test "numbers of only zeros and slashes are all the same, but a zero after a letter counts" {
  with_register(() => {
    clerk = Clerk("a")
    clerk.admit("PITA", "000", "MEDICINE")
    clerk.enter("REMI", "/")
    expect clerk.ask("ADMIT MEDICINE") == [sitting_taken("WAEC 2024 /", "PITA")]

    clerk.admit("REMI", "A1", "MEDICINE")
    clerk.enter("SADE", "0A-1")
    expect clerk.ask("ADMIT MEDICINE") == [sitting_taken("WAEC 2024 0A-1", "REMI")]
    clerk.admit("SADE", "A01", "MEDICINE")
  })
}

test "another spelling of a number is still taken after a kill, but not in another year" {
  with_register(() => {
    ada.admit()
    if each(false, true) {
      Clerk("mover").accepts(["MOVE ADA MICROBIOLOGY AGRICULTURE"])
    }

    kill_and_restart()

    clerk = Clerk("a")
    clerk.enter("HAUWA", "0111")
    expect clerk.ask("ADMIT MEDICINE") == [sitting_taken("WAEC 2024 0111", "ADA")]
    clerk.enter("HAUWA", "0111", year: 2023)
    clerk.accepts(["ADMIT MEDICINE"])
    expect clerk.ask("RECORD HAUWA") == used_from("WAEC 2023 0111") + ["OK RECORD HAUWA MEDICINE"]
  })
}

test "two spellings under one applicant are both held after a MOVE, and freed by a WITHDRAW" {
  with_register(() => {
    clerk = Clerk("a")
    clerk.enter("IFE", "777")
    clerk.accepts(["SITTING WAEC 2024 0777", "GRADE CIVIC C6"])
    expect clerk.ask("READBACK").filter(line => line.starts_with("SITTING "))
      == ["SITTING WAEC 2024 0777", "SITTING WAEC 2024 777"]
    clerk.accepts(["CONFIRM", "ADMIT MEDICINE"])

    clerk.accepts(["MOVE IFE MEDICINE AGRICULTURE"])
    clerk.enter("JIDE", "7-77")
    expect clerk.ask("ADMIT MEDICINE") == [sitting_taken("WAEC 2024 7-77", "IFE")]
    clerk.accepts(["WITHDRAW IFE AGRICULTURE", "ADMIT MEDICINE"])
  })
}

// This was saved by a build that compared numbers as they're typed. It admitted Musa on 600, and
// then Ngozi on 0600, both to Medicine.
const old_register = embed "../test/old_register/"

fn open_old_register() {
  for (name, contents) in old_register { write_file("old/{name}", contents) }
  start(without_data + ["--data", "old"])
}

test "admissions that already share a sitting stand, and hold it until all are withdrawn" {
  with_register(() => {
    open_old_register()
    clerk = Clerk("a")
    expect clerk.ask("REGISTER MEDICINE")
      == ["ADMITTED MUSA", "ADMITTED NGOZI", "OK REGISTER MEDICINE 2"]
    for (applicant, number) in [("MUSA", "600"), ("NGOZI", "0600")] {
      expect clerk.ask("RECORD {applicant}")
        == used_from("WAEC 2024 {number}") + ["OK RECORD {applicant} MEDICINE"]
    }

    expect clerk.ask("MOVE NGOZI MEDICINE MICROBIOLOGY")
      == used_from("WAEC 2024 0600") + ["OK MOVED NGOZI MEDICINE MICROBIOLOGY"]
    clerk.enter("OBI", "6-00")
    expect clerk.ask("ADMIT MEDICINE") is [reply]
      and ["MUSA", "NGOZI"].any(holder => reply == sitting_taken("WAEC 2024 6-00", holder))
    clerk.accepts(["WITHDRAW MUSA MEDICINE"])
    expect clerk.ask("ADMIT MEDICINE") == [sitting_taken("WAEC 2024 6-00", "NGOZI")]
    clerk.accepts(["WITHDRAW NGOZI MICROBIOLOGY", "ADMIT MEDICINE"])
  })
}

test "one of two who share a sitting can't be admitted on it again while the other remains" {
  with_register(() => {
    open_old_register()
    clerk = Clerk("a")
    clerk.accepts(["RECALL MUSA"])
    clerk.confirm()
    clerk.accepts(["WITHDRAW MUSA MEDICINE"])
    expect clerk.ask("ADMIT MEDICINE") == [sitting_taken("WAEC 2024 600", "NGOZI")]
    clerk.accepts(["WITHDRAW NGOZI MEDICINE", "ADMIT MEDICINE"])
  })
}
