// What becomes of admissions when the server starts again under other rules.
import server/scenarios { kill }
import ./ada
import ./office { Clerk, restart_under, sample_rules, with_places, with_register }

with scenarios

fn without_course(course: Str) -> Text {
  (before, rest) = sample_rules.cut_text("\"code\": \"{course}\",")
  after = rest?.cut_text(`"code":`).1 else panic("another course comes next")
  before + `"code":` + after
}

test "admissions stand when their course is gone, or has fewer places than admissions" {
  with_register(() => {
    ada.admit()
    earlier = Clerk("earlier")
    earlier.admit("BAYO", "333", "MICROBIOLOGY")
    earlier.admit("DAYO", "555", "MEDICINE")

    restart_under(with_places(without_course("MICROBIOLOGY"), "MEDICINE", 0))
    clerk = Clerk("a")
    expect clerk.ask("RECORD ADA") == ada.microbiology_record
    expect clerk.ask("REGISTER MEDICINE").last() == "OK REGISTER MEDICINE 1 OF 0"
    expect clerk.ask("REGISTER MICROBIOLOGY").last() == "OK REGISTER MICROBIOLOGY 2"
    clerk.refuses("REGISTER NURSING", "UNKNOWN-COURSE")
    clerk.accepts(["RECALL ADA", "WITHDRAW ADA MICROBIOLOGY"])
    clerk.confirm()
    clerk.refuses("ADMIT MEDICINE", "NOT-QUALIFIED MEDICINE")
    expect clerk.ask("ADMIT AGRICULTURE").last() == "OK ADMITTED ADA AGRICULTURE"

    clerk.enter("CHIDI", "444")
    clerk.refuses("ADMIT MEDICINE", "FULL MEDICINE")
    clerk.refuses("ADMIT MICROBIOLOGY", "UNKNOWN-COURSE")

    restart_under(sample_rules)
    later = Clerk("later")
    expect later.ask("RECORD ADA") == ada.agriculture_record
    later.accepts(["RECALL ADA"])
    expect later.ask("READBACK") == ada.read_back
  })
}

test "an applicant can be moved out of a course that's gone, but not into it" {
  with_register(() => {
    ada.admit()
    Clerk("earlier").accepts(["MOVE ADA MICROBIOLOGY AGRICULTURE"])
    kill()
    restart_under(with_places(without_course("AGRICULTURE"), "MICROBIOLOGY", 1))

    clerk = Clerk("a")
    expect clerk.ask("RECORD ADA") == ada.agriculture_record
    clerk.refuses("MOVE ADA AGRICULTURE AGRICULTURE", "UNKNOWN-COURSE")
    expect clerk.ask("MOVE ADA AGRICULTURE MICROBIOLOGY")
      == ada.used_for_microbiology + ["OK MOVED ADA AGRICULTURE MICROBIOLOGY"]
  })
}

test "a recalled grade in a subject or an examination that's gone fills nothing" {
  with_register(() => {
    ada.admit()
    file = each(sample_rules.replace("NECO", "GCE"), sample_rules.replace("PHYSICS", "SCIENCE"))
    restart_under(file)

    clerk = Clerk("a")
    expect clerk.ask("RECORD ADA") == ada.microbiology_record
    clerk.refuses("MOVE ADA MICROBIOLOGY AGRICULTURE", "NOT-QUALIFIED AGRICULTURE")
    clerk.accepts(["RECALL ADA"])
    expect clerk.ask("READBACK") == ada.read_back
    clerk.accepts(["CONFIRM", "WITHDRAW ADA MICROBIOLOGY"])
    clerk.refuses("ADMIT MICROBIOLOGY", "NOT-QUALIFIED MICROBIOLOGY")
    for question in ["CHECK MICROBIOLOGY", "RESIT"] {
      expect clerk.ask(question).count(line => line.starts_with("MISSING ")) == 1
    }

    clerk.accepts(["NEAREST"])
  })
}

test "a recalled sitting whose examination is gone can't be dropped, and is saved again" {
  with_register(() => {
    earlier = Clerk("earlier")
    earlier.enter("WALE", "9004")
    earlier.accepts(["SITTING NECO 2025 9005", "GRADE CIVIC A1"])
    earlier.confirm()
    earlier.accepts(["ADMIT MEDICINE"])
    restart_under(sample_rules.replace("NECO", "GCE"))

    clerk = Clerk("a")
    clerk.accepts(["RECALL WALE"])
    clerk.refuses("SITTING NECO 2025 9005", "UNKNOWN-EXAM NECO")
    clerk.refuses("DROP", "NO-SITTING")
    clerk.confirm()
    clerk.accepts(["WITHDRAW WALE MEDICINE", "ADMIT MICROBIOLOGY", "RECALL WALE"])
    expect clerk.ask("READBACK").last_items(3) == [
      "SITTING NECO 2025 9005",
      "GRADE CIVIC A1",
      "OK READBACK WALE send CONFIRM if this is right",
    ]
  })
}
