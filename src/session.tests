import random
import ./dialogue
import ./drawn
import ./rules_file

const sample_rules: [u8] = embed "../rules.json"

// Sends each line of the script in one session, and returns the last reply with plain line ends.
fn last_reply(script: Str) -> Text {
  rules = rules_file.parse(sample_rules)
  var clerk = Session(), reply = ""
  for line in script.lines() { reply = clerk.reply_to(rules, protocol.interpret(line)) }

  reply.lines().join("\n")
}

test "RULES shows what a course asks for" {
  expect last_reply("rules agriculture") == """
    ROUTE 1 MAX-SITTINGS 2 EXAMS WAEC+NECO NABTEB
    NEEDS ENGLISH: C6 IN ENGLISH
    NEEDS MATHS: C6 IN MATHS
    NEEDS CHEMISTRY: C6 IN CHEMISTRY
    NEEDS LIFE-SCIENCE: C6 IN BIOLOGY AGRIC
    NEEDS RELATED: C6 IN PHYSICS BIOLOGY GEOGRAPHY ECONOMICS
    OK RULES AGRICULTURE
    """
  expect last_reply("RULES MAGIC").starts_with("ERR UNKNOWN-COURSE ")
}

const ada = """
  APPLICANT ADA
  SITTING WAEC 2024 4250101001
  GRADE ENGLISH C5 MATHS B3 PHYSICS D7 CHEMISTRY C4 BIOLOGY B2
  SITTING NECO 2025 2510123456AB
  GRADE ENGLISH B3 PHYSICS C6
  """

test "the read-back shows each sitting as it was corrected" {
  corrections = """
    SITTING WAEC 2042 4250101001
    GRADE CIVIC A1
    DROP
    SITTING WAEC 2024 4250101001
    REMOVE MATHS
    GRADE MATHS C4
    GRADE CIVIC A1 MAGIC A1
    """
  expect last_reply("{ada}\n{corrections}\nREADBACK") == """
    SITTING WAEC 2024 4250101001
    GRADE ENGLISH C5
    GRADE PHYSICS D7
    GRADE CHEMISTRY C4
    GRADE BIOLOGY B2
    GRADE MATHS C4
    SITTING NECO 2025 2510123456AB
    GRADE ENGLISH B3
    GRADE PHYSICS C6
    OK READBACK ADA send CONFIRM if this is right
    """
}

test "each step needs the one before it" {
  command =
    each("SITTING WAEC 2024 1", "GRADE MATHS A1", "REMOVE MATHS", "DROP", "READBACK", "CONFIRM")
  expect last_reply(command).starts_with("ERR NO-APPLICANT ")
  expect last_reply("APPLICANT ADA\nGRADE MATHS A1").starts_with("ERR NO-SITTING ")
  expect last_reply("{ada}\nCONFIRM").starts_with("ERR NOT-READ-BACK ")
  expect last_reply("{ada}\nREADBACK\nCONFIRM") == "OK CONFIRMED ADA"
}

test "only the university's examinations and subjects are taken" {
  expect last_reply("{ada}\nSITTING WACE 2024 1").starts_with("ERR UNKNOWN-EXAM WACE ")
  expect last_reply("{ada}\nGRADE MATH A1").starts_with("ERR UNKNOWN-SUBJECT MATH ")
}

test "GRADE names its sitting, and has none after a SITTING is refused" {
  expect last_reply("{ada}\nGRADE CIVIC A1") == "OK ADDED 1 TO NECO 2025 2510123456AB"
  expect last_reply("{ada}\nSITTING WACE 2026 1\nGRADE CIVIC A1").starts_with("ERR NO-SITTING ")
}

test "a new applicant inherits nothing" {
  next = "{ada}\nREADBACK\nAPPLICANT BAYO"
  expect last_reply("{next}\nREADBACK").starts_with("ERR NO-GRADES ")
  expect last_reply("{next}\nGRADE MATHS A1").starts_with("ERR NO-SITTING ")
  expect last_reply("{next}\nCONFIRM").starts_with("ERR NOT-READ-BACK ")
}

test "HELP lists what the clerk may type" {
  help = last_reply("help")
  expect help.starts_with("COMMAND APPLICANT number - ")
  expect help.contains("\nCOMMAND {each("ADMIT", "RECORD", "REGISTER", "WITHDRAW", "RECALL")} ")
  expect help.contains("\nCOMMAND MOVE applicant old-course new-course - ")
  expect help.contains("\nEXAMS WAEC NECO NABTEB\nSUBJECTS ENGLISH MATHS ")
}

// The last reply to commands that follow the confirmation of some entries.
fn ask(entries: Str, commands: Str) -> Text {
  last_reply("{entries}\nREADBACK\nCONFIRM\n{commands}")
}

test "an approval names each grade and its sitting" {
  expect ask(ada, "CHECK MICROBIOLOGY") == """
    USED ENGLISH: ENGLISH B3 FROM NECO 2025 2510123456AB
    USED MATHS: MATHS B3 FROM WAEC 2024 4250101001
    USED PHYSICS: PHYSICS C6 FROM NECO 2025 2510123456AB
    USED CHEMISTRY: CHEMISTRY C4 FROM WAEC 2024 4250101001
    USED BIOLOGY: BIOLOGY B2 FROM WAEC 2024 4250101001
    OK QUALIFIED ADA MICROBIOLOGY
    """
}

test "nothing is checked until the latest grades are confirmed" {
  expect last_reply("{ada}\nCHECK LAW").starts_with("ERR NOT-CONFIRMED ")
  expect last_reply("{ada}\nREADBACK\nCHECK LAW").starts_with("ERR NOT-CONFIRMED ")
  expect ask(ada, "GRADE CIVIC A1\nCONFIRM\nCHECK LAW").starts_with("ERR NOT-CONFIRMED ")
}

test "a failed check lists what's missing, and the courses that the same results satisfy" {
  expect ask(ada, "CHECK MEDICINE") == """
    HAVE ENGLISH: ENGLISH C5 FROM WAEC 2024 4250101001
    HAVE MATHS: MATHS B3 FROM WAEC 2024 4250101001
    HAVE CHEMISTRY: CHEMISTRY C4 FROM WAEC 2024 4250101001
    HAVE BIOLOGY: BIOLOGY B2 FROM WAEC 2024 4250101001
    MISSING PHYSICS: C6 IN PHYSICS
    ALTERNATIVE MICROBIOLOGY
    ALTERNATIVE AGRICULTURE
    OK NOT-QUALIFIED ADA MEDICINE advice is open: send NEAREST or RESIT
    """
}

test "NEAREST ranks the other courses by what they lack" {
  bayo = "APPLICANT BAYO\nSITTING WAEC 2024 1\nGRADE ENGLISH C6 MATHS C4 ECONOMICS B2 CRS C6 CHEMISTRY C6"
  expect ask(bayo, "CHECK MEDICINE\nNEAREST") == """
    SHORT AGRICULTURE BY 1
    MISSING LIFE-SCIENCE: C6 IN BIOLOGY AGRIC
    SHORT LAW BY 1
    MISSING LITERATURE: C6 IN LITERATURE
    SHORT MICROBIOLOGY BY 2
    MISSING PHYSICS: C6 IN PHYSICS
    MISSING BIOLOGY: C6 IN BIOLOGY
    SHORT CIVIL-ENG BY 3
    MISSING MATHS: B3 IN MATHS
    MISSING PHYSICS: C6 IN PHYSICS
    MISSING TECHNICAL: C6 IN FURTHER-MATHS TECHNICAL-DRAWING GEOGRAPHY
    OK NEAREST
    """
}

test "advice mode lasts from a failed check until a pass, a change or the next applicant" {
  expect ask(ada, "NEAREST").starts_with("ERR NO-ADVICE ")
  expect ask(ada, "CHECK LAW\nRULES LAW\nCHECK MAGIC\nNEAREST").ends_with("OK NEAREST")

  ending = each("CHECK AGRICULTURE", "GRADE CRS A1\nREADBACK\nCONFIRM", "DROP", "APPLICANT BAYO")
  expect ask(ada, "CHECK LAW\n{ending}\nNEAREST").starts_with("ERR NO-ADVICE ")
}

test "sittings that the university doesn't combine don't qualify together" {
  reply = ask(ada.replace("NECO", "NABTEB"), "CHECK MICROBIOLOGY")
  expect reply.contains("OK NOT-QUALIFIED ") and not reply.contains("ALTERNATIVE")
}

test "Law takes five credits at one sitting, or six at two" {
  first = "APPLICANT ADA\nSITTING WAEC 2024 1\nGRADE ENGLISH C6 MATHS C6 LITERATURE C6 CRS C6"
  second = "{first}\nSITTING WAEC 2024 2"
  expect ask("{first}\nGRADE HISTORY C6", "CHECK LAW").ends_with("OK QUALIFIED ADA LAW")
  expect ask("{second}\nGRADE HISTORY C6 CRS A1", "CHECK LAW").contains("OK NOT-QUALIFIED ")
  expect ask("{second}\nGRADE HISTORY C6 ECONOMICS C6", "CHECK LAW")
    .ends_with("OK QUALIFIED ADA LAW")
}

// Nearly every grade is the same, so that there are many ties for the order of entry to break.
test "the whole answer is the same in any order of entry" (seed: u64) {
  var rng = random.new(seed), entries = List<Text>()
  for sitting in ["WAEC 2024 1", "WAEC 2024 2", "NECO 2024 1"] {
    for subject in ["ENGLISH", "MATHS", "ECONOMICS", "LITERATURE", "CRS", "HISTORY", "CIVIC"] {
      earned = if rng.below(5) == 0 { "F9" } else { "C6" }
      if rng.below(2) == 0 { entries.push("SITTING {sitting}\nGRADE {subject} {earned}") }
    }
  }

  question = each("CHECK LAW", "CHECK ECONOMICS", "CHECK MEDICINE\nNEAREST", "CHECK LAW\nRESIT")
  in_order = ask("APPLICANT ADA\n{entries.join("\n")}", question)
  rng.shuffle(edit entries)
  expect ask("APPLICANT ADA\n{entries.join("\n")}", question) == in_order
}

test "RESIT keeps only the sittings that leave room for a new one" {
  expect ask(ada, "RESIT").starts_with("ERR NO-ADVICE ")
  expect ask(ada, "CHECK CIVIL-ENG").count("MISSING") == 1
  expect ask(ada, "CHECK CIVIL-ENG\nRESIT") == """
    HAVE ENGLISH: ENGLISH C5 FROM WAEC 2024 4250101001
    HAVE MATHS: MATHS B3 FROM WAEC 2024 4250101001
    HAVE CHEMISTRY: CHEMISTRY C4 FROM WAEC 2024 4250101001
    MISSING PHYSICS: C6 IN PHYSICS
    MISSING TECHNICAL: C6 IN FURTHER-MATHS TECHNICAL-DRAWING GEOGRAPHY
    EXAMS WAEC NECO NABTEB
    OK RESIT CIVIL-ENG pass what's missing at one sitting of any of those
    """
  expect ask(ada, "CHECK MEDICINE\nRESIT").count("MISSING") == 5
}

// main.tests plays the same model through the whole server. Here the seeds are fixed, to count
// them.
test "random dialogues agree with the model, and reach every kind of reply" {
  var seen = Map<Text, Int>()
  for seed in 0..300 {
    var rng = random.new(u64(seed)), clerk = Session()
    courses = drawn.courses(edit rng)
    rules = rules_file.parse(drawn.rules_file(courses))
    expect rules.courses == courses

    outcomes = dialogue.play(edit rng, courses, typed => {
      line = if typed.size > 1024 { protocol.too_long } else { protocol.interpret(typed) }
      clerk.reply_to(rules, line)
    })

    for outcome in outcomes { seen.increment(outcome) }
  }

  // Ten commands, CHECK with both verdicts, and every refusal of a server with no register.
  expect seen.count((outcome, count) => outcome.starts_with("OK") and count >= 20) == 11
  expect seen.count((outcome, count) => outcome.starts_with("ERR") and count >= 20) == 19
}
