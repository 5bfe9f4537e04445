import ./rules_file

const sample_rules: [u8] = embed "../rules.json"

// Sends each line of the script in one session, and returns the last reply with plain line ends.
fn last_reply(script: Str) -> Text {
  rules = rules_file.parse(sample_rules)
  var dialogue = Session(), reply = ""
  for line in script.lines() {
    reply = dialogue.run(rules, protocol.parse(line)) catch refusal { replies.refused(refusal) }
  }

  reply.lines().join("\n")
}

test "RULES shows what a course asks for" {
  expect last_reply("rules agriculture") == """
    ROUTE 1 MAX-SITTINGS 2 EXAMS WAEC+NECO NABTEB
    NEEDS ENGLISH C6 IN ENGLISH
    NEEDS MATHS C6 IN MATHS
    NEEDS CHEMISTRY C6 IN CHEMISTRY
    NEEDS LIFE-SCIENCE C6 IN BIOLOGY AGRIC
    NEEDS RELATED C6 IN PHYSICS BIOLOGY GEOGRAPHY ECONOMICS
    OK RULES AGRICULTURE
    """
  expect last_reply("RULES MAGIC").starts_with("ERR UNKNOWN-COURSE ")
}

const ada = """
  APPLICANT ADA
  SITTING WAEC 2024 4250101001
  GRADE ENGLISH C5 MATHS B3 PHYSICS D7 CHEMISTRY C4 BIOLOGY B2
  SITTING NECO 2025 2510123456AB
  GRADE ENGLISH B3 PHYSICS C6
  """

test "the read-back shows each sitting as it was corrected" {
  corrections = """
    SITTING WAEC 2042 4250101001
    GRADE CIVIC A1
    DROP
    SITTING WAEC 2024 4250101001
    REMOVE MATHS
    GRADE MATHS C4
    GRADE CIVIC A1 MAGIC A1
    """
  expect last_reply("{ada}\n{corrections}\nREADBACK") == """
    SITTING WAEC 2024 4250101001
    GRADE ENGLISH C5
    GRADE PHYSICS D7
    GRADE CHEMISTRY C4
    GRADE BIOLOGY B2
    GRADE MATHS C4
    SITTING NECO 2025 2510123456AB
    GRADE ENGLISH B3
    GRADE PHYSICS C6
    OK READBACK ADA send CONFIRM if this is right
    """
}

test "each step needs the one before it" {
  command =
    each("SITTING WAEC 2024 1", "GRADE MATHS A1", "REMOVE MATHS", "DROP", "READBACK", "CONFIRM")
  expect last_reply(command).starts_with("ERR NO-APPLICANT ")
  expect last_reply("APPLICANT ADA\nGRADE MATHS A1").starts_with("ERR NO-SITTING ")
  expect last_reply("{ada}\nCONFIRM").starts_with("ERR NOT-READ-BACK ")
  expect last_reply("{ada}\nREADBACK\nCONFIRM") == "OK CONFIRMED ADA"
}

test "only the university's examinations and subjects are taken" {
  expect last_reply("{ada}\nSITTING WACE 2024 1").starts_with("ERR UNKNOWN-EXAM WACE ")
  expect last_reply("{ada}\nGRADE MATH A1").starts_with("ERR UNKNOWN-SUBJECT MATH ")
}

test "a new applicant inherits nothing" {
  next = "{ada}\nREADBACK\nAPPLICANT BAYO"
  expect last_reply("{next}\nREADBACK").starts_with("ERR NO-GRADES ")
  expect last_reply("{next}\nGRADE MATHS A1").starts_with("ERR NO-SITTING ")
  expect last_reply("{next}\nCONFIRM").starts_with("ERR NOT-READ-BACK ")
}

test "HELP lists what the clerk may type" {
  help = last_reply("help")
  expect help.starts_with("COMMAND APPLICANT number - ")
  expect help.contains("\nEXAMS WAEC NECO NABTEB\nSUBJECTS ENGLISH MATHS ")
}
