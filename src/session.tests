import ./rules_file

const sample_rules: [u8] = embed "../rules.json"

// Sends each line of the script in one session, and returns the last reply with plain line ends.
fn last_reply(script: Str) -> Text {
  rules = rules_file.parse(sample_rules)
  var reply = ""
  for line in script.lines() {
    reply = run(rules, protocol.parse(line)) catch refusal { replies.refused(refusal) }
  }

  reply.lines().join("\n")
}

test "RULES shows what a course asks for" {
  expect last_reply("rules agriculture") == """
    ROUTE 1 MAX-SITTINGS 2 EXAMS WAEC+NECO NABTEB
    NEEDS ENGLISH C6 IN ENGLISH
    NEEDS MATHS C6 IN MATHS
    NEEDS CHEMISTRY C6 IN CHEMISTRY
    NEEDS LIFE-SCIENCE C6 IN BIOLOGY AGRIC
    NEEDS RELATED C6 IN PHYSICS BIOLOGY GEOGRAPHY ECONOMICS
    OK RULES AGRICULTURE
    """
  expect last_reply("RULES MAGIC").starts_with("ERR UNKNOWN-COURSE ")
}
