// These tests run the real main on a simulated network and clock.
import random
import tasks
import server/scenarios { checkpoint, send_sigterm, start, wait, write_bytes }
import ./dialogue
import ./drawn

const sample_rules: Str = embed "../rules.json"
const arguments: [Str] = ["--listen", "127.0.0.1:8090", "--rules", "rules.json"]

fn with_server(scenario: fn()) {
  scenarios.run(main, settings: arguments, files: [("rules.json", sample_rules)], scenario)
}

// Sends text on the named connection, which stays open, and returns what arrives within a second.
fn send(connection: Str, text: [u8]) -> Text {
  write_bytes(connection, text, 1s).bytes().utf8_lossy()
}

fn connect(connection: Str) {
  expect send(connection, "") == "OK READY Sample University\r\n"
}

test "a clerk is greeted, lists the courses and leaves" with scenarios {
  with_server(() => {
    connect("a")
    courses = send("a", " courses \r\n")
    expect courses.starts_with("COURSE MEDICINE Medicine and Surgery\r\n")
    expect courses.ends_with("\r\nOK COURSES\r\n")

    reply = write_bytes("a", "QUIT\nCOURSES\n", 1s)
    expect reply.bytes() == "OK BYE\r\n"
    expect reply.is_closed()
  })
}

// Clerk 0's applicant has a credit in Economics. The others have the same number, and don't.
fn check_economics(clerk: Int) -> Text {
  name = "clerk-{clerk}"
  connect(name)
  _ = send(name, "APPLICANT ADA\nSITTING WAEC 2024 1\nGRADE ENGLISH A1 MATHS A1 CRS A1 IGBO A1\n")
  _ = send(name, "GRADE ECONOMICS {if clerk == 0 { "C6" } else { "D7" }}\nREADBACK\n")
  send(name, "CONFIRM\nCHECK ECONOMICS\n")
}

test "clerks who work at once each get their own applicant's answer" with scenarios {
  with_server(() => {
    answers = simulate(only: [], () => tasks.map_index(3, clerk => check_economics(clerk)))
    expect answers[0].ends_with("OK QUALIFIED ADA ECONOMICS\r\n")
    expect answers[1..].all(answer => answer.contains("OK NOT-QUALIFIED ADA ECONOMICS"))
  })
}

test "a random dialogue under random rules agrees with the model" (seed: u64) with scenarios {
  var rng = random.new(seed)
  courses = drawn.courses(edit rng)
  file = drawn.rules_file(courses)
  scenarios.run(main, settings: arguments, files: [("rules.json", file)], () => {
    expect send("a", "") == "OK READY Drawn\r\n"
    _ = dialogue.play(edit rng, courses, line => send("a", "{line}\r\n"))
  })
}

test "a bad line is refused, and the dialogue goes on" with scenarios {
  with_server(() => {
    connect("a")
    expect send("a", "CORSES\n").starts_with("ERR UNKNOWN-COMMAND ")
    expect send("a", [0xff, 0, '\n']).starts_with("ERR UNKNOWN-COMMAND ")
    expect send("a", "QUIT".pad_start(1025) + "\n").starts_with("ERR TOO-LONG ")
    expect send("a", "QUIT".pad_start(1024) + "\n") == "OK BYE\r\n"
  })
}

test "a clerk may be silent for half an hour" with scenarios {
  with_server(() => {
    connect("a")
    wait(29m)
    expect send("a", "COURSES\n").ends_with("OK COURSES\r\n")
    wait(31m)
    expect send("a", "").starts_with("ERR IDLE ")
  })
}

test "a shutdown tells an idle clerk, and doesn't wait" with scenarios {
  with_server(() => {
    connect("a")
    since = checkpoint()
    send_sigterm()
    expect since.exit_codes() == [0]
    expect checkpoint().at - since.at < 1000
    expect send("a", "").starts_with("ERR STOPPING ")
  })
}

test "the server doesn't start if its rules are bad or missing" with scenarios {
  name = each("rules.json", "elsewhere.json")
  scenarios.run(main, autostart: false, settings: arguments, files: [(name, "[]")], () => {
    since = checkpoint()
    start([])
    expect since.exit_codes() == [2]
  })
}

// What the server prints as it refuses the sample, with this one slip in it.
fn refusal_of_rules(right: Str, wrong: Str) -> Text {
  expect sample_rules.count(right) == 1
  var printed = ""
  scenarios.run(
    main,
    autostart: false,
    files: [("rules.json", sample_rules.replace(right, wrong))],
    () => {
      refused = scenarios.run_command(arguments.join(" "))
      expect refused.exit_code == 2 and refused.stdout == ""
      printed = refused.stderr
    },
  )

  printed
}

const laws_name = `"name": "Law",`

const agricultures_limit =
  "\"Agriculture\",\n      \"routes\": [\n        \{\n          \"max_sittings\": "

test "an error in the rules gives its place plainly" with scenarios {
  (right, wrong, message) = each(
    (laws_name, laws_name + `"places": -1,`, "courses[5].places: must be at least 0"),
    (
      agricultures_limit + "2",
      agricultures_limit + `"x"`,
      "courses[3].routes[0].max_sittings: must be a whole number",
    ),
    (laws_name, "", "courses[5].name: is needed"),
    (laws_name, laws_name + laws_name, "courses[5].name: appears twice"),
    (laws_name, laws_name + `"plces": 1,`, "courses[5].plces: line 72: plces isn't allowed here"),
    (laws_name, laws_name + ",", "\"must be JSON, but has a syntax error at line 72"),
  )

  printed = refusal_of_rules(right, wrong)
  expect printed.contains(message) and not printed.contains(`\x22`)
}

test "a null in the rules doesn't loosen a course, but stops the server" with scenarios {
  (key, value, place) = each(
    ("from", `["BIOLOGY", "AGRIC"]`, "courses[3].routes[0].choices[0]"),
    ("exam_groups", `[["WAEC", "NECO"]]`, "courses[0].routes[0]"),
  )

  printed = refusal_of_rules("\"{key}\": {value}", "\"{key}\": null")
  expect printed.contains("{place}.{key}: is null") and not printed.contains(`\x22`)
}

test "a control character in the rules is never printed raw" with scenarios {
  control = each(`\u001b`, `\n`, `\u0000`, "\u{1b}", "\u{7f}", "\u{9b}", "\u{202e}")
  wrong = each(`"MA~THS": "B3"`, `"MATHS": "B~3"`, `"MATHS": "B3"}, "a~b": {"MATHS": "B3"`)
  printed = refusal_of_rules(`"MATHS": "B3"`, wrong.replace("~", control))
  expect not printed.trim_suffix("\n").char_list().any(char => char.is_unsafe_to_print())
}

// ## After a refused line

// Runs the scenario on a new connection, where Ada has one sitting open, with no Physics.
fn with_ada(scenario: fn()) {
  with_server(() => {
    connect("a")
    accepts(["APPLICANT ADA", "SITTING WAEC 2024 111"])
    accepts(["GRADE ENGLISH C5 MATHS B3 CHEMISTRY C4 BIOLOGY B2"])
    scenario()
  })
}

const adas_read_back: List<Text> = [
  "SITTING WAEC 2024 111",
  "GRADE ENGLISH C5",
  "GRADE MATHS B3",
  "GRADE CHEMISTRY C4",
  "GRADE BIOLOGY B2",
  "OK READBACK ADA send CONFIRM if this is right",
]

fn ask(line: Str) -> List<Text> { send("a", "{line}\n").lines().map(each => copy each) }

fn accepts(lines: [Str]) {
  for line in lines {
    expect ask(line).last() is some(last) and last.starts_with("OK ")
  }
}

fn refuses(line: Str, word: Str) {
  expect ask(line) is [reply] and reply.starts_with("ERR {word} ")
}

test "two sittings don't pass as one, when the second one's SITTING is refused" with scenarios {
  with_ada(() => {
    refuses("SITTING NECO 25 222", "BAD-YEAR")
    refuses("GRADE PHYSICS C6", "NO-SITTING")
    accepts(["SITTING NECO 2025 222", "GRADE PHYSICS C6", "READBACK", "CONFIRM"])
    expect ask("CHECK MEDICINE").last_items(4) == [
      "MISSING PHYSICS: C6 IN PHYSICS",
      "ALTERNATIVE MICROBIOLOGY",
      "ALTERNATIVE AGRICULTURE",
      "OK NOT-QUALIFIED ADA MEDICINE advice is open: send NEAREST or RESIT",
    ]

    approval = ask("CHECK MICROBIOLOGY")
    expect approval.last() == "OK QUALIFIED ADA MICROBIOLOGY"
    expect approval.has("USED PHYSICS: PHYSICS C6 FROM NECO 2025 222")
  })
}

test "nothing is taken out after a refused SITTING, until one is accepted" with scenarios {
  with_ada(() => {
    refuses("sitting neko 2025 222", "UNKNOWN-EXAM")
    refuses("REMOVE MATHS", "NO-SITTING")
    refuses("DROP", "NO-SITTING")
    expect ask("READBACK") == adas_read_back
    accepts(["SITTING WAEC 2024 111"])
    expect ask("REMOVE MATHS") == ["OK REMOVED MATHS"]
  })
}

test "a first word that's no command closes the sitting" with scenarios {
  with_ada(() => {
    refuses("SITING NECO 2025 222", "UNKNOWN-COMMAND")
    refuses("GRADE PHYSICS C6", "NO-SITTING")
    expect ask("READBACK") == adas_read_back
  })
}

test "a blank line or a refused GRADE leaves the sitting open" with scenarios {
  with_ada(() => {
    refuses("", "UNKNOWN-COMMAND")
    refuses("GRADE PHYSICS C7", "BAD-GRADE")
    refuses("GRADE PHYSICS", "USAGE")
    expect ask("GRADE PHYSICS C6") == ["OK ADDED 1 TO WAEC 2024 111"]
  })
}

test "an eleventh sitting's grades don't go under the tenth" with scenarios {
  with_ada(() => {
    for year in 2011..=2019 { accepts(["SITTING NECO {year} 1", "GRADE CIVIC F9"]) }
    refuses("SITTING NECO 2025 222", "TOO-MANY-SITTINGS")
    refuses("GRADE PHYSICS C6", "NO-SITTING")

    listing = ask("READBACK")
    expect listing.count(line => line.starts_with("SITTING ")) == 10
    expect listing.count(line => line.starts_with("GRADE ")) == 13
    expect not listing.any(line => line.contains("PHYSICS"))
  })
}

test "the next person's grades don't approve Ada, when their APPLICANT is refused" with scenarios {
  with_ada(() => {
    accepts(["READBACK", "CONFIRM"])
    refuses("APPLICANT 2027 1234AB", "USAGE")
    refuses("SITTING NECO 2025 222", "NO-APPLICANT")
    refuses("GRADE PHYSICS C6", "NO-APPLICANT")
    refuses("READBACK", "NO-APPLICANT")
    refuses("CHECK MICROBIOLOGY", "NO-APPLICANT")
    expect ask("COURSES").count(line => line.starts_with("COURSE ")) == 6
    accepts(["APPLICANT 20271234AB"])
    refuses("READBACK", "NO-GRADES")
  })
}

test "an APPLICANT that's misspelt or too long only closes the sitting" with scenarios {
  with_ada(() => {
    match each(0..2) {
      0 => refuses("APLICANT BAYO", "UNKNOWN-COMMAND")
      else => refuses("APPLICANT BAYO".pad_end(1025), "TOO-LONG")
    }

    refuses("GRADE PHYSICS C6", "NO-SITTING")
    expect ask("READBACK") == adas_read_back
  })
}

test "a line that's too long closes the sitting, and loses nothing else" with scenarios {
  with_ada(() => {
    accepts(["READBACK", "CONFIRM"])
    expect ask("CHECK MEDICINE").last() is some(last) and last.starts_with("OK NOT-QUALIFIED ")
    expect ask("X".repeat(1025))
      == ["ERR TOO-LONG that line was too long, so any open sitting is now closed"]

    advice = ask("RESIT")
    expect advice.count(line => line.starts_with("MISSING ")) == 5
    expect advice.last() == "OK RESIT MEDICINE pass what's missing at one sitting of any of those"
    refuses("GRADE PHYSICS C6", "NO-SITTING")
    expect ask("READBACK") == adas_read_back
  })
}
