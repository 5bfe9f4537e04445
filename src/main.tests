// These tests run the real main with no register, on a simulated network and clock.
import random
import tasks
import server/scenarios { checkpoint, send_sigterm, start, wait, write_bytes }
import ./ada
import ./dialogue
import ./drawn
import ./office { Clerk, sample_rules, without_data }

with scenarios

fn with_server(scenario: fn()) {
  scenarios.run(main, settings: without_data, files: [("rules.json", sample_rules)], scenario)
}

test "a clerk is greeted, lists the courses and leaves" {
  with_server(() => {
    clerk = Clerk("a")
    courses = clerk.send(" courses \r\n")
    expect courses.starts_with("COURSE MEDICINE Medicine and Surgery\r\n")
    expect courses.ends_with("\r\nOK COURSES\r\n")

    reply = write_bytes("a", "QUIT\nCOURSES\n", 1s)
    expect reply.bytes() == "OK BYE\r\n"
    expect reply.is_closed()
  })
}

test "another CONFIRM only closes advice mode, but another READBACK ends the confirmation" {
  with_server(() => {
    clerk = Clerk("a")
    clerk.enter("UCHE", "9003")
    expect clerk.ask("CHECK LAW").last()
      == "OK NOT-QUALIFIED UCHE LAW advice is open: send NEAREST or RESIT"
    clerk.accepts(["NEAREST", "CONFIRM"])
    clerk.refuses("NEAREST", "NO-ADVICE")
    expect clerk.ask("CHECK MEDICINE").last() == "OK QUALIFIED UCHE MEDICINE"
    clerk.accepts(["READBACK"])
    clerk.refuses("CHECK MEDICINE", "NOT-CONFIRMED")
  })
}

// Clerk 0's applicant has a credit in Economics. The others have the same number, and don't.
fn check_economics(index: Int) -> Text {
  clerk = Clerk("clerk-{index}")
  _ = clerk.send("APPLICANT ADA\nSITTING WAEC 2024 1\nGRADE ENGLISH A1 MATHS A1 CRS A1 IGBO A1\n")
  _ = clerk.send("GRADE ECONOMICS {if index == 0 { "C6" } else { "D7" }}\nREADBACK\n")
  clerk.send("CONFIRM\nCHECK ECONOMICS\n")
}

test "clerks who work at once each get their own applicant's answer" {
  with_server(() => {
    answers = simulate(only: [], () => tasks.map_index(3, i => check_economics(i)))
    expect answers[0].ends_with("OK QUALIFIED ADA ECONOMICS\r\n")
    expect answers[1..].all(answer => answer.contains("OK NOT-QUALIFIED ADA ECONOMICS"))
  })
}

test "a random dialogue under random rules agrees with the model" (seed: u64) {
  var rng = random.new(seed)
  courses = drawn.courses(edit rng)
  file = drawn.rules_file(courses)
  scenarios.run(main, settings: without_data, files: [("rules.json", file)], () => {
    clerk = Clerk("a", university: "Drawn")
    _ = dialogue.play(edit rng, courses, line => clerk.send("{line}\r\n"))
  })
}

test "a bad line is refused, and the dialogue goes on" {
  with_server(() => {
    clerk = Clerk("a")
    expect clerk.send("CORSES\n").starts_with("ERR UNKNOWN-COMMAND ")
    expect clerk.send([0xff, 0, '\n']).starts_with("ERR UNKNOWN-COMMAND ")
    expect clerk.send("QUIT".pad_start(1025) + "\n").starts_with("ERR TOO-LONG ")
    expect clerk.send("QUIT".pad_start(1024) + "\n") == "OK BYE\r\n"
  })
}

test "a clerk may be silent for half an hour" {
  with_server(() => {
    clerk = Clerk("a")
    wait(29m)
    expect clerk.send("COURSES\n").ends_with("OK COURSES\r\n")
    wait(31m)
    expect clerk.send("").starts_with("ERR IDLE ")
  })
}

test "a shutdown tells an idle clerk, and doesn't wait" {
  with_server(() => {
    clerk = Clerk("a")
    since = checkpoint()
    send_sigterm()
    expect since.exit_codes() == [0]
    expect checkpoint().at - since.at < 1000
    expect clerk.send("").starts_with("ERR STOPPING ")
  })
}

test "the server doesn't start if its rules are bad or missing" {
  name = each("rules.json", "elsewhere.json")
  scenarios.run(main, autostart: false, settings: without_data, files: [(name, "[]")], () => {
    since = checkpoint()
    start([])
    expect since.exit_codes() == [2]
  })
}

// What the server prints as it refuses the sample, with this one slip in it.
fn refusal_of_rules(right: Str, wrong: Str) -> Text {
  expect sample_rules.count(right) == 1
  var printed = ""
  scenarios.run(
    main,
    autostart: false,
    files: [("rules.json", sample_rules.replace(right, wrong))],
    () => {
      refused = scenarios.run_command(without_data.join(" "))
      expect refused.exit_code == 2 and refused.stdout == ""
      printed = refused.stderr
    },
  )

  printed
}

const laws_name = `"name": "Law",`

const agricultures_limit =
  "\"Agriculture\",\n      \"routes\": [\n        \{\n          \"max_sittings\": "

test "an error in the rules gives its location plainly" {
  (right, wrong, message) = each(
    (laws_name, laws_name + `"places": -1,`, "courses[5].places: must be at least 0"),
    (
      agricultures_limit + "2",
      agricultures_limit + `"x"`,
      "courses[3].routes[0].max_sittings: must be a whole number",
    ),
    (laws_name, "", "courses[5].name: is needed"),
    (laws_name, laws_name + laws_name, "courses[5].name: appears twice"),
    (laws_name, laws_name + `"plces": 1,`, "courses[5].plces: line 72: plces isn't allowed here"),
    (laws_name, laws_name + ",", "\"must be JSON, but has a syntax error at line 72"),
  )

  printed = refusal_of_rules(right, wrong)
  expect printed.contains(message) and not printed.contains(`\x22`)
}

test "the server doesn't start with a bad number of places" {
  code = `"code": "MICROBIOLOGY",`
  expect refusal_of_rules(code, code + `"places": -1,`).contains("courses[2].places")
}

test "a course's places have to be written in plain digits" {
  printed = refusal_of_rules(laws_name, "{laws_name} \"places\": {each("2.0", "1e2")},")
  expect printed.contains("courses[5].places: ")
}

test "a null in the rules doesn't loosen a course, but stops the server" {
  (key, value, location) = each(
    ("from", `["BIOLOGY", "AGRIC"]`, "courses[3].routes[0].choices[0]"),
    ("exam_groups", `[["WAEC", "NECO"]]`, "courses[0].routes[0]"),
  )

  printed = refusal_of_rules("\"{key}\": {value}", "\"{key}\": null")
  expect printed.contains("{location}.{key}: is null") and not printed.contains(`\x22`)
}

test "a control character in the rules is never printed raw" {
  control = each(`\u001b`, `\n`, `\u0000`, "\u{1b}", "\u{7f}", "\u{9b}", "\u{202e}")
  wrong = each(`"MA~THS": "B3"`, `"MATHS": "B~3"`, `"MATHS": "B3"}, "a~b": {"MATHS": "B3"`)
  printed = refusal_of_rules(`"MATHS": "B3"`, wrong.replace("~", control))
  expect not printed.trim_suffix("\n").char_list().any(char => char.is_unsafe_to_print())
}

// ## After a refused line

// Runs the scenario with a new clerk, who has Ada's first sitting open, with no Physics.
fn with_ada(scenario: fn(Clerk)) {
  with_server(() => {
    clerk = Clerk("a")
    ada.begin(clerk)
    scenario(clerk)
  })
}

test "two sittings don't pass as one, when the second one's SITTING is refused" {
  with_ada(clerk => {
    clerk.refuses("SITTING NECO 25 222", "BAD-YEAR")
    clerk.refuses("GRADE PHYSICS C6", "NO-SITTING")
    clerk.accepts(["SITTING NECO 2025 222", "GRADE PHYSICS C6", "READBACK", "CONFIRM"])
    expect clerk.ask("CHECK MEDICINE").last_items(4) == [
      "MISSING PHYSICS: C6 IN PHYSICS",
      "ALTERNATIVE MICROBIOLOGY",
      "ALTERNATIVE AGRICULTURE",
      "OK NOT-QUALIFIED ADA MEDICINE advice is open: send NEAREST or RESIT",
    ]

    approval = clerk.ask("CHECK MICROBIOLOGY")
    expect approval.last() == "OK QUALIFIED ADA MICROBIOLOGY"
    expect approval.has("USED PHYSICS: PHYSICS C6 FROM NECO 2025 222")
  })
}

test "nothing is taken out after a refused SITTING, until one is accepted" {
  with_ada(clerk => {
    clerk.refuses("sitting neko 2025 222", "UNKNOWN-EXAM")
    clerk.refuses("REMOVE MATHS", "NO-SITTING")
    clerk.refuses("DROP", "NO-SITTING")
    expect clerk.ask("READBACK") == ada.read_back_as_begun
    clerk.accepts(["SITTING WAEC 2024 111"])
    expect clerk.ask("REMOVE MATHS") == ["OK REMOVED MATHS"]
  })
}

test "a first word that's no command closes the sitting" {
  with_ada(clerk => {
    clerk.refuses("SITING NECO 2025 222", "UNKNOWN-COMMAND")
    clerk.refuses("GRADE PHYSICS C6", "NO-SITTING")
    expect clerk.ask("READBACK") == ada.read_back_as_begun
  })
}

test "a blank line or a refused GRADE leaves the sitting open" {
  with_ada(clerk => {
    clerk.refuses("", "UNKNOWN-COMMAND")
    clerk.refuses("GRADE PHYSICS C7", "BAD-GRADE")
    clerk.refuses("GRADE PHYSICS", "USAGE")
    expect clerk.ask("GRADE PHYSICS C6") == ["OK ADDED 1 TO WAEC 2024 111"]
  })
}

test "a line of spaces leaves the sitting open, unless it's too long" {
  with_server(() => {
    clerk = Clerk("a")
    clerk.enter("UCHE", "9003")
    clerk.refuses(" ".repeat(1024), "UNKNOWN-COMMAND")
    expect clerk.ask("GRADE CIVIC A1") == ["OK ADDED 1 TO WAEC 2024 9003"]
    clerk.refuses(" ".repeat(1025), "TOO-LONG")
    clerk.refuses("GRADE FRENCH A1", "NO-SITTING")
  })
}

test "an eleventh sitting's grades don't go under the tenth" {
  with_ada(clerk => {
    for year in 2011..=2019 { clerk.accepts(["SITTING NECO {year} 1", "GRADE CIVIC F9"]) }
    clerk.refuses("SITTING NECO 2025 222", "TOO-MANY-SITTINGS")
    clerk.refuses("GRADE PHYSICS C6", "NO-SITTING")

    listing = clerk.ask("READBACK")
    expect listing.count(line => line.starts_with("SITTING ")) == 10
    expect listing.count(line => line.starts_with("GRADE ")) == 13
    expect not listing.any(line => line.contains("PHYSICS"))
  })
}

test "the next person's grades don't approve Ada, when their APPLICANT is refused" {
  with_ada(clerk => {
    clerk.confirm()
    clerk.refuses("APPLICANT 2027 1234AB", "USAGE")
    clerk.refuses("SITTING NECO 2025 222", "NO-APPLICANT")
    clerk.refuses("GRADE PHYSICS C6", "NO-APPLICANT")
    clerk.refuses("READBACK", "NO-APPLICANT")
    clerk.refuses("CHECK MICROBIOLOGY", "NO-APPLICANT")
    expect clerk.ask("COURSES").count(line => line.starts_with("COURSE ")) == 6
    clerk.accepts(["APPLICANT 20271234AB"])
    clerk.refuses("READBACK", "NO-GRADES")
  })
}

test "an APPLICANT that's misspelt or too long only closes the sitting" {
  with_ada(clerk => {
    match each(0..2) {
      0 => clerk.refuses("APLICANT BAYO", "UNKNOWN-COMMAND")
      else => clerk.refuses("APPLICANT BAYO".pad_end(1025), "TOO-LONG")
    }

    clerk.refuses("GRADE PHYSICS C6", "NO-SITTING")
    expect clerk.ask("READBACK") == ada.read_back_as_begun
  })
}

test "a line that's too long closes the sitting, and loses nothing else" {
  with_ada(clerk => {
    clerk.confirm()
    expect clerk.ask("CHECK MEDICINE").last() is some(last)
      and last.starts_with("OK NOT-QUALIFIED ")
    expect clerk.ask("X".repeat(1025))
      == ["ERR TOO-LONG that line was too long, so any open sitting is now closed"]

    advice = clerk.ask("RESIT")
    expect advice.count(line => line.starts_with("MISSING ")) == 5
    expect advice.last() == "OK RESIT MEDICINE pass what's missing at one sitting of any of those"
    clerk.refuses("GRADE PHYSICS C6", "NO-SITTING")
    expect clerk.ask("READBACK") == ada.read_back_as_begun
  })
}
