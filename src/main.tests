// These tests run the real main on a simulated network and clock.
import random
import tasks
import server/scenarios { checkpoint, send_sigterm, start, wait, write_bytes }
import ./dialogue
import ./drawn

const sample_rules: [u8] = embed "../rules.json"
const arguments: [Str] = ["--listen", "127.0.0.1:8090", "--rules", "rules.json"]

fn with_server(scenario: fn()) {
  scenarios.run(main, settings: arguments, files: [("rules.json", sample_rules)], scenario)
}

// Sends text on the named connection, which stays open, and returns what arrives within a second.
fn send(connection: Str, text: [u8]) -> Text {
  write_bytes(connection, text, 1s).bytes().utf8_lossy()
}

fn connect(connection: Str) {
  expect send(connection, "") == "OK READY Sample University\r\n"
}

test "a clerk is greeted, lists the courses and leaves" with scenarios {
  with_server(() => {
    connect("a")
    courses = send("a", " courses \r\n")
    expect courses.starts_with("COURSE MEDICINE Medicine and Surgery\r\n")
    expect courses.ends_with("\r\nOK COURSES\r\n")

    reply = write_bytes("a", "QUIT\nCOURSES\n", 1s)
    expect reply.bytes() == "OK BYE\r\n"
    expect reply.is_closed()
  })
}

// Clerk 0's applicant has a credit in Economics. The others have the same number, and don't.
fn check_economics(clerk: Int) -> Text {
  name = "clerk-{clerk}"
  connect(name)
  _ = send(name, "APPLICANT ADA\nSITTING WAEC 2024 1\nGRADE ENGLISH A1 MATHS A1 CRS A1 IGBO A1\n")
  _ = send(name, "GRADE ECONOMICS {if clerk == 0 { "C6" } else { "D7" }}\nREADBACK\n")
  send(name, "CONFIRM\nCHECK ECONOMICS\n")
}

test "clerks who work at once each get their own applicant's answer" with scenarios {
  with_server(() => {
    answers = simulate(only: [], () => tasks.map_index(3, clerk => check_economics(clerk)))
    expect answers[0].ends_with("OK QUALIFIED ADA ECONOMICS\r\n")
    expect answers[1..].all(answer => answer.contains("OK NOT-QUALIFIED ADA ECONOMICS"))
  })
}

test "a random dialogue under random rules agrees with the model" (seed: u64) with scenarios {
  var rng = random.new(seed)
  courses = drawn.courses(edit rng)
  file = drawn.rules_file(courses)
  scenarios.run(main, settings: arguments, files: [("rules.json", file)], () => {
    expect send("a", "") == "OK READY Drawn\r\n"
    _ = dialogue.play(edit rng, courses, line => send("a", "{line}\r\n"))
  })
}

test "a bad line is refused, and the dialogue goes on" with scenarios {
  with_server(() => {
    connect("a")
    expect send("a", "CORSES\n").starts_with("ERR UNKNOWN-COMMAND ")
    expect send("a", [0xff, 0, '\n']).starts_with("ERR UNKNOWN-COMMAND ")
    expect send("a", "QUIT".pad_start(1025) + "\n").starts_with("ERR TOO-LONG ")
    expect send("a", "QUIT".pad_start(1024) + "\n") == "OK BYE\r\n"
  })
}

test "a clerk may be silent for half an hour" with scenarios {
  with_server(() => {
    connect("a")
    wait(29m)
    expect send("a", "COURSES\n").ends_with("OK COURSES\r\n")
    wait(31m)
    expect send("a", "").starts_with("ERR IDLE ")
  })
}

test "a shutdown tells an idle clerk, and doesn't wait" with scenarios {
  with_server(() => {
    connect("a")
    since = checkpoint()
    send_sigterm()
    expect since.exit_codes() == [0]
    expect checkpoint().at - since.at < 1000
    expect send("a", "").starts_with("ERR STOPPING ")
  })
}

test "the server doesn't start if its rules are bad or missing" with scenarios {
  name = each("rules.json", "elsewhere.json")
  scenarios.run(main, autostart: false, settings: arguments, files: [(name, "[]")], () => {
    since = checkpoint()
    start([])
    expect since.exit_codes() == [2]
  })
}
