// Helpers for the tests that run the real main, on a simulated network, clock and disk.
import tasks
import server/scenarios { kill, start, write_bytes, write_file }
import ./main

// ## The server

pub const sample_rules: Str = embed "../rules.json"
pub const without_data: List<Text> = ["--listen", "127.0.0.1:8090", "--rules", "rules.json"]
pub const with_data: List<Text> = without_data + ["--data", "office/register"]

pub fn with_places(rules: Str, course: Str, places: Int) -> Text {
  rules.replace("\"code\": \"{course}\",", "\"code\": \"{course}\", \"places\": {places},")
}

// The register is empty, and the rules are the sample's, with two places in Microbiology.
pub fn with_register(scenario: fn()) {
  rules = with_places(sample_rules, "MICROBIOLOGY", 2)
  scenarios.run(main.main, autostart: false, files: [("rules.json", rules)], () => {
    start(with_data)
    scenario()
  })
}

pub fn kill_and_restart() {
  kill()
  start([])
}

// If the server is running, it's stopped cleanly first.
pub fn restart_under(rules: Str) {
  write_file("rules.json", rules)
  start([])
}

// ## Its clerks

// One connection, which a restart closes. No two clerks in a test may have the same name.
pub type Clerk { name: Text }

// The greeting is read here, so that it's never taken for the whole of a slow reply.
pub fn Clerk.new(name: Str, university: Str = "Sample University") -> Clerk {
  clerk = Clerk { name }
  expect clerk.send("") == "OK READY {university}\r\n"
  clerk
}

// How long to wait for a reply that a fault or another clerk may hold up.
pub const long_wait = 5s

// Returns whatever arrives, or nothing if the wait runs out.
pub fn Clerk.send(self, bytes: [u8], wait: Duration = 1s) -> Text {
  write_bytes(@name, bytes, wait).bytes().utf8_lossy()
}

pub fn Clerk.ask(self, line: Str, wait: Duration = 1s) -> List<Text> {
  @send("{line}\n", wait).lines().map(each => copy each)
}

pub fn Clerk.accepts(self, lines: [Str]) {
  for line in lines {
    expect @ask(line).last() is some(last) and last.starts_with("OK ")
  }
}

pub fn Clerk.refuses(self, line: Str, words: Str) {
  expect @ask(line) is [reply] and reply.starts_with("ERR {words} ")
}

pub fn Clerk.confirm(self) { @accepts(["READBACK", "CONFIRM"]) }

// Enters and confirms five credits at one sitting of WAEC. They're enough for Medicine,
// Microbiology or Agriculture, and for no other course.
pub fn Clerk.enter(self, applicant: Str, number: Str, year: Int = 2024) {
  @accepts(["APPLICANT {applicant}", "SITTING WAEC {year} {number}"])
  @accepts(["GRADE ENGLISH C6 MATHS C6 PHYSICS C6 CHEMISTRY C6 BIOLOGY C6"])
  @confirm()
}

// Admits an applicant on the grades that `enter` gives.
pub fn Clerk.admit(self, applicant: Str, number: Str, course: Str) {
  @enter(applicant, number)
  expect @ask("ADMIT {course}").last() == "OK ADMITTED {applicant} {course}"
}

// Each clerk sends their line at the same time. Returns the last line of each one's reply, which is
// empty if none came.
pub fn send_at_once(lines: [(Clerk, Str)]) -> List<Text> {
  tasks.map(lines, ((clerk, line)) => clerk.ask(line, long_wait).last() else "")
}

pub fn sitting_taken(sitting: Str, holder: Str) -> Text {
  "ERR SITTING-TAKEN {sitting} BY {holder} who was admitted with it"
}
