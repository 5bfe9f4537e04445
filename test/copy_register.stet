// Follows README.md's steps to copy a register and restore it, whole and cut short.
import exec
import io
import ./server { Server, sample_rules, talk }

const readme: Str = embed "../README.md"

fn main() {
  io.save("rules.json", sample_rules)
  first = start(server_step("tmp/main --listen"))
  listing = admit_forty()
  first.stop(30s)
  expect_success(step("tar -czf"))

  restored = server_step("DATA_THERE=1 tmp/main")
  expect_refusal(restored, 2, "doesn't contain a store")

  expect_success(step("mkdir unpacking"))
  second = start(restored)
  if talk("REGISTER MEDICINE\n") != listing { panic("the restored register differs") }
  second.stop(30s)

  // The second half of the admissions is lost after the copy is unpacked.
  expect_success("rm -r restored && {step("mkdir unpacking")}")
  journal = io.read("restored/state.1")
  middle = journal.find_bytes("APPLICANT-20") else panic("state.1 doesn't have the admissions")
  io.save("restored/state.1", journal[..middle])
  expect_refusal(restored, 4, "is cut short")

  // The copy itself is cut short, anywhere.
  archive = io.read("register.tgz")
  for size in List.filled_by(20, i => archive.size * i / 20) + [archive.size - 1] {
    expect_success("rm -rf restored unpacking")
    io.save("register.tgz", archive[..size])
    if run(step("mkdir unpacking")).code() == 0 { panic("{size} bytes of the copy were unpacked") }
    expect_refusal(restored, 2, "doesn't contain a store")
  }
}

// The command in README.md that begins with these words.
fn step(beginning: Str) -> Text {
  line = readme.lines().first_where(each => each.starts_with("    {beginning}"))
    else panic("README.md has no step that begins with {beginning}")
  line.trim()
}

fn server_step(beginning: Str) -> Text {
  "exec env " + step(beginning).replace("tmp/main", `"$PROGRAM"`).replace("7070", "{server.port()}")
}

// Returns the course's list.
fn admit_forty() -> Text {
  for i in 0..40 {
    grades = "GRADE ENGLISH C6 MATHS C6 PHYSICS C6 CHEMISTRY C6 BIOLOGY C6"
    entry = "APPLICANT APPLICANT-{i}\nSITTING WAEC 2024 {i}\n{grades}\n"
    _ = talk("{entry}READBACK\nCONFIRM\nADMIT MEDICINE\n")
  }

  listing = talk("REGISTER MEDICINE\n")
  if listing.count("\nADMITTED ") != 40 { panic("not all forty were admitted") }
  listing
}

fn run(line: Str) -> exec.RunResult { exec.run(exec.any_shell("sh", line), timeout: 30s) }

fn expect_success(line: Str) {
  ended = run(line)
  if ended.code() != 0 { panic("{line} failed: {ended.error.utf8_lossy()}") }
}

fn expect_refusal(line: Str, exit_code: Int, reason: Str) {
  ended = run(line)
  if ended.code() != exit_code or not ended.error.contains(reason) {
    panic(
      "expected {exit_code} and {reason}, but got {ended.code()} and {ended.error.utf8_lossy()}"
    )
  }
}

fn start(line: Str) -> Server { server.start_by(exec.any_shell("sh", line)) }
