// Fills the built server's register on a real disk, and then kills it. It runs in an empty folder,
// with the program's path in PROGRAM and a free port in PORT.
import exec
import io
import net
import settings
import tasks

const rules = """
  \{"university": "Full", "exam_groups": [["WAEC"]], "subjects": ["A"], "courses": [
    \{"code": "OPEN", "name": "Open", "routes": [\{"max_sittings": 1, "compulsory": \{"A": "C6"\}\}]\},
    \{"code": "NEW", "name": "New", "routes": [\{"max_sittings": 1, "compulsory": \{"A": "C6"\}\}]\},
    \{"code": "SHUT", "name": "Shut", "places": 0,
      "routes": [\{"max_sittings": 1, "compulsory": \{"A": "C6"\}\}]\}
  ]\}
  """

fn main() {
  port = settings.port("PORT") else panic("PORT isn't set")
  io.save("rules.json", rules)
  first = start_server(port)

  // Two hundred clerks send 200 more admissions than there's room for.
  replies = tasks
    .map_index(200, clerk => {
      talk(port, List.filled_by(501, i => admission("P{clerk}N{i}", "OPEN")).join(""))
    })
    .join("")

  expect_count(replies, "\nOK ADMITTED ", 100_000)
  expect_count(replies, "\nERR REGISTER-FULL ", 200)
  _ = exec.stop(first, :kill, 10s)

  second = start_server(port)
  listing = talk(port, "REGISTER OPEN\n")
  expect_count(listing, "\nADMITTED ", 100_000)
  expect_count(listing, "\nOK REGISTER OPEN 100000\r\n", 1)
  expect_count(talk(port, admission("ADA", "SHUT")), "\nERR FULL SHUT ", 1)
  expect_count(talk(port, admission("ADA", "OPEN")), "\nERR REGISTER-FULL ", 1)
  expect_count(talk(port, "WITHDRAW P0N0 OPEN\n"), "\nOK WITHDRAWN ", 1)
  expect_count(talk(port, admission("ADA", "OPEN")), "\nOK ADMITTED ADA OPEN\r\n", 1)

  // The register is full again, which doesn't stop a move.
  expect_count(talk(port, "MOVE ADA OPEN SHUT\n"), "\nERR FULL SHUT ", 1)
  expect_count(talk(port, "MOVE ADA OPEN NEW\n"), "\nOK MOVED ADA OPEN NEW\r\n", 1)
  _ = exec.stop(second, :kill, 10s)

  third = start_server(port)
  expect_count(talk(port, "REGISTER NEW\n"), "\nADMITTED ADA\r\nOK REGISTER NEW 1\r\n", 1)
  expect_count(talk(port, "REGISTER OPEN\n"), "\nOK REGISTER OPEN 99999\r\n", 1)
  if exec.stop(third, :term, 30s) is not :exited(0) { panic("the server didn't stop cleanly") }
}

fn admission(applicant: Str, course: Str) -> Text {
  "APPLICANT {applicant}\nSITTING WAEC 2024 {applicant}\nGRADE A C6\nREADBACK\nCONFIRM\nADMIT {course}\n"
}

fn start_server(port: net.Port) -> exec.Child {
  program = Env.get("PROGRAM") else panic("PROGRAM isn't set")
  arguments = ["--listen", "127.0.0.1:{port}", "--rules", "rules.json", "--data", "register"]
  command = exec.any_program(program, arguments)
  :started(server) = exec.start(command, exec.Start { output: :pipe, error: :inherit })
    else panic("the server didn't start")
  if Exec.stream(server, :output)?.next() is none { panic("the server didn't start") }
  server
}

// Sends the lines on a new connection, and returns all the replies.
fn talk(port: net.Port, lines: Str) -> Text {
  clerk = net.connect("127.0.0.1", port)
  clerk.add("{lines}QUIT\n")
  var received = List<u8>()
  while clerk.next() is some(bytes) { received.extend(bytes) }
  received.utf8_lossy()
}

fn expect_count(replies: Str, text: Str, count: Int) {
  if replies.count(text) != count {
    panic("expected {count} of {text}, but got {replies.count(text)}")
  }
}
