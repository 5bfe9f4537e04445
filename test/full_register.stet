// Fills the built server's register on a real disk, and then kills it.
import tasks
import ./server { Server, expect_count, talk }

const rules = """
  \{"university": "Full", "exam_groups": [["WAEC"]], "subjects": ["A"], "courses": [
    \{"code": "OPEN", "name": "Open", "routes": [\{"max_sittings": 1, "compulsory": \{"A": "C6"\}\}]\},
    \{"code": "NEW", "name": "New", "routes": [\{"max_sittings": 1, "compulsory": \{"A": "C6"\}\}]\},
    \{"code": "SHUT", "name": "Shut", "places": 0,
      "routes": [\{"max_sittings": 1, "compulsory": \{"A": "C6"\}\}]\}
  ]\}
  """

fn main() {
  first = start()

  // Two hundred clerks send 200 more admissions than there's room for.
  replies = tasks
    .map_index(200, clerk => {
      talk(List.filled_by(501, i => admission("P{clerk}N{i}", "OPEN")).join(""))
    })
    .join("")

  expect_count(replies, "\nOK ADMITTED ", 100_000)
  expect_count(replies, "\nERR REGISTER-FULL ", 200)
  first.kill()

  second = start()
  listing = talk("REGISTER OPEN\n")
  expect_count(listing, "\nADMITTED ", 100_000)
  expect_count(listing, "\nOK REGISTER OPEN 100000\r\n", 1)
  expect_count(talk(admission("ADA", "SHUT")), "\nERR FULL SHUT ", 1)
  expect_count(talk(admission("ADA", "OPEN")), "\nERR REGISTER-FULL ", 1)
  expect_count(talk("WITHDRAW P0N0 OPEN\n"), "\nOK WITHDRAWN ", 1)
  expect_count(talk(admission("ADA", "OPEN")), "\nOK ADMITTED ADA OPEN\r\n", 1)

  // The register is full again, which doesn't stop a move.
  expect_count(talk("MOVE ADA OPEN SHUT\n"), "\nERR FULL SHUT ", 1)
  expect_count(talk("MOVE ADA OPEN NEW\n"), "\nOK MOVED ADA OPEN NEW\r\n", 1)
  second.kill()

  third = start()
  expect_count(talk("REGISTER NEW\n"), "\nADMITTED ADA\r\nOK REGISTER NEW 1\r\n", 1)
  expect_count(talk("REGISTER OPEN\n"), "\nOK REGISTER OPEN 99999\r\n", 1)
  third.stop(30s)
}

fn admission(applicant: Str, course: Str) -> Text {
  "APPLICANT {applicant}\nSITTING WAEC 2024 {applicant}\nGRADE A C6\nREADBACK\nCONFIRM\nADMIT {course}\n"
}

fn start() -> Server { server.start(rules, ["--data", "register"]) }
