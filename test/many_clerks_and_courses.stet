// Tries the built server on real sockets, with many clerks and with a large university.
import net
import ./server { expect_count, read_to_end, sample_rules, talk }

// Each course asks for A1s in three subjects in a row, and for `credits` more in any subjects.
data University { courses: Int, subjects: Int, credits: Int }

const large: University = University { courses: 200, subjects: 80, credits: 6 }

// The rules file has no limit on its size, so these are outsized in each way that a search or a
// reply can grow.
const outsized: [University] = [
  University { courses: 400, subjects: 150, credits: 6 },
  University { courses: 20_000, subjects: 10, credits: 2 },
  University { courses: 30, subjects: 3000, credits: 6 },
  University { courses: 2, subjects: 5000, credits: 100 },
]

fn main() {
  with_server(sample_rules, () => many_clerks())
  with_server(large.rules(), () => largest_applicant())
  for university in outsized {
    with_server(university.rules(), () => every_question(university))
  }
}

fn many_clerks() {
  var clerks = List<net.Conn>()
  for _ in 0..100 { clerks.push(server.connect()) }
  for i, clerk in clerks {
    clerk.add("APPLICANT {i}\nSITTING WAEC 2024 W{i}\nGRADE ENGLISH C5 MATHS B3 CRS C6\n")
  }

  for i, clerk in clerks {
    clerk.add("SITTING NECO 2025 N{i}\nGRADE ECONOMICS C4 IGBO A1\n")
    clerk.add("READBACK\nCONFIRM\nCHECK ECONOMICS\nQUIT\n")
  }

  for i, clerk in clerks {
    replies = read_to_end(clerk)
    expect_count(replies, "USED ECONOMICS: ECONOMICS C4 FROM NECO 2025 N{i}\r\n", 1)
    expect_count(replies, "OK QUALIFIED {i} ECONOMICS\r\n", 1)
  }
}

// Ten sittings of every subject. The A1s that a course needs are spread over three of them, so
// every pair has to be tried in vain.
fn largest_applicant() {
  var script = "APPLICANT ADA\n"
  for sitting in 0..10 {
    script += "SITTING WAEC {2010 + sitting} 1\n"
    for subject in 0..large.subjects {
      script += "GRADE S{subject} {if subject % 10 == sitting { "A1" } else { "C4" }}\n"
    }
  }

  replies = talk("{script}READBACK\nCONFIRM\nCHECK C0\nNEAREST\nRESIT\n")
  expect_count(replies, "ERR ", 0)
  expect_count(replies, "OK NOT-QUALIFIED ADA C0 ", 1)
  expect_count(replies, " BY 1\r\n", large.courses - 1)
  expect_count(replies, "OK RESIT C0 ", 1)
}

// Whatever rules the server loaded, each question is answered in full, and the clerk still has the
// applicant's results afterward. An F9 fills nothing, so every requirement is missing.
fn every_question(university: University) {
  entry = "APPLICANT ADA\nSITTING WAEC 2024 1\nGRADE S0 F9\nREADBACK\nCONFIRM\n"
  replies = talk("{entry}HELP\nCOURSES\nRULES C0\nCHECK C0\nNEAREST\nRESIT\nREADBACK\n")
  requirements = 3 + university.credits
  expect_count(replies, "\nERR ", 0)
  expect_count(replies, "\nOK ", 13)
  expect_count(replies, "\nCOURSE ", university.courses)
  expect_count(replies, "\nNEEDS ", requirements)
  expect_count(replies, " BY {requirements}\r\n", university.courses - 1)

  // CHECK and RESIT each list what C0 lacks, and NEAREST lists what the other courses do.
  expect_count(replies, "\nMISSING ", (university.courses + 1) * requirements)
  expect_count(replies, "\nGRADE S0 F9\r\n", 2)
}

fn University.rules(self) -> Text {
  subjects = List.filled_by(@subjects, i => "\"S{i}\"")
  courses = List.filled_by(@courses, i => {
    compulsory = List.filled_by(3, j => subjects[(i + j) % @subjects] + `: "A1"`).join(", ")
    """
      \{"code": "C{i}", "name": "Course {i}", "routes": [\{
        "max_sittings": 2,
        "compulsory": \{{compulsory}\},
        "choices": [\{"name": "OTHER", "count": {@credits}, "grade": "C6"\}]
      \}]\}
      """
  })

  """
    \{"university": "Large", "exam_groups": [["WAEC"]],
      "subjects": [{subjects.join(", ")}], "courses": [{courses.join(", ")}]\}
    """
}

fn with_server<E>(rules: [u8], work: fn() fails E) {
  running = server.start(rules)
  work()
  running.stop()
}
