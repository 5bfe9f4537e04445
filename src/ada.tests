// An applicant whom many tests share, and the replies that she gets. Her Physics is from a second
// sitting, so she qualifies for Microbiology and Agriculture, but not for Medicine.
import ./office { Clerk }

// Her first sitting is left open, with four credits and no Physics.
pub fn begin(clerk: Clerk) {
  clerk.accepts(["APPLICANT ADA", "SITTING WAEC 2024 111"])
  clerk.accepts(["GRADE ENGLISH C5 MATHS B3 CHEMISTRY C4 BIOLOGY B2"])
}

// Her second sitting is left open, and nothing is confirmed.
pub fn enter(clerk: Clerk) {
  begin(clerk)
  clerk.accepts(["GRADE CIVIC D7", "SITTING NECO 2025 222", "GRADE PHYSICS C6"])
}

// A clerk of her own admits her to Microbiology.
pub fn admit() {
  clerk = Clerk("ada's")
  enter(clerk)
  clerk.confirm()
  expect clerk.ask("ADMIT MICROBIOLOGY") == used_for_microbiology + ["OK ADMITTED ADA MICROBIOLOGY"]
}

const first_lines: List<Text> = [
  "SITTING WAEC 2024 111",
  "GRADE ENGLISH C5",
  "GRADE MATHS B3",
  "GRADE CHEMISTRY C4",
  "GRADE BIOLOGY B2",
]

const last_line = "OK READBACK ADA send CONFIRM if this is right"

pub const read_back_as_begun: List<Text> = first_lines + [last_line]

pub const read_back: List<Text> =
  first_lines + ["GRADE CIVIC D7", "SITTING NECO 2025 222", "GRADE PHYSICS C6", last_line]

pub const used_for_microbiology: List<Text> = [
  "USED ENGLISH: ENGLISH C5 FROM WAEC 2024 111",
  "USED MATHS: MATHS B3 FROM WAEC 2024 111",
  "USED PHYSICS: PHYSICS C6 FROM NECO 2025 222",
  "USED CHEMISTRY: CHEMISTRY C4 FROM WAEC 2024 111",
  "USED BIOLOGY: BIOLOGY B2 FROM WAEC 2024 111",
]

pub const used_for_agriculture: List<Text> = [
  "USED ENGLISH: ENGLISH C5 FROM WAEC 2024 111",
  "USED MATHS: MATHS B3 FROM WAEC 2024 111",
  "USED CHEMISTRY: CHEMISTRY C4 FROM WAEC 2024 111",
  "USED LIFE-SCIENCE: BIOLOGY B2 FROM WAEC 2024 111",
  "USED RELATED: PHYSICS C6 FROM NECO 2025 222",
]

pub const microbiology_record: List<Text> = used_for_microbiology + ["OK RECORD ADA MICROBIOLOGY"]
pub const agriculture_record: List<Text> = used_for_agriculture + ["OK RECORD ADA AGRICULTURE"]
