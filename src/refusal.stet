import ./names { Code }
import ./results { Sitting }

// Why a command was refused.
pub type Refusal =
  | unknown_command
  | line_too_long
  | usage(Text)
  | bad_word
  | bad_year
  | bad_grade
  | unknown_exam(Code)
  | unknown_subject(Code)
  | unknown_course
  | no_applicant
  | no_sitting
  | too_many_sittings(limit: Int)
  | duplicate(subject: Code)
  | not_entered(subject: Code)
  | no_grades
  | not_read_back
  | not_confirmed
  | no_advice
  | no_register
  | not_saved
  | already_admitted(course: Code)
  | not_qualified(course: Code)
  | not_qualified_to_move(applicant: Code, course: Code)
  | sitting_taken(sitting: Sitting, holder: Code)
  | course_full(Code)
  | register_full(limit: Int)
  | not_admitted(applicant: Code)

// A word for programs, and then an explanation for the clerk.
pub fn Refusal.message(self) -> Text {
  match self {
    :unknown_command => "UNKNOWN-COMMAND send HELP for a list"
    :line_too_long => "TOO-LONG that line was too long, so any open sitting is now closed"
    :usage(usage) => "USAGE {usage}"
    :bad_word => "BAD-WORD a name or a number is up to 32 letters, digits, hyphens or slashes"
    :bad_year => "BAD-YEAR a year has four digits"
    :bad_grade => "BAD-GRADE a grade is one of A1 B2 B3 C4 C5 C6 D7 E8 F9"
    :unknown_exam(exam) => "UNKNOWN-EXAM {exam} isn't among those that HELP lists"
    :unknown_subject(subject) => "UNKNOWN-SUBJECT {subject} isn't among those that HELP lists"
    :unknown_course => "UNKNOWN-COURSE send COURSES for a list"
    :no_applicant => "NO-APPLICANT send APPLICANT first"
    :no_sitting => "NO-SITTING send SITTING first"
    :too_many_sittings(limit) => "TOO-MANY-SITTINGS an applicant may have at most {limit}"
    :duplicate(subject) => "DUPLICATE {subject} can't have two grades in one sitting"
    :not_entered(subject) => "NOT-ENTERED {subject} has no grade in this sitting"
    :no_grades => "NO-GRADES there's nothing to read back"
    :not_read_back => "NOT-READ-BACK send READBACK first"
    :not_confirmed => "NOT-CONFIRMED the grades have to be read back and confirmed first"
    :no_advice => "NO-ADVICE advice mode opens when a CHECK fails"
    :no_register => "NO-REGISTER the server was started without --data"
    :not_saved => "NOT-SAVED that may not have been saved, so look with RECORD"
    :already_admitted(course) => "ALREADY-ADMITTED {course} is this applicant's course"
    :not_qualified(course) => "NOT-QUALIFIED {course} send CHECK to see what's missing"
    :not_qualified_to_move(applicant, course) => "NOT-QUALIFIED {course} to see what's missing, "
      + "send RECALL {applicant}, READBACK, CONFIRM and CHECK {course}"
    :sitting_taken(sitting, holder) =>
      "SITTING-TAKEN {sitting} BY {holder} who was admitted with it"
    :course_full(course) => "FULL {course} has no place left"
    :register_full(limit) => "REGISTER-FULL the register holds at most {limit} admissions"
    :not_admitted(applicant) => "NOT-ADMITTED {applicant} has no such admission"
  }
}
