import ./names { Code }

// Why a command was refused. A refused command changes nothing.
pub type Refusal =
  | unknown_command
  | line_too_long
  | unknown_course
  | no_sitting
  | too_many_sittings(limit: Int)
  | duplicate(subject: Code)
  | not_entered(subject: Code)
  | no_grades
  | not_read_back
  | not_confirmed

// A word for programs, and then an explanation for the clerk.
pub fn Refusal.message(self) -> Text {
  match self {
    :unknown_command => "UNKNOWN-COMMAND that isn't a command"
    :line_too_long => "TOO-LONG that line was too long, and was ignored"
    :unknown_course => "UNKNOWN-COURSE send COURSES for a list"
    :no_sitting => "NO-SITTING send SITTING first"
    :too_many_sittings(limit) => "TOO-MANY-SITTINGS an applicant may have at most {limit}"
    :duplicate(subject) => "DUPLICATE {subject} can't have two grades in one sitting"
    :not_entered(subject) => "NOT-ENTERED {subject} has no grade in this sitting"
    :no_grades => "NO-GRADES there's nothing to read back"
    :not_read_back => "NOT-READ-BACK send READBACK first"
    :not_confirmed => "NOT-CONFIRMED the grades have to be read back and confirmed first"
  }
}
