// Why a command was refused. A refused command changes nothing.
pub type Refusal = unknown_command | line_too_long | unknown_course

// A word for programs, and then an explanation for the clerk.
pub fn Refusal.message(self) -> Text {
  match self {
    :unknown_command => "UNKNOWN-COMMAND that isn't a command"
    :line_too_long => "TOO-LONG that line was too long, and was ignored"
    :unknown_course => "UNKNOWN-COURSE send COURSES for a list"
  }
}
