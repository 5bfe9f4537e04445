// Parses a clerk's line. Case doesn't matter, and nor does extra space.
import ./refusal { Refusal }

pub type Command = courses | rules(course: Text) | quit

pub fn parse(line: [u8]) -> Command fails Refusal {
  text = line.utf8_lossy().upper_ascii()
  match text.words().list() {
    ["COURSES"] => :courses
    ["RULES", course] => :rules(course)
    ["QUIT"] => :quit
    else => fail Refusal.unknown_command
  }
}
