// Carries out a clerk's commands. Nothing here waits.
import ./protocol { Command }
import ./replies
import ./rules { Rules }

// Returns the reply.
pub fn run(rules: Rules, command: Command) -> Text {
  match command {
    :courses => replies.courses(rules)
    :rules(code) => replies.course_rules(rules.course(code))
    :quit => replies.ok("BYE")
  }
}
