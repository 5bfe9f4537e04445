// Carries out a clerk's commands. Nothing here waits.
import ./protocol { Command }
import ./replies
import ./rules { Rules }

// Returns the reply.
pub fn run(rules: Rules, command: Command) -> Text {
  match command {
    :courses => replies.courses(rules)
    :quit => replies.ok("BYE")
  }
}
