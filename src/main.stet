// credit-check --listen HOST:PORT --rules FILE
//
// Checks an applicant's examination results against a university's courses. README.md has the
// dialogue, and the format of the rules.
import cli
import io
import net
import tasks
import server/config
import server/listener
import ./rules_file
import ./talk

data Options is cli.Cli {
  listen: net.Address,  // where clerks connect
  rules: cli.File,      // the university's rules, as JSON
}

// The exit code is 2 for a bad option or bad rules, and 1 for any other failure.
fn main() {
  Options { listen: address, rules: file } = cli.read<Options>("credit-check")
  rules = rules_file.parse(io.read(file.path())) catch e {
    fail config.exit_error(2, "can't use the rules in {file}: {e}")
  }

  has_listened = listener.serve(
    address.host,
    address.port,
    talk.options,
    port => Console.line("listening on {address.line_with_port(port)}"),
    connection => talk.handle_connection(edit connection, rules),
    talk.send_goodbye,
  )
  if not has_listened { tasks.quit(1) }
}
