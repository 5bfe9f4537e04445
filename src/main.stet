// credit-check --listen HOST:PORT --rules FILE [--data FOLDER]
//
// Checks an applicant's examination results against a university's courses, and keeps a register of
// admissions. README.md has the dialogue, and the format of the rules.
import cli
import io
import net
import tasks
import server/config
import server/listener
import server/saved_state
import ./register_store { RegisterStore, database }
import ./rules { Rules }
import ./rules_file
import ./talk

data Options is cli.Cli {
  listen: net.Address,  // where clerks connect
  rules: cli.File,      // the university's rules, as JSON
  data: cli.File?,      // the folder that the register of admissions is kept in
}

// The exit code is 2 for a bad option or bad rules, and 3 if another server is using the folder.
pub fn main() {
  Options { listen: address, rules: file, data: folder } = cli.read<Options>("credit-check")
  rules = rules_file.parse(io.read(file.path())) catch e {
    fail config.exit_error(2, "can't use the rules in {file}: {e}")
  }

  has_listened = match folder {
    some(named) => {
      opened = database.open_in(named.path()) catch e {
        fail config.exit_error(e.exit_code(), "can't keep the register in {named}: {e}")
      }

      with saved_state.Store = take opened, RegisterStore = register_store.InFolder {} {
        database.upkeep().run(() => serve(address, rules))
      }
    }
    none => with RegisterStore = register_store.NoFolder {} { serve(address, rules) }
  }

  if not has_listened { tasks.quit(1) }
}

fn serve(address: net.Address, rules: Rules) -> Bool {
  listener.serve(
    address.host,
    address.port,
    talk.options,
    port => Console.line("listening on {address.line_with_port(port)}"),
    connection => talk.handle_connection(edit connection, rules),
    talk.send_goodbye,
  )
}
