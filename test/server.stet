// How the scripts here start, stop and talk to the built server. Each script runs in an empty
// folder, with the program's path in PROGRAM and a free port in PORT.
import exec
import io
import net
import settings

pub const sample_rules: [u8] = embed "../rules.json"

pub fn port() -> net.Port { settings.port("PORT") else panic("PORT isn't set") }

// ## Starting and stopping

pub type Server { process: exec.Child }

pub fn start(rules: [u8], options: [Text] = []) -> Server {
  program = Env.get("PROGRAM") else panic("PROGRAM isn't set")
  io.save("rules.json", rules)
  usual: List<Text> = ["--listen", "127.0.0.1:{port()}", "--rules", "rules.json"]
  start_by(exec.any_program(program, usual + options))
}

// Returns once the server has said that it's listening.
pub fn start_by(command: exec.Command) -> Server {
  :started(process) = exec.start(command, exec.Start { output: :pipe, error: :inherit })
    else panic("the server didn't start")
  if Exec.stream(process, :output)?.next() is none { panic("the server didn't start") }
  Server { process }
}

pub fn Server.stop(take self, limit: Duration = 10s) {
  if exec.stop(take @process, :term, limit) is not :exited(0) {
    panic("the server didn't stop cleanly")
  }
}

pub fn Server.kill(take self) { _ = exec.stop(take @process, :kill, 10s) }

// ## Talking

pub fn connect() -> net.Conn { net.connect("127.0.0.1", port()) }

pub fn read_to_end(clerk: net.Conn) -> Text {
  var received = List<u8>()
  while clerk.next() is some(bytes) { received.extend(bytes) }
  received.utf8_lossy()
}

// Sends the lines and a QUIT on a new connection, and returns all the replies.
pub fn talk(lines: Str) -> Text {
  clerk = connect()
  clerk.add("{lines}QUIT\n")
  read_to_end(clerk)
}

pub fn expect_count(replies: Str, text: Str, count: Int) {
  if replies.count(text) != count {
    panic("expected {count} of {text}, but got {replies.count(text)}")
  }
}
