// Tries the built server on real sockets. It runs in an empty folder, with the program's path in
// PROGRAM and a free port in PORT.
import exec
import io
import net
import settings

const sample_rules: [u8] = embed "../rules.json"

fn main() {
  program = Env.get("PROGRAM") else panic("PROGRAM isn't set")
  port = settings.port("PORT") else panic("PORT isn't set")
  io.save("rules.json", sample_rules)
  command = exec.any_program(program, ["--listen", "127.0.0.1:{port}", "--rules", "rules.json"])
  :started(server) = exec.start(command, exec.Start { output: :pipe, error: :inherit })
    else panic("the server didn't start")
  if Exec.stream(server, :output)?.next() is none { panic("the server didn't start") }

  var clerks = List<net.Conn>()
  for _ in 0..100 { clerks.push(net.connect("127.0.0.1", port)) }
  for clerk in clerks { clerk.add("COURSES\nQUIT\n".bytes) }
  for clerk in clerks {
    if not read_to_end(clerk).ends_with("OK COURSES\r\nOK BYE\r\n") { panic("wrong reply") }
  }

  if exec.stop(server, :term, 10s) is not :exited(0) { panic("the server didn't stop cleanly") }
}

fn read_to_end(socket: net.Conn) -> Text {
  var received = List<u8>()
  while socket.next() is some(bytes) { received.extend(bytes) }
  received.utf8_lossy()
}
