// Handles one connection: it reads each line, and sends the reply.
import net
import tasks
import server/listener
import ./protocol
import ./replies
import ./rules { Rules }
import ./session { Session }

const max_line_size = 1024

pub const options: listener.Options = listener.Options {
  idle_timeout: 30m,  // A clerk may stop to talk to the applicant.
  shutdown_timeout: 4s,
  files_per_connection: 0,
  limits: tasks.Limits { cpu: :per_slice(10s), memory: 16 << 20 },
}

pub fn handle_connection(edit connection: listener.Connection, rules: Rules) {
  connection.send(replies.greeting(rules))
  var dialogue = Session()
  loop {
    connection.mark_idle()  // A shutdown doesn't wait for a connection that is between requests.
    line = connection.read_line(max_line_size) catch :too_long {
      connection.skip_line()
      connection.send(replies.refused(:line_too_long))
      continue
    }

    // A bad line leaves the connection open, or a typing slip would lose the clerk's work. That
    // gives another protocol's client nothing, since no command reaches beyond its own connection.
    command = protocol.parse(line) catch refusal {
      connection.send(replies.refused(refusal))
      continue
    }

    reply = dialogue.run(rules, command) catch refusal { replies.refused(refusal) }
    connection.send(reply)
    if command is :quit { return }
  }
}

// The listener calls this whenever a connection ends, unless handle_connection returned normally.
pub fn send_goodbye(socket: net.Conn, reason: listener.EndReason) {
  match reason {
    :full => _ = Net.write(socket, "ERR BUSY the server is full, so try again later\r\n")
    :idle => _ = Net.write(socket, "ERR IDLE the connection was silent for too long\r\n")
    :draining => _ = Net.write(socket, "ERR STOPPING the server is shutting down\r\n")
    :too_long | :stopped(_) | :closed | :aborted => {}
  }
}
