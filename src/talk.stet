// Handles one connection: it reads each line, and sends the reply.
import cores
import net
import server/listener
import ./answers { has_answered, is_at_named_applicant, is_at_named_sitting }
import ./protocol { Line }
import ./refusal { Refusal }
import ./register_commands
import ./register_store { RegisterStore }
import ./replies
import ./rules { Rules }
import ./session { Session }

const max_line_size = 1024

// A connection has no cap on its memory. What a clerk can enter is limited, so what a search needs
// depends on the size of the university's rules, and a cap would end an honest clerk's connection.
pub const options: listener.Options = listener.Options {
  idle_timeout: 30m,  // A clerk may stop to talk to the applicant.
  shutdown_timeout: 4s,
  files_per_connection: 0,
  memory_per_connection: 256 << 10,
}

pub fn handle_connection(edit connection: listener.Connection, rules: Rules) {
  // Each answer is to the latest line, under the server's rules.
  claim before answer(_, given, asked) {
    given == rules
      and if last listener.Connection.read_line returned typed {
        asked.is_reading_of(typed)
      } else {
        asked is :invalid(:unknown, :line_too_long)
      }
  }

  // Each line finds the session exactly as the last line's answer left it.
  claim before answer(found, _, _) {
    if answer called {
      last answer(left) returned _ and identical(found, left)
    } else {
      identical(found, Session())
    }
  }

  // Each line is answered once, and its answer is sent before the next line is read.
  claim before answer(_, _, _) {
    answer.calls.size + 1 == listener.Connection.read_line.calls.size
  }

  claim before listener.Connection.read_line(_, _) {
    answer.calls.size == listener.Connection.read_line.calls.size
  }

  claim before listener.Connection.read_line(_, _) {
    if last answer returned reply {
      any listener.Connection.send(_, sent) returned _ { sent == reply }
    }
  }

  connection.send(replies.greeting(rules))
  var dialogue = Session()
  loop {
    connection.mark_idle()  // A shutdown doesn't wait for a connection that is between requests.
    line = protocol.interpret(connection.read_line(max_line_size)) catch :too_long {
      connection.skip_line()
      protocol.too_long
    }

    // A bad line leaves the connection open, or a typing slip would lose the clerk's work. The
    // listener closes one that begins as HTTP, so a web page can't have a browser send commands.
    connection.send(answer(edit dialogue, rules, line))

    // `send` holds a reply back if more lines have already arrived. The OK for a saved change
    // mustn't wait for those, or a kill could leave the clerk not knowing that it was saved.
    if line is :command(:request(request)) and request.changes_register() { connection.flush() }
    if line is :command(:quit) { return }
  }
}

// A search of every course can take seconds, so it runs on another thread, and other clerks carry
// on.
fn answer(edit dialogue: Session, rules: Rules, line: Line) -> Text {
  claim if succeeds {
    has_answered(result, line, old dialogue.current, dialogue.current, rules)
  }

  claim if succeeds {
    is_at_named_applicant(result, line, old dialogue.current, dialogue.current)
  }

  claim if succeeds {
    is_at_named_sitting(result, line, old dialogue.current, dialogue.current)
  }

  // This line's request is run on the saved register, and its reply is the answer.
  claim before register_commands.run(_, given, register, asked) {
    given == rules
      and line == :command(:request(asked))
      and last RegisterStore.saved returned latest
      and latest is some(saved)
      and identical(saved.value, register)
  }

  claim if succeeds and line is :command(:request(_)) {
    register_commands.run returned result or "ERR ".bytes.is_prefix_of(result)
  }

  if line is :command(:request(request)) and RegisterStore.saved() is some(register) {
    return register_commands.run(
      edit dialogue,
      rules,
      register.value,
      request,
    ) catch Refusal(reason) {
      dialogue.refuse(line, reason)
    }
  }

  if line is not :command(:check(_) | :nearest | :resit) { return dialogue.reply_to(rules, line) }

  // Only a shutdown cancels this.
  (updated, reply) = cores.compute(() => {
    var draft = copy dialogue
    text = draft.reply_to(rules, line)
    (draft, text)
  }) else fail listener.EndReason.draining

  dialogue = updated
  reply
}

// The listener calls this whenever a connection ends, unless handle_connection returned normally.
pub fn send_goodbye(socket: net.Conn, reason: listener.EndReason) {
  match reason {
    :full => _ = Net.write(socket, "ERR BUSY the server is full, so try again later\r\n")
    :idle => _ = Net.write(socket, "ERR IDLE the connection was silent for too long\r\n")
    :draining => _ = Net.write(socket, "ERR STOPPING the server is shutting down\r\n")
    :too_long | :stopped(_) | :closed | :aborted => {}
  }
}
