// Handles one connection. A write gets its reply only once it's safely on disk.
import error
import net
import tasks
import server/listener
import server/saved_state
import ./access { Caller }
import ./editors
import ./protocol { Request }
import ./refusal { Refusal }
import ./runners
import ./state { RunKey }

const max_line_size = 256 << 10
const max_sign_in_size = 1 << 10
const sign_in_timeout = 30s

pub const options: listener.Options = listener.Options {
  idle_timeout: 24h,  // A script says nothing while it computes a step.
  request_read_timeout: 1m,
  shutdown_timeout: 4s,
  limits: tasks.Limits { cpu: :per_slice(2m) },  // Comparing the largest runs takes seconds.
  files_per_connection: 0,
  memory_per_connection: 4 * max_line_size,
}

pub fn handle_connection(edit connection: listener.Connection, tokens: access.Tokens) {
  // The store is reached only for someone who signed in on this connection, and in that role.
  claim never uses saved_state.Store except [editors.run, runners.run]
  claim before editors.run(editor, _) {
    any access.sign_in(_, _, _, _) returned caller {
      caller.role is :editor and caller.name == editor.name
    }
  }

  claim before runners.run(runner, _, _) {
    any access.sign_in(_, _, _, _) returned caller {
      caller.role is :runner and caller.name == runner.name
    }
  }

  caller = sign_in(edit connection, tokens) catch Refusal(refusal) {
    return refuse(edit connection, refusal)
  }

  connection.send("OK {caller.name}\n")
  var current: RunKey? = none
  loop {
    connection.mark_idle()  // A shutdown doesn't wait for a connection that is between requests.
    line = connection.read_line(max_line_size)
    if line.trim() == "QUIT" { return connection.send("OK\n") }
    reply = respond(caller, edit current, line) catch refusal {
      refuse(edit connection, refusal)
      if refusal.code.closes_connection { return }
      continue
    }

    connection.send("{reply}\n")
  }
}

fn sign_in(edit connection: listener.Connection, tokens: access.Tokens) -> Caller {
  connection.mark_idle()
  line = tasks.limit_waits(sign_in_timeout, () => connection.read_line(max_sign_in_size))
  (role, token) = protocol.parse_sign_in(line)
  access.sign_in(connection.socket, tokens, role, token)
}

fn respond(caller: Caller, edit current: RunKey?, line: [u8]) -> Text {
  // If a RUN is refused, even as malformed, the steps that follow mustn't go to the previous run.
  if line.words().first() is some(command) and command == "RUN" { current = none }

  run(caller, edit current, protocol.parse(line)) catch error.Error(failure) {
    Log.line("the store failed: {failure}")
    fail Refusal(:down, "the store failed, so connect again and retry")
  }
}

fn run(caller: Caller, edit current: RunKey?, request: Request) -> Text {
  match request {
    :editor(command) => editors.run(caller.as_editor(), command)
    :runner(command) => runners.run(caller.as_runner(), edit current, command)
  }
}

fn refuse(edit connection: listener.Connection, refusal: Refusal) {
  connection.send("ERR {refusal.code.name} {refusal.explanation}\n")
}

pub fn send_goodbye(socket: net.Conn, reason: listener.EndReason) {
  match reason {
    :full => _ = Net.write(socket, "ERR down the server is full, so connect again later\n")
    :too_long => _ = Net.write(socket, "ERR unknown the line is too long\n")
    :draining | :idle | :stopped(_) | :closed | :aborted => {}
  }
}
