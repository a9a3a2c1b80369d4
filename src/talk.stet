// Handles one connection. A write gets its reply only once it's safely on disk.
import error
import net
import server/listener
import ./editors
import ./protocol
import ./refusal { Refusal }

const max_line_size = 256 << 10

pub const options: listener.Options = listener.Options {
  idle_timeout: 24h,  // A script says nothing while it computes a step.
  request_read_timeout: 1m,
  shutdown_timeout: 4s,
  files_per_connection: 0,
  memory_per_connection: 4 * max_line_size,
}

pub fn handle_connection(edit connection: listener.Connection) {
  loop {
    connection.mark_idle()  // A shutdown doesn't wait for a connection that is between requests.
    line = connection.read_line(max_line_size)
    reply = {
      match protocol.parse(line) {
        :editor(command) => editors.run(command)
        :quit => return connection.send("OK\n")
      }
    } catch e {
      match e {
        // The client may be speaking another protocol, so its later lines mustn't run as commands.
        Refusal(refusal) if refusal.code is :unknown =>
          return connection.send("{protocol.refusal_line(refusal)}\n")
        Refusal(refusal) => protocol.refusal_line(refusal)
        error.Error(failure) => {
          Log.line("the store failed: {failure}")
          return connection.send("ERR down the store failed, so connect again and retry\n")
        }
        listener.EndReason(reason) => fail reason
      }
    }

    connection.send("{reply}\n")
  }
}

pub fn send_goodbye(socket: net.Conn, reason: listener.EndReason) {
  match reason {
    :full => _ = Net.write(socket, "ERR down the server is full, so connect again later\n")
    :too_long => _ = Net.write(socket, "ERR long the line is too long\n")
    :draining | :idle | :stopped(_) | :closed | :aborted => {}
  }
}
