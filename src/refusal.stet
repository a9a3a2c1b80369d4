// Why a request was refused. The client gets "ERR", the code's name and the explanation.

// After a line that isn't a command, the client may be speaking another protocol, so its later
// lines mustn't run as commands.
pub table Code | closes_connection: Bool {
  unknown      | true  // The line isn't a command.
  denied       | true  // The caller hasn't signed in, or may not do this.
  down         | true  // The server couldn't do it just now. A write may still have been saved.
  conflict     | true  // The run has other contents or has ended, so nothing more should be sent to it.
  bad          | false  // An argument is missing, malformed or out of range.
  missing      | false  // There is no such study, run, input, difference, changed figure or acceptance.
  exists       | false  // The name is taken, or an acceptance already covers that.
  order        | false  // The command is out of order.
  full         | false  // A quota is used up.
}

pub data Refusal { code: Code, explanation: Text }

pub fn Refusal.new(code: Code, explanation: Str) -> Refusal { Refusal { code, explanation } }
