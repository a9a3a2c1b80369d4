// Why a request was refused. The client gets "ERR", the code's name and the explanation.
pub type Code =
  | unknown  // The line isn't a command.
  | bad      // An argument is missing, malformed or out of range.
  | exists   // The name is taken.
  | full     // A quota is used up.

pub data Refusal { code: Code, explanation: Text }

pub fn Refusal.new(code: Code, explanation: Str) -> Refusal { Refusal { code, explanation } }
