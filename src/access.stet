// Who a connection belongs to. Editors set up studies and read reports, and runners send runs.
import net
import server/auth_throttle
import server/config
import ./refusal { Refusal }

pub type Tokens { editors: config.Tokens, runners: config.Tokens }

pub fn tokens_from_env() -> Tokens {
  editors = config.tokens_from_env("EDITOR_TOKENS")
  runners = config.tokens_from_env("RUNNER_TOKENS")
  if editors.overlaps(runners) {
    fail config.exit_error(2, "EDITOR_TOKENS and RUNNER_TOKENS have a token in common")
  }

  Tokens { editors, runners }
}

pub type Role = editor | runner

// Only `sign_in` makes one.
pub type Caller { pub readonly role: Role, pub readonly name: Text }

pub fn sign_in(socket: net.Conn, tokens: Tokens, role: Role, token: Str) -> Caller {
  // The token was found in the list for that role, under the caller's name.
  claim if succeeds {
    result.role == role and any auth_throttle.verify_token_text(_, checked, list) returned outcome {
      checked == token
        and identical(list, if role is :editor { tokens.editors } else { tokens.runners })
        and outcome == :valid(result.name)
    }
  }

  accepted = match role {
    :editor => tokens.editors
    :runner => tokens.runners
  }

  match auth_throttle.verify_token_text(socket, token, accepted) {
    :valid(name) => Caller { role, name }
    :invalid => fail Refusal(:denied, "that isn't the token of any {role.name}")
    :try_later => fail Refusal(:denied, "there were too many wrong tokens, so try again later")
  }
}

pub check Editor { pub name: Text }

pub fn Caller.as_editor(self) -> Editor {
  claim succeeds == (@role is :editor)
  claim if succeeds { result.name == @name }

  if @role is not :editor { fail Refusal(:denied, "only an editor may do that") }
  Editor { name: @name }
}

pub check Runner { pub name: Text }

pub fn Caller.as_runner(self) -> Runner {
  claim succeeds == (@role is :runner)
  claim if succeeds { result.name == @name }

  if @role is not :runner { fail Refusal(:denied, "only a runner may do that") }
  Runner { name: @name }
}
