// Carries out the commands of the scripts that send runs.
import server/rules
import server/saved_state
import ./access { Runner }
import ./protocol { RunnerCommand }
import ./refusal { Refusal }
import ./state { database, RunKey, State }

// Returns the reply. `current` is the run that this connection is sending.
pub fn run(runner: Runner, edit current: RunKey?, command: RunnerCommand) -> Text {
  // A runner is told only what `apply` replied, and only once its change is on disk.
  claim never uses saved_state.Store except [saved_state.Database.change]
  claim if succeeds {
    any saved_state.Database<State>.change<Text>(_, _) returned reply { reply == result }
  }

  claim if succeeds {
    any apply(_, _, _, _) returned reply { reply == result }
  }

  claim before apply(_, who, key, what) {
    who.name == runner.name
      and identical(what, command)
      and if command is :open_run(opened) { key == opened } else { old current == key }
  }

  key = if command is :open_run(opened) { opened } else { required(current) }
  reply = database.change(rules.no_caller(), (state, _) => apply(edit state, runner, key, command))
  current = key
  reply
}

fn apply(edit state: State, runner: Runner, key: RunKey, command: RunnerCommand) -> Text {
  // A runner changes just one run, and never one that someone else began.
  claim state.differs_only_in(old state, key)
  claim if succeeds { state.saved_header(key)?.sender == runner.name }
  claim if (old state).saved_header(key) is some(header) and header.sender != runner.name {
    fails and identical(state, old state)
  }

  // What's confirmed is saved, and of a runner's commands only END ends a run.
  claim if succeeds and command is :add_step(number, step, _) {
    state.saved_step(key, number) == step
  }

  claim if succeeds and command is :end_run(step_count) {
    state.has_ended(key) and state.saved_header(key)?.step_count == step_count
  }

  claim command is :end_run(_) or state.has_ended(key) == (old state).has_ended(key)

  // A runner can't close a run, add to a closed one or be told that it has finished.
  claim state.is_closed(key) == (old state).is_closed(key)
  claim if (old state).is_closed(key) { identical(state, old state) }
  claim if (old state).is_closed(key) and command is :end_run(_) { fails }

  match command {
    :open_run(_) => "OK {state.open_run(runner, key)}"
    :add_step(number, step, size) => {
      state.add_step(runner, key, number, step, size)
      "OK {number}"
    }
    :end_run(step_count) => {
      state.end_run(runner, key, step_count)
      "OK"
    }
  }
}

fn required(current: RunKey?) -> RunKey { current else fail Refusal(:order, "send RUN first") }

// ## What a runner can't learn

// Whatever is in other runners' steps, a runner's command gets the same reply or the same refusal.
// Nothing calls this, but it's proved.
pub fn keeps_results_secret(
  edit one: State,
  edit other: State,
  runner: Runner,
  key: RunKey,
  command: RunnerCommand,
) -> ProofOnly<Bool> fails nothing {
  claim result

  spec are_alike = one.is_alike_for(runner, other)
  is_same = outcome(edit one, runner, key, command) == outcome(edit other, runner, key, command)
  proof_only(is_same or not are_alike)
}

type Outcome = replied(Text) | refused(Refusal)

fn outcome(edit state: State, runner: Runner, key: RunKey, command: RunnerCommand) -> Outcome {
  :replied(apply(edit state, runner, key, command) catch refusal { return :refused(refusal) })
}
