// Carries out the commands of the scripts that send runs.
import server/rules
import ./access { Runner }
import ./protocol { RunnerCommand }
import ./refusal { Refusal }
import ./state { database, RunKey }

// Returns the reply. `current` is the run that this connection is sending.
pub fn run(runner: Runner, edit current: RunKey?, command: RunnerCommand) -> Text {
  match command {
    :open_run(key) => {
      step_count = database.change(rules.no_caller(), (state, _) => state.open_run(runner, key))
      current = key
      "OK {step_count}"
    }
    :add_step(number, step, size) => {
      key = required(current)
      database.change(rules.no_caller(), (state, _) => {
        state.add_step(runner, key, number, step, size)
      })

      "OK {number}"
    }
    :end_run(step_count) => {
      key = required(current)
      database.change(rules.no_caller(), (state, _) => state.end_run(runner, key, step_count))
      "OK"
    }
  }
}

fn required(current: RunKey?) -> RunKey { current else fail Refusal(:order, "send RUN first") }
