// Reads a whole run from the store, for a command that may take minutes.
import backoff
import server/saved_state
import server/store
import ./run { Run }
import ./state { database, RunKey, State }
import ./step { Step }

// While it compacts, the store gives a read only seconds. This many steps are 8 MiB at most.
const steps_per_read = 32

// Returns a run as it was in the snapshot. Its steps are read from later states, which have the
// same ones, since a step never changes. A run can be large, so it's shared from here on and not
// copied.
pub fn read_run(snapshot: State, key: RunKey) -> Frozen<Run> {
  claim if succeeds { is_run(snapshot, key, result) }

  header = snapshot.header(key)
  var steps = List<Step>()
  while steps.size < header.step_count {
    invariant steps.size <= header.step_count and are_saved(key, steps)

    count = min(header.step_count - steps.size, steps_per_read)

    // Even the latest state can be dropped before it's read, if the process is held up.
    more = backoff.retry(() => read_steps(key, steps.size, count))
    steps.append(more)
  }

  Frozen.of(Run(steps, header.ending()))
}

// Whether `run` has the ending and the count of steps that the snapshot has, and the saved steps.
pub spec fn is_run(snapshot: State, key: RunKey, run: Run) -> Bool {
  snapshot.has_header_of(key, run) and are_saved(key, run.steps)
}

// Whether the store has had each of these steps, in its place in the run.
spec fn are_saved(key: RunKey, steps: [Step]) -> Bool {
  every at, step in steps {
    any saved_state.Database<State>.state returned saved { saved.has_step(key, at + 1, step) }
  }
}

fn read_steps(key: RunKey, skipped: Size, count: Size) -> List<Step> {
  // The store soon stops reading the disk for a state that has been replaced. So each read takes
  // the latest, and not one that its caller may have held for minutes.
  claim before store.read_state<State>(state, _) {
    last saved_state.Database<State>.state returned latest and identical(state, latest)
  }

  store.read_state(database.state(), state => state.steps_after(key, skipped, count))
}
