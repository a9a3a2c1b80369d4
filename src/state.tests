// These tests break each rule in `State.rules` on purpose, which the commands never do.

const key: RunKey = ("wages", "linux")
const open_key: RunKey = ("wages", "windows")

fn load(rows: Int) -> Step { step.parse("\{\"name\":\"load\",\"rows\":{rows}}") }

// Returns whether the rules allow this edit to a run that has ended, or to one that's still open.
fn is_allowed(make_edit: fn(edit State) fails Refusal) -> Bool {
  var before = State {}
  before.runs.put(key, RunHeader { sender: "ann", step_count: 1, is_ended: true })
  before.runs.put(open_key, RunHeader { sender: "ann", step_count: 2 })
  before.steps.put(("wages", "linux", 1), load(100))

  var after = copy before, tx = saved_state.fake_tx("", Moment.epoch())
  make_edit(edit after)
  saved_state.run_rules(before, after, edit tx)
  tx.broken_rule is none
}

test "a step can't be changed or removed" {
  expect is_allowed(state => state.steps.put(("wages", "mac", 1), load(99)))
  expect not is_allowed(state => state.steps.put(("wages", "linux", 1), load(99)))
  expect not is_allowed(state => state.steps.remove(("wages", "linux", 1)))
}

test "a run that has ended can't be reopened" {
  expect not is_allowed(state => state.runs.put(key, RunHeader { sender: "ann", step_count: 1 }))
}

test "an open run can grow, but can't shrink, change hands or be removed" {
  expect is_allowed(state => state.runs.put(open_key, RunHeader { sender: "ann", step_count: 3 }))
  header =
    each(RunHeader { sender: "ann", step_count: 1 }, RunHeader { sender: "bo", step_count: 2 })
  expect not is_allowed(state => state.runs.put(open_key, header))
  expect not is_allowed(state => state.runs.remove(open_key))
}
