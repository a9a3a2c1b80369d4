// The first tests break each rule in `State.rules` on purpose, which the commands never do.
import ./samples { accepted, drawn, figure }

const key: RunKey = ("wages", "linux")
const open_key: RunKey = ("wages", "windows")

fn load(rows: Int) -> Step { step.parse("\{\"name\":\"load\",\"rows\":{rows}}") }

fn withdrawn(editor: Str) -> Acceptance { Acceptance { ..accepted(drawn), withdrawn_by: editor } }

// Returns whether the rules allow this edit to a run that has ended, or to one that's still open.
fn is_allowed(make_edit: fn(edit State) fails Refusal) -> Bool {
  var before = State {}
  before.runs.put(key, RunHeader { sender: "ann", step_count: 1, is_ended: true })
  before.runs.put(open_key, RunHeader { sender: "ann", step_count: 2 })
  before.steps.put(("wages", "linux", 1), load(100))
  before.acceptances.put(("wages", "linux", 1), accepted(drawn))
  before.acceptances.put(("wages", "linux", 2), withdrawn("max"))

  var after = copy before, tx = saved_state.fake_tx("", Moment.epoch())
  make_edit(edit after)
  saved_state.run_rules(before, after, edit tx)
  tx.broken_rule is none
}

test "a step can't be changed or removed" {
  expect is_allowed(state => state.steps.put(("wages", "mac", 1), load(99)))
  expect not is_allowed(state => state.steps.put(("wages", "linux", 1), load(99)))
  expect not is_allowed(state => state.steps.remove(("wages", "linux", 1)))
}

test "a run that has ended can't be reopened" {
  expect not is_allowed(state => state.runs.put(key, RunHeader { sender: "ann", step_count: 1 }))
}

test "a run that has ended can't become a closed one" {
  closed = RunHeader { sender: "ann", step_count: 1, is_ended: true, closed_by: "eve" }
  expect not is_allowed(state => state.runs.put(key, closed))
}

test "an open run can grow, but can't shrink, change hands or be removed" {
  expect is_allowed(state => state.runs.put(open_key, RunHeader { sender: "ann", step_count: 3 }))
  header =
    each(RunHeader { sender: "ann", step_count: 1 }, RunHeader { sender: "bo", step_count: 2 })
  expect not is_allowed(state => state.runs.put(open_key, header))
  expect not is_allowed(state => state.runs.remove(open_key))
}

test "an acceptance can be withdrawn once, but not changed, restored or removed" {
  expect is_allowed(state => state.acceptances.put(("wages", "linux", 1), withdrawn("eve")))
  (number, changed) = each(
    (1, accepted(figure(1))),
    (1, Acceptance { ..withdrawn("eve"), reason: "Other" }),
    (2, withdrawn("eve")),
    (2, accepted(drawn)),
  )
  expect not is_allowed(state => state.acceptances.put(("wages", "linux", number), changed))
  expect not is_allowed(state => state.acceptances.remove(("wages", "linux", number)))
}

// ## Closing

test "a run is closed once, and only if it hasn't ended" {
  var state = State {}
  (finished, open) =
    (RunHeader { sender: "ann", step_count: 1, is_ended: true }, RunHeader { sender: "bo" })
  state.runs.put(key, finished)
  state.runs.put(open_key, open)
  expect state.close_run(key, "eve") == 1
  expect state.header(key) == finished and state.header(open_key) == open

  for editor in ["eve", "max"] { expect state.close_run(open_key, editor) == 0 }
  expect state.header(open_key) == RunHeader { ..open, is_ended: true, closed_by: "eve" }
  expect state.header(open_key).ending() is :closed
  expect state.close_run(("wages", "mac"), "eve") fails Refusal { code: :missing, .. }
}

// ## Acceptances

test "each rerun has its own acceptances, even if its name begins another's" {
  var state = State {}
  terms = accepted(drawn).terms
  expect state.accept(("s", "r"), accepted(drawn)) == 1
  other: RunKey = each(("s", "r2"), ("s2", "r"))
  expect state.covered(other, terms).is_empty() and state.acceptances_of(other).is_empty()
  expect state.withdraw(other, 1, "max") fails Refusal { code: :missing, .. }
  expect state.accept(other, accepted(figure(1))) == 1
  expect state.covered(("s", "r"), terms) == Set.of([drawn])
}

test "what's covered can't be accepted again, except under other terms or once it's withdrawn" {
  var state = State {}
  expect state.accept(key, accepted(drawn)) == 1
  respelled = Acceptance { ..accepted(drawn), terms: samples.terms("a", "1e-2", "0") }
  expect state.accept(key, respelled) fails Refusal { code: :exists, .. }
  expect state.accept(key, Acceptance { ..respelled, terms: samples.terms("a", "1", "0") }) == 2

  state.withdraw(key, 1, "max")
  state.withdraw(key, 1, "eve")
  expect state.accept(key, respelled) == 3
  expect state.acceptances_of(key)[0] == (1, withdrawn("max"))
}

test "a rerun may have 1,000 acceptances, counting withdrawn ones" {
  var state = State {}
  for number in 1..=1000 {
    expect state.accept(key, accepted(drawn)) == number
    if number < 1000 { state.withdraw(key, number, "eve") }
  }

  expect state.accept(key, accepted(drawn)) fails Refusal { code: :exists, .. }
  expect state.accept(key, accepted(figure(1))) fails Refusal { code: :full, .. }
  expect state.acceptances_of(key).map(it => it.0) == List.filled_by(1000, i => i + 1)
  expect state.accept(open_key, accepted(drawn)) == 1
}
