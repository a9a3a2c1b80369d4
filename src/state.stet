// The stored data, and the rules that every change to it has to follow.
import server/saved_state
import server/store
import ./acceptance { Acceptance, Terms }
import ./access { Runner }
import ./number { Tolerance }
import ./quoting { quote }
import ./refusal { Refusal }
import ./review { Subject }
import ./run { Ending, Run }
import ./step { Step }
import ./summary { Label }

const max_studies = 100_000
const max_runs = 100  // For each runner, in each study.
const max_steps = 20_000
const max_run_size = 16 << 20
const max_acceptances = 1_000  // For each rerun, counting withdrawn ones.

// The name of a study or of a run.
pub type Name = Text where is_name(it)

fn is_name(text: Str) -> Bool {
  1 <= text.size <= 64
    and text.bytes.all(c => c.is_letter() or c.is_digit() or c is '-' | '_' | '.')
}

pub data Study { tolerance: Tolerance, author_run: Name? = none }

pub type RunKey = (Name, Name)  // The study's name, and the run's.

pub data RunHeader {
  sender: Text,
  step_count: Size = 0,
  size: Size = 0,           // The total size of its steps as they were sent, in bytes.
  is_ended: Bool = false,   // Whether the script said that it had finished, or the run was closed.
  closed_by: Text? = none,  // The editor who ended it, if its script didn't.
} where is_ended or closed_by is none

pub fn RunHeader.ending(self) -> Ending {
  if not @is_ended { return :open }
  if @closed_by is none { :finished } else { :closed }
}

data Output {}

pub type State {
  studies: store.Table<Name, Study> = store.Table(max_rows: max_studies),
  runs: store.Table<RunKey, RunHeader> = store.Table(),
  // A run's steps are numbered from 1.
  steps: store.Table<(Name, Name, Int), Step, store.OnDisk> = store.Table(),
  // The names of each run's results so far, which its later steps may read.
  outputs: store.Table<(Name, Name, Text), Output, store.OnDisk> = store.Table(),
  // A rerun's acceptances are numbered from 1.
  acceptances: store.Table<(Name, Name, Int), Acceptance> = store.Table(),
}

pub State is store.Tables

pub const database = saved_state.Database<State>.new()

pub State is saved_state.Stored {
  // This runs after every change, and nothing is saved if a rule is broken.
  fn rules(before: State, after: State, edit tx: saved_state.Tx) {
    steps_are_fixed = after.steps.all_old_rows(before.steps, _ => false)
    kept_steps = tx.keeps_rule("a step is never changed or removed", steps_are_fixed)
    proved require kept_steps

    ended_runs_are_fixed = after.runs.all_old_rows(before.runs, header => not header.is_ended)
    kept_ended_runs = tx.keeps_rule("a run never changes once it has ended", ended_runs_are_fixed)
    proved require kept_ended_runs

    runs_only_grow = after.runs.all_changes(before.runs, (_, was, now) => {
      earlier = was else return true
      now is some(later)
        and later.sender == earlier.sender
        and later.step_count >= earlier.step_count
    })

    kept_runs = tx.keeps_rule("a run keeps its sender and its steps", runs_only_grow)
    proved require kept_runs

    only_withdrawn = after.acceptances.all_changes(before.acceptances, (_, was, now) => {
      earlier = was else return true
      earlier.withdrawn_by is none
        and now is some(later)
        and later == Acceptance { ..earlier, withdrawn_by: later.withdrawn_by }
    })

    kept_acceptances =
      tx.keeps_rule("an acceptance changes only by being withdrawn", only_withdrawn)
    proved require kept_acceptances

    if not tx.skips_proof {
      proved require if before.is_valid() { after.is_valid() }
    }
  }
}

// Whether each run has just the steps that its header counts, so that a comparison misses none.
spec fn State.is_valid(self) -> Bool {
  every key: (Name, Name, Int) {
    (@steps.row(key) is not none) == (1 <= key.2 <= (@runs.row((key.0, key.1))?.step_count else 0))
  }
}

pub proof fn new_state_is_valid() { claim State {}.is_valid() }

// ## Studies

// Whether the study is now as given, and all else is as it was.
spec fn State.has_only_set(self, before: State, name: Name, study: Study) -> Bool {
  @studies.row(name) == study
    and @studies.differs_only_at(before.studies, name)
    and identical(self, State { ..before, studies: @studies })
}

pub fn State.add_study(edit self, name: Name, tolerance: Tolerance) {
  claim if succeeds {
    (old @studies).row(name) is none and @has_only_set(old self, name, Study { tolerance })
  }

  if @studies.has(name) { fail Refusal(:exists, "there is already a study {name}") }
  if @studies.size() >= max_studies { fail Refusal(:full, "there are {max_studies} studies") }
  @studies.insert(name, Study { tolerance })
}

pub fn State.study(self, name: Name) -> Study {
  @studies.get(name) else fail Refusal(:missing, "there is no study {name}")
}

pub fn State.set_tolerance(edit self, name: Name, tolerance: Tolerance) {
  claim if (old @studies).row(name) is some(was) {
    succeeds and @has_only_set(old self, name, Study { tolerance, author_run: was.author_run })
  } else {
    fails
  }

  @studies.put(name, Study { ..@study(name), tolerance })
}

pub fn State.set_author(edit self, key: RunKey) {
  claim if (old @studies).row(key.0) is some(was) and (old @runs).row(key) is not none {
    succeeds
      and @has_only_set(old self, key.0, Study { tolerance: was.tolerance, author_run: key.1 })
  } else {
    fails
  }

  (name, run) = key
  _ = @header(key)
  @studies.put(name, Study { ..@study(name), author_run: run })
}

pub fn State.author_run(self, name: Name) -> Name {
  @study(name).author_run else fail Refusal(:order, "mark the author's run with AUTHOR first")
}

pub fn State.all_studies(self) -> List<(Name, Study)> { @studies.all().to_list() }

// ## Runs

pub spec fn State.saved_header(self, key: RunKey) -> RunHeader? { @runs.row(key) }

pub spec fn State.saved_step(self, key: RunKey, number: Size) -> Step? {
  @steps.row((key.0, key.1, number))
}

pub spec fn State.has_ended(self, key: RunKey) -> Bool { @runs.row(key)?.is_ended == true }

pub spec fn State.is_closed(self, key: RunKey) -> Bool { @runs.row(key)?.closed_by is not none }

spec fn State.has_same_steps(self, other: State, key: RunKey) -> Bool {
  (study, run) = key
  (every n: Int {
    identical(@steps.row((study, run, n)), other.steps.row((study, run, n)))
  }) and every name: Text { @has_output(key, name) == other.has_output(key, name) }
}

spec fn State.has_output(self, key: RunKey, name: Text) -> Bool {
  @outputs.row((key.0, key.1, name)) is not none
}

// Whether the studies, the acceptances and every run but this one, are as they were.
pub spec fn State.differs_only_in(self, before: State, key: RunKey) -> Bool {
  identical(@studies, before.studies)
    and identical(@acceptances, before.acceptances)
    and every it: RunKey {
      it == key or (@runs.row(it) == before.runs.row(it) and @has_same_steps(before, it))
    }
}

// Whether two states differ only in their acceptances, and in the steps that other runners sent.
pub spec fn State.is_alike_for(self, runner: Runner, other: State) -> Bool {
  identical(@studies, other.studies) and identical(@runs, other.runs) and every key: RunKey {
    @runs.row(key)?.sender != runner.name or @has_same_steps(other, key)
  }
}

pub fn State.header(self, key: RunKey) -> RunHeader {
  @runs.get(key) else fail Refusal(:missing, "there is no run {key.1} of {key.0}")
}

pub fn State.runs_of(self, study: Name) -> List<(Name, RunHeader)> {
  @runs.all().under(study).to_list().map(((key, header)) => (key.1, header))
}

// Whether `run` has the ending and the count of steps that are saved under `key`.
pub spec fn State.has_header_of(self, key: RunKey, run: Run) -> Bool {
  @runs.row(key) is some(header)
    and (run.ending is :open) == not header.is_ended
    and (run.ending is :closed) == (header.closed_by is not none)
    and run.steps.size == header.step_count
}

pub spec fn State.has_step(self, key: RunKey, number: Int, step: Step) -> Bool {
  identical(@steps.row((key.0, key.1, number)), some(step))
}

// Returns the `count` steps that follow the first `skipped`. This reads from the disk.
pub fn State.steps_after(self, key: RunKey, skipped: Size, count: Size) -> List<Step> {
  claim result.size == count and every at, step in result { @has_step(key, skipped + at + 1, step) }

  var steps = List<Step>()
  for number in skipped + 1..skipped + count + 1 {
    steps.push(@steps.get((key.0, key.1, number)) else panic("a run has each step that it counts"))
  }

  steps
}

fn State.own_header(self, runner: Runner, key: RunKey) -> RunHeader {
  header = @header(key)
  if header.sender != runner.name { fail Refusal(:denied, "{key.1} is another runner's run") }
  header
}

fn RunHeader.refuse_if_closed(self) {
  if @ending() is :closed {
    fail Refusal(:conflict, "an editor closed the run at step {@step_count}")
  }
}

// Begins a run, or returns to it. Returns how many of its steps are saved.
pub fn State.open_run(edit self, runner: Runner, key: RunKey) -> Size {
  if @runs.has(key) { return @own_header(runner, key).step_count }

  (study, _) = key
  _ = @study(study)
  if @runs_of(study).count(((_, header)) => header.sender == runner.name) >= max_runs {
    fail Refusal(:full, "a runner may send {max_runs} runs of a study")
  }

  @runs.insert(key, RunHeader { sender: runner.name })
  0
}

// A step that's already saved may be sent again, so that a retry is safe.
pub fn State.add_step(
  edit self,
  runner: Runner,
  key: RunKey,
  number: Size,
  step: Step,
  size: Size,
) {
  // The sender's next step is accepted, if there's room and its inputs were made.
  claim if (old self).is_valid() and (old @runs).row(key) is some(header) {
    is_next = not header.is_ended and number == header.step_count + 1
    has_room = number <= max_steps and header.size + size <= max_run_size
    has_inputs = every input in step.inputs { (old self).has_output(key, input) }
    if header.sender == runner.name and is_next and has_room and has_inputs { succeeds }
  }

  // A new step counts against the run's quota, and adds just its own result to what can be read.
  claim if succeeds and (old self).saved_step(key, number) is none {
    (old @runs).row(key) is some(was)
      and @runs.row(key)?.size == was.size + size
      and (every input in step.inputs { (old self).has_output(key, input) })
      and every name: Text {
        @has_output(key, name) == (name == step.output or (old self).has_output(key, name))
      }
  }

  header = @own_header(runner, key)
  (study, run) = key
  if @steps.get((study, run, number)) is some(saved) {
    if saved != step {
      fail Refusal(:conflict, "step {number} was saved with other contents")
    }

    return
  }

  header.refuse_if_closed()
  if header.is_ended {
    fail Refusal(:conflict, "the run ended at step {header.step_count}")
  }

  if number != header.step_count + 1 {
    fail Refusal(:order, "the next step is {header.step_count + 1}")
  }

  if number > max_steps { fail Refusal(:full, "a run may have {max_steps} steps") }
  if size > max_run_size - header.size {
    fail Refusal(:full, "a run may have {max_run_size} bytes of steps")
  }

  if @first_missing(key, step.inputs) is some(input) {
    fail Refusal(:missing, "no earlier step made the input {quote(input)}")
  }

  @steps.insert((study, run, number), step)
  @outputs.put((study, run, step.output), Output {})
  @runs.put(key, RunHeader { ..header, step_count: number, size: header.size + size })
}

// Returns the first of the inputs that none of the run's steps made.
fn State.first_missing(self, key: RunKey, inputs: [Label]) -> Label? {
  claim result == inputs.first_where(input => not @has_output(key, input))

  for input in inputs {
    if not @outputs.has((key.0, key.1, input)) { return input }
  }

  none
}

// The script says how many steps it sent, so that a run which lost one can't pass for complete.
pub fn State.end_run(edit self, runner: Runner, key: RunKey, step_count: Size) {
  claim succeeds
    == ((old @runs).row(key) is some(header)
      and header.sender == runner.name
      and header.closed_by is none
      and 1 <= step_count == header.step_count)

  header = @own_header(runner, key)
  header.refuse_if_closed()
  if step_count != header.step_count {
    fail Refusal(:order, "{header.step_count} steps are saved, and not {step_count}")
  }

  // Every rerun would agree with it.
  if step_count == 0 { fail Refusal(:order, "a run needs a step before it can end") }
  if not header.is_ended { @runs.put(key, RunHeader { ..header, is_ended: true }) }
}

// Ends a run at the steps that are saved, unless it has already ended. Returns how many there are.
pub fn State.close_run(edit self, key: RunKey, editor: Text) -> Size {
  // The run has ended with the steps that it had, and one that had already ended is as it was.
  claim if (old @runs).row(key) is some(was) {
    closed = RunHeader { ..was, is_ended: true, closed_by: editor }
    succeeds
      and result == was.step_count
      and @runs.row(key) == if was.is_ended { was } else { closed }
  } else {
    fails and identical(self, old self)
  }

  // Closing changes no other run, and no step, study or acceptance.
  claim @runs.differs_only_at(old @runs, key) and identical(self, State { ..old self, runs: @runs })

  header = @header(key)
  if not header.is_ended {
    @runs.put(key, RunHeader { ..header, is_ended: true, closed_by: editor })
  }

  header.step_count
}

// ## Acceptances

pub fn State.terms(self, study: Name) -> Terms {
  claim if succeeds { @has_terms(study, result) }

  Terms { author_run: @author_run(study), tolerance: @study(study).tolerance }
}

// Returns each with its number, oldest first.
pub fn State.acceptances_of(self, key: RunKey) -> List<(Int, Acceptance)> {
  @acceptances.all().under(key).to_list().map(((at, acceptance)) => (at.2, acceptance))
}

// Whether this rerun has an acceptance of the subject that's in force under these terms.
spec fn State.covers(self, key: RunKey, terms: Terms, subject: Subject) -> Bool {
  any number: Int {
    @acceptances.row((key.0, key.1, number)) is some(it)
      and it.subject == subject
      and it.holds_under(terms)
  }
}

// Whether these are the author's run and the tolerance that the study has.
pub spec fn State.has_terms(self, name: Name, terms: Terms) -> Bool {
  @studies.row(name) == Study { tolerance: terms.tolerance, author_run: terms.author_run }
}

pub spec fn State.covers_just(self, key: RunKey, terms: Terms, covered: Set<Subject>) -> Bool {
  every subject: Subject { covered.has(subject) == @covers(key, terms, subject) }
}

// Whether one acceptance is now as given, and all else is as it was.
spec fn State.has_only_put(self, before: State, at: (Name, Name, Int), it: Acceptance) -> Bool {
  @acceptances.row(at) == it
    and @acceptances.differs_only_at(before.acceptances, at)
    and identical(self, State { ..before, acceptances: @acceptances })
}

// Returns what a rerun's acceptances cover under these terms.
pub fn State.covered(self, key: RunKey, terms: Terms) -> Set<Subject> {
  claim @covers_just(key, terms, result)

  rows = @acceptances.all().under(key).to_list()
  prove every row in rows {
    (row.0.0, row.0.1) == key and @acceptances.row(row.0) == row.1
  }

  prove every number: Int {
    if @acceptances.row((key.0, key.1, number)) is some(it) {
      rows.has(((key.0, key.1, number), it))
    }
  }

  var covered = Set<Subject>()
  for done, (_, it) in rows {
    invariant every subject in covered { @covers(key, terms, subject) }
    invariant every row in rows[..done] {
      covered.has(row.1.subject) or not row.1.holds_under(terms)
    }

    if it.is_in_force(terms) { covered.add(it.subject) }
  }

  covered
}

// Returns its number.
pub fn State.accept(edit self, key: RunKey, acceptance: Acceptance) -> Int {
  claim if succeeds {
    not (old self).covers(key, acceptance.terms, acceptance.subject)
      and (old @acceptances).row((key.0, key.1, result)) is none
      and @has_only_put(old self, (key.0, key.1, result), acceptance)
  }

  if @covered(key, acceptance.terms).has(acceptance.subject) {
    fail Refusal(:exists, "an acceptance already covers that")
  }

  count = @acceptances.count_under(key)
  if count >= max_acceptances {
    fail Refusal(:full, "a rerun may have {max_acceptances} acceptances")
  }

  @acceptances.insert((key.0, key.1, count + 1), acceptance)
  count + 1
}

pub fn State.withdraw(edit self, key: RunKey, number: Size, editor: Text) {
  claim if (old @acceptances).row((key.0, key.1, number)) is some(was) {
    withdrawn = Acceptance { ..was, withdrawn_by: was.withdrawn_by else editor }
    succeeds and @has_only_put(old self, (key.0, key.1, number), withdrawn)
  } else {
    fails
  }

  acceptance = @acceptances.get((key.0, key.1, number))
    else fail Refusal(:missing, "there is no acceptance {number} of {key.1} in {key.0}")
  if acceptance.withdrawn_by is none {
    @acceptances.put((key.0, key.1, number), Acceptance { ..acceptance, withdrawn_by: editor })
  }
}
