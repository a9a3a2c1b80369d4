// Carries out the editors' commands.
import cores
import server/rules
import server/slots
import server/store
import ./access { Editor }
import ./comparison { Comparison }
import ./protocol { EditorCommand }
import ./quoting { quote }
import ./refusal { Refusal }
import ./report
import ./review { Review }
import ./state { database, Name, State, Study }

// Each comparison holds two whole runs in memory.
const max_comparisons_at_once = 2
const comparison_queue_timeout = 2m

// Returns the reply.
pub fn run(_editor: Editor, command: EditorCommand) -> Text {
  // A reply is about the run that was asked for.
  claim before with_comparison(_, study, run, _) {
    (command is :report(key, _) and key == (study, run))
      or (command is :list_runs(name) and name == study)
  }

  match command {
    :add_study(study, tolerance) => change(state => state.add_study(study, tolerance))
    :set_tolerance(study, tolerance) => change(state => state.set_tolerance(study, tolerance))
    :set_author(key) => change(state => state.set_author(key))
    :list_studies =>
      protocol.listing(database.state().all_studies().map(((name, it)) => study_line(name, it)))
    :list_runs(study) => protocol.listing(run_lines(database.state(), study))
    :report((study, run), first) =>
      protocol.listing(report_lines(database.state(), study, run, first))
  }
}

fn change(apply: pure fn(edit State) fails Refusal uses nothing) -> Text {
  database.change(rules.no_caller(), (state, _) => apply(edit state))
  "OK"
}

fn study_line(name: Name, study: Study) -> Text {
  "{name}: absolute {study.tolerance.absolute}, relative {study.tolerance.relative}"
}

fn run_lines(snapshot: Frozen<State>, study: Name) -> List<Text> {
  author_run = snapshot.study(study).author_run
  var lines = List<Text>()
  for (run, header) in snapshot.runs_of(study) {
    outcome = match author_run {
      none => "not compared, since no run is marked as the author's"
      some(name) if name == run => "the author's run"
      some(_) => with_comparison(snapshot, study, run, runs => report.headline(Review(runs, Set())))
    }

    steps = header.step_count.with_noun("step", "steps")
    progress = if header.is_ended { "ended" } else { "not ended" }
    lines.push("{run} (from {quote(header.sender)}, {steps}, {progress}): {outcome}")
  }

  lines
}

fn report_lines(snapshot: Frozen<State>, study: Name, run: Name, first: Size) -> List<Text> {
  author_run = snapshot.author_run(study)
  if run == author_run {
    fail Refusal(:bad, "{run} is the author's run, so name a rerun")
  }

  heading: List<Text> = [
    "Study {study_line(study, snapshot.study(study))}",
    "Rerun {run}, against the author's run {author_run}",
  ]
  heading
    + with_comparison(snapshot, study, run, runs => report.page(Review(runs, Set()), :open, first))
}

// Compares a rerun with the author's run on another thread, so that scripts can go on sending.
fn with_comparison<T: Copy + Owned>(
  snapshot: Frozen<State>,
  study: Name,
  run: Name,
  describe: pure fn(Comparison) -> T uses nothing,
) -> T {
  claim before Comparison.new(author, rerun, tolerance) {
    snapshot.has_runs((study, run), author, rerun, tolerance)
  }

  description = slots.run_when_free(
    "comparisons",
    () => max_comparisons_at_once,
    comparison_queue_timeout,
    () => {
      author = store.read_state(copy snapshot, state => state.run((study, state.author_run(study))))
      rerun = store.read_state(copy snapshot, state => state.run((study, run)))
      tolerance = snapshot.study(study).tolerance
      cores.compute(() => describe(Comparison(author, rerun, tolerance))) else fail busy()
    },
  )
  description else fail busy()
}

fn busy() -> Refusal { Refusal(:down, "the server is busy, so connect again later") }
