// Carries out the editors' commands.
import server/rules
import ./acceptance { Acceptance, Reason }
import ./access { Editor }
import ./comparison_queue { compute, with_review }
import ./protocol { EditorCommand }
import ./quoting { quote }
import ./refusal { Refusal }
import ./report { Scope }
import ./review { Target }
import ./state { database, Name, RunHeader, RunKey, State, Study }

// Returns the reply.
pub fn run(editor: Editor, command: EditorCommand) -> Text {
  // A reply is about the run that was asked for.
  claim before with_review(_, study, run, _) {
    (command is :report(key, _, _) and key == (study, run))
      or (command is :accept(key, _, _) and key == (study, run))
      or (command is :list_runs(name) and name == study)
  }

  // Only CLOSE closes a run, under this editor's name, and it replies with the count once it's
  // saved.
  claim before State.close_run(_, closed, name) {
    command is :close_run(key) and key == closed and name == editor.name
  }

  claim if succeeds and command is :close_run(_) {
    any save<Size>(_) returned count {
      result == "OK {count}" and any State.close_run(_, _, _) returned closed { closed == count }
    }
  }

  match command {
    :add_study(study, tolerance) => change(state => state.add_study(study, tolerance))
    :set_tolerance(study, tolerance) => change(state => state.set_tolerance(study, tolerance))
    :set_author(key) => change(state => state.set_author(key))
    :close_run(key) => "OK {save(state => state.close_run(key, editor.name))}"
    :list_studies =>
      protocol.listing(database.state().all_studies().map(((name, it)) => study_line(name, it)))
    :list_runs(study) => protocol.listing(run_lines(database.state(), study))
    :report((study, run), scope, first) =>
      protocol.listing(report_lines(database.state(), study, run, scope, first))
    :accept(key, target, reason) => accept(database.state(), editor, key, target, reason)
    :withdraw(key, number) => change(state => state.withdraw(key, number, editor.name))
    :list_acceptances(key) => protocol.listing(acceptance_lines(database.state(), key))
  }
}

fn change(apply: pure fn(edit State) fails Refusal uses nothing) -> Text {
  save(state => apply(edit state))
  "OK"
}

fn save<T: Copy + Owned>(apply: pure fn(edit State) -> T fails Refusal uses nothing) -> T {
  database.change(rules.no_caller(), (state, _) => apply(edit state))
}

fn study_line(name: Name, study: Study) -> Text {
  "{name}: absolute {study.tolerance.absolute}, relative {study.tolerance.relative}"
}

fn run_lines(snapshot: Frozen<State>, study: Name) -> List<Text> {
  author_run = snapshot.study(study).author_run
  var lines = List<Text>()
  for (run, header) in snapshot.runs_of(study) {
    outcome = match author_run {
      none => "not compared, since no run is marked as the author's"
      some(name) if name == run => "the author's run"
      some(_) => with_review(snapshot, study, run, it => compute(() => report.headline(it)))
    }

    steps = header.step_count.with_noun("step", "steps")
    lines.push("{run} (from {quote(header.sender)}, {steps}, {progress(header)}): {outcome}")
  }

  lines
}

fn progress(header: RunHeader) -> Text {
  if header.closed_by is some(editor) { return "closed by {quote(editor)}" }
  if header.is_ended { "ended" } else { "not ended" }
}

fn report_lines(
  snapshot: Frozen<State>,
  study: Name,
  run: Name,
  scope: Scope,
  first: Size,
) -> List<Text> {
  author_run = author_run_for(snapshot, study, run)
  heading: List<Text> = [
    "Study {study_line(study, snapshot.study(study))}",
    "Rerun {run}, against the author's run {author_run}",
  ]
  heading + with_review(snapshot, study, run, it => compute(() => report.page(it, scope, first)))
}

fn author_run_for(state: State, study: Name, rerun: Name) -> Name {
  author_run = state.author_run(study)
  if rerun == author_run {
    fail Refusal(:bad, "{rerun} is the author's run, so name a rerun")
  }

  author_run
}

// Other editors may act while the runs are compared. So the acceptance keeps the terms under which
// its target was looked up, and the counts go by the acceptances as they stood when it was saved.
fn accept(
  snapshot: Frozen<State>,
  editor: Editor,
  key: RunKey,
  target: Target,
  reason: Reason,
) -> Text {
  // It's saved for this rerun, under this editor's name and the terms of the comparison.
  claim before with_review(compared, _, _, _) { identical(compared, snapshot) }
  claim before State.accept(_, saved_key, made) {
    saved_key == key and snapshot.has_terms(key.0, made.terms) and made.editor == editor.name
  }

  // Neither run can change any more, so it can never cover a difference that turns up later.
  claim before State.accept(_, _, made) {
    snapshot.has_ended(key) and snapshot.has_ended((key.0, made.terms.author_run))
  }

  (study, run) = key
  author = snapshot.header((study, author_run_for(snapshot, study, run)))
  rerun = snapshot.header(key)
  if not (author.is_ended and rerun.is_ended) {
    fail Refusal(:order, "both runs have to end first")
  }

  terms = snapshot.terms(study)
  with_review(snapshot, study, run, review => {
    subject = compute(() => review.subject(target)) else fail no_such(target)
    made = Acceptance { subject, terms, editor: editor.name, reason }
    (number, covered) = save(state => (state.accept(key, made), state.covered(key, terms)))
    accepted = compute(() => review.covering(covered).accepted_count())
    "OK {number}: {accepted} accepted, {review.beginnings.size - accepted} open"
  })
}

fn no_such(target: Target) -> Refusal {
  match target {
    :difference(number) => Refusal(:missing, "there is no difference {number}")
    :figure(number) => Refusal(:missing, "step {number} isn't a figure whose digits change")
  }
}

fn acceptance_lines(state: State, key: RunKey) -> List<Text> {
  _ = state.header(key)
  state.acceptances_of(key).map(((number, it)) => "{number}: {it.describe(state.terms(key.0))}")
}
