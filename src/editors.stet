// Carries out the editors' commands.
import server/rules
import ./acceptance { Acceptance, Reason }
import ./access { Editor }
import ./comparison_queue { compute, with_review }
import ./listings { Outcome }
import ./protocol { EditorCommand }
import ./refusal { Refusal }
import ./report { Scope }
import ./review { Target }
import ./state { database, Name, RunKey, State }

// Returns the reply.
pub fn run(editor: Editor, command: EditorCommand) -> Text {
  // A reply is about the run that was asked for.
  claim before with_review(_, study, run, _) {
    (command is :report(key, _, _) and key == (study, run))
      or (command is :accept(key, _, _) and key == (study, run))
      or (command is :list_runs(name) and name == study)
  }

  // Only CLOSE closes a run, under this editor's name, and it replies with the count once it's
  // saved.
  claim before State.close_run(_, closed, name) {
    command is :close_run(key) and key == closed and name == editor.name
  }

  claim if succeeds and command is :close_run(_) {
    any save<Size>(_) returned count {
      result == "OK {count}" and any State.close_run(_, _, _) returned closed { closed == count }
    }
  }

  match command {
    :add_study(study, tolerance) => change(state => state.add_study(study, tolerance))
    :set_tolerance(study, tolerance) => change(state => state.set_tolerance(study, tolerance))
    :set_author(key) => change(state => state.set_author(key))
    :close_run(key) => "OK {save(state => state.close_run(key, editor.name))}"
    :list_studies => protocol.listing(study_lines(database.state()))
    :list_runs(study) => protocol.listing(run_lines(database.state(), study))
    :report((study, run), scope, first) =>
      protocol.listing(report_lines(database.state(), study, run, scope, first))
    :accept(key, target, reason) => accept(database.state(), editor, key, target, reason)
    :withdraw(key, number) => change(state => state.withdraw(key, number, editor.name))
    :list_acceptances(key) => protocol.listing(acceptance_lines(database.state(), key))
  }
}

fn change(apply: pure fn(edit State) fails Refusal uses nothing) -> Text {
  save(state => apply(edit state))
  "OK"
}

fn save<T: Copy + Owned>(apply: pure fn(edit State) -> T fails Refusal uses nothing) -> T {
  database.change(rules.no_caller(), (state, _) => apply(edit state))
}

fn study_lines(state: State) -> List<Text> {
  state.all_studies().map(((name, study)) => listings.study_line(name, study))
}

fn run_lines(snapshot: Frozen<State>, study: Name) -> List<Text> {
  author_run = snapshot.study(study).author_run
  var lines = List<Text>()
  for (run, header) in snapshot.runs_of(study) {
    outcome: Outcome = match author_run {
      none => :no_author_run
      some(name) if name == run => :is_author_run
      some(_) =>
        :compared(with_review(snapshot, study, run, it => compute(() => report.headline(it))))
    }

    lines.push(listings.run_line(run, header, outcome))
  }

  lines
}

fn report_lines(
  snapshot: Frozen<State>,
  study: Name,
  run: Name,
  scope: Scope,
  first: Size,
) -> List<Text> {
  author_run = author_run_for(snapshot, study, run)
  heading = listings.report_heading(study, snapshot.study(study), run, author_run)
  heading + with_review(snapshot, study, run, it => compute(() => report.page(it, scope, first)))
}

fn author_run_for(state: State, study: Name, rerun: Name) -> Name {
  author_run = state.author_run(study)
  if rerun == author_run {
    fail Refusal(:bad, "{rerun} is the author's run, so name a rerun")
  }

  author_run
}

// Other editors may act while the runs are compared. So the acceptance keeps the terms under which
// its target was looked up, and the counts go by the acceptances as they stood when it was saved.
fn accept(
  snapshot: Frozen<State>,
  editor: Editor,
  key: RunKey,
  target: Target,
  reason: Reason,
) -> Text {
  // It's saved for this rerun, under this editor's name and the terms of the comparison.
  claim before with_review(compared, _, _, _) { identical(compared, snapshot) }
  claim before State.accept(_, saved_key, made) {
    saved_key == key and snapshot.has_terms(key.0, made.terms) and made.editor == editor.name
  }

  // Neither run can change any more, so it can never cover a difference that turns up later.
  claim before State.accept(_, _, made) {
    snapshot.has_ended(key) and snapshot.has_ended((key.0, made.terms.author_run))
  }

  (study, run) = key
  author = snapshot.header((study, author_run_for(snapshot, study, run)))
  rerun = snapshot.header(key)
  if not (author.is_ended and rerun.is_ended) {
    fail Refusal(:order, "both runs have to end first")
  }

  terms = snapshot.terms(study)
  with_review(snapshot, study, run, review => {
    subject = compute(() => review.subject(target)) else fail no_such(target)
    made = Acceptance { subject, terms, editor: editor.name, reason }
    (number, covered) = save(state => (state.accept(key, made), state.covered(key, terms)))
    accepted = compute(() => review.covering(covered).accepted_count())
    "OK {number}: {accepted} accepted, {review.beginnings.size - accepted} open"
  })
}

fn no_such(target: Target) -> Refusal {
  match target {
    :difference(number) => Refusal(:missing, "there is no difference {number}")
    :figure(number) => Refusal(:missing, "step {number} isn't a figure whose digits change")
  }
}

fn acceptance_lines(state: State, key: RunKey) -> List<Text> {
  _ = state.header(key)
  state.acceptances_of(key)
    .map(((number, it)) => listings.acceptance_line(number, it, state.terms(key.0)))
}
