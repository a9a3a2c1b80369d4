// Words a comparison for an editor. Steps go by their numbers in the author's run, and any text
// from a script is quoted, so that it can't pass for a line of the report.
import ./changes { Change }
import ./comparison { Comparison }
import ./context { Context, Earlier, Later }
import ./figures { Fate, fate, fates, reprinted }
import ./lineage
import ./origins { Beginning }
import ./places { Pair, Place }
import ./quoting { quote }
import ./review { Review }
import ./run { Run }
import ./unpaired { UnpairedOrigin }
import ./verdict

// A page has whole differences, and ends with the one that reaches any of these.
const differences_per_page = 100
const lines_per_page = 5_000
const bytes_per_page = 1 << 20

// Which differences a report shows.
pub type Scope = open | all

// Returns the lines of the page that begins at difference number `first`.
pub fn page(review: Review, scope: Scope, first: Size) -> List<Text> {
  require first >= 1
  claim result.first() == "Verdict: {verdict.reviewed(review).title}"

  // When a rerun differs, the report says where that began.
  claim if first == 1 and scope is :open and verdict.reviewed(review) is :differs {
    review.first_open() is some(at) and result.has(heading(review, at))
  }

  claim if first == 1 and scope is :all and verdict.reviewed(review) is :differs {
    result.has(heading(review, 0))
  }

  runs = review.runs
  context = Context(runs, review.beginnings)
  var lines = overview(review), shown = 0
  for at in first - 1..review.beginnings.size {
    invariant if first == 1 and scope is :open and review.first_open() is some(open) {
      if at > open { lines.has(heading(review, open)) } else { shown == 0 }
    }

    invariant if first == 1 and scope is :all {
      if at > 0 { lines.has(heading(review, 0)) } else { shown == 0 }
    }

    status = review.statuses[at]
    if status is :accepted and scope is :open { continue }

    is_full = lines.size >= lines_per_page or lines.sum(line => line.size) >= bytes_per_page
    if shown >= differences_per_page or (shown > 0 and is_full) {
      lines.push("More: ask again from difference {at + 1}")
      break
    }

    lines.push(heading(review, at))
    if status is :held_open { lines.push("  Open until its changed figures are accepted") }
    lines += details(runs, context, review.beginnings[at]).map(line => "  {line}")
    shown += 1
  }

  lines
}

// The verdict and the first open difference, in one line.
pub fn headline(review: Review) -> Text {
  claim result.starts_with(verdict.reviewed(review).title)

  var line = Text(verdict.reviewed(review).title)
  if review.first_open() is some(at) {
    line.add(", first by {title(review.runs, review.beginnings[at])}")
  }

  changed = fates(review.runs).count(it => it is :changed)
  if changed > 0 {
    line.add("; {changed.with_noun("figure", "figures")} printed differently")
  }

  line
}

// ## The whole run

fn overview(review: Review) -> List<Text> {
  claim result.first() == "Verdict: {verdict.reviewed(review).title}"

  runs = review.runs
  pairs = runs.pairs()
  only_author = runs.author.steps.size - pairs.size
  only_rerun = runs.rerun.steps.size - pairs.size
  outcome = verdict.reviewed(review)
  var lines: List<Text> = ["Verdict: {outcome.title}"]
  if outcome is :incomplete and runs.author.is_ended() and not runs.author.has_figure() {
    lines.push("The author's run has no published figure, so it may have stopped short")
  }

  lines += unfinished("The author's run", runs.author)
  lines += unfinished("The rerun", runs.rerun)
  lines.push(
    "Steps: {pairs.size} paired, {only_author} only the author's, {only_rerun} only the rerun's"
  )

  unchecked = verdict.unchecked_steps(runs)
  if unchecked.first() is some(at) {
    lines.push(
      "Not rerun: {unchecked.size.with_noun("step", "steps")}, first {author_step(runs, at)}"
    )
  }

  beyond = verdict.steps_beyond(runs)
  if beyond.first() is some(at) {
    first = step_name(runs, Place { side: :rerun, at })
    lines.push("Beyond the author's run: {beyond.size.with_noun("step", "steps")}, first {first}")
  }

  noisy = pairs.map(pair => pair.author).filter(at => runs.author_standings[at].likeness is :noisy)
  if noisy.min() is some(at) {
    lines.push(
      "Rounding noise: {noisy.size.with_noun("step", "steps")}, first {author_step(runs, at)}"
    )
  }

  all_fates = fates(runs)
  var counts = Fate.all.map(kind => "{all_fates.count(it => it == kind)} {kind.title}")
  new_figures = beyond.count(at => runs.rerun.steps[at].is_figure())
  if new_figures > 0 { counts.push("{new_figures} only the rerun's") }
  lines.push("Figures: {counts.join(", ")}")
  if not review.covered.is_empty() { lines.push(accepted_line(review)) }
  lines
}

fn accepted_line(review: Review) -> Text {
  differences = review.beginnings.size.with_noun("difference", "differences")
  changed = fates(review.runs).count(it => it is :changed)
  covered = changed - review.open_figures().size
  "Accepted: {review.accepted_count().with_commas()} of {differences}, "
    + "{covered.with_commas()} of {changed.with_noun("changed figure", "changed figures")}"
}

fn unfinished(whose: Str, run: Run) -> List<Text> {
  steps = run.steps.size.with_noun("step", "steps")
  match run.ending {
    :open => ["{whose} ended early or is still going, after {steps}"]
    :closed => ["{whose} was closed after {steps}"]
    :finished => []
  }
}

// ## Figures

fn figure_line(runs: Comparison, figure: Size) -> Text {
  printed = quote(runs.author.steps[figure].summary.printed else panic("it's a figure"))
  outcome = match fate(runs, figure) {
    :changed => {
      instead = reprinted(runs, figure) else panic("it was produced")
      "printed digits change, {printed} -> {quote(instead)}"
    }
    :unchanged => "printed digits don't change, {printed}"
    :absent => "not produced by the rerun"
  }

  "{author_step(runs, figure)}: {outcome}"
}

// ## One difference

fn heading(review: Review, at: Size) -> Text {
  mark = if review.statuses[at] is :accepted { " (accepted)" } else { "" }
  count = review.beginnings.size
  "Difference {at + 1} of {count}: {title(review.runs, review.beginnings[at])}{mark}"
}

fn title(runs: Comparison, beginning: Beginning) -> Text {
  "{beginning.form(runs).title()} at {step_name(runs, beginning.place())}"
}

fn details(runs: Comparison, context: Context, beginning: Beginning) -> List<Text> {
  var lines = match beginning {
    :changed(pair) => changed_lines(runs, pair)
    :unpaired(origin) => unpaired_lines(runs, origin)
    :other_inputs(pair) => other_inputs_lines(runs, pair)
  }

  lines += earlier_lines(runs, context.earlier(runs, beginning))
  lines += context.later(runs, beginning).map(later => later_line(runs, later))
  reached = lineage.figures_reached(runs, beginning)
  lines.push("Reaches {reached.size.with_noun("published figure", "published figures")}")
  lines + reached.map(figure => "  {figure_line(runs, figure)}")
}

fn changed_lines(runs: Comparison, pair: Pair) -> List<Text> {
  origin = "Origin: {author_step(runs, pair.author)}, which is the rerun's step {pair.rerun + 1}"
  [origin] + runs.changes_of(pair).map(change => change_line(change))
}

fn unpaired_lines(runs: Comparison, origin: UnpairedOrigin) -> List<Text> {
  named = "Origin: {step_name(runs, origin.place)}"
  pair = origin.pair() else return ["{named}, whose data the other run doesn't have"]
  other = pair.place(origin.place.side.other())
  ["{named}, set against {step_name(runs, other)}"]
    + runs.changes_of(pair).map(change => change_line(change))
}

fn other_inputs_lines(runs: Comparison, pair: Pair) -> List<Text> {
  places = Set.of(runs.differing_inputs(pair).flat_map(input => input.places()))
  inputs = places.map(place => "  {step_name(runs, place)}")
  notice =
    Text("No step is the origin. These inputs differ, and no earlier difference explains it:")
  [notice] + inputs + runs.changes_of(pair).map(change => change_line(change))
}

fn earlier_lines(runs: Comparison, earlier: Earlier) -> List<Text> {
  var lines = List<Text>()
  if earlier.difference is some(place) {
    lines.push(
      "Earlier: its inputs match, but are computed from {step_name(runs, place)}, which differs"
    )
  }

  if earlier.noise is some(place) {
    lines.push("Earlier: rounding noise on the way to it began at {step_name(runs, place)}")
  }

  lines
}

fn later_line(runs: Comparison, later: Later) -> Text {
  "Later: {later.kind.title} at {author_step(runs, later.at)}"
}

fn change_line(change: Change) -> Text {
  values = "{change.author else "(absent)"} -> {change.rerun else "(absent)"}"
  "  {change.kind.title}: {change.subject} {values}"
}

// ## Names

fn author_step(runs: Comparison, at: Size) -> Text { step_name(runs, Place { side: :author, at }) }

fn step_name(runs: Comparison, place: Place) -> Text {
  step = runs.run(place.side).steps[place.at]
  var name = "step {place.at + 1} {quote(step.name)}"
  if step.iteration is some(iteration) { name.add(" (iteration {quote(iteration)})") }
  if place.side is :rerun { "the rerun's {name}" } else { name }
}
