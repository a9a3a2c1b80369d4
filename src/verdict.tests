import random
import ./origins
import ./review { Subject }
import ./run { Run }
import ./samples { compare, drawn, Few, figure, Sample }

const study = "load mean=1; fit(load) mean=2; table(fit) printed=2.0"

fn verdict(author: Str, rerun: Str) -> Verdict { of(compare(author, rerun)) }

// No rerun agrees unless the author's run has a figure, so a test of any other rule needs one.
fn after_figure(script: Str) -> Text { "t0 printed=0; {script}" }

test "noise and harmless extra steps still agree" {
  expect verdict(study, study) == :agrees
  expect verdict(study, "about rows=1; {study.replace("mean=2", "mean=2.01")}") == :agrees
}

test "noise that changes a printed digit differs" {
  expect verdict("fit mean=0.149; table(fit) printed=0.1", "fit mean=0.151; table(fit) printed=0.2")
    == :differs
}

test "if either run was cut off, even after its last step, they don't agree" {
  expect verdict(study, "{study}…") == :incomplete
  expect verdict("{study}…", study) == :incomplete
  expect verdict(study, "…") == :incomplete
}

test "a run that was cut off can already differ" {
  expect verdict(study, "load mean=7…") == :differs
}

test "if either run was closed, even after its last step, they don't agree" {
  (author, rerun) = each(("", "†"), ("†", ""), ("†", "†"))
  expect verdict("{study}{author}", "{study}{rerun}") == :incomplete
  expect verdict("{study}{author}", "load mean=7{rerun}") == :differs
}

test "a run that says it has finished doesn't agree if it stopped short" {
  expect verdict(study, "load mean=1; fit(load) mean=2") == :incomplete
  expect verdict(after_figure("x turn=a rows=1; x turn=b rows=2"), after_figure("x turn=b rows=2"))
    == :incomplete
}

test "a rerun doesn't agree if it goes on after the author's run says it has finished" {
  (loaded, fitted) = (after_figure("load mean=1"), after_figure("load mean=1; fit(load) mean=2"))
  expect verdict(each(loaded, fitted), after_figure(study)) == :incomplete
  expect verdict(loaded, fitted) == :incomplete
}

test "a figure that only the rerun has is unchecked, wherever it is" {
  loaded = after_figure("load rows=1")
  expect verdict("{loaded}; close rows=0", "{loaded}; t1(load) printed=1; close rows=0")
    == :incomplete
}

test "a loop may reach the same result in fewer turns" {
  turns = "start>b mean=0; turn(b)>b mean=1"
  expect verdict("{turns}; turn(b)>b mean=1.001; table(b) printed=1", "{turns}; table(b) printed=1")
    == :agrees
}

fn turns(means: Str) -> Text {
  after_figure("start>b mean=5; {means.words().map(mean => "turn(b)>b mean={mean};").join(" ")}")
}

test "noise doesn't let a loop that stopped short pass for the whole" {
  (whole, short) = (turns("0.5 0.999 1 1.001"), turns("0.5 0.999 1.001"))
  expect verdict(whole, short) == :incomplete
  expect verdict(short, whole) == :incomplete
}

test "noise that makes each turn look like the next isn't a difference" {
  expect verdict(turns("1e-16 0 2e-16 3e-16"), turns("0 2e-16 3e-16 1e-16")) == :agrees
}

test "nothing makes up for a missing figure" {
  expect verdict("fit printed=1; sum(fit) rows=1", "other>fit printed=1; sum(fit) rows=1")
    == :incomplete
}

test "a run agrees with itself, and no shorter part of it does" (sample: Sample) {
  author = samples.run_of(after_figure(sample.script(:author)))
  for size in 0..=author.steps.size {
    part = samples.ended(copy author.steps[..size])
    expected: Verdict = if size == author.steps.size { :agrees } else { :incomplete }
    expect of(Comparison(author, part, samples.tolerance())) == expected
    expect of(Comparison(part, author, samples.tolerance())) == expected
  }
}

// Each value is within the tolerance of the other two, and doesn't have their digits.
type Noise = List<(Few, Few)> where it.size <= 12

test "noise doesn't matter after a loop that took more turns" (noise: Noise, more: Few) {
  draws = [noise.map(it => it.0), noise.map(it => it.1)].map(values => {
    values.map(value => "draw(b) mean=1.00{value};").join(" ")
  })

  search = after_figure("start>b mean=0; draw(b)>b mean=1;")
  author = "{search} keep(b)>b mean=1; {draws[0]}"
  rerun = "{search} {"draw(b)>b mean=1;".repeat(more)} keep(b)>b mean=1; {draws[1]}"
  expect verdict(author, rerun) == :agrees
}

test "a rerun differs exactly when a difference has a beginning" (sample: Sample) {
  runs = sample.compare()
  expect (of(runs) is :differs) == not origins.find(runs).is_empty()
}

// Returns the steps' positions in any order in which each comes after its inputs.
fn possible_order(original: Run, seed: u64) -> List<Size> {
  var rng = random.new(seed), order = List<Size>()
  while order.size < original.steps.size {
    at = rng.below(original.steps.size)
    if original.links[at].sources.all(source => order.has(source)) { order.push_unique(at) }
  }

  order
}

test "another order is never a difference, and never hides one" (sample: Sample, seed: u64) {
  original = samples.run_of(after_figure(sample.script(:author)))
  author = samples.ended(samples.with_own_outputs(original))
  order = possible_order(author, seed)
  steps = order.map(at => author.steps[at])
  unchanged = Comparison(author, samples.ended(steps), samples.tolerance())
  expect of(unchanged) == :agrees
  expect unchanged.pairs().map(pair => pair.author) == order

  for planted, at in order {
    var changed = copy steps
    changed[planted].summary.rows = 1000
    runs = Comparison(author, samples.ended(changed), samples.tolerance())
    expect of(runs) == :differs
    expect origins.find(runs) == [:changed(Pair { author: at, rerun: planted })]
  }
}

// ## With acceptances

fn verdict_with(author: Str, rerun: Str, covered: [Subject]) -> Verdict {
  reviewed(Review(compare(author, rerun), Set.of(covered)))
}

const bootstrap = "draw mean=1; t1(draw) printed=1"
const redrawn = "draw mean=2; t1(draw) printed=1"

test "a rerun is accepted with differences once none is open" {
  expect verdict_with(bootstrap, redrawn, []) == :differs
  expect verdict_with(bootstrap, redrawn, [drawn]) == :accepted

  reprinted = "draw mean=2; t1(draw) printed=2"
  expect verdict_with(bootstrap, reprinted, [each(drawn, figure(2))]) == :differs
  expect verdict_with(bootstrap, reprinted, [drawn, figure(2)]) == :accepted
}

test "a figure that's an origin itself needs both acceptances" {
  digits: Subject = :difference(:changed(:printed_digits), "t1")
  expect verdict_with("t1 printed=1", "t1 printed=2", [each(digits, figure(1))]) == :differs
  expect verdict_with("t1 printed=1", "t1 printed=2", [digits, figure(1)]) == :accepted
}

test "whatever makes a rerun incomplete still does once its differences are accepted" {
  (author, rerun) = each(
    ("{bootstrap}…", Text(redrawn)),
    (Text(bootstrap), "{redrawn}…"),
    ("{bootstrap}; log rows=1", Text(redrawn)),
    (Text(bootstrap), "{redrawn}; log rows=1"),
    (Text(bootstrap), "t0 printed=0; {redrawn}"),
    (Text("draw mean=1"), Text("draw mean=2")),
  )
  expect verdict_with(author, rerun, []) == :differs
  expect verdict_with(author, rerun, [drawn]) == :incomplete
}

test "closing a run makes a rerun incomplete, unless a difference is open" (
  sample: Sample,
  skipped: List<Few>,
) {
  (author, rerun) = (after_figure(sample.script(:author)), after_figure(sample.script(:rerun)))
  covered = samples.all_but(compare(author, rerun), skipped).keys()
  if_finished = verdict_with(author, rerun, covered)

  endings = each(("", "†"), ("†", ""), ("†", "†"))
  expect verdict_with(author + endings.0, rerun + endings.1, covered)
    == if if_finished is :differs { Verdict.differs } else { :incomplete }
}

test "a figure whose partner prints nothing is never accepted" {
  one_sided: Subject = :difference(:changed(:one_sided), "t1")
  expect verdict_with("t1 printed=1", "t1 rows=1", [one_sided, figure(1)]) == :incomplete
  expect verdict_with(after_figure("t1 rows=1"), after_figure("t1 printed=1"), [one_sided])
    == :accepted
}

test "accepting never makes a rerun agree, and never passes over a figure" (
  sample: Sample,
  skipped: List<Few>,
) {
  runs = compare(after_figure(sample.script(:author)), after_figure(sample.script(:rerun)))
  expect reviewed(Review(runs, Set())) == of(runs)

  covered = samples.all_but(runs, skipped)
  found = reviewed(Review(runs, covered))
  if of(runs) is :differs { expect found is not :agrees } else { expect found == of(runs) }
  if found is not :accepted { return }

  for at, step in runs.author.steps {
    digits = step.summary.printed else continue
    partner = runs.author_standings[at].partner else panic("the figure was produced")
    expect runs.rerun.steps[partner].summary.printed is some(reprinted)
      and (reprinted == digits or covered.has(figure(at + 1)))
  }
}

test "any one changed figure that isn't covered leaves a difference open" (sample: Sample) {
  runs = sample.compare()
  for at in Review(runs, Set()).open_figures() {
    var covered = samples.all_but(runs, [])
    covered.swap_remove(figure(at + 1))
    expect reviewed(Review(runs, covered)) == :differs
  }
}
