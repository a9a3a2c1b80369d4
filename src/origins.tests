import random
import ./samples { compare }
import ./step { Step }

// Lists each beginning's kind, and its step's name and number.
fn beginnings(author: Str, rerun: Str) -> Text {
  runs = compare(author, rerun)
  found = find(runs).map(beginning => {
    place = beginning.place()
    kind = match beginning {
      :changed(_) => "changed"
      :other_inputs(_) => "other inputs"
      :unpaired(_) => if place.side is :author { "missing" } else { "extra" }
    }

    "{kind} {runs.run(place.side).steps[place.at].name} {place.at + 1}"
  })

  found.join(", ")
}

const study = "load>d rows=9; clean(d)>d rows=8; fit(d) mean=1; table(fit) printed=1.0"

test "the first step that differs is the origin, and those that read it aren't" {
  expect beginnings(study, study) == ""
  rerun = "load>d rows=9; clean(d)>d rows=7; fit(d) mean=2; table(fit) printed=2.0"
  expect beginnings(study, rerun) == "changed clean 2"
}

test "independent differences each have an origin, in the author's order" {
  author = "a rows=1; b rows=1; join(a,b) rows=2"
  expect beginnings(author, "b rows=2; a rows=2; join(a,b) rows=4") == "changed a 1, changed b 2"
}

test "no kind of beginning hides another" {
  author = "a rows=1; b rows=9; trim(b)>b rows=8; c rows=9; x(b) rows=1; y(c) rows=1; z(b) rows=1"
  rerun = "a rows=2; b rows=9; c rows=9; drop(c)>c rows=7; x(b) rows=1; y(c) rows=1; z rows=1"
  expect beginnings(author, rerun) == "changed a 1, missing trim 3, extra drop 4"
  expect beginnings("{author}; w(x) rows=1", "{rerun}; w rows=1")
    == "changed a 1, missing trim 3, extra drop 4, other inputs w 8"
}

test "noise isn't a difference until a step takes it past the tolerance" {
  author = "load mean=1; scale(load) mean=1; invert(scale) mean=5"
  rerun = "load mean=1.001; scale(load) mean=1.002; invert(scale) mean=6"
  expect beginnings(author, rerun) == "changed invert 3"
}

test "once ordering has been put right, a later difference has its own origin" {
  author = "merge order=a; sort(merge) order=s; filter(sort) rows=5"
  rerun = "merge order=b; sort(merge) order=s; filter(sort) rows=4"
  expect beginnings(author, rerun) == "changed merge 1, changed filter 3"
}

test "an extra step is an origin only if it changes what a later step reads" {
  harmless = "load>d rows=9; peek(d) rows=1; recode(d)>d rows=9"
  rest = "clean(d)>d rows=8; fit(d) mean=1; table(fit) printed=1.0"
  expect beginnings(study, "{harmless}; {rest}") == ""
  expect beginnings(study, "{harmless}; drop(d)>d rows=8; trim(d)>d rows=7; {rest}")
    == "extra drop 4"
}

test "a step that the rerun skipped is an origin" {
  rerun = "load>d rows=9; fit(d) mean=2; table(fit) printed=2.0"
  expect beginnings(study, rerun) == "missing clean 2"
}

test "an extra step whose inputs already differ isn't an origin" {
  rerun =
    "load>d rows=9; clean(d)>d rows=7; drop(d)>d rows=6; fit(d) mean=2; table(fit) printed=2.0"
  expect beginnings(study, rerun) == "changed clean 2"
}

test "an extra step isn't an origin for feeding one that changes nothing" {
  rerun = "load>d rows=9; clean(d)>d rows=7; options rows=1; recode(d,options)>d rows=7; "
    + "fit(d) mean=2; table(fit) printed=2.0"
  expect beginnings(study, rerun) == "changed clean 2"
}

test "a step that only has another name isn't a difference" {
  expect beginnings(study, study.replace("clean", "tidy")) == ""
}

const cleaned = "load>d rows=9; clean(d)>d rows=8"
const tidied = "load>d rows=9; tidy(d)>d rows=8"

test "an input is followed back through the result that a step replaces, or else its first" {
  (author, both) = ("keys rows=2; {cleaned}; fit(d) rows=1", "keys rows=2; {tidied}")
  expect beginnings(author, "{both}; drop(keys,d)>d rows=7; fit(d) rows=1") == "extra drop 4"
  expect beginnings(author, "{both}; drop(d,keys,d)>e rows=7; fit(e) rows=1") == "extra drop 4"
  expect beginnings(author, "{both}; drop(keys,d)>e rows=7; fit(e) rows=1")
    == "extra tidy 3, missing clean 3, other inputs fit 4"
}

test "it's the last step to leave the other run's data that's blamed" {
  rerun = "{tidied}; pad(d)>d rows=20; undo(d)>d rows=8; drop(d)>d rows=7; trim(d)>d rows=6"
  expect beginnings("{cleaned}; fit(d) rows=1", "{rerun}; fit(d) rows=1") == "extra drop 5"
}

test "if each run had the data that the other ends with, the rerun's step is blamed" {
  author = "{cleaned}; pad(d)>d rows=9; fit(d) rows=1"
  expect beginnings(author, "{tidied}; fit(d) rows=1") == "extra tidy 2"
}

test "a step that left the other run's data isn't an origin if another of its inputs differs" {
  rerun = "keys rows=3; load>d rows=9; drop(d,keys)>d rows=7; fit(d) rows=1"
  expect beginnings("keys rows=2; load>d rows=9; fit(d) rows=1", rerun) == "changed keys 1"
}

test "the author's step isn't blamed in place of a rerun's step whose other input differs" {
  author = "keys rows=2; {cleaned}; pad(d)>d rows=9; fit(d) rows=1"
  rerun = "keys rows=3; load>d rows=9; tidy(d,keys)>d rows=8; fit(d) rows=1"
  expect beginnings(author, rerun) == "changed keys 1"
}

test "only a step's own partner can keep it from being a match" {
  rerun = "load>d rows=8; copy(d)>d rows=8; drop(d)>d rows=7; fit(d) rows=1"
  expect beginnings("{cleaned}; fit(d) rows=1", rerun) == "changed load 1, extra drop 3"

  author = "{cleaned}; drop(d)>d rows=7; fit(d) rows=1"
  expect beginnings(author, "load>d rows=8; fit(d) rows=1") == "changed load 1, missing drop 3"
}

test "an origin for one input doesn't explain another, or hide its origin" {
  (author, rerun) =
    ("a rows=1; b rows=2; {cleaned}", "a rows=1; b rows=2; {tidied}; drop(d)>d rows=7")
  expect beginnings("{author}; fit(d,a) rows=1", "{rerun}; fit(d,b) rows=1")
    == "extra drop 5, other inputs fit 5"
  expect beginnings("{author}; fit(d,a) rows=1", "{rerun}; new>a rows=5; fit(d,a) rows=1")
    == "extra drop 5, extra new 6"
}

test "two steps that leave the same result are each an origin" {
  rerun = "{tidied}; drop(d)>a rows=7; trim(d)>b rows=6; f(a) rows=1; g(b) rows=1"
  expect beginnings("{cleaned}; f(d) rows=1; g(d) rows=1", rerun) == "extra drop 3, extra trim 4"
}

test "a step that's the origin of several inputs is named once" {
  both = "load>d rows=9; keep(d)>e rows=9; peek(d)>t rows=5"
  runs = compare(
    "{both}; plot(t) rows=1; f(e) rows=1; g(d) rows=1",
    "{both}; drop(d)>t rows=7; plot(t) rows=1; f(t) rows=1; g(t) rows=1",
  )

  // It's set against "keep", so it doesn't account for the plot's not reading "peek".
  drop = UnpairedOrigin { place: Place { side: :rerun, at: 3 }, against: 1 }
  expect find(runs) == [:unpaired(drop), :other_inputs(Pair { author: 3, rerun: 4 })]
}

test "extra turns of a loop matter only if they move its result" {
  loop_of_two = "start>b mean=0; turn(b)>b mean=0.9; turn(b)>b mean=1"
  author = "{loop_of_two}; table(b) printed=1.0"
  expect beginnings(author, "{loop_of_two}; turn(b)>b mean=1.001; table(b) printed=1.0") == ""
  expect beginnings(author, "{loop_of_two}; turn(b)>b mean=1.2; table(b) printed=1.2")
    == "extra turn 4"
}

test "a step that read another dataset isn't an origin, but is reported" {
  both = "full rows=9; sample rows=3"
  expect beginnings("{both}; fit(full) mean=1", "{both}; fit(sample) mean=2")
    == "other inputs fit 3"
}

test "a difference in one input doesn't explain why another was switched" {
  both = "full rows=9; sample rows=3"
  author = "a rows=1; {both}; fit(a,full) mean=1"
  expect beginnings(author, "a rows=2; {both}; fit(a,sample) mean=2")
    == "changed a 1, other inputs fit 4"
}

test "a difference in the dataset that a step was switched to doesn't explain the switch" {
  author = "full rows=9; sample rows=3; fit(full) mean=1"
  expect beginnings(author, "full rows=9; sample rows=4; fit(sample) mean=2")
    == "changed sample 2, other inputs fit 3"
}

test "turns that append in opposite orders don't explain each other" {
  author = "new>all rows=0; add(all)>all turn=a rows=1; add(all)>all turn=b rows=3"
  rerun = "new>all rows=0; add(all)>all turn=b rows=2; add(all)>all turn=a rows=3"
  expect beginnings(author, rerun) == "other inputs add 2, other inputs add 3"
}

test "temporary names that have shifted don't mix up a step's inputs" {
  author = "x>t1 rows=1; y>t2 rows=2; join(t1,t2) rows=3"
  rerun = "peek>t1 rows=1; x>t2 rows=1; y>t3 rows=2; join(t2,t3) rows=3"
  expect beginnings(author, rerun) == ""
}

test "temporary names that have shifted don't make an origin of a step whose inputs differ" {
  author = "x>t1 rows=1; y>t2 rows=2; join(t1,t2) rows=3"
  rerun = "peek>t1 rows=1; x>t2 rows=2; y>t3 rows=1; join(t2,t3) rows=4"
  expect beginnings(author, rerun) == "changed x 1, changed y 2"
}

test "an input that's read twice doesn't explain itself" {
  author = "a>d rows=1; a(d)>d rows=1; b(d,d) rows=1"
  expect beginnings(author, "b rows=0; a(b) rows=0").contains("other inputs b 3")
}

// This reads the two runs themselves, and uses nothing that the comparison worked out.
fn inputs_have_twins(runs: Comparison, pair: Pair) -> Bool {
  expected = runs.author.links[pair.author].sources.map(at => runs.author.steps[at].summary)
  actual = runs.rerun.links[pair.rerun].sources.map(at => runs.rerun.steps[at].summary)
  expected.all(it => actual.has(it)) and actual.all(it => expected.has(it))
}

test "every difference has a beginning, and no origin's inputs differ" (sample: samples.Sample) {
  runs = sample.compare()
  found = find(runs)
  for beginning in found {
    if beginning is :changed(pair) { expect inputs_have_twins(runs, pair) }
    expect found.count(other => other == beginning) == 1
  }

  has_difference = runs.pairs().any(pair => {
    runs.author.steps[pair.author].summary != runs.rerun.steps[pair.rerun].summary
      or not inputs_have_twins(runs, pair)
  })

  if has_difference { expect not found.is_empty() }
}

test "a change that's planted in one step is traced to it" (sample: samples.Sample, seed: Size) {
  author = samples.run_of(sample.script(:author))
  if author.steps.is_empty() { return }

  // The change spreads to every step that's computed from it.
  planted = seed % author.steps.size
  var steps = copy author.steps
  for at, links in author.links {
    if at == planted or links.sources.any(source => steps[source] != author.steps[source]) {
      steps[at].summary.rows = 1000 + at
    }
  }

  // Labels leave no doubt about which steps are partners.
  var labeled = copy author.steps
  for at in 0..steps.size {
    labeled[at].iteration = "{at}"
    steps[at].iteration = "{at}"
  }

  runs = Comparison(samples.ended(labeled), samples.ended(steps), samples.tolerance())
  expect find(runs) == [:changed(Pair { author: planted, rerun: planted })]
}

test "a changed result and a switched input never hide each other" (
  sample: samples.Sample,
  seed: u64,
) {
  var steps = samples.with_own_outputs(samples.run_of(sample.script(:author)))
  for at in 0..steps.size { steps[at].summary.rows = at }
  author = samples.ended(steps)

  var rng = random.new(seed)
  readers = List.filled_by(steps.size, at => at).filter(at => not steps[at].inputs.is_empty())
  switched = rng.choice(readers) else return
  (input, planted) = (rng.below(steps[switched].inputs.size), rng.below(steps.size))
  steps[switched].inputs[input] = steps[rng.below(switched)].output
  if steps == author.steps { return }

  // Both faults spread to every step that's computed from them.
  var expected = List<Beginning>()
  for at, links in samples.ended(steps).links {
    pair = Pair { author: at, rerun: at }
    is_spoiled = links.sources.any(source => steps[source] != author.steps[source])
    if at == switched or at == planted or is_spoiled { steps[at].summary.rows = 1000 + at }
    if at == switched {
      expected.push(:other_inputs(pair))
    } else if at == planted and not is_spoiled {
      expected.push(:changed(pair))
    }
  }

  expect find(Comparison(author, samples.ended(steps), samples.tolerance())) == expected
}

// After each step comes an extra one with new data, and one that reads both and changes nothing.
fn with_harmless_steps(steps: [Step], lists_options_first: Bool) -> List<Step> {
  options = samples.run_of("options rows=7").steps[0]
  var longer = List<Step>()
  for step in steps {
    var recode = Step { ..step, name: "recode", inputs: [step.output, "options"] }
    if lists_options_first { recode.inputs.reverse() }
    longer.extend([step, options, recode])
  }

  longer
}

fn origin_names(author: [Step], rerun: [Step]) -> List<Text> {
  runs = Comparison(samples.ended(author), samples.ended(rerun), samples.tolerance())
  find(runs).map(it => Text(runs.run(it.place().side).steps[it.place().at].output))
}

test "harmless extra steps in either run never change the origins" (
  sample: samples.Sample,
  changed: List<Bool>,
  lists_options_first: Bool,
) {
  author = samples.with_own_outputs(samples.run_of(sample.script(:author)))
  var rerun = copy author
  for at in 0..min(rerun.size, changed.size) {
    if changed[at] { rerun[at].summary.rows = 1000 }
  }

  expected = origin_names(author, rerun)
  expect origin_names(author, with_harmless_steps(rerun, lists_options_first)) == expected
  expect origin_names(with_harmless_steps(author, lists_options_first), rerun) == expected
}
