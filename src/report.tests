import ./comparison { Side }
import ./review { Subject }
import ./run { Run }
import ./samples { compare, drawn, Few, figure, headings, number_of }
import ./step { Step }
import ./summary { Label, Summary }

// A page of a rerun that has no acceptances.
fn plain_page(runs: Comparison, first: Size) -> List<Text> {
  page(Review(runs, Set()), :open, first)
}

fn report(author: Str, rerun: Str) -> Text { plain_page(compare(author, rerun), 1).join("\n") }

const study = "load>d rows=9; clean(d)>d rows=8 mean=1; t1(d) printed=1.0; t2(d) printed=7"

test "a rerun that agrees says where its noise began" {
  expect report(study, study.replace("mean=1", "mean=1.001")) == """
    Verdict: agrees in full
    Steps: 4 paired, 0 only the author's, 0 only the rerun's
    Rounding noise: 1 step, first step 2 "clean"
    Figures: 0 printed differently, 2 printed the same, 0 not produced
    """
}

test "a difference has its origin, its changes and its figures" {
  rerun =
    "hello rows=1; load>d rows=9; clean(d)>d rows=7 mean=2; t1(d) printed=2.0; t2(d) printed=7"
  expect report(study, rerun) == """
    Verdict: differs
    Steps: 4 paired, 0 only the author's, 1 only the rerun's
    Figures: 1 printed differently, 1 printed the same, 0 not produced
    Difference 1 of 1: lost rows at step 2 "clean"
      Origin: step 2 "clean", which is the rerun's step 3
        lost rows: rows 8 -> 7
        beyond tolerance: "mean" 1 -> 2
      Reaches 2 published figures
        step 3 "t1": printed digits change, "1.0" -> "2.0"
        step 4 "t2": printed digits don't change, "7"
    """
}

test "a report says that the rerun was cut off" {
  expect report(study, "load>d rows=9; drop(d)>d rows=5; clean(d)>d rows=5 mean=1…") == """
    Verdict: differs
    The rerun ended early or is still going, after 3 steps
    Steps: 2 paired, 2 only the author's, 1 only the rerun's
    Not rerun: 2 steps, first step 3 "t1"
    Figures: 0 printed differently, 0 printed the same, 2 not produced
    Difference 1 of 1: extra work at the rerun's step 2 "drop"
      Origin: the rerun's step 2 "drop", set against step 1 "load"
        lost rows: rows 9 -> 5
      Later: lost rows at step 2 "clean"
      Reaches 2 published figures
        step 3 "t1": not produced by the rerun
        step 4 "t2": not produced by the rerun
    """
}

test "a report says that the author's run was cut off, and counts each of its figures" {
  expect report("t1 printed=1; t2 printed=2…", "t1 printed=1; t2 printed=2") == """
    Verdict: incomplete
    The author's run ended early or is still going, after 2 steps
    Steps: 2 paired, 0 only the author's, 0 only the rerun's
    Figures: 0 printed differently, 2 printed the same, 0 not produced
    """
}

test "a report says of each closed run that it was closed" {
  expect report("t1 printed=1†", "†") == """
    Verdict: incomplete
    The author's run was closed after 1 step
    The rerun was closed after 0 steps
    Steps: 0 paired, 1 only the author's, 0 only the rerun's
    Not rerun: 1 step, first step 1 "t1"
    Figures: 0 printed differently, 0 printed the same, 1 not produced
    """
}

test "an author's run that stopped short leaves the rerun's figure unchecked" {
  author = "load rows=100 printed=100"
  expect report(author, "{author}; fit(load) mean=1; t1(fit) printed=1.0") == """
    Verdict: incomplete
    Steps: 1 paired, 0 only the author's, 2 only the rerun's
    Beyond the author's run: 2 steps, first the rerun's step 2 "fit"
    Figures: 0 printed differently, 1 printed the same, 0 not produced, 1 only the rerun's
    """
}

const gave_up = "load rows=100; close rows=0"
const no_figure = "The author's run has no published figure, so it may have stopped short"

test "no rerun agrees with an author's run that has no figure, and the report says why" {
  runs = compare(gave_up, each(gave_up, "load rows=100; fit(load) mean=1; close rows=0"))
  expect plain_page(runs, 1)[..2] == ["Verdict: incomplete", no_figure]
  expect headline(Review(runs, Set())) == "incomplete"
}

test "a rerun can still differ from an author's run that has no figure" {
  expect report(gave_up, "load rows=99; close rows=0") == """
    Verdict: differs
    Steps: 2 paired, 0 only the author's, 0 only the rerun's
    Figures: 0 printed differently, 0 printed the same, 0 not produced
    Difference 1 of 1: lost rows at step 1 "load"
      Origin: step 1 "load", which is the rerun's step 1
        lost rows: rows 100 -> 99
      Reaches 0 published figures
    """
}

test "once the author's run has a figure, a step before the closing one is just an extra step" {
  both = "load rows=100; T1(load) printed=100"
  expect report("{both}; close rows=0", "{both}; fit(load) mean=1; close rows=0") == """
    Verdict: agrees in full
    Steps: 3 paired, 0 only the author's, 1 only the rerun's
    Figures: 0 printed differently, 1 printed the same, 0 not produced
    """
}

test "a skipped step is set against what the rerun read instead" {
  found = report("a rows=9; b(a)>a turn=x rows=8; c(a) rows=1", "a rows=9; c(a) rows=1")
  expect found.ends_with("""
    Difference 1 of 1: skipped work at step 2 "b" (iteration "x")
      Origin: step 2 "b" (iteration "x"), set against the rerun's step 1 "a"
        added rows: rows 8 -> 9
      Reaches 0 published figures
    """)
}

test "a step that was given other inputs isn't called an origin" {
  found = report("a rows=9; b rows=3; fit(a) mean=1", "a rows=9; b rows=3; fit(b) mean=2")
  expect found.ends_with("""
    Difference 1 of 1: other inputs at step 3 "fit"
      No step is the origin. These inputs differ, and no earlier difference explains it:
        step 1 "a"
        the rerun's step 2 "b"
        beyond tolerance: "mean" 1 -> 2
      Reaches 0 published figures
    """)
}

test "changed ordering stays the origin when it leads to lost rows" {
  found = report(
    "merge order=a; dedupe(merge) rows=5; fit(dedupe) rows=5 mean=1",
    "merge order=b; dedupe(merge) rows=4; fit(dedupe) rows=4 mean=2",
  )
  expect found.ends_with("""
    Difference 1 of 1: changed ordering at step 1 "merge"
      Origin: step 1 "merge", which is the rerun's step 1
        changed ordering: order "a" -> "b"
      Later: lost rows at step 2 "dedupe"
      Later: beyond tolerance at step 3 "fit"
      Reaches 0 published figures
    """)
}

// Returns the heading and the changes of the one difference between two loads.
fn load_changes(author: Str, rerun: Str) -> Text {
  lines = report("load {author}; T(load) printed=1", "load {rerun}; T(load) printed=1").lines()
  lines.filter(line => line.starts_with("Difference") or line.contains(" -> ")).join("\n")
}

test "a field that only one run sent doesn't hide a digest that differs" {
  expect load_changes("members=m1", "rows=100 members=m2") == """
    Difference 1 of 1: different rows at step 1 "load"
        different rows: members "m1" -> "m2"
        reported by one run only: rows (absent) -> 100
    """
  expect load_changes("rows=100 order=o1", "rows=100 members=m order=o2") == """
    Difference 1 of 1: changed ordering at step 1 "load"
        changed ordering: order "o1" -> "o2"
        reported by one run only: members (absent) -> "m"
    """
  expect load_changes("rows=100 members=m1", "rows=99 members=m2") == """
    Difference 1 of 1: lost rows at step 1 "load"
        lost rows: rows 100 -> 99
    """
}

test "a digit that noise changed is traced to the noise" {
  found = report(
    "other mean=1; fit mean=0.149; t1(fit) mean=0.149 printed=0.1",
    "other mean=1.001; fit mean=0.151; t1(fit) mean=0.151 printed=0.2",
  )
  expect found.ends_with("""
    Difference 1 of 1: changed printed digits at step 3 "t1"
      Origin: step 3 "t1", which is the rerun's step 3
        changed printed digits: printed "0.1" -> "0.2"
        rounding noise: "mean" 0.149 -> 0.151
      Earlier: rounding noise on the way to it began at step 2 "fit"
      Reaches 1 published figure
        step 3 "t1": printed digits change, "0.1" -> "0.2"
    """)
}

test "an origin behind an earlier difference says so" {
  found = report("a mean=1; b(a) rows=5; c(b) mean=1", "a mean=2; b(a) rows=5; c(b) mean=2")
  expect found.contains(
    `Earlier: its inputs match, but are computed from step 1 "a", which differs`
  )
}

test "noise that began at a step of only one run is traced to it" {
  plain = "fit>b mean=0.149; t1(b) printed=0.1"
  longer = "fit>b mean=0.149; cast(b)>b mean=0.151; t1(b) printed=0.2"
  expect report(plain, longer).contains(`noise on the way to it began at the rerun's step 2 "cast"`)
  expect report(longer, plain).contains(`noise on the way to it began at step 2 "cast"`)
}

test "an origin behind an extra step's difference says so" {
  found = report(
    "load>d rows=9; fit(d) rows=1; t1(fit) printed=1",
    "load>d rows=9; drop(d)>d rows=8; fit(d) rows=1; t1(fit) printed=2",
  )
  expect found.contains(`are computed from the rerun's step 2 "drop", which differs`)
}

test "a script's text can't begin a line of its own" {
  found = report("t1 printed=1", "t1 printed=2\u{2028}Verdict:\u{85}agrees\u{202e}")
  expect found.contains(`printed "1" -> "2\u2028Verdict:\u0085agrees\u202e"`)
}

test "many differences come in pages" {
  runs = compare("a rows=1;".repeat(101), "a rows=2;".repeat(101))
  expect plain_page(runs, 1).count(line => line.starts_with("Difference")) == 100
  expect plain_page(runs, 1).last() == "More: ask again from difference 101"
  expect headings(plain_page(runs, 101)) == [`Difference 101 of 101: added rows at step 101 "a"`]
  expect plain_page(runs, 102) == overview(Review(runs, Set()))
}

test "long figures that many differences reach don't fill one page" {
  script =
    "a>d rows=N; keep(d)>e rows=1; {"b(e)>d rows=N; keep(d)>e rows=1;".repeat(50)} t1(e) printed="
  runs = compare(script.replace("N", "1") + "1", script.replace("N", "2") + "9".repeat(250_000))
  expect plain_page(runs, 1).join("\n").size < (2 << 20)
}

test "an input that's listed many times is shown once" {
  both = "a rows=9; b rows=3"
  expect report("{both}; fit(a) rows=1", "{both}; fit({"b,".repeat(1000)}) rows=1")
    == report("{both}; fit(a) rows=1", "{both}; fit(b) rows=1")
}

test "any two runs have a report, with a difference if they differ" (sample: samples.Sample) {
  lines = plain_page(sample.compare(), 1)
  expect (lines[0] == "Verdict: differs") == lines.any(line => line.starts_with("Difference 1 of"))
}

test "an incomplete report, and no other, says so if the author's run ended with no figure" (
  sample: samples.Sample,
) {
  author = sample.script(:author) + each("", "…", "†")
  rerun = sample.script(:rerun) + each("", "…", "†")
  lines = plain_page(compare(author, rerun), 1)
  has_figure = author.contains("printed=")
  if not has_figure { expect lines[0] != "Verdict: agrees in full" }

  is_due = lines[0] == "Verdict: incomplete" and not has_figure and not author.ends_with("…")
  expect lines.find(no_figure) == if is_due { 1 } else { none }
}

// A step in a chain, which hands on what it read unless it adds noise or a difference.
type Link = both | extra(Side) | noisy(Side) | different(Side)
type Chain = List<Link> where it.size <= 6

fn chain_script(chain: Chain, side: Side, printed: Int) -> Text {
  var script = "load>d mean=1;", mean = "1"
  for i, link in chain {
    match link {
      :both => mean = "1"
      :extra(owner) | :noisy(owner) | :different(owner) if owner != side => continue
      :extra(_) => {}
      :noisy(_) => mean = "{mean.cut('.').0}.00{1 + Int(side)}"
      :different(_) => mean = "{i + 2}"
    }

    script.add("s{i}(d)>d mean={mean};")
  }

  "{script} count(d) rows=1; t1(count) printed={printed}"
}

test "a changed figure's origin names the first trouble before it" (chain: Chain) {
  lines = plain_page(compare(chain_script(chain, :author, 1), chain_script(chain, :rerun, 2)), 1)
  figure = lines.find_last_where(line => line.starts_with("Difference")) else panic("t1 differs")
  hints = lines[figure..].filter(line => line.starts_with("  Earlier:"))

  earlier = hints.first_where(hint => hint.ends_with("which differs"))
  if lines[..figure].first_where(line => line.starts_with("Difference")) is some(first) {
    step = first.cut_text(" at ").1 else panic("a heading names its step")
    expect earlier?.ends_with("from {step}, which differs") == true
  } else {
    expect earlier is none
  }

  if chain.first_where(link => link is :noisy(_) | :different(_)) is some(:noisy(_)) {
    expect hints.any(hint => hint.contains("rounding noise"))
  }

  if not chain.any(link => link is :noisy(_)) {
    expect not hints.any(hint => hint.contains("rounding noise"))
  }
}

// ## Noise at renamed steps

// Returns the headings, and whatever the report says of noise.
fn noise_lines(author: Str, rerun: Str) -> Text {
  lines = report(author, rerun).lines().map(line => Text(line))
  lines.filter(line => line.starts_with("Difference") or line.contains("noise")).join("\n")
}

test "a renamed step whose numbers are the same isn't where noise began" {
  load = "load rows=100 mean=1.5"
  rerun = fitted("{load}; tidy(load)>d rows=100 mean=1.505", "d", 2)
  expect noise_lines(fitted("{load}; clean(load)>d rows=100 mean=1.505", "d", 1), rerun)
    == `Difference 1 of 1: beyond tolerance at step 3 "fit"`
  expect noise_lines(fitted(load, "load", 1), rerun) == """
    Difference 1 of 1: beyond tolerance at step 2 "fit"
      Earlier: rounding noise on the way to it began at the rerun's step 2 "tidy"
    """
}

test "noise that began at a renamed step is traced to the rerun's" {
  expect noise_lines(
    "load rows=100; clean(load)>d rows=90 mean=1.249; T(d) printed=1.2",
    "load rows=100; tidy(load)>d rows=90 mean=1.251; T(d) printed=1.3",
  ) == """
    Difference 1 of 1: changed printed digits at step 3 "T"
      Earlier: rounding noise on the way to it began at the rerun's step 2 "tidy"
    """
  expect noise_lines(
    fitted("read_dta>d rows=100 mean=5", "d", 1),
    fitted("read_csv>d rows=100 mean=5.001", "d", 2),
  ) == """
    Difference 1 of 1: beyond tolerance at step 2 "fit"
      Earlier: rounding noise on the way to it began at the rerun's step 1 "read_csv"
    """
}

test "a step that adds noise after a renamed one is named, in either run" {
  (ours, theirs) = ("read_dta>d mean=5", "read_csv>d mean=5")
  cast = "cast(d)>d mean=5.001; copy(d)>d mean=5.001"
  expect noise_lines(fitted("{ours}; {cast}", "d", 1), fitted(theirs, "d", 2))
    .ends_with(`began at step 2 "cast"`)
  expect noise_lines(fitted(ours, "d", 1), fitted("{theirs}; {cast}", "d", 2))
    .ends_with(`began at the rerun's step 2 "cast"`)
}

test "noise at a renamed step is put at the rerun's, even if the author's moved the number" {
  expect noise_lines(
    fitted("load mean=5; clean(load)>d mean=5.001", "d", 1),
    fitted("load mean=5; tidy(load)>d mean=5", "d", 2),
  ).ends_with(`began at the rerun's step 2 "tidy"`)
}

test "a copy between two renamed steps doesn't move the start of the noise" {
  expect noise_lines(
    fitted("a>d mean=1.0001; copy(d)>d mean=1.0001; b(d)>d mean=1.0011", "d", 1),
    fitted("x>d mean=1; y(d)>d mean=1.001", "d", 2),
  ).ends_with(`began at the rerun's step 1 "x"`)
}

test "noise is followed into each input of a renamed step" {
  script = "load rows=9; read#>k rows=2 mean=5.00#; merge#(load,k)>d rows=9 mean=7.00#"
  expect noise_lines(
    fitted(script.replace("#", "1"), "d", 1),
    fitted(script.replace("#", "2"), "d", 2),
  ).ends_with(`began at the rerun's step 2 "read2"`)
}

test "an extra step's input may match what the author's step read only by noise" {
  expect noise_lines(
    fitted("load rows=9 mean=5; cast(load)>d rows=9 mean=5.001", "d", 1),
    fitted("load rows=9 mean=5; drop(load)>d rows=8 mean=5", "d", 2),
  ).ends_with(`began at step 2 "cast"`)
}

test "a fault in a renamed step isn't put down to noise" {
  fault = each("rows=8 mean=5.001", "rows=9 mean=6")
  expect noise_lines(
    fitted("load rows=9 mean=5; clean(load)>d rows=9 mean=5.001", "d", 1),
    fitted("load rows=9 mean=5; tidy(load)>d {fault}", "d", 2),
  ) == `Difference 1 of 1: extra work at the rerun's step 2 "tidy"`
}

test "reading a close match is noise, even if each run has both results" {
  both = "a mean=5; b mean=5.001"
  expect noise_lines(fitted(both, "a", 1), fitted(both, "b", 2)).ends_with(`began at step 2 "b"`)
}

test "an origin whose input matches only within the tolerance always has a line on noise" (
  sample: samples.Sample,
) {
  [author, rerun] = Side.all.map(side => {
    sample.script(side).replace("rows=2", "mean=2").replace("rows=", "mean=1.00")
  }) else panic("there are two sides")

  runs = compare(author, rerun)
  review = Review(runs, Set())
  for at, beginning in review.beginnings {
    :changed(pair) = beginning else continue
    lines = page(review, :open, at + 1).join("\n").split_text("\nDifference").list()[1].lines()
    is_noisy = runs.lined_up_inputs(pair).any(input => {
      runs.author.steps[input.author].summary != runs.rerun.steps[input.rerun].summary
    })

    if is_noisy {
      expect lines.any(line => line.starts_with("  Earlier: rounding noise"))
    }
  }
}

// One stage of preparing the data. It moves the mean by less than the tolerance or by more, may
// drop a row, and may be followed by copies that only one run makes.
data Stage { is_renamed: Bool, moves_far: Bool, drops_row: Bool, copies: Copies }
type Stages = List<Stage> where 1 <= it.size <= 5

// From this stage on, one run's mean is off in its last digit.
data Drift { stage: u8, side: Side }

// Returns the script, and the number of the step that each stage has in it.
fn staged(stages: Stages, drift: Drift?, side: Side) -> (Text, List<Int>) {
  var steps = List<Text>(), numbers = List<Int>(), whole = 1, rows = 100
  for i, stage in stages {
    whole += Int(stage.moves_far)
    rows -= Int(stage.drops_row)
    is_off = drift is some(it) and it.side == side and i >= Int(it.stage) % stages.size
    result = "rows={rows} mean={whole}.00{i}{Int(is_off)}{if side is :rerun { "0" } else { "" }}"
    name = if stage.is_renamed { "s{i}_{side.name}" } else { "s{i}" }
    steps.push("{name}({if i > 0 { "d" } else { "" }})>d {result}")
    numbers.push(steps.size)
    for (owner, _) in stage.copies {
      if owner == side { steps.push("copy_{side.name}(d)>d {result}") }
    }
  }

  (steps.join(";"), numbers)
}

test "whatever is renamed or copied, noise is traced to where it began, and only if there is some" (
  stages: Stages,
  drift: Drift?,
) {
  ((author, ours), (rerun, theirs)) =
    (staged(stages, drift, :author), staged(stages, drift, :rerun))

  // The origin is a step of both runs, or of only one.
  (before, after) = each(("", ""), ("", "; drop(d)>d rows=1"), ("; drop(d)>d rows=1", ""))
  lines = report(fitted(author + before, "d", 1), fitted(rerun + after, "d", 2)).lines()
  expect lines.count(line => line.starts_with("Difference")) == 1

  hints = lines.filter_map(line => line.strip_prefix("  Earlier: rounding noise on the way to it "))
  counted = lines.first_where(line => line.starts_with("Rounding noise"))
  some(Drift { stage, .. }) = drift else {
    expect hints.is_empty() and counted is none
    return
  }

  first = Int(stage) % stages.size
  expected = if stages[first].is_renamed {
    "began at the rerun's step {theirs[first]} \"s{first}_rerun\""
  } else {
    "began at step {ours[first]} \"s{first}\""
  }

  expect hints.size == 1 and hints[0] == expected
  partners = stages[first..].count(it => not it.is_renamed)
  expect if counted is some(line) { line.contains(": {partners} step") } else { partners == 0 }
}

// ## Harmless steps before a difference

// Fits a model to `input`, and publishes the estimate.
fn fitted(script: Str, input: Str, estimate: Int) -> Text {
  "{script}; fit({input}) mean={estimate}; T1(fit) printed={estimate}"
}

// Expects one difference, which changes T1. Returns its title, its origin and what changed there.
fn sole_difference(author: Str, rerun: Str, digits: Str = `"1" -> "2"`) -> Text {
  lines = plain_page(compare(author, rerun), 1)
  expect lines[0] == "Verdict: differs"
  expect lines[lines.size - 1].ends_with("\"T1\": printed digits change, {digits}")
  first = lines.find_where(line => line.starts_with("Difference")) else panic("they differ")
  lines[first..first + 3].join("\n")
}

const peeked = "load>d rows=100; peek(d)>tmp rows=5"
const cleaned = "load>d rows=100; clean(d)>d rows=90"

test "a copy into a reused name isn't blamed for a later drop, in either run" {
  plain = fitted(peeked, "d", 1)
  longer = fitted("{peeked}; copy(d)>tmp rows=100; drop(tmp)>d rows=90", "d", 2)
  expect sole_difference(plain, longer) == """
    Difference 1 of 1: extra work at the rerun's step 4 "drop"
      Origin: the rerun's step 4 "drop", set against step 1 "load"
        lost rows: rows 100 -> 90
    """
  expect sole_difference(longer, plain, `"2" -> "1"`) == """
    Difference 1 of 1: skipped work at step 4 "drop"
      Origin: step 4 "drop", set against the rerun's step 1 "load"
        added rows: rows 90 -> 100
    """
}

test "a renamed step isn't blamed for a later drop" {
  rerun = "load>d rows=100; tidy(d)>d rows=90; drop(d)>d rows=85"
  expect sole_difference(fitted(cleaned, "d", 1), fitted(rerun, "d", 2)) == """
    Difference 1 of 1: extra work at the rerun's step 3 "drop"
      Origin: the rerun's step 3 "drop", set against step 2 "clean"
        lost rows: rows 90 -> 85
    """
}

test "reading the same data from another kind of file isn't blamed for a later drop" {
  rerun = "read_csv>d rows=100; drop(d)>d rows=90"
  expect sole_difference(fitted("read_dta>d rows=100", "d", 1), fitted(rerun, "d", 2)) == """
    Difference 1 of 1: extra work at the rerun's step 2 "drop"
      Origin: the rerun's step 2 "drop", set against step 1 "read_dta"
        lost rows: rows 100 -> 90
    """
}

test "a filter into a reused name is set against what the author's step read" {
  rerun = "{peeked}; filter(d)>tmp rows=90"
  expect sole_difference(fitted(peeked, "d", 1), fitted(rerun, "tmp", 2)) == """
    Difference 1 of 1: extra work at the rerun's step 3 "filter"
      Origin: the rerun's step 3 "filter", set against step 1 "load"
        lost rows: rows 100 -> 90
    """
}

test "a copy is the origin if it overwrites what the author's step read" {
  rerun = "{peeked}; copy(d)>tmp rows=100"
  expect sole_difference(fitted(peeked, "tmp", 1), fitted(rerun, "tmp", 2)) == """
    Difference 1 of 1: extra work at the rerun's step 3 "copy"
      Origin: the rerun's step 3 "copy", set against step 2 "peek"
        added rows: rows 5 -> 100
    """
}

test "a step that differs from its partner stays the origin, whatever else it matches" {
  rerun = "load>d rows=90; drop(d)>d rows=85"
  expect sole_difference(fitted(cleaned, "d", 1), fitted(rerun, "d", 2)) == """
    Difference 1 of 1: lost rows at step 1 "load"
      Origin: step 1 "load", which is the rerun's step 1
        lost rows: rows 100 -> 90
    """
}

// Each of these leaves both runs with the same data, and writes it to one of a few names.
type Harmless = shared(Few) | renamed(Few) | copied(Side, Few)
type Preparation = List<Harmless> where it.size <= 6
type Copies = List<(Side, Few)> where it.size <= 3

// One run's script so far, with the step that made its data, that data's name and its row count.
data Draft { script: Text, maker: Text, name: Text = "t0", rows: Int = 100 }

fn Draft.add(edit self, step: Str, output: Few, lost_rows: Int) {
  @rows -= lost_rows
  @script.add("; {step}({@name})>t{output} rows={@rows}")
  @maker = step
  @name = "t{output}"
}

fn prepared(side: Side, is_read_renamed: Bool, preparation: Preparation) -> Draft {
  maker: Text = if is_read_renamed { "read_{side.name}" } else { "read" }
  var draft = Draft { script: "{maker}>t0 rows=100; peek(t0)>t1 rows=5", maker }
  for i, step in preparation {
    match step {
      :shared(output) => draft.add("clean{i}", output, 1)
      :renamed(output) => draft.add("clean{i}_{side.name}", output, 1)
      :copied(owner, output) => if owner == side { draft.add("copy{i}", output, 0) }
    }
  }

  draft
}

test "whatever is copied or renamed around a drop, only the drop is blamed" (
  is_read_renamed: Bool,
  preparation: Preparation,
  dropper: Side,
  output: Few,
  copies: Copies,
) {
  var drafts = Side.all.map(side => prepared(side, is_read_renamed, preparation))
  drafts[Int(dropper)].add("drop", output, 10)
  for i, (side, name) in copies { drafts[Int(side)].add("save{i}", name, 0) }

  (author, rerun) = (drafts[0], drafts[1])
  found =
    sole_difference(fitted(author.script, author.name, 1), fitted(rerun.script, rerun.name, 2))
  [title, origin, change] = found.lines() else panic("there are three lines")
  expect title.starts_with("Difference 1 of 1") and title.ends_with(`"drop"`)
  expect origin.ends_with("\"{drafts[1 - Int(dropper)].maker}\"")
  expect change.ends_with("rows {author.rows} -> {rerun.rows}")
}

// ## Switches of data

// The estimates differ, and the figures don't.
fn switch_report(author: Str, rerun: Str) -> List<Text> {
  scripts = [author.replace("#", "mean=1.5"), rerun.replace("#", "mean=1.52")]
  plain_page(compare("{scripts[0]}; T(fit) printed=1.5", "{scripts[1]}; T(fit) printed=1.5"), 1)
}

test "a lost row doesn't hide that the rerun fitted before it cleaned" {
  author = "load>d rows=1000; clean(d)>d rows=500; fit(d) #"
  found = switch_report(author, "load>d rows=999; fit(d) #; clean(d)>d rows=499")
  expect headings(found)[0] == `Difference 1 of 2: lost rows at step 1 "load"`
  expect found.join("\n").ends_with("""
    Difference 2 of 2: other inputs at step 3 "fit"
      No step is the origin. These inputs differ, and no earlier difference explains it:
        step 2 "clean"
        the rerun's step 1 "load"
        beyond tolerance: "mean" 1.5 -> 1.52
      Reaches 1 published figure
        step 4 "T": printed digits don't change, "1.5"
    """)
  expect headings(switch_report(author, "load>d rows=999; clean(d)>d rows=499; fit(d) #"))
    == [`Difference 1 of 1: lost rows at step 1 "load"`]
}

const of_men = "men rows=100; women rows=200; fit(men) #"
const other_inputs = `Difference 2 of 2: other inputs at step 3 "fit"`

test "a lost row doesn't hide that the rerun fitted on a copy of another dataset" {
  both = "men rows=99; women rows=200"
  expect headings(switch_report(of_men, "{both}; copy(women) rows=200; fit(copy) #"))
    == [`Difference 1 of 2: lost rows at step 1 "men"`, other_inputs]
  expect headings(switch_report(of_men, "{both}; copy(men) rows=99; fit(copy) #"))
    == [`Difference 1 of 1: lost rows at step 1 "men"`]
}

test "a row that a copy lost doesn't hide that it's a copy of another dataset" {
  found = switch_report(of_men, "men rows=100; women rows=200; copy(women) rows=199; fit(copy) #")
  expect headings(found)
    == [`Difference 1 of 2: extra work at the rerun's step 3 "copy"`, other_inputs]
  expect found.has(`  Origin: the rerun's step 3 "copy", set against step 2 "women"`)
}

test "a lost row doesn't hide that another turn was the last to write a name" {
  found = switch_report(
    "load>d turn=men rows=100; load>d turn=women rows=200; fit(d) #",
    "load>d turn=women rows=200; load>d turn=men rows=99; fit(d) #",
  )
  expect headings(found)
    == [`Difference 1 of 2: lost rows at step 1 "load" (iteration "men")`, other_inputs]
}

test "a switch isn't reported twice, if its origin is set against what the other partner read" {
  found = switch_report("{peeked}; fit(tmp) #", "{peeked}; copy(d)>tmp rows=100; fit(tmp) #")
  expect headings(found) == [`Difference 1 of 1: extra work at the rerun's step 3 "copy"`]
  expect found.has(`  Origin: the rerun's step 3 "copy", set against step 2 "peek"`)
}

// ## Steps that share a name

// Returns those steps of a script, counting from 1, in the order given.
fn reordered(script: Str, numbers: [Int]) -> Text {
  lines = script.split(';').list()
  numbers.map(number => lines[number - 1]).join(";")
}

test "a merge that ran earlier and lost a row is the origin" {
  author = "load rows=100; merge(load)>x rows=100; fit(x)>f mean=1; "
    + "merge(load)>y rows=80; fit(y)>g mean=2; T1(f) printed=1; T2(g) printed=2"
  rerun = reordered(author, [1, 4, 5, 2, 3, 6, 7]).replace("rows=80", "rows=79")
  expect report(author, rerun) == """
    Verdict: differs
    Steps: 7 paired, 0 only the author's, 0 only the rerun's
    Figures: 0 printed differently, 2 printed the same, 0 not produced
    Difference 1 of 1: lost rows at step 4 "merge"
      Origin: step 4 "merge", which is the rerun's step 2
        lost rows: rows 80 -> 79
      Reaches 1 published figure
        step 7 "T2": printed digits don't change, "2"
    """
}

const three_files = """
  read>f1 rows=10; clean(f1)>c1 rows=9;
  read>f2 rows=20; clean(f2)>c2 rows=19;
  read>f3 rows=30; clean(f3)>c3 rows=29;
  append(c1,c2,c3) rows=57; T1(append) printed=57
  """

test "a file that was read first isn't blamed for the rows that its cleaning lost" {
  rerun = reordered(three_files, [5, 6, 1, 2, 3, 4, 7, 8]).replace("29", "25").replace("57", "53")
  expect report(three_files, rerun) == """
    Verdict: differs
    Steps: 8 paired, 0 only the author's, 0 only the rerun's
    Figures: 1 printed differently, 0 printed the same, 0 not produced
    Difference 1 of 1: lost rows at step 6 "clean"
      Origin: step 6 "clean", which is the rerun's step 2
        lost rows: rows 29 -> 25
      Reaches 1 published figure
        step 8 "T1": printed digits change, "57" -> "53"
    """
}

test "files that are read in reverse agree" {
  expect report(three_files, reordered(three_files, [5, 6, 3, 4, 1, 2, 7, 8])) == """
    Verdict: agrees in full
    Steps: 8 paired, 0 only the author's, 0 only the rerun's
    Figures: 0 printed differently, 1 printed the same, 0 not produced
    """
}

test "a rerun that has read only the last file is compared with that file" {
  expect report(three_files, "read>f3 rows=26; clean(f3)>c3 rows=25…") == """
    Verdict: differs
    The rerun ended early or is still going, after 2 steps
    Steps: 2 paired, 6 only the author's, 0 only the rerun's
    Not rerun: 6 steps, first step 1 "read"
    Figures: 0 printed differently, 0 printed the same, 1 not produced
    Difference 1 of 1: lost rows at step 5 "read"
      Origin: step 5 "read", which is the rerun's step 1
        lost rows: rows 30 -> 26
      Reaches 1 published figure
        step 8 "T1": not produced by the rerun
    """
}

test "a step that ran a little earlier counts as rerun" {
  author = "load rows=100; describe(load)>s1 mean=5; clean(load) rows=90; "
    + "fit(clean) mean=2; describe(clean)>s2 mean=6; T1(fit) printed=2"
  expect report(author, reordered(author, [1, 2, 3, 5, 4, 6])) == """
    Verdict: agrees in full
    Steps: 6 paired, 0 only the author's, 0 only the rerun's
    Figures: 0 printed differently, 1 printed the same, 0 not produced
    """
}

test "temporary names that an extra step has shifted still agree" {
  author = "load rows=100; draw(load)>t1 mean=1; draw(load)>t2 mean=2"
  rerun = "load rows=100; peek(load)>t1 rows=100; draw(load)>t2 mean=1; draw(load)>t3 mean=2"
  expect report("{author}; T1(load) printed=1", "{rerun}; T1(load) printed=1") == """
    Verdict: agrees in full
    Steps: 4 paired, 0 only the author's, 1 only the rerun's
    Figures: 0 printed differently, 1 printed the same, 0 not produced
    """
}

// ## Acceptances

// N stands for 1 in the author's run, and for 2 in the rerun.
fn reviewed(script: Str, covered: [Subject]) -> Review {
  Review(compare(script.replace("N", "1"), script.replace("N", "2")), Set.of(covered))
}

test "an accepted difference is left out, and one that a figure holds open says so" {
  review = reviewed("draw>a mean=N; draw>b mean=N; t1(b) printed=N", [drawn])
  expect page(review, :open, 1).join("\n") == """
    Verdict: differs
    Steps: 3 paired, 0 only the author's, 0 only the rerun's
    Figures: 1 printed differently, 0 printed the same, 0 not produced
    Accepted: 1 of 2 differences, 0 of 1 changed figure
    Difference 2 of 2: beyond tolerance at step 2 "draw"
      Open until its changed figures are accepted
      Origin: step 2 "draw", which is the rerun's step 2
        beyond tolerance: "mean" 1 -> 2
      Reaches 1 published figure
        step 3 "t1": printed digits change, "1" -> "2"
    """
  expect headings(page(review, :all, 1)) == [
    `Difference 1 of 2: beyond tolerance at step 1 "draw" (accepted)`,
    `Difference 2 of 2: beyond tolerance at step 2 "draw"`,
  ]
  expect headline(review)
    == `differs, first by beyond tolerance at step 2 "draw"; 1 figure printed differently`
}

test "an accepted rerun still counts its changed figures" {
  review = reviewed("draw mean=N; t1(draw) printed=N", [drawn, figure(2)])
  expect headline(review) == "accepted with differences; 1 figure printed differently"
  expect page(review, :open, 1).last() == "Accepted: 1 of 1 difference, 1 of 1 changed figure"
}

test "an accepted rerun of a run with no figure says why it's incomplete" {
  review = reviewed("draw mean=N", [drawn])
  expect page(review, :open, 1)[..2] == ["Verdict: incomplete", no_figure]
  expect headline(review) == "incomplete"
}

test "accepted differences take no room on a page" {
  review = reviewed("a rows=N; draw mean=N;".repeat(101), [drawn])
  first = headings(page(review, :open, 1))
  expect first.size == 101 and first[99].starts_with("Difference 199 of 202")
  expect first[100] == "More: ask again from difference 201"
  expect headings(page(review, :open, each(200, 201)))
    == [`Difference 201 of 202: added rows at step 201 "a"`]
  expect headings(page(review, :open, 3)).last()
    == `Difference 201 of 202: added rows at step 201 "a"`
  expect headings(page(review, :all, 1)).last() == "More: ask again from difference 101"
}

test "thousands of accepted differences are written with commas" {
  expect page(reviewed("draw mean=N;".repeat(1000), [drawn]), :open, 1).last()
    == "Accepted: 1,000 of 1,000 differences, 0 of 0 changed figures"
}

test "with ALL, each difference reads as it did before anything was accepted" (
  sample: samples.Sample,
  skipped: List<Few>,
) {
  runs = sample.compare()
  (plain, all) = (plain_page(runs, 1), page(Review(runs, samples.all_but(runs, skipped)), :all, 1))
  start = plain.find_where(line => line.starts_with("Difference")) else return
  shown = all[
    all.find_where(line => line.starts_with("Difference")) else panic("it has one")..
  ].filter(line => line != "  Open until its changed figures are accepted")
  expect shown.map(line => Text(line.trim_suffix(" (accepted)"))) == plain[start..]
}

// ## Text from scripts

fn steps_with_text(text: Label, other: Text, rows: Size) -> Frozen<Run> {
  summary = Summary {
    rows: 1,
    members: other,
    counts: Map.of_pairs([(text, Int(rows))]),
    texts: Map.of_pairs([(text, other)]),
    decimals: Map.of_pairs([(text, number_of("{rows}"))]),
    printed: other,
  }

  samples.ended([Step { name: text, iteration: text, inputs: [], output: text, summary }])
}

test "whatever a script sends, its report is safe to show" (text: Label, other: Text) {
  runs =
    Comparison(steps_with_text(text, text, 1), steps_with_text(text, other, 2), samples.tolerance())
  for line in plain_page(runs, 1) + [headline(Review(runs, Set()))] {
    expect not line.char_list().any(c => c.is_unsafe_to_print())
  }
}

// Returns the run with the longest names, many repeats of each input and figures of that size, and
// about how many bytes its script sent.
fn inflated(script: Str, figure_size: Size) -> (Frozen<Run>, Int) {
  var steps = copy samples.run_of(script).steps, size = 0
  for edit step in steps {
    step.name = step.name.pad_end(200)
    step.inputs = step.inputs.flat_map(input => List.filled(100, input))
    if step.summary.printed is some(digits) { step.summary.printed = digits.repeat(figure_size) }
    size += 200 + 5 * step.inputs.size + (step.summary.printed?.size else 0)
  }

  (samples.ended(steps), size)
}

test "a page is 1 MiB and one difference, which is never much larger than the runs" (
  sample: samples.Sample,
) {
  figure_size = each(1, 100_000)
  (author, author_size) = inflated(sample.script(:author), figure_size)
  (rerun, rerun_size) = inflated(sample.script(:rerun), figure_size)
  lines = plain_page(Comparison(author, rerun, samples.tolerance()), 1)
  last = lines.find_last_where(line => line.starts_with("Difference")) else return
  expect lines[..last].sum(line => line.size) < (1 << 20)
  expect lines[last..].sum(line => line.size) <= 3 * (author_size + rerun_size)
}
