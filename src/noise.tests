import ./report
import ./review { Review }
import ./samples { compare, Copies, fitted, report_text }

test "a digit that noise changed is traced to the noise" {
  found = report_text(
    "other mean=1; fit mean=0.149; t1(fit) mean=0.149 printed=0.1",
    "other mean=1.001; fit mean=0.151; t1(fit) mean=0.151 printed=0.2",
  )
  expect found.ends_with("""
    Difference 1 of 1: changed printed digits at step 3 "t1"
      Origin: step 3 "t1", which is the rerun's step 3
        changed printed digits: printed "0.1" -> "0.2"
        rounding noise: "mean" 0.149 -> 0.151
      Earlier: rounding noise on the way to it began at step 2 "fit"
      Reaches 1 published figure
        step 3 "t1": printed digits change, "0.1" -> "0.2"
    """)
}

test "noise that began at a step of only one run is traced to it" {
  plain = "fit>b mean=0.149; t1(b) printed=0.1"
  longer = "fit>b mean=0.149; cast(b)>b mean=0.151; t1(b) printed=0.2"
  expect report_text(plain, longer)
    .contains(`noise on the way to it began at the rerun's step 2 "cast"`)
  expect report_text(longer, plain).contains(`noise on the way to it began at step 2 "cast"`)
}

// ## Renamed steps

// Returns the headings, and whatever the report says of noise.
fn noise_lines(author: Str, rerun: Str) -> Text {
  lines = report_text(author, rerun).lines().map(line => Text(line))
  lines.filter(line => line.starts_with("Difference") or line.contains("noise")).join("\n")
}

test "a renamed step whose numbers are the same isn't where noise began" {
  load = "load rows=100 mean=1.5"
  rerun = fitted("{load}; tidy(load)>d rows=100 mean=1.505", "d", 2)
  expect noise_lines(fitted("{load}; clean(load)>d rows=100 mean=1.505", "d", 1), rerun)
    == `Difference 1 of 1: beyond tolerance at step 3 "fit"`
  expect noise_lines(fitted(load, "load", 1), rerun) == """
    Difference 1 of 1: beyond tolerance at step 2 "fit"
      Earlier: rounding noise on the way to it began at the rerun's step 2 "tidy"
    """
}

test "noise that began at a renamed step is traced to the rerun's" {
  expect noise_lines(
    "load rows=100; clean(load)>d rows=90 mean=1.249; T(d) printed=1.2",
    "load rows=100; tidy(load)>d rows=90 mean=1.251; T(d) printed=1.3",
  ) == """
    Difference 1 of 1: changed printed digits at step 3 "T"
      Earlier: rounding noise on the way to it began at the rerun's step 2 "tidy"
    """
  expect noise_lines(
    fitted("read_dta>d rows=100 mean=5", "d", 1),
    fitted("read_csv>d rows=100 mean=5.001", "d", 2),
  ) == """
    Difference 1 of 1: beyond tolerance at step 2 "fit"
      Earlier: rounding noise on the way to it began at the rerun's step 1 "read_csv"
    """
}

test "a step that adds noise after a renamed one is named, in either run" {
  (ours, theirs) = ("read_dta>d mean=5", "read_csv>d mean=5")
  cast = "cast(d)>d mean=5.001; copy(d)>d mean=5.001"
  expect noise_lines(fitted("{ours}; {cast}", "d", 1), fitted(theirs, "d", 2))
    .ends_with(`began at step 2 "cast"`)
  expect noise_lines(fitted(ours, "d", 1), fitted("{theirs}; {cast}", "d", 2))
    .ends_with(`began at the rerun's step 2 "cast"`)
}

test "noise at a renamed step is put at the rerun's, even if the author's moved the number" {
  expect noise_lines(
    fitted("load mean=5; clean(load)>d mean=5.001", "d", 1),
    fitted("load mean=5; tidy(load)>d mean=5", "d", 2),
  ).ends_with(`began at the rerun's step 2 "tidy"`)
}

test "a copy between two renamed steps doesn't move the start of the noise" {
  expect noise_lines(
    fitted("a>d mean=1.0001; copy(d)>d mean=1.0001; b(d)>d mean=1.0011", "d", 1),
    fitted("x>d mean=1; y(d)>d mean=1.001", "d", 2),
  ).ends_with(`began at the rerun's step 1 "x"`)
}

test "noise is followed into each input of a renamed step" {
  script = "load rows=9; read#>k rows=2 mean=5.00#; merge#(load,k)>d rows=9 mean=7.00#"
  expect noise_lines(
    fitted(script.replace("#", "1"), "d", 1),
    fitted(script.replace("#", "2"), "d", 2),
  ).ends_with(`began at the rerun's step 2 "read2"`)
}

test "an extra step's input may match what the author's step read only by noise" {
  expect noise_lines(
    fitted("load rows=9 mean=5; cast(load)>d rows=9 mean=5.001", "d", 1),
    fitted("load rows=9 mean=5; drop(load)>d rows=8 mean=5", "d", 2),
  ).ends_with(`began at step 2 "cast"`)
}

test "a fault in a renamed step isn't put down to noise" {
  fault = each("rows=8 mean=5.001", "rows=9 mean=6")
  expect noise_lines(
    fitted("load rows=9 mean=5; clean(load)>d rows=9 mean=5.001", "d", 1),
    fitted("load rows=9 mean=5; tidy(load)>d {fault}", "d", 2),
  ) == `Difference 1 of 1: extra work at the rerun's step 2 "tidy"`
}

test "reading a close match is noise, even if each run has both results" {
  both = "a mean=5; b mean=5.001"
  expect noise_lines(fitted(both, "a", 1), fitted(both, "b", 2)).ends_with(`began at step 2 "b"`)
}

test "an origin whose input matches only within the tolerance always has a line on noise" (
  sample: samples.Sample,
) {
  [author, rerun] = Side.all.map(side => {
    sample.script(side).replace("rows=2", "mean=2").replace("rows=", "mean=1.00")
  }) else panic("there are two sides")

  runs = compare(author, rerun)
  review = Review(runs, Set())
  for at, beginning in review.beginnings {
    :changed(pair) = beginning else continue
    lines =
      report.page(review, :open, at + 1).join("\n").split_text("\nDifference").list()[1].lines()
    is_noisy = runs.lined_up_inputs(pair).any(input => {
      runs.author.steps[input.author].summary != runs.rerun.steps[input.rerun].summary
    })

    if is_noisy {
      expect lines.any(line => line.starts_with("  Earlier: rounding noise"))
    }
  }
}

// One stage of preparing the data. It moves the mean by less than the tolerance or by more, may
// drop a row, and may be followed by copies that only one run makes.
data Stage { is_renamed: Bool, moves_far: Bool, drops_row: Bool, copies: Copies }
type Stages = List<Stage> where 1 <= it.size <= 5

// From this stage on, one run's mean is off in its last digit.
data Drift { stage: u8, side: Side }

// Returns the script, and the number of the step that each stage has in it.
fn staged(stages: Stages, drift: Drift?, side: Side) -> (Text, List<Int>) {
  var steps = List<Text>(), numbers = List<Int>(), whole = 1, rows = 100
  for i, stage in stages {
    whole += Int(stage.moves_far)
    rows -= Int(stage.drops_row)
    is_off = drift is some(it) and it.side == side and i >= Int(it.stage) % stages.size
    result = "rows={rows} mean={whole}.00{i}{Int(is_off)}{if side is :rerun { "0" } else { "" }}"
    name = if stage.is_renamed { "s{i}_{side.name}" } else { "s{i}" }
    steps.push("{name}({if i > 0 { "d" } else { "" }})>d {result}")
    numbers.push(steps.size)
    for (owner, _) in stage.copies {
      if owner == side { steps.push("copy_{side.name}(d)>d {result}") }
    }
  }

  (steps.join(";"), numbers)
}

test "whatever is renamed or copied, noise is traced to where it began, and only if there is some" (
  stages: Stages,
  drift: Drift?,
) {
  ((author, ours), (rerun, theirs)) =
    (staged(stages, drift, :author), staged(stages, drift, :rerun))

  // The origin is a step of both runs, or of only one.
  (before, after) = each(("", ""), ("", "; drop(d)>d rows=1"), ("; drop(d)>d rows=1", ""))
  lines = report_text(fitted(author + before, "d", 1), fitted(rerun + after, "d", 2)).lines()
  expect lines.count(line => line.starts_with("Difference")) == 1

  hints = lines.filter_map(line => line.strip_prefix("  Earlier: rounding noise on the way to it "))
  counted = lines.first_where(line => line.starts_with("Rounding noise"))
  some(Drift { stage, .. }) = drift else {
    expect hints.is_empty() and counted is none
    return
  }

  first = Int(stage) % stages.size
  expected = if stages[first].is_renamed {
    "began at the rerun's step {theirs[first]} \"s{first}_rerun\""
  } else {
    "began at step {ours[first]} \"s{first}\""
  }

  expect hints.size == 1 and hints[0] == expected
  partners = stages[first..].count(it => not it.is_renamed)
  expect if counted is some(line) { line.contains(": {partners} step") } else { partners == 0 }
}
