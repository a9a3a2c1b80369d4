import ./review { Subject }
import ./run { Run }
import ./samples { compare, drawn, Few, figure, headings, number_of, plain_page, report_text }
import ./step { Step }
import ./summary { Label, Summary }

const study = "load>d rows=9; clean(d)>d rows=8 mean=1; t1(d) printed=1.0; t2(d) printed=7"

test "a rerun that agrees says where its noise began" {
  expect report_text(study, study.replace("mean=1", "mean=1.001")) == """
    Verdict: agrees in full
    Steps: 4 paired, 0 only the author's, 0 only the rerun's
    Rounding noise: 1 step, first step 2 "clean"
    Figures: 0 printed differently, 2 printed the same, 0 not produced
    """
}

test "a difference has its origin, its changes and its figures" {
  rerun =
    "hello rows=1; load>d rows=9; clean(d)>d rows=7 mean=2; t1(d) printed=2.0; t2(d) printed=7"
  expect report_text(study, rerun) == """
    Verdict: differs
    Steps: 4 paired, 0 only the author's, 1 only the rerun's
    Figures: 1 printed differently, 1 printed the same, 0 not produced
    Difference 1 of 1: lost rows at step 2 "clean"
      Origin: step 2 "clean", which is the rerun's step 3
        lost rows: rows 8 -> 7
        beyond tolerance: "mean" 1 -> 2
      Reaches 2 published figures
        step 3 "t1": printed digits change, "1.0" -> "2.0"
        step 4 "t2": printed digits don't change, "7"
    """
}

test "a report says that the rerun was cut off" {
  expect report_text(study, "load>d rows=9; drop(d)>d rows=5; clean(d)>d rows=5 mean=1…") == """
    Verdict: differs
    The rerun ended early or is still going, after 3 steps
    Steps: 2 paired, 2 only the author's, 1 only the rerun's
    Not rerun: 2 steps, first step 3 "t1"
    Figures: 0 printed differently, 0 printed the same, 2 not produced
    Difference 1 of 1: extra work at the rerun's step 2 "drop"
      Origin: the rerun's step 2 "drop", set against step 1 "load"
        lost rows: rows 9 -> 5
      Later: lost rows at step 2 "clean"
      Reaches 2 published figures
        step 3 "t1": not produced by the rerun
        step 4 "t2": not produced by the rerun
    """
}

test "a report says that the author's run was cut off, and counts each of its figures" {
  expect report_text("t1 printed=1; t2 printed=2…", "t1 printed=1; t2 printed=2") == """
    Verdict: incomplete
    The author's run ended early or is still going, after 2 steps
    Steps: 2 paired, 0 only the author's, 0 only the rerun's
    Figures: 0 printed differently, 2 printed the same, 0 not produced
    """
}

test "a report says of each closed run that it was closed" {
  expect report_text("t1 printed=1†", "†") == """
    Verdict: incomplete
    The author's run was closed after 1 step
    The rerun was closed after 0 steps
    Steps: 0 paired, 1 only the author's, 0 only the rerun's
    Not rerun: 1 step, first step 1 "t1"
    Figures: 0 printed differently, 0 printed the same, 1 not produced
    """
}

test "an author's run that stopped short leaves the rerun's figure unchecked" {
  author = "load rows=100 printed=100"
  expect report_text(author, "{author}; fit(load) mean=1; t1(fit) printed=1.0") == """
    Verdict: incomplete
    Steps: 1 paired, 0 only the author's, 2 only the rerun's
    Beyond the author's run: 2 steps, first the rerun's step 2 "fit"
    Figures: 0 printed differently, 1 printed the same, 0 not produced, 1 only the rerun's
    """
}

const gave_up = "load rows=100; close rows=0"
const no_figure = "The author's run has no published figure, so it may have stopped short"

test "no rerun agrees with an author's run that has no figure, and the report says why" {
  runs = compare(gave_up, each(gave_up, "load rows=100; fit(load) mean=1; close rows=0"))
  expect plain_page(runs, 1)[..2] == ["Verdict: incomplete", no_figure]
  expect headline(Review(runs, Set())) == "incomplete"
}

test "a rerun can still differ from an author's run that has no figure" {
  expect report_text(gave_up, "load rows=99; close rows=0") == """
    Verdict: differs
    Steps: 2 paired, 0 only the author's, 0 only the rerun's
    Figures: 0 printed differently, 0 printed the same, 0 not produced
    Difference 1 of 1: lost rows at step 1 "load"
      Origin: step 1 "load", which is the rerun's step 1
        lost rows: rows 100 -> 99
      Reaches 0 published figures
    """
}

test "once the author's run has a figure, a step before the closing one is just an extra step" {
  both = "load rows=100; T1(load) printed=100"
  expect report_text("{both}; close rows=0", "{both}; fit(load) mean=1; close rows=0") == """
    Verdict: agrees in full
    Steps: 3 paired, 0 only the author's, 1 only the rerun's
    Figures: 0 printed differently, 1 printed the same, 0 not produced
    """
}

test "a skipped step is set against what the rerun read instead" {
  found = report_text("a rows=9; b(a)>a turn=x rows=8; c(a) rows=1", "a rows=9; c(a) rows=1")
  expect found.ends_with("""
    Difference 1 of 1: skipped work at step 2 "b" (iteration "x")
      Origin: step 2 "b" (iteration "x"), set against the rerun's step 1 "a"
        added rows: rows 8 -> 9
      Reaches 0 published figures
    """)
}

test "an extra step with data of its own is set against nothing" {
  rerun = "load>d rows=100; lookup rows=7; merge(d,lookup)>d rows=90; fit(d) mean=2"
  found =
    report_text("load>d rows=100; fit(d) mean=1; T(fit) printed=1", "{rerun}; T(fit) printed=1")
  expect found.contains("""
    Difference 1 of 1: extra work at the rerun's step 2 "lookup"
      Origin: the rerun's step 2 "lookup", whose data the other run doesn't have
      Later: beyond tolerance at step 2 "fit"
    """)
}

test "a step that was given other inputs isn't called an origin" {
  found = report_text("a rows=9; b rows=3; fit(a) mean=1", "a rows=9; b rows=3; fit(b) mean=2")
  expect found.ends_with("""
    Difference 1 of 1: other inputs at step 3 "fit"
      No step is the origin. These inputs differ, and no earlier difference explains it:
        step 1 "a"
        the rerun's step 2 "b"
        beyond tolerance: "mean" 1 -> 2
      Reaches 0 published figures
    """)
}

// Returns the heading and the changes of the one difference between two loads.
fn load_changes(author: Str, rerun: Str) -> Text {
  lines = report_text("load {author}; T(load) printed=1", "load {rerun}; T(load) printed=1").lines()
  lines.filter(line => line.starts_with("Difference") or line.contains(" -> ")).join("\n")
}

test "a field that only one run sent doesn't hide a digest that differs" {
  expect load_changes("members=m1", "rows=100 members=m2") == """
    Difference 1 of 1: different rows at step 1 "load"
        different rows: members "m1" -> "m2"
        reported by one run only: rows (absent) -> 100
    """
  expect load_changes("rows=100 order=o1", "rows=100 members=m order=o2") == """
    Difference 1 of 1: changed ordering at step 1 "load"
        changed ordering: order "o1" -> "o2"
        reported by one run only: members (absent) -> "m"
    """
  expect load_changes("rows=100 members=m1", "rows=99 members=m2") == """
    Difference 1 of 1: lost rows at step 1 "load"
        lost rows: rows 100 -> 99
    """
}

test "a script's text can't begin a line of its own" {
  found = report_text("t1 printed=1", "t1 printed=2\u{2028}Verdict:\u{85}agrees\u{202e}")
  expect found.contains(`printed "1" -> "2\u2028Verdict:\u0085agrees\u202e"`)
}

test "many differences come in pages" {
  runs = compare("a rows=1;".repeat(101), "a rows=2;".repeat(101))
  expect plain_page(runs, 1).count(line => line.starts_with("Difference")) == 100
  expect plain_page(runs, 1).last() == "More: ask again from difference 101"
  expect headings(plain_page(runs, 101)) == [`Difference 101 of 101: added rows at step 101 "a"`]
  expect plain_page(runs, 102) == overview(Review(runs, Set()))
}

test "long figures that many differences reach don't fill one page" {
  script =
    "a>d rows=N; keep(d)>e rows=1; {"b(e)>d rows=N; keep(d)>e rows=1;".repeat(50)} t1(e) printed="
  runs = compare(script.replace("N", "1") + "1", script.replace("N", "2") + "9".repeat(250_000))
  expect plain_page(runs, 1).join("\n").size < (2 << 20)
}

test "an input that's listed many times is shown once" {
  both = "a rows=9; b rows=3"
  expect report_text("{both}; fit(a) rows=1", "{both}; fit({"b,".repeat(1000)}) rows=1")
    == report_text("{both}; fit(a) rows=1", "{both}; fit(b) rows=1")
}

test "any two runs have a report, with a difference if they differ" (sample: samples.Sample) {
  lines = plain_page(sample.compare(), 1)
  expect (lines[0] == "Verdict: differs") == lines.any(line => line.starts_with("Difference 1 of"))
}

test "an incomplete report, and no other, says so if the author's run ended with no figure" (
  sample: samples.Sample,
) {
  author = sample.script(:author) + each("", "…", "†")
  rerun = sample.script(:rerun) + each("", "…", "†")
  lines = plain_page(compare(author, rerun), 1)
  has_figure = author.contains("printed=")
  if not has_figure { expect lines[0] != "Verdict: agrees in full" }

  is_due = lines[0] == "Verdict: incomplete" and not has_figure and not author.ends_with("…")
  expect lines.find(no_figure) == if is_due { 1 } else { none }
}

// ## Acceptances

// N stands for 1 in the author's run, and for 2 in the rerun.
fn reviewed(script: Str, covered: [Subject]) -> Review {
  Review(compare(script.replace("N", "1"), script.replace("N", "2")), Set.of(covered))
}

test "an accepted difference is left out, and one that a figure holds open says so" {
  review = reviewed("draw>a mean=N; draw>b mean=N; t1(b) printed=N", [drawn])
  expect page(review, :open, 1).join("\n") == """
    Verdict: differs
    Steps: 3 paired, 0 only the author's, 0 only the rerun's
    Figures: 1 printed differently, 0 printed the same, 0 not produced
    Accepted: 1 of 2 differences, 0 of 1 changed figure
    Difference 2 of 2: beyond tolerance at step 2 "draw"
      Open until its changed figures are accepted
      Origin: step 2 "draw", which is the rerun's step 2
        beyond tolerance: "mean" 1 -> 2
      Reaches 1 published figure
        step 3 "t1": printed digits change, "1" -> "2"
    """
  expect headings(page(review, :all, 1)) == [
    `Difference 1 of 2: beyond tolerance at step 1 "draw" (accepted)`,
    `Difference 2 of 2: beyond tolerance at step 2 "draw"`,
  ]
  expect headline(review)
    == `differs, first by beyond tolerance at step 2 "draw"; 1 figure printed differently`
}

test "an accepted rerun still counts its changed figures" {
  review = reviewed("draw mean=N; t1(draw) printed=N", [drawn, figure(2)])
  expect headline(review) == "accepted with differences; 1 figure printed differently"
  expect page(review, :open, 1).last() == "Accepted: 1 of 1 difference, 1 of 1 changed figure"
}

test "an accepted rerun of a run with no figure says why it's incomplete" {
  review = reviewed("draw mean=N", [drawn])
  expect page(review, :open, 1)[..2] == ["Verdict: incomplete", no_figure]
  expect headline(review) == "incomplete"
}

test "accepted differences take no room on a page" {
  review = reviewed("a rows=N; draw mean=N;".repeat(101), [drawn])
  first = headings(page(review, :open, 1))
  expect first.size == 101 and first[99].starts_with("Difference 199 of 202")
  expect first[100] == "More: ask again from difference 201"
  expect headings(page(review, :open, each(200, 201)))
    == [`Difference 201 of 202: added rows at step 201 "a"`]
  expect headings(page(review, :open, 3)).last()
    == `Difference 201 of 202: added rows at step 201 "a"`
  expect headings(page(review, :all, 1)).last() == "More: ask again from difference 101"
}

test "thousands of accepted differences are written with commas" {
  expect page(reviewed("draw mean=N;".repeat(1000), [drawn]), :open, 1).last()
    == "Accepted: 1,000 of 1,000 differences, 0 of 0 changed figures"
}

test "with ALL, each difference reads as it did before anything was accepted" (
  sample: samples.Sample,
  skipped: List<Few>,
) {
  runs = sample.compare()
  (plain, all) = (plain_page(runs, 1), page(Review(runs, samples.all_but(runs, skipped)), :all, 1))
  start = plain.find_where(line => line.starts_with("Difference")) else return
  shown = all[
    all.find_where(line => line.starts_with("Difference")) else panic("it has one")..
  ].filter(line => line != "  Open until its changed figures are accepted")
  expect shown.map(line => Text(line.trim_suffix(" (accepted)"))) == plain[start..]
}

// ## Text from scripts

fn steps_with_text(text: Label, other: Text, rows: Size) -> Frozen<Run> {
  summary = Summary {
    rows: 1,
    members: other,
    counts: Map.of_pairs([(text, Int(rows))]),
    texts: Map.of_pairs([(text, other)]),
    decimals: Map.of_pairs([(text, number_of("{rows}"))]),
    printed: other,
  }

  samples.ended([Step { name: text, iteration: text, inputs: [], output: text, summary }])
}

test "whatever a script sends, its report is safe to show" (text: Label, other: Text) {
  runs =
    Comparison(steps_with_text(text, text, 1), steps_with_text(text, other, 2), samples.tolerance())
  for line in plain_page(runs, 1) + [headline(Review(runs, Set()))] {
    expect not line.char_list().any(c => c.is_unsafe_to_print())
  }
}

// Returns the run with the longest names, many repeats of each input and figures of that size, and
// about how many bytes its script sent.
fn inflated(script: Str, figure_size: Size) -> (Frozen<Run>, Int) {
  var steps = copy samples.run_of(script).steps, size = 0
  for edit step in steps {
    step.name = step.name.pad_end(200)
    step.inputs = step.inputs.flat_map(input => List.filled(100, input))
    if step.summary.printed is some(digits) { step.summary.printed = digits.repeat(figure_size) }
    size += 200 + 5 * step.inputs.size + (step.summary.printed?.size else 0)
  }

  (samples.ended(steps), size)
}

test "a page is 1 MiB and one difference, which is never much larger than the runs" (
  sample: samples.Sample,
) {
  figure_size = each(1, 100_000)
  (author, author_size) = inflated(sample.script(:author), figure_size)
  (rerun, rerun_size) = inflated(sample.script(:rerun), figure_size)
  lines = plain_page(Comparison(author, rerun, samples.tolerance()), 1)
  last = lines.find_last_where(line => line.starts_with("Difference")) else return
  expect lines[..last].sum(line => line.size) < (1 << 20)
  expect lines[last..].sum(line => line.size) <= 3 * (author_size + rerun_size)
}
