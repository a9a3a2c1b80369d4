import ./samples { compare, drawn, figure, Sample }

fn statuses(author: Str, rerun: Str, covered: [Subject]) -> Text {
  Review(compare(author, rerun), Set.of(covered)).statuses.map(it => it.name).join(" ")
}

test "an acceptance covers its kind at its step's name in any iteration, and nothing else" {
  author = "draw turn=1 mean=1; draw turn=2 rows=9 mean=2; draw turn=3 mean=3; fit mean=4"
  rerun = "draw turn=1 mean=5; draw turn=2 rows=8 mean=6; draw turn=3 mean=7; fit mean=8"
  expect statuses(author, rerun, []) == "uncovered uncovered uncovered uncovered"
  expect statuses(author, rerun, [drawn]) == "accepted uncovered accepted uncovered"
}

test "extra work, skipped work and other inputs are each a kind of their own" {
  (plain, longer) = ("a rows=9; fit(a) rows=1", "a rows=9; drop(a)>a rows=8; fit(a) rows=1")
  expect statuses(plain, longer, [:difference(:extra_work, "drop")]) == "accepted"
  expect statuses(longer, plain, [:difference(:extra_work, "drop")]) == "uncovered"
  expect statuses(longer, plain, [:difference(:skipped_work, "drop")]) == "accepted"

  both = "a rows=9; b rows=3"
  covered: List<Subject> = [:difference(:other_inputs, "fit")]
  expect statuses("{both}; fit(a) rows=1", "{both}; fit(b) rows=1", covered) == "accepted"
}

test "a difference is held open by each changed figure that it reaches, and by no other" {
  script = "draw>a mean=N; draw>b mean=N; t1(a) printed=N; t2(a,b) printed=N"
  (author, rerun) = (script.replace("N", "1"), script.replace("N", "2"))
  expect statuses(author, rerun, [drawn, figure(3)]) == "held_open held_open"
  expect statuses(author, rerun, [drawn, figure(4)]) == "held_open accepted"
  expect statuses(author, rerun, [drawn, figure(3), figure(4)]) == "accepted accepted"
  expect statuses(author, rerun, [figure(3), figure(4)]) == "uncovered uncovered"
}

test "a figure holds a difference open even through steps that match, unless it isn't produced" {
  author = "draw mean=1; keep(draw) rows=1; t1(keep) printed=1"
  expect statuses(author, author.replace("=1;", "=2;"), [drawn]) == "accepted"
  expect statuses(author, "draw mean=2; keep(draw) rows=1; t1(keep) printed=2", [drawn])
    == "held_open uncovered"
  expect statuses(author, "draw mean=2; keep(draw) rows=1", [drawn]) == "accepted"
}

test "a difference is accepted if it's covered, and so is each changed figure that it reaches" (
  sample: Sample,
  skipped: List<samples.Few>,
) {
  runs = sample.compare()
  covered = samples.all_but(runs, skipped)
  review = Review(runs, covered)
  for i, beginning in origins.find(runs) {
    is_held = lineage.figures_reached(runs, beginning).any(at => {
      partner = runs.author_standings[at].partner else return false
      digits = runs.rerun.steps[partner].summary.printed else return false
      runs.author.steps[at].summary.printed != digits and not covered.has(figure(at + 1))
    })

    is_covered = covered.has(subject_of(runs, beginning))
    expect (review.statuses[i] is :accepted) == (is_covered and not is_held)
    expect (review.statuses[i] is :held_open) == (is_covered and is_held)
  }
}
