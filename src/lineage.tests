import ./samples { compare }

fn names(runs: Comparison, steps: [Size]) -> Text {
  steps.map(at => runs.author.steps[at].name).join(" ")
}

// Lists the figures that each difference reaches.
fn reached(author: Str, rerun: Str) -> List<Text> {
  runs = compare(author, rerun)
  origins.find(runs).map(beginning => names(runs, figures_reached(runs, beginning)))
}

const figures = "t1(a) printed=1; t2(b) printed=2; t3(a,b) printed=3"

test "each difference reaches only the figures that are computed from it" {
  expect reached("a rows=1; b rows=1; {figures}", "a rows=2; b rows=2; {figures}")
    == ["t1 t3", "t2 t3"]
}

test "a figure that differs by itself reaches itself" {
  expect reached("a rows=1; t1(a) printed=1", "a rows=1; t1(a) printed=2") == ["t1"]
}

test "extra and missing steps reach figures too" {
  plain = "a rows=1; b rows=1; {figures}"
  longer = "a rows=1; b rows=1; drop(b)>b rows=0; {figures}"
  expect reached(plain, longer) == ["t2 t3"] and reached(longer, plain) == ["t2 t3"]
}

test "a difference reaches figures that the rerun never got to" {
  author = "a rows=1; fit(a) mean=1; t1(fit) printed=1"
  expect reached(author, each("a rows=2…", "a rows=1; drop(a)>a rows=0; fit(a) mean=2…")) == ["t1"]
}

test "a difference is followed through a link that only the other run has" {
  author = "a rows=1; b(a) rows=1; t1 printed=1"

  // The first difference is the skipped step, and the second is the link itself.
  expect reached(author, "b rows=2; t1(b) printed=2") == ["t1", "t1"]
}

test "a step that matches stops the spread, but not the reach" {
  runs = compare(
    "merge order=a; keep(merge) order=a; sort(keep) order=s; t1(sort) printed=1",
    "merge order=b; keep(merge) order=b; sort(keep) order=s; t1(sort) printed=2",
  )
  first = origins.find(runs)[0]
  expect names(runs, spread(runs, first)) == "merge keep"
  expect names(runs, figures_reached(runs, first)) == "t1"
}

test "upstream has only what a step is computed from" {
  runs = compare(
    "a rows=1; b rows=1; c(a) rows=1",
    "a rows=1; b rows=1; c(a) rows=1; d(c) rows=1; e(d) rows=1",
  )
  expect upstream(runs, Place { side: :rerun, at: 4 }).map(it => "{it.side.name} {it.at}")
    == ["author 0", "author 2", "rerun 3"]
}

test "every figure that differs is reached by some difference" (sample: samples.Sample) {
  runs = sample.compare()
  all_reached = origins.find(runs).flat_map(beginning => figures_reached(runs, beginning))
  for pair in runs.pairs() {
    step = runs.author.steps[pair.author]
    if step.is_figure() and step.summary != runs.rerun.steps[pair.rerun].summary {
      expect all_reached.has(pair.author)
    }
  }
}

test "the search back from a figure crosses a link that only the rerun has" {
  runs = compare("a rows=1; b rows=1; t1 printed=1", "a rows=1; b rows=1; t1(b) printed=1")
  found = leading_to(runs, [2])
  expect found.has(Place { side: :author, at: 1 }) and not found.has(Place { side: :author, at: 0 })
}

test "the search back from some figures finds just the differences that reach one" (
  sample: samples.Sample,
) {
  runs = sample.compare()
  (stride, last) = (each(1, 2), each(0, 3, 1000))
  chosen = runs.pairs().map(pair => pair.author).filter(at => {
    runs.author.steps[at].is_figure() and at % stride == 0 and at <= last
  })

  found = leading_to(runs, chosen)
  for beginning in origins.find(runs) {
    expect found.has(beginning.place())
      == figures_reached(runs, beginning).any(at => chosen.has(at))
  }
}
