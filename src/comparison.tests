import ./samples { compare }

test "an extra step is measured against what the author had in its place" {
  runs = compare(
    "load rows=9; fit(load) mean=1",
    "load rows=9; fit(load) mean=1; fit(load) mean=1.001; drop(load) rows=8; lookup rows=9",
  )
  expect runs.rerun_standings[2..].map(it => (it.counterpart else -1, it.likeness.name))
    == [(1, "noisy"), (0, "different"), (-1, "different")]
}

test "an extra step that overwrites a result is measured against that, and not against its input" {
  runs = compare(samples.peeked, "{samples.peeked}; copy(d)>tmp rows=100")
  (load, peek, links) = (0, 1, runs.rerun.links[2])
  expect links.basis() == load and links.predecessor() == peek
  expect runs.rerun_standings[2].counterpart == peek
}
