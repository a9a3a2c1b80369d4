import ./samples { compare }

test "an extra step is measured against what the author had in its place" {
  runs = compare(
    "load rows=9; fit(load) mean=1",
    "load rows=9; fit(load) mean=1; fit(load) mean=1.001; drop(load) rows=8; lookup rows=9",
  )
  expect runs.rerun_standings[2..].map(it => (it.counterpart else -1, it.likeness.name))
    == [(1, "noisy"), (0, "different"), (-1, "different")]
}
