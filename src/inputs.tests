import ./samples { compare }

// Lists the steps that made the differing inputs of the last pair.
fn differing(author: Str, rerun: Str) -> Text {
  runs = compare(author, rerun)
  last = runs.pairs().last() else panic("there's a pair")
  names = runs.differing_inputs(last).flat_map(input => input.places()).map(place => {
    "{place.side.name}:{runs.run(place.side).steps[place.at].name}"
  })

  names.join(" ")
}

test "inputs differ only if their results do" {
  author = "load mean=1; fit(load) mean=5"
  expect differing(author, each(author, "load mean=1.01; fit(load) mean=9")) == ""
  expect differing(author, "load mean=2; fit(load) mean=5") == "author:load rerun:load"
}

test "an input is the latest result of its name" {
  author = "load>d rows=9; fit(d) mean=5"
  expect differing(author, "load>d rows=9; recode(d)>d rows=9; fit(d) mean=5") == ""
  expect differing(author, "load>d rows=9; drop(d)>d rows=8; fit(d) mean=5")
    == "author:load rerun:drop"
}

test "inputs are matched by name, and then by position" {
  author = "a rows=1; b>tmp1 rows=2; c>tmp2 rows=3; join(a,tmp1,tmp2) rows=6"
  rerun = "a rows=1; b>tmp9 rows=2; c>tmp8 rows=3"
  expect differing(author, "{rerun}; join(tmp9,tmp8,a) rows=6") == ""
  expect differing(author, "{rerun}; join(a,tmp8,tmp9) rows=6")
    == "author:b rerun:c author:c rerun:b"
}

test "shifted names are passed over, even where extra steps have copied the inputs" {
  author = "x>t1 rows=1; y>t2 rows=2; join(t1,t2) rows=3"
  rerun = "x>t1 rows=1; keep(t1)>t2 rows=1; y>t3 rows=2; keep(t3)>t4 rows=2; join(t2,t4) rows=3"
  expect differing(author, rerun) == "" and differing(rerun, author) == ""
}

test "the same inputs differ if their names have shifted and they're listed in another order" {
  author = "x>t1 rows=1; y>t2 rows=2; join(t1,t2) rows=3"
  expect differing(author, "peek>t1 rows=1; x>t2 rows=1; y>t3 rows=2; join(t3,t2) rows=3")
    == "author:y rerun:x author:x rerun:y"
}

test "results that trade values differ, even if they're listed the other way round" {
  author = "a rows=1; b rows=2; join(a,b) rows=3"
  expect differing(author, "a rows=2; b rows=1; join(b,a) rows=3")
    == "author:a rerun:a author:b rerun:b"
}

test "an input that only one partner reads differs" {
  both = "a rows=1; b rows=1"
  expect differing("{both}; join(a,b) rows=1", "{both}; join(b) rows=1") == "author:a"
  expect differing("{both}; join(a) rows=1", "{both}; join(a,b) rows=1") == "rerun:b"
}
