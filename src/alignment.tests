import ./samples { Few, run_of, tolerance }

// Returns the position of each of the author's steps in the rerun, or "-" if it has no partner.
fn partners(author: Str, rerun: Str) -> Text {
  (expected, actual) = (run_of(author), run_of(rerun))
  var found = expected.steps.map(_ => Text("-"))
  for pair in align(expected.steps, actual.steps, tolerance()) {
    found[pair.author] = "{pair.rerun}"
  }

  found.join(" ")
}

test "extra and missing steps are passed over" {
  expect partners("load; clean; fit", "version; load; debug; clean; fit") == "1 3 4"
  expect partners("load; debug; fit", "load; fit") == "0 - 1"
  expect partners("load", "") == "-" and partners("", "load") == ""
}

test "the turns that only one run makes are a loop's last" {
  expect partners("start; turn; turn; fit", "debug; start; turn; turn; turn; fit") == "1 2 3 5"
  expect partners("turn; turn; turn; fit", "debug; turn; turn; fit") == "1 2 - 3"
  expect partners("debug; a; b; a; b; fit", "a; b; a; b; a; b; fit") == "- 0 1 2 3 6"
}

test "a turn that was skipped is found by the results around it" {
  expect partners(
    "draw rows=1; draw rows=2; draw rows=3; draw rows=4",
    "draw rows=1; draw rows=3; draw rows=4",
  ) == "0 - 1 2"
}

test "a turn whose result changed is still paired" {
  expect partners("draw rows=1; draw rows=2; draw rows=3", "draw rows=7; draw rows=8; draw rows=3")
    == "0 1 2"
}

test "two loops with the same step name stay apart" {
  author = "turn rows=1; turn rows=2; turn rows=3; fit; turn rows=7; turn rows=8"
  expect partners(author, "turn rows=1; turn rows=2; fit; turn rows=7; turn rows=8; turn rows=9")
    == "0 1 - 2 3 4"
}

test "an extra step with a common name is told by its output" {
  expect partners("regress>wages rows=1", "regress>check rows=2; regress>wages rows=3") == "1"
}

test "labeled turns and independent steps are paired in any order" {
  expect partners("read turn=a; read turn=b; read turn=c", "read turn=c; read turn=b; read turn=a")
    == "2 1 0"
  expect partners("a; a; b; b; b", "b; b; b; a; a") == "3 4 0 1 2"
  expect partners("read turn=a; ab turn=c", "read turn=b; a turn=bc") == "- -"
}

test "steps with outputs of their own are paired by them, whatever their results" {
  expect partners("read>a rows=1; read>b rows=2", "read>b rows=1; read>a rows=2") == "1 0"
  expect partners("read>a; read>b; read>c", "read>c; read>a") == "1 - 0"
  expect partners("read>c; read>a", "read>a; read>b; read>c") == "2 0"
}

test "each name and iteration has its own outputs" {
  author = "fit>a turn=x rows=1; fit>b turn=x rows=2; "
    + "fit>c turn=y rows=1; fit>d turn=y rows=2; plot>a"
  rerun = "fit>b turn=x rows=1; fit>a turn=x rows=2; "
    + "fit>d turn=y rows=1; fit>e turn=y rows=2; plot>z"
  expect partners(author, rerun) == "1 0 2 3 4"
}

test "an output that either run writes twice is paired in order" {
  expect partners("fit>t rows=1; fit>a rows=2", "fit>t rows=5; fit>t rows=1; fit>a rows=2") == "1 2"
  expect partners("fit>t rows=5; fit>t rows=1; fit>a rows=2", "fit>a rows=3; fit>t rows=1")
    == "- 1 0"
}

test "numbered outputs that have shifted are tied if one run has all of the other's" {
  expect partners(
    "draw>t1 rows=1; draw>t2 rows=2",
    "draw>t1 rows=9; draw>t2 rows=1; draw>t3 rows=2",
  ) == "0 1"
  expect partners("draw>t1 rows=1; draw>t2 rows=2", "peek>t1; draw>t2 rows=1") == "- 1"
}

test "a loop that moved is paired, even if a tied namesake didn't move" {
  author = "fit>a; fit>b; fit>c; fit>t; fit>t"
  expect partners(author, "fit>t; fit>t; fit>a; fit>b; fit>c") == "2 3 4 0 1"
}

test "noise doesn't hide which turn was skipped" {
  rerun = "draw mean=1.9999999999; draw mean=3.0000000001"
  expect partners("draw mean=1; draw mean=2; draw mean=3", rerun) == "- 0 1"
}

type Sample = List<(Few, Few, Few)> where it.size <= 7

fn marks(sample: Sample) -> List<Mark> {
  sample.map(((identity, output, look)) => Mark { identity, output, look })
}

// Tries every way to pair the steps in order.
fn best_weight(author: [Mark], rerun: [Mark]) -> Int {
  first = author.first() else return 0
  var best = best_weight(author[1..], rerun)
  for j, other in rerun {
    best = max(best, Int(weight(first, other)) + best_weight(author[1..], rerun[j + 1..]))
  }

  best
}

test "no pairs in order weigh more, whatever the block size" (a: Sample, b: Sample, block: Few) {
  (author, rerun) = (marks(a), marks(b))
  pairs = pair_in_order(author, rerun, block + 1)
  expect pairs.sum(pair => Int(weight(author[pair.author], rerun[pair.rerun])))
    == best_weight(author, rerun)
  expect pairs.map(pair => pair.rerun).is_sorted()

  all = pairs + pair_moved(author, rerun, pairs)
  expect all.all(pair => author[pair.author].identity == rerun[pair.rerun].identity)
  expect Set.of(all.map(pair => pair.author)).size == all.size
  expect Set.of(all.map(pair => pair.rerun)).size == all.size
}
