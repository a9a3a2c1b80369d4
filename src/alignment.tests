import ./samples { tolerance }

// Each word is a step's name, with its iteration after "@", its output after ">", and its row count
// after "=".
fn steps(script: Str) -> List<Step> {
  script.words().map(word => {
    (head, rows) = word.cut('=')
    (identity, output) = head.cut('>')
    (name, iteration) = identity.cut('@')
    Step {
      name,
      iteration: iteration.map(text => summary.Label(text)),
      inputs: [],
      output: output else name,
      summary: Summary { rows: (rows else "0").to_int() else panic("that's a count") },
    }
  })
}

// Returns the position of each of the author's steps in the rerun, or "-" if it has no partner.
fn partners(author: Str, rerun: Str) -> Text {
  var found = steps(author).map(_ => Text("-"))
  for pair in align(steps(author), steps(rerun), tolerance()) {
    found[pair.author] = "{pair.rerun}"
  }

  found.join(" ")
}

test "extra and missing steps are passed over" {
  expect partners("load clean fit", "version load debug clean fit") == "1 3 4"
  expect partners("load debug fit", "load fit") == "0 - 1"
  expect partners("load", "") == "-" and partners("", "load") == ""
}

test "the turns that only one run makes are a loop's last" {
  expect partners("start turn turn fit", "debug start turn turn turn fit") == "1 2 3 5"
  expect partners("turn turn turn fit", "debug turn turn fit") == "1 2 - 3"
  expect partners("debug a b a b fit", "a b a b a b fit") == "- 0 1 2 3 6"
}

test "a turn that was skipped is found by the results around it" {
  expect partners("draw=1 draw=2 draw=3 draw=4", "draw=1 draw=3 draw=4") == "0 - 1 2"
}

test "a turn whose result changed is still paired" {
  expect partners("draw=1 draw=2 draw=3", "draw=7 draw=8 draw=3") == "0 1 2"
}

test "two loops with the same step name stay apart" {
  author = "turn=1 turn=2 turn=3 fit turn=7 turn=8"
  expect partners(author, "turn=1 turn=2 fit turn=7 turn=8 turn=9") == "0 1 - 2 3 4"
}

test "an extra step with a common name is told by its output" {
  expect partners("regress>wages=1", "regress>check=2 regress>wages=3") == "1"
}

test "labeled turns and independent steps are paired in any order" {
  expect partners("read@a read@b read@c", "read@c read@b read@a") == "2 1 0"
  expect partners("a a b b b", "b b b a a") == "3 4 0 1 2"
  expect partners("read@a ab@c", "read@b a@bc") == "- -"
}

test "steps with outputs of their own are paired by them, whatever their results" {
  expect partners("read>a=1 read>b=2", "read>b=1 read>a=2") == "1 0"
  expect partners("read>a read>b read>c", "read>c read>a") == "1 - 0"
  expect partners("read>c read>a", "read>a read>b read>c") == "2 0"
}

test "each name and iteration has its own outputs" {
  author = "fit@x>a=1 fit@x>b=2 fit@y>c=1 fit@y>d=2 plot>a"
  expect partners(author, "fit@x>b=1 fit@x>a=2 fit@y>d=1 fit@y>e=2 plot>z") == "1 0 2 3 4"
}

test "an output that either run writes twice is paired in order" {
  expect partners("fit>t=1 fit>a=2", "fit>t=5 fit>t=1 fit>a=2") == "1 2"
  expect partners("fit>t=5 fit>t=1 fit>a=2", "fit>a=3 fit>t=1") == "- 1 0"
}

test "numbered outputs that have shifted are tied if one run has all of the other's" {
  expect partners("draw>t1=1 draw>t2=2", "draw>t1=9 draw>t2=1 draw>t3=2") == "0 1"
  expect partners("draw>t1=1 draw>t2=2", "peek>t1 draw>t2=1") == "- 1"
}

test "a loop that moved is paired, even if a tied namesake didn't move" {
  author = "fit>a fit>b fit>c fit>t fit>t"
  expect partners(author, "fit>t fit>t fit>a fit>b fit>c") == "2 3 4 0 1"
}

test "noise doesn't hide which turn was skipped" {
  author = ["1", "2", "3"].map(mean => draw(mean))
  rerun = ["1.9999999999", "3.0000000001"].map(mean => draw(mean))
  expect align(author, rerun, tolerance())
    == [Pair { author: 1, rerun: 0 }, Pair { author: 2, rerun: 1 }]
}

fn draw(mean: Str) -> Step {
  step.parse("\{\"name\":\"draw\",\"decimals\":\{\"mean\":{mean}}}")
}

type Few = Int where 0 <= it <= 2
type Sample = List<(Few, Few, Few)> where it.size <= 7

fn marks(sample: Sample) -> List<Mark> {
  sample.map(((identity, output, look)) => Mark { identity, output, look })
}

// Tries every way to pair the steps in order.
fn best_weight(author: [Mark], rerun: [Mark]) -> Int {
  first = author.first() else return 0
  var best = best_weight(author[1..], rerun)
  for j, other in rerun {
    best = max(best, Int(weight(first, other)) + best_weight(author[1..], rerun[j + 1..]))
  }

  best
}

test "no pairs in order weigh more, whatever the block size" (a: Sample, b: Sample, block: Few) {
  (author, rerun) = (marks(a), marks(b))
  pairs = pair_in_order(author, rerun, block + 1)
  expect pairs.sum(pair => Int(weight(author[pair.author], rerun[pair.rerun])))
    == best_weight(author, rerun)
  expect pairs.map(pair => pair.rerun).is_sorted()

  all = pairs + pair_moved(author, rerun, pairs)
  expect all.all(pair => author[pair.author].identity == rerun[pair.rerun].identity)
  expect Set.of(all.map(pair => pair.author)).size == all.size
  expect Set.of(all.map(pair => pair.rerun)).size == all.size
}
