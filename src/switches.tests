import ./comparison { Input }
import ./origins { Beginning }
import ./samples { compare, Few, headings, peeked, plain_page }

// ## What a report says

// The estimates differ, and the figures don't.
fn switch_report(author: Str, rerun: Str) -> List<Text> {
  scripts = [author.replace("#", "mean=1.5"), rerun.replace("#", "mean=1.52")]
  plain_page(compare("{scripts[0]}; T(fit) printed=1.5", "{scripts[1]}; T(fit) printed=1.5"), 1)
}

test "a lost row doesn't hide that the rerun fitted before it cleaned" {
  author = "load>d rows=1000; clean(d)>d rows=500; fit(d) #"
  found = switch_report(author, "load>d rows=999; fit(d) #; clean(d)>d rows=499")
  expect headings(found)[0] == `Difference 1 of 2: lost rows at step 1 "load"`
  expect found.join("\n").ends_with("""
    Difference 2 of 2: other inputs at step 3 "fit"
      No step is the origin. These inputs differ, and no earlier difference explains it:
        step 2 "clean"
        the rerun's step 1 "load"
        beyond tolerance: "mean" 1.5 -> 1.52
      Reaches 1 published figure
        step 4 "T": printed digits don't change, "1.5"
    """)
  expect headings(switch_report(author, "load>d rows=999; clean(d)>d rows=499; fit(d) #"))
    == [`Difference 1 of 1: lost rows at step 1 "load"`]
}

const of_men = "men rows=100; women rows=200; fit(men) #"
const other_inputs = `Difference 2 of 2: other inputs at step 3 "fit"`

test "a lost row doesn't hide that the rerun fitted on a copy of another dataset" {
  both = "men rows=99; women rows=200"
  expect headings(switch_report(of_men, "{both}; copy(women) rows=200; fit(copy) #"))
    == [`Difference 1 of 2: lost rows at step 1 "men"`, other_inputs]
  expect headings(switch_report(of_men, "{both}; copy(men) rows=99; fit(copy) #"))
    == [`Difference 1 of 1: lost rows at step 1 "men"`]
}

test "a row that a copy lost doesn't hide that it's a copy of another dataset" {
  found = switch_report(of_men, "men rows=100; women rows=200; copy(women) rows=199; fit(copy) #")
  expect headings(found)
    == [`Difference 1 of 2: extra work at the rerun's step 3 "copy"`, other_inputs]
  expect found.has(`  Origin: the rerun's step 3 "copy", set against step 2 "women"`)
}

test "a lost row doesn't hide that another turn was the last to write a name" {
  found = switch_report(
    "load>d turn=men rows=100; load>d turn=women rows=200; fit(d) #",
    "load>d turn=women rows=200; load>d turn=men rows=99; fit(d) #",
  )
  expect headings(found)
    == [`Difference 1 of 2: lost rows at step 1 "load" (iteration "men")`, other_inputs]
}

test "a switch isn't reported twice, if its origin is set against what the other partner read" {
  found = switch_report("{peeked}; fit(tmp) #", "{peeked}; copy(d)>tmp rows=100; fit(tmp) #")
  expect headings(found) == [`Difference 1 of 1: extra work at the rerun's step 3 "copy"`]
  expect found.has(`  Origin: the rerun's step 3 "copy", set against step 2 "peek"`)
}

test "a switch between datasets with the same summary isn't mentioned" {
  author = "men rows=100; women rows=100; fit(men) mean=1; T(fit) printed=1"
  rerun = "men rows=100; women rows=100; fit(women) mean=2; T(fit) printed=1"
  expect headings(plain_page(compare(author, rerun), 1))
    == [`Difference 1 of 1: beyond tolerance at step 3 "fit"`]
}

// ## A plain model, which takes the pairing, the differing inputs and the origins as they're found

fn plain_way(runs: Comparison, from: Place) -> List<Place> {
  if runs.standing(from).partner is not none { return [from] }
  step = runs.run(from.side).steps[from.at]
  earlier = runs.sources(from).get(step.inputs.find(step.output) else 0) else return [from]
  [from] + plain_way(runs, earlier)
}

fn is_due(runs: Comparison, found: [Beginning], input: Input) -> Bool {
  [author, rerun] = input.places() else return false
  (ours, theirs) = (plain_way(runs, author), plain_way(runs, rerun))
  (some(our_end), some(their_end)) =
    (runs.pair_at(ours[ours.size - 1]), runs.pair_at(theirs[theirs.size - 1])) else return false
  our_end != their_end
    and not ours.any(place => found.has(:unpaired(UnpairedOrigin { place, against: rerun.at })))
    and not theirs.any(place => found.has(:unpaired(UnpairedOrigin { place, against: author.at })))
}

// ## Generated runs

// A step that only one run has reads one or two results, and writes to one of the same few names.
data Work { input: Few, also_reads: Few?, output: Few, rows: Few }
type Works = List<Work> where it.size <= 4
type Reads = List<Few> where it.size <= 3
data Script { loaded: (Few, Few, Few), is_reversed: Bool, works: Works }

// Both runs load three datasets, the last two under one name, and then do work of their own.
fn Script.text(self, side: Side, reads: [Few]) -> Text {
  var loads = ["a>d0 rows={@loaded.0}", "b>d1 rows={@loaded.1}", "c>d1 rows={@loaded.2}"]
  if @is_reversed { loads.reverse() }
  var text = "{loads.join(";")}; new_{side.name}>d2 rows=0;"
  for work in @works {
    other = if work.also_reads is some(name) { ",d{name}" } else { "" }
    text.add("{side.name}(d{work.input}{other})>d{work.output} rows={work.rows};")
  }

  for i, name in reads { text.add("fit{i}(d{name}) rows=1;") }
  text
}

fn expect_switches_found(runs: Comparison) {
  found = origins.find(runs)
  due = runs.pairs().filter(pair => runs.differing_inputs(pair).any(it => is_due(runs, found, it)))
  for pair in due { expect found.count(it => it == :other_inputs(pair)) == 1 }

  inputs = runs.pairs().flat_map(pair => runs.differing_inputs(pair)).filter_map(it => it.pair())
  named = found.filter_map(it => if it is :unpaired(origin) { origin } else { none })
  expect find(runs, inputs, named) == Set.of(inputs.filter(it => is_due(runs, found, :both(it))))
}

test "each switch that the plain model finds is reported, and the search finds no other" (
  author: Script,
  rerun: Script,
  reads: (Reads, Reads),
  sample: samples.Sample,
) {
  expect_switches_found(compare(author.text(:author, reads.0), rerun.text(:rerun, reads.1)))
  expect_switches_found(sample.compare())
}
