import ./origins { Beginning }
import ./samples { Few }

// ## A plain model, which takes the pairing, the differing inputs and the origins as they're found

fn plain_way(runs: Comparison, from: Place) -> List<Place> {
  if runs.standing(from).partner is not none { return [from] }
  step = runs.run(from.side).steps[from.at]
  earlier = runs.sources(from).get(step.inputs.find(step.output) else 0) else return [from]
  [from] + plain_way(runs, earlier)
}

fn is_due(runs: Comparison, found: [Beginning], input: Input) -> Bool {
  [author, rerun] = input.places() else return false
  (ours, theirs) = (plain_way(runs, author), plain_way(runs, rerun))
  (some(our_end), some(their_end)) =
    (runs.pair_at(ours[ours.size - 1]), runs.pair_at(theirs[theirs.size - 1])) else return false
  our_end != their_end
    and not ours.any(place => found.has(:unpaired(place, rerun.at)))
    and not theirs.any(place => found.has(:unpaired(place, author.at)))
}

// ## Generated runs

// A step that only one run has reads one or two results, and writes to one of the same few names.
data Work { input: Few, also_reads: Few?, output: Few, rows: Few }
type Works = List<Work> where it.size <= 4
type Reads = List<Few> where it.size <= 3
data Script { loaded: (Few, Few, Few), is_reversed: Bool, works: Works }

// Both runs load three datasets, the last two under one name, and then do work of their own.
fn Script.text(self, side: Side, reads: [Few]) -> Text {
  var loads = ["a>d0 rows={@loaded.0}", "b>d1 rows={@loaded.1}", "c>d1 rows={@loaded.2}"]
  if @is_reversed { loads.reverse() }
  var text = "{loads.join(";")}; new_{side.name}>d2 rows=0;"
  for work in @works {
    other = if work.also_reads is some(name) { ",d{name}" } else { "" }
    text.add("{side.name}(d{work.input}{other})>d{work.output} rows={work.rows};")
  }

  for i, name in reads { text.add("fit{i}(d{name}) rows=1;") }
  text
}

fn expect_switches_found(runs: Comparison) {
  found = origins.find(runs)
  due = runs.pairs().filter(pair => runs.differing_inputs(pair).any(it => is_due(runs, found, it)))
  for pair in due { expect found.count(it => it == :rerouted(pair)) == 1 }
  expect find(runs, found.filter_map(it => it.departure())) == due
}

test "each switch that the plain model finds is reported, and the search finds no other" (
  author: Script,
  rerun: Script,
  reads: (Reads, Reads),
  sample: samples.Sample,
) {
  expect_switches_found(samples.compare(author.text(:author, reads.0), rerun.text(:rerun, reads.1)))
  expect_switches_found(sample.compare())
}
