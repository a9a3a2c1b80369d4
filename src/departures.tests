import ./alignment { Pair }
import ./comparison { Side }
import ./origins
import ./samples { Few }
import ./summary

// ## A plain model, which takes only the pairing from the comparison

fn is_match(runs: Comparison, pair: Pair) -> Bool {
  (author, rerun) = (runs.author.steps[pair.author], runs.rerun.steps[pair.rerun])
  summary.likeness(author.summary, rerun.summary, runs.tolerance) is not :different
}

// Returns the step that was come back from, and the match.
fn plain_match(runs: Comparison, place: Place, target: Size) -> (Place, Place)? {
  if runs.standing(place).partner is not none { return none }
  step = runs.run(place.side).steps[place.at]
  earlier = try runs.sources(place).get(step.inputs.find(step.output) else 0)
  if runs.pair_at(earlier) is some(pair) and not is_match(runs, pair) { return none }
  if is_match(runs, earlier.beside(target)) { return (place, earlier) }
  plain_match(runs, earlier, target)
}

fn plain_departure(runs: Comparison, input: Input) -> Departure? {
  (author, rerun) = (try input.author, try input.rerun)
  (place, matched) = try (plain_match(runs, Place { side: :rerun, at: rerun }, author)
    else plain_match(runs, Place { side: :author, at: author }, rerun))
  if runs.sources(place).any(source => source != matched and runs.differs_at(source)) {
    return none
  }

  Departure { place, against: if place.side is :rerun { author } else { rerun } }
}

// ## Generated runs

// Neighbors are within the tolerance of each other, and the ends aren't.
const means: List<Text> = ["1", "1.01", "1.02"]

// A step reads one or two results from a little way back.
data Work { back: Few, also_reads: Few?, replaces: Bool, mean: Few }
type Branches = List<Work> where it.size <= 8
type Readers = List<(u8, u8)> where it.size <= 12

// Each run loads its data, does work that only it has, and then reads any of the results.
fn script(side: Side, loaded: Few, branches: Branches, readers: Readers) -> Text {
  var text = "load>r0 mean={means[loaded]};", names: List<Text> = ["r0"]
  for i, work in branches {
    input = names[max(i - work.back, 0)]
    inputs = if work.also_reads is some(back) { "{names[max(i - back, 0)]},{input}" } else { input }
    output: Text = if work.replaces { input } else { "r{i + 1}" }
    text.add("{side.name}({inputs})>{output} mean={means[work.mean]};")
    names.push(output)
  }

  for i, (author, rerun) in readers {
    text.add(
      "fit{i}({names[Int(if side is :author { author } else { rerun }) % names.size]}) rows=1;"
    )
  }

  text
}

test "each input's origin is the plain model's, and nothing else is blamed for it" (
  loaded: (Few, Few),
  branches: (Branches, Branches),
  readers: Readers,
) {
  runs = samples.compare(
    script(:author, loaded.0, branches.0, readers),
    script(:rerun, loaded.1, branches.1, readers),
  )
  (found, beginnings) = (find(runs), origins.find(runs))
  inputs = runs.pairs().flat_map(pair => runs.differing_inputs(pair))
  for input in inputs { expect found.get(input) == plain_departure(runs, input) }

  expected = Set.of(inputs.filter_map(input => plain_departure(runs, input)?.place))
  blamed = Set.of(beginnings.filter(it => it is not :changed(_)).map(it => it.place()))
  expect blamed.has_all(expected)
  if inputs.all(input => found.has(input)) { expect blamed == expected }
}
