import ./origins
import ./samples { compare, Copies, Few, fitted, peeked, plain_page, report_text }
import ./summary
import ./unpaired { UnpairedOrigin }

// ## Harmless steps before a difference

// Expects one difference, which changes T1. Returns its title, its origin and what changed there.
fn sole_difference(author: Str, rerun: Str, digits: Str = `"1" -> "2"`) -> Text {
  lines = plain_page(compare(author, rerun), 1)
  expect lines[0] == "Verdict: differs"
  expect lines[lines.size - 1].ends_with("\"T1\": printed digits change, {digits}")
  first = lines.find_where(line => line.starts_with("Difference")) else panic("they differ")
  lines[first..first + 3].join("\n")
}

const cleaned = "load>d rows=100; clean(d)>d rows=90"

test "a copy into a reused name isn't blamed for a later drop, in either run" {
  plain = fitted(peeked, "d", 1)
  longer = fitted("{peeked}; copy(d)>tmp rows=100; drop(tmp)>d rows=90", "d", 2)
  expect sole_difference(plain, longer) == """
    Difference 1 of 1: extra work at the rerun's step 4 "drop"
      Origin: the rerun's step 4 "drop", set against step 1 "load"
        lost rows: rows 100 -> 90
    """
  expect sole_difference(longer, plain, `"2" -> "1"`) == """
    Difference 1 of 1: skipped work at step 4 "drop"
      Origin: step 4 "drop", set against the rerun's step 1 "load"
        added rows: rows 90 -> 100
    """
}

test "a renamed step isn't blamed for a later drop" {
  rerun = "load>d rows=100; tidy(d)>d rows=90; drop(d)>d rows=85"
  expect sole_difference(fitted(cleaned, "d", 1), fitted(rerun, "d", 2)) == """
    Difference 1 of 1: extra work at the rerun's step 3 "drop"
      Origin: the rerun's step 3 "drop", set against step 2 "clean"
        lost rows: rows 90 -> 85
    """
}

test "reading the same data from another kind of file isn't blamed for a later drop" {
  rerun = "read_csv>d rows=100; drop(d)>d rows=90"
  expect sole_difference(fitted("read_dta>d rows=100", "d", 1), fitted(rerun, "d", 2)) == """
    Difference 1 of 1: extra work at the rerun's step 2 "drop"
      Origin: the rerun's step 2 "drop", set against step 1 "read_dta"
        lost rows: rows 100 -> 90
    """
}

test "a filter into a reused name is set against what the author's step read" {
  rerun = "{peeked}; filter(d)>tmp rows=90"
  expect sole_difference(fitted(peeked, "d", 1), fitted(rerun, "tmp", 2)) == """
    Difference 1 of 1: extra work at the rerun's step 3 "filter"
      Origin: the rerun's step 3 "filter", set against step 1 "load"
        lost rows: rows 100 -> 90
    """
}

test "a copy is the origin if it overwrites what the author's step read" {
  rerun = "{peeked}; copy(d)>tmp rows=100"
  expect sole_difference(fitted(peeked, "tmp", 1), fitted(rerun, "tmp", 2)) == """
    Difference 1 of 1: extra work at the rerun's step 3 "copy"
      Origin: the rerun's step 3 "copy", set against step 2 "peek"
        added rows: rows 5 -> 100
    """
}

test "a step that differs from its partner stays the origin, whatever else it matches" {
  rerun = "load>d rows=90; drop(d)>d rows=85"
  expect sole_difference(fitted(cleaned, "d", 1), fitted(rerun, "d", 2)) == """
    Difference 1 of 1: lost rows at step 1 "load"
      Origin: step 1 "load", which is the rerun's step 1
        lost rows: rows 100 -> 90
    """
}

test "a skipped step goes unnamed after an earlier difference in its data" {
  author = "load>d rows=1000; clean(d)>d rows=500; fit(d) mean=1; T(fit) printed=1"
  expect report_text(author, "load>d rows=999; fit(d) mean=2; T(fit) printed=1") == """
    Verdict: differs
    Steps: 3 paired, 1 only the author's, 0 only the rerun's
    Figures: 0 printed differently, 1 printed the same, 0 not produced
    Difference 1 of 1: lost rows at step 1 "load"
      Origin: step 1 "load", which is the rerun's step 1
        lost rows: rows 1000 -> 999
      Later: beyond tolerance at step 3 "fit"
      Reaches 1 published figure
        step 4 "T": printed digits don't change, "1"
    """
}

// Each of these leaves both runs with the same data, and writes it to one of a few names.
type Harmless = shared(Few) | renamed(Few) | copied(Side, Few)
type Preparation = List<Harmless> where it.size <= 6

// One run's script so far, with the step that made its data, that data's name and its row count.
data Draft { script: Text, maker: Text, name: Text = "t0", rows: Int = 100 }

fn Draft.add(edit self, step: Str, output: Few, lost_rows: Int) {
  @rows -= lost_rows
  @script.add("; {step}({@name})>t{output} rows={@rows}")
  @maker = step
  @name = "t{output}"
}

fn prepared(side: Side, is_read_renamed: Bool, preparation: Preparation) -> Draft {
  maker: Text = if is_read_renamed { "read_{side.name}" } else { "read" }
  var draft = Draft { script: "{maker}>t0 rows=100; peek(t0)>t1 rows=5", maker }
  for i, step in preparation {
    match step {
      :shared(output) => draft.add("clean{i}", output, 1)
      :renamed(output) => draft.add("clean{i}_{side.name}", output, 1)
      :copied(owner, output) => if owner == side { draft.add("copy{i}", output, 0) }
    }
  }

  draft
}

test "whatever is copied or renamed around a drop, only the drop is blamed" (
  is_read_renamed: Bool,
  preparation: Preparation,
  dropper: Side,
  output: Few,
  copies: Copies,
) {
  var drafts = Side.all.map(side => prepared(side, is_read_renamed, preparation))
  drafts[Int(dropper)].add("drop", output, 10)
  for i, (side, name) in copies { drafts[Int(side)].add("save{i}", name, 0) }

  (author, rerun) = (drafts[0], drafts[1])
  found =
    sole_difference(fitted(author.script, author.name, 1), fitted(rerun.script, rerun.name, 2))
  [title, origin, change] = found.lines() else panic("there are three lines")
  expect title.starts_with("Difference 1 of 1") and title.ends_with(`"drop"`)
  expect origin.ends_with("\"{drafts[1 - Int(dropper)].maker}\"")
  expect change.ends_with("rows {author.rows} -> {rerun.rows}")
}

// ## A plain model, which takes only the pairing from the comparison

fn is_match(runs: Comparison, pair: Pair) -> Bool {
  (author, rerun) = (runs.author.steps[pair.author], runs.rerun.steps[pair.rerun])
  summary.likeness(author.summary, rerun.summary, runs.tolerance) is not :different
}

// Returns the step that was come back from, and the match.
fn plain_match(runs: Comparison, place: Place, target: Size) -> (Place, Place)? {
  if runs.standing(place).partner is not none { return none }
  step = runs.run(place.side).steps[place.at]
  earlier = try runs.sources(place).get(step.inputs.find(step.output) else 0)
  if runs.pair_at(earlier) is some(pair) and not is_match(runs, pair) { return none }
  if is_match(runs, earlier.beside(target)) { return (place, earlier) }
  plain_match(runs, earlier, target)
}

fn plain_departure(runs: Comparison, input: Pair) -> UnpairedOrigin? {
  Pair { author, rerun } = input
  (place, matched) = try (plain_match(runs, Place { side: :rerun, at: rerun }, author)
    else plain_match(runs, Place { side: :author, at: author }, rerun))
  if runs.sources(place).any(source => source != matched and runs.differs_at(source)) {
    return none
  }

  UnpairedOrigin { place, against: if place.side is :rerun { author } else { rerun } }
}

// ## Generated runs

// Neighbors are within the tolerance of each other, and the ends aren't.
const means: List<Text> = ["1", "1.01", "1.02"]

// A step reads one or two results from a little way back.
data Work { back: Few, also_reads: Few?, replaces: Bool, mean: Few }
type Branches = List<Work> where it.size <= 8
type Readers = List<(u8, u8)> where it.size <= 12

// Each run loads its data, does work that only it has, and then reads any of the results.
fn script(side: Side, loaded: Few, branches: Branches, readers: Readers) -> Text {
  var text = "load>r0 mean={means[loaded]};", names: List<Text> = ["r0"]
  for i, work in branches {
    input = names[max(i - work.back, 0)]
    inputs = if work.also_reads is some(back) { "{names[max(i - back, 0)]},{input}" } else { input }
    output: Text = if work.replaces { input } else { "r{i + 1}" }
    text.add("{side.name}({inputs})>{output} mean={means[work.mean]};")
    names.push(output)
  }

  for i, (author, rerun) in readers {
    text.add(
      "fit{i}({names[Int(if side is :author { author } else { rerun }) % names.size]}) rows=1;"
    )
  }

  text
}

test "each input's origin is the plain model's, and nothing else is blamed for it" (
  loaded: (Few, Few),
  branches: (Branches, Branches),
  readers: Readers,
) {
  runs = compare(
    script(:author, loaded.0, branches.0, readers),
    script(:rerun, loaded.1, branches.1, readers),
  )
  inputs = runs.pairs().flat_map(pair => runs.differing_inputs(pair)).filter_map(it => it.pair())
  (found, beginnings) = (find(runs, Set.of(inputs).keys()), origins.find(runs))
  for input in inputs {
    expect found.get(input) == plain_departure(runs, input)?.place
  }

  // Each is named once, and set against what the other partner read in the first of its inputs.
  var named = Set<Place>()
  for origin in inputs.filter_map(input => plain_departure(runs, input)) {
    expect beginnings.has(:unpaired(origin)) or named.has(origin.place)
    named.add(origin.place)
  }

  blamed = Set.of(beginnings.filter(it => it is not :changed(_)).map(it => it.place()))
  expect blamed.has_all(named)
  if inputs.all(input => found.has(input)) { expect blamed == named }
}
