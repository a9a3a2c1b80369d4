// Short ways for tests to write runs, and to read their reports.
import ./acceptance { Acceptance, Terms }
import ./comparison { Comparison }
import ./number { Number, Tolerance }
import ./origins
import ./places { Side }
import ./report
import ./review { Review, Subject }
import ./run { Ending, Run }
import ./state { Name }
import ./step { Step }
import ./summary { Label, Summary }

// A step is written as "name(input,input)>output field=value …", and ";" separates steps. The
// fields are rows, members, order, mean, printed and turn. A script that ends in "…" was cut off,
// and one that ends in "†" was then closed.
pub fn run_of(script: Str) -> Frozen<Run> {
  lines = script.trim_suffix("…").trim_suffix("†").split(';').filter(line => not line.is_blank())
  ending: Ending = if script.ends_with("…") {
    :open
  } else if script.ends_with("†") {
    :closed
  } else {
    :finished
  }

  Frozen.of(Run(lines.map(line => step_of(line)), ending))
}

pub fn ended(take steps: List<Step>) -> Frozen<Run> { Frozen.of(Run(steps, :finished)) }

fn step_of(line: Str) -> Step {
  words = line.words().list()
  (call, output) = words[0].cut('>')
  (name, inputs) = call.trim_suffix(")").cut('(')
  var step = Step {
    name,
    iteration: none,
    inputs: (inputs else "").split(',').filter(it => not it.is_empty()).map(it => Label(it)),
    output: output else name,
    summary: Summary {},
  }

  for word in words[1..] {
    (field, some(value)) = word.cut('=') else panic("a field has a value")
    match field {
      "rows" => step.summary.rows = value.to_int() else panic("that's a count")
      "members" => step.summary.members = value
      "order" => step.summary.order = value
      "mean" => step.summary.decimals["mean"] = number_of(value)
      "printed" => step.summary.printed = value
      "turn" => step.iteration = value
      else => panic("there's no such field")
    }
  }

  step
}

// Decimals match if they're within 0.01.
pub fn tolerance() -> Tolerance { Tolerance.of("0.01", "0") else panic("that's a tolerance") }

pub fn compare(author: Str, rerun: Str) -> Comparison {
  Comparison(run_of(author), run_of(rerun), tolerance())
}

pub fn number_of(text: Str) -> Number { Number.read(text) else panic("that's a number") }

pub const drawn: Subject = :difference(:changed(:value), "draw")

pub fn figure(number: Size) -> Subject { :figure(number) }

pub fn terms(author_run: Name, absolute: Str, relative: Str) -> Terms {
  Terms { author_run, tolerance: Tolerance.of(absolute, relative) else panic("that's a tolerance") }
}

pub fn accepted(subject: Subject) -> Acceptance {
  Acceptance { subject, terms: terms("a", "0.01", "0"), editor: "eve", reason: "Seed" }
}

// Fits a model to `input`, and publishes the estimate.
pub fn fitted(script: Str, input: Str, estimate: Int) -> Text {
  "{script}; fit({input}) mean={estimate}; T1(fit) printed={estimate}"
}

// Leaves a small result under a name that a later step can reuse.
pub const peeked = "load>d rows=100; peek(d)>tmp rows=5"

// ## Reports

// A page of a rerun that has no acceptances.
pub fn plain_page(runs: Comparison, first: Size) -> List<Text> {
  report.page(Review(runs, Set()), :open, first)
}

pub fn report_text(author: Str, rerun: Str) -> Text {
  plain_page(compare(author, rerun), 1).join("\n")
}

// Returns a report's heading for each difference, and its line on where the next page begins.
pub fn headings(lines: [Text]) -> List<Text> {
  lines.filter(line => line.starts_with("Difference") or line.starts_with("More"))
}

// ## Generated runs

// There are few names and values, so that loops, extra steps and matching results are all common.
pub type Few = Int where 0 <= it <= 2
pub data SampleStep { name: Few, inputs: (Few?, Few?), output: Few, rows: Few, is_figure: Bool }
pub type SampleLine = both(SampleStep) | changed(SampleStep, rows: Few) | only(Side, SampleStep)
pub data Sample { lines: List<SampleLine> }

// Steps that hand their input on unchanged. Each has the run that makes it, and its output's name.
pub type Copies = List<(Side, Few)> where it.size <= 3

pub fn Sample.script(self, side: Side) -> Text {
  var script = "", made = Set<Int>()
  for line in @lines {
    step = match line {
      :both(step) => step
      :changed(step, rows) => if side is :rerun { SampleStep { ..step, rows } } else { step }
      :only(owner, step) => if owner == side { step } else { continue }
    }

    inputs = [step.inputs.0, step.inputs.1].filter_map(it => it).filter(it => made.has(it))
    script.add("s{step.name}({inputs.map(it => "d{it}").join(",")})>d{step.output}")
    script.add(if step.is_figure { " printed={step.rows};" } else { " rows={step.rows};" })
    made.add(step.output)
  }

  script
}

pub fn Sample.compare(self) -> Comparison { compare(@script(:author), @script(:rerun)) }

// The same steps, each of which keeps its result under a name of its own.
pub fn with_own_outputs(original: Run) -> List<Step> {
  var steps = copy original.steps
  for at, links in original.links {
    steps[at].output = "result{at}"
    steps[at].inputs = links.sources.map(source => Label("result{source}"))
  }

  steps
}

// Covers every difference and every figure, but for a few. Each skip counts on from the one before.
pub fn all_but(runs: Comparison, skipped: [Few]) -> Set<Subject> {
  subjects = origins.find(runs).map(beginning => review.subject_of(runs, beginning))
  var covered = Set.of(subjects)
  for at, step in runs.author.steps {
    if step.is_figure() { covered.add(figure(at + 1)) }
  }

  var kept = covered.keys(), at = 0
  for skip in skipped {
    at += skip
    if at < kept.size { _ = kept.remove(at) }
  }

  Set.of(kept)
}
