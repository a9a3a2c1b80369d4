// What became of each of the author's published figures in a rerun.
import ./comparison { Comparison }

pub table Fate | title: Str {
  changed      | "printed differently"
  unchanged    | "printed the same"
  absent       | "not produced"
}

// What the rerun printed for one of the author's figures.
pub fn reprinted(runs: Comparison, figure: Size) -> Text? {
  runs.rerun.steps[try runs.author_standings[figure].partner].summary.printed
}

pub fn fate(runs: Comparison, figure: Size) -> Fate {
  claim if runs.author_standings[figure].partner is some(partner)
      and runs.rerun.steps[partner].summary.printed is some(digits) {
    result
      == if runs.author.steps[figure].summary.printed == digits {
        Fate.unchanged
      } else {
        Fate.changed
      }
  } else {
    result is :absent
  }

  printed = reprinted(runs, figure) else return :absent
  if runs.author.steps[figure].summary.printed == printed { :unchanged } else { :changed }
}

pub fn fates(runs: Comparison) -> List<Fate> {
  claim every at, step in runs.author.steps {
    if step.summary.printed is not none { result.has(fate(runs, at)) }
  }

  var found = List<Fate>()
  for at, step in runs.author.steps {
    if step.is_figure() { found.push(fate(runs, at)) }
  }

  found
}
