// What a script says about the result of one step, and whether two such results match.
import ./number { Number, Tolerance }

// The name of a step, a result or a column summary.
pub type Label = Text where 1 <= it.size <= 200, "must be 1 to 200 bytes"

pub data Summary {
  rows: Size? = none,
  members: Text? = none,  // A digest of the rows' keys, sorted.
  order: Text? = none,    // A digest of the rows' keys, in the order that they're in.
  counts: Map<Label, Int> = Map(),
  texts: Map<Label, Text> = Map(),
  decimals: Map<Label, Number> = Map(),
  printed: Text? = none,  // For a published figure, exactly what the paper shows.
}

// Row counts and text must match exactly, while decimals use the tolerance.
pub spec fn matches(author: Summary, rerun: Summary, tolerance: Tolerance) -> Bool {
  author.rows == rerun.rows
    and author.members == rerun.members
    and author.order == rerun.order
    and author.printed == rerun.printed
    and author.counts == rerun.counts
    and author.texts == rerun.texts
    and every name, _ in rerun.decimals { author.decimals.has(name) }
    and every name, expected in author.decimals {
      rerun.decimals.get(name) is some(actual) and tolerance.allows(expected, actual)
    }
}

// A result is `noisy` if it matches, but a decimal in it has moved within the tolerance.
pub type Likeness = same | noisy | different

pub fn likeness(author: Summary, rerun: Summary, tolerance: Tolerance) -> Likeness {
  claim (result is not :different) == matches(author, rerun, tolerance)

  exact_parts_match = author.rows == rerun.rows
    and author.members == rerun.members
    and author.order == rerun.order
    and author.printed == rerun.printed
    and author.counts == rerun.counts
    and author.texts == rerun.texts
  if not exact_parts_match { return :different }
  if rerun.decimals.any((name, _) => not author.decimals.has(name)) { return :different }

  var is_noisy = false
  for name, expected in author.decimals {
    match tolerance.closeness(expected, rerun.decimals.get(name) else return :different) {
      :equal => {}
      :within_tolerance => is_noisy = true
      :apart => return :different
    }
  }

  if is_noisy { :noisy } else { :same }
}
