// What a script says about the result of one step.
import ./number { Number }

// The name of a step, a result or a column summary.
pub type Label = Text where 1 <= it.size <= 200, "must be 1 to 200 bytes"

pub data Summary {
  rows: Size? = none,
  members: Text? = none,  // A digest of the rows' keys, sorted.
  order: Text? = none,    // A digest of the rows' keys, in the order that they're in.
  counts: Map<Label, Int> = Map(),
  texts: Map<Label, Text> = Map(),
  decimals: Map<Label, Number> = Map(),
  printed: Text? = none,  // For a published figure, exactly what the paper shows.
}
