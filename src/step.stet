// One step of a run, and the JSON in which a script sends it.
import json { Json }
import ./number { Number }
import ./refusal { Refusal }
import ./summary { Label, Summary }

pub data Step {
  name: Label,
  iteration: Label?,    // Which turn of a loop this is, if the script says.
  inputs: List<Label>,  // Each is the latest earlier result of that name.
  output: Label,
  summary: Summary,
}

pub fn Step.is_figure(self) -> Bool { @summary.printed is not none }

data SentStep is Json {
  name: Label,
  iteration: Label?,
  inputs: List<Label> = [],
  output: Label?,
  rows: Size?,
  members: Text?,
  order: Text?,
  counts: Map<Label, Int> = Map(),
  texts: Map<Label, Text> = Map(),
  decimals: Map<Label, Number?> = Map(),
  printed: Text?,
}

// An unknown field is refused, since a misspelled one would otherwise never be compared.
pub fn parse(text: Str) -> Step {
  sent = json.decode_strict<SentStep>(text) catch e { fail Refusal(:bad, "{e}") }
  var decimals = Map<Label, Number>()
  for name, value in sent.decimals { decimals[name] = value else Number.missing() }
  summary = Summary {
    rows: sent.rows,
    members: sent.members,
    order: sent.order,
    counts: sent.counts,
    texts: sent.texts,
    decimals,
    printed: sent.printed,
  }

  // It would match in every run, and so hide any difference that passed through it.
  if summary == Summary {} {
    fail Refusal(:bad, "a step has to say something about its result")
  }

  Step {
    name: sent.name,
    iteration: sent.iteration,
    inputs: sent.inputs,
    output: sent.output else sent.name,
    summary,
  }
}
