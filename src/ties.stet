// Finds the steps that are partners because of what they call their results, wherever they ran.
// Such steps are "tied". Steps with the same name and iteration are "namesakes".
import ./step { Step }
import ./summary { Label }

// ## The rule

pub spec fn are_tied(author: [Step], at: Int, rerun: [Step], other: Int) -> Bool {
  opaque
  is_only_writer(author, at)
    and is_only_writer(rerun, other)
    and are_namesakes(author[at], rerun[other])
    and author[at].output == rerun[other].output
    and (has_outputs_of(author, rerun, author[at]) or has_outputs_of(rerun, author, author[at]))
}

pub spec fn are_namesakes(a: Step, b: Step) -> Bool {
  a.name == b.name and a.iteration == b.iteration
}

// Whether none of a step's namesakes has the same output.
spec fn is_only_writer(steps: [Step], at: Int) -> Bool {
  0 <= at < steps.size and every i, step in steps {
    if are_namesakes(step, steps[at]) and step.output == steps[at].output { i == at }
  }
}

// Whether each output of `like`'s namesakes in `part` is also that of a namesake in `whole`.
spec fn has_outputs_of(whole: [Step], part: [Step], like: Step) -> Bool {
  every step in part {
    if are_namesakes(step, like) {
      any other in whole { are_namesakes(other, like) and other.output == step.output }
    }
  }
}

// ## Finding them

// For each name and iteration, and then each output, the steps of one run that write it.
type Index = Map<(Label, Label?), Writers>
type Writers = Map<Label, List<Size>>

// For each of the author's steps, returns the rerun's step that it's tied to.
pub fn find(author: [Step], rerun: [Step]) -> List<Size?> {
  claim result.size == author.size
  claim every at, tie in result {
    every other: Int { (tie == other) == are_tied(author, at, rerun, other) }
  }

  (expected, actual) = (index_of(author), index_of(rerun))

  // If each run has an output that the other lacks, they may be numbers that have shifted.
  var trusted = Set<(Label, Label?)>()
  for name, ours in expected {
    theirs = actual.get(name) else continue
    if has_all(ours, theirs) or has_all(theirs, ours) { trusted.add(name) }
  }

  prove every name, ours in expected {
    trusted.has(name)
      == (actual.get(name) is some(theirs) and (has_all(ours, theirs) or has_all(theirs, ours)))
  }

  var found = List<Size?>()
  for at, step in author {
    invariant found.size == at
    invariant every i, tie in found {
      every other: Int { (tie == other) == are_tied(author, i, rerun, other) }
    }

    proof compares_outputs(expected, author, actual, rerun, step)
    proof compares_outputs(actual, rerun, expected, author, step)
    proof finds_only_writer(expected, author, step)
    proof finds_only_writer(actual, rerun, step)
    can_tie = trusted.has((step.name, step.iteration)) and only_writer(expected, step) is not none
    partner = if can_tie { only_writer(actual, step) } else { none }
    prove if partner is some(other) { are_tied(author, at, rerun, other) }
    prove every other: Int {
      if are_tied(author, at, rerun, other) { partner == other }
    }

    found.push(partner)
  }

  found
}

fn index_of(steps: [Step]) -> Index {
  claim is_index(result, steps, steps.size)

  var index: Index = Map()
  for at, step in steps {
    invariant is_index(index, steps, at)

    index.get_or_insert((step.name, step.iteration), Map()).get_or_insert(step.output, []).push(at)
  }

  index
}

fn has_all(whole: Writers, part: Writers) -> Bool { part.all((output, _) => whole.has(output)) }

// Returns the namesake of `like` that has its output, if there's just one.
fn only_writer(index: Index, like: Step) -> Size? {
  outputs = try index.get((like.name, like.iteration))
  if outputs.get(like.output) is some([at]) { at } else { none }
}

// ## Proofs

// Whether `index` lists each of the first `count` steps once, in the right place, and nothing else.
spec fn is_index(index: Index, steps: [Step], count: Int) -> Bool {
  count <= steps.size
    and every at in 0..count {
      index.get((steps[at].name, steps[at].iteration)) is some(outputs)
        and outputs.get(steps[at].output) is some(writers)
        and writers.has(at)
    }
    and every name, outputs in index {
      every output, writers in outputs {
        writers.size > 0 and writers.all_distinct(at => at) and every at in writers {
          at < count
            and steps[at].name == name.0
            and steps[at].iteration == name.1
            and steps[at].output == output
        }
      }
    }
}

proof fn compares_outputs(a: Index, whole: [Step], b: Index, part: [Step], like: Step) {
  require is_index(a, whole, whole.size), is_index(b, part, part.size)
  claim if a.get((like.name, like.iteration)) is some(ours)
      and b.get((like.name, like.iteration)) is some(theirs) {
    has_all(ours, theirs) == has_outputs_of(whole, part, like)
  }
}

proof fn finds_only_writer(index: Index, steps: [Step], like: Step) {
  require is_index(index, steps, steps.size)
  claim if only_writer(index, like) is some(at) {
    is_only_writer(steps, at) and are_namesakes(steps[at], like) and steps[at].output == like.output
  }

  claim every at, step in steps {
    if is_only_writer(steps, at) and are_namesakes(step, like) and step.output == like.output {
      only_writer(index, like) == at
    }
  }

  if index.get((like.name, like.iteration)) is some(outputs)
      and outputs.get(like.output) is some(writers) {
    prove steps[writers[0]].output == like.output
  }
}
