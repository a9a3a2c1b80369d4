// A whole run, with each step linked to the steps that made its inputs. Positions count from 0.
import ./step { Step }
import ./summary { Label }

pub data Links {
  sources: List<Size>,       // The step that made each input.
  readers: List<Size> = [],  // The steps that read its result.
  replaces: Size?,           // The previous step with the same output.
}

// The result that a step works on: the one that it both reads and replaces, or else its first
// input.
pub fn Links.basis(self) -> Size? {
  @sources.first_where(it => it == @replaces) else @sources.first()
}

// The result whose place a step's own takes: the one that it replaces, or else its first input.
// Unlike the basis, the step needn't have read it. If only one run overwrites a name, the other
// run's later steps still read the old result, whatever the new one was made from.
pub fn Links.predecessor(self) -> Size? { @replaces else @sources.first() }

pub type Ending =
  | open      // The script is still going, or has died.
  | finished  // The script said that it had finished.
  | closed    // An editor ended the run, so its script may have had more to do.

pub type Run {
  pub readonly steps: List<Step>,
  pub readonly links: List<Links>,  // For each step.
  pub readonly ending: Ending,
}
  claim @links.size == @steps.size
  claim every at, links in @links { are_sources(@steps, at, links.sources) }
  claim are_readers(@links)
  claim every at, links in @links { is_replaced(@steps, at, links.replaces) }

// Each source is the last step before `at` whose output has that input's name.
spec fn are_sources(steps: [Step], at: Int, sources: [Size]) -> Bool {
  0 <= at < steps.size
    and sources.size == steps[at].inputs.size
    and every i, source in sources { is_latest(steps, at, steps[at].inputs[i], source) }
}

spec fn is_latest(steps: [Step], before: Int, name: Label, at: Int) -> Bool {
  0 <= at < before <= steps.size
    and steps[at].output == name
    and every later in at + 1..before { steps[later].output != name }
}

// Whether `replaced` is the last step before `at` with the same output, or none if there isn't one.
spec fn is_replaced(steps: [Step], at: Int, replaced: Size?) -> Bool {
  0 <= at < steps.size and match replaced {
    some(earlier) => is_latest(steps, at, steps[at].output, earlier)
    none => every earlier in 0..at { steps[earlier].output != steps[at].output }
  }
}

// A step's readers are just the steps that have it as a source.
spec fn are_readers(links: [Links]) -> Bool {
  every at, it in links {
    (every reader in it.readers { reader < links.size and links[reader].sources.has(at) })
      and every source in it.sources { source < links.size and links[source].readers.has(at) }
  }
}

pub fn Run.is_ended(self) -> Bool { @ending is not :open }

pub fn Run.has_figure(self) -> Bool {
  claim result == any step in @steps { step.summary.printed is not none }

  @steps.any(step => step.is_figure())
}

pub fn Run.new(take steps: List<Step>, ending: Ending) -> Run {
  claim identical(result.steps, old steps) and result.ending == ending

  var latest = Map<Label, Size>(), links = List<Links>()
  for at, step in steps {
    invariant every name, maker in latest { is_latest(steps, at, name, maker) }
    invariant every earlier in 0..at { latest.has(steps[earlier].output) }

    sources = step.inputs.map(input => {
      latest.get(input) else panic("a step is saved only if its inputs were made")
    })

    spec before = links
    for done, source in sources {
      invariant links.size == at and every i, it in links {
        it.sources == before[i].sources
          and it.replaces == before[i].replaces
          and every reader: Size {
            it.readers.has(reader)
              == (before[i].readers.has(reader) or (reader == at and sources[..done].has(i)))
          }
      }

      links[source].readers.push(at)
    }

    links.push(Links { sources, replaces: latest.get(step.output) })
    latest[step.output] = at
  }

  Run { steps, links, ending }
}
