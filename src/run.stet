// A whole run, with each step linked to the steps that made its inputs. Positions count from 0.
import ./step { Step }
import ./summary { Label }

pub data Links {
  sources: List<Size>,       // The step that made each input.
  readers: List<Size> = [],  // The steps that read its result.
  replaces: Size?,           // The previous step with the same output.
}

pub type Run {
  pub readonly steps: List<Step>,
  pub readonly links: List<Links>,  // For each step.
  pub readonly is_ended: Bool,
}

pub fn Run.new(take steps: List<Step>, is_ended: Bool) -> Run {
  var latest = Map<Label, Size>(), links = List<Links>()
  for at, step in steps {
    sources = step.inputs.map(input => {
      latest.get(input) else panic("a step is saved only if its inputs were made")
    })

    for source in sources { links[source].readers.push(at) }
    links.push(Links { sources, replaces: latest.get(step.output) })
    latest[step.output] = at
  }

  Run { steps, links, is_ended }
}
