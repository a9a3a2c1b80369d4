// Finds where each difference began.
import ./alignment { Pair }
import ./comparison { Comparison, Place, Side }

pub type Beginning =
  | changed(Pair)    // An origin: these partners read matching inputs, and their results differ.
  | unpaired(Place)  // An origin: only one run has this step, and it changed what a partner read.
  // Not an origin. These partners read different inputs, and no earlier difference explains it, as
  // when a script picks another dataset.
  | rerouted(Pair)

// Returns them in the order of the author's run.
pub fn find(runs: Comparison) -> List<Beginning> {
  (author_causes, rerun_causes) = (earliest_causes(runs, :author), earliest_causes(runs, :rerun))
  var found = List<Beginning>(), suspects = Set<Place>()
  for pair in runs.pairs() {
    inputs = runs.differing_inputs(pair)
    if inputs.is_empty() {
      if runs.differs_at(Place { side: :rerun, at: pair.rerun }) { found.push(:changed(pair)) }
      continue
    }

    // Only an earlier cause counts, or two steps that ran in opposite orders could each be
    // explained by the other.
    is_explained = inputs.any(input => {
      cause = if input.side is :author { author_causes[input.at] } else { rerun_causes[input.at] }
      cause is some(at) and at < pair.rerun
    })

    if not is_explained { found.push(:rerouted(pair)) }
    suspects.extend(inputs)
  }

  found += unpaired_origins(runs, :author, edit suspects)
  found += unpaired_origins(runs, :rerun, edit suspects)
  found.sorted_by(beginning => position(runs, beginning))
}

// For each step whose result differs, returns the rerun's position of the earliest pair that
// accounts for it. For a step that has a partner, that's its own pair. Any other step takes it from
// its inputs, and if none of those differs, it's a cause itself and gets -1.
fn earliest_causes(runs: Comparison, side: Side) -> List<Int?> {
  var causes = List<Int?>()
  for at, links in runs.run(side).links {
    place = Place { side, at }
    if not runs.differs_at(place) {
      causes.push(none)
    } else if runs.pair_at(place) is some(pair) {
      causes.push(pair.rerun)
    } else {
      causes.push(links.sources.filter_map(source => causes[source]).min() else -1)
    }
  }

  causes
}

// `suspects` made the inputs that differ between partners. This follows them back through steps
// that have no partner, to the first that changed anything.
fn unpaired_origins(runs: Comparison, side: Side, edit suspects: Set<Place>) -> List<Beginning> {
  var found = List<Beginning>()
  for at in reverse 0..runs.run(side).steps.size {
    place = Place { side, at }
    if not suspects.has(place) or not runs.differs_at(place) { continue }
    if runs.standing(place).partner is not none { continue }

    sources = runs.sources(place)
    if sources.any(source => runs.differs_at(source)) {
      suspects.extend(sources)
    } else {
      found.push(:unpaired(place))
    }
  }

  found
}

// An extra step of the rerun comes just after the last step before it that has a partner.
fn position(runs: Comparison, beginning: Beginning) -> (Int, Int) {
  match beginning {
    :changed(pair) | :rerouted(pair) => (pair.author, -1)
    :unpaired(place) if place.side is :author => (place.at, -1)
    :unpaired(place) => {
      previous = runs.rerun_standings[..place.at].last_where(it => it.partner is not none)
      (previous?.partner else -1, place.at)
    }
  }
}

// The steps at which it began: both partners, or the step that has none.
pub fn Beginning.places(self) -> List<Place> {
  match self {
    :changed(pair) | :rerouted(pair) => [
      Place { side: :author, at: pair.author },
      Place { side: :rerun, at: pair.rerun },
    ]
    :unpaired(place) => [place]
  }
}
