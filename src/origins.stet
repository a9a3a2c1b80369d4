// Finds where each difference began.
import ./alignment { Pair }
import ./comparison { Comparison, Place }

pub type Beginning =
  | changed(Pair)    // An origin: these partners read matching inputs, and their results differ.
  | unpaired(Place)  // An origin: only one run has this step, and it changed what a partner read.
  // Not an origin. These partners read different inputs, and no earlier difference explains it, as
  // when a script picks another dataset.
  | rerouted(Pair)

// Returns them in the order of the author's run.
pub fn find(runs: Comparison) -> List<Beginning> {
  var found = List<Beginning>(), traced = Set<Place>()
  for pair in runs.pairs() {
    suspects = runs.differing_inputs(pair)
    if suspects.is_empty() {
      if runs.differs_at(Place { side: :rerun, at: pair.rerun }) { found.push(:changed(pair)) }
    } else if not trace_back(runs, pair, suspects, edit traced, edit found) {
      found.push(:rerouted(pair))
    }
  }

  found.sorted_by(beginning => position(runs, beginning))
}

// Follows the inputs that differ for `reader` back through steps that have no partner, and adds the
// origins among those. Returns whether an earlier difference explains the inputs. `traced` has the
// steps that have been followed already.
fn trace_back(
  runs: Comparison,
  reader: Pair,
  take suspects: List<Place>,
  edit traced: Set<Place>,
  edit found: List<Beginning>,
) -> Bool {
  var is_explained = false
  while suspects.pop() is some(place) {
    if not runs.differs_at(place) { continue }
    if runs.pair_at(place) is some(pair) {
      // Only an earlier pair counts, or two steps that ran in opposite orders could each be
      // explained by the other.
      if pair.rerun < reader.rerun { is_explained = true }
    } else if not traced.add(place) {
      is_explained = true
    } else if runs.sources(place).any(source => runs.differs_at(source)) {
      suspects += runs.sources(place)
    } else {
      found.push(:unpaired(place))
      is_explained = true
    }
  }

  is_explained
}

// An extra step of the rerun comes just after the last step before it that has a partner.
fn position(runs: Comparison, beginning: Beginning) -> (Int, Int) {
  match beginning {
    :changed(pair) | :rerouted(pair) => (pair.author, -1)
    :unpaired(place) if place.side is :author => (place.at, -1)
    :unpaired(place) => {
      previous = runs.rerun_standings[..place.at].last_where(it => it.partner is not none)
      (previous?.partner else -1, place.at)
    }
  }
}

// The steps at which it began: both partners, or the step that has none.
pub fn Beginning.places(self) -> List<Place> {
  match self {
    :changed(pair) | :rerouted(pair) => [
      Place { side: :author, at: pair.author },
      Place { side: :rerun, at: pair.rerun },
    ]
    :unpaired(place) => [place]
  }
}
