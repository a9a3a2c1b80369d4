// Works out why a step's result differs, by measuring each step against its counterpart. This is
// for the inputs whose origin departures.stet didn't find.
import ./comparison { Comparison }
import ./places { Pair, Place, Side }

type Cause =
  // A step that only one run has, none of whose inputs differ.
  | unpaired_step
  // Partners whose results differ. This is where they are in the rerun.
  | partners(rerun: Size)

// For each step whose result differs, its earliest cause.
pub type Causes { author: List<Cause?>, rerun: List<Cause?> }

// ## The rule

// Whether a step has no partner and differs, and that goes back through such steps to one whose
// inputs don't differ.
pub spec fn has_unpaired_cause(runs: Comparison, side: Side, at: Int) -> Bool {
  decreases at

  if not (0 <= at < runs.run(side).steps.size) { return false }
  sources = runs.run(side).links[at].sources
  runs.standing(Place { side, at }).partner is none
    and runs.differs_at(Place { side, at })
    and ((every source in sources { not runs.differs_at(Place { side, at: source }) })
      or any source in sources {
        source < at
          and (passed_on(runs, Place { side, at }) else source) == source
          and has_unpaired_cause(runs, side, source)
      })
}

spec fn is_cause(runs: Comparison, place: Place, cause: Cause?) -> Bool {
  match cause {
    none => not runs.differs_at(place)
    some(:unpaired_step) => has_unpaired_cause(runs, place.side, place.at)
    some(:partners(at)) => at < runs.rerun_standings.size
      and runs.rerun_standings[at].partner is not none
      and runs.rerun_standings[at].likeness is :different
  }
}

// ## Going forward, to each step's cause

pub fn Causes.new(runs: Comparison) -> Causes {
  Causes { author: earliest_causes(runs, :author), rerun: earliest_causes(runs, :rerun) }
}

// Whether the result at `source` has a cause that comes before the partners that read it.
pub fn Causes.explain(self, source: Place, readers: Pair) -> Bool {
  cause = if source.side is :author { @author[source.at] } else { @rerun[source.at] }
  cause is some(it) and it.first_explained() <= readers.rerun
}

// Returns the first of the rerun's positions whose inputs it can explain. Partners explain only
// what comes after them, or two steps that ran in opposite orders could each explain the other.
fn Cause.first_explained(self) -> Int {
  match self {
    :unpaired_step => 0
    :partners(at) => at + 1
  }
}

// A step that has a partner is its own cause. Any other step takes its cause from its inputs, and
// is one itself if none of those differs.
fn earliest_causes(runs: Comparison, side: Side) -> List<Cause?> {
  claim result.size == runs.run(side).steps.size
  claim every at, cause in result { is_cause(runs, Place { side, at }, cause) }

  var causes = List<Cause?>()
  for at, links in runs.run(side).links {
    invariant causes.size == at
    invariant every i, cause in causes { is_cause(runs, Place { side, at: i }, cause) }

    place = Place { side, at }
    if not runs.differs_at(place) {
      causes.push(none)
    } else if runs.pair_at(place) is some(pair) {
      causes.push(Cause.partners(pair.rerun))
    } else if passed_on(runs, place) is some(source) {
      causes.push(causes[source])
    } else {
      inherited = links.sources.filter_map(source => causes[source])
      causes.push(inherited.min_by(it => it.first_explained()) else Cause.unpaired_step)
    }
  }

  causes
}

// If a step's result is just an input that already differed, this returns the step that made that.
// The step's other inputs then played no part. Only its basis is tried, since a step may have
// thousands.
fn passed_on(runs: Comparison, place: Place) -> Size? {
  run = runs.run(place.side)
  source = try run.links[place.at].basis()
  is_copy = run.steps[source].summary == run.steps[place.at].summary
  if is_copy and runs.differs_at(Place { side: place.side, at: source }) { source } else { none }
}

// ## Going back, to the steps that are causes

// `suspects` made the inputs that differ between partners. This follows those of one run back
// through steps that have no partner, and returns the first that changed anything.
pub fn unpaired_steps(runs: Comparison, side: Side, take suspects: Set<Place>) -> List<Place> {
  claim every place in result {
    place.at < runs.run(place.side).links.size
      and runs.standing(place).partner is none
      and not runs.same_as_counterpart(place)
      and every at in runs.run(place.side).links[place.at].sources {
        runs.same_as_counterpart(Place { side: place.side, at })
      }
  }

  claim every place in old suspects {
    place.side != side or not has_unpaired_cause(runs, side, place.at) or result.size > 0
  }

  var found = List<Place>()
  for at in reverse 0..runs.run(side).steps.size {
    invariant every place in old suspects { suspects.has(place) }
    invariant found.size > 0 or every place in suspects {
      if place.side == side and place.at >= at and has_unpaired_cause(runs, side, place.at) {
        any earlier in suspects {
          earlier.side == side and earlier.at < at and has_unpaired_cause(runs, side, earlier.at)
        }
      }
    }

    place = Place { side, at }
    if not suspects.has(place) or not runs.differs_at(place) { continue }
    if runs.standing(place).partner is not none { continue }

    sources = runs.sources(place)
    if passed_on(runs, place) is some(source) {
      suspects.add(Place { side, at: source })
    } else if sources.any(source => runs.differs_at(source)) {
      suspects.extend(sources)
    } else {
      found.push(place)
    }
  }

  found
}
