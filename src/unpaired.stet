// Finds the origins that only one run has: extra work in the rerun, and work that it skipped.
import ./causes { has_unpaired_cause }
import ./comparison { Comparison, Input }
import ./departures
import ./places { Pair, Place }

pub data UnpairedOrigin {
  place: Place,
  against: Size?,  // The other run's step that it's set against, if that run has such data.
}

// The origin and the step that it's set against.
pub fn UnpairedOrigin.pair(self) -> Pair? { @place.beside(try @against) }

// ## The rule

// Whether it has no partner, its inputs match, and its own result doesn't.
pub spec fn is_sound(runs: Comparison, origin: UnpairedOrigin) -> Bool {
  has_matched_inputs(runs, origin.place, origin.against)
    and runs.standing(origin.place).partner is none
    and not (origin.against is some(other) and runs.same_across(origin.place, other))
}

// Whether each input of a step matches its counterpart in the other run. The one that it works on
// may instead match the result that the step is set against.
spec fn has_matched_inputs(runs: Comparison, place: Place, against: Size?) -> Bool {
  (against is some(other) and departures.has_matched_inputs(runs, place, other))
    or (place.at < runs.run(place.side).links.size
      and runs.standing(place).counterpart == against
      and every at in runs.run(place.side).links[place.at].sources {
        runs.same_as_counterpart(Place { side: place.side, at })
      })
}

// ## Finding them

// `inputs` are those that differ, and `departed` has the ones that departures.stet traced.
pub fn find(runs: Comparison, inputs: [Input], departed: Map<Pair, Place>) -> List<UnpairedOrigin> {
  proved require departures.are_sound(runs, departed)
  claim every origin in result { is_sound(runs, origin) }
  claim if result.is_empty() { departed.is_empty() and have_no_cause(runs, inputs) }

  // Nothing else is blamed for an input that has its origin.
  untraced = inputs.filter(input => not (input is :both(made) and departed.has(made)))
  traced = name_departures(runs, departed)
  named = Set.of(traced.map(origin => origin.place))
  traced + name_causes(runs, untraced).filter(origin => not named.has(origin.place))
}

// Whether no step of only one run is the cause of any of these inputs.
pub spec fn have_no_cause(runs: Comparison, inputs: [Input]) -> Bool {
  every input in inputs {
    every place in input.places() { not has_unpaired_cause(runs, place.side, place.at) }
  }
}

// Sets each step against what the other partner read. A step may be the origin of several inputs,
// and is named for the first.
fn name_departures(runs: Comparison, departed: Map<Pair, Place>) -> List<UnpairedOrigin> {
  proved require departures.are_sound(runs, departed)
  claim every origin in result { is_sound(runs, origin) }
  claim if result.is_empty() { departed.is_empty() }

  var found = List<UnpairedOrigin>(), named = Set<Place>()
  for input, place in departed {
    invariant found.is_empty() == named.is_empty()

    if not named.add(place) { continue }
    against = input.at(place.side.other())
    if runs.results_match(place.beside(against)) { panic("the search stops at the first match") }
    found.push(UnpairedOrigin { place, against })
  }

  found
}

// Sets each step that's a cause of these inputs against its counterpart.
fn name_causes(runs: Comparison, inputs: [Input]) -> List<UnpairedOrigin> {
  claim every origin in result { is_sound(runs, origin) }
  claim if result.is_empty() { have_no_cause(runs, inputs) }

  var suspects = Set<Place>()
  for input in inputs { suspects.extend(input.places()) }
  var found = causes.unpaired_steps(runs, :author, copy suspects)
  found += causes.unpaired_steps(runs, :rerun, suspects)
  found.map(place => UnpairedOrigin { place, against: runs.standing(place).counterpart })
}
