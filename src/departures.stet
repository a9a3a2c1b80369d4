// Follows an input that differs back through the steps that only its run has, to the one at which
// it departed from what the other partner read. Copies and renamed steps before that are harmless.
import ./comparison { Comparison }
import ./places { Pair, Place, Side }
import ./sieve { Sieve }
import ./ways

// `against` is the step of the other run that made what the other partner read.
pub data Departure { place: Place, against: Size }

// Whether a step of only one run began from a match of the other run's result.
spec fn begins_from_match(runs: Comparison, place: Place, against: Size) -> Bool {
  place.at < runs.run(place.side).links.size
    and runs.standing(place).partner is none
    and runs.run(place.side).links[place.at].basis() is some(at)
    and runs.same_across(Place { side: place.side, at }, against)
    and (runs.standing(Place { side: place.side, at }).partner is none
      or runs.same_as_counterpart(Place { side: place.side, at }))
}

// Whether each input but the one that the step works on matches its counterpart.
spec fn has_other_inputs_matched(runs: Comparison, place: Place) -> Bool {
  links = runs.run(place.side).links
  place.at < links.size and every at in links[place.at].sources {
    links[place.at].basis() == at or runs.same_as_counterpart(Place { side: place.side, at })
  }
}

pub spec fn has_matched_inputs(runs: Comparison, place: Place, against: Size) -> Bool {
  begins_from_match(runs, place, against) and has_other_inputs_matched(runs, place)
}

// Returns the origin of each differing input that has one of this kind, in the rerun's order.
pub fn find(runs: Comparison) -> Map<Pair, Departure> {
  claim every _, it in result { has_matched_inputs(runs, it.place, it.against) }

  var inputs = Set<Pair>()
  for pair in runs.pairs() {
    shared = runs.differing_inputs(pair).filter_map(input => input.pair())
    inputs.extend(shared.filter(input => has_way_back(runs, input)))
  }

  var sieve = Sieve(runs)
  by_rerun = go_back(runs, :rerun, inputs.keys(), edit sieve)
  unmatched = inputs.keys().filter(input => not by_rerun.has(input))
  by_author = go_back(runs, :author, unmatched, edit sieve)

  // One step may have thousands of inputs, and be the origin of thousands, so it's checked once.
  var found = Map<Pair, Departure>(), is_spoiled = Map<Place, Bool>()
  for input in inputs {
    invariant every _, it in found { has_matched_inputs(runs, it.place, it.against) }
    invariant every place, it in is_spoiled { it or has_other_inputs_matched(runs, place) }

    it = by_rerun.get(input) else by_author.get(input) else continue
    if not is_spoiled.get_or_insert_by(it.place, () => other_input_differs(runs, it.place)) {
      found[input] = it
    }
  }

  found
}

// Whether a step that only one run has made either partner's input.
fn has_way_back(runs: Comparison, input: Pair) -> Bool {
  runs.author_standings[input.author].partner is none
    or runs.rerun_standings[input.rerun].partner is none
}

// Returns the result to try after this step's, or none if the search ends here. A step that differs
// from its own partner never counts as a match, so the search stops short of it.
fn next_to_try(runs: Comparison, place: Place) -> Size? {
  next = try ways.step_back(runs, place)
  if runs.differs_from_partner(Place { ..place, at: next }) { none } else { next }
}

// A result was tried against this step of the other run, for the input with this number.
data Visit { against: Size, number: Size }

// Follows each input back through one run. Thousands may lead into one long chain of steps, so
// those that look for the same result take their turns together, and none tries a step again.
fn go_back(
  runs: Comparison,
  side: Side,
  take inputs: List<Pair>,
  edit sieve: Sieve,
) -> Map<Pair, Departure> {
  claim every _, it in result { begins_from_match(runs, it.place, it.against) }

  inputs.sort_by_int(input => input.at(side.other()))
  back = List.filled_by(runs.run(side).steps.size, at => next_to_try(runs, Place { side, at }))
  var found = Map<Pair, Departure>(), visits = List<Visit?>.filled(back.size, none)
  for number, input in inputs {
    invariant every _, it in found {
      it.place.side == side and begins_from_match(runs, it.place, it.against)
    }

    (start, against) = (input.at(side), input.at(side.other()))
    var from = start
    while back[from] is some(at) {
      if visits[at] is some(visit) and visit.against == against {
        known = found.get(inputs[visit.number]) else break

        // If this result is the match itself, that input may have come to it from another step.
        place = if back[known.place.at] == at { Place { side, at: from } } else { known.place }
        found[input] = Departure { ..known, place }
        break
      }

      visits[at] = Visit { against, number }
      tried = Place { side, at }.beside(against)
      if not sieve.rules_out(runs, tried) and runs.results_match(tried) {
        found[input] = Departure { place: Place { side, at: from }, against }
        break
      }

      from = at
    }
  }

  found
}

fn other_input_differs(runs: Comparison, place: Place) -> Bool {
  claim result or has_other_inputs_matched(runs, place)

  basis = runs.run(place.side).links[place.at].basis()
  runs.sources(place).any(source => basis != source.at and runs.differs_at(source))
}
