// Follows an input that differs back through the steps that only its run has, to the one at which
// it departed from what the other partner read. Copies and renamed steps before that are harmless.
import ./comparison { Comparison }
import ./places { Pair, Place, Side }
import ./sieve { Sieve }
import ./ways

// ## The rule

// Whether a step of only one run began from a match of the other run's result.
spec fn begins_from_match(runs: Comparison, place: Place, against: Size) -> Bool {
  place.at < runs.run(place.side).links.size
    and runs.standing(place).partner is none
    and runs.run(place.side).links[place.at].basis() is some(at)
    and runs.same_across(Place { side: place.side, at }, against)
    and (runs.standing(Place { side: place.side, at }).partner is none
      or runs.same_as_counterpart(Place { side: place.side, at }))
}

// Whether each input but the one that the step works on matches its counterpart.
spec fn has_other_inputs_matched(runs: Comparison, place: Place) -> Bool {
  links = runs.run(place.side).links
  place.at < links.size and every at in links[place.at].sources {
    links[place.at].basis() == at or runs.same_as_counterpart(Place { side: place.side, at })
  }
}

pub spec fn has_matched_inputs(runs: Comparison, place: Place, against: Size) -> Bool {
  begins_from_match(runs, place, against) and has_other_inputs_matched(runs, place)
}

// Whether each input departed at a step that began from a match of what the other partner read.
pub spec fn are_sound(runs: Comparison, departed: Map<Pair, Place>) -> Bool {
  every input, place in departed {
    has_matched_inputs(runs, place, input.at(place.side.other()))
  }
}

// ## The search

// Returns the step at which each of these inputs departed, if there is one, in the same order.
pub fn find(runs: Comparison, differing: [Pair]) -> Map<Pair, Place> {
  claim are_sound(runs, result)

  inputs = differing.filter(input => has_way_back(runs, input))
  var sieve = Sieve(runs)
  by_rerun = go_back(runs, :rerun, copy inputs, edit sieve)
  unmatched = inputs.filter(input => not by_rerun.has(input))
  by_author = go_back(runs, :author, unmatched, edit sieve)

  // One step may have thousands of inputs, and be the origin of thousands, so it's checked once.
  var found = Map<Pair, Place>(), is_spoiled = Map<Place, Bool>()
  for input in inputs {
    invariant are_sound(runs, found)
    invariant every place, it in is_spoiled { it or has_other_inputs_matched(runs, place) }

    place = by_rerun.get(input) else by_author.get(input) else continue
    if not is_spoiled.get_or_insert_by(place, () => other_input_differs(runs, place)) {
      found[input] = place
    }
  }

  found
}

// Whether a step that only one run has made either partner's input.
fn has_way_back(runs: Comparison, input: Pair) -> Bool {
  runs.author_standings[input.author].partner is none
    or runs.rerun_standings[input.rerun].partner is none
}

// Returns the result to try after this step's, or none if the search ends here. A step that differs
// from its own partner never counts as a match, so the search stops short of it.
fn next_to_try(runs: Comparison, place: Place) -> Size? {
  next = try ways.step_back(runs, place)
  if runs.differs_from_partner(Place { ..place, at: next }) { none } else { next }
}

// A result was tried against this step of the other run, for the input with this number.
data Visit { against: Size, number: Size }

spec fn are_numbered(visits: [Visit?], inputs: [Pair], side: Side) -> Bool {
  every visit in visits {
    if visit is some(it) {
      it.number < inputs.size and inputs[it.number].at(side.other()) == it.against
    }
  }
}

// Follows each input back through one run. Thousands may lead into one long chain of steps, so
// those that look for the same result take their turns together, and none tries a step again.
fn go_back(
  runs: Comparison,
  side: Side,
  take inputs: List<Pair>,
  edit sieve: Sieve,
) -> Map<Pair, Place> {
  claim every input, place in result {
    place.side == side and begins_from_match(runs, place, input.at(side.other()))
  }

  inputs.sort_by_int(input => input.at(side.other()))
  back = List.filled_by(runs.run(side).steps.size, at => next_to_try(runs, Place { side, at }))
  var found = Map<Pair, Place>(), visits = List<Visit?>.filled(back.size, none)
  for number, input in inputs {
    invariant every done, place in found {
      place.side == side and begins_from_match(runs, place, done.at(side.other()))
    }

    invariant are_numbered(visits, inputs, side)

    against = input.at(side.other())
    var from = input.at(side)
    while back[from] is some(at) {
      invariant are_numbered(visits, inputs, side)

      if visits[at] is some(visit) and visit.against == against {
        known = found.get(inputs[visit.number]) else break

        // If this result is the match itself, that input may have come to it from another step.
        found[input] = if back[known.at] == at { Place { side, at: from } } else { known }
        break
      }

      visits[at] = Visit { against, number }
      tried = Place { side, at }.beside(against)
      if not sieve.rules_out(runs, tried) and runs.results_match(tried) {
        found[input] = Place { side, at: from }
        break
      }

      from = at
    }
  }

  found
}

fn other_input_differs(runs: Comparison, place: Place) -> Bool {
  claim result or has_other_inputs_matched(runs, place)

  basis = runs.run(place.side).links[place.at].basis()
  runs.sources(place).any(source => basis != source.at and runs.differs_at(source))
}
