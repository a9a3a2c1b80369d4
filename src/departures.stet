// Follows an input that differs back through the steps that only its run has, to the one at which
// it departed from what the other partner read. Copies and renamed steps before that are harmless.
import ./comparison { Comparison, Input, Place }

// `against` is the step of the other run that made what the other partner read.
pub data Departure { place: Place, against: Size }

// Whether a step of only one run began from a match of the other run's result, and changed it.
spec fn departs(runs: Comparison, place: Place, against: Size) -> Bool {
  place.at < runs.run(place.side).links.size
    and runs.standing(place).partner is none
    and not runs.same_across(place, against)
    and runs.run(place.side).links[place.at].basis() is some(at)
    and runs.same_across(Place { side: place.side, at }, against)
    and (runs.standing(Place { side: place.side, at }).partner is none
      or runs.same_as_counterpart(Place { side: place.side, at }))
}

// Whether it departs, and none of its other inputs already differs.
pub spec fn is_origin(runs: Comparison, place: Place, against: Size) -> Bool {
  departs(runs, place, against) and every at in runs.run(place.side).links[place.at].sources {
    runs.run(place.side).links[place.at].basis() == at
      or runs.same_as_counterpart(Place { side: place.side, at })
  }
}

// Returns the origin of each differing input that has one of this kind, in the rerun's order.
pub fn find(runs: Comparison) -> Map<Input, Departure> {
  claim every _, it in result { is_origin(runs, it.place, it.against) }

  var found = Map<Input, Departure>()
  for input in Set.of(runs.pairs().flat_map(pair => runs.differing_inputs(pair))) {
    (some(author), some(rerun)) = (input.author, input.rerun) else continue
    departure = go_back(runs, Place { side: :rerun, at: rerun }, author)
      else go_back(runs, Place { side: :author, at: author }, rerun)
    if departure is some(it) and not other_input_differs(runs, it.place) { found[input] = it }
  }

  found
}

fn go_back(runs: Comparison, start: Place, against: Size) -> Departure? {
  var place = start
  while runs.standing(place).partner is none {
    basis = Place { side: place.side, at: try runs.run(place.side).links[place.at].basis() }
    if runs.standing(basis).partner is not none and runs.differs_at(basis) { return none }
    if runs.matches_across(basis, against) { return Departure { place, against } }
    place = basis
  }

  none
}

fn other_input_differs(runs: Comparison, place: Place) -> Bool {
  basis = runs.run(place.side).links[place.at].basis()
  runs.sources(place).any(source => basis != source.at and runs.differs_at(source))
}
