// The *way back* from a step leads through the steps that only its run has, each time to the result
// that the step works on. It ends at a step that has a partner, or that has no input.
//
// Three searches go along it. departures.stet stops at the first match of what the other partner
// read, switches.stet goes on to the end, and noise.stet goes back in both runs at once.
import ./comparison { Comparison }
import ./places { Place, Side }

// ## The rule

// The step after `at` on a way back, or none if the way ends there.
spec fn next_back(runs: Comparison, side: Side, at: Int) -> Int? {
  if not (0 <= at < runs.run(side).links.size) { return none }
  if runs.standing(Place { side, at }).partner is not none { return none }
  runs.run(side).links[at].basis()
}

// The step with a partner that's reached from `at`, if there is one.
pub spec fn way_end(runs: Comparison, side: Side, at: Int) -> Int? {
  decreases at

  if not (0 <= at < runs.run(side).links.size) { return none }
  if runs.standing(Place { side, at }).partner is not none { return at }
  if next_back(runs, side, at) is some(next) and next < at {
    way_end(runs, side, next)
  } else {
    none
  }
}

pub spec fn is_on_way(runs: Comparison, place: Place, from: Int) -> Bool {
  decreases from

  from == place.at
    or (next_back(runs, place.side, from) is some(next)
      and next < from
      and is_on_way(runs, place, next))
}

// ## Following it

// Returns the next step on the way back, or none if the way ends here.
pub fn step_back(runs: Comparison, place: Place) -> Size? {
  claim result == next_back(runs, place.side, place.at)

  if runs.standing(place).partner is not none { return none }
  runs.run(place.side).links[place.at].basis()
}

// For each step, returns the step with a partner at which its way back ends, if there is one.
pub fn ends(runs: Comparison, side: Side) -> List<Size?> {
  claim result.size == runs.run(side).steps.size
  claim every at, end in result { end == way_end(runs, side, at) }

  var ends = List<Size?>()
  for at in 0..runs.run(side).steps.size {
    if step_back(runs, Place { side, at }) is some(next) {
      ends.push(ends[next])
    } else {
      ends.push(if runs.standing(Place { side, at }).partner is none { none } else { at })
    }
  }

  ends
}
