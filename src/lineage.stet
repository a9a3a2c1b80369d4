// Follows the flow of data from where a difference began: forward to what it reaches, and back to
// what came before it. The steps that are returned are the author's, in order.
import ./comparison { Comparison, Place }
import ./origins { Beginning }

// Returns every published figure that's computed from the difference, even if the steps between
// seem to match. A summary doesn't show everything, and noise can be enough to change a digit.
pub fn figures_reached(runs: Comparison, beginning: Beginning) -> List<Size> {
  downstream(runs, beginning, _ => true).filter(at => runs.author.steps[at].is_figure())
}

// Returns the steps to which the difference is handed on, with no matching step between.
pub fn spread(runs: Comparison, beginning: Beginning) -> List<Size> {
  downstream(runs, beginning, place => runs.differs_at(place))
}

// This crosses between the runs at each pair, since either may have steps and links that the other
// lacks. The result includes the step where it began.
fn downstream(runs: Comparison, beginning: Beginning, passes: fn(Place) -> Bool) -> List<Size> {
  var waiting = beginning.places(), reached = Set.of(waiting)
  while waiting.pop() is some(place) {
    for at in runs.run(place.side).links[place.at].readers {
      reader = Place { side: place.side, at }
      if reached.has(reader) or not passes(reader) { continue }
      for next in runs.with_partner(reader) {
        if reached.add(next) { waiting.push(next) }
      }
    }
  }

  reached.filter(place => place.side is :author).map(place => place.at).sorted()
}

// Returns the steps with partners from which the step at `place` is computed.
pub fn upstream(runs: Comparison, place: Place) -> List<Size> {
  all_links = runs.run(place.side).links
  var is_needed = List.filled(all_links.size, false), needed = List<Size>()
  for at in reverse 0..=place.at {
    if at != place.at and not is_needed[at] { continue }
    for source in all_links[at].sources { is_needed[source] = true }
    if at != place.at and runs.pair_at(Place { side: place.side, at }) is some(pair) {
      needed.push(pair.author)
    }
  }

  needed.sorted()
}
