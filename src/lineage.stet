// Follows the flow of data from where a difference began: forward to what it reaches, and back to
// what came before it. A step that has a partner is returned as the author's.
part proofs/lineage

import ./comparison { Comparison }
import ./origins { Beginning }
import ./places { Place }

// ## The rule

// Whether `reader` has an input that `source` made.
spec fn reads(runs: Comparison, reader: Place, source: Place) -> Bool {
  links = runs.run(reader.side).links
  reader.side == source.side and reader.at < links.size and links[reader.at].sources.has(source.at)
}

// Whether two places are one step, or are partners.
spec fn is_same_step(runs: Comparison, a: Place, b: Place) -> Bool {
  standings = if a.side is :author { runs.author_standings } else { runs.rerun_standings }
  if a.side == b.side { a == b } else { a.at < standings.size and standings[a.at].partner == b.at }
}

// Whether data goes straight from one step to another, in either run.
spec fn feeds(runs: Comparison, from: Place, to: Place) -> Bool {
  any reader: Place { reads(runs, reader, from) and is_same_step(runs, reader, to) }
}

spec data Hops { count: Int }

spec fn is_within(runs: Comparison, start: Place, place: Place, hops: Int) -> Bool {
  decreases hops

  if hops <= 0 { return is_same_step(runs, start, place) }
  is_within(runs, start, place, hops - 1) or any from: Place {
    is_within(runs, start, from, hops - 1) and feeds(runs, from, place)
  }
}

// Whether a chain of inputs leads from `start` to `place`. It may cross between the runs at each
// pair, since either may have steps and links that the other lacks.
pub spec fn leads_to(runs: Comparison, start: Place, place: Place) -> Bool {
  any hops: Hops { is_within(runs, start, place, hops.count) }
}

spec fn leads_to_any(runs: Comparison, start: Place, figures: [Size]) -> Bool {
  any at in figures { leads_to(runs, start, Place { side: :author, at }) }
}

// ## Following the data

// Returns every published figure that's computed from the difference, even if the steps between
// seem to match. A summary doesn't show everything, and noise can be enough to change a digit.
pub fn figures_reached(runs: Comparison, beginning: Beginning) -> List<Size> {
  claim every at in result { at < runs.author.steps.size }
  claim every at, step in runs.author.steps {
    result.has(at)
      == (step.summary.printed is not none
        and leads_to(runs, beginning.place(), Place { side: :author, at }))
  }

  reached = downstream(runs, beginning.place(), :any_step)
  author_steps(reached).filter(at => runs.author.steps[at].is_figure())
}

// Returns the steps to which the difference is handed on, with no matching step between.
pub fn spread(runs: Comparison, beginning: Beginning) -> List<Size> {
  author_steps(downstream(runs, beginning.place(), :differing_steps))
}

fn author_steps(places: Set<Place>) -> List<Size> {
  claim every at: Size { result.has(at) == places.has(Place { side: :author, at }) }

  places.filter(place => place.side is :author).map(place => place.at).sorted()
}

type Through = any_step | differing_steps

// The result includes `start` and its partner.
fn downstream(runs: Comparison, start: Place, through: Through) -> Set<Place> {
  claim every place in result {
    place.at < runs.run(place.side).steps.size and leads_to(runs, start, place)
  }

  claim if through is :any_step {
    every place: Place { result.has(place) or not leads_to(runs, start, place) }
  }

  var waiting = runs.with_partner(start), reached = Set.of(waiting)
  while waiting.pop() is some(place) {
    invariant is_sound(runs, start, reached)
    invariant every it in waiting { reached.has(it) }
    invariant every it in reached {
      through is not :any_step or waiting.has(it) or is_followed(runs, it, reached)
    }

    readers = runs.run(place.side).links[place.at].readers
    for done, at in readers {
      invariant is_sound(runs, start, reached) and reached.has(place)
      invariant every it in waiting { reached.has(it) }
      invariant every it in reached {
        through is not :any_step or it == place or waiting.has(it) or is_followed(runs, it, reached)
      }

      invariant every it in readers[..done] {
        through is not :any_step or reached.has(Place { side: place.side, at: it })
      }

      reader = Place { side: place.side, at }
      if reached.has(reader) { continue }
      if through is :differing_steps and not runs.differs_at(reader) { continue }

      proof leads_on(runs, start, place, reader)
      both = runs.with_partner(reader)
      reached.extend(both)
      waiting += both
    }
  }

  prove if through is :any_step {
    every place: Place { reached.has(place) or not leads_to(runs, start, place) }
  } by {
    prove every hops: Hops {
      every place: Place {
        reached.has(place) or not is_within(runs, start, place, hops.count)
      }
    } by {
      leaves_none_out(runs, start, reached, hops.count)
    }
  }

  reached
}

// Returns the steps of both runs from which any of these figures is computed, and the figures too.
// There may be thousands of beginnings, so this is much quicker than searching forward from each.
pub fn leading_to(runs: Comparison, figures: [Size]) -> Set<Place> {
  claim every place: Place { result.has(place) == leads_to_any(runs, place, figures) }

  var waiting = figures.flat_map(at => runs.with_partner(Place { side: :author, at }))
  var found = Set.of(waiting)
  prove every place in found { leads_to_any(runs, place, figures) } by {
    prove every at in figures {
      leads_to(runs, place, Place { side: :author, at })
        or not is_same_step(runs, place, Place { side: :author, at })
    } by {
      in_no_hops(runs, place, Place { side: :author, at }, Hops { count: 0 })
    }
  }

  while waiting.pop() is some(place) {
    invariant is_sound_back(runs, figures, found)
    invariant every it in waiting { found.has(it) }
    invariant every it in found { waiting.has(it) or is_traced(runs, it, found) }

    sources = runs.run(place.side).links[place.at].sources
    for done, at in sources {
      invariant is_sound_back(runs, figures, found) and found.has(place)
      invariant every it in waiting { found.has(it) }
      invariant every it in found { it == place or waiting.has(it) or is_traced(runs, it, found) }
      invariant every it in sources[..done] { found.has(Place { side: place.side, at: it }) }

      source = Place { side: place.side, at }
      if found.has(source) { continue }

      proof leads_back(runs, source, place, figures)
      both = runs.with_partner(source)
      found.extend(both)
      waiting += both
    }
  }

  prove every start: Place { found.has(start) or not leads_to_any(runs, start, figures) } by {
    prove every at in figures {
      found.has(start) or not leads_to(runs, start, Place { side: :author, at })
    } by {
      prove every hops: Hops {
        found.has(start) or not is_within(runs, start, Place { side: :author, at }, hops.count)
      } by {
        leaves_no_start_out(runs, figures, found, start, hops.count)
      }
    }
  }

  found
}

// Returns the steps of its own run from which the step at `place` is computed, in that run's order.
pub fn upstream(runs: Comparison, place: Place) -> List<Place> {
  all_links = runs.run(place.side).links
  var is_needed = List.filled(all_links.size, false), needed = List<Place>()
  for at in reverse 0..=place.at {
    if at != place.at and not is_needed[at] { continue }
    for source in all_links[at].sources { is_needed[source] = true }
    if at != place.at {
      needed.push(runs.with_partner(Place { side: place.side, at })[0])
    }
  }

  needed.reversed()
}
