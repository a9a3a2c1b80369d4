// Why the search from a beginning finds just the steps that it leads to.
part of lineage

// Whether `reached` has `start`, has partners together, and has only what `start` leads to.
spec fn is_sound(runs: Comparison, start: Place, reached: Set<Place>) -> Bool {
  reached.has(start) and every place in reached {
    place.at < runs.run(place.side).steps.size
      and leads_to(runs, start, place)
      and every other: Place { reached.has(other) or not is_same_step(runs, place, other) }
  }
}

// Whether `reached` has each step that reads `place`.
spec fn is_followed(runs: Comparison, place: Place, reached: Set<Place>) -> Bool {
  every reader: Place { reached.has(reader) or not reads(runs, reader, place) }
}

proof fn leads_on(runs: Comparison, start: Place, source: Place, reader: Place) {
  require leads_to(runs, start, source), reads(runs, reader, source)
  claim every to: Place {
    leads_to(runs, start, to) or not is_same_step(runs, reader, to)
  }

  prove every hops: Hops {
    if is_within(runs, start, source, hops.count) {
      every to: Place {
        leads_to(runs, start, to) or not is_same_step(runs, reader, to)
      }
    }
  } by {
    one_more_hop(runs, start, source, reader, Hops { count: max(hops.count, 0) + 1 })
  }
}

proof fn one_more_hop(runs: Comparison, start: Place, source: Place, reader: Place, hops: Hops) {
  require hops.count > 0,
    is_within(runs, start, source, hops.count - 1),
    reads(runs, reader, source)
  claim every to: Place {
    leads_to(runs, start, to) or not is_same_step(runs, reader, to)
  }
}

proof fn leaves_none_out(runs: Comparison, start: Place, reached: Set<Place>, hops: Int) {
  require is_sound(runs, start, reached)
  require every place in reached { is_followed(runs, place, reached) }
  claim every place: Place {
    reached.has(place) or not is_within(runs, start, place, hops)
  }

  decreases hops

  if hops > 0 { leaves_none_out(runs, start, reached, hops - 1) }
}
