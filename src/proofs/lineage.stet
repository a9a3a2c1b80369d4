// Why the search from a beginning finds just the steps that it leads to, and the search back from
// some figures finds just the steps that lead to one.
part of lineage

// Whether `reached` has `start`, has partners together, and has only what `start` leads to.
spec fn is_sound(runs: Comparison, start: Place, reached: Set<Place>) -> Bool {
  reached.has(start) and every place in reached {
    place.at < runs.run(place.side).steps.size
      and leads_to(runs, start, place)
      and every other: Place { reached.has(other) or not is_same_step(runs, place, other) }
  }
}

// Whether `reached` has each step that reads `place`.
spec fn is_followed(runs: Comparison, place: Place, reached: Set<Place>) -> Bool {
  every reader: Place { reached.has(reader) or not reads(runs, reader, place) }
}

proof fn leads_on(runs: Comparison, start: Place, source: Place, reader: Place) {
  require leads_to(runs, start, source), reads(runs, reader, source)
  claim every to: Place {
    leads_to(runs, start, to) or not is_same_step(runs, reader, to)
  }

  prove every hops: Hops {
    if is_within(runs, start, source, hops.count) {
      every to: Place {
        leads_to(runs, start, to) or not is_same_step(runs, reader, to)
      }
    }
  } by {
    one_more_hop(runs, start, source, reader, Hops { count: max(hops.count, 0) + 1 })
  }
}

proof fn one_more_hop(runs: Comparison, start: Place, source: Place, reader: Place, hops: Hops) {
  require hops.count > 0,
    is_within(runs, start, source, hops.count - 1),
    reads(runs, reader, source)
  claim every to: Place {
    leads_to(runs, start, to) or not is_same_step(runs, reader, to)
  }
}

proof fn leaves_none_out(runs: Comparison, start: Place, reached: Set<Place>, hops: Int) {
  require is_sound(runs, start, reached)
  require every place in reached { is_followed(runs, place, reached) }
  claim every place: Place {
    reached.has(place) or not is_within(runs, start, place, hops)
  }

  decreases hops

  if hops > 0 { leaves_none_out(runs, start, reached, hops - 1) }
}

// ## Searching back

// Whether `found` has the figures, has partners together, and has only what leads to a figure.
spec fn is_sound_back(runs: Comparison, figures: [Size], found: Set<Place>) -> Bool {
  (every at in figures { found.has(Place { side: :author, at }) }) and every place in found {
    place.at < runs.run(place.side).steps.size
      and leads_to_any(runs, place, figures)
      and every other: Place { found.has(other) or not is_same_step(runs, place, other) }
  }
}

// Whether `found` has each step that `place` reads.
spec fn is_traced(runs: Comparison, place: Place, found: Set<Place>) -> Bool {
  every source: Place { found.has(source) or not reads(runs, place, source) }
}

proof fn in_no_hops(runs: Comparison, start: Place, place: Place, hops: Hops) {
  require hops.count == 0
  claim leads_to(runs, start, place) or not is_same_step(runs, start, place)
}

// If `reader` leads to a figure, then so do its source and that step's partner.
proof fn leads_back(runs: Comparison, source: Place, reader: Place, figures: [Size]) {
  require leads_to_any(runs, reader, figures), reads(runs, reader, source)
  claim every start: Place {
    leads_to_any(runs, start, figures) or not is_same_step(runs, start, source)
  } by {
    prove every at in figures {
      if is_same_step(runs, start, source) and leads_to(runs, reader, Place { side: :author, at }) {
        leads_to(runs, start, Place { side: :author, at })
      }
    } by {
      prove every hops: Hops {
        if is_same_step(runs, start, source)
            and is_within(runs, reader, Place { side: :author, at }, hops.count) {
          leads_to(runs, start, Place { side: :author, at })
        }
      } by {
        one_hop_back(runs, start, source, reader, Hops { count: max(hops.count, 0) + 1 })
      }
    }
  }
}

proof fn one_hop_back(runs: Comparison, start: Place, source: Place, reader: Place, hops: Hops) {
  require hops.count > 0, reads(runs, reader, source)
  claim every to: Place {
    if is_same_step(runs, start, source) and is_within(runs, reader, to, hops.count - 1) {
      is_within(runs, start, to, hops.count)
    }
  }

  decreases hops.count

  if hops.count > 1 {
    one_hop_back(runs, start, source, reader, Hops { count: hops.count - 1 })
  }
}

proof fn leaves_no_start_out(
  runs: Comparison,
  figures: [Size],
  found: Set<Place>,
  start: Place,
  hops: Int,
) {
  require is_sound_back(runs, figures, found)
  require every place in found { is_traced(runs, place, found) }
  claim every place in found { found.has(start) or not is_within(runs, start, place, hops) }

  decreases hops

  if hops > 0 { leaves_no_start_out(runs, figures, found, start, hops - 1) }
}
