// Finds the partners that worked on different data, whatever else happened to that data. It follows
// each input's two ways back to their ends.
import ./comparison { Comparison, Input }
import ./departures { Departure }
import ./places { Pair, Place, Side }
import ./ways { is_on_way, way_end }

// ## The rule

// Whether an input's ways back end at two steps that aren't each other's partners.
pub spec fn is_switched(runs: Comparison, input: Input) -> Bool {
  input is :both(Pair { author, rerun })
    and way_end(runs, :author, author) is some(ours)
    and way_end(runs, :rerun, rerun) is some(theirs)
    and 0 <= ours < runs.author_standings.size
    and runs.author_standings[ours].partner != theirs
}

// Whether an origin is on an input's way back, and is set against what the other partner read.
pub spec fn accounts_for(runs: Comparison, origin: Place, against: Size, input: Input) -> Bool {
  input is :both(Pair { author, rerun }) and match origin.side {
    :author => against == rerun and is_on_way(runs, origin, author)
    :rerun => against == author and is_on_way(runs, origin, rerun)
  }
}

pub spec fn is_accounted_for(runs: Comparison, origins: [Departure], input: Input) -> Bool {
  any it in origins { accounts_for(runs, it.place, it.against, input) }
}

// ## The search

// Returns the partners that read a switched input, for which none of the origins accounts.
pub fn find(runs: Comparison, origins: [Departure]) -> List<Pair> {
  claim every pair in result {
    runs.pairs().has(pair) and not runs.differing_inputs(pair).is_empty()
  }

  claim every pair in runs.pairs() {
    result.has(pair) or every input in runs.differing_inputs(pair) {
      not is_switched(runs, input) or is_accounted_for(runs, origins, input)
    }
  }

  (author_ends, rerun_ends) = (ways.ends(runs, :author), ways.ends(runs, :rerun))
  pairs = runs.pairs()
  var switched = Set<Pair>()
  for done, pair in pairs {
    invariant every it in pairs[..done] {
      every input in runs.differing_inputs(it) {
        (input is :both(made) and switched.has(made)) or not is_switched(runs, input)
      }
    }

    switched.extend(runs.differing_inputs(pair).filter_map(it => it.pair()).filter(input => {
      author_ends[input.author] is some(ours)
        and rerun_ends[input.rerun] is some(theirs)
        and runs.author_standings[ours].partner != theirs
    }))
  }

  if switched.is_empty() { return [] }

  by_author = accounted_for(runs, :author, origins, switched.keys())
  by_rerun = accounted_for(runs, :rerun, origins, switched.keys())
  pairs.filter(pair => runs.differing_inputs(pair).any(it => {
    it is :both(input)
      and switched.has(input)
      and not by_author.has(input)
      and not by_rerun.has(input)
  }))
}

// Returns the inputs for which one run's origins account. A million inputs may lead into one long
// chain of steps, so those that the other partner read from one step are settled together.
fn accounted_for(runs: Comparison, side: Side, origins: [Departure], inputs: [Pair]) -> Set<Pair> {
  claim every input in result { is_accounted_for(runs, origins, :both(input)) }

  back = List.filled_by(runs.run(side).steps.size, at => ways.step_back(runs, Place { side, at }))
  set_against = origins.filter(it => it.place.side == side).group_by(it => it.against)
  var found = Set<Pair>()
  for against, group in inputs.group_by(input => input.at(side.other())) {
    invariant every input in found { is_accounted_for(runs, origins, :both(input)) }

    named = set_against.get(against) else continue
    var meets_one = List.filled(back.size, false)
    for it in named {
      invariant meets_one.size == back.size and are_met(runs, side, named, meets_one)

      meets_one[it.place.at] = true
    }

    for at, earlier in back {
      invariant meets_one.size == back.size and are_met(runs, side, named, meets_one)

      if earlier is some(next) and meets_one[next] { meets_one[at] = true }
    }

    found.extend(group.filter(input => meets_one[input.at(side)]))
  }

  found
}

// Whether the way back from each step that's marked has one of the origins.
spec fn are_met(runs: Comparison, side: Side, origins: [Departure], marks: [Bool]) -> Bool {
  every at, is_marked in marks {
    not is_marked or any it in origins { it.place.side == side and is_on_way(runs, it.place, at) }
  }
}
