// Finds the *switches* of data: inputs for which two partners worked on different data, whatever
// else happened to that data. A report has "other inputs" at the partners that read one.
import ./comparison { Comparison }
import ./places { Pair, Place, Side }
import ./unpaired { UnpairedOrigin }
import ./ways { is_on_way, way_end }

// ## The rule

// Whether an input's ways back end at two steps that aren't each other's partners.
pub spec fn is_switched(runs: Comparison, input: Pair) -> Bool {
  way_end(runs, :author, input.author) is some(ours)
    and way_end(runs, :rerun, input.rerun) is some(theirs)
    and 0 <= ours < runs.author_standings.size
    and runs.author_standings[ours].partner != theirs
}

// Whether an origin is on an input's way back, and is set against what the other partner read.
pub spec fn accounts_for(runs: Comparison, origin: UnpairedOrigin, input: Pair) -> Bool {
  match origin.place.side {
    :author => origin.against == input.rerun and is_on_way(runs, origin.place, input.author)
    :rerun => origin.against == input.author and is_on_way(runs, origin.place, input.rerun)
  }
}

pub spec fn is_accounted_for(runs: Comparison, origins: [UnpairedOrigin], input: Pair) -> Bool {
  any origin in origins { accounts_for(runs, origin, input) }
}

// ## The search

// Returns those of the inputs that are switched, and for which none of the origins accounts.
pub fn find(runs: Comparison, differing: [Pair], origins: [UnpairedOrigin]) -> Set<Pair> {
  claim every input in differing {
    result.has(input) or not is_switched(runs, input) or is_accounted_for(runs, origins, input)
  }

  (author_ends, rerun_ends) = (ways.ends(runs, :author), ways.ends(runs, :rerun))
  switched = differing.filter(input => {
    author_ends[input.author] is some(ours)
      and rerun_ends[input.rerun] is some(theirs)
      and runs.author_standings[ours].partner != theirs
  })

  if switched.is_empty() { return Set() }

  by_author = accounted_for(runs, :author, origins, switched)
  by_rerun = accounted_for(runs, :rerun, origins, switched)
  Set.of(switched.filter(input => not by_author.has(input) and not by_rerun.has(input)))
}

// Returns the inputs for which one run's origins account. A million inputs may lead into one long
// chain of steps, so those that the other partner read from one step are settled together.
fn accounted_for(
  runs: Comparison,
  side: Side,
  origins: [UnpairedOrigin],
  inputs: [Pair],
) -> Set<Pair> {
  claim every input in result { is_accounted_for(runs, origins, input) }

  back = List.filled_by(runs.run(side).steps.size, at => ways.step_back(runs, Place { side, at }))
  set_against = origins.filter(it => it.place.side == side).group_by(it => it.against)
  var found = Set<Pair>()
  for against, group in inputs.group_by(input => input.at(side.other())) {
    invariant every input in found { is_accounted_for(runs, origins, input) }

    named = set_against.get(some(against)) else continue
    var meets_one = List.filled(back.size, false)
    for it in named {
      invariant meets_one.size == back.size and are_met(runs, side, named, meets_one)

      meets_one[it.place.at] = true
    }

    for at, earlier in back {
      invariant meets_one.size == back.size and are_met(runs, side, named, meets_one)

      if earlier is some(next) and meets_one[next] { meets_one[at] = true }
    }

    found.extend(group.filter(input => meets_one[input.at(side)]))
  }

  found
}

// Whether the way back from each step that's marked has one of the origins.
spec fn are_met(runs: Comparison, side: Side, origins: [UnpairedOrigin], marks: [Bool]) -> Bool {
  every at, is_marked in marks {
    not is_marked or any it in origins { it.place.side == side and is_on_way(runs, it.place, at) }
  }
}
