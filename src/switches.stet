// Finds the partners that worked on different data, whatever else happened to that data. From the
// step that made an input, the *way back* leads through the steps that only its run has, and ends
// at a step that has a partner.
import ./comparison { Comparison, Input, Place, Side }

// ## The rule

// The step after `at` on a way back, or none if the way ends there.
spec fn next_back(runs: Comparison, side: Side, at: Int) -> Int? {
  if not (0 <= at < runs.run(side).links.size) { return none }
  if runs.standing(Place { side, at }).partner is not none { return none }
  runs.run(side).links[at].basis()
}

// The step with a partner that's reached from `at`, if there is one.
spec fn way_end(runs: Comparison, side: Side, at: Int) -> Int? {
  decreases at

  if not (0 <= at < runs.run(side).links.size) { return none }
  if runs.standing(Place { side, at }).partner is not none { return at }
  if next_back(runs, side, at) is some(next) and next < at {
    way_end(runs, side, next)
  } else {
    none
  }
}

spec fn is_on_way(runs: Comparison, place: Place, from: Int) -> Bool {
  decreases from

  from == place.at
    or (next_back(runs, place.side, from) is some(next)
      and next < from
      and is_on_way(runs, place, next))
}

// Whether an input's ways back end at two steps that aren't each other's partners.
pub spec fn is_switched(runs: Comparison, input: Input) -> Bool {
  (input.author, input.rerun) is (some(author), some(rerun))
    and way_end(runs, :author, author) is some(ours)
    and way_end(runs, :rerun, rerun) is some(theirs)
    and 0 <= ours < runs.author_standings.size
    and runs.author_standings[ours].partner != theirs
}

// Whether an origin is on an input's way back, and is set against what the other partner read.
pub spec fn accounts_for(runs: Comparison, origin: Place, against: Size, input: Input) -> Bool {
  (input.author, input.rerun) is (some(author), some(rerun)) and match origin.side {
    :author => against == rerun and is_on_way(runs, origin, author)
    :rerun => against == author and is_on_way(runs, origin, rerun)
  }
}
