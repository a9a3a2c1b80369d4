// A rerun set beside the author's run: which steps are partners, and whose results match.
part inputs

import ./alignment { are_in_step }
import ./changes { Change }
import ./number { Tolerance }
import ./places { Pair, Place, Side }
import ./run { Run }
import ./step { Step }
import ./summary { Label, Likeness }
import ./ties { are_namesakes, are_tied }

// How a step stands to the other run.
pub data Standing {
  partner: Size?,
  // The step whose result the other run has in place of this one's. For a step with no partner,
  // that's the counterpart of its predecessor.
  counterpart: Size?,
  // Of its result and its counterpart's. It's :different if there's no counterpart.
  likeness: Likeness,
}

pub type Comparison {
  pub readonly author: Frozen<Run>,
  pub readonly rerun: Frozen<Run>,
  pub readonly tolerance: Tolerance,
  pub readonly author_standings: List<Standing>,
  pub readonly rerun_standings: List<Standing>,
  // Of the results that partners read in place of each other.
  pub readonly input_likenesses: Map<Pair, Likeness> = Map(),
}
  claim every pair, likeness in @input_likenesses {
    (likeness is not :different)
      == steps_match(@author, pair.author, @rerun, pair.rerun, @tolerance)
  }
  claim @author_standings.size == @author.steps.size and @rerun_standings.size == @rerun.steps.size
  claim every at, standing in @author_standings {
    (standing.likeness is not :different)
      == (standing.counterpart is some(other)
        and steps_match(@author, at, @rerun, other, @tolerance))
  }
  claim every at, standing in @rerun_standings {
    (standing.likeness is not :different)
      == (standing.counterpart is some(other)
        and steps_match(@author, other, @rerun, at, @tolerance))
  }
  claim are_counterparts(@author, @author_standings)
  claim are_counterparts(@rerun, @rerun_standings)
  // No step has two partners: a step's partner has that step as its own.
  claim are_returned(@author_standings, @rerun_standings)
  claim are_returned(@rerun_standings, @author_standings)
  // Partners have the same name and iteration.
  claim every at, standing in @author_standings {
    if standing.partner is some(other) { are_namesakes(@author.steps[at], @rerun.steps[other]) }
  }
  // If one run is a copy of the other, or of its beginning, each step's partner is its copy,
  // whatever the rounding noise.
  claim if are_in_step(@author.steps, @rerun.steps, @tolerance) {
    every at in 0..min(@author.steps.size, @rerun.steps.size) {
      @author_standings[at].partner == at
    }
  }
  // Steps that their outputs tie together are partners.
  claim every at, standing in @author_standings {
    every other in 0..@rerun.steps.size {
      if are_tied(@author.steps, at, @rerun.steps, other) { standing.partner == other }
    }
  }

spec fn are_counterparts(run: Run, standings: [Standing]) -> Bool {
  standings.size <= run.links.size and every at, standing in standings {
    if standing.partner is not none {
      standing.counterpart == standing.partner
    } else if run.links[at].replaces is some(replaced) {
      standing.counterpart == standings[replaced].counterpart
    } else if run.links[at].sources is [first, ..] {
      standing.counterpart == standings[first].counterpart
    } else {
      standing.counterpart is none
    }
  }
}

spec fn are_returned(ours: [Standing], theirs: [Standing]) -> Bool {
  every at, standing in ours {
    if standing.partner is some(other) { other < theirs.size and theirs[other].partner == at }
  }
}

spec fn steps_match(author: Run, at: Int, rerun: Run, other: Int, tolerance: Tolerance) -> Bool {
  0 <= at < author.steps.size
    and 0 <= other < rerun.steps.size
    and summary.matches(author.steps[at].summary, rerun.steps[other].summary, tolerance)
}

// Whether these two steps' results match, going by the runs alone.
pub spec fn Comparison.same_result(self, author: Int, rerun: Int) -> Bool {
  steps_match(@author, author, @rerun, rerun, @tolerance)
}

// Whether a step's result matches that of the other run's step at `other`.
pub spec fn Comparison.same_across(self, place: Place, other: Int) -> Bool {
  if place.side is :author { @same_result(place.at, other) } else { @same_result(other, place.at) }
}

pub spec fn Comparison.same_as_counterpart(self, place: Place) -> Bool {
  standings = if place.side is :author { @author_standings } else { @rerun_standings }
  place.at < standings.size
    and standings[place.at].counterpart is some(other)
    and @same_across(place, other)
}

pub fn Comparison.new(
  take author: Frozen<Run>,
  take rerun: Frozen<Run>,
  take tolerance: Tolerance,
) -> Comparison {
  claim identical(result.author, old author) and identical(result.rerun, old rerun)
  claim result.tolerance == old tolerance

  (author_partners, rerun_partners) = find_partners(author.steps, rerun.steps, tolerance)
  author_standings = standings(author, author_partners, (at, other) => {
    summary.likeness(author.steps[at].summary, rerun.steps[other].summary, tolerance)
  })

  rerun_standings = standings(rerun, rerun_partners, (at, other) => {
    summary.likeness(author.steps[other].summary, rerun.steps[at].summary, tolerance)
  })

  var runs = Comparison { author, rerun, tolerance, author_standings, rerun_standings }
  for pair in runs.pairs() { runs.remember_inputs(pair) }
  runs
}

// Returns the partner of each of the author's steps, and of each of the rerun's.
fn find_partners(
  author: [Step],
  rerun: [Step],
  tolerance: Tolerance,
) -> (List<Size?>, List<Size?>) {
  claim result.0.size == author.size and result.1.size == rerun.size
  claim every at, partner in result.0 {
    if partner is some(other) { other < rerun.size and result.1[other] == at }
  }

  claim every at, partner in result.1 {
    if partner is some(other) { other < author.size and result.0[other] == at }
  }

  claim every at, partner in result.0 {
    if partner is some(other) { are_namesakes(author[at], rerun[other]) }
  }

  claim every at, partner in result.0 {
    every other in 0..rerun.size {
      if are_tied(author, at, rerun, other) { partner == other }
    }
  }

  claim if are_in_step(author, rerun, tolerance) {
    every at in 0..min(author.size, rerun.size) { result.0[at] == at }
  }

  var author_partners = List<Size?>.filled(author.size, none)
  var rerun_partners = List<Size?>.filled(rerun.size, none)
  pairs = alignment.align(author, rerun, tolerance)
  for done, pair in pairs {
    invariant every at, partner in author_partners {
      if partner is some(other) {
        any it in pairs[..done] { it.author == at and it.rerun == other }
      }
    }

    author_partners[pair.author] = pair.rerun
    rerun_partners[pair.rerun] = pair.author
  }

  (author_partners, rerun_partners)
}

fn standings(run: Run, partners: [Size?], compare: fn(Size, Size) -> Likeness) -> List<Standing> {
  claim result.size == partners.size
  claim every at, standing in result { standing.partner == partners[at] }
  claim are_counterparts(run, result)

  var found = List<Standing>()
  for at, partner in partners {
    earlier = run.links[at].predecessor()
    counterpart = partner else if earlier is some(step) { found[step].counterpart } else { none }
    likeness: Likeness = if counterpart is some(other) { compare(at, other) } else { :different }
    found.push(Standing { partner, counterpart, likeness })
  }

  found
}

pub fn Comparison.run(self, side: Side) -> read Run {
  match side {
    :author => @author
    :rerun => @rerun
  }
}

pub fn Comparison.standing(self, place: Place) -> Standing {
  match place.side {
    :author => @author_standings[place.at]
    :rerun => @rerun_standings[place.at]
  }
}

pub fn Comparison.differs_at(self, place: Place) -> Bool { @standing(place).likeness is :different }

pub fn Comparison.differs_from_partner(self, place: Place) -> Bool {
  @standing(place).partner is not none and @differs_at(place)
}

pub fn Comparison.sources(self, place: Place) -> List<Place> {
  @run(place.side).links[place.at].sources.map(at => Place { side: place.side, at })
}

// Returns none for a step that has no partner.
pub fn Comparison.pair_at(self, place: Place) -> Pair? {
  place.beside(try @standing(place).partner)
}

// Returns the step and its partner, with the author's first, or just the step if it has none.
pub fn Comparison.with_partner(self, place: Place) -> List<Place> {
  pair = @pair_at(place) else return [place]
  pair.places()
}

// In the rerun's order.
pub fn Comparison.pairs(self) -> List<Pair> {
  claim every pair in result {
    pair.rerun < @rerun_standings.size and @rerun_standings[pair.rerun].partner == pair.author
  }

  claim every at, standing in @rerun_standings {
    if standing.partner is some(author) { result.has(Pair { author, rerun: at }) }
  }

  claim every i in 0..result.size {
    every j in i + 1..result.size { result[i].rerun < result[j].rerun }
  }

  var pairs = List<Pair>()
  for at, standing in @rerun_standings {
    if standing.partner is some(author) { pairs.push(Pair { author, rerun: at }) }
  }

  pairs
}

pub fn Comparison.results_match(self, pair: Pair) -> Bool {
  claim result == @same_result(pair.author, pair.rerun)

  @likeness(pair) is not :different
}

// Of any two steps' results. This uses what's already known where it can.
pub fn Comparison.likeness(self, pair: Pair) -> Likeness {
  claim (result is not :different) == @same_result(pair.author, pair.rerun)

  Pair { author, rerun } = pair
  if @input_likenesses.get(pair) is some(known) { return known }
  if @author_standings[author].counterpart == rerun {
    @author_standings[author].likeness
  } else if @rerun_standings[rerun].counterpart == author {
    @rerun_standings[rerun].likeness
  } else {
    summary.likeness(@author.steps[author].summary, @rerun.steps[rerun].summary, @tolerance)
  }
}

// Whether two partners differ, in their results or in their inputs.
pub fn Comparison.pair_differs(self, pair: Pair) -> Bool {
  @differs_at(pair.place(:rerun)) or not @differing_inputs(pair).is_empty()
}

pub fn Comparison.changes_of(self, pair: Pair) -> List<Change> {
  changes.between(@author.steps[pair.author].summary, @rerun.steps[pair.rerun].summary, @tolerance)
}
