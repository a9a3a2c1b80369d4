// A rerun set beside the author's run: which steps are partners, and whose results and inputs
// match.
import ./alignment { are_in_step }
import ./changes { Change }
import ./number { Tolerance }
import ./places { Pair, Place, Side }
import ./run { Run }
import ./step { Step }
import ./summary { Label, Likeness }
import ./ties { are_namesakes, are_tied }

// How a step stands to the other run.
pub data Standing {
  partner: Size?,
  // The step whose result the other run has in place of this one's. For a step with no partner,
  // that's the counterpart of the result that it replaces, or else of its first input.
  counterpart: Size?,
  // Of its result and its counterpart's. It's :different if there's no counterpart.
  likeness: Likeness,
}

pub type Comparison {
  pub readonly author: Frozen<Run>,
  pub readonly rerun: Frozen<Run>,
  pub readonly tolerance: Tolerance,
  pub readonly author_standings: List<Standing>,
  pub readonly rerun_standings: List<Standing>,
  // Of the results that partners read in place of each other.
  pub readonly input_likenesses: Map<Pair, Likeness> = Map(),
}
  claim every pair, likeness in @input_likenesses {
    (likeness is not :different)
      == steps_match(@author, pair.author, @rerun, pair.rerun, @tolerance)
  }
  claim @author_standings.size == @author.steps.size and @rerun_standings.size == @rerun.steps.size
  claim every at, standing in @author_standings {
    (standing.likeness is not :different)
      == (standing.counterpart is some(other)
        and steps_match(@author, at, @rerun, other, @tolerance))
  }
  claim every at, standing in @rerun_standings {
    (standing.likeness is not :different)
      == (standing.counterpart is some(other)
        and steps_match(@author, other, @rerun, at, @tolerance))
  }
  claim are_counterparts(@author, @author_standings)
  claim are_counterparts(@rerun, @rerun_standings)
  // No step has two partners: a step's partner has that step as its own.
  claim are_returned(@author_standings, @rerun_standings)
  claim are_returned(@rerun_standings, @author_standings)
  // Partners have the same name and iteration.
  claim every at, standing in @author_standings {
    if standing.partner is some(other) { are_namesakes(@author.steps[at], @rerun.steps[other]) }
  }
  // If one run is a copy of the other, or of its beginning, each step's partner is its copy,
  // whatever the rounding noise.
  claim if are_in_step(@author.steps, @rerun.steps, @tolerance) {
    every at in 0..min(@author.steps.size, @rerun.steps.size) {
      @author_standings[at].partner == at
    }
  }
  // Steps that their outputs tie together are partners.
  claim every at, standing in @author_standings {
    every other in 0..@rerun.steps.size {
      if are_tied(@author.steps, at, @rerun.steps, other) { standing.partner == other }
    }
  }

spec fn are_counterparts(run: Run, standings: [Standing]) -> Bool {
  standings.size <= run.links.size and every at, standing in standings {
    if standing.partner is not none {
      standing.counterpart == standing.partner
    } else if run.links[at].replaces is some(replaced) {
      standing.counterpart == standings[replaced].counterpart
    } else if run.links[at].sources is [first, ..] {
      standing.counterpart == standings[first].counterpart
    } else {
      standing.counterpart is none
    }
  }
}

spec fn are_returned(ours: [Standing], theirs: [Standing]) -> Bool {
  every at, standing in ours {
    if standing.partner is some(other) { other < theirs.size and theirs[other].partner == at }
  }
}

spec fn steps_match(author: Run, at: Int, rerun: Run, other: Int, tolerance: Tolerance) -> Bool {
  0 <= at < author.steps.size
    and 0 <= other < rerun.steps.size
    and summary.matches(author.steps[at].summary, rerun.steps[other].summary, tolerance)
}

// Whether these two steps' results match, going by the runs alone.
pub spec fn Comparison.same_result(self, author: Int, rerun: Int) -> Bool {
  steps_match(@author, author, @rerun, rerun, @tolerance)
}

// Whether a step's result matches that of the other run's step at `other`.
pub spec fn Comparison.same_across(self, place: Place, other: Int) -> Bool {
  if place.side is :author { @same_result(place.at, other) } else { @same_result(other, place.at) }
}

pub spec fn Comparison.same_as_counterpart(self, place: Place) -> Bool {
  standings = if place.side is :author { @author_standings } else { @rerun_standings }
  place.at < standings.size
    and standings[place.at].counterpart is some(other)
    and @same_across(place, other)
}

// Whether everything that either step read has a match in what the other read.
pub spec fn Comparison.same_inputs(self, pair: Pair) -> Bool {
  if pair.author >= @author.links.size or pair.rerun >= @rerun.links.size { return false }
  expected = @author.links[pair.author].sources
  actual = @rerun.links[pair.rerun].sources
  expected.size == actual.size
    and every author in expected {
      any rerun in actual { @same_result(author, rerun) }
    }
    and every rerun in actual {
      any author in expected { @same_result(author, rerun) }
    }
}

// Whether there's no doubt about which input goes with which: the two steps list the same names, or
// else the results of partners, in the same order.
pub spec fn Comparison.list_alike(self, pair: Pair) -> Bool {
  if pair.author >= @author.links.size or pair.rerun >= @rerun.links.size { return false }
  expected = @author.links[pair.author].sources
  actual = @rerun.links[pair.rerun].sources
  expected.size == actual.size
    and (@author.steps[pair.author].inputs == @rerun.steps[pair.rerun].inputs
      or every i, source in expected { @author_standings[source].partner == actual[i] })
}

// Whether the two steps list their inputs alike, and each of those has matching results.
pub spec fn Comparison.read_alike(self, pair: Pair) -> Bool {
  @list_alike(pair) and every i, source in @author.links[pair.author].sources {
    @same_result(source, @rerun.links[pair.rerun].sources[i])
  }
}

pub fn Comparison.new(
  take author: Frozen<Run>,
  take rerun: Frozen<Run>,
  take tolerance: Tolerance,
) -> Comparison {
  claim identical(result.author, old author) and identical(result.rerun, old rerun)
  claim result.tolerance == old tolerance

  (author_partners, rerun_partners) = find_partners(author.steps, rerun.steps, tolerance)
  author_standings = standings(author, author_partners, (at, other) => {
    summary.likeness(author.steps[at].summary, rerun.steps[other].summary, tolerance)
  })

  rerun_standings = standings(rerun, rerun_partners, (at, other) => {
    summary.likeness(author.steps[other].summary, rerun.steps[at].summary, tolerance)
  })

  var runs = Comparison { author, rerun, tolerance, author_standings, rerun_standings }
  for pair in runs.pairs() { runs.remember_inputs(pair) }
  runs
}

// Returns the partner of each of the author's steps, and of each of the rerun's.
fn find_partners(
  author: [Step],
  rerun: [Step],
  tolerance: Tolerance,
) -> (List<Size?>, List<Size?>) {
  claim result.0.size == author.size and result.1.size == rerun.size
  claim every at, partner in result.0 {
    if partner is some(other) { other < rerun.size and result.1[other] == at }
  }

  claim every at, partner in result.1 {
    if partner is some(other) { other < author.size and result.0[other] == at }
  }

  claim every at, partner in result.0 {
    if partner is some(other) { are_namesakes(author[at], rerun[other]) }
  }

  claim every at, partner in result.0 {
    every other in 0..rerun.size {
      if are_tied(author, at, rerun, other) { partner == other }
    }
  }

  claim if are_in_step(author, rerun, tolerance) {
    every at in 0..min(author.size, rerun.size) { result.0[at] == at }
  }

  var author_partners = List<Size?>.filled(author.size, none)
  var rerun_partners = List<Size?>.filled(rerun.size, none)
  pairs = alignment.align(author, rerun, tolerance)
  for done, pair in pairs {
    invariant every at, partner in author_partners {
      if partner is some(other) {
        any it in pairs[..done] { it.author == at and it.rerun == other }
      }
    }

    author_partners[pair.author] = pair.rerun
    rerun_partners[pair.rerun] = pair.author
  }

  (author_partners, rerun_partners)
}

fn standings(run: Run, partners: [Size?], compare: fn(Size, Size) -> Likeness) -> List<Standing> {
  claim result.size == partners.size
  claim every at, standing in result { standing.partner == partners[at] }
  claim are_counterparts(run, result)

  var found = List<Standing>()
  for at, partner in partners {
    earlier = run.links[at].replaces else run.links[at].sources.first()
    counterpart = partner else if earlier is some(step) { found[step].counterpart } else { none }
    likeness: Likeness = if counterpart is some(other) { compare(at, other) } else { :different }
    found.push(Standing { partner, counterpart, likeness })
  }

  found
}

pub fn Comparison.run(self, side: Side) -> read Run {
  match side {
    :author => @author
    :rerun => @rerun
  }
}

pub fn Comparison.standing(self, place: Place) -> Standing {
  match place.side {
    :author => @author_standings[place.at]
    :rerun => @rerun_standings[place.at]
  }
}

pub fn Comparison.differs_at(self, place: Place) -> Bool { @standing(place).likeness is :different }

pub fn Comparison.sources(self, place: Place) -> List<Place> {
  @run(place.side).links[place.at].sources.map(at => Place { side: place.side, at })
}

// Returns none for a step that has no partner.
pub fn Comparison.pair_at(self, place: Place) -> Pair? {
  place.beside(try @standing(place).partner)
}

// Returns the step and its partner, with the author's first, or just the step if it has none.
pub fn Comparison.with_partner(self, place: Place) -> List<Place> {
  pair = @pair_at(place) else return [place]
  pair.places()
}

// In the rerun's order.
pub fn Comparison.pairs(self) -> List<Pair> {
  claim every pair in result {
    pair.rerun < @rerun_standings.size and @rerun_standings[pair.rerun].partner == pair.author
  }

  claim every at, standing in @rerun_standings {
    if standing.partner is some(author) { result.has(Pair { author, rerun: at }) }
  }

  claim every i in 0..result.size {
    every j in i + 1..result.size { result[i].rerun < result[j].rerun }
  }

  var pairs = List<Pair>()
  for at, standing in @rerun_standings {
    if standing.partner is some(author) { pairs.push(Pair { author, rerun: at }) }
  }

  pairs
}

// Whether two partners differ, in their results or in their inputs.
pub fn Comparison.pair_differs(self, pair: Pair) -> Bool {
  @differs_at(pair.place(:rerun)) or not @differing_inputs(pair).is_empty()
}

pub fn Comparison.changes_of(self, pair: Pair) -> List<Change> {
  changes.between(@author.steps[pair.author].summary, @rerun.steps[pair.rerun].summary, @tolerance)
}

// ## Inputs

// The steps that made one input of two partners. It's none for a partner that has no such input.
pub data Input { author: Size?, rerun: Size? }

pub fn Input.places(self) -> List<Place> {
  var places = List<Place>()
  if @author is some(at) { places.push(Place { side: :author, at }) }
  if @rerun is some(at) { places.push(Place { side: :rerun, at }) }
  places
}

// Returns the inputs that differ between two partners. This compares what each of them really read,
// so it sees through extra steps and extra turns of a loop.
pub fn Comparison.differing_inputs(self, pair: Pair) -> List<Input> {
  claim if result.is_empty() { @same_inputs(pair) }
  claim if @list_alike(pair) { result.is_empty() == @read_alike(pair) }

  (expected, actual) = @lined_up_sources(pair)
  var differing = List<Input>()
  for i in 0..max(expected.size, actual.size) {
    invariant if differing.is_empty() {
      i <= expected.size
        and i <= actual.size
        and every j in 0..i { @same_result(expected[j], actual[j]) }
    }

    if i < expected.size
        and i < actual.size
        and @results_match(Pair { author: expected[i], rerun: actual[i] }) {
      continue
    }

    differing.push(Input { author: expected.get(i), rerun: actual.get(i) })
  }

  differing
}

// Returns the steps that made each partner's inputs, in the order in which they're compared.
fn Comparison.lined_up_sources(self, pair: Pair) -> (List<Size>, List<Size>) {
  claim pair.author < @author.links.size and pair.rerun < @rerun.links.size
  claim has_same_items(result.0, @author.links[pair.author].sources)
  claim has_same_items(result.1, @rerun.links[pair.rerun].sources)
  claim if @list_alike(pair) {
    @read_alike(pair) == every i, source in result.0 { @same_result(source, result.1[i]) }
  }

  (ours, theirs) = (@author.steps[pair.author].inputs, @rerun.steps[pair.rerun].inputs)
  (expected, actual) = (@author.links[pair.author].sources, @rerun.links[pair.rerun].sources)
  in_place = List.filled_by(min(ours.size, theirs.size), i => {
    @author_standings[expected[i]].stands_for(actual[i])
      or @rerun_standings[actual[i]].stands_for(expected[i])
  })

  (
    input_order(ours, theirs, in_place).map(i => expected[i]),
    input_order(theirs, ours, in_place).map(i => actual[i]),
  )
}

// Whether a step is the partner of `other`, or has none and just passes that result on.
fn Standing.stands_for(self, other: Size) -> Bool {
  @partner == other or (@counterpart == other and @likeness is not :different)
}

spec fn has_same_items(a: [Size], b: [Size]) -> Bool {
  a.size == b.size and (every item in a { b.has(item) }) and (every item in b { a.has(item) })
}

// First come the inputs that are `in_place`, since the partner has the same step's result at that
// position. Their names don't count, as they may be numbers that have shifted. Then come those that
// the partner also has, by name. The rest keep the order that the script gave them.
fn input_order(inputs: [Label], partner_inputs: [Label], in_place: [Bool]) -> List<Size> {
  claim result.size == inputs.size
  claim every i in result { i < inputs.size }
  claim every i in 0..inputs.size { result.has(i) }
  claim if in_place.size == inputs.size and in_place.all(it => it) {
    every at, i in result { i == at }
  }

  var shared = Set<Label>()
  for i, name in partner_inputs {
    if in_place.get(i) != true { shared.add(name) }
  }

  positions: List<Size> = List.filled_by(inputs.size, i => i)
  positions.sorted_by(i => {
    if in_place.get(i) == true {
      (0, Text(""), i)
    } else if shared.has(inputs[i]) {
      (1, Text(inputs[i]), i)
    } else {
      (2, Text(""), i)
    }
  })
}

// Returns the steps that made each input that both partners have.
pub fn Comparison.lined_up_inputs(self, pair: Pair) -> List<Pair> {
  (expected, actual) = @lined_up_sources(pair)
  List.filled_by(min(expected.size, actual.size), i => Pair {
    author: expected[i],
    rerun: actual[i],
  })
}

// Thousands of steps may read two large results that aren't partners, so those are compared once.
fn Comparison.remember_inputs(edit self, pair: Pair) {
  for input in @lined_up_inputs(pair) { @input_likenesses[input] = @likeness(input) }
}

pub fn Comparison.results_match(self, pair: Pair) -> Bool {
  claim result == @same_result(pair.author, pair.rerun)

  @likeness(pair) is not :different
}

// Of any two steps' results. This uses what's already known where it can.
pub fn Comparison.likeness(self, pair: Pair) -> Likeness {
  claim (result is not :different) == @same_result(pair.author, pair.rerun)

  Pair { author, rerun } = pair
  if @input_likenesses.get(pair) is some(known) { return known }
  if @author_standings[author].counterpart == rerun {
    @author_standings[author].likeness
  } else if @rerun_standings[rerun].counterpart == author {
    @rerun_standings[rerun].likeness
  } else {
    summary.likeness(@author.steps[author].summary, @rerun.steps[rerun].summary, @tolerance)
  }
}
