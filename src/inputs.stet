// Lines up the inputs of two partners, and finds those that differ. It's a part of comparison.stet,
// since a Comparison keeps the likeness of each input.
part of comparison

// ## The rule

// Whether everything that either step read has a match in what the other read.
pub spec fn Comparison.same_inputs(self, pair: Pair) -> Bool {
  if pair.author >= @author.links.size or pair.rerun >= @rerun.links.size { return false }
  expected = @author.links[pair.author].sources
  actual = @rerun.links[pair.rerun].sources
  expected.size == actual.size
    and every author in expected {
      any rerun in actual { @same_result(author, rerun) }
    }
    and every rerun in actual {
      any author in expected { @same_result(author, rerun) }
    }
}

// Whether there's no doubt about which input goes with which: the two steps list the same names, or
// else the results of partners, in the same order.
pub spec fn Comparison.list_alike(self, pair: Pair) -> Bool {
  if pair.author >= @author.links.size or pair.rerun >= @rerun.links.size { return false }
  expected = @author.links[pair.author].sources
  actual = @rerun.links[pair.rerun].sources
  expected.size == actual.size
    and (@author.steps[pair.author].inputs == @rerun.steps[pair.rerun].inputs
      or every i, source in expected { @author_standings[source].partner == actual[i] })
}

// Whether the two steps list their inputs alike, and each of those has matching results.
pub spec fn Comparison.read_alike(self, pair: Pair) -> Bool {
  @list_alike(pair) and every i, source in @author.links[pair.author].sources {
    @same_result(source, @rerun.links[pair.rerun].sources[i])
  }
}

// ## Lining them up

// One input of two partners, given by the steps that made it.
pub type Input =
  | both(Pair)   // Each partner has it.
  | only(Place)  // The other partner has no such input.

pub fn Input.places(self) -> List<Place> {
  match self {
    :both(pair) => pair.places()
    :only(place) => [place]
  }
}

// Returns none unless both partners have it.
pub fn Input.pair(self) -> Pair? {
  if self is :both(pair) { pair } else { none }
}

// Returns the inputs that differ between two partners. This compares what each of them really read,
// so it sees through extra steps and extra turns of a loop.
pub fn Comparison.differing_inputs(self, pair: Pair) -> List<Input> {
  claim if result.is_empty() { @same_inputs(pair) }
  claim if @list_alike(pair) { result.is_empty() == @read_alike(pair) }

  (expected, actual) = @lined_up_sources(pair)
  shared = min(expected.size, actual.size)
  var differing = List<Input>()
  for i in 0..shared {
    invariant differing.is_empty() == every j in 0..i { @same_result(expected[j], actual[j]) }

    input = Pair { author: expected[i], rerun: actual[i] }
    if not @results_match(input) { differing.push(:both(input)) }
  }

  for at in expected[shared..] { differing.push(:only(Place { side: :author, at })) }
  for at in actual[shared..] { differing.push(:only(Place { side: :rerun, at })) }
  differing
}

// Returns each input that differs between any partners, once, in the rerun's order.
pub fn Comparison.all_differing_inputs(self) -> List<Input> {
  claim every pair in @pairs() {
    every input in @differing_inputs(pair) { result.has(input) }
  }

  var found = Set<Input>()
  for pair in @pairs() { found.extend(@differing_inputs(pair)) }
  found.keys()
}

// Returns the steps that made each partner's inputs, in the order in which they're compared.
fn Comparison.lined_up_sources(self, pair: Pair) -> (List<Size>, List<Size>) {
  claim pair.author < @author.links.size and pair.rerun < @rerun.links.size
  claim has_same_items(result.0, @author.links[pair.author].sources)
  claim has_same_items(result.1, @rerun.links[pair.rerun].sources)
  claim if @list_alike(pair) {
    @read_alike(pair) == every i, source in result.0 { @same_result(source, result.1[i]) }
  }

  (ours, theirs) = (@author.steps[pair.author].inputs, @rerun.steps[pair.rerun].inputs)
  (expected, actual) = (@author.links[pair.author].sources, @rerun.links[pair.rerun].sources)
  in_place = List.filled_by(min(ours.size, theirs.size), i => {
    @author_standings[expected[i]].stands_for(actual[i])
      or @rerun_standings[actual[i]].stands_for(expected[i])
  })

  (
    input_order(ours, theirs, in_place).map(i => expected[i]),
    input_order(theirs, ours, in_place).map(i => actual[i]),
  )
}

// Whether a step is the partner of `other`, or has none and just passes that result on.
fn Standing.stands_for(self, other: Size) -> Bool {
  @partner == other or (@counterpart == other and @likeness is not :different)
}

spec fn has_same_items(a: [Size], b: [Size]) -> Bool {
  a.size == b.size and (every item in a { b.has(item) }) and (every item in b { a.has(item) })
}

// First come the inputs that are `in_place`, since the partner has the same step's result at that
// position. Their names don't count, as they may be numbers that have shifted. Then come those that
// the partner also has, by name. The rest keep the order that the script gave them.
fn input_order(inputs: [Label], partner_inputs: [Label], in_place: [Bool]) -> List<Size> {
  claim result.size == inputs.size
  claim every i in result { i < inputs.size }
  claim every i in 0..inputs.size { result.has(i) }
  claim if in_place.size == inputs.size and in_place.all(it => it) {
    every at, i in result { i == at }
  }

  var shared = Set<Label>()
  for i, name in partner_inputs {
    if in_place.get(i) != true { shared.add(name) }
  }

  positions: List<Size> = List.filled_by(inputs.size, i => i)
  positions.sorted_by(i => {
    if in_place.get(i) == true {
      (0, Text(""), i)
    } else if shared.has(inputs[i]) {
      (1, Text(inputs[i]), i)
    } else {
      (2, Text(""), i)
    }
  })
}

// Returns the steps that made each input that both partners have.
pub fn Comparison.lined_up_inputs(self, pair: Pair) -> List<Pair> {
  (expected, actual) = @lined_up_sources(pair)
  List.filled_by(min(expected.size, actual.size), i => Pair {
    author: expected[i],
    rerun: actual[i],
  })
}

// Thousands of steps may read two large results that aren't partners, so those are compared once.
fn Comparison.remember_inputs(edit self, pair: Pair) {
  for input in @lined_up_inputs(pair) { @input_likenesses[input] = @likeness(input) }
}
