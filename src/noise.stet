// Finds where rounding noise began on the way to an origin. A step that only one run has may be
// another's under a new name, so it can't just be measured against its counterpart.
import ./comparison { Comparison }
import ./lineage
import ./origins { Beginning }
import ./places { Pair, Place, Side }
import ./step { Step }
import ./ways

// Each step at which noise shows, with the step that a report names for it.
type Marks = Map<Place, Place>

pub type Noise { marks: Marks }

pub fn Noise.new(runs: Comparison, beginnings: [Beginning]) -> Noise {
  var marks = Marks()
  for side in Side.all {
    for at in 0..runs.run(side).steps.size {
      place = Place { side, at }
      if runs.standing(place).likeness is :noisy { marks[place] = runs.with_partner(place)[0] }
    }
  }

  var inputs = List<Pair>()
  for input, likeness in runs.input_likenesses {
    if likeness is not :different and runs.author_standings[input.author].partner != input.rerun {
      inputs.push(input)
    }
  }

  mark_ways_back(runs, inputs + beginnings.filter_map(it => departed_input(runs, it)), edit marks)
  unmark_shared_numbers(runs, edit marks)
  mark_readers(runs, inputs, edit marks)
  Noise { marks }
}

// `upstreams` has the steps from which the origin is computed, in each run that has it.
pub fn Noise.start(self, runs: Comparison, origin: Beginning, upstreams: [List<Place>]) -> Place? {
  var paths = copy upstreams
  if origin is :changed(_) { paths.push([origin.place()]) }
  if departed_input(runs, origin) is some(input)
      and runs.likeness(input) is :noisy
      and not is_renamed(runs, origin) {
    other = input.place(origin.place().side.other())
    paths.push(lineage.upstream(runs, other) + [other])
  }

  starts = paths.filter_map(path => {
    first = try path.first_where(place => @marks.has(place))

    // The step that it was lined up with may lead to some other origin.
    named = @marks.get(first) else panic("it's marked")
    if paths.any(it => it.has(named)) { named } else { first }
  })

  starts.min_by(place => origins.position(runs, place))
}

// For an origin that only one run has, returns what it works on and what it's set against.
fn departed_input(runs: Comparison, beginning: Beginning) -> Pair? {
  :unpaired(origin) = beginning else return none
  basis = try runs.run(origin.place.side).links[origin.place.at].basis()
  Place { ..origin.place, at: basis }.beside(try origin.against)
}

// Whether an origin looks like the step that it's set against, under a new name: they work on just
// the same data, and only their decimals differ. That step then isn't on the way to it.
fn is_renamed(runs: Comparison, beginning: Beginning) -> Bool {
  :unpaired(origin) = beginning else return false
  pair = origin.pair() else return false
  author = runs.author.links[pair.author].basis() else return false
  rerun = runs.rerun.links[pair.rerun].basis() else return false
  runs.likeness(Pair { author, rerun }) is :same
    and runs.changes_of(pair).all(change => change.kind is :value | :noise)
}

// Goes back from each input through the steps that only one run has, in both runs at once. Two
// steps that it passes together are taken for one that was renamed. No step is passed twice.
fn mark_ways_back(runs: Comparison, inputs: [Pair], edit marks: Marks) {
  var waiting = Deque<Pair>(), passed = Set<Place>()
  for input in inputs { waiting.push_back(input) }
  while waiting.pop_front() is some(pair) {
    open = pair.places().filter(it => runs.standing(it).partner is none and not passed.has(it))
    if open.is_empty() { continue }

    earlier = closest_earlier_match(runs, pair, open)
    left = open.filter(place => earlier.map(it => it.place(place.side)) != place)
    passed.extend(left)
    if runs.likeness(pair) is :noisy {
      for place in left { marks[place] = left[left.size - 1] }
    }

    // This way is followed to its end before the other inputs of a renamed step.
    if earlier is some(next) { waiting.push_front(next) }
    if left is [author, rerun] {
      (ours, theirs) = (runs.sources(author), runs.sources(rerun))
      for i in 0..min(ours.size, theirs.size) {
        waiting.push_back(Pair { author: ours[i].at, rerun: theirs[i].at })
      }
    }
  }
}

// Returns the closest match that's one step back, from either or both of the `open` steps. Of those
// that are as close, it prefers to pass only copies, and then to pass both steps.
fn closest_earlier_match(runs: Comparison, pair: Pair, open: [Place]) -> Pair? {
  (author, rerun) = (before_open(runs, open, :author), before_open(runs, open, :rerun))
  matches = [(author, rerun), (pair.author, rerun), (author, pair.rerun)]
    .filter_map(it => Pair { author: try it.0, rerun: try it.1 })
    .map(it => (it, runs.likeness(it)))
    .filter(((_, likeness)) => likeness is not :different)
  (closest, _) = try matches.min_by(((earlier, likeness)) => {
    (likeness is :noisy, not has_same_results(runs, earlier, pair))
  })

  closest
}

// Returns the step before this run's open one, if it has one.
fn before_open(runs: Comparison, open: [Place], side: Side) -> Size? {
  ways.step_back(runs, try open.first_where(it => it.side == side))
}

fn has_same_results(runs: Comparison, a: Pair, b: Pair) -> Bool {
  Side.all.all(side => {
    (steps, one, other) = (runs.run(side).steps, a.at(side), b.at(side))
    one == other or steps[one].summary == steps[other].summary
  })
}

// A step with no partner shows no noise if the other run has just the same numbers, under any name.
fn unmark_shared_numbers(runs: Comparison, edit marks: Marks) {
  for side in Side.all {
    unpaired = marks.keys().filter(it => it.side == side and runs.standing(it).partner is none)
    if unpaired.is_empty() { continue }

    theirs = Set.of(runs.run(side.other()).steps.map(step => numbers(step)))
    for place in unpaired {
      if theirs.has(numbers(runs.run(side).steps[place.at])) { marks.swap_remove(place) }
    }
  }
}

// Decimals of the same value give the same numbers, however they're written. Adding 0 turns -0
// to 0.
fn numbers(step: Step) -> List<u64> {
  step.summary.decimals.map((_, value) => (value.nearest_float() + 0.0).bits()).sorted()
}

// Partners may read results that differ by noise, though neither is marked, as when each run has
// both. The noise then shows at those partners, and is put down to one of the two results.
fn mark_readers(runs: Comparison, inputs: [Pair], edit marks: Marks) {
  unmarked = Set.of(inputs.filter(input => {
    runs.likeness(input) is :noisy and not input.places().any(place => marks.has(place))
  }))

  if unmarked.is_empty() { return }
  for pair in runs.pairs() {
    input = runs.lined_up_inputs(pair).first_where(it => unmarked.has(it)) else continue
    named = input.places().last_where(it => runs.standing(it).partner is none)
      else runs.with_partner(input.place(:rerun))[0]
    marks[pair.place(:author)] = named
  }
}
