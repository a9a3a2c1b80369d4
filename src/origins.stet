// Finds where each difference began.
import ./causes { Causes, has_unpaired_cause }
import ./changes { Kind }
import ./comparison { Comparison, Input }
import ./departures { Departure }
import ./places { Pair, Place, Side }
import ./switches

pub type Beginning =
  // An origin: these partners read matching inputs, and their results differ.
  | changed(Pair)
  // An origin: only one run has this step, and it changed what a partner read. It's set against a
  // step of the other run, if that has such data.
  | unpaired(Place, against: Size?)
  // Not an origin. These partners read different inputs, and no earlier difference explains it.
  // One way for that to happen is a *switch* of data, which switches.stet finds. The other is an
  // input that has no earlier cause, such as one that a script has added or dropped.
  | other_inputs(Pair)

spec fn is_sound(runs: Comparison, beginning: Beginning) -> Bool {
  opaque
  match beginning {
    :changed(pair) => are_partners(runs, pair)
      and runs.same_inputs(pair)
      and (runs.read_alike(pair) or not runs.list_alike(pair))
      and not runs.same_result(pair.author, pair.rerun)
    :unpaired(place, against) => has_matched_inputs(runs, place, against)
      and runs.standing(place).partner is none
      and not (against is some(other) and runs.same_across(place, other))
    :other_inputs(pair) => are_partners(runs, pair) and not runs.read_alike(pair)
  }
}

spec fn are_partners(runs: Comparison, pair: Pair) -> Bool {
  pair.rerun < runs.rerun_standings.size and runs.rerun_standings[pair.rerun].partner == pair.author
}

// Whether each input of a step matches its counterpart in the other run. The one that it works on
// may instead match the result that the step is set against.
spec fn has_matched_inputs(runs: Comparison, place: Place, against: Size?) -> Bool {
  (against is some(other) and departures.has_matched_inputs(runs, place, other))
    or (place.at < runs.run(place.side).links.size
      and runs.standing(place).counterpart == against
      and every at in runs.run(place.side).links[place.at].sources {
        runs.same_as_counterpart(Place { side: place.side, at })
      })
}

spec fn is_accounted_for(runs: Comparison, beginnings: [Beginning], input: Input) -> Bool {
  any beginning in beginnings {
    beginning is :unpaired(origin, some(against))
      and switches.accounts_for(runs, origin, against, input)
  }
}

// Returns them in the order of the author's run.
pub fn find(runs: Comparison) -> List<Beginning> {
  // A step whose inputs already differ is never named as the origin.
  claim every beginning in result { is_sound(runs, beginning) }

  // If any partners differ, some difference has a beginning.
  claim if result.is_empty() {
    every pair in runs.pairs() { not runs.pair_differs(pair) }
  }

  // Partners that read alike and got different results are always named.
  claim every pair in runs.pairs() {
    if runs.read_alike(pair) and not runs.same_result(pair.author, pair.rerun) {
      result.has(:changed(pair))
    }
  }

  // An earlier difference never hides a switch of data.
  claim every pair in runs.pairs() {
    result.has(:other_inputs(pair)) or every input in runs.differing_inputs(pair) {
      not switches.is_switched(runs, input) or is_accounted_for(runs, result, input)
    }
  }

  // An earlier cause explains why an input differs, but not why it's other data.
  found = unexplained(runs)
  departed = found.filter_map(beginning => beginning.departure())
  switched = switches.find(runs, departed)
  distinct = Set.of(found + switched.map(pair => Beginning.other_inputs(pair)))
  all = distinct.keys().sorted_by(beginning => position(runs, beginning.place()))
  prove every it in departed { all.has(:unpaired(it.place, it.against)) }
  prove every input: Input {
    is_accounted_for(runs, all, input) or not switches.is_accounted_for(runs, departed, input)
  }

  prove every pair in switched { all.has(:other_inputs(pair)) }
  all
}

// Returns the differences that no earlier one explains.
fn unexplained(runs: Comparison) -> List<Beginning> {
  claim every beginning in result { is_sound(runs, beginning) }
  claim if result.is_empty() {
    every pair in runs.pairs() { not runs.pair_differs(pair) }
  }

  claim every pair in runs.pairs() {
    if runs.read_alike(pair) and not runs.same_result(pair.author, pair.rerun) {
      result.has(:changed(pair))
    }
  }

  // A step may be the origin of several inputs, and is named for the first.
  departed = departures.find(runs)
  var found = List<Beginning>(), named = Set<Place>()
  for _, it in departed {
    invariant every beginning in found { is_sound(runs, beginning) }
    invariant found.is_empty() == named.is_empty()

    if not named.add(it.place) { continue }
    if runs.results_match(it.place.beside(it.against)) {
      panic("the search stops at the first match")
    }

    found.push(:unpaired(it.place, it.against))
  }

  earliest = Causes(runs)
  var suspects = Set<Place>()
  pairs = runs.pairs()
  for done, pair in pairs {
    invariant every beginning in found { is_sound(runs, beginning) }
    invariant not found.is_empty() or (departed.is_empty() and named.is_empty())
    invariant not found.is_empty()
      or (any place in suspects { has_unpaired_cause(runs, place.side, place.at) })
      or every it in pairs[..done] { not runs.pair_differs(it) }

    inputs = runs.differing_inputs(pair)
    if inputs.is_empty() {
      if runs.differs_at(pair.place(:rerun)) { found.push(:changed(pair)) }
      continue
    }

    // Nothing else is blamed for an input that has its origin.
    untraced = inputs.filter(input => not (input is :both(made) and departed.has(made)))

    is_explained = untraced.all(input => {
      not is_added_or_dropped(runs, input) and input.places().any(it => earliest.explain(it, pair))
    })

    if not is_explained { found.push(:other_inputs(pair)) }
    suspects.extend(untraced.flat_map(input => input.places()))
    prove if found.is_empty() {
      untraced == inputs and every place in inputs[0].places() { suspects.has(place) }
    }

    prove every at in 0..pair.rerun {
      if runs.rerun_standings[at].partner is not none
          and runs.rerun_standings[at].likeness is :different {
        any it in pairs[..done] { runs.pair_differs(it) }
      }
    }
  }

  others = Side.all.flat_map(side => causes.unpaired_steps(runs, side, suspects))
  found + others
    .filter(it => not named.has(it))
    .map(it => { Beginning.unpaired(it, runs.standing(it).counterpart) })
}

// Whether just one of the partners read a result that both runs have. Nothing that happened to that
// result explains that.
fn is_added_or_dropped(runs: Comparison, input: Input) -> Bool {
  input is :only(place) and runs.standing(place).partner is not none
}

// Puts the author's steps and the rerun's extra ones in one order. An extra step comes just after
// the last step before it that has a partner.
pub fn position(runs: Comparison, place: Place) -> (Int, Int) {
  if place.side is :author { return (place.at, -1) }
  previous = runs.rerun_standings[..place.at].last_where(it => it.partner is not none)
  (previous?.partner else -1, place.at)
}

// The step at which it began. For partners, that's the author's.
pub fn Beginning.place(self) -> Place {
  match self {
    :changed(pair) | :other_inputs(pair) => pair.place(:author)
    :unpaired(place, _) => place
  }
}

// Returns none unless it's a step of only one run, and is set against one of the other's.
pub fn Beginning.departure(self) -> Departure? {
  :unpaired(place, some(against)) = self else return none
  Departure { place, against }
}

// The kind of difference that a heading names.
pub type Form = changed(kind: Kind) | skipped_work | extra_work | other_inputs

pub fn Beginning.form(self, runs: Comparison) -> Form {
  match self {
    :changed(pair) => {
      first = runs.changes_of(pair).first() else panic("results that differ have a change")
      :changed(first.kind)
    }
    :unpaired(place, _) => if place.side is :author { :skipped_work } else { :extra_work }
    :other_inputs(_) => :other_inputs
  }
}

pub fn Form.title(self) -> Str {
  match self {
    :changed(kind) => kind.title
    :skipped_work => "skipped work"
    :extra_work => "extra work"
    :other_inputs => "other inputs"
  }
}
