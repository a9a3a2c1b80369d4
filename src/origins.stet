// Finds where each difference began.
import ./changes { Kind }
import ./comparison { Comparison, Input }
import ./departures { Departure }
import ./places { Pair, Place, Side }
import ./switches

pub type Beginning =
  // An origin: these partners read matching inputs, and their results differ.
  | changed(Pair)
  // An origin: only one run has this step, and it changed what a partner read. It's set against a
  // step of the other run, if that has such data.
  | unpaired(Place, against: Size?)
  // Not an origin. These partners read different inputs, and no earlier difference explains it.
  // One way for that to happen is a *switch* of data, which switches.stet finds. The other is an
  // input that has no earlier cause, such as one that a script has added or dropped.
  | other_inputs(Pair)

spec fn is_sound(runs: Comparison, beginning: Beginning) -> Bool {
  opaque
  match beginning {
    :changed(pair) => are_partners(runs, pair)
      and runs.same_inputs(pair)
      and (runs.read_alike(pair) or not runs.list_alike(pair))
      and not runs.same_result(pair.author, pair.rerun)
    :unpaired(place, against) => has_matched_inputs(runs, place, against)
      and runs.standing(place).partner is none
      and not (against is some(other) and runs.same_across(place, other))
    :other_inputs(pair) => are_partners(runs, pair) and not runs.read_alike(pair)
  }
}

spec fn are_partners(runs: Comparison, pair: Pair) -> Bool {
  pair.rerun < runs.rerun_standings.size and runs.rerun_standings[pair.rerun].partner == pair.author
}

// Whether each input of a step matches its counterpart in the other run. The one that it works on
// may instead match the result that the step is set against.
spec fn has_matched_inputs(runs: Comparison, place: Place, against: Size?) -> Bool {
  (against is some(other) and departures.has_matched_inputs(runs, place, other))
    or (place.at < runs.run(place.side).links.size
      and runs.standing(place).counterpart == against
      and every at in runs.run(place.side).links[place.at].sources {
        runs.same_as_counterpart(Place { side: place.side, at })
      })
}

spec fn is_accounted_for(runs: Comparison, beginnings: [Beginning], input: Input) -> Bool {
  any beginning in beginnings {
    beginning is :unpaired(origin, some(against))
      and switches.accounts_for(runs, origin, against, input)
  }
}

// Returns them in the order of the author's run.
pub fn find(runs: Comparison) -> List<Beginning> {
  // A step whose inputs already differ is never named as the origin.
  claim every beginning in result { is_sound(runs, beginning) }

  // If any partners differ, some difference has a beginning.
  claim if result.is_empty() {
    every pair in runs.pairs() { not runs.pair_differs(pair) }
  }

  // Partners that read alike and got different results are always named.
  claim every pair in runs.pairs() {
    if runs.read_alike(pair) and not runs.same_result(pair.author, pair.rerun) {
      result.has(:changed(pair))
    }
  }

  // An earlier difference never hides a switch of data.
  claim every pair in runs.pairs() {
    result.has(:other_inputs(pair)) or every input in runs.differing_inputs(pair) {
      not switches.is_switched(runs, input) or is_accounted_for(runs, result, input)
    }
  }

  // An earlier cause explains why an input differs, but not why it's other data.
  found = unexplained(runs)
  departed = found.filter_map(beginning => beginning.departure())
  switched = switches.find(runs, departed)
  distinct = Set.of(found + switched.map(pair => Beginning.other_inputs(pair)))
  all = distinct.keys().sorted_by(beginning => position(runs, beginning.place()))
  prove every it in departed { all.has(:unpaired(it.place, it.against)) }
  prove every input: Input {
    is_accounted_for(runs, all, input) or not switches.is_accounted_for(runs, departed, input)
  }

  prove every pair in switched { all.has(:other_inputs(pair)) }
  all
}

// Returns the differences that no earlier one explains.
fn unexplained(runs: Comparison) -> List<Beginning> {
  claim every beginning in result { is_sound(runs, beginning) }
  claim if result.is_empty() {
    every pair in runs.pairs() { not runs.pair_differs(pair) }
  }

  claim every pair in runs.pairs() {
    if runs.read_alike(pair) and not runs.same_result(pair.author, pair.rerun) {
      result.has(:changed(pair))
    }
  }

  // A step may be the origin of several inputs, and is named for the first.
  departed = departures.find(runs)
  var found = List<Beginning>(), named = Set<Place>()
  for _, it in departed {
    invariant every beginning in found { is_sound(runs, beginning) }
    invariant found.is_empty() == named.is_empty()

    if not named.add(it.place) { continue }
    if runs.results_match(it.place.beside(it.against)) {
      panic("the search stops at the first match")
    }

    found.push(:unpaired(it.place, it.against))
  }

  (author_causes, rerun_causes) = (earliest_causes(runs, :author), earliest_causes(runs, :rerun))
  var suspects = Set<Place>()
  pairs = runs.pairs()
  for done, pair in pairs {
    invariant every beginning in found { is_sound(runs, beginning) }
    invariant not found.is_empty() or (departed.is_empty() and named.is_empty())
    invariant not found.is_empty()
      or (any place in suspects { has_unpaired_cause(runs, place.side, place.at) })
      or every it in pairs[..done] { not runs.pair_differs(it) }

    inputs = runs.differing_inputs(pair)
    if inputs.is_empty() {
      if runs.differs_at(pair.place(:rerun)) { found.push(:changed(pair)) }
      continue
    }

    // Nothing else is blamed for an input that has its origin.
    untraced = inputs.filter(input => not (input is :both(made) and departed.has(made)))

    // Only an earlier cause counts, or two steps that ran in opposite orders could each be
    // explained by the other.
    is_explained = untraced.all(input => {
      not is_added_or_dropped(runs, input) and input.places().any(place => {
        cause = if place.side is :author { author_causes[place.at] } else { rerun_causes[place.at] }
        cause is some(at) and at < pair.rerun
      })
    })

    if not is_explained { found.push(:other_inputs(pair)) }
    suspects.extend(untraced.flat_map(input => input.places()))
    prove if found.is_empty() {
      untraced == inputs and every place in inputs[0].places() { suspects.has(place) }
    }

    prove every at in 0..pair.rerun {
      if runs.rerun_standings[at].partner is not none
          and runs.rerun_standings[at].likeness is :different {
        any it in pairs[..done] { runs.pair_differs(it) }
      }
    }
  }

  var others = unpaired_origins(runs, :author, edit suspects)
  others += unpaired_origins(runs, :rerun, edit suspects)
  found + others.filter(beginning => not named.has(beginning.place()))
}

// Whether just one of the partners read a result that both runs have. Nothing that happened to that
// result explains that.
fn is_added_or_dropped(runs: Comparison, input: Input) -> Bool {
  input is :only(place) and runs.standing(place).partner is not none
}

// If a step's result is just an input that already differed, this returns the step that made that.
// The step's other inputs then played no part. Only its basis is tried, since a step may have
// thousands.
fn passed_on(runs: Comparison, place: Place) -> Size? {
  run = runs.run(place.side)
  source = try run.links[place.at].basis()
  is_copy = run.steps[source].summary == run.steps[place.at].summary
  if is_copy and runs.differs_at(Place { side: place.side, at: source }) { source } else { none }
}

// Whether a step has no partner and differs, and that goes back through such steps to one whose
// inputs don't differ.
spec fn has_unpaired_cause(runs: Comparison, side: Side, at: Int) -> Bool {
  decreases at

  if not (0 <= at < runs.run(side).steps.size) { return false }
  sources = runs.run(side).links[at].sources
  runs.standing(Place { side, at }).partner is none
    and runs.differs_at(Place { side, at })
    and ((every source in sources { not runs.differs_at(Place { side, at: source }) })
      or any source in sources {
        source < at
          and (passed_on(runs, Place { side, at }) else source) == source
          and has_unpaired_cause(runs, side, source)
      })
}

spec fn is_cause(runs: Comparison, place: Place, cause: Int?) -> Bool {
  at = cause else return not runs.differs_at(place)
  if at == -1 { return has_unpaired_cause(runs, place.side, place.at) }
  0 <= at < runs.rerun_standings.size
    and runs.rerun_standings[at].partner is not none
    and runs.rerun_standings[at].likeness is :different
}

// For each step whose result differs, returns the rerun's position of the earliest pair that
// accounts for it. For a step that has a partner, that's its own pair. Any other step takes it from
// its inputs, and if none of those differs, it's a cause itself and gets -1.
fn earliest_causes(runs: Comparison, side: Side) -> List<Int?> {
  claim result.size == runs.run(side).steps.size
  claim every at, cause in result { is_cause(runs, Place { side, at }, cause) }

  var causes = List<Int?>()
  for at, links in runs.run(side).links {
    invariant causes.size == at
    invariant every i, cause in causes { is_cause(runs, Place { side, at: i }, cause) }

    place = Place { side, at }
    if not runs.differs_at(place) {
      causes.push(none)
    } else if runs.pair_at(place) is some(pair) {
      causes.push(pair.rerun)
    } else if passed_on(runs, place) is some(source) {
      causes.push(causes[source])
    } else {
      causes.push(links.sources.filter_map(source => causes[source]).min() else -1)
    }
  }

  causes
}

// `suspects` made the inputs that differ between partners. This follows them back through steps
// that have no partner, to the first that changed anything.
fn unpaired_origins(runs: Comparison, side: Side, edit suspects: Set<Place>) -> List<Beginning> {
  claim every beginning in result { is_sound(runs, beginning) }
  claim every place in old suspects {
    suspects.has(place)
      and (place.side != side or not has_unpaired_cause(runs, side, place.at) or result.size > 0)
  }

  var found = List<Beginning>()
  for at in reverse 0..runs.run(side).steps.size {
    invariant every place in old suspects { suspects.has(place) }
    invariant found.size > 0 or every place in suspects {
      if place.side == side and place.at >= at and has_unpaired_cause(runs, side, place.at) {
        any earlier in suspects {
          earlier.side == side and earlier.at < at and has_unpaired_cause(runs, side, earlier.at)
        }
      }
    }

    place = Place { side, at }
    if not suspects.has(place) or not runs.differs_at(place) { continue }
    if runs.standing(place).partner is not none { continue }

    sources = runs.sources(place)
    if passed_on(runs, place) is some(source) {
      suspects.add(Place { side, at: source })
    } else if sources.any(source => runs.differs_at(source)) {
      suspects.extend(sources)
    } else {
      found.push(:unpaired(place, runs.standing(place).counterpart))
    }
  }

  found
}

// Puts the author's steps and the rerun's extra ones in one order. An extra step comes just after
// the last step before it that has a partner.
pub fn position(runs: Comparison, place: Place) -> (Int, Int) {
  if place.side is :author { return (place.at, -1) }
  previous = runs.rerun_standings[..place.at].last_where(it => it.partner is not none)
  (previous?.partner else -1, place.at)
}

// The step at which it began. For partners, that's the author's.
pub fn Beginning.place(self) -> Place {
  match self {
    :changed(pair) | :other_inputs(pair) => pair.place(:author)
    :unpaired(place, _) => place
  }
}

// Returns none unless it's a step of only one run, and is set against one of the other's.
pub fn Beginning.departure(self) -> Departure? {
  :unpaired(place, some(against)) = self else return none
  Departure { place, against }
}

// The kind of difference that a heading names.
pub type Form = changed(kind: Kind) | skipped_work | extra_work | other_inputs

pub fn Beginning.form(self, runs: Comparison) -> Form {
  match self {
    :changed(pair) => {
      first = runs.changes_of(pair).first() else panic("results that differ have a change")
      :changed(first.kind)
    }
    :unpaired(place, _) => if place.side is :author { :skipped_work } else { :extra_work }
    :other_inputs(_) => :other_inputs
  }
}

pub fn Form.title(self) -> Str {
  match self {
    :changed(kind) => kind.title
    :skipped_work => "skipped work"
    :extra_work => "extra work"
    :other_inputs => "other inputs"
  }
}
