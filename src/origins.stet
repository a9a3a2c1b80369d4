// Finds where each difference began.
import ./causes { Causes }
import ./changes { Kind }
import ./comparison { Comparison, Input }
import ./departures
import ./places { Pair, Place }
import ./switches
import ./unpaired { UnpairedOrigin }

pub type Beginning =
  // An origin: these partners read matching inputs, and their results differ.
  | changed(Pair)
  // An origin: only one run has this step, and it changed what a partner read.
  | unpaired(UnpairedOrigin)
  // Not an origin. These partners read different inputs, and no earlier difference explains it.
  // One way for that to happen is a *switch* of data, which switches.stet finds. The other is an
  // input that has no earlier cause, such as one that a script has added or dropped.
  | other_inputs(Pair)

// ## The rule

spec fn is_sound(runs: Comparison, beginning: Beginning) -> Bool {
  opaque
  match beginning {
    :changed(pair) => are_partners(runs, pair)
      and runs.same_inputs(pair)
      and (runs.read_alike(pair) or not runs.list_alike(pair))
      and not runs.same_result(pair.author, pair.rerun)
    :unpaired(origin) => unpaired.is_sound(runs, origin)
    :other_inputs(pair) => are_partners(runs, pair) and not runs.read_alike(pair)
  }
}

spec fn are_partners(runs: Comparison, pair: Pair) -> Bool {
  pair.rerun < runs.rerun_standings.size and runs.rerun_standings[pair.rerun].partner == pair.author
}

spec fn is_accounted_for(runs: Comparison, beginnings: [Beginning], input: Pair) -> Bool {
  any beginning in beginnings {
    beginning is :unpaired(origin) and switches.accounts_for(runs, origin, input)
  }
}

// ## Finding them

// Returns them in the order of the author's run.
pub fn find(runs: Comparison) -> List<Beginning> {
  // A step whose inputs already differ is never named as the origin.
  claim every beginning in result { is_sound(runs, beginning) }

  // If any partners differ, some difference has a beginning.
  claim if result.is_empty() {
    every pair in runs.pairs() { not runs.pair_differs(pair) }
  }

  // Partners that read alike and got different results are always named.
  claim every pair in runs.pairs() {
    if runs.read_alike(pair) and not runs.same_result(pair.author, pair.rerun) {
      result.has(:changed(pair))
    }
  }

  // An earlier difference never hides a switch of data.
  claim every pair in runs.pairs() {
    result.has(:other_inputs(pair)) or every input in runs.differing_inputs(pair) {
      if input is :both(made) and switches.is_switched(runs, made) {
        is_accounted_for(runs, result, made)
      }
    }
  }

  inputs = runs.all_differing_inputs()
  shared = inputs.filter_map(input => input.pair())
  departed = departures.find(runs, shared)
  origins = unpaired.find(runs, inputs, departed)
  switched = switches.find(runs, shared, origins)

  found = at_partners(runs, departed, switched) + origins.map(it => Beginning.unpaired(it))
  all = found.sorted_by(beginning => position(runs, beginning.place()))
  prove every input: Pair {
    is_accounted_for(runs, all, input) or not switches.is_accounted_for(runs, origins, input)
  }

  all
}

// Returns the differences that begin at a step of both runs.
fn at_partners(
  runs: Comparison,
  departed: Map<Pair, Place>,
  switched: Set<Pair>,
) -> List<Beginning> {
  claim every beginning in result { is_sound(runs, beginning) }
  claim every pair in runs.pairs() {
    if runs.read_alike(pair) and not runs.same_result(pair.author, pair.rerun) {
      result.has(:changed(pair))
    }
  }

  claim every pair in runs.pairs() {
    result.has(:other_inputs(pair)) or every input in runs.differing_inputs(pair) {
      not (input is :both(made) and switched.has(made))
    }
  }

  // The first partners that differ have no earlier ones to explain it.
  spec has_no_unpaired_origin = departed.is_empty()
    and every pair in runs.pairs() { unpaired.have_no_cause(runs, runs.differing_inputs(pair)) }
  claim if result.is_empty() and has_no_unpaired_origin {
    every pair in runs.pairs() { not runs.pair_differs(pair) }
  }

  explanations = Explanations { departed, switched, causes: Causes(runs) }
  pairs = runs.pairs()
  var found = List<Beginning>()
  for done, pair in pairs {
    invariant every beginning in found { is_sound(runs, beginning) }
    invariant if found.is_empty() and has_no_unpaired_origin {
      every it in pairs[..done] { not runs.pair_differs(it) }
    }

    inputs = runs.differing_inputs(pair)
    if inputs.is_empty() {
      if runs.differs_at(pair.place(:rerun)) { found.push(:changed(pair)) }
    } else if not inputs.all(input => explanations.cover(runs, input, pair)) {
      found.push(:other_inputs(pair))
    }

    prove every at in 0..pair.rerun {
      if runs.rerun_standings[at].partner is not none
          and runs.rerun_standings[at].likeness is :different {
        any it in pairs[..done] { runs.pair_differs(it) }
      }
    }
  }

  found
}

// What's known of why inputs differ.
type Explanations { departed: read Map<Pair, Place>, switched: read Set<Pair>, causes: Causes }

// Whether an earlier difference explains why this input of the partners `readers` differs.
fn Explanations.cover(self, runs: Comparison, input: Input, readers: Pair) -> Bool {
  match input {
    // A cause explains why the data differs, but not why it's other data.
    :both(made) if @switched.has(made) => false
    :both(made) =>
      @departed.has(made) or made.places().any(place => @causes.explain(place, readers))

    // Nothing that happened to a result of both runs explains why just one partner read it.
    :only(place) => runs.standing(place).partner is none and @causes.explain(place, readers)
  }
}

// ## Naming them

// Puts the author's steps and the rerun's extra ones in one order. An extra step comes just after
// the last step before it that has a partner.
pub fn position(runs: Comparison, place: Place) -> (Int, Int) {
  if place.side is :author { return (place.at, -1) }
  previous = runs.rerun_standings[..place.at].last_where(it => it.partner is not none)
  (previous?.partner else -1, place.at)
}

// The step at which it began. For partners, that's the author's.
pub fn Beginning.place(self) -> Place {
  match self {
    :changed(pair) | :other_inputs(pair) => pair.place(:author)
    :unpaired(origin) => origin.place
  }
}

// The kind of difference that a heading names.
pub type Form = changed(kind: Kind) | skipped_work | extra_work | other_inputs

pub fn Beginning.form(self, runs: Comparison) -> Form {
  match self {
    :changed(pair) => {
      first = runs.changes_of(pair).first() else panic("results that differ have a change")
      :changed(first.kind)
    }
    :unpaired(origin) => if origin.place.side is :author { :skipped_work } else { :extra_work }
    :other_inputs(_) => :other_inputs
  }
}

pub fn Form.title(self) -> Str {
  match self {
    :changed(kind) => kind.title
    :skipped_work => "skipped work"
    :extra_work => "extra work"
    :other_inputs => "other inputs"
  }
}
