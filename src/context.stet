// Works out what came before a difference and what followed from it, for a report's "Earlier" and
// "Later" lines.
import ./changes { Kind }
import ./comparison { Comparison }
import ./lineage
import ./noise { Noise }
import ./origins { Beginning }
import ./places { Place }

// What's looked up for each of a rerun's differences, and so is worked out once.
pub type Context {
  begun: Set<Place>,        // The step at which each difference began.
  kinds: List<List<Kind>>,  // For each of the author's steps, how it differs from its partner.
  noise: Noise,
}

pub fn Context.new(runs: Comparison, beginnings: [Beginning]) -> Context {
  Context {
    begun: Set.of(beginnings.map(beginning => beginning.place())),
    kinds: kinds_by_step(runs),
    noise: Noise(runs, beginnings),
  }
}

fn kinds_by_step(runs: Comparison) -> List<List<Kind>> {
  var kinds = List.filled(runs.author.steps.size, List<Kind>())
  for pair in runs.pairs() {
    if runs.author_standings[pair.author].likeness is not :different { continue }
    for change in runs.changes_of(pair) { kinds[pair.author].push_unique(change.kind) }
  }

  kinds
}

// ## Earlier

// An origin's inputs match, but an editor should know if something had moved before them: a step
// can magnify noise, and a summary can miss a difference.
pub data Earlier {
  difference: Place? = none,  // The first step on the way to the origin that differs.
  noise: Place? = none,       // Where rounding noise on the way to it began.
}

// There's nothing to say of "other inputs", which isn't an origin.
pub fn Context.earlier(self, runs: Comparison, beginning: Beginning) -> Earlier {
  if beginning is :other_inputs(_) { return Earlier {} }

  upstreams = runs.with_partner(beginning.place()).map(place => lineage.upstream(runs, place))

  // Most steps that only one run has are harmless, so one counts only if it's an origin.
  firsts = upstreams.filter_map(steps => {
    steps.first_where(place => @begun.has(place) or runs.differs_from_partner(place))
  })

  Earlier {
    difference: firsts.min_by(place => origins.position(runs, place)),
    noise: @noise.start(runs, beginning, upstreams),
  }
}

// ## Later

// A difference first takes this new form at this step of the author's run, as when changed ordering
// leads to lost rows.
pub data Later { kind: Kind, at: Size }

pub fn Context.later(self, runs: Comparison, beginning: Beginning) -> List<Later> {
  var seen = Set.of([Kind.noise, Kind.printed_digits]), found = List<Later>()
  if beginning is :changed(pair) | :other_inputs(pair) { seen.extend(@kinds[pair.author]) }
  for at in lineage.spread(runs, beginning) {
    for kind in @kinds[at] {
      if seen.add(kind) { found.push(Later { kind, at }) }
    }
  }

  found
}
