// Sets a rerun's differences against what its acceptances cover.
import ./comparison { Comparison }
import ./figures { fate }
import ./lineage
import ./origins { Beginning, Form }
import ./places { Place }
import ./summary { Label }

// What an acceptance covers.
pub type Subject =
  // Every difference whose heading has this kind and this step's name, in any iteration.
  | difference(form: Form, step_name: Label)
  // The changed digits of the figure at this step of the author's run, counting from 1.
  | figure(number: Size)

// What an editor points at: a difference by its number in the report, or a figure by its step's.
pub type Target = difference(Size) | figure(Size)

// A difference is `held_open` if it's covered, but a changed figure that it reaches isn't.
pub type Status = uncovered | held_open | accepted

pub type Review {
  pub readonly runs: Frozen<Comparison>,
  pub readonly covered: Set<Subject>,  // By the acceptances that are in force.
  pub readonly beginnings: List<Beginning>,
  pub readonly statuses: List<Status>,  // For each beginning.
}
  claim @beginnings == origins.find(@runs)
  claim if @beginnings.is_empty() { not @runs.pairs().any(pair => @runs.pair_differs(pair)) }
  claim are_statuses(@runs, @covered, @beginnings, @statuses)

// Whether a step is one of the author's figures, and its partner printed something else, which
// isn't covered.
pub spec fn is_open_figure(runs: Comparison, covered: Set<Subject>, at: Int) -> Bool {
  0 <= at < runs.author.steps.size
    and runs.author.steps[at].summary.printed is some(expected)
    and runs.author_standings[at].partner is some(partner)
    and runs.rerun.steps[partner].summary.printed is some(actual)
    and actual != expected
    and not covered.has(:figure(at + 1))
}

// Whether a difference reaches a figure whose digits change, and that isn't covered.
spec fn is_held(runs: Comparison, covered: Set<Subject>, beginning: Beginning) -> Bool {
  any at in 0..runs.author.steps.size {
    is_open_figure(runs, covered, at)
      and lineage.leads_to(runs, beginning.place(), Place { side: :author, at })
  }
}

spec fn are_statuses(
  runs: Comparison,
  covered: Set<Subject>,
  beginnings: [Beginning],
  statuses: [Status],
) -> Bool {
  statuses.size == beginnings.size and every i, status in statuses {
    if not covered.is_empty() and covered.has(subject_of(runs, beginnings[i])) {
      if is_held(runs, covered, beginnings[i]) { status is :held_open } else { status is :accepted }
    } else {
      status is :uncovered
    }
  }
}

pub fn Review.new(take runs: Comparison, take covered: Set<Subject>) -> Review {
  claim identical(result.runs, Frozen.of(old runs)) and result.covered == old covered

  beginnings = origins.find(runs)
  statuses = statuses_of(runs, covered, beginnings)
  Review { runs: Frozen.of(runs), covered, beginnings, statuses }
}

// The same differences, with other acceptances.
pub fn Review.covering(self, take covered: Set<Subject>) -> Review {
  statuses = statuses_of(@runs, covered, @beginnings)
  Review { ..self, covered, statuses }
}

// Returns none unless the target is a difference, or a figure whose digits change.
pub fn Review.subject(self, target: Target) -> Subject? {
  match target {
    :difference(number) => subject_of(@runs, try @beginnings.get(number - 1))
    :figure(number) => {
      step = try @runs.author.steps.get(number - 1)
      if step.is_figure() and fate(@runs, number - 1) is :changed { :figure(number) } else { none }
    }
  }
}

fn statuses_of(runs: Comparison, covered: Set<Subject>, beginnings: [Beginning]) -> List<Status> {
  claim are_statuses(runs, covered, beginnings, result)

  // Most reruns have no acceptance, and telling a difference's kind compares its results again.
  if covered.is_empty() { return List.filled(beginnings.size, Status.uncovered) }

  held = lineage.leading_to(runs, uncovered_figures(runs, covered))
  var statuses = List<Status>()
  for beginning in beginnings {
    if not covered.has(subject_of(runs, beginning)) {
      statuses.push(:uncovered)
    } else {
      statuses.push(if held.has(beginning.place()) { :held_open } else { :accepted })
    }
  }

  statuses
}

pub fn subject_of(runs: Comparison, beginning: Beginning) -> Subject {
  place = beginning.place()
  :difference(beginning.form(runs), runs.run(place.side).steps[place.at].name)
}

// Returns the author's figures whose digits change, and that aren't covered.
fn uncovered_figures(runs: Comparison, covered: Set<Subject>) -> List<Size> {
  claim every at: Size { result.has(at) == is_open_figure(runs, covered, at) }

  var found = List<Size>()
  for at, step in runs.author.steps {
    invariant every it: Size {
      found.has(it) == (it < at and is_open_figure(runs, covered, it))
    }

    if step.is_figure() and fate(runs, at) is :changed and not covered.has(:figure(at + 1)) {
      found.push(at)
    }
  }

  found
}

pub fn Review.open_figures(self) -> List<Size> { uncovered_figures(@runs, @covered) }

pub fn Review.accepted_count(self) -> Size { @statuses.count(it => it is :accepted) }

// Returns its position among the beginnings.
pub fn Review.first_open(self) -> Size? { @statuses.find_where(it => it is not :accepted) }
