// Decides whether a rerun agrees with the author's run.
import ./alignment { are_in_step }
import ./comparison { Comparison }
import ./figures { fates }
import ./places { Pair }
import ./review { Review }
import ./ties { are_tied }

pub table Verdict | title: Str {
  // Both scripts finished, and all of the author's results were reproduced.
  agrees          | "agrees in full"
  // Both scripts finished, everything was compared, and editors have accepted each difference.
  accepted        | "accepted with differences"
  // Some partners differ, in their results or their inputs, and that isn't accepted.
  differs         | "differs"
  // No difference is open so far, but there may be more than could be compared.
  incomplete      | "incomplete"
}

// ## The rule

spec fn is_reproduced(runs: Comparison, at: Int) -> Bool {
  0 <= at < runs.author_standings.size
    and runs.author_standings[at].partner is some(partner)
    and runs.same_result(at, partner)
}

// Whether a step is one that nothing can make up for, and the rerun doesn't have it.
spec fn is_lacking(runs: Comparison, at: Int) -> Bool {
  0 <= at < runs.author.steps.size
    and runs.author_standings[at].partner is none
    and (runs.author.links[at].readers.is_empty()
      or runs.author.steps[at].summary.printed is not none)
}

// Whether a step is the rerun's last or one of its figures, and the author's run doesn't have it.
spec fn is_surplus(runs: Comparison, at: Int) -> Bool {
  0 <= at < runs.rerun.steps.size
    and runs.rerun_standings[at].partner is none
    and (at == runs.rerun.steps.size - 1 or runs.rerun.steps[at].summary.printed is not none)
}

spec fn are_all_paired(runs: Comparison) -> Bool {
  (every it in runs.author_standings { it.partner is not none })
    and every it in runs.rerun_standings { it.partner is not none }
}

spec fn have_finished(runs: Comparison) -> Bool {
  runs.author.ending is :finished and runs.rerun.ending is :finished
}

spec fn has_figure(runs: Comparison) -> Bool {
  any step in runs.author.steps { step.summary.printed is not none }
}

// Whether there's no sign that either run ended early. Both scripts said that they had finished,
// the author's got as far as a figure, and neither lacks a step that it has to have.
spec fn have_run_through(runs: Comparison) -> Bool {
  have_finished(runs)
    and has_figure(runs)
    and (every at in 0..runs.author.steps.size { not is_lacking(runs, at) })
    and every at in 0..runs.rerun.steps.size { not is_surplus(runs, at) }
}

// If one run is just the beginning of the other, the longer one's last step has no partner.
proof fn beginning_has_not_run_through(runs: Comparison) {
  claim if are_in_step(runs.author.steps, runs.rerun.steps, runs.tolerance)
      and have_run_through(runs) {
    runs.author.steps.size == runs.rerun.steps.size
  }

  (ours, theirs) = (runs.author.steps.size, runs.rerun.steps.size)
  if are_in_step(runs.author.steps, runs.rerun.steps, runs.tolerance) {
    if ours > theirs {
      prove runs.author_standings[ours - 1].partner is none
      prove runs.author.links[ours - 1].readers.is_empty()
    }
  }
}

// ## Deciding

// The verdict before anything is accepted.
pub fn of(runs: Comparison) -> Verdict {
  claim result is not :accepted

  // A run that ended early never agrees in full, even if it was closed or says that it has
  // finished.
  claim if result is :agrees { have_run_through(runs) }

  // A rerun never agrees in full if it changes or leaves out a figure.
  claim if result is :agrees {
    every at, step in runs.author.steps {
      if step.summary.printed is not none {
        runs.author_standings[at].partner is some(partner)
          and partner < runs.rerun.steps.size
          and runs.rerun.steps[partner].summary.printed == step.summary.printed
      }
    }
  }

  // A rerun differs if any partners' results don't match, or their inputs don't.
  claim if result is not :differs {
    (every at, standing in runs.author_standings {
      standing.partner is none or is_reproduced(runs, at)
    })
      and every at, standing in runs.rerun_standings {
        if standing.partner is some(author) { runs.same_inputs(Pair { author, rerun: at }) }
      }
  }

  // Steps that their outputs tie together are always compared, in whatever order they ran.
  claim every at in 0..runs.author.steps.size {
    every other in 0..runs.rerun.steps.size {
      if are_tied(runs.author.steps, at, runs.rerun.steps, other) {
        runs.same_result(at, other) or result is :differs
      }
    }
  }

  // A rerun isn't said to differ if all partners read alike and got matching results.
  claim if result is :differs {
    any pair in runs.pairs() {
      not runs.read_alike(pair) or not runs.same_result(pair.author, pair.rerun)
    }
  }

  // A copy of a finished run that has a figure agrees in full, even with rounding noise. If there's
  // no figure, or either run is just the beginning of the other, or isn't finished, it's
  // incomplete.
  claim if are_in_step(runs.author.steps, runs.rerun.steps, runs.tolerance) {
    is_whole = runs.author.steps.size == runs.rerun.steps.size
    if is_whole and has_figure(runs) and have_finished(runs) {
      result is :agrees
    } else {
      result is :incomplete
    }
  }

  // This is how the report's claim gets from the verdict to a beginning.
  claim (result is :differs) == runs.pairs().any(pair => runs.pair_differs(pair))

  if runs.pairs().any(pair => runs.pair_differs(pair)) { return :differs }

  proof beginning_has_not_run_through(runs)
  if is_complete(runs) { :agrees } else { :incomplete }
}

// The verdict that editors are given.
pub fn reviewed(review: Review) -> Verdict {
  // Accepting never makes a rerun agree in full, and until it's done it changes nothing.
  claim (result is :agrees) == (of(review.runs) is :agrees)
  claim if review.covered.is_empty() or of(review.runs) is not :differs {
    result == of(review.runs)
  }

  // A rerun that differed goes on differing for just as long as a difference is open.
  claim (result is :differs)
    == (of(review.runs) is :differs and any it in review.statuses { it is not :accepted })

  // A rerun never passes if either run ended early.
  claim if result is :agrees | :accepted { have_run_through(review.runs) }

  // No figure has changed or gone missing without an editor's knowing.
  claim if result is :accepted {
    every at, step in review.runs.author.steps {
      if step.summary.printed is some(expected) {
        review.runs.author_standings[at].partner is some(partner)
          and review.runs.rerun.steps[partner].summary.printed is some(actual)
          and (actual == expected or review.covered.has(:figure(at + 1)))
      }
    }
  }

  plain = of(review.runs)
  prove if plain is :differs { review.statuses.size > 0 }
  prove if plain is :differs and review.covered.is_empty() { review.statuses[0] is :uncovered }
  if plain is not :differs or review.first_open() is not none { return plain }

  if not review.open_figures().is_empty() {
    panic("each changed figure is reached by a difference, which it holds open")
  }

  if is_complete(review.runs) and not fates(review.runs).has(:absent) {
    :accepted
  } else {
    :incomplete
  }
}

fn is_complete(runs: Comparison) -> Bool {
  claim if result { have_run_through(runs) }
  claim if have_finished(runs) and has_figure(runs) and are_all_paired(runs) { result }

  // A closed run ended early, however many steps it has.
  both_finished = runs.author.ending is :finished and runs.rerun.ending is :finished
  is_all_checked = unchecked_steps(runs).is_empty() and steps_beyond(runs).is_empty()
  both_finished and is_all_checked and runs.author.has_figure()
}

// Returns the author's steps that the rerun neither ran nor made up for, in order. It makes up for
// a step, such as one more turn of a loop, by running a later step that's computed from it. So even
// if a script that gave up says that it has finished, its missing steps are here.
pub fn unchecked_steps(runs: Comparison) -> List<Size> {
  claim if result.is_empty() {
    every at in 0..runs.author.steps.size { not is_lacking(runs, at) }
  }

  claim every at in result {
    at < runs.author.steps.size and runs.author_standings[at].partner is none
  }

  var is_read = List.filled(runs.author.steps.size, false), unchecked = List<Size>()
  for at, step in reverse runs.author.steps {
    invariant every i, flag in is_read { not flag or not runs.author.links[i].readers.is_empty() }

    invariant if unchecked.is_empty() {
      every done in at..is_read.size { not is_lacking(runs, done) }
    }

    if runs.author_standings[at].partner is not none or (is_read[at] and not step.is_figure()) {
      for source in runs.author.links[at].sources { is_read[source] = true }
    } else {
      unchecked.push(at)
    }
  }

  unchecked.reversed()
}

// Returns the rerun's steps which suggest that the author's run stopped short, in order: its
// figures that have no partner, and whatever it ran after its last step that has one.
pub fn steps_beyond(runs: Comparison) -> List<Size> {
  claim if result.is_empty() {
    every at in 0..runs.rerun.steps.size { not is_surplus(runs, at) }
  }

  claim every at in result {
    at < runs.rerun.steps.size and runs.rerun_standings[at].partner is none
  }

  last_paired = runs.rerun_standings.find_last_where(it => it.partner is not none) else -1
  var beyond = List<Size>()
  for at, step in runs.rerun.steps {
    if runs.rerun_standings[at].partner is none and (step.is_figure() or at > last_paired) {
      beyond.push(at)
    }
  }

  beyond
}
