// Decides whether a rerun agrees with the author's run.
import ./comparison { Comparison }

pub table Verdict | title: Str {
  agrees          | "agrees in full"  // Both runs ended, and all of the author's results were reproduced.
  differs         | "differs"  // Some partners differ, in their results or their inputs.
  incomplete      | "incomplete"  // Nothing differs so far, but not everything could be compared.
}

pub fn of(runs: Comparison) -> Verdict {
  has_difference = runs.pairs().any(pair => {
    runs.author_standings[pair.author].likeness is :different
      or not runs.differing_inputs(pair).is_empty()
  })

  if has_difference { return :differs }

  both_ended = runs.author.is_ended and runs.rerun.is_ended
  if both_ended and unchecked_steps(runs).is_empty() { :agrees } else { :incomplete }
}

// Returns the author's steps that the rerun neither ran nor made up for, in order. It makes up for
// a step, such as one more turn of a loop, by running a later step that's computed from it. So even
// if a script that gave up says that it has finished, its missing steps are here.
pub fn unchecked_steps(runs: Comparison) -> List<Size> {
  var is_read = List.filled(runs.author.steps.size, false), unchecked = List<Size>()
  for at, step in reverse runs.author.steps {
    if runs.author_standings[at].partner is not none or (is_read[at] and not step.is_figure()) {
      for source in runs.author.links[at].sources { is_read[source] = true }
    } else {
      unchecked.push(at)
    }
  }

  unchecked.reversed()
}
