// Has comparisons take turns, and keeps their work off the thread that serves the connections.
import cores
import server/slots
import ./comparison { Comparison }
import ./refusal { Refusal }
import ./review { Review }
import ./saved_runs { is_run, read_run }
import ./state { Name, State }

// Each comparison holds two whole runs in memory.
const max_comparisons_at_once = 2
const comparison_queue_timeout = 2m

// Compares a rerun with the author's run, and holds its turn for as long as `respond` has them.
pub fn with_review<T: Owned, E>(
  snapshot: Frozen<State>,
  study: Name,
  run: Name,
  respond: fn(Frozen<Review>) -> T fails E,
) -> T {
  claim before Comparison.new(author, rerun, tolerance) {
    any State.terms(_, _) returned terms {
      snapshot.has_terms(study, terms)
        and tolerance == terms.tolerance
        and is_run(snapshot, (study, terms.author_run), author)
        and is_run(snapshot, (study, run), rerun)
    }
  }

  // Just this rerun's acceptances count, and just those that are in force.
  claim before Review.new(_, covered) {
    any State.terms(_, _) returned terms {
      snapshot.has_terms(study, terms) and snapshot.covers_just((study, run), terms, covered)
    }
  }

  response = slots.run_when_free(
    "comparisons",
    () => max_comparisons_at_once,
    comparison_queue_timeout,
    () => {
      terms = snapshot.terms(study)
      author = read_run(snapshot, (study, terms.author_run))
      rerun = read_run(snapshot, (study, run))
      covered = snapshot.covered((study, run), terms)
      respond(compute(() => Frozen.of(Review(Comparison(author, rerun, terms.tolerance), covered))))
    },
  )
  response else fail busy()
}

// Does long work on another thread, so that scripts can go on sending.
pub fn compute<T: Copy + Owned>(work: pure fn() -> T uses nothing) -> T {
  cores.compute(() => work()) else fail busy()
}

fn busy() -> Refusal { Refusal(:down, "the server is busy, so connect again later") }
