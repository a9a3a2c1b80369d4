import ./origins
import ./samples { compare, Sample }

const study = "load mean=1; fit(load) mean=2; table(fit) printed=2.0"

fn verdict(author: Str, rerun: Str) -> Verdict { of(compare(author, rerun)) }

test "noise and harmless extra steps still agree" {
  expect verdict(study, study) == :agrees
  expect verdict(study, "about rows=1; {study.replace("mean=2", "mean=2.01")}") == :agrees
}

test "noise that changes a printed digit differs" {
  expect verdict("fit mean=0.149; table(fit) printed=0.1", "fit mean=0.151; table(fit) printed=0.2")
    == :differs
}

test "if either run was cut off, even after its last step, they don't agree" {
  expect verdict(study, "{study}…") == :incomplete
  expect verdict("{study}…", study) == :incomplete
  expect verdict(study, "…") == :incomplete
}

test "a run that was cut off can already differ" {
  expect verdict(study, "load mean=7…") == :differs
}

test "a run that says it has finished doesn't agree if it stopped short" {
  expect verdict(study, "load mean=1; fit(load) mean=2") == :incomplete
  expect verdict("x turn=a rows=1; x turn=b rows=2", "x turn=b rows=2") == :incomplete
}

test "a loop may reach the same result in fewer turns" {
  turns = "start>b mean=0; turn(b)>b mean=1"
  expect verdict("{turns}; turn(b)>b mean=1.001; table(b) printed=1", "{turns}; table(b) printed=1")
    == :agrees
}

test "nothing makes up for a missing figure" {
  expect verdict("fit printed=1; sum(fit) rows=1", "other>fit printed=1; sum(fit) rows=1")
    == :incomplete
}

test "a run agrees with itself, and no shorter part of it does" (sample: Sample) {
  author = samples.run_of(sample.script(:author))
  for size in 0..=author.steps.size {
    runs = Comparison(author, samples.ended(copy author.steps[..size]), samples.tolerance())
    expect of(runs) == if size == author.steps.size { :agrees } else { :incomplete }
  }
}

test "a rerun differs exactly when a difference has a beginning" (sample: Sample) {
  runs = sample.compare()
  expect (of(runs) is :differs) == not origins.find(runs).is_empty()
}
