// Words the lines of STUDIES, RUNS and ACCEPTANCES, and those that come before a report.
import ./acceptance { Acceptance, Terms }
import ./quoting { quote }
import ./state { Name, RunHeader, Study }

pub fn study_line(name: Name, study: Study) -> Text {
  "{name}: absolute {study.tolerance.absolute}, relative {study.tolerance.relative}"
}

// What RUNS has to say of a run.
pub type Outcome = no_author_run | is_author_run | compared(headline: Text)

pub fn run_line(name: Name, header: RunHeader, outcome: Outcome) -> Text {
  steps = header.step_count.with_noun("step", "steps")
  said: Str = match outcome {
    :no_author_run => "not compared, since no run is marked as the author's"
    :is_author_run => "the author's run"
    :compared(headline) => headline
  }

  "{name} (from {quote(header.sender)}, {steps}, {progress(header)}): {said}"
}

fn progress(header: RunHeader) -> Text {
  if header.closed_by is some(editor) { return "closed by {quote(editor)}" }
  if header.is_ended { "ended" } else { "not ended" }
}

// `terms` are the study's now.
pub fn acceptance_line(number: Int, acceptance: Acceptance, terms: Terms) -> Text {
  "{number}: {acceptance.describe(terms)}"
}

pub fn report_heading(name: Name, study: Study, rerun: Name, author_run: Name) -> List<Text> {
  ["Study {study_line(name, study)}", "Rerun {rerun}, against the author's run {author_run}"]
}
