// Parses a line into a request, and words the replies. README.md lists the commands.
import ./acceptance { max_reason_size, Reason }
import ./access { Role }
import ./number { Tolerance }
import ./refusal { Refusal }
import ./report { Scope }
import ./review { Target }
import ./state { Name, RunKey }
import ./step { Step }

pub type Request = editor(EditorCommand) | runner(RunnerCommand)

pub type EditorCommand =
  | add_study(study: Name, tolerance: Tolerance)
  | set_tolerance(study: Name, tolerance: Tolerance)
  | set_author(key: RunKey)
  | close_run(key: RunKey)
  | list_studies
  | list_runs(study: Name)
  | report(key: RunKey, scope: Scope, first_difference: Size)
  | accept(key: RunKey, target: Target, reason: Reason)
  | withdraw(key: RunKey, number: Size)
  | list_acceptances(key: RunKey)

pub type RunnerCommand =
  | open_run(key: RunKey)
  | add_step(number: Size, step: Step, size: Size)
  | end_run(step_count: Size)

// Parses a connection's first line into a role and a token.
pub fn parse_sign_in(line: [u8]) -> (Role, Text) {
  match line.utf8_lossy().words().list()[..] {
    ["EDITOR", token] => (:editor, token)
    ["RUNNER", token] => (:runner, token)
    else => fail Refusal(:denied, "begin with EDITOR token or RUNNER token")
  }
}

pub fn parse(line: [u8]) -> Request {
  text = line.utf8() else fail Refusal(:unknown, "a line has to be UTF-8")
  if text.words_n(3)[..] is ["STEP", number, contents] {
    return :runner(:add_step(parse_count(number), step.parse(contents), contents.size))
  }

  // The sixth word is the rest of the line.
  match text.words_n(6)[..] {
    ["RUN", study, run] => :runner(:open_run(parse_key(study, run)))
    ["END", step_count] => :runner(:end_run(parse_count(step_count)))
    ["STUDY", study, absolute, relative] =>
      :editor(:add_study(parse_name(study), parse_tolerance(absolute, relative)))
    ["TOLERANCE", study, absolute, relative] =>
      :editor(:set_tolerance(parse_name(study), parse_tolerance(absolute, relative)))
    ["AUTHOR", study, run] => :editor(:set_author(parse_key(study, run)))
    ["CLOSE", study, run] => :editor(:close_run(parse_key(study, run)))
    ["RUNS", study] => :editor(:list_runs(parse_name(study)))
    ["REPORT", study, run] => :editor(:report(parse_key(study, run), :open, 1))
    ["REPORT", study, run, "ALL"] => :editor(:report(parse_key(study, run), :all, 1))
    ["REPORT", study, run, first] =>
      :editor(:report(parse_key(study, run), :open, parse_first(first)))
    ["REPORT", study, run, "ALL", first] =>
      :editor(:report(parse_key(study, run), :all, parse_first(first)))
    ["ACCEPT", study, run, "DIFFERENCE", number, reason] => :editor(
      :accept(parse_key(study, run), :difference(parse_count(number)), parse_reason(reason))
    )
    ["ACCEPT", study, run, "FIGURE", number, reason] =>
      :editor(:accept(parse_key(study, run), :figure(parse_count(number)), parse_reason(reason)))
    ["WITHDRAW", study, run, number] =>
      :editor(:withdraw(parse_key(study, run), parse_count(number)))
    ["ACCEPTANCES", study, run] => :editor(:list_acceptances(parse_key(study, run)))
    ["STUDIES"] => :editor(:list_studies)
    [word, ..] if usage(word) is some(form) => fail Refusal(:bad, "write {form}")
    else => fail Refusal(:unknown, "that isn't a command")
  }
}

table usage(command: Str) -> Str? {
  "RUN"         => "RUN study run"
  "STEP"        => "STEP number json"
  "END"         => "END steps"
  "STUDY"       => "STUDY study absolute relative"
  "TOLERANCE"   => "TOLERANCE study absolute relative"
  "AUTHOR"      => "AUTHOR study run"
  "CLOSE"       => "CLOSE study run"
  "RUNS"        => "RUNS study"
  "REPORT"      => "REPORT study run [ALL] [first-difference]"
  "ACCEPT"      => "ACCEPT study run DIFFERENCE|FIGURE number reason"
  "WITHDRAW"    => "WITHDRAW study run number"
  "ACCEPTANCES" => "ACCEPTANCES study run"
  "STUDIES"     => "STUDIES"
  else          => none
}

fn parse_name(word: Str) -> Name {
  Name.of(word) else fail Refusal(:bad, "a name is 1 to 64 letters, digits, '-', '_' or '.'")
}

fn parse_key(study: Str, run: Str) -> RunKey { (parse_name(study), parse_name(run)) }

fn parse_count(word: Str) -> Size {
  if word.parse_digits(10) is some(number) and Size.of(number) is some(count) { return count }
  fail Refusal(:bad, "a number is written in digits")
}

fn parse_first(word: Str) -> Size {
  first = parse_count(word)
  if first == 0 { fail Refusal(:bad, "differences are numbered from 1") }
  first
}

fn parse_tolerance(absolute: Str, relative: Str) -> Tolerance {
  Tolerance.of(absolute, relative)
    else fail Refusal(:bad, "a tolerance is two decimals that are zero or more")
}

fn parse_reason(text: Str) -> Reason {
  Reason.of(text) else fail Refusal(:bad, "a reason is 1 to {max_reason_size} bytes")
}

// A reply of several lines begins with how many follow.
pub fn listing(lines: [Text]) -> Text {
  var reply = "OK {lines.size}"
  for line in lines { reply.add("\n{line}") }
  reply
}
