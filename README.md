# Where Two Analyses Part

An economics journal reruns each paper's analysis on several machines, and often gets slightly
different tables. This server finds out why. As a script runs, it sends the server a summary of each
step over TCP, such as how many rows were left after cleaning. The server compares each rerun with the
author's run. It tells editors where each difference began, which published figures it reaches and
whether their printed digits change.

Editors should read [Reading a report](#reading-a-report) and [Limits](#limits). People who instrument
a script also need [The protocol](#the-protocol).

## Comparing two runs
Build the server with `stet build`, and start it with a token for each editor and each *runner*, who is
someone that sends runs. It keeps the studies in the folder `data`.

```bash
export EDITOR_TOKENS=eve:example-editor-token RUNNER_TOKENS=ann:example-runner-token
tmp/main --listen 127.0.0.1:9000 --data data
```

To let more people in, write `name:token,name:token`. Make real tokens from 16 random bytes, and put a
TLS tunnel in front of the server on a network that you don't trust.

Paste the rest of this example into another Bash shell. First, an editor adds a study and states its
*tolerance*, which is how far a decimal may move and still match. Then a runner sends the author's run
and a rerun. The server answers each line with `OK`.

```bash
talk() { exec 3<> /dev/tcp/127.0.0.1/9000; { cat; echo QUIT; } >&3; cat <&3; }

talk <<'DONE'
EDITOR example-editor-token
STUDY wages 1e-12 1e-6
DONE

talk <<'DONE'
RUNNER example-runner-token
RUN wages original
STEP 1 {"name":"load","rows":1000}
STEP 2 {"name":"clean","inputs":["load"],"rows":950}
STEP 3 {"name":"average","inputs":["clean"],"decimals":{"wage.mean":21.374}}
STEP 4 {"name":"Table 1, mean wage","inputs":["average"],"printed":"21.37"}
END 4
RUN wages linux
STEP 1 {"name":"load","rows":1000}
STEP 2 {"name":"recode","inputs":["load"],"rows":1000}
STEP 3 {"name":"clean","inputs":["recode"],"rows":948}
STEP 4 {"name":"average","inputs":["clean"],"decimals":{"wage.mean":21.391}}
STEP 5 {"name":"Table 1, mean wage","inputs":["average"],"printed":"21.39"}
END 5
DONE
```

The editor marks which run is the author's, and asks for a report on the other.

```bash
talk <<'DONE'
EDITOR example-editor-token
AUTHOR wages original
REPORT wages linux
DONE
```

```text
OK eve
OK
OK 11
Study wages: absolute 1e-12, relative 1e-6
Rerun linux, against the author's run original
Verdict: differs
Steps: 4 paired, 0 only the author's, 1 only the rerun's
Figures: 1 printed differently, 0 printed the same, 0 not produced
Difference 1 of 1: lost rows at step 2 "clean"
  Origin: step 2 "clean", which is the rerun's step 3
    lost rows: rows 950 -> 948
  Later: beyond tolerance at step 3 "average"
  Reaches 1 published figure
    step 4 "Table 1, mean wage": printed digits change, "21.37" -> "21.39"
OK
```

So the rerun lost two rows in cleaning, which moved the mean and changed a digit in Table 1. Its extra
step, "recode", did no harm and isn't blamed. test/analysis.py instruments a small real analysis in
Python in the same way.

## Reading a report
A *step* reads earlier results, which are its *inputs*, and makes a result of its own. A step that says
what the paper prints is a *published figure*. The server pairs each of the author's steps with the
same step in the rerun, and calls the two *partners*. A step's number is from the author's run, unless
the report says that it's the rerun's.

Two decimals *match* if they're at most `absolute` apart, or at most `relative` times the size of the
author's value. A gap within that is *rounding noise*. Everything else has to be exactly the same,
including the order of the rows.

Each difference is listed once, under a heading that names its kind and the step where it began.

| The report says | It means |
|-|-|
| `Origin` | The difference began at this step: its inputs match the other run's, and its result doesn't. A step whose inputs already differ is never an origin. |
| `extra work` or `skipped work` | The origin is a step that only the rerun has, or only the author's run. It has no partner, so it's *set against* the result that the other run had in its place, if there is one. |
| `other inputs` | Two partners read different data, and no earlier difference explains it. The report lists those inputs, and names no origin. |
| `Earlier` | The origin's inputs match, but they're computed from a step that differs, or there's rounding noise on the way to it. A summary can miss a difference, and a step can magnify noise. |
| `Later` | As it was handed on, the difference first took a new kind at this step, as when changed ordering leads to lost rows. |
| `Reaches` | These figures are computed from that step, even if through steps that match. Each line says whether the printed digits change. |

A rerun gets one of four verdicts.
- It **differs** if any partners have different results or different inputs, until editors have
  accepted each difference.
- If not, it's **incomplete** unless both scripts sent `END`, or if it left some of the author's results
  unchecked. It's also incomplete if the author's run has no figure at all, or lacks the rerun's last
  step or one of its figures, since that run may have stopped short.
- Otherwise it **agrees in full** if it had no differences.
- It's **accepted with differences** if it had some, they're all accepted, and it produced every figure.

## Accepting differences
Once both runs have ended or been closed, an editor can record that a difference is harmless. This goes
on from the example above.

```bash
talk <<'DONE'
EDITOR example-editor-token
ACCEPT wages linux DIFFERENCE 1 Two duplicates, which the author confirmed
ACCEPT wages linux FIGURE 4 The paper will be corrected
ACCEPTANCES wages linux
REPORT wages linux
DONE
```

```text
OK eve
OK 1: 0 accepted, 1 open
OK 2: 1 accepted, 0 open
OK 2
1: lost rows at "clean", by "eve", in force: "Two duplicates, which the author confirmed"
2: figure at step 4, by "eve", in force: "The paper will be corrected"
OK 6
Study wages: absolute 1e-12, relative 1e-6
Rerun linux, against the author's run original
Verdict: accepted with differences
Steps: 4 paired, 0 only the author's, 1 only the rerun's
Figures: 1 printed differently, 0 printed the same, 0 not produced
Accepted: 1 of 1 difference, 1 of 1 changed figure
OK
```

An acceptance *covers* either one figure's changed digits, or every difference whose heading has the
same kind and step name, in any turn of a loop. A difference is *accepted* if it's covered, and so is
each figure that it reaches whose digits change, even if that figure is its origin. Otherwise it's
*open*. A report leaves accepted differences out unless it's asked for `ALL`, and the others keep their
numbers. Accepting can cover more than a report shows, so read [Limits](#limits) first.

An acceptance covers only its own rerun, and only while it's *in force*: it isn't withdrawn, and the
study has the author's run and the tolerance, by value, under which it was made. If either changes,
it's *suspended* until both are back. Acceptances and withdrawals are on disk before the reply.

## Closing a run
If a script crashes or its machine is lost, an editor can `CLOSE` its run, even the author's or one
with no steps. That's on disk before the reply, and **can't be undone**. A run that has already ended
or been closed is left as it is. If the script turns out to be alive, it can still return to the run
and send a saved step again, but a new step or an `END` is refused.

A closed run counts as ended, with one exception: **if either run was closed, a rerun never agrees in
full and is never accepted with differences,** since that script may have had more to do. If nothing
differs, or its differences are all accepted, it's incomplete. So if a script has sent every step,
have it come back and send `END` where you can.

## How the runs are compared
This is the outline, and NOTES.md has the exact rules.

**Pairing.** Partners have the same name, and the same label if they're turns of a loop. No label is
required. Where several steps share a name and a label, the server looks at the names of the results
that they write. If all of those names in one run, either one, are among those in the other, then each
name that's written just once in each run *ties* its two steps. Tied steps are partners, in whatever
order they ran and whatever their results are. The others are paired in order.

**Steps that only one run has.** If partners read different data, the server follows it back through
the steps that only one run has, to the last result that matched what the other partner read. The step
after that is the origin, so a copy or a renamed step before it isn't blamed.

**Switches of data.** If an input of two partners differs, the server also goes back in each run from
the step that made it, through the steps that only that run has, to a step that has a partner. If both
runs reach one, and those two aren't each other's partners, the scripts worked on different data. That's
a *switch*, and the report has `other inputs` at the step that read it, whatever else differs and
whatever the results are named. The exception is where a step on the way is already an origin, set
against what the other partner read.

## Limits
### What a report can miss
- **Accepting a difference also accepts whatever follows from it, short of the figures.** A step whose
  inputs already differ is never an origin, so if it goes wrong too, it has no difference of its own.
  Accept a bootstrap's draws, and rows that are lost in pooling them are accepted as well. So are the
  other changes under a covered heading. Check that all the differences of that kind and name are
  harmless. Only a changed figure needs an acceptance of its own.
- **A large loss can hide behind a small one,** since a "Later" line shows only a new kind. If a load
  loses 2 rows and the merge that reads it loses 500, the report shows just the 2. So read the "Later"
  lines before accepting, but know that reading them isn't enough.
- **"Later" lines stop at a step that matches,** even a copy that only one run has.
- **A skipped step goes unnamed after an earlier difference in its data.** If a rerun loads one row too
  few and then skips the cleaning, only the load is named. The sign of the skip is the count of steps
  that are "only the author's". It's the same if a step loses a whole input that only the author
  computed, from data that already differs.
- **A switch between datasets with the same summary isn't mentioned.** If "men" and "women" each send
  only their 100 rows, and the rerun fits on the other one, the fit is the origin as if it had read the
  same data. Digests of the rows' keys tell such datasets apart.
- **The server can't know that an author's script gave up after a figure, if the rerun prints no
  further one.** The steps that only the rerun has are then taken for extra ones, and it can agree in
  full. So check the report's count of figures against the paper.

### Where a good rerun doesn't pass
- **A harmless last step makes a rerun incomplete,** since the server can't tell it from one that the
  author's script never got to. That happens if a rerun ends by logging its versions, and the author's
  run doesn't.
- **A solver that converges a turn sooner stays incomplete, if each turn has a step that nothing
  reads,** such as its log-likelihood. There's no difference to accept.
- **A good rerun can differ if its temporary names shift and it also lists inputs in another order,** as
  when the author joins `t1` and `t2`, and the rerun joins the same two results as `t3` and `t2`.
- **A harmless change can be flagged as a switch of data.** Two steps that each rewrite a dataset may
  trade places without harm, or an extra step may list a lookup table before its data. Editors can
  accept that like any other difference.

### Where the wrong steps can be compared or blamed
- **The server can't know that a loop's turns ran in another order if they have neither labels nor
  result names of their own.** It may then compare the wrong turns or leave some out, and so report a
  difference that isn't there, or miss one that is. To avoid that, give each turn an `iteration` or an
  `output` that says what it works on, such as its file's name. Don't use a counter, which gives the
  same name to different data when the order changes.
- **Unlabeled turns are paired by their results.** Cells that print `1 2 3` and then `2 3 4` are
  reported as one missing, two unchanged and one new. A loop that skips a turn can be said to differ if
  its noise is above about 1 part in 10,000.
- **Numbered names are tied like any others, even if they've shifted.** If an extra turn makes `t1 t2`
  into `t1 t2 t3`, or a rerun that's still going has only `t2`, each name is compared with itself. A
  good rerun can then be said to differ.
- **The server can't always tell a renamed step from one that was skipped and another that was added.**
  If `clean` becomes `tidy` and its result changes too, it may name both, or blame a renamed step for a
  loss that came before or after it. So scripts should keep their steps' names from run to run.
- **A copy can let a step be an origin, though its data had differed.** Say the author loads 100 rows
  and cleans them to 90. A rerun that loads 90 and drops 5 has only its load named. If it copies the 90
  rows first, that copy matches the author's clean data, and the drop is named as well.

### Size and time
- A line may have 256 KiB, and a run 20,000 steps and 16 MiB. Each runner may send 100 runs of a study.
  A rerun may have 1,000 acceptances, counting withdrawn ones, and a reason has 1 to 500 bytes.
- Comparing the largest runs takes a few seconds and about 700 MB, and two comparisons run at a time.
  It can take 20 seconds if nearly all of each run is a chain of steps that the other lacks. `ACCEPT`
  takes about as long as a report, and `RUNS` compares each rerun in turn.
- **There's no limit on inputs, so some comparisons take minutes,** and two of those hold up all the
  others. If both runs have 600 wide results, and 600 steps that each read them all in another order,
  it takes 80 seconds, and that grows with the square of the number. It's also slow if thousands of
  steps that only one run has miss thousands of the other's results by less than a double can show.

## The protocol
A request is one line of UTF-8, and the first is `EDITOR token` or `RUNNER token`. The reply is `OK …`
or `ERR code explanation` (src/refusal.stet lists the codes). A listing is `OK n` and then n lines.
`QUIT` closes the connection, and so do the codes `unknown`, `denied`, `conflict` and `down`.

| A runner sends | To |
|-|-|
| `RUN study run` | Begin a run, or return to it. The reply says how many steps are saved |
| `STEP n json` | Add step n, counting from 1. It's on disk before the reply, and is safe to send again |
| `END n` | Say that the script finished, after n steps |

| An editor sends | To |
|-|-|
| `STUDY study absolute relative` | Add a study, with its tolerance |
| `TOLERANCE study absolute relative` | State another tolerance |
| `AUTHOR study run` | Mark which run is the author's |
| `CLOSE study run` | End a run whose script has died, at the steps that are saved. The reply says how many |
| `STUDIES`, `RUNS study` | List the studies, or a study's runs with their verdicts |
| `REPORT study run [ALL] [n]` | Read a report, with the accepted differences too if it says `ALL`. A long one says from which difference n to go on |
| `ACCEPT study run DIFFERENCE n reason` | Cover difference n, and every other whose heading has the same kind and step name. The reason is the rest of the line |
| `ACCEPT study run FIGURE n reason` | Cover the changed digits of the figure at the author's step n |
| `WITHDRAW study run k` | Withdraw acceptance k. A repeat changes nothing |
| `ACCEPTANCES study run` | List a rerun's acceptances, oldest first |

A step has a name, and at least one of the fields from `rows` down.

| Field | Holds |
|-|-|
| `name` | What the step does |
| `iteration` | A text that labels a loop's turn, such as `"1990"`. Labeled turns may run in any order |
| `inputs` | The names of the earlier results that it read. Report reading a file as a step too |
| `output` | The name of its result, if that isn't the step's name. It may replace an earlier one |
| `rows` | The row count |
| `members`, `order` | Digests of the rows' keys, sorted and as they stand. They tell different rows from changed ordering |
| `counts`, `texts`, `decimals` | Column summaries by name, as in `{"wage.missing":3}`. A decimal may also be a string, `"NaN"`, `"Inf"`, `"-Inf"` or null |
| `printed` | Exactly what the paper shows. This makes the step a published figure |

## What's proved, and what's only tested
What's *proved* here has been checked by Stet's prover for every possible input. What's *only tested*
has been tried on chosen and generated cases. The proofs cover what's saved, and the verdict and the
differences that are worked out from it. They trust Stet's libraries, including the store and the
check of a token, and they don't show that every comparison finishes.

All of them rest on the two ends being right, and those are only tested. One is that a line is read
into the command or the step that was meant, and that an editor's command then asks for just that
change. The other is that an editor is sent the verdict that was worked out, beside the right run.

**Matching results.** It's proved that two results match just when their decimals are within the
tolerance and all else is the same, and that this arithmetic adds no rounding of its own. How lost
rows, different rows and changed ordering are told apart is proved too. It's only tested which
spellings of a number are accepted, and that a report lists every other change in a result.

**Pairing steps.** It's proved that partners have the same name and label, that no step has two, and
that tied steps are always partners. Each input is proved to come from the latest earlier result of
its name. How the other steps are paired is only tested, unless one run is a copy of the other or of
its beginning.

**Reruns that mustn't pass.** It's proved that a rerun with no acceptances differs if partners'
results don't match, or if one read an input that matches none of the other's. It never agrees in full
if a figure is changed or left out. It neither agrees nor is accepted with differences if either run
shows a sign of ending early: it didn't send `END`, the author's has no figure, or a run's last step
or one of its figures has no partner. The author's steps whose results nothing reads need partners
too.

**Reruns that should pass.** It's proved that a copy of a finished run that has a figure agrees in
full, even with rounding noise, and that a run which is just the beginning of the other is incomplete.
Nor is a rerun said to differ if all partners have matching results, and list matching inputs in the
same order, under the same names or from partners. How other lists of inputs are lined up is only
tested, and so is that a rerun with harmless extra steps agrees.

**Naming an origin.** It's proved that a step whose inputs already differ is never named: each input
of an origin matches a result of the other run. If the origin has a partner, that's an input of the
partner, and the one in the same place if their lists line up as above. If it has none, that's the
result that the other run had in the input's place, or the one that the origin is set against, and an
input that differs from its own partner never counts. An origin's own result is proved not to match,
except that where an input was followed back, this is checked on every call. That it was followed back
to the right step is only tested, and so is that a harmless extra step isn't named.

**Finding the differences.** It's proved that the first page of its report shows an open difference,
and that partners whose inputs line up and match, but whose results differ, are always named. A switch
of data is proved to be reported for each input that was found to differ. Finding those inputs is only
tested, and so is finding no switch where there's none. **It isn't proved that every other difference
is found,** and [Limits](#limits) has some that are missed. It's proved that a difference reaches just
the author's figures that are computed from it, through either run, and that their digits count as
unchanged just when the rerun printed the same.

**Accepting.** It's proved that only a rerun's own acceptances count, and only while they're in force.
A difference is accepted just when it's covered, and so is each changed figure that it reaches.
Accepting changes no verdict but "differs", which stays for as long as a difference is open, and it
never makes a rerun agree in full. A rerun is accepted with differences only if each figure is printed
the same or has its own acceptance, though that no changed figure was passed over is checked on every
call. An acceptance is proved to be saved only once both runs have ended, under its editor's name and
with the author's run and the tolerance that were compared, and never if it's covered already. It's
only tested that `ACCEPT` looks up the right difference, tells its kind and counts correctly, and that
a rerun does get "accepted with differences" when that's due.

**What's saved.** It's proved that a step or an ending is confirmed only after it's saved, and that a
valid next step or `END` is accepted. No command changes or removes a saved step, a run that has ended
or a run's sender, and an acceptance changes only by being withdrawn, once. Those rules are also
checked at each write. Each change to a study or an acceptance is proved to leave everything else
alone. Only `END` or `CLOSE` ends a run, and `CLOSE` ends just the one that it names, under its
editor's name, and replies with its count of steps. No runner's command changes a closed run. It's
only tested that what was confirmed survives a crash, that a saved step can be sent again, and that
refusals have the right codes.

**What's compared.** It's proved that each comparison gets the right two runs, with their saved steps
in order, and with their lengths, their endings and the tolerance as they were at one moment. A run
has just the steps that it counts, if that was so when the server started. The steps are proved to be
read from the store's latest state. That a command which takes minutes therefore gets its reply is
only tested.

**Who may do what.** It's proved that a connection reaches the store only in the role, and under the
name, that go with its token. A runner's command changes just one run, which that runner began. Its
reply never depends on another runner's steps or on any acceptance, though a runner can tell that a
study exists or that a run's name is taken. It's only tested that a step goes to the run that the last
`RUN` named, and that a runner can't see how far another's run has got. How long a reply takes isn't
covered.

**Everything else is only tested.** That includes reading the lists of tokens, the quotas, and a
report's wording, counts, order, quoting and pages. It also includes the "Earlier" and "Later" lines,
and all that a report says of rounding noise. src/main.tests runs the whole server beside plain
models, through power failures, and has callers act at the same time. The scripts in test/ run the
built server on this page's example, on a real analysis and on the largest runs, and the one in slow/
on a `RUNS` that takes minutes.

To run the proofs and the tests, use `stet prove --thorough` and `stet test --thorough --scripts`.
