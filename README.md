# Where Two Analyses Part

A TCP server for a journal that reruns its papers' analyses. Instrumented scripts stream a summary of
each step. The server aligns each rerun with the author's run, and tells editors where each
difference began, which published figures it reaches and whether the printed digits change.

## Running it
Build it with `stet build`. Each list of tokens is `name:token,name:token`. Make real tokens from 16
random bytes, and put a TLS tunnel in front of the server on a network that you don't trust.

```bash
export EDITOR_TOKENS=eve:example-editor-token RUNNER_TOKENS=ann:example-runner-token
tmp/main --listen 127.0.0.1:9000 --data data
```

Then, in another Bash shell:

```bash
talk() { exec 3<> /dev/tcp/127.0.0.1/9000; { cat; echo QUIT; } >&3; cat <&3; }

talk <<'DONE'
EDITOR example-editor-token
STUDY wages 1e-12 1e-6
DONE

talk <<'DONE'
RUNNER example-runner-token
RUN wages original
STEP 1 {"name":"load","rows":1000}
STEP 2 {"name":"clean","inputs":["load"],"rows":950,"decimals":{"wage.mean":21.374}}
STEP 3 {"name":"Table 1, mean wage","inputs":["clean"],"printed":"21.37"}
END 3
RUN wages linux
STEP 1 {"name":"load","rows":1000}
STEP 2 {"name":"recode","inputs":["load"],"rows":1000}
STEP 3 {"name":"clean","inputs":["recode"],"rows":948,"decimals":{"wage.mean":21.391}}
STEP 4 {"name":"Table 1, mean wage","inputs":["clean"],"printed":"21.39"}
END 4
DONE

talk <<'DONE'
EDITOR example-editor-token
AUTHOR wages original
REPORT wages linux
DONE
```

The report is:

```text
Study wages: absolute 1e-12, relative 1e-6
Rerun linux, against the author's run original
Verdict: differs
Steps: 3 paired, 0 only the author's, 1 only the rerun's
Figures: 1 printed differently, 0 printed the same, 0 not produced
Difference 1 of 1: lost rows at step 2 "clean"
  Origin: step 2 "clean", which is the rerun's step 3
    lost rows: rows 950 -> 948
    beyond tolerance: "wage.mean" 21.374 -> 21.391
  Reaches 1 published figure
    step 3 "Table 1, mean wage": printed digits change, "21.37" -> "21.39"
```

test/analysis.py instruments a small real analysis in Python.

## The protocol
A request is one line of UTF-8, and the first is `EDITOR token` or `RUNNER token`. The reply is `OK …`
or `ERR code explanation` (src/refusal.stet lists the codes). A listing is `OK n` and then n lines.
`QUIT` closes the connection, and so do the codes `unknown`, `denied`, `conflict` and `down`.

| A runner sends | To |
|-|-|
| `RUN study run` | Begin a run, or return to it. The reply says how many steps are saved |
| `STEP n json` | Add step n, counting from 1. It's on disk before the reply, and is safe to send again |
| `END n` | Say that the script finished, after n steps |

| An editor sends | To |
|-|-|
| `STUDY study absolute relative` | Add a study, with its tolerance |
| `TOLERANCE study absolute relative` | State another tolerance |
| `AUTHOR study run` | Mark which run is the author's |
| `CLOSE study run` | End a run whose script has died, at the steps that are saved. The reply says how many |
| `STUDIES`, `RUNS study` | List the studies, or a study's runs with their verdicts |
| `REPORT study run [ALL] [n]` | Read a report, with the accepted differences too if it says `ALL`. A long one says from which difference n to go on |
| `ACCEPT study run DIFFERENCE n reason` | Cover difference n, and every other whose heading has the same kind and step name, in any iteration |
| `ACCEPT study run FIGURE n reason` | Cover the changed digits of the figure at the author's step n |
| `WITHDRAW study run k` | Withdraw acceptance k. A repeat changes nothing |
| `ACCEPTANCES study run` | List a rerun's acceptances, oldest first |

A step has a name, and at least one of the fields from `rows` down.

| Field | Holds |
|-|-|
| `name` | What the step does |
| `iteration` | A text that labels a loop's turn, such as `"1990"`. Labeled turns may run in any order |
| `inputs` | The names of the earlier results that it read. Report reading a file as a step too |
| `output` | The name of its result, if that isn't the step's name. It may replace an earlier one |
| `rows` | The row count |
| `members`, `order` | Digests of the rows' keys, sorted and as they stand. They tell different rows from changed ordering |
| `counts`, `texts`, `decimals` | Column summaries by name, as in `{"wage.missing":3}`. A decimal may also be a string, `"NaN"`, `"Inf"`, `"-Inf"` or null |
| `printed` | Exactly what the paper shows. This makes the step a published figure |

Two decimals match if they're at most `absolute` apart, or at most `relative` times the size of the
author's value. A gap within that is rounding noise. Everything else has to be exactly the same.

A rerun **differs** if a step that both runs have has a different result or different inputs. If
not, it's **incomplete** unless both scripts sent `END`, or if it left some of the author's results
unchecked. It's also incomplete if the author's run has no figure at all, or lacks the rerun's last
step or one of its figures, since that run may have stopped short. Otherwise it **agrees in full**.
Editors can accept a rerun's differences, as below, and it's then **accepted with differences**.

**The server can't know that an author's script gave up after a figure, if the rerun prints no
further one.** The steps that only the rerun has are then taken for extra ones. So editors should
check the report's count of figures against the paper.

Nor can it tell a harmless last step from one that the author's script never got to. So a rerun that
ends by logging its versions is incomplete, unless the author's run has that step too.

A line may have 256 KiB, and a run 20,000 steps and 16 MiB. Each runner may send 100 runs of a study.
Comparing the largest runs takes a few seconds and about 700 MB, and two comparisons run at a time.
It can take 20 seconds if nearly all of each run is a chain of steps that the other lacks.

**There's no limit on inputs, so some comparisons take minutes,** and two of those hold up all the
others. If both runs have 600 wide results, and 600 steps that each read them all in another order,
it takes 80 seconds, and that grows with the square of the number. It's also slow if thousands of
steps that only one run has miss thousands of the other's results by less than a double can show.

## Closing a run
If a script crashes or its machine is lost, an editor can `CLOSE` its run, even the author's or one
with no steps. That's on disk before the reply, and **can't be undone**. A run that has already ended
or been closed is left as it is. RUNS then says who closed the run, and a report after how many steps.

If the script turns out to be alive, it can still return to the run and send a saved step again. A
new step or an `END` is refused as `conflict`.

A closed run counts as ended, with one exception: **if either run was closed, a rerun never agrees in
full and is never accepted with differences,** since that script may have had more to do. If nothing
differs, or its differences are all accepted, it's incomplete. So if a script has sent every step,
have it come back and send `END` where you can.

## Accepting differences
Once both runs have ended or been closed, an editor can record that a difference is harmless. For the
rerun above:

```bash
talk <<'DONE'
EDITOR example-editor-token
ACCEPT wages linux DIFFERENCE 1 Two duplicates, which the author confirmed
ACCEPT wages linux FIGURE 3 The paper will be corrected
ACCEPTANCES wages linux
REPORT wages linux
DONE
```

```text
OK eve
OK 1: 0 accepted, 1 open
OK 2: 1 accepted, 0 open
OK 2
1: lost rows at "clean", by "eve", in force: "Two duplicates, which the author confirmed"
2: figure at step 3, by "eve", in force: "The paper will be corrected"
OK 6
Study wages: absolute 1e-12, relative 1e-6
Rerun linux, against the author's run original
Verdict: accepted with differences
Steps: 3 paired, 0 only the author's, 1 only the rerun's
Figures: 1 printed differently, 0 printed the same, 0 not produced
Accepted: 1 of 1 difference, 1 of 1 changed figure
OK
```

A difference is **accepted** if it's covered, and so is each figure that it reaches whose digits
change. Otherwise it's **open**, and the rerun differs. A report leaves accepted differences out
unless it's asked for `ALL`, and the others keep their numbers. A rerun whose differences are all
accepted is still incomplete if a figure isn't produced, or for any of the reasons above, such as that
either run was closed.

**Accepting a difference also accepts whatever follows from it, short of the figures.** A step whose
inputs already differ is never an origin, so if it goes wrong too, it has no difference of its own.
Accept a bootstrap's draws, and rows that are lost in pooling them are accepted as well. So are the
other changes under a covered heading. Read the "Later" lines first, and check that the differences
of that kind and name are all harmless. Only a changed figure needs an acceptance of its own.

An acceptance covers only its own rerun, and only while it's **in force**: it isn't withdrawn, and
the study has the author's run and the tolerance, by value, under which it was made. If either
changes, it's **suspended** until both are back.

A reason is the rest of the line, trimmed, and has 1 to 500 bytes. A rerun may have 1,000
acceptances, counting withdrawn ones. They and their withdrawals are on disk before the reply.
ACCEPT compares the runs, so it takes about as long as a report.

## Steps that share a name
Take the steps of one name and iteration, and the names of the results that they write. If all of
those names in one run, either one, are among those in the other, then each name that's written just
once in each run *ties* its two steps. Tied steps are partners, in whatever order they ran and
whatever their results are. Other steps of one name and iteration are paired in order.

**The server can't know that a loop's turns ran in another order if they have neither labels nor
result names of their own.** It may then compare the wrong turns or leave some out, and so report a
difference that isn't there, or miss one that is. To avoid that, give each turn an `iteration` or an
`output` that says what it works on, such as its file's name. Don't use a counter, which gives the
same name to different data when the order changes.

No label is required, though, and numbered names are tied like any others:
- Unlabeled turns are paired by their results. Cells that print `1 2 3` and then `2 3 4` are reported
  as one missing, two unchanged and one new. A loop that skips a turn can be said to differ if its
  noise is above about 1 part in 10,000.
- If an extra turn makes `t1 t2` into `t1 t2 t3`, or a rerun that's still going has only `t2`, each
  name is compared with itself. A good rerun can then be said to differ.

## Steps that only one run has
If partners read different data, the server follows it back through the steps that only one run has,
to the last result that matched what the other partner read. The step after that is the origin, so a
copy or a renamed step before it isn't blamed. NOTES.md has the whole rule.

**The server can't always tell a renamed step from one that was skipped and another that was added.**
If `clean` becomes `tidy` and its result changes too, it may name both. So scripts should keep their
steps' names from run to run.

An "Earlier" line says where rounding noise on the way to an origin began. If that's at a renamed step,
it names the rerun's. A renamed step whose numbers are the same in both runs has no noise.

## Switches of data
If an input of two partners differs, the server goes back in each run from the step that made it,
through the steps that only that run has, to a step that has a partner. If both runs reach one, and
those two aren't each other's partners, the scripts worked on different data. The report then has
`other inputs` at the step that read it, whatever else differs and whatever the results are named.
The exception is where a step on the way is already an origin, set against what the other partner read.

**This can flag a harmless change.** Two steps that each rewrite a dataset may trade places without
harm, or an extra step may list a lookup table before its data. Editors can accept that like any other
difference.

## What's proved
The proofs cover what's saved, and the verdict and the differences that are worked out from it. They
trust Stet's libraries, including the store and the check of a token. They don't show that every
comparison finishes. A run that was closed counts as ended.

Two links are only tested, and the rules below depend on them:
- that `STUDY`, `TOLERANCE`, `AUTHOR`, `ACCEPT` and `WITHDRAW` make the change that was asked for, and
  no other. What each kind of change does to the saved data is proved.
- that an editor is sent the verdict that was worked out, and that each line of `RUNS` has its own
  run's.

**Matching**
- Two results match exactly when their row counts, digests, counts, texts and printed digits are the
  same, and they have the same decimals, each within the tolerance.
- A decimal has the value that its text spells, and the tolerance's arithmetic is exact. Which texts
  are accepted, and the spellings of NaN, the infinities and a missing value, are only tested.
- Rows are called lost exactly when the rerun's count is lower. They're called different exactly when
  the runs sent different `members`, and didn't send different counts. Ordering is called changed
  exactly when they sent a different `order`, and neither different counts nor different `members`. A
  field that only one run sent isn't "different" here. That the other changes in a result are found,
  and that a report prints them all, is only tested.

**Pairing**
- Partners have the same name and iteration, and no step has two. Tied steps are always partners.
  Which of the other steps are paired is only tested, unless one run is a copy of the other or of its
  beginning, with or without rounding noise.
- Each input is traced to the latest earlier step that made a result of that name.

**Verdicts,** for a rerun with no acceptance in force
- A rerun differs if two partners' results don't match, or if one read an input that matches none of
  the other's. It doesn't differ if all partners *list their inputs alike*, and those and their
  results match. Two lists are alike if they have the same names, or the results of partners, in the
  same order. How other lists are lined up is only tested.
- A rerun agrees in full only if both runs ended and neither was closed, the author's run has a
  figure, and each run's last step and every figure of either have partners. So must each of the
  author's steps whose result nothing reads.
- A copy of a run agrees in full if both were ended by `END` and it has a figure, even with rounding
  noise. Otherwise, or if either run is just the beginning of the other, with or without noise, the
  rerun is incomplete. That a rerun with extra steps agrees is only tested.

**Differences**
- A step with a partner is named as an origin only if each of its inputs matches one that its partner
  read, and the other way round. If they list their inputs alike, each matches the one in its place.
- A step that only one run has is named only if each of its inputs matches a result of the other run.
  That's the input's counterpart (see NOTES.md), or for one input the result that the report sets the
  step against. An input that differs from its own partner never counts as a match.
- Such an origin's own result never matches the one that it's set against. If it was found by following
  an input back, that's checked on every call. Following an input back to the right step is only tested.
- Partners whose results differ are always origins if they list their inputs alike and those match.
  **It isn't proved that every other difference is found,** and REVIEWS.md has cases that are missed,
  such as a step that's skipped after an earlier difference. That a harmless extra step isn't named is
  only tested.
- Each switch of data, as defined above, is reported for an input that was found to differ. Finding
  each such input is only tested, and so is finding no switch where there's none.
- If a rerun differs, the first page of its report shows an open difference, or with `ALL` one
  that may be accepted. That differences come in the order of the author's run is only tested.
- A difference reaches exactly the author's figures to which a chain of inputs leads from it, through
  either run. A figure's digits count as unchanged exactly when its partner printed the same.

**Acceptances**
- A comparison goes by just that rerun's acceptances that are in force.
- An acceptance is saved only if both runs have ended and it isn't covered already. It has its editor's
  name, and the author's run and the tolerance of the comparison in which its number was looked up.
  Looking that number up, and the reply's counts, are only tested.
- A difference is accepted exactly when it's covered, and so is each changed figure that it reaches.
  Telling a difference's kind and its step's name, by which it's covered, is only tested.
- Accepting never makes a rerun agree in full, and changes no verdict but "differs". That one stays
  for just as long as a difference that was found is open.
- A rerun is accepted with differences only if both runs ended and neither was closed, the author's
  run has a figure, and each of its figures is printed the same or has its own acceptance in force.
  That no changed figure was passed over is checked on every call. The same steps need partners as
  for agreeing in full. That a rerun does get this verdict when it's due, and isn't called
  incomplete, is only tested.
- No command removes an acceptance, or changes one except to withdraw it, once. That's also checked at
  each write. Accepting or withdrawing changes nothing else, and a runner's command neither changes
  acceptances nor gets a reply that depends on them.

**Saved runs**
- Each comparison gets the author's run and the rerun, each in its own place, with their saved steps
  in order. Their counts of steps, their endings and their study's tolerance are from one snapshot.
- Each read of those steps takes the store's latest state, and never one that a command has been
  holding. That a long command therefore gets its reply is only tested.
- A step or an ending is confirmed only after it's saved, and only `END` or `CLOSE` ends a run. A
  sender's next step is accepted if the run is open, there's room and its inputs were made. So is an
  `END` with the right count, unless the run was closed.
- `CLOSE` ends just the run that it names, under its editor's name, and leaves one that has ended as it
  is. It replies with the count of that run's saved steps, and changes no step, study or acceptance.
  No runner's command changes a closed run, and its `END` is refused. The refusals' codes, and that a
  saved step can still be sent again, are only tested.
- No command changes or removes a saved step, a run that has ended or a run's sender. These three are
  also checked at each write.
- Each run has just the steps that it counts, if that was so when the server started.

**Access**
- An editor's command runs only on a connection that gave an editor's token, and a runner's only
  under the name that goes with its token. A connection has no other way to the store.
- A runner's command changes just one run, and only if that runner began it. That it's the run which
  the last `RUN` named is only tested.
- Adding a study, or setting its tolerance or its author's run, changes nothing else.
- No reply or refusal that a runner gets depends on what's in another runner's steps. A runner can
  tell that a study exists, or that a run's name is taken. That it can't see how far another's run
  has got is only tested, and how long a reply takes isn't covered.

## What's only tested
Besides what's named above, that's reading a line into a command and a step, reading the lists of
tokens, the quotas, the wording, counts, quoting and paging of reports, what they say of rounding
noise, the "Earlier" and "Later" lines, and that confirmed steps, closings, acceptances and
withdrawals survive a crash. src/main.tests runs the whole server beside plain models, through power
failures, and has callers act at the same time. The scripts in test/ run the built server on a real
analysis and on the largest runs, and the one in slow/ on a RUNS that takes minutes.
