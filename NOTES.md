# Notes

## Open questions
- **Does a step that's the origin of several inputs excuse a switch in each?** Taken as no. It's named
  once, and excuses only the inputs for which the other partner read the step that the report sets it
  against. Any other switch through it is reported as `other inputs`.
- **Is a digest that only one run sent listed, where it would be left out if both had?** Taken as no.
  With 100 rows against 99, only the lost row is listed, whoever sent digests. The heading is the same
  either way.
- **Does the rule on a noisy input cover an origin that only one run has?** Taken as yes, with the step
  that it's set against as the other partner's input. But there's no line on noise if the two look
  like one renamed step with a fault: they have the same decimals, or they work on the same data and
  differ only in their decimals.

## What must always hold
1. Row counts and text match only if they are exactly the same. Decimals match only if they are
   within the stated tolerance.
2. A step whose inputs already differ is never named as the origin.
3. A run that ended early is never reported as agreeing in full, whether it's the rerun or the
   author's run. A closed run ended early. README.md gives the one case that the server can't see.
4. A rerun that changes or leaves out a published figure is never reported as agreeing in full.
5. When a rerun differs, the report says where an open difference began.
6. A step that the server has confirmed is never lost or changed.
7. Only editors read results, and nobody adds to a run that someone else began.
8. Take the steps of one name and iteration. If all of their result names in one run, either one,
   are among theirs in the other, each that they write just once in each run *ties* its two steps.
   Tied steps are always partners. If their results differ, the rerun never agrees in full.
9. No step has two partners.
10. If the author's run has no published figure, no rerun agrees in full.
11. An acceptance covers only the rerun, the author's run and the tolerance that it was made for.
12. A rerun is accepted with differences only if both runs ended by END, so never if either was
    closed, and each of the author's figures is printed the same or has its own acceptance in force.
13. Accepting never makes a rerun agree in full.
14. An acceptance or a withdrawal that the server has confirmed is never lost. An acceptance changes
    only by being withdrawn, once.
15. Once CLOSE has replied `OK n`, the run has those n steps for good, even if its script was sending
    at that moment.
16. Closing changes no other run, and no acceptance.
17. RUNS, REPORT and ACCEPT never say that a sound store failed, however long they take and whoever
    is sending meanwhile.
18. An earlier difference never hides a switch of data, as README.md defines it.

## Other rules
- Inputs that hold only rounding noise don't "already differ". A step that magnifies noise past the
  tolerance is the origin, and the report also says where the noise began.
- The "Earlier" line on noise appears only if a number on the way really differs between the runs, and
  always if an origin's input matches its partner's only within the tolerance. The "Rounding noise"
  line counts only partners.
- A step that only one run has counts as noisy if it's within the tolerance of its counterpart, or of
  the other run's result at that point on the way, but not if any step of the other run has just the
  same decimals. Where each run has such a step, it's taken as renamed, and the rerun's is named.
- Changed ordering is a meaningful difference. The report says whether it got as far as the printed
  digits.
- A rerun differs if noise within the tolerance changes a printed digit. Like any difference at a
  figure whose digits change, that's accepted only once both it and the figure are covered.
- A step whose inputs match can be an origin, even if they came from a step that differed. The
  report names the earlier step too.
- An editor states each study's tolerance, and which run is the author's.
- Steps are partners only if they have the same name and iteration. Those that aren't tied, such as
  a loop's unlabeled turns, are paired in order, preferring turns with the same output and like
  results, and then the earliest. Turns that names alone would pair count as alike if their results
  match. If none of them is paired that way, they're paired first with first, wherever the tied steps
  of that name ran.
- A step that repeats needs no label, and numbered names are tied by rule 8 even if they've shifted.
- Two inputs of partners go together if they're at the same position and partners made them, even
  if an extra step passed one on unchanged. The others are matched by name, and then by position.
- A step that only one run has is an origin only if it changes what a step of both runs reads.
- If partners' inputs differ and such a step made one, the server goes back from it, each time to
  the result that it both reads and replaces, or else to its first input. It stops at the first
  result that matches what the other partner read, or at a step that has a partner. A step whose
  result differs from its own partner's isn't a match. If there's a match, the step that it came back
  from is the origin, set against what the other partner read, and nothing else is blamed for that
  input. If both runs have a match, the rerun's is used.
- A copy that has no partner can be that match, even if it copies a step that differs from its own
  partner. Say the author loads 100 rows and cleans them to 90. A rerun that loads 90 and drops 5 has
  only its load named. If it copies the 90 rows first, the drop is named as well.
- If there's no match, or another input of that step already differs, each step that only one run
  has is measured against its *counterpart*. That's the partner or counterpart of the result that it
  replaces, or else of its first input. An input "already differs" unless it matches its partner or
  its counterpart.
- A step that's the origin of several inputs is named once, for the first in the rerun's order that
  has a match.
- If partners read different inputs and earlier differences don't explain each of them, the report
  shows those inputs and names no origin. Nothing explains a switch of data, or that just one partner
  reads a result that both runs have.
- To look for a switch, the server goes back by the same results as it does for an origin, but
  doesn't stop at a match.
- An author's step that the rerun lacks is unchecked, unless the rerun has a later step that's
  computed from it. A figure that it lacks is always unchecked. Either holds even after `END`.
- The rerun's figures that have no partner, and its steps after the last that has one, are "beyond
  the author's run". The report counts them, and names the first. Even a harmless one makes a rerun
  that doesn't differ incomplete.
- A figure that only the rerun prints isn't beyond the author's run if its step has a partner. It's a
  difference, "reported by one run only", and once that's accepted the rerun can be accepted with
  differences. The other way round, it's incomplete.
- If the verdict is incomplete and the author's run has ended or been closed with no figure, the line
  after the verdict says "The author's run has no published figure, so it may have stopped short".
- RUNS says `closed by` and the name of the first editor to close the run. A report says that a run
  "was closed after" so many steps, where it would say "ended early or is still going".
- On a closed run, a step that isn't saved and an END are `conflict`, whatever their numbers.
- A difference reaches every figure that's computed from it, even through steps that match.
- A summary that only one of two partners reports is a difference.
- If both runs sent row counts and those differ, the digests aren't reported too. If both sent
  `members` and those differ, `order` isn't. Otherwise a field that only one run sent is listed, and it
  never hides another. So unless both sent `members`, different rows are reported as changed ordering.
- A heading has the first kind that applies: lost rows, added rows, different rows, changed ordering, a
  count, a text, a decimal, printed digits, and last a summary that only one run reports.
- NaN, each infinity and a missing value match only themselves. A decimal may have 400 characters,
  and an exponent up to 999 either way.
- A study's or a run's name is 1 to 64 ASCII letters, digits, `-`, `_` or `.`. A name inside a step
  is 1 to 200 bytes. There may be 100,000 studies, and nothing is ever deleted.
- There's no limit on a run's inputs but its size.
- A step with an unknown field or an input that no step made is refused, as is `END 0`.
- A report shows a script's text as a JSON string, and escapes whatever is unsafe for a terminal.
- A report page ends after 100 differences, or with the one that takes it to 5,000 lines or 1 MiB.
  Those that it leaves out as accepted don't count, and "More" names the next that it would show.
- A rerun with an open difference differs, even if something else would make it incomplete.
- Only a difference's heading decides what covers it, whatever other changes are listed under it.
- ACCEPT gives the first refusal that applies: a bad reason, those of REPORT, and then `order`,
  `missing`, `exists` and `full`. Its number 0 is `missing`, as is WITHDRAW's.
- What only a suspended or a withdrawn acceptance names can be accepted again.
- An acceptance is made for the author's run and the tolerance that the study had when ACCEPT arrived.
  If either changes before the reply, it's saved as suspended, and the reply counts as if it weren't.
- WITHDRAW and ACCEPTANCES work on any run that exists, even one that's now the author's, and a
  suspended acceptance can be withdrawn. An unknown study or run is `missing`.
- A reason is trimmed of ASCII spaces, tabs and the like, and is otherwise kept as it was sent.
- The "Accepted" line writes thousands with commas, and ACCEPT's reply doesn't.
- RUNS and REPORT show a study as it was when they arrived. A comparison that waits 2 minutes for its
  turn is refused as `down`, with "the server is busy".
- A client has 30 seconds to sign in, and may then be silent for 24 hours. A line has to arrive
  within a minute of its first byte, so a script should flush each one.
