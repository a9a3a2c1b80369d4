# Notes
README.md explains the words that are used here, such as partner, origin and switch of data.

## What must always hold
1. Row counts and text match only if they are exactly the same. Decimals match only if they are
   within the stated tolerance.
2. A step whose inputs already differ is never named as the origin.
3. A run that ended early is never reported as agreeing in full, whether it's the rerun or the
   author's run. README.md gives the one case that the server can't see. A closed run ended early, and
   a rerun agrees in full or is accepted with differences only if both runs ended by END.
4. A rerun agrees in full only if the author's run has a published figure, and the rerun neither
   changes nor leaves out any of them. It's accepted with differences only if each of them is printed
   the same or has its own acceptance in force.
5. When a rerun differs, the report says where an open difference began.
6. An earlier difference never hides a switch of data.
7. No step has two partners, and tied steps are always partners. If the results of tied steps differ,
   the rerun never agrees in full.
8. An acceptance covers only the rerun, the author's run and the tolerance that it was made for.
   Accepting never makes a rerun agree in full.
9. A step, an acceptance or a withdrawal that the server has confirmed is never lost. A step never
   changes, and an acceptance changes only by being withdrawn, once.
10. Once CLOSE has replied `OK n`, the run has those n steps for good, even if its script was sending
    at that moment. Closing changes no other run, and no acceptance.
11. Only editors read results, and nobody adds to a run that someone else began.
12. RUNS, REPORT and ACCEPT never say that a sound store failed, however long they take and whoever
    is sending meanwhile.

## Other rules
### Steps and their results
- A study's or a run's name is 1 to 64 ASCII letters, digits, `-`, `_` or `.`. A name inside a step
  is 1 to 200 bytes. There may be 100,000 studies, and nothing is ever deleted.
- NaN, each infinity and a missing value match only themselves. A decimal may have 400 characters,
  and an exponent up to 999 either way.
- A step with an unknown field or an input that no step made is refused, as is `END 0`.
- A field or a summary that only one of two partners reports is a difference, and it never hides
  another. But if both runs sent row counts and those differ, no digest is listed, whoever sent it. If
  both sent `members` and those differ, `order` isn't listed. Unless both sent `members`, different
  rows are reported as changed ordering.
- A heading has the first kind that applies: lost rows, added rows, different rows, changed ordering, a
  count, a text, a decimal, printed digits, and last a summary that only one run reports. That kind
  alone decides what covers the difference, whatever other changes are listed under it.

### Pairing
- Steps of one name and iteration that aren't tied, such as a loop's unlabeled turns, are paired in
  order, preferring turns with the same output and like results, and then the earliest. Turns that
  names alone would pair count as alike if their results match. If none of them is paired that way,
  they're paired first with first, wherever the tied steps of that name ran.
- Two inputs of partners go together if they're at the same position and partners made them, even
  if an extra step passed one on unchanged. The others are matched by name, and then by position.

### Origins
- A step that only one run has is an origin only if it changes what a step of both runs reads.
- **Going back from an input.** If an input of two partners differs, its *way back* in each run begins
  at the step that made it. It leads from each step that only that run has to the result which that
  step both reads and replaces, or else to its first input, and it ends at a step that has a partner.
  - The search for an origin stops at the first result, before the input itself, that matches what the
    other partner read. A step that differs from its own partner isn't a match, though a copy of it
    that has no partner can be. The step that the search came back from is the origin, set against
    what the other partner read, and nothing else is blamed for that input. If both runs have a match,
    the rerun's is used. A step that's the origin of several inputs is named once, for the first in
    the rerun's order that has a match.
  - If there's no match, or another input of that step already differs, each step that only one run
    has is measured against its *counterpart*. That's the partner or counterpart of the result that it
    replaces, or else of its first input. An input "already differs" unless it matches its partner or
    its counterpart.
  - The search for a switch goes to the end of both ways, and doesn't stop at a match. An origin on the
    way excuses the switch only if the other partner read the step that the report sets it against.
- If partners read different inputs and earlier differences don't explain each of them, the report
  shows those inputs and names no origin. Nothing explains that just one partner reads a result that
  both runs have.
- **Rounding noise.** Inputs that hold only noise don't "already differ". So a step that magnifies
  noise past the tolerance is an origin, and so is one at which noise changes a printed digit.
  - The "Earlier" line on noise appears only if a number on the way really differs between the runs,
    and always if an origin's input matches its partner's only within the tolerance.
  - For an origin that only one run has, the step that it's set against counts as the other partner's
    input. But there's no line if the two look like one renamed step with a fault: they have the same
    decimals, or they work on the same data and differ only in their decimals.
  - A step that only one run has counts as noisy if it's within the tolerance of its counterpart, or
    of the other run's result at that point on the way, but not if any step of the other run has just
    the same decimals. Where each run has such a step, it's taken as renamed, and the rerun's is named.
  - The "Rounding noise" line counts only partners.

### Verdicts
- An author's step that the rerun lacks is unchecked, unless the rerun has a later step that's
  computed from it. A figure that it lacks is always unchecked. Either holds even after `END`.
- The rerun's figures that have no partner, and its steps after the last that has one, are "beyond
  the author's run". The report counts them, and names the first.
- If just one of two partners prints a figure, that's a difference, "reported by one run only". Once
  it's accepted, the rerun can be accepted with differences if the figure is the rerun's, and is
  incomplete if it's the author's.
- If the verdict is incomplete and the author's run has ended or been closed with no figure, the line
  after the verdict says "The author's run has no published figure, so it may have stopped short".

### Commands and replies
- **A closed run.** RUNS says `closed by` and the name of the first editor to close it. A report says
  that it "was closed after" so many steps, where it would say "ended early or is still going". A step
  that isn't saved and an END are `conflict`, whatever their numbers.
- A report shows a script's text as a JSON string, and escapes whatever is unsafe for a terminal.
- A report page ends after 100 differences, or with the one that takes it to 5,000 lines or 1 MiB.
  Those that it leaves out as accepted don't count, and "More" names the next that it would show.
- The "Accepted" line writes thousands with commas, and ACCEPT's reply doesn't.
- ACCEPT gives the first refusal that applies: a bad reason, those of REPORT, and then `order`,
  `missing`, `exists` and `full`. Its number 0 is `missing`, as is WITHDRAW's.
- A reason is trimmed of ASCII spaces, tabs and the like, and is otherwise kept as it was sent.
- What only a suspended or a withdrawn acceptance names can be accepted again.
- WITHDRAW and ACCEPTANCES work on any run that exists, even one that's now the author's, and a
  suspended acceptance can be withdrawn. An unknown study or run is `missing`.
- RUNS and REPORT show a study as it was when they arrived. An acceptance is made for the author's run
  and the tolerance that the study had when ACCEPT arrived. If either changes before the reply, it's
  saved as suspended, and the reply counts as if it weren't.
- A comparison that waits 2 minutes for its turn is refused as `down`, with "the server is busy".
- A client has 30 seconds to sign in, and may then be silent for 24 hours. A line has to arrive
  within a minute of its first byte, so a script should flush each one.
