# Reviews

Bugs 1 to 6 have since been fixed, and so has the owner's point 2. The other points still stand.

## 2027-01-09, at b34e795
All on the built server. I tried malformed and odd JSON, numbers and lines; strangers and the wrong
role; repeats; CLOSE and kills while a script was sending; a data file cut short or reached through a
link; and five shapes of the largest runs, each reported in under 3 seconds. I also made 30,000 random
pairs of small runs, and accepted all of their differences and figures. Nothing panicked or was lost
unnoticed. The three bugs came from cases written by hand.

Each has a tolerance of absolute 0.01, relative 0, and both runs send END.

### Bug 1. A copy hides that the rerun used another dataset, and the rerun gets accepted
The author's run:

    {"name":"men","rows":100}
    {"name":"women","rows":200}
    {"name":"fit","inputs":["men"],"decimals":{"b":1.5}}
    {"name":"T","inputs":["fit"],"printed":"1.5"}

The rerun:

    {"name":"men","rows":99}
    {"name":"women","rows":200}
    {"name":"copy","inputs":["women"],"rows":200}
    {"name":"fit","inputs":["copy"],"decimals":{"b":1.52}}
    {"name":"T","inputs":["fit"],"printed":"1.5"}

**Right:** two differences, the lost row and `other inputs at step 3 "fit"`. The rerun never reads
"men", so that row can't explain its fit. NOTES.md: "Nothing explains a script's choosing another of
the results that both runs have." Both are reported if "fit" reads "women" directly.

**Seen:** only `Difference 1 of 1: lost rows at step 1 "men"`, with `Later: beyond tolerance at step 3
"fit"`. The report never mentions "women". `ACCEPT s r DIFFERENCE 1 ok` replies `OK 1: 1 accepted, 0
open`, and the rerun is **accepted with differences**. The switch is also hidden if it's "women" that
loses the row, or if the copy is the author's, of "men".

### Bug 2. Different rows or changed ordering go unreported if one run sends one more field
Each run has one of these steps, and then `{"name":"T","inputs":["load"],"printed":"1"}`.

| The author's | The rerun's | Left out of the report |
|-|-|-|
| `{"name":"load","members":"m1"}` | `{"name":"load","rows":100,"members":"m2"}` | different rows |
| `{"name":"load","rows":100,"order":"o1"}` | `{"name":"load","rows":100,"members":"m","order":"o2"}` | changed ordering |

**Right:** the report shows the digest that both runs sent and that differs, as SPEC.md has the server
tell these kinds apart. NOTES.md drops a digest if the row counts or `members` differ. I don't read
that as covering a field that one run never sent, which says nothing about the rows.

**Seen:** the heading is `reported by one run only at step 1 "load"`, and the only change is
`rows (absent) -> 100`, or `members (absent) -> "m"`. It reads as a harmless change of instrumentation.
Accepting it in the second case gave **accepted with differences**.

### Bug 3. Noise that begins at a renamed step is left out, or put at the wrong step
The author's run:

    {"name":"load","rows":100}
    {"name":"clean","inputs":["load"],"output":"d","rows":90,"decimals":{"m":1.249}}
    {"name":"T","inputs":["d"],"printed":"1.2"}

The rerun is the same, but has "tidy" for "clean", 1.251 for 1.249 and "1.3" for "1.2".

**Right:** "T" is the origin, and the report says that noise began at "clean" or "tidy", as it does
without the renaming. The server matched the two results within the tolerance, and NOTES.md says that
"the report also says where the noise began".

**Seen:** `changed printed digits at step 3 "T"`, and no word of noise anywhere. With a "fit" between
that carries the same noise, it says `rounding noise on the way to it began at step 3 "fit"`.

### Seen once, and not counted as a bug
Three editors sent RUNS for nine reruns of 20,000 steps, while a runner streamed runs of that size to
another study. After 14 seconds, all three got `ERR down the store failed, so connect again and retry`.
The log said that a read failed because its state went unread for too long or a compaction ended it.
Seven repeats and other loads didn't bring it back.

### For the owner to decide
README.md or NOTES.md allows each of these. I saw each, and it could hurt an editor.
1. **A large loss can hide behind a small one.** "load" goes from 1000 rows to 998, and the "merge" that
   reads it from 1000 to 500. The report shows only the two rows. README.md says to read the "Later"
   lines before accepting, but there's none for a kind that the origin already has. If no digit
   changes, one ACCEPT makes the rerun accepted with differences.
2. **Two scripts that died can be accepted with differences.** Both stop after their first figure and
   are closed, and the rerun's one lost row is accepted. Without that lost row, it would stay
   incomplete. This is the open question in NOTES.md.
3. **An author's script that gave up after a figure can agree in full.** It sent load, T1, log and END,
   and the rerun sent load, T1, fit, log and END.
4. **Unlabeled turns can be misreported.** Cells that print `1 2 3` and then `2 3 4` give "0 printed
   differently". Five drops to 99…95 rows against five to 98…94 give skipped work with *added* rows,
   and extra work at the last drop. Files read in reverse, or numbered names that shift, make a good
   rerun differ.
5. **A copy lets a step be an origin though its data already differed,** which SPEC.md forbids on a
   plain reading. It's the example in NOTES.md of loading 90 rows, copying them and dropping 5.
6. **A renamed step can be blamed though its result matches.** If read_dta becomes read_csv with the
   same 100 rows, and clean becomes tidy and loses two, the two reads are named and tidy isn't.
7. **A comparison can take minutes.** README.md's case of 600 wide results took 116 seconds. RUNS on 60
   of the largest reruns took 79.

## 2027-01-09, second review, at b78f248
The code is as it was for the review above, so its bugs stand, and the numbers go on from them. All on
the built server. I tried scripts that overwrite one result name, steps that run in another order,
RUNS that outlast the store's upkeep, and about 40,000 generated pairs of runs with planted faults or
none, among copies, renamings, noise and reorderings. In those, only renamed steps, and inputs that
were listed in another order or under shifted names, led to a wrong origin (9 and 11 below).

These held: data saved at 4426b54, opened, closed and accepted by today's server; writes that fail at
a limit on file size; a second server on the same data; a command cut off before its line's end; 15
pairs of spellings of a decimal, such as `.5` and `1e-400`, where an input is followed back; and a
bootstrap of 19,000 draws and an expanding window of 1,900 years, each reported in 2 seconds or less.

Each case has a tolerance of absolute 0.01, relative 0, and both runs send END.

### Bug 4. Fitting on the wrong data goes unreported if the script reuses a name, and gets accepted
The author's run:

    {"name":"load","output":"d","rows":1000}
    {"name":"clean","inputs":["d"],"output":"d","rows":500}
    {"name":"fit","inputs":["d"],"decimals":{"b":1.5}}
    {"name":"T","inputs":["fit"],"printed":"1.5"}

The rerun loses one row, and also fits before it cleans, as when a notebook's cells run out of order:

    {"name":"load","output":"d","rows":999}
    {"name":"fit","inputs":["d"],"decimals":{"b":1.52}}
    {"name":"clean","inputs":["d"],"output":"d","rows":499}
    {"name":"T","inputs":["fit"],"printed":"1.5"}

**Right:** two differences, the lost row and `other inputs at step 3 "fit"`, which read 999 raw rows in
place of 500 clean ones. NOTES.md: "Nothing explains a script's choosing another of the results that
both runs have." The switch is reported if no row is lost, or if "load" and "clean" don't share an
output's name.

**Seen:** `4 paired`, and only `Difference 1 of 1: lost rows at step 1 "load"`, with `Later: beyond
tolerance at step 3 "fit"`. `ACCEPT s r DIFFERENCE 1 ok` makes the rerun **accepted with differences**.
Unlike bug 1, this needs no extra step. It's the same with labeled turns: "load" writes "d" for "men"
(100 rows) and then "women" (200), the rerun takes them in reverse with 99 men, and "fit" reads "d".

**Bug 1 also needs less than it says.** Leave its rerun's "men" at 100 rows, and give "copy" 199. The
only difference is then that step's one lost row, nothing says that the author fitted on "men", and
one ACCEPT makes the rerun accepted with differences.

### Bug 5. A report blames rounding noise where there is none
The author's run:

    {"name":"load","rows":100,"decimals":{"m":1.5}}
    {"name":"clean","inputs":["load"],"output":"d","rows":100,"decimals":{"m":1.505}}
    {"name":"fit","inputs":["d"],"decimals":{"b":1}}
    {"name":"T","inputs":["fit"],"printed":"1"}

The rerun is the same, but has "tidy" for "clean", 2 for "b" and "2" printed.

**Right:** "fit" is the origin, with no word of noise, as without the renaming. Every number before it
is the same in both runs, digit for digit.

**Seen:** `Earlier: rounding noise on the way to it began at the rerun's step 2 "tidy"`. So a real fault
in "fit" reads as magnified noise. If noise does begin at a later step, that line still names "tidy",
against the report's own `Rounding noise` line. Bug 3 is the reverse, with real noise left out.

### Bug 6. A long RUNS says that the store failed, when nothing is wrong with it
This is what the review above saw once. On an empty data folder, send an author's run and 20 reruns,
one after another, and then `AUTHOR` and `RUNS` at once. Each run has a "load" and 19,999 turns that
read and write "x", with 20 decimals and a figure each, about 11 MB. The reruns' decimals are 0.1 more.

**Right:** the 21 lines. The runs are well within the limits, and the disk is sound.

**Seen:** `ERR down the store failed, so connect again and retry`, after 6 to 26 seconds, and the
connection is closed. That was 7 times in 7, and in five of them nobody else was sending. The log has
"a read failed with a 503, because its state was replaced and then went unread for too long, or
because a compaction ended it". Each retry worked, in 36 to 53 seconds, and nothing was lost.

It also failed, after 134 seconds, on a study with one slow rerun (README.md's wide case, at 900) and
two tiny ones, one of which was being sent a step each second. I ran that once.

### For the owner to decide
README.md or NOTES.md allows each of these. I saw each, and it could hurt an editor.

8. **Skipping a step goes unnamed after any earlier difference.** In bug 4's rerun, leave "clean" out.
   The only sign is `1 only the author's`, and accepting the one lost row accepts the rerun. It's the
   same if "fit" loses a whole input that the author computed from the step that differs.
9. **A good rerun differs if its temporary names shift and it lists inputs in another order.** The
   author joins t1 and t2. After an extra step, the rerun joins the same two results as t3 and t2. The
   report says "These inputs differ", and lists the same two steps for each run.
10. **A solver that converges one turn sooner is incomplete for good,** if each turn also reports a step
    that nothing reads, such as its log-likelihood. There's nothing to ACCEPT. One turn later agrees
    in full.
11. **A renamed step is blamed for an earlier step's loss.** The rerun drops 5 rows, and then runs
    "clean" as "tidy". Besides the drop, the report has `skipped work` at "clean", with *added* rows.
12. **A switch between datasets with the same summary isn't mentioned.** If "men" and "women" each send
    just `"rows":100`, and the rerun fits on the other, "fit" is the origin as if it read the same data.
