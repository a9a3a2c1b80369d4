# Notes

## Open questions
- **Do inputs "already differ" when they hold only rounding noise?** Taken as no, since decimals use
  the tolerance. A step that magnifies noise past the tolerance is the origin, and the report also
  says where the noise began.
- **Is changed ordering a meaningful difference?** Taken as yes, since it can change what a later
  step keeps. The report says whether it got as far as the printed digits.
- **Does a rerun agree if noise within the tolerance changes a printed digit?** Taken as no. What is
  printed is text, and text must match exactly.
- **Can a step be an origin if its inputs match, but came from a step that differed?** Taken as
  yes, as when a sort puts the order right and a later step loses rows. The server sees only
  summaries, and a thin one can hide a difference, so the report names the earlier step too.
- **Who states the tolerance, and which run is the author's?** Taken as an editor, for each study.

## What must always hold
1. Row counts and text match only if they are exactly the same. Decimals match only if they are
   within the stated tolerance.
2. A step whose inputs already differ is never named as the origin.
3. A run that ended early is never reported as agreeing in full.
4. A rerun that changes or leaves out a published figure is never reported as agreeing in full.
5. When a rerun differs, the report says where that began.
6. A step that the server has confirmed is never lost or changed.
7. Only editors read results, and nobody adds to a run that someone else began.

## Other rules
- Steps are partners only if they have the same name and iteration. Unlabeled turns of a loop are
  paired in order, preferring turns with the same output and like results, and then the earliest.
- Partners' inputs are matched by name, and any that are left by position.
- A step that only one run has is an origin only if it changes what a step of both runs reads. It's
  measured against the result that it replaces, or else against its first input.
- If partners read different inputs and no earlier difference explains it, the report shows those
  inputs and names no origin.
- An author's step that the rerun lacks is unchecked, unless the rerun has a later step that's
  computed from it. A figure that it lacks is always unchecked. Either holds even after `END`.
- A difference reaches every figure that's computed from it, even through steps that match.
- A summary that only one of two partners reports is a difference.
- If row counts differ, the digests aren't reported too. If `members` differs, `order` isn't.
- NaN, each infinity and a missing value match only themselves. A decimal may have 400 characters,
  and an exponent up to 999 either way.
- A study's or a run's name is 1 to 64 ASCII letters, digits, `-`, `_` or `.`. A name inside a step
  is 1 to 200 bytes. There may be 100,000 studies, and nothing is ever deleted.
- A step with an unknown field or an input that no step made is refused, as is `END 0`.
- A report page ends after 100 differences, or with the one that takes it to 5,000 lines.
- A client has 30 seconds to sign in, and may then be silent for 24 hours.
