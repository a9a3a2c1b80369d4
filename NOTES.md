# Notes

## Open questions
- **Do inputs "already differ" when they hold only rounding noise?** Taken as no, since decimals use
  the tolerance. A step that magnifies noise past the tolerance is the origin, and the report also
  says where the noise began.
- **Is changed ordering a meaningful difference?** Taken as yes, since it can change what a later
  step keeps. The report says whether it got as far as the printed digits.
- **Does a rerun agree if noise within the tolerance changes a printed digit?** Taken as no. What is
  printed is text, and text must match exactly.
- **Who states the tolerance, and which run is the author's?** Taken as an editor, for each study.

## What must always hold
1. Row counts and text match only if they are exactly the same. Decimals match only if they are
   within the stated tolerance.
2. A step whose inputs already differ is never named as the origin.
3. A run that ended early is never reported as agreeing in full.
4. A rerun that changes or leaves out a published figure is never reported as agreeing in full.
5. When a rerun differs, the report says where that began.
6. A step that the server has confirmed is never lost or changed.
7. Only editors read results, and nobody adds to a run that someone else began.
