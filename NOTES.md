# Notes

## Open questions
SPEC.md leaves these open. Each says what the program does until the owner decides.

1. **Does a pass on one page close a shared component's defect on the others?** No. It has to pass on
   each page where it was seen to fail, in each setup where it failed there, since otherwise leaving
   a page out of an audit would close it. Pages where nobody saw it fail need no retest.
2. **What makes two findings the same defect?** The same component (or the same page, if no component
   is named), the same criterion and the same element. Nothing is guessed from similar wording, so
   `1.4.3` and `WCAG 1.4.3` are different criteria.
3. **Does a claimed fix stop the clock?** No. An unverified defect can be overdue.
4. **Does a returning defect get a new deadline?** Yes, counted from the day it came back.

## Rules that must always hold
1. A defect is fixed only when it has passed a retest in every setup, and on every page, where it
   failed. A claimed fix or a waiver never closes it.
2. Leaving a page out of an audit closes nothing. An entry changes only the defect that it names.
3. A defect that comes back is the same defect, with the date it was first found, and is reported as
   back again.
4. A shared component's defect counts once, and is traced to every page that uses the component.
5. An unfixed defect that's past its deadline is overdue, unless a waiver is in force for every setup
   where it fails. Finding it again never buys more time.
6. A mistake in the log is refused, and never skipped.
