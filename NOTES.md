# Notes

## Rules that must always hold
1. A defect is fixed only when it has passed a retest in every setup, and on every page, where it
   failed. A claimed fix or a waiver never closes it.
2. Leaving a page out of an audit closes nothing. An entry changes only the defect that it names.
3. A defect that comes back is the same defect, with the date it was first found, and is reported as
   back again. So is one that has come back in any setup, and still fails there.
4. A shared component's defect counts once, and is traced to every page that uses the component.
5. An unfixed defect that's past its deadline is overdue, unless a waiver is in force for every setup
   where it fails. Finding it again never buys more time.
6. A mistake in the log is refused, and never skipped. README.md has the stray quotes that can't be told
   from a cell of several lines.
7. A waiver never hides a later failure that's logged as more urgent than its setup was when waived.
8. A claim or a waiver for a setup where the defect has never failed is refused, and never lost.
9. A sheet has each wanted retest of its pages exactly once, and nothing else. No page is taken ahead
   of one that ranks before it.
10. A sheet always reads back after the logs that it came from. Untouched, it changes no defect. A row
    that's changed to `passed` or `failed` is a result for just the defect, page and setup that it was
    printed for.
11. No cell of an `--excel` sheet starts with `=`, `+`, `-` or `@`.
12. Nothing is marked in a sheet without `--excel`, or in the report.
13. Which of one day's failures is written first never changes the deadline that they give.

## Other rules
**Names**
- Two findings are the same defect if they have the same component (or the same page, if no component
  is named), the same criterion and the same element. Nothing is guessed from similar wording, so
  `1.4.3` and `WCAG 1.4.3` are different criteria, and a straight and a curly apostrophe make two
  elements.
- Names match whatever their case and spacing, however an accent was typed, and with ş and ţ for ș and
  ț. So a site can't have two pages whose names differ only in case, and `#Menu` and `#menu` are one
  element. The exception is Turkish `ı` and `İ`, which don't match `I` and `i`.
- Invisible characters, such as a soft hyphen or a zero-width space, don't count in a name. A cell
  that has nothing else is blank.
- An apostrophe that starts a name doesn't count if `=`, `+`, `-` or `@` comes next. That holds in every
  log, the site and the options, so a site can't list both `=a` and `'=a`. Other apostrophes count, as in
  `'Go`, `' +` and `''+`.
- A page, component, setup or severity that the site doesn't list is refused.
- A defect is shown with the spelling of its first finding.
- A component's defect may be logged on a page that the site doesn't list for it, since sites change.
  That page counts as affected until it passes there.

**The log's file**
- The header is the first row that isn't blank, and blank rows are passed over. One of the ten columns
  can't be there twice, but any other can. Tabs or bars may separate the cells too.
- A cell may have several lines, unless it reads like a row: ten or more separated values, with a date
  and an event among them. That's refused, since it's how two stray quotes hide the rows between them.
  Notes could say "planned" before that was an event. So below the header, it only counts if it
  falls in the event column, and the cell's lines make up rows of just the header's width.
- A cell is also refused if, without its two quotes, two or more of its lines would be rows of just the
  header's width, whatever they say and whatever its other lines are. A heading is refused if it has
  both a line break and the separator.

**The order of entries**
- Entries are taken by date. Those of one day are taken as written, log by log, so the last result
  for a page and setup stands.
- Only `found` can introduce a defect. Any other entry about an unknown one is refused.
- A pass where the defect isn't failing is accepted, since auditors log every retest.
- A `planned` row is checked as a `passed` one is. It changes no defect and no plan, though it counts
  among the entries that are left out.
- In a log with both `status` and `last_failed` columns, a `planned` row is refused unless its status is
  blank, `open`, `unverified` or `waived`, in any case. With several `status` columns, that goes for
  each. Other rows' statuses are ignored.
- Entries after the report's day are left out, and the report says how many. They're still checked.

**Statuses**
- A component's defect has to pass on each page where it was seen to fail, in each setup where it
  failed there. A pass on one page doesn't close it on the others, and pages where nobody saw it fail
  need no retest.
- A defect has the status of the setup that's furthest from fixed: open, unverified, waived, fixed.
  Being overdue or back again comes on top of that.
- `--only unverified` also shows an open defect that has a claimed fix in some setup.
- A defect is back again from when it fails after having been fixed, until it's fixed once more. It's
  also back again while any setup that came back is still failing, even if that setup is waived or has
  a claimed fix, and whatever the state of the others. Either way it counts once.
- A setup that's back again shows the day on which it last came back. One that fails for the first
  time isn't back, even if the defect is.
- A failure on the very day of the fix isn't a return. The defect, or the setup, just never closed.
- The report lists overdue defects first. Then it goes by status in the order above, by deadline, and
  by which was found first. Pages are sorted by name, with capitals first and accented letters last.

**Deadlines**
- A finding is due its severity's number of days after its date, and is overdue from the next day.
- Until a defect is fixed, it keeps the earliest deadline and the most urgent severity that it's been
  given. Of two severities that allow the same number of days, the one given first stays.
- A defect that returns after it was wholly fixed starts both afresh, counting from the day it came
  back.
- For both, a `failed` row with no severity counts as the more urgent of those that the defect and the
  row's setup had the day before, if any. The defect's wins a tie.
- A claimed fix doesn't stop the clock, so an unverified defect can be overdue.
- A deadline after the year 9999 is refused.

**Claims and waivers**
- One that names a setup is refused unless the defect has failed there in an earlier entry, in the
  order above. The message gives the log, the line and the setup. It's accepted if that setup has
  since passed.
- One that names no setup covers those where the defect has failed so far, and none that fails later.
  Neither covers a return.
- A failure in a setup cancels the claimed fix there.
- Each setup has its own severity: the most urgent that its `found` and `failed` rows have given since
  it last came back, or ever if it hasn't. A row with none repeats the setup's from the day before.
- A setup that has never been given a severity uses the defect's, but doesn't keep it. The first that
  it's given stands, even if that's milder.
- In each setup, a waiver covers the severity that the setup had when it was logged, and those that
  allow as many days or more.
- A waiver is refused if its own row gives a severity that allows more days than that of a failing
  setup that it covers. Only the setups that are failing when it's logged count. The message gives the
  log, the line and the setup. Otherwise that cell changes nothing.
- A later `found` or `failed` row that gives a severity with fewer days drops the waiver of that row's
  setup, on all pages. Other setups keep theirs, and a `failed` row with no severity drops nothing in
  this way. A new waiver may be logged afterwards, even on the same day.
- A waiver that has run out is still shown. One that's dropped, by a return or by a more urgent row,
  isn't, even if it had already run out.
- Unless it's dropped, a waiver holds through its `until` date, or with none, until the defect is
  fixed in that setup. A later waiver replaces it, so to end one, log another with that day as its
  `until`.
- A waiver doesn't move the deadline, so a late defect is overdue as soon as its waiver ends or is
  dropped.
- A waived defect with a claimed fix shows as unverified, and isn't overdue while the waiver holds.
- A component's waiver covers all its pages, and is refused if it names one. Its claimed fix covers
  them all too, even if it names one.
- `until` is refused on anything but a waiver, and if it's before the waiver's date.

**Plans**
- A retest is one defect, page and setup where a failure stands. It's wanted if `--only` picks its
  defect and `--page` and `--setup` keep it. One whose setup's status is waived also needs `waived`
  among the `--only`s. Only wanted retests count when pages are ranked, or in the totals.
- `--only` picks defects first. So `--only waived` alone doesn't plan the waived setup of a defect
  that's open in another. With `--only open` as well, it does.
- Pages with an unverified retest come first, by the earliest deadline among those. The other pages,
  and ties, go by the oldest `last_failed` among all their retests, and then by name.
- Within a page, rows go by the site's order of setups, and then in the report's order.
- `last_failed` is the date of the retest's last `found` or `failed` row. `last_note` is the last note
  among those rows, even from before a pass. If none has one, it's the last among all the defect's
  `found` and `failed` rows, wanted or not. Entries after the plan's day count for neither.

**The sheet's file**
- Lines end with a line feed. A cell is quoted only if it has the separator, a quote or a line break.
- A note is put on one line, with single spaces, and its control characters are replaced as in the
  report. A name keeps its own, since it has to read back as the same name.
- A name that the site spells on several lines keeps them, unless it would then read like a row.

**Marks**
- With `--excel`, a cell whose first character is `=`, `+`, `-` or `@` is marked with an apostrophe,
  whether it's a note or a name. That goes by the cell once it's been put on one line, and the mark
  goes inside any quotes. Other dashes don't count, and nor does a later character.
- A name that was first spelled with an apostrophe keeps it, in the report and in every sheet. That's
  its spelling, and it gets no second one.
