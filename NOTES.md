# Notes

## Rules that must always hold
1. A defect is fixed only when it has passed a retest in every setup, and on every page, where it
   failed. A claimed fix or a waiver never closes it.
2. Leaving a page out of an audit closes nothing. An entry changes only the defect that it names.
3. A defect that comes back is the same defect, with the date it was first found, and is reported as
   back again. So is one that has come back in any setup, and still fails there.
4. A shared component's defect counts once, and is traced to every page that uses the component.
5. An unfixed defect that's past its deadline is overdue, unless a waiver is in force for every setup
   where it fails. Finding it again never buys more time.
6. A mistake in the log is refused, and never skipped. README.md has the stray quotes that can't be told
   from a cell of several lines.
7. A waiver never hides a later failure that's logged as more urgent than its setup was when waived.
8. A claim or a waiver for a setup where the defect has never failed is refused, and never lost.
9. A sheet has each wanted retest of its pages exactly once, and nothing else. No page is taken ahead
   of one that ranks before it.
10. A sheet always reads back after the logs that it came from. Untouched, it changes no defect. A row
    that's changed to `passed` or `failed` is a result for just the defect, page and setup that it was
    printed for.
11. No cell of an `--excel` sheet starts with `=`, `+`, `-` or `@`, and no other output has a mark added.
12. Which of one day's failures is written first never changes the deadline that they give.

## Other rules
**Names**
- Names match whatever their case and spacing, however an accent was typed, and with ş and ţ for ș and
  ț. The exception is Turkish `ı` and `İ`, which don't match `I` and `i`. Nothing is guessed from similar
  wording, so `1.4.3` isn't `WCAG 1.4.3`, and a straight apostrophe isn't a curly one.
- Invisible characters, such as a soft hyphen or a zero-width space, don't count in a name. A cell
  that has nothing else is blank.
- A mark doesn't count in a name, whether in a log, the site or an option. It's an apostrophe at the
  start, with `=`, `+`, `-` or `@` next. Other apostrophes count, as in `'Go`, `' +` and `''+`.
- A site can't list two names of one kind that match. A page, component, setup or severity that it
  doesn't list is refused.
- A defect is shown with the spelling of its first finding, including any mark.

**The log's file**
- The header is the first row that isn't blank, and blank rows are passed over. One of the ten columns
  can't be there twice, but any other can. Tabs or bars may separate the cells too.
- Other columns are ignored, except in a log that has `last_failed`, as a sheet does. There, each
  `status` of a `planned` row has to be blank, `open`, `unverified` or `waived`, in any case.
- Stray quotes can make several rows into one cell. A cell of several lines "has a row's values" if it
  has ten or more, split at separators and line ends, with a date and an event among them. These are
  refused:
  - A heading that has a row's values, or has both a line break and the separator.
  - Any other cell that has a row's values. If its only event is `planned`, that has to fall in the
    event column, and each line that isn't blank has to make a row of the header's width.
  - A cell in which two lines would be rows of the header's width without its quotes, whatever they say
    and whatever its other lines are.

**The order of entries**
- Entries are taken by date. Those of one day are taken as written, log by log, so the last result
  for a page and setup stands.
- Only `found` can introduce a defect. Any other entry about an unknown one is refused.
- A pass where the defect isn't failing is accepted, since auditors log every retest. A `planned` row
  is checked as a `passed` one is.
- Entries after the report's day are left out, and the report says how many, counting `planned` ones.
  They're still checked.

**Statuses**
- A component's defect needs no retest on pages where nobody saw it fail. It may be logged on a page
  that the site doesn't list for it, which then counts as affected until it passes there.
- `--only unverified` also shows an open defect that has a claimed fix in some setup.
- A setup that's back again shows the day on which it last came back. One that fails for the first
  time isn't back, even if the defect is. The defect only gets a "came back" date if it was wholly fixed.
- A failure on the very day of the fix isn't a return. The defect, or the setup, just never closed.
- The report lists overdue defects first. Then it goes by status from open to fixed, by deadline, and
  by which was found first. Pages are sorted by name, with capitals first and accented letters last.

**Severities and deadlines**
- A failure is due its severity's number of days after its date. A deadline after the year 9999 is
  refused.
- A severity is more urgent if it allows fewer days. Of two that allow the same, the one given first
  stays.
- A defect keeps the earliest deadline and the most urgent severity that it's been given, and starts
  both afresh only if it returns after it was wholly fixed. So it can be overdue on the very day that
  one setup returns.
- Each setup has its own severity too: the most urgent that its rows have given since it last came
  back, or ever if it hasn't. Until it's given one, even a milder one, it uses the defect's.
- A `failed` row with no severity goes by the day before. For its setup, it repeats the setup's own, if
  any. For the defect, it counts as the more urgent of that and the defect's, which wins a tie.

**Claimed fixes and waivers**
- One that names a setup needs an earlier entry in which the defect failed there, though it may have
  passed since. One that names none covers the setups where the defect has failed so far. Neither
  covers a return.
- For a component, both cover all its pages. A claimed fix may still name a page, but a waiver that
  does is refused.
- A failure in a setup cancels the claimed fix there.
- In each setup, a waiver covers the severity that the setup had when it was logged. A later row that
  gives a more urgent one drops the waiver in that setup, on all pages. The waiver's own `severity` is
  just a check: it's refused if a setup that it covers is more urgent, and is failing when it's logged.
- Unless it's dropped, a waiver holds through its `until` date, or with none, until the defect is
  fixed in that setup. A later waiver replaces it, so to end one, log another with that day as its
  `until`.
- A waiver that has run out is still shown, unless a return or a more urgent row drops it.
- A waiver doesn't move the deadline, so a late defect is overdue as soon as its waiver ends or is
  dropped.
- A waived defect with a claimed fix shows as unverified, and isn't overdue while the waiver holds.
- `until` is refused on anything but a waiver, and if it's before the waiver's date.
- A refusal for a wrong setup, or for a severity that's too mild, names the setup.

**Plans**
- A retest is wanted if `--only` picks its defect and `--page` and `--setup` keep it. So
  `--only waived` alone doesn't plan the waived setup of a defect that's open in another, but with
  `--only open` as well, it does. Only wanted retests count when pages are ranked, or in the totals.
- Pages whose earliest unverified deadlines tie go by the oldest `last_failed` among all their retests,
  as pages with none do, and then by name.
- Within a page, rows go by the site's order of setups, and then in the report's order.
- `last_failed` is the date of the retest's last `found` or `failed` row. `last_note` is the last note
  among those rows, even from before a pass. If none has one, it's the last among all the defect's
  `found` and `failed` rows, wanted or not. Entries after the plan's day count for neither.

**The sheet's file**
- Lines end with a line feed. A cell is quoted only if it has the separator, a quote or a line break.
- A note is put on one line, with single spaces, and its control characters are replaced as in the
  report. A name keeps its own, since it has to read back as the same name.
- A name that the site spells on several lines keeps them, unless it has a row's values, with any
  event, or two lines that would be rows of the sheet's width.
- `--excel` marks a cell by its first character once it's been put on one line, and the mark goes
  inside any quotes. A name that already has a mark gets no second one.
