# Accessibility Finding Lifecycle

A library that folds successive partial audits of a site into one list of defects, and a command that
prints which are open, overdue, unverified or back again. Each defect is tracked separately for each
testing setup. One in a shared component counts once, and is traced to every page that uses it.
It also plans the next retest, as a sheet to fill in.

## Running it

    stet build
    tmp/main example/site.json example/log.csv --on 2027-01-07 --only overdue --only back

```text
2 defects on 2027-01-07: 1 open, 1 unverified, 0 waived, 0 fixed
Of those, 1 overdue and 1 back again

Page /cart: 3.3.2, Coupon field
  unverified, 64 days overdue
  serious, first found 2026-10-05, due 2026-11-04
  keyboard: fixed 2026-11-16
  screen reader: unverified; retest /cart

Component header: 2.1.1, Menu button
  open, back again
  critical, first found 2026-10-05, came back 2027-01-04, due 2027-01-11
  pages: /, /cart, /contact
  keyboard: open, back again since 2027-01-04; retest /contact
```

- Give one log or several, such as one for each audit.
- `--on DATE` reports as of the end of that day. The default is today, in local time.
- `--only` takes `open`, `overdue`, `unverified`, `back`, `waived` or `fixed`, and can be repeated.
- `--page PAGE` shows that page's own defects and those of its components.

A defect is back again if it failed after being fixed, either wholly or in one setup that's still
failing. One that was never wholly fixed keeps its deadline and its most urgent severity, and gets no
"came back" date. So it can be overdue on the very day that a setup returns.

It exits with 1 for a mistake in a file, with 2 for a wrong option or a file that can't be read, and
with 3 if the report or the sheet couldn't be written.

## Planning a retest

**1. Print a sheet** for at most N pages with `--plan N`.

    tmp/main example/site.json example/log.csv --on 2027-01-07 --plan 2 > sheet.csv

```csv
date,event,page,component,criterion,element,setup,severity,until,note,status,due,last_failed,last_note
2027-01-07,planned,/cart,,3.3.2,Coupon field,screen reader,,,,unverified,2026-11-04,2026-10-05,No label
2027-01-07,planned,/contact,header,2.1.1,Menu button,keyboard,,,,open,2027-01-11,2027-01-04,After the redesign
```

Each row is a retest: one defect, page and setup where a failure stands. Pages with an unverified
retest come first, by its deadline, and then those whose last failure is oldest. A page is taken with
all its retests. Standard error compares the sheet with all that's wanted, here as
`Retests: 2 of 2. Pages: 2 of 2.`

- `--only` picks defects as it does for the report. A waived setup is only planned with
  `--only waived`.
- `--page PAGE` keeps just that page's retests, and `--setup NAME`, which can be repeated, just those
  setups. Pages are chosen from what's left.
- `--excel` separates cells with semicolons, and starts with a byte-order mark. It puts an apostrophe
  in front of any cell that starts with `=`, `+`, `-` or `@`, as in `'- no label`, so that a
  spreadsheet won't run it. Still import the columns as text, or it may turn `1.4.3` into a date.

**2. Fill it in.** Change `planned` to `passed` or `failed`, correct the date if needed, and write any
remark under `note`. Rows that you didn't reach stay `planned`, and change nothing. A result goes under
`event`, so a `planned` row is refused unless its `status` is blank, `open`, `unverified` or `waived`.

A name can get the apostrophe too. One that starts a name doesn't count if `=`, `+`, `-` or `@` comes
next, so `'+ button` and `+ button` are two spellings of one name, in every log, the site and the
options. Other apostrophes do count, so `'Go` isn't `Go`.

```csv
date,event,page,component,criterion,element,setup,severity,until,note,status,due,last_failed,last_note
2027-01-08,passed,/cart,,3.3.2,Coupon field,screen reader,,,Has a label now,unverified,2026-11-04,2026-10-05,No label
2027-01-07,planned,/contact,header,2.1.1,Menu button,keyboard,,,,open,2027-01-11,2027-01-04,After the redesign
```

**3. Hand it back** as one more log, after those that it came from. The report now has the coupon field
as fixed, and the next sheet, which needs a file of its own, has just the menu button.

    tmp/main example/site.json example/log.csv sheet.csv --on 2027-01-14
    tmp/main example/site.json example/log.csv sheet.csv --on 2027-01-14 --plan 2 > next.csv

## What you supply

**The site** is JSON, like [example/site.json](example/site.json). It lists the `setups`, the
`days_to_repair` for each severity, the `pages`, and for each of the `components` the pages that use
it. Keep a retired page or component listed for as long as the log mentions it.

**The log** is UTF-8 CSV, with commas or semicolons, like [example/log.csv](example/log.csv). It needs
all ten of the example's columns, in any order. Others are ignored, except that a `planned` row's
`status` is checked if there's also a `last_failed` column. Every row has a `date`, such as 2027-01-31,
and an `event`. It names its defect by the `component` (or with none, the `page`), the `criterion` and
the `element`, which may be blank.

| Event | Means | Needs | May have |
|-|-|-|-|
| `found` | A finding, whether new or seen before | `page`, `setup`, `severity` | |
| `failed` | A retest that failed | `page`, `setup` | `severity` |
| `passed` | A retest that passed | `page`, `setup` | |
| `claimed` | The client says it's fixed | | `setup` |
| `waived` | It needn't be repaired for now | `note`, with the reason | `setup`, `until`, `severity` |
| `planned` | A retest that's still to do, which changes nothing | `page`, `setup` | |

A `failed` row with no severity counts as the more urgent of those that the defect and the row's setup
had the day before.

A claim or a waiver can only name a setup in which the defect has already failed. Each setup has its
own severity, and a waiver covers the one that the setup had when it was logged. A later row that gives
a more urgent one drops the waiver in that row's setup. A waiver's own `severity` is just a check: it's
refused if that allows more days than the severity of a failing setup that it covers.

**Stray quotes,** such as two ditto marks, can make several rows into one cell. So a cell of several
lines is refused if it reads like a row, or if two of its lines would be rows of the header's width. So
is a heading that has both a line break and the separator. If a real note is refused, put it on one
line. A row can still get through unseen in two ways:
- Fewer than two of the lines from one quote to the other have the right number of cells, and what's
  between the quotes doesn't read like a row: it has under ten values, no well-formed date, or no event
  other than `planned`.
- A quote opens the last heading, and another ends the first cell of the log's only row. That looks
  like a heading on two lines.

[NOTES.md](NOTES.md) has the finer rules.

## The library

Everything in src/ but main.stet is the library, which reads no files and no clock. It's used from
modules beside its own, and isn't a package for `stet add`:

```stet
import time { Date }
import ./audit_log
import ./register { Register }
import ./report { DefectReport, Report }
import ./site { Site }

pub fn overdue(site_json: Str, log_csv: Str, day: Date) -> List<DefectReport> {
  site = Site.from_json(site_json)
  entries = audit_log.parse(site, "log.csv", log_csv)
  register = Register.of(site, entries, day)
  Report.new(site, register).defects.filter(defect => defect.is_overdue)
}
```

If your entries don't come from CSV, build them as src/entry.stet describes. `Register.of` refuses one
whose names didn't come from the site. Give `Report.new` that same site.

A plan is made from a report, with the site and the entries that the report came from:

```stet
import ./entry { Entry }
import ./plan { Plan }
import ./report { Report }
import ./retest { Filter }
import ./sheet
import ./site { Site }

pub fn keyboard_sheet(site: Site, report: Report, entries: [Entry]) -> Text {
  sheet.text(Plan.new(site, report, entries, 3, Filter { setups: [site.setup("keyboard")] }))
}
```

## What's proved, and what's tested

**Proved of the report, for every list of entries that's accepted:**
- A failure stands until that defect passes on the same page and in the same setup. The last result
  there counts, going by date and then by the list's order. A defect is reported as fixed exactly when
  none of its failures stands, so claims, waivers and audits of other pages close nothing. The pages to
  retest are exactly those where one stands.
- An entry changes no defect but the one that it names.
- The report has each defect in the log so far exactly once, with the name and the date of its first
  entry. Overdue defects come first.
- A defect's "came back" dates are exactly the days on which it failed after being fixed on an earlier
  day. The same goes for one setup, which shows the last such day for as long as it's failing.
- A defect is back again exactly when it has come back and isn't fixed, or when one of its setups has
  come back and is failing. So if a defect or a setup is fixed on one day and failing on a later one,
  the defect is back again.
- A defect's deadline and severity are those that NOTES.md's rules give. A deadline never moves later,
  unless the defect has been fixed at the end of some day since it was set.
- The order of one day's rows never changes the deadline that's reported on that day. It can still
  decide whether a pass or a failure stands, and so what happens later.
- A defect is overdue exactly when its deadline has passed and it still fails in a setup that has no
  waiver in force. So a finding that nobody has passed or waived is overdue once its own days are up,
  whatever else is in the log.
- A failing setup has exactly the waiver that NOTES.md's rules give, and never one that wasn't logged
  for it. If it fails with a more urgent severity than the setup had when it was waived, it has none
  until it's waived again.
- No waiver up to the report's day gives a severity that allows more days than that of a failing setup
  that it covers. That a later one is refused too is only tested.
- A claim or a waiver is never accepted for a setup in which the defect hasn't yet failed, even if
  it's dated after the report's day.
- A component's defect lists each page that the site has for that component, each page where it's still
  failing, and no others.

**Proved of a plan that's made from that report:**
- For the pages that it takes, it has each retest that the options ask for exactly once, and nothing
  else. Each is a failure that stands. With no filter, only waived ones are left off those pages.
- Its pages are the first N by NOTES.md's rule, in order, or all that have such a retest if there are
  fewer. That goes by each retest's `status`, `due` and `last_failed`. Filling those in is only tested.
- A single `planned` entry changes no defect. That a whole sheet of them changes nothing is only
  tested.

**Proved of the other calls:**
- A site that's accepted has exactly the pages that its description lists for each component, and the
  days that it gives each severity.
- `Subject.new` tells defects apart by just their page or component, their criterion and their element.
  Which spellings count as the same is only tested.
- `keep_only` and `keep_page` keep exactly the defects that were asked for, in order. The totals count
  those that are left.
- The step that marks a cell for `--excel` never leaves it starting with `=`, `+`, `-` or `@`, and adds
  no mark without `--excel`. That every cell of a sheet goes through that step, keeps its text and is
  quoted properly is only tested.
- The step that leaves a mark out of a name drops just a first apostrophe before one of those signs, and
  gives the same answer for a name whether it's been marked or not. That a sheet's row comes back as the
  defect, page and setup that it was printed for is only tested.

src/history.stet has the rules that the proofs compare the code with, and src/promises.stet has the
harms that they rule out.

**Where the proofs stop:**
- They begin with a site's description and a list of entries, and end with a `Report` or a `Plan`.
  Reading the files, printing the report and writing the sheet are only tested, but for the two steps
  on marks above.
- Whether an unfixed defect or setup is open, unverified or waived is only tested over a whole log.
  `--only`, the totals and plans go by those statuses, so what's proved of them takes the statuses as
  given.
- Where two days are compared, both reports come from the same entries. An entry that's handed in late
  can change the past. A defect that last week's report showed as fixed may then never have been, and
  be open without being back again.
- They don't say that a correct log or site is accepted, or that a call never panics.

**Only tested:**
- Against a slow model, on generated logs of several defects in several spellings: reading the CSV,
  recognizing a defect, refusing an entry about an unknown one, the line and the setup in the
  refusal of a wrong setup, the line in that of a waiver that's too mild, accepting the rest, which
  setups have a claimed fix, the day on which a single setup was fixed, and the choice among open,
  unverified and waived.
- Against that model too: every cell of a sheet, the order of its rows and the plan's totals. A sheet
  reads back after its log, changes no report or plan if it's untouched, and otherwise does just what
  its filled-in rows would do if they were typed into the log.
- On generated names, with quotes, line breaks, invisible characters and signs, or that differ only by
  an apostrophe: that a sheet's rows read back as the same defect, page and setup, even if they're
  copied into another log, and that no cell of an `--excel` sheet starts like a formula.
- On generated layouts: that the separator, blank rows before the header and other columns change
  nothing, and that a word that's typed over a planned row's status is refused.
- By examples: reading the site, the other refusals, that no row is skipped, even between two stray
  quotes (but for the two ways above), which spellings match, that the command takes its logs in the
  order given and applies its options, the count of later entries, the rest of the report's order, its
  wording, and how a sheet's cells are quoted.
- By scripts: test/large.sh runs half a million entries, which take about 2 seconds and about 500 MB.
  It also plans 240,000 retests, which takes about 3 seconds and 700 MB, and hands that sheet back,
  with marks and without. test/machine.sh checks the local date, and a report that can't be
  written.

**Checked at run time:** that a page's own defect is tested on that page, whenever an entry is built,
that the site given to `Report.new` has the register's components, and that the entries given to
`Plan.new` have a failure for each wanted retest.
