# Accessibility Finding Lifecycle

This program is for accessibility auditors who retest a client's site a few pages at a time. You give
it a description of the site and your logs of findings, claimed fixes, retests and waivers. It tells
you which defects are still there, which are late and which have come back, and it can plan your next
retest. It's a library written in Stet, with a small command that drives it.

## Defects, setups and statuses

A **defect** is one element that fails one criterion, either on a page or in a shared component such as
the header. A component's defect counts once, and is traced to every page that uses the component.

A **setup** is a way of testing, such as with a keyboard or with a screen reader. A defect has one of
four **statuses** in each setup where it has failed:

- It's **open** if it still fails, and neither of the next two applies.
- It's **unverified** if the client has claimed a fix that still needs a retest.
- It's **waived** if it still fails, but a waiver says that it needn't be repaired for now.
- It's **fixed** once it has passed a retest on every page where it failed.

The defect as a whole has the first status in that list that any of its setups has. Whatever its
status, an unfixed defect can also be overdue or back again:

- Its **severity**, such as critical or minor, sets its deadline. It's **overdue** after that day,
  unless a waiver is in force in every setup where it fails.
- It's **back again** if it failed after being fixed, either wholly or in one setup that's still
  failing.

## Printing a report

Build the command, and ask it which of the example's defects are overdue or back again:

    stet build
    tmp/main example/site.json example/log.csv --on 2027-01-07 --only overdue --only back

```text
2 defects on 2027-01-07: 1 open, 1 unverified, 0 waived, 0 fixed
Of those, 1 overdue and 1 back again

Page /cart: 3.3.2, Coupon field
  unverified, 64 days overdue
  serious, first found 2026-10-05, due 2026-11-04
  keyboard: fixed 2026-11-16
  screen reader: unverified; retest /cart

Component header: 2.1.1, Menu button
  open, back again
  critical, first found 2026-10-05, came back 2027-01-04, due 2027-01-11
  pages: /, /cart, /contact
  keyboard: open, back again since 2027-01-04; retest /contact
```

The first file is the site. After it, give one log or several, such as one for each audit.

- `--on DATE` reports as of the end of that day. The default is today, in local time.
- `--only` takes `open`, `overdue`, `unverified`, `back`, `waived` or `fixed`, and can be repeated.
- `--page PAGE` shows that page's own defects and those of its components.

The command exits with 1 for a mistake in a file, with 2 for a wrong option or a file that can't be
read, and with 3 if its output couldn't be written.

## Writing the site and the logs

**The site** is JSON, like [example/site.json](example/site.json). It lists the `setups`, the
`days_to_repair` for each severity, the `pages`, and for each of the `components` the pages that use
it. Keep a retired page or component listed for as long as a log mentions it.

**A log** is UTF-8 CSV, with commas or semicolons, like [example/log.csv](example/log.csv). It needs
all ten of the example's columns, in any order, and you can add your own. Every row has a `date`, such
as 2027-01-31, and an `event`. It names its defect by the `component` (or with none, the `page`), the
`criterion` and the `element`, which may be blank.

| Event | Means | Needs | May have |
|-|-|-|-|
| `found` | A finding, whether new or seen before | `page`, `setup`, `severity` | |
| `failed` | A retest that failed | `page`, `setup` | `severity` |
| `passed` | A retest that passed | `page`, `setup` | |
| `claimed` | The client says it's fixed | | `setup` |
| `waived` | It needn't be repaired for now | `note`, with the reason | `setup`, `until`, `severity` |
| `planned` | A retest that's still to do, which changes nothing | `page`, `setup` | |

A row with a mistake is refused, with its file and its line. [NOTES.md](NOTES.md) has the finer rules,
such as which spellings match, how deadlines move and what a waiver covers.

## Planning a retest

**1. Print a sheet** for at most N pages with `--plan N`.

    tmp/main example/site.json example/log.csv --on 2027-01-07 --plan 2 > sheet.csv

```csv
date,event,page,component,criterion,element,setup,severity,until,note,status,due,last_failed,last_note
2027-01-07,planned,/cart,,3.3.2,Coupon field,screen reader,,,,unverified,2026-11-04,2026-10-05,No label
2027-01-07,planned,/contact,header,2.1.1,Menu button,keyboard,,,,open,2027-01-11,2027-01-04,After the redesign
```

Each row is a retest: one defect, page and setup where a failure stands. Pages with an unverified
retest come first, by its deadline, and then those whose last failure is oldest. A page is taken with
all its retests. Standard error compares the sheet with all that's wanted, here as
`Retests: 2 of 2. Pages: 2 of 2.`

- `--only` picks defects as it does for the report. A waived setup is only planned with
  `--only waived`.
- `--page PAGE` keeps just that page's retests, and `--setup NAME`, which can be repeated, just those
  setups. Pages are chosen from what's left.
- `--excel` separates cells with semicolons, and starts with a byte-order mark. So that a spreadsheet
  won't run a cell that starts with `=`, `+`, `-` or `@`, it puts an apostrophe in front, as in
  `'- no label`. That apostrophe is called a **mark**, and you can leave it on a name wherever you copy
  it. Still import the columns as text, or the spreadsheet may turn `1.4.3` into a date.

**2. Fill it in.** Change `planned` to `passed` or `failed`, correct the date if needed, and write any
remark under `note`. Rows that you didn't reach stay `planned`, and change nothing. A result goes under
`event`, and a row that has it under `status` instead is refused.

```csv
date,event,page,component,criterion,element,setup,severity,until,note,status,due,last_failed,last_note
2027-01-08,passed,/cart,,3.3.2,Coupon field,screen reader,,,Has a label now,unverified,2026-11-04,2026-10-05,No label
2027-01-07,planned,/contact,header,2.1.1,Menu button,keyboard,,,,open,2027-01-11,2027-01-04,After the redesign
```

**3. Hand it back** as one more log, after those that it came from. The report now has the coupon field
as fixed, and the next sheet, which needs a file of its own, has just the menu button.

    tmp/main example/site.json example/log.csv sheet.csv --on 2027-01-14
    tmp/main example/site.json example/log.csv sheet.csv --on 2027-01-14 --plan 2 > next.csv

## Limits, and what to do about them

- **Turkish `ı` and `İ` don't match across case,** so `Çıkış` and `ÇIKIŞ` are two defects. Write such a
  name in the same case every time.
- **A name that's copied from the report can make a second defect** if it shows `�`, which stands for a
  character that isn't safe to print. Copy that name from the log or a sheet.
- **A log that's given twice counts twice,** which can bring back a dropped waiver and hide an overdue
  defect. Name each log once, and take care with patterns such as `*.csv`.
- **A second `--page`, `--on` or `--plan` replaces the first** with no warning. Run the command once
  for each.
- **New repair times change old deadlines.** Keep the old site file to report by the old times.
- **A component's defect that returns on one page isn't back again** if another page has been failing
  all along in that setup. It's still open, so look at `--only open` as well as `--only back`.
- **A retired page can head every plan,** since a component's failure there stands, and can't be waived
  for that page alone. Plan one more page, or log a pass with a note that the page is gone.
- **A waiver's own severity is only checked against setups that are failing when it's logged.** If a
  critical setup passes, is waived as `minor` and fails again, all on one day, the waiver covers
  critical. Write a day's waivers after its results.
- **Two stray quotes, such as dittos, can still hide a row** in two ways. Save logs from a spreadsheet,
  which quotes cells properly, or check that each quote that you type is closed in its own cell.
  - Fewer than two of the lines from one quote to the other have the right number of cells, and what's
    between the quotes has under ten values, no well-formed date, or no event other than `planned`.
  - A quote opens the last heading, and another ends the first cell of the log's only row.
- **An ordinary note of several lines can be refused** as "a quote is left open", if it looks like rows
  of the log. Put it on one line.
- **`--excel` doesn't mark a formula after a comma,** as in `label,=1+1`. Have the spreadsheet split
  the sheet at semicolons only.
- **A sheet keeps any escape sequence in a name,** which can drive a terminal. Send it to a file.

## The library

Everything in src/ but main.stet is the library, which reads no files and no clock. It's used from
modules beside its own, and isn't a package for `stet add`:

```stet
import time { Date }
import ./audit_log
import ./register { Register }
import ./report { DefectReport, Report }
import ./site { Site }

pub fn overdue(site_json: Str, log_csv: Str, day: Date) -> List<DefectReport> {
  site = Site.from_json(site_json)
  entries = audit_log.parse(site, "log.csv", log_csv)
  register = Register.of(site, entries, day)
  Report.new(site, register).defects.filter(defect => defect.is_overdue)
}
```

If your entries don't come from CSV, build them as src/entry.stet describes. `Register.of` refuses one
whose names didn't come from the site. Give `Report.new` that same site.

A plan is made from a report, with the site and the entries that the report came from:

```stet
import ./entry { Entry }
import ./plan { Plan }
import ./report { Report }
import ./retest { Filter }
import ./sheet
import ./site { Site }

pub fn keyboard_sheet(site: Site, report: Report, entries: [Entry]) -> Text {
  sheet.text(Plan.new(site, report, entries, 3, Filter { setups: [site.setup("keyboard")] }))
}
```

## What's proved, and what's only tested

[SPEC.md](SPEC.md)'s promises are proved for every list of entries that the library accepts:

- A defect is fixed exactly when it has passed a retest in every setup, and on every page, where it
  failed. Leaving a page out of an audit closes nothing, and nor does a claimed fix or a waiver.
- A defect that returns keeps its name and the date it was first found, and is reported as back again.
- Each defect is in the report once, and a component's lists every page that uses the component.

These are proved too:

- Deadlines, severities and waivers follow NOTES.md's rules. A finding that nobody has passed or waived
  is overdue once its days are up, and finding an unfixed defect again buys no time.
- A waiver never hides a later failure that's logged as more urgent than its setup was when waived.
- A plan takes its pages in the right order, and has each wanted retest on them once. Filling in the
  status and the dates that the order goes by is only tested.
- The step that marks a cell for `--excel` never leaves it starting like a formula.

The proofs begin with a site's description and a list of entries, and end with a `Report` or a `Plan`.
They don't say that a correct log is accepted, or that the program never panics. Where they compare two
days, both reports come from the same entries, so a log that's handed in late can change the past.

Reading the files, matching spellings, refusing most mistakes, choosing among open, unverified and
waived, printing the report, and writing a sheet and reading it back are only tested. The tests use
examples, and compare the library with a slow model on generated logs. test/large.sh runs half a
million entries, which take a second or two and under 600 MB for a report.

To check it all, run `stet prove --thorough` and then `stet test --thorough --scripts`. The proofs
compare the code with the rules in src/defect_rules.stet and src/history.stet, and rule out the harms
in src/promises.stet. Their steps are in src/proofs/. Each module's tests are beside it, and the
command's are in src/command/, by subject.
