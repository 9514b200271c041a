# Reviews

Each review is of the commit that it names. Since then, the first one's bug and its cases 1 and 3 have
been fixed, and so have the second one's cases 1 to 3.

## 2027-01-07, at a42b6e3

One bug, in a narrow case. All inputs below use example/site.json, and each log has the usual header.

### What was tried
- 2,800 random logs against a separate model of NOTES.md's rules: each defect's lines in the report,
  a filtered plan, and the report after that sheet was filled in and handed back. No difference.
- 87,170 names made from control characters, spaces, marks and signs, through both kinds of sheet
  and back. Each closed its own defect, and no `--excel` cell started like a formula.
- Two stray quotes in 400 positions, all refused. Also repeated names and odd day counts in the site,
  other encodings and line ends, the first and last dates, a link, a sheet piped back in, and a log
  given twice. README.md's two library samples compile.
- 200,000 entries on one defect, and a note of a million lines, take under a second. 1,000 defects in
  components that are on 20,000 pages take 2 seconds and 1.9 GB.

### Bug: a sheet's pass can go to another defect, with no warning
a.csv has one row:

    2027-01-07,found,/cart,,4.1.2,+ button,keyboard,critical,,

Print its sheet with `--on 2027-01-07 --plan 1 --excel`. In the only row, change the date to
2027-01-12 and `planned` to `passed`. Then b.csv arrives, with a finding from the same day's audit:

    2027-01-07,found,/cart,,4.1.2,'+ button,keyboard,critical,,

Run `tmp/main example/site.json a.csv b.csv sheet.csv --on 2027-01-20`.

**Right answer:** `+ button` is fixed and `'+ button` is open, or else the row is refused as unclear.
By NOTES.md's rule 10, a row is a result for just the defect that it was printed for. By rule 1,
nothing is fixed without its own retest.

**What it did:** it exits with 0, and shows `+ button` as `open, 6 days overdue`, and `'+ button`, which
nobody retested, as `fixed 2027-01-12`. Without b.csv, `+ button` is fixed.

The pass is also lost, and both stay open, if that finding is instead a new row at the end of the
sheet, in `screen reader`. That's the likelier way to get there, as in the first case below. In both,
the new finding is dated no later than the printed row's `last_failed`. The last line of NOTES.md
describes this choice, but rule 10 must always hold.

### For the owner to decide
Each of these was seen, and follows the rules as they're written, but could hurt a user.

1. **A name copied to a new row of the same sheet splits its defect.** Under the sheet above, add
   `2027-01-08;found;/cart;;4.1.2;'+ button;screen reader;critical;;;;;;`. The report has two defects,
   and the new one has a later deadline. README.md says to leave the apostrophe, and warns only of
   copying it "into another log". A `failed` row is refused, but `found` is silent.
2. **The same log given twice can hide an overdue defect.** Say that a defect was found as `minor` on
   2026-10-01, and a second log has a waiver and then a `failed` row as `critical`, both on 2026-10-05.
   On 2027-01-07 it's 87 days overdue. Name the second log twice, as `w2.csv *.csv` would, and it's
   waived with no end date, since the second copy counts as a new waiver.
3. **Two ditto marks hide a row that also has a mistake.** These give one defect and exit 0, and the
   critical finding is lost, in spite of rule 6. With a well-formed date, the file is refused.

       2027-01-05,found,/,,1.1.1,Logo,keyboard,minor,,"
       05.01.2027,found,/cart,,3.3.2,Coupon,keyboard,critical,,"

4. **A component's defect that comes back on one page isn't back again** while another page has been
   failing all along in that setup. Found on `/` and `/cart`, passed on `/`, and failed there a week
   later, it's just open, and `--only back` leaves it out.
5. **A formula after a comma isn't marked or quoted.** `--excel` writes the note `label,=1+1` as it is,
   as the ticket asks. A spreadsheet that splits the sheet at commas would get the cell `=1+1`. No
   spreadsheet was at hand to try it.
6. **A second `--page` silently replaces the first,** though `--only` and `--setup` add up. So
   `--page / --page /cart` leaves out the defects that are only on `/`.

## 2027-01-07, at 55a1edc

A second look, where the first didn't. One minor bug, and the one above is still open. The inputs use
example/site.json and `--on 2027-01-07`, and each log has the usual header.

### What was tried
- Every letter, mark, digit and sign below U+30000 in Unicode 14, in upper and lower case, composed and
  not. Only `ı` split a defect.
- 12,000 logs and sheets with two stray quotes, in shuffled columns and with each separator. All were
  refused, and all were accepted without those quotes. The example log, cut at every byte, was refused
  or lost only its later rows or the end of a note.
- 2,000 sheets from entries that a library caller built, with odd names. Each row came back as its own
  defect, and a second `marks.take_off` changed nothing.
- Wrong and repeated options, time zones, odd file names, closed and full outputs, and line numbers in
  messages. Also rows of one day in another order, and a site that's edited between audits.
- 10,000 logs, 16,384 columns, a million blank rows, 5,000 setups, 100,000 components, 200,000 pages,
  and 15,000 returns of each of ten defects. None took much over 2 seconds.

### Bug: a Turkish name in capitals is another defect
    2026-10-01,found,/,,2.1.1,Çıkış,keyboard,critical,,
    2026-10-05,passed,/,,2.1.1,Çıkış,keyboard,,,
    2027-01-04,found,/,,2.1.1,ÇIKIŞ,keyboard,critical,,

**Right answer:** one defect, first found 2026-10-01 and back again, as it is when the last row has
`çıkış`. NOTES.md says that names match whatever their case, and rule 3 that a defect that comes back is
the same defect.

**What it did:** it exits with 0, and shows two defects, one fixed and one new, with `0 back again`.
`İletişim` and `iletişim` split too. It takes a name with `ı` or `İ`, so Romanian and Hungarian are safe.

### For the owner to decide
Each of these was seen, and follows the rules as they're written, but could hurt a user.

1. **The order of one day's rows can move a deadline by 83 days.** As written, this defect is `critical`
   and 30 days overdue. Swap the last two rows, and it's `minor` and not due until 2027-03-01, though
   the same keyboard blocker is back. The order of two auditors' logs would do the same.

       2026-10-01,found,/cart,,2.1.1,Pay,keyboard,critical,,
       2026-10-05,passed,/cart,,2.1.1,Pay,keyboard,,,
       2026-12-01,failed,/cart,,2.1.1,Pay,keyboard,,,
       2026-12-01,found,/cart,,2.1.1,Pay,screen reader,minor,,

2. **A waiver whose row says `minor` can hide a critical failure,** since that cell is accepted and
   ignored. Here the defect ends up `waived` with no end date, and isn't overdue, because it had been
   critical in a setup that was already fixed. The same happens if a critical failure is handed in
   late, and is dated the day before the waiver.

       2026-10-01,found,/cart,,2.1.1,Pay,keyboard,critical,,
       2026-10-01,found,/cart,,2.1.1,Pay,screen reader,minor,,
       2026-10-05,passed,/cart,,2.1.1,Pay,keyboard,,,
       2026-10-06,waived,/cart,,2.1.1,Pay,screen reader,minor,,Only minor
       2026-12-01,failed,/cart,,2.1.1,Pay,screen reader,critical,,

3. **A result that's typed under a sheet's `status` is lost without a word.** That column says `open`,
   so it's an easy place to write `passed` or `failed`. The row stays `planned`, and the report doesn't
   change.
4. **New repair times change old deadlines.** Raise `serious` from 30 to 120 days in the site, and the
   example's coupon field is no longer overdue. README.md doesn't warn of it.
5. **A name that's copied from the report can split its defect.** A direction mark (U+200E) inside a name
   doesn't count, but the report prints it as `�`, which does. A `found` row with that copy makes a
   second defect that looks the same, and the return is missed.
6. **A retired page can head every plan.** A component's failure there stands even once the site no
   longer lists the component on it, and is the oldest. It can't be waived for that page alone, so the
   way out is to log a pass that nobody saw.
7. **An ordinary note can be refused as "a quote is left open".** One that did has a date on its first
   line, and then five lines such as `NVDA, failed` and `VoiceOver, passed`.
8. **A sheet that's printed to a terminal can drive it.** An escape sequence in an element goes out as
   it is with `--plan`, though the report replaces it.
