# Reviews

## 2027-01-07, at a42b6e3

One bug, in a narrow case. All inputs below use example/site.json, and each log has the usual header.

### What was tried
- 2,800 random logs against a separate model of NOTES.md's rules: each defect's lines in the report,
  a filtered plan, and the report after that sheet was filled in and handed back. No difference.
- 87,170 names made from control characters, spaces, marks and signs, through both kinds of sheet
  and back. Each closed its own defect, and no `--excel` cell started like a formula.
- Two stray quotes in 400 positions, all refused. Also repeated names and odd day counts in the site,
  other encodings and line ends, the first and last dates, a link, a sheet piped back in, and a log
  given twice. README.md's two library samples compile.
- 200,000 entries on one defect, and a note of a million lines, take under a second. 1,000 defects in
  components that are on 20,000 pages take 2 seconds and 1.9 GB.

### Bug: a sheet's pass can go to another defect, with no warning
a.csv has one row:

    2027-01-07,found,/cart,,4.1.2,+ button,keyboard,critical,,

Print its sheet with `--on 2027-01-07 --plan 1 --excel`. In the only row, change the date to
2027-01-12 and `planned` to `passed`. Then b.csv arrives, with a finding from the same day's audit:

    2027-01-07,found,/cart,,4.1.2,'+ button,keyboard,critical,,

Run `tmp/main example/site.json a.csv b.csv sheet.csv --on 2027-01-20`.

**Right answer:** `+ button` is fixed and `'+ button` is open, or else the row is refused as unclear.
By NOTES.md's rule 10, a row is a result for just the defect that it was printed for. By rule 1,
nothing is fixed without its own retest.

**What it did:** it exits with 0, and shows `+ button` as `open, 6 days overdue`, and `'+ button`, which
nobody retested, as `fixed 2027-01-12`. Without b.csv, `+ button` is fixed.

The pass is also lost, and both stay open, if that finding is instead a new row at the end of the
sheet, in `screen reader`. That's the likelier way to get there, as in the first case below. In both,
the new finding is dated no later than the printed row's `last_failed`. The last line of NOTES.md
describes this choice, but rule 10 must always hold.

### For the owner to decide
Each of these was seen, and follows the rules as they're written, but could hurt a user.

1. **A name copied to a new row of the same sheet splits its defect.** Under the sheet above, add
   `2027-01-08;found;/cart;;4.1.2;'+ button;screen reader;critical;;;;;;`. The report has two defects,
   and the new one has a later deadline. README.md says to leave the apostrophe, and warns only of
   copying it "into another log". A `failed` row is refused, but `found` is silent.
2. **The same log given twice can hide an overdue defect.** Say that a defect was found as `minor` on
   2026-10-01, and a second log has a waiver and then a `failed` row as `critical`, both on 2026-10-05.
   On 2027-01-07 it's 87 days overdue. Name the second log twice, as `w2.csv *.csv` would, and it's
   waived with no end date, since the second copy counts as a new waiver.
3. **Two ditto marks hide a row that also has a mistake.** These give one defect and exit 0, and the
   critical finding is lost, in spite of rule 6. With a well-formed date, the file is refused.

       2027-01-05,found,/,,1.1.1,Logo,keyboard,minor,,"
       05.01.2027,found,/cart,,3.3.2,Coupon,keyboard,critical,,"

4. **A component's defect that comes back on one page isn't back again** while another page has been
   failing all along in that setup. Found on `/` and `/cart`, passed on `/`, and failed there a week
   later, it's just open, and `--only back` leaves it out.
5. **A formula after a comma isn't marked or quoted.** `--excel` writes the note `label,=1+1` as it is,
   as the ticket asks. A spreadsheet that splits the sheet at commas would get the cell `=1+1`. No
   spreadsheet was at hand to try it.
6. **A second `--page` silently replaces the first,** though `--only` and `--setup` add up. So
   `--page / --page /cart` leaves out the defects that are only on `/`.
