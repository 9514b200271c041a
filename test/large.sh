#!/bin/sh
# Runs the built program on a site and a log that are far larger than any client's.
set -eu
pages=${PAGES:-20000}

# Every page uses all ten components.
awk -v pages="$pages" '
  function list_pages() { for (p = 1; p <= pages; p++) printf "%s\"/%d\"", (p > 1 ? "," : ""), p }
  BEGIN {
    printf "{\"setups\": [\"keyboard\", \"zoom\"], \"days_to_repair\": {\"serious\": 30}, \"pages\": ["
    list_pages()
    printf "], \"components\": {"
    for (c = 1; c <= 10; c++) {
      printf "%s\"part %d\": [", (c > 1 ? "," : ""), c
      list_pages()
      printf "]"
    }
    print "}}"
  }' > site.json

# Each component fails on every page, and is retested on all but the last. Each page has two defects
# of its own, which are both fixed, and one of them comes back.
awk -v pages="$pages" 'BEGIN {
  print "date,event,page,component,criterion,element,setup,severity,until,note"
  for (p = 1; p <= pages; p++) {
    for (c = 1; c <= 10; c++) {
      print "2027-01-01,found,/" p ",part " c ",2.1.1,menu,keyboard,serious,,"
      if (p < pages) print "2027-02-01,passed,/" p ",part " c ",2.1.1,menu,keyboard,,,"
    }
    for (e = 1; e <= 2; e++) {
      print "2027-01-01,found,/" p ",,1.4.4,heading " e ",zoom,serious,,"
      print "2027-02-01,passed,/" p ",,1.4.4,heading " e ",zoom,,,"
    }
    print "2027-03-01,failed,/" p ",,1.4.4,heading 1,zoom,,,"
  }
}' > log.csv

"$PROGRAM" site.json log.csv --on 2027-03-02 > report

cat > expected <<END
$((2 * pages + 10)) defects on 2027-03-02: $((pages + 10)) open, 0 unverified, 0 waived, $pages fixed
Of those, 10 overdue and $pages back again
END
head -n 2 report | diff expected -
test "$(grep -c "^  keyboard: open; retest /$pages\$" report)" = 10

# Each component's defect is traced to every page.
test "$(awk -F ', ' -v pages="$pages" '/^  pages: / && NF == pages' report | wc -l)" -eq 10

# On the first day, every page has twelve retests. A sheet of them all changes nothing as it is, and
# fixes every defect once its rows have passed.
"$PROGRAM" site.json log.csv --on 2027-01-01 --plan "$pages" > sheet.csv 2> summary
test "$(head -n 1 summary)" = "Retests: $((12 * pages)) of $((12 * pages)). Pages: $pages of $pages."
"$PROGRAM" site.json log.csv sheet.csv --on 2027-03-02 | cmp report -
sed 's/^2027-01-01,planned,/2027-01-02,passed,/' sheet.csv > passed.csv
"$PROGRAM" site.json log.csv passed.csv --on 2027-01-02 > report
grep -q ": 0 open, 0 unverified, 0 waived, $((2 * pages + 10)) fixed\$" report

# The same goes for a spreadsheet's sheet in which every element and every note is marked.
sed 's/,menu,/,+menu,/; s/,heading /,@heading /; s/,serious,,$/,serious,,- no label/' log.csv > signs.csv
"$PROGRAM" site.json signs.csv --on 2027-01-01 --plan "$pages" --excel > sheet.csv 2> summary
test "$(grep -c ";'[+@].*;'- no label\$" sheet.csv)" = $((12 * pages))
sed 's/^2027-01-01;planned;/2027-01-02;passed;/' sheet.csv > passed.csv
"$PROGRAM" site.json signs.csv passed.csv --on 2027-01-02 > report
grep -q ": 0 open, 0 unverified, 0 waived, $((2 * pages + 10)) fixed\$" report
