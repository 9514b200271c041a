#!/bin/sh
# Checks what depends on the real machine: its time zone, and output that can't be written.
set -eu
echo '{"setups": [], "days_to_repair": {}, "pages": []}' > site.json
echo date,event,page,component,criterion,element,setup,severity,until,note > log.csv

# At any hour, the date in one of these zones isn't UTC's. Midnight may pass during a run.
for zone in EAST-14 WEST+12; do
  before=$(TZ=$zone date +%F)
  reported=$(TZ=$zone "$PROGRAM" site.json log.csv | sed -n 's/^0 defects on \(.*\):.*/\1/p')
  test "$reported" = "$before" || test "$reported" = "$(TZ=$zone date +%F)"
done

if test -w /dev/full; then
  code=0
  "$PROGRAM" site.json log.csv > /dev/full 2> errors || code=$?
  test "$code" -eq 3
  grep -q 'the report is incomplete' errors
fi
