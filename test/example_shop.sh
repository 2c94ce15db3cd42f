#!/bin/sh
# Runs the example shop through the built program, $PROGRAM. It starts in an empty folder.
set -eu
examples=$(dirname "$0")/../examples

"$PROGRAM" load shop products "$examples/products.csv"
"$PROGRAM" load shop orders "$examples/orders.csv"
"$PROGRAM" show shop products | diff "$examples/products.csv" -

"$PROGRAM" run shop "$examples/checkout.txt" > report
grep -q '^Ticks spent waiting  *3688  *4597$' report
grep -q '^ 3688  100.0%  *4597  *in all$' report
"$PROGRAM" show shop products | grep -qx 'tea,Green tea,300,480'
[ "$("$PROGRAM" show shop orders | wc -l)" -eq 103 ]

# Letting go of the tea row early saves waiting, and leaves the same rows.
"$PROGRAM" load early products "$examples/products.csv"
"$PROGRAM" load early orders "$examples/orders.csv"
"$PROGRAM" run early "$examples/release.txt" > report
grep -q '^Committed  *402  *402$' report
grep -q '^Ticks spent waiting  *425  *425$' report
grep -q '^  425  100.0%  *425  *in all$' report
for table in products orders; do
  "$PROGRAM" show shop $table > rows
  "$PROGRAM" show early $table | diff rows -
done

"$PROGRAM" run shop "$examples/retry.txt" --dry-run > report
grep -q '^   589 (9567)  589 (9567)  checkout:6  checkout:6 update' report
grep -q '^  115         115  deadlock  checkout:6 update' report

# Runs that overlap don't lose each other's changes.
printf 'transaction restock\nupdate products tea stock += 1\ncommit\n' > restock
for _ in 1 2 3 4 5 6 7 8; do "$PROGRAM" run shop restock > /dev/null & done
wait
"$PROGRAM" show shop products | grep -qx 'tea,Green tea,308,480'

code=0
"$PROGRAM" show missing 2> err || code=$?
[ "$code" = 2 ]
grep -q 'no such file or folder' err
