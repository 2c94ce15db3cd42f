#!/bin/sh
# A long queue for one row of a large table, whose changes are all saved.
set -eu

awk 'BEGIN { print "sku,stock"; for (i = 300000; i > 0; i--) print i ",100000" }' > products.csv
"$PROGRAM" load shop products products.csv

# They all queue for one row, so they wait 0 + 1 + ... + 19,999 ticks.
cat > queue <<'END'
transaction buy times 20000
  update products $n stock -= 1
  update products 300000 stock -= 1
commit
END
"$PROGRAM" run shop queue > report
grep -q '^199990000  100.0%  *199990000  *in all$' report
"$PROGRAM" show shop products > rows
[ "$(wc -l < rows)" -eq 300001 ]
[ "$(grep -c ',99999$' rows)" -eq 20000 ]
[ "$(tail -n 1 rows)" = 300000,80000 ]
