#!/bin/sh
# Runs a large table, a long queue and a long chain of waits through the built program.
set -eu

awk 'BEGIN { print "sku,stock"; for (i = 300000; i > 0; i--) print i ",100000" }' > products.csv
"$PROGRAM" load shop products products.csv

# They all queue for one row, so they wait 0 + 1 + ... + 19,999 ticks.
cat > queue <<'END'
transaction buy times 20000
  update products $n stock -= 1
  update products 300000 stock -= 1
commit
END
"$PROGRAM" run shop queue > report
grep -q '^199990000  100.0%  *199990000  *in all$' report
"$PROGRAM" show shop products > rows
[ "$(wc -l < rows)" -eq 300001 ]
[ "$(grep -c ',99999$' rows)" -eq 20000 ]
[ "$(tail -n 1 rows)" = 300000,80000 ]

# Each waits for the one before it, so they wait 0 + 1 + ... + 1,999 ticks.
awk 'BEGIN {
  for (i = 0; i < 2000; i++)
    print "transaction t" i "\nlock products " i + 1 "\nlock products " i "\ncommit"
}' > chain
"$PROGRAM" run shop chain > report
grep -q '^1999000  100.0%  *1999000  *in all$' report

# 3,000 buyers with no limit in reach share a row, and 3,001 others are queued behind it.
cat > crowd <<'END'
transaction buy times 3000 limit 1000000
  read products 1
  update products 2 stock -= 1
commit
transaction reprice at 1
  lock products 1
commit
transaction browse at 1 times 3000
  read products 1
commit
END
(ulimit -t 30; "$PROGRAM" run shop crowd > report)
grep -q '^13504500  100.0%  *13504500  *in all$' report
