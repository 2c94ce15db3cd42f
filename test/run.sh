#!/bin/sh
# Tests the output and exit codes of the built program, $PROGRAM. It runs in an empty folder.
set -eu

printf 'sku,stock\nmug,5\npen,9\n' > products.csv
"$PROGRAM" load db products products.csv
"$PROGRAM" show db products | diff products.csv -

code=0
"$PROGRAM" show missing 2> err || code=$?
[ "$code" = 2 ]
grep -q 'no such file or folder' err
