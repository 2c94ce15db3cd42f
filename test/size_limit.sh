#!/bin/sh
# Runs scripts at the size limit, and just over it, through the built program.
set -eu

printf 'sku,stock\ntea,500\nmug,500\n' > products.csv
"$PROGRAM" load shop products products.csv

# Prints a script of 4,999,990 statements, and then as many sales as it's given.
with_sales() {
  printf 'transaction a times 499999 every 10\ncheck products tea stock < 0\n'
  for _ in 1 2 3 4 5 6 7 8 9; do echo work; done
  printf 'commit\ntransaction b times %s every 1\nupdate products mug stock -= 1\ncommit\n' "$1"
}

with_sales 11 > over
code=0
"$PROGRAM" run shop over > report 2> err || code=$?
[ "$code" = 1 ]
[ ! -s report ]
too_large='the script has more than 5000000 statements, counting every copy and retry'
grep -qx "locknext: line 13: $too_large" err

with_sales 10 > full
"$PROGRAM" run shop full > report
grep -qx 'Committed  *10  *10' report
grep -qx 'Last tick  *4999981  *4999981' report
grep -qx '499999  *499999  the check failed  a:2 check products tea stock < 0' report
"$PROGRAM" show shop products > rows
printf 'sku,stock\nmug,490\ntea,500\n' | diff - rows

printf 'transaction a times 5000000 every 1\nwork\ncommit\n' > most_copies
"$PROGRAM" run shop most_copies > report
grep -qx 'Committed  *5000000  *5000000' report

# Each round, one copy commits and the rest lose a deadlock: 1,580 + 1,579 + ... + 1 retries. The
# script's size is 1,581 * 1,581 * 2, or 4,999,122.
cat > most_retries <<'END'
transaction a times 1581 retry 1580
  read products tea
  update products tea stock += 1
commit
END
"$PROGRAM" run shop most_retries > report
grep -qx 'Committed  *1581  *1581' report
grep -q '^1248990 (659883050)  1248990 (659883050)  a:3 ' report
"$PROGRAM" show shop products | grep -qx tea,2081

# Each copy asks for the row as the one before lets go of it. The whole run is then replayed.
cat > most_releases <<'END'
transaction a times 2500000 every 2
  update products tea stock += 1
  release products tea
commit
END
"$PROGRAM" run shop most_releases > report
grep -qx 'Committed  *2500000  *2500000' report
grep -qx 'Ticks spent waiting  *0  *0' report
"$PROGRAM" show shop products | grep -qx tea,2502081
