#!/bin/sh
# Long transactions and long lines of waits, with at most one waiter in a queue. Each run takes a
# few seconds, and would take minutes if its cost grew with the square of its size.
set -eu

(echo sku,stock; seq 300000 | sed 's/$/,100/') > products.csv
"$PROGRAM" load shop products products.csv
printf 'id,status\n2,paid\n' > orders.csv
"$PROGRAM" load shop orders orders.csv

# Runs the script on standard input. Takes how many copies commit, and the ticks that they wait.
expect_run() {
  cat > script
  (ulimit -t 15; "$PROGRAM" run shop script --dry-run > report)
  grep -qx "Committed  *$1  *$1" report
  grep -qx "Ticks spent waiting  *$2  *$2" report
  grep -qx " *$2  100.0%  *$2  *in all" report
}

# Takes when it starts, and how many rows it reads.
stocktake() {
  echo "transaction stocktake at $1"
  seq "$2" | sed 's/^/read products /'
  echo commit
}

echo 'a sale waits for each row of a stocktake'
{
  stocktake 0 20000
  printf '%s\n' 'transaction sale at 1 times 20000 every 1' 'update products $n stock -= 1' commit
} | expect_run 20001 199990000
grep -qx ' *19999  *0.0%  *19999  products 1  *stocktake:20001 read products 20000' report

echo 'each order waits for the one before'
seq 3 50002 | awk '{
  print "transaction order" $1, "at", $1
  print "insert orders", $1, "status = paid"; print "read orders", $1 - 1
  print "work for 6"; print "commit"
}' | expect_run 50000 7499850000

echo 'a stocktake waits briefly at each row'
{
  printf '%s\n' 'transaction restock times 300000 every 2' 'update products $n stock += 1 for 2'
  echo commit
  stocktake 1 300000
} | expect_run 300001 300000
