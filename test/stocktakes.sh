#!/bin/sh
# Stocktakes, which are long transactions that go through every row, among short queues. Each run
# takes a second or two, and would take minutes if its cost grew with the square of its size.
set -eu
. "$(dirname "$0")/helpers.sh"

(echo sku,stock; seq 300000 | sed 's/$/,100/') > products.csv
"$PROGRAM" load shop products products.csv
echo key > t.csv
"$PROGRAM" load shop t t.csv

# Takes its options, how many rows it goes through, and what it does at each, where & is the key.
stocktake() {
  echo "transaction stocktake $1"
  seq "$2" | sed "s/.*/$3/"
  echo commit
}

echo 'a sale waits for each row of a stocktake'
{
  stocktake 'at 0' 20000 'read products &'
  block 'sale at 1 times 20000 every 1' 'update products $n stock -= 1'
} | expect_waiting 20001 199990000
grep -qx ' *19999  *0.0%  *19999  products 1  *stocktake:20001 read products 20000' report

echo 'a stocktake waits briefly at each row'
{
  block 'restock times 300000 every 2' 'update products $n stock += 1 for 2'
  stocktake 'at 1' 300000 'read products &'
} | expect_waiting 300001 300000

size=60000

# A stocktake gets to row n at about tick 6n. Ahead of it, there's a restock that it has to wait
# for, which may itself be waiting, or a second writer in the queue too.
ahead() {
  each="times $size every 6"
  case $1 in
    nobody) ;;
    restock) block "restock $each" 'lock t $n for 2' ;;
    reader) block "reader $each" 'read t $n for 4' ;;
    line)
      block "supplier $each" 'lock t s$n for 2'
      block "restock $each" 'lock t $n' 'lock t s$n' ;;
    rival) block "restock $each" 'lock t $n for 2'; block "rival $each" 'lock t $n' ;;
  esac
}

# A rival ahead and sales behind make each row a contest, for which all the sales have to be
# counted. That's one of README.md's slow cases, so it isn't here.
for around in nobody,sales restock,nobody restock,sales reader,nobody reader,sales line,nobody \
  line,sales rival,nobody; do
  in_front=${around%,*} behind=${around#*,}
  case $in_front in
    nobody) step='read t & for 6' ;;
    restock) step='read t & for 5' ;;
    reader) step='read t &\nlock t & for 3' ;;  # It waits to write a row that it has read.
    *) step='lock t & for 4' ;;
  esac

  echo "a stocktake with $in_front ahead and $behind behind"
  {
    ahead $in_front
    stocktake 'at 1' $size "$step"
    [ $behind = nobody ] || block "sale at 5 times $size every 6" 'lock t $n'
  } | expect_quick
done

# Each copy is blamed on the same lines, for the same rows or for rows of its own.
for key in '&' '&-$n'; do
  echo "two copies of a stocktake of $key"
  {
    stocktake "times 2 every $((3 * size))" $size "read t $key"
    for copy in 1 2; do
      block "sale$copy at $((1 + (copy - 1) * 3 * size)) times $size every 1" \
        "lock t $(echo "$key" | sed "s/\$n/$copy/; s/&/\$n/")"
    done
  } | expect_quick
done
