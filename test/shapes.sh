#!/bin/sh
# With short queues, a run's cost is about in proportion to its size, whatever the shape of its
# waits. Each run here takes about a second, and would take minutes if it grew with the square.
set -eu
size=60000

echo key > t.csv
"$PROGRAM" load shop t t.csv

# Runs the file named script with a full ranking, and with no waiting limit in reach, since reaching
# one saves work. Everything has to commit, and all of the waiting has to be blamed.
failures=0
expect_quick() {
  options='--dry-run --top 1000000 --limit 1000000000'
  if (ulimit -t 10; "$PROGRAM" run shop script $options > report) &&
    grep -qx 'Rolled back  *0  *0' report &&
    ticks=$(awk '/^Ticks spent waiting/ && $4 > 0 { print $4 "  100.0%  *" $5 }' report) &&
    grep -qx " *$ticks  *in all" report
  then echo "passed: $1"
  else echo "FAILED: $1"; failures=$((failures + 1))
  fi
}

# Each locks a row of its own, and after a delay asks for that of the one before. The delays decide
# whether the line grows at its back or its front, from pairs, or by joining up at random.
for delay in 'i' 'size - i' '(i % 2 ? 1 : i)' '(i % 2 ? 1 : size - i)' 'int(rand() * size)'; do
  for verb in read lock; do
    awk -v size=$size -v verb=$verb 'BEGIN {
      print "transaction head\nlock t 0 for " 2 * size "\ncommit"
      for (i = 1; i <= size; i++) {
        print "transaction t" i "\nlock t " i " for " 1 + '"$delay"'
        print verb " t " i - 1 "\ncommit"
      }
    }' > script
    expect_quick "a line that asks to $verb after $delay"
  done
done

# Takes a block's heading, and then its statements.
block() { printf 'transaction '; printf '%s\n' "$@" commit; }

# A stocktake gets to row n at about tick 6n. Ahead of it, there's a restock that it has to wait
# for, which may itself be waiting, or a second writer in the queue too.
ahead() {
  each="times $size every 6"
  case $1 in
    nobody) ;;
    restock) block "restock $each" 'lock t $n for 2' ;;
    reader) block "reader $each" 'read t $n for 4' ;;
    line)
      block "supplier $each" 'lock t s$n for 2'
      block "restock $each" 'lock t $n' 'lock t s$n' ;;
    rival) block "restock $each" 'lock t $n for 2'; block "rival $each" 'lock t $n' ;;
  esac
}

# A rival ahead and sales behind make each row a contest, for which all the sales have to be
# counted. That's one of README.md's slow cases, so it isn't here.
for around in nobody,sales restock,nobody restock,sales reader,nobody reader,sales line,nobody \
  line,sales rival,nobody; do
  in_front=${around%,*} behind=${around#*,}
  case $in_front in
    nobody) step='read t & for 6' ;;
    restock) step='read t & for 5' ;;
    reader) step='read t &\nlock t & for 3' ;;  # It waits to write a row that it has read.
    *) step='lock t & for 4' ;;
  esac

  {
    ahead $in_front
    echo 'transaction stocktake at 1'
    seq $size | sed "s/.*/$step/"
    echo commit
    [ $behind = nobody ] || block "sale at 5 times $size every 6" 'lock t $n'
  } > script
  expect_quick "a stocktake with $in_front ahead and $behind behind"
done

# Each copy is blamed on the same lines, for the same rows or for rows of its own.
for key in '&' '&-$n'; do
  {
    echo "transaction stocktake times 2 every $((3 * size))"
    seq $size | sed "s/.*/read t $key/"
    echo commit
    for copy in 1 2; do
      block "sale$copy at $((1 + (copy - 1) * 3 * size)) times $size every 1" \
        "lock t $(echo "$key" | sed "s/\$n/$copy/; s/&/\$n/")"
    done
  } > script
  expect_quick "two copies of a stocktake of $key"
done

[ $failures = 0 ]
