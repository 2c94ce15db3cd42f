#!/bin/sh
# Long lines of transactions that each wait for the one before. Each run takes about a second, and
# would take minutes if its cost grew with the square of the line's length.
set -eu
. "$(dirname "$0")/helpers.sh"

echo key > t.csv
"$PROGRAM" load shop t t.csv
printf 'id,status\n2,paid\n' > orders.csv
"$PROGRAM" load shop orders orders.csv

# Repeats the block on standard input for each number i from $1 to $2. In it, {this} stands for i,
# {previous} for i - 1, and {ticks} for the awk expression $3.
line_of() {
  awk -v first="$1" -v last="$2" '{ text = text $0 "\n" } END {
    count = split(text, parts, /[{}]/)
    for (i = first; i <= last; i++) {
      value["this"] = i; value["previous"] = i - 1; value["ticks"] = '"${3:-1}"'
      for (at = 1; at <= count; at++) printf "%s", (at % 2 ? parts[at] : value[parts[at]])
    }
  }'
}

echo 'a line that forms all at once, and waits 0 + 1 + ... + 1,999 ticks'
block 't{this}' 'lock t {this}' 'lock t {previous}' | line_of 1 2000 | expect_waiting 2000 1999000
"$PROGRAM" run shop script | grep -qx 'Saved changes to 0 rows.'

echo 'a line of orders that grows faster than it moves'
block 'order{this} at {this}' \
  'insert orders {this} status = paid' 'read orders {previous}' 'work for 6' |
  line_of 3 50002 | expect_waiting 50000 7499850000

# Each locks a row of its own, and after a delay asks for that of the one before. The delays decide
# whether the line grows at its back or its front, from pairs, or by joining up at random.
size=60000
for delay in 'i' 'last - i' '(i % 2 ? 1 : i)' '(i % 2 ? 1 : last - i)' 'int(rand() * last)'; do
  for verb in read lock; do
    echo "a line that asks to $verb after $delay"
    {
      block head "lock t 0 for $((2 * size))"
      block 't{this}' 'lock t {this} for {ticks}' "$verb t {previous}" |
        line_of 1 $size "1 + $delay"
    } | expect_quick
  done
done
