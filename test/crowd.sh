#!/bin/sh
# A crowd that many candidates block isn't gone through again for each of them, whatever else they
# hold and however the crowd is arranged. Each run takes a few seconds, and would take minutes.
set -eu
. "$(dirname "$0")/helpers.sh"
buyers=1000
crowd=15000
ulimit -t 30

echo key > t.csv
"$PROGRAM" load shop t t.csv

for also_shared in prices 'north|south|east'; do
  for has_own_waiter in 0 1; do
    for is_indirect in 0 1; do
      {
        block holder 'lock t stock for 20'
        block "buy times $buyers" \
          'read t prices' "read t $also_shared" 'lock t account$n' 'lock t stock'
        block 'reprice at 5 times 4' 'lock t prices|north|south|east'
        block "browse at 5 times $crowd" 'lock t cart$n' 'read t prices'
        [ $has_own_waiter = 0 ] || block "audit at 5 times $buyers" 'read t account$n'
        [ $is_indirect = 0 ] || block "expire at 7 times $crowd" 'lock t cart$n'
      } > script

      blocked=$((1 + crowd + has_own_waiter + is_indirect * crowd))
      [ "$also_shared" = prices ] || blocked=$((blocked + 1))
      echo "also shared: $also_shared, own waiter: $has_own_waiter, indirect: $is_indirect"
      "$PROGRAM" run shop script --limit 1000000 --trace > trace
      [ "$(grep -c "gets t stock after .*: blocking $blocked\$" trace)" -eq $buyers ]
    done
  done
done

# 3,000 buyers with no limit in reach share a row, and 3,001 others are queued behind it.
printf 'sku,stock\n1,100000\n2,100000\n' > products.csv
"$PROGRAM" load shop products products.csv
cat > crowd <<'END'
transaction buy times 3000 limit 1000000
  read products 1
  update products 2 stock -= 1
commit
transaction reprice at 1
  lock products 1
commit
transaction browse at 1 times 3000
  read products 1
commit
END
"$PROGRAM" run shop crowd > report
grep -q '^13504500  100.0%  *13504500  *in all$' report
