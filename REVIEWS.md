# Reviews

## 2027-01-07, at f9680cb

Two bugs, both about what it costs to run one long transaction. No wrong answer was found.

### What was tried
- About 60,000 random scripts with limits, upgrades, retries and releases, run in turn on the same
  databases, beside a new tick-by-tick model. The trace's grants, releases and endings, both orders'
  waiting and blame by statement, and the saved rows all matched.
- Odd CSV files and scripts, ticks near 2^63, and scripts of releases at and over the size limit.
- Files cut short, a missing manifest, links, one database inside another, 40 runs at once, `show`
  piped into `load`, and output to a full disk. Kills and power losses weren't tried.

### Bugs
Both use this table:

    (echo sku,stock; seq 300000 | sed 's/$/,100/') > tmp/big.csv
    tmp/main load tmp/big products tmp/big.csv

**1. A stocktake of 20,000 rows runs out of memory if a sale waits for each row.**

    N=10000
    { echo 'transaction stocktake'; seq $N | sed 's/^/read products /'; echo commit
      echo "transaction sale at 1 times $N every 1"
      echo 'update products $n stock -= 1'; echo commit; } > tmp/sales.txt
    tmp/main run tmp/big tmp/sales.txt --dry-run --top 2

| N | Time | Memory |
|-|-|-|
| 2,500 | 1.6 s | 0.5 GB |
| 5,000 | 7 s | 1.8 GB |
| 10,000 | 31 s | 7.3 GB |
| 20,000 | killed after 3 minutes, with no report | the machine had 23 GB |

It should report in seconds, and in less than the 4 GB that README.md gives for 5,000,000
statements. At N = 20,000 there are only 40,000, the keys and rows are short, and no queue has more
than one waiter, so none of README.md's warnings applies. If the sales start after the stocktake
(`at 20001`), it takes 0.1 s and 24 MB.

**2. A stocktake that waits briefly at each row takes minutes.**

    N=100000
    { echo "transaction restock times $N every 2"
      echo 'update products $n stock += 1 for 2'; echo commit
      echo 'transaction stocktake at 1'; seq $N | sed 's/^/read products /'; echo commit
    } > tmp/follow.txt
    tmp/main run tmp/big tmp/follow.txt --dry-run --top 2

It took 10 s at N = 50,000 and 45 s at 100,000, and at 300,000 it was stopped after 7 minutes. It
should take seconds: only the stocktake ever waits, for one tick a row, and there's no `release`, so
again none of README.md's warnings applies. If it starts after the restocking (`at 600001`),
N = 300,000 takes 1.2 s.

### For the owner to decide
Each of these was seen, and is documented or looks deliberate.
- **A harmless release can be refused.** `recount` does `update products tea stock = 500`,
  `release products tea`, `work for 5` and `update products tea price = 500`. `sale` does
  `update products tea stock -= 1`. Both start at 0 and commit, which leaves the same row as
  `recount` and then `sale` would. The run is refused with "products tea ends up different when the
  commits are replayed one at a time", since only the other order is replayed.
- **A refused run shows nothing, even with `--dry-run --trace`.** So she can't see what that release
  would save, or the steps that led to the harm. The ticket asks for no refusals.
- **The first-come comparison alone can refuse a run,** though the most-blocking run, which is the
  one to be saved, passed its check.
- **README.md's advice on safe releases is easy to misread.** Its "last statement that takes a lock"
  includes one on a row that the copy already holds. A block that updates mug and tea, releases tea,
  and then fails a `check` of mug gets the run refused if anyone has read tea meanwhile.
- **`#` starts a comment even in the middle of a word,** with no warning. `delete orders 1#2`
  deletes order 1, and `insert orders web#$n sku = tea` saves an empty row with the key `web`.
- **A file of the user's named `3.rows` is written over** with no warning, if it's in the database's
  folder and 3 is the next number.
- **Private rows can become readable.** After `chmod 600` on a database's files, the next run put
  the rows in new files of mode 644. Only the manifest kept its mode.

## 2027-01-08, at aba63db

The code is as in the review above, so its findings stand. There are two more bugs, both about cost,
and the second is minor. No wrong answer, lost data or panic was found.

### What was tried
- A kill, Ctrl-C, SIGTERM, I/O error or full disk at each file operation of a first `load`, a
  `--replace` and a run on two tables: 1,580 cases. Each left all of the change or none, all of it
  if it exited with 0, and a database that the next `load` could use. A flipped bit in each byte of
  the shop's files was always refused. Power losses still haven't been tried.
- 600 runs that insert, update and delete in two tables of many blocks. `show` always matched a
  model.
- 10,000 random scripts that follow README.md's advice on safe releases: none was refused. 10,000
  without `release` gave the same trace and report as the program before the ticket (a8a2578), and a
  million transactions ran about as fast.
- 12,000 random scripts with up to 2,000 transactions, for panics and time. Also 80,000 readers of
  one row, 10,000 choices for one key, more odd CSV files, odd paths and extreme options.

### Bugs
Both use this table:

    tmp/main load tmp/log orders examples/orders.csv

**1. A line of transactions, each waiting for the one before, takes minutes.** Here each order reads
the previous one, as it might to keep invoice numbers in sequence.

    N=50000
    seq 3 $((N + 2)) | awk '{ print "transaction order" $1, "at", $1
      print "insert orders", $1, "status = paid"; print "read orders", $1 - 1
      print "work for 6"; print "commit" }' > tmp/chain.txt
    tmp/main run tmp/log tmp/chain.txt --dry-run --top 2

| N | Time |
|-|-|
| 5,000 | 2.6 s |
| 10,000 | 10 s |
| 20,000 | 47 s |
| 50,000 | nearly 7 minutes, while other runs shared the machine |

It should take seconds. No queue has more than one waiter, and there's no retry or `release`, so
none of README.md's warnings applies. Unlike in the earlier bugs, no transaction holds more than two
rows. With `lock orders 1` in place of the `read`, all 50,000 wait for the same number of ticks in
one queue, and that takes 1.7 s.

**2. A script at the size limit takes far more memory than README.md says, if each transaction has
its own block,** as in one made from a shop's log.

    seq 3 5000002 | awk '{ print "transaction t" $1, "at", $1
      print "insert orders", $1, "sku = tea"; print "commit" }' > tmp/log.txt
    tmp/main run tmp/log tmp/log.txt --dry-run

README.md gives about 4 GB, or 6 GB with `--trace`, "if each is a transaction that inserts its own
short row", which is this case. It took 7.0 GB, and 9.1 GB with `--trace`. One block with
`times 5000000` takes 4.2 GB. Correcting README.md may be enough.

### For the owner to decide
Each of these was seen, and is documented or looks deliberate.
- **A release can lose a sale with no refusal.** Tea's stock is 400. `recount` sets it to 0,
  releases it, does `work for 5`, sets it to 500 and commits. `sale at 1` does
  `check products tea stock > 0`, sees the 0 and is rolled back. One at a time, in either order,
  the sale would commit. The run is saved with no warning, since only commits are replayed.
- **A waiter at its limit is passed by a reader who goes on to write.** `buyer` checks tea `for 5`,
  and then updates it `for 50`. `urgent at 1 limit 0` asked to update tea first, but waits 54 ticks.
  NOTES.md allows it, but README.md says that a copy at its limit "takes priority".
- **Easy slips are saved as data.** `update products tea stock = stock-1` saves the text `stock-1`
  over 400, and `sku = $name` saves `1ame`.
- **The slow cases that README.md warns of reach minutes well within the size limit.**
  - 100,000 sales (`every 2`, updating tea `for 6`) among 100,000 readers of tea take 75 s. With
    twice as many, the run was stopped after 150 s.
  - 3,000 waiters who block one crowd, and each a shared row of their own, take 16 s, or 4.5 minutes
    with `--limit 1000000`.
  - Locking 600,000 rows and then releasing each takes 4 minutes.
