# Reviews

## 2027-01-07, at f9680cb

Two bugs, both about what it costs to run one long transaction. No wrong answer was found.

### What was tried
- About 60,000 random scripts with limits, upgrades, retries and releases, run in turn on the same
  databases, beside a new tick-by-tick model. The trace's grants, releases and endings, both orders'
  waiting and blame by statement, and the saved rows all matched.
- Odd CSV files and scripts, ticks near 2^63, and scripts of releases at and over the size limit.
- Files cut short, a missing manifest, links, one database inside another, 40 runs at once, `show`
  piped into `load`, and output to a full disk. Kills and power losses weren't tried.

### Bugs
Both use this table:

    (echo sku,stock; seq 300000 | sed 's/$/,100/') > tmp/big.csv
    tmp/main load tmp/big products tmp/big.csv

**1. A stocktake of 20,000 rows runs out of memory if a sale waits for each row.**

    N=10000
    { echo 'transaction stocktake'; seq $N | sed 's/^/read products /'; echo commit
      echo "transaction sale at 1 times $N every 1"
      echo 'update products $n stock -= 1'; echo commit; } > tmp/sales.txt
    tmp/main run tmp/big tmp/sales.txt --dry-run --top 2

| N | Time | Memory |
|-|-|-|
| 2,500 | 1.6 s | 0.5 GB |
| 5,000 | 7 s | 1.8 GB |
| 10,000 | 31 s | 7.3 GB |
| 20,000 | killed after 3 minutes, with no report | the machine had 23 GB |

It should report in seconds, and in less than the 4 GB that README.md gives for 5,000,000
statements. At N = 20,000 there are only 40,000, the keys and rows are short, and no queue has more
than one waiter, so none of README.md's warnings applies. If the sales start after the stocktake
(`at 20001`), it takes 0.1 s and 24 MB.

**2. A stocktake that waits briefly at each row takes minutes.**

    N=100000
    { echo "transaction restock times $N every 2"
      echo 'update products $n stock += 1 for 2'; echo commit
      echo 'transaction stocktake at 1'; seq $N | sed 's/^/read products /'; echo commit
    } > tmp/follow.txt
    tmp/main run tmp/big tmp/follow.txt --dry-run --top 2

It took 10 s at N = 50,000 and 45 s at 100,000, and at 300,000 it was stopped after 7 minutes. It
should take seconds: only the stocktake ever waits, for one tick a row, and there's no `release`, so
again none of README.md's warnings applies. If it starts after the restocking (`at 600001`),
N = 300,000 takes 1.2 s.

### For the owner to decide
Each of these was seen, and is documented or looks deliberate.
- **A harmless release can be refused.** `recount` does `update products tea stock = 500`,
  `release products tea`, `work for 5` and `update products tea price = 500`. `sale` does
  `update products tea stock -= 1`. Both start at 0 and commit, which leaves the same row as
  `recount` and then `sale` would. The run is refused with "products tea ends up different when the
  commits are replayed one at a time", since only the other order is replayed.
- **A refused run shows nothing, even with `--dry-run --trace`.** So she can't see what that release
  would save, or the steps that led to the harm. The ticket asks for no refusals.
- **The first-come comparison alone can refuse a run,** though the most-blocking run, which is the
  one to be saved, passed its check.
- **README.md's advice on safe releases is easy to misread.** Its "last statement that takes a lock"
  includes one on a row that the copy already holds. A block that updates mug and tea, releases tea,
  and then fails a `check` of mug gets the run refused if anyone has read tea meanwhile.
- **`#` starts a comment even in the middle of a word,** with no warning. `delete orders 1#2`
  deletes order 1, and `insert orders web#$n sku = tea` saves an empty row with the key `web`.
- **A file of the user's named `3.rows` is written over** with no warning, if it's in the database's
  folder and 3 is the next number.
- **Private rows can become readable.** After `chmod 600` on a database's files, the next run put
  the rows in new files of mode 644. Only the manifest kept its mode.
