# locknext

A durable table engine that gives a contested lock to whichever waiters are holding up the most
work, and charges every tick of waiting to its root cause. You write timed transactions, and it runs
them on your stored rows, compares the waiting with first-come order and ranks the statements to
blame.

## Running it

    stet build
    tmp/main load tmp/shop products examples/products.csv
    tmp/main load tmp/shop orders examples/orders.csv
    tmp/main run tmp/shop examples/checkout.txt --top 2
    tmp/main show tmp/shop products

The run prints:

                         most blocking  first come
    Committed                      402         402
    Rolled back                      0           0
      in a deadlock                  0           0
    Ticks spent waiting           3688        4597
    Longest wait                    90          46
    Last tick                      599         599

    Most-blocking order waited 909 ticks (19.8%) less than first-come order.

    Mean ticks from start to end (and waiting)
    transaction   copies  most blocking   first come
    tea_checkout      60    38.9 (35.9)  23.7 (20.7)
    browse           300      5.1 (4.1)   10.0 (9.0)
    2 more

    Statements to blame for the waiting
    ticks   share  first come  mostly holding  statement
     1820   49.3%        2172  products tea    gift_checkout:7 work for 6  # charge the card
      647   17.5%         647  products tea    stocktake:22 work for 40  # build the spreadsheet
     1221   33.1%        1778                  8 more
     3688  100.0%        4597                  in all

    Saved changes to 104 rows.

So half of the waiting comes from charging the card, on line 7, while the tea row is locked.

| Command | What it does |
|-|-|
| `load DB TABLE CSV` | Stores a CSV file as a table in the folder DB. The header names the columns, and the first is the key. `--replace` discards a table that exists. |
| `show DB [TABLE]` | Prints a table as CSV, or lists the tables. |
| `run DB SCRIPT` | Runs the script in both orders from the same rows, and saves what most-blocking order commits. `--dry-run` saves nothing, `--trace` prints each step, `--limit` sets the default waiting limit (100 ticks), and `--top` the length of each list (10). |

It exits with 1 for a mistake in a script, a CSV file or a table's name, with 2 for a wrong option or
a file that's damaged or can't be used, and with 3 if the work was done but its output was lost.

## Scripts

    transaction checkout at 5 times 3 every 2 limit 50
      update products mug|pot stock -= 1 for 2
      check products mug|pot stock >= 0
      insert orders web-$n sku = mug|pot, status = "on hold"
      work for 6  # charge the card
    commit

This starts 3 copies, at ticks 5, 7 and 9. Everything after the name is optional, and `limit` is how
many ticks a copy waits for a lock before it takes priority. A block ends with `commit` or
`rollback`. In a key or a value, `$n` is the copy's number, the copies take `a|b|c` in turn, and
quotes keep spaces and symbols as they are.

A statement takes 1 tick once it has its lock, or N with `for N`. Locks are kept to the end.

| Statement | Lock | Rolls its transaction back if |
|-|-|-|
| `read TABLE KEY` | shared | |
| `check TABLE KEY COLUMN >= VALUE`, or `=` `!=` `<` `<=` `>` | shared | it's false, or there's no row |
| `lock TABLE KEY` | exclusive | |
| `insert TABLE KEY COLUMN = VALUE, …` | exclusive | the row exists |
| `update TABLE KEY COLUMN = VALUE, …`, or `+=` `-=` | exclusive | there's no row |
| `delete TABLE KEY` | exclusive | there's no row |
| `work` | none | |

NOTES.md has the finer points, such as ties and deadlocks.

## Storage and size

A table is a few sorted files of checksummed blocks, which are merged as they pile up. A run reads
just the blocks that it needs, and takes effect by replacing one manifest file. A million rows load
in about 2 seconds, and a million uncontested transactions take about 8 seconds and 1.5 GB. Time
grows with the square of a queue's length: 20,000 waiters for one row take up to 3 seconds.

## What's proved, and what's only tested

Proved:
- When nobody has reached a waiting limit, the choice falls on a candidate that no other beats for
  transactions blocked. Otherwise a waiter at its limit is chosen, and no later waiter is chosen over
  one. Counting from the right members of each candidate, breaking ties, and the engine's acting on
  the choice are only tested.
- The transactions counted as blocked are exactly those that wait directly or indirectly, each once.
- The ticks blamed on statements add up exactly to the waits that a run recorded, and are ranked
  worst first. Recording the waits, finding the statement to blame and printing are only tested.
- A lock that's held for writing has at most one holder, and a statement that takes a shared lock
  doesn't change its row.
- `run` commits nothing in a dry run, and the rows that it hands on for saving are those of the
  most-blocking run.

Checked on every run: each statement holds its lock when it takes effect, every transaction ends,
and each block and manifest that's read matches its checksum.

Only tested:
- Endings, rows, waiting and blame match a separate tick-by-tick model, on generated workloads.
- The rows end up as if the committed transactions had run one at a time.
- A command's changes are all or nothing across kills, power losses and disk failures, and commands
  that overlap act as if they took turns.
- Reading scripts and CSV files, and the report's text.
