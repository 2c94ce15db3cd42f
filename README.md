# locknext

locknext shows whether lock queues are what's slowing a set of transactions, such as a shop's
checkout, and which statements are to blame. You write a script of timed transactions, and it runs
them on tables that it keeps in files.

When a lock frees up, it goes to the waiters who are blocking the most transactions, unless someone
has reached a waiting limit. The report compares that order with first-come order, and charges every
tick of waiting to the statement that was its root cause.

## Running it

From the top of the project, these commands build the program, load a small shop, run its checkouts
and show the stock that's left:

    stet build
    tmp/main load tmp/shop products examples/products.csv
    tmp/main load tmp/shop orders examples/orders.csv
    tmp/main run tmp/shop examples/checkout.txt --top 2
    tmp/main show tmp/shop products

The run prints:

                         most blocking  first come
    Committed                      402         402
    Rolled back                      0           0
      in a deadlock                  0           0
    Ticks spent waiting           3688        4597
    Longest wait                    90          46
    Last tick                      599         599

    Most-blocking order waited 909 ticks (19.8%) less than first-come order.

    Mean ticks from start to end (and waiting)
    transaction   copies  most blocking   first come
    tea_checkout      60    38.9 (35.9)  23.7 (20.7)
    browse           300      5.1 (4.1)   10.0 (9.0)
    2 more

    Statements to blame for the waiting
    ticks   share  first come  mostly holding  statement
     1820   49.3%        2172  products tea    gift_checkout:7 work for 6  # charge the card
      647   17.5%         647  products tea    stocktake:22 work for 40  # build the spreadsheet
     1221   33.1%        1778                  8 more
     3688  100.0%        4597                  in all

    Saved changes to 104 rows.

So half of the waiting comes from charging the card, on line 7, while the tea row is locked.

The report may also say "A waiter had reached its limit at 150 of 199 handovers." Such a waiter goes
first, but it may have won anyway, so a higher limit may change nothing. The line is left out if
there was no such handover.

| Command | What it does |
|-|-|
| `load DB TABLE CSV` | Stores a CSV file as a table in the folder DB. The header names the columns, and the first is the key. `--replace` discards a table that exists. |
| `show DB [TABLE]` | Prints a table as CSV, or lists the tables. |
| `run DB SCRIPT` | Runs the script in both orders from the same rows, and saves what most-blocking order commits. `--dry-run` saves nothing, `--trace` prints each step, `--limit` sets the default waiting limit (100 ticks), and `--top` the length of each list (10). |

It exits with 1 for a mistake in a script, a CSV file or a table's name, or for a release that comes
too early. It exits with 2 for a wrong option or a file that's damaged or can't be used, and with 3
if the work was done but its output was lost.

## Scripts

    transaction checkout at 5 times 3 every 2 limit 50
      update products mug|pot stock -= 1 for 2
      check products mug|pot stock >= 0
      insert orders web-$n sku = mug|pot, status = "on hold"
      work for 6  # charge the card
    commit

This starts 3 copies, at ticks 5, 7 and 9. Everything after the name is optional, and `limit` is how
many ticks a copy waits for a lock before it takes priority. A block ends with `commit` or
`rollback`. In a key or a value, `$n` is the copy's number, the copies take `a|b|c` in turn, and
quotes keep spaces and symbols as they are.

A value is plain text apart from `$n` and `|`. So `stock = stock-1` saves the letters `stock-1`, and
in the first copy `$name` saves `1ame`. To do arithmetic, use `+=` or `-=`.

A waiter at its limit only takes priority when the lock frees up. So a reader who holds the row and
goes on to write it passes that waiter.

Outside quotes, `#` starts a comment only at the start of a line, or after a space or tab. Any other
`#` that's outside quotes and comments is a mistake, and the script is refused before anything runs.
So write `"1#2"` for the key 1#2.

A statement takes 1 tick once it has its lock, or N with `for N`. Locks are kept to the end, unless
they're released.

| Statement | Lock | Rolls its transaction back if |
|-|-|-|
| `read TABLE KEY` | shared | |
| `check TABLE KEY COLUMN >= VALUE`, or `=` `!=` `<` `<=` `>` | shared | it's false, or there's no row |
| `lock TABLE KEY` | exclusive | |
| `insert TABLE KEY COLUMN = VALUE, …` | exclusive | the row exists |
| `update TABLE KEY COLUMN = VALUE, …`, or `+=` `-=` | exclusive | there's no row |
| `delete TABLE KEY` | exclusive | there's no row |
| `release TABLE KEY` | lets go of it | |
| `work` | none | |

A script may have at most 5,000,000 statements, counting each once for every copy of its
transaction, whether or not it's reached. With `retry N`, a copy counts N + 1 times, whether or not
it retries. `commit` and `rollback` don't count. A larger one is refused before anything runs, at
the `transaction` line of the first block that takes it over.

NOTES.md has the finer points, such as ties and deadlocks.

## Letting go of a row early

`release` never waits. When its ticks are up, the copy lets go of its lock on that row, shared or
exclusive, and keeps its others. The row's waiters are served as they are when a holder ends. If the
copy doesn't hold the row, the statement only takes its ticks. `--trace` shows it as
`releases products tea` or `doesn't hold products tea`.

examples/release.txt is the shop with `release products tea` before charging the card, and before
building the spreadsheet. It inserts the same orders as checkout.txt, so give it fresh tables:

    tmp/main load tmp/early products examples/products.csv
    tmp/main load tmp/early orders examples/orders.csv
    tmp/main run tmp/early examples/release.txt --top 2

| Ticks spent waiting | most blocking | first come |
|-|-|-|
| checkout.txt | 3688 | 4597 |
| release.txt | 425 | 425 |

That saves 88% of the waiting in most-blocking order, and 91% in first-come order. All 402 copies
still commit, and leave the same rows. Most of what's left is waiting for the gift's other item:

    Statements to blame for the waiting
    ticks   share  first come  mostly holding  statement
      298   70.1%         298  products mug    gift_checkout:8 work for 6  # charge the card
       46   10.8%          46  products tea    gift_checkout:7 release products tea
       81   19.1%          81                  4 more
      425  100.0%         425                  in all

**A release can come too early.** The run is refused, and saves nothing, if in either order:
- a copy releases a row that it changed, another sees the change, and the first is then rolled back
  or retried; or
- the commits don't pass, or leave other rows, when they're replayed one at a time. That happens if
  two buyers each check the last item, release it, and then both take it.

Neither happens if each block's releases come after its last statement that takes a lock, and it
ends with `commit`, as in the shop. The "last statement that takes a lock" includes one on a row
that the copy already holds, such as a `check` of a row that it has updated.

Not every harm is refused. Another transaction's `check` may fail on a released, half-done value,
and that run is still saved. If a recount sets the stock to 0, releases it and later sets it to 500,
then a sale that checks the stock in between is rolled back.

A refused run prints no trace or report. To see what happened, add `--dry-run`. That prints all that
any dry run does, for both orders as they ran, and then gives the refusal and exits with 1.

## Trying again after a deadlock

The loser of a deadlock is rolled back for good, unless its block asks for retries. This is from
examples/retry.txt, where it starts on line 3:

    transaction checkout times 200 every 5 retry 3 pause 4
      check products tea stock >= 1
      work for 6  # charge the card
      update products tea stock -= 1
    commit

`retry 3` lets each copy start again up to 3 times. `pause 4` starts its first retry 4 ticks after
the deadlock, its second 8 ticks after the next one, and its third 12. The pause is 1 by default,
and can't be given without `retry`.

Only a deadlock is retried. The lost try is undone and its locks are freed at once. The next starts
from the first statement, on the rows as they then are, with the same `$n`, choices, limit and place
in the script's order. `--trace` shows it as `starts try 2`.

If either order retried, the report has one more list, before Rollbacks. On the shop,
`tmp/main run tmp/shop examples/retry.txt --dry-run` prints these:

    Retries after a deadlock (and ticks lost)
    most blocking  first come  rival       statement
       589 (9567)  589 (9567)  checkout:6  checkout:6 update products tea stock -= 1

    Rollbacks
    count  first come  cause     statement
      115         115  deadlock  checkout:6 update products tea stock -= 1

So the update on line 6 led to 589 retries, which lost 9,567 ticks, and 115 copies still ran out.
- The statement is the one whose request closed the circle.
- The rival is a holder of the requested row whom the loser was blocking, directly or indirectly,
  with the line at which it was waiting. Of several, it's the first by block and then by copy.
- A retry loses the ticks from the undone try's start to the next try's start. A deadlock with no
  retry left is only listed under Rollbacks.

The counts of commits and rollbacks have each copy once, by its last try. A copy's time runs from
its first start to its last try's end. Waiting, blame and handovers include every try. A pause isn't
waiting, and nothing is blamed for it.

## The database's folder

A table is a few sorted files of checksummed blocks, which are merged as they pile up. A run reads
just the blocks that it needs, and takes effect by replacing one manifest file.

A database may share its folder with other files, but **the names `manifest` and `<digits>.rows`
there are the database's own.** A file of yours that has such a name may be written over or removed.

New files of rows don't take the old files' permissions. To keep the rows private, make the folder
private, as with `chmod 700 tmp/shop`.

## Time and memory

Most runs take time and memory about in proportion to their size.

| Job | Rough cost |
|-|-|
| Loading a million rows | 2 seconds |
| A million uncontested transactions | 8 seconds and 1.5 GB |
| A line of 50,000 orders that each wait for the one before | 1 second |
| A stocktake that waits at each of 300,000 rows | 2 seconds |

A script at the limit of 5,000,000 statements needs several gigabytes. Long keys and wide rows take
more than this, and the limit doesn't bound those.

| Script at the limit | Rough memory |
|-|-|
| Copies that share one row | 2 GB |
| Copies that each insert a short row | 4 GB, or 6 GB with `--trace` |
| Copies that use `release`, whose run is recorded to be checked | up to 4.4 GB without `--trace` |
| Separate blocks that each insert a short row | 7 GB, or 9 GB with `--trace` |

A few kinds of script are slow for their size:
- **Long queues.** Time grows with the square of a queue's length. With no waiting limit in reach,
  20,000 waiters for one row take about 2 seconds, and 10,000 who block 10,000 more take about 7.
- **Overlapping crowds.** Time grows with the cube if the waiters all block one crowd, and each also
  blocks a different set of shared rows. A thousand of those take about 5 seconds.
- **Many retries.** Each retry joins its queues afresh, so 2,000 transactions that queue for two
  rows and retry 600,000 times in all take about 20 seconds.
- **Many releases by one copy.** A `release` looks through the rows that its copy holds, so locking
  100,000 rows and then releasing each takes about 4 seconds.
- **Many contests.** Until a waiting limit is reached, each choice between candidates counts
  everyone whom they block. So a stocktake that beats a rival to each of 20,000 rows, and keeps them
  all waiting, takes about 9 seconds.
- **Traced lines of waits.** With `--trace`, a handover to an only candidate is counted in the same
  way. So a traced line of 20,000 orders with no limit in reach takes about 7 seconds.

## What's proved

`stet prove --thorough` proves these for every input. The proofs are about calls that return, so
they don't rule out a panic or a run that never ends.

- **Who gets a lock.** The candidates are each waiting writer, and the waiting readers as one batch.
  When nobody has reached a waiting limit, the one that blocks the most is chosen, and in a tie the
  one that asked first. Otherwise a waiter at its limit is chosen, and no later waiter is chosen
  over one. First-come order passes nobody. The engine hands every freed lock that has waiters to
  the chosen candidate alone, before anyone else can ask for it.
- **Counted once.** A candidate's count is the number of different transactions that wait, directly
  or indirectly, for any of its members. That goes for a batch of readers too.
- **Blame adds up.** The ticks blamed on statements equal the ticks that passed while transactions
  were in lock queues. No count of waiters goes below zero, and every charge is positive. No
  statement is ranked twice, and the worst is first.
- **The row mostly held.** A statement's ticks by row add up to its charge, and the row that's
  picked has the most of them.
- **Locks.** A lock only lets a transaction write if that's its only holder, and a statement that
  takes a shared lock doesn't change its row. A request is granted at once if nobody else holds the
  row, or if it's to read a row that's only being read and has no queue. One that isn't granted is a
  deadlock exactly when it would wait for a transaction that it's blocking.
- **Releases.** A lock that a `release` frees is passed on by the same rule as at a commit, and no
  other row's lock is touched. Taking one holder off a row leaves its other holders in place. Rows
  are only saved if their run has passed the check for a release that comes too early.
- **Retries.** A copy is tried again exactly when its request is a deadlock and it has had fewer
  retries than its block allows. With none left, it ends. Its kth retry is scheduled k pauses later,
  from its first statement. The rival that's found is the first of the row's holders whom the loser
  is blocking.
- **Undoing a try for a retry.** A try remembers how each row was before it changed it. A retry puts
  all of those back, changes no other row and starts with nothing to undo.
- **The newest row.** Looking up a key and listing a table both give the row that was saved last.
  Merging a run's changes with a table's files gives the changed keys their new rows, and loses,
  alters or brings back no other. This supposes that each file was written in key order, and is read
  as it was written. The rows from a load or a merge are in key order, and decode as they were
  encoded.
- **What's saved.** A dry run saves nothing. Any other run that succeeds has handed over for saving
  exactly the rows that the most-blocking run changed. A command's change takes effect in one step,
  by replacing the manifest. It writes no rows after that, and removes no file before it. It only
  removes a `.rows` file whose number the database has given out, and that no table uses. A command
  that can't open or read a file of rows fails without saving its change.
- **A script's size.** A script that's accepted has at most 5,000,000 statements, counting every
  copy and retry, and no more than that are written out to be run.

## What's checked on every run

These aren't proved, but a command that finds one of them false saves nothing.

- Each statement that needs a lock holds it when it takes effect, and a lock is only handed over
  when nobody else holds it.
- There are as many endings as copies, and no request is left in a queue.
- No wait ends before it began, and each chain of waits leads to a transaction that isn't waiting.
- Each block and manifest that's read matches its checksum.
- With `release`, no undone change was seen, and the commits replay one at a time.

## What's only tested

`stet test --thorough --scripts` runs the tests. Each module's are beside it in src/, those of whole
commands are in src/commands/, and the scripts in test/ try the built program on large inputs.

- **Whole runs.** Endings, retries, rows and each transaction's waiting match a separate
  tick-by-tick model, on generated workloads. Those are checked to reach limits, upgrades,
  deadlocks, repeated retries, contests that a release starts, and contests that two paths to one
  transaction decide.
- **Who's blamed.** The statement and row that each tick is charged to match that model. On longer
  chains and transactions, and on blocks with copies, they match going along every chain at every
  tick.
- **Holding locks.** Each statement asks for the right lock. A copy keeps that lock until a
  `release` of it has had its ticks or the try ends, and no longer.
- **The rows that a run leaves.** They end up as if the committed transactions had run one at a
  time, once each. A copy that's rolled back for good leaves no trace, and nor does an undone try.
- **The check on releases.** Both orders get it, and a run that passes has rows that some
  one-at-a-time order gives. Only one order is replayed, so where commits cross each other, a run
  may be refused that another order explains. A dry run prints its trace and report whether or not
  it's refused, and is refused just when a real run is.
- **Reading scripts and CSV files.** Limits, retries, pauses and comments are read as described
  above. A script within the size limit is never refused for its size, and a refusal names the right
  line.
- **The report and the trace.** They print the right words and numbers. The report's rivals, ticks
  lost and counts of handovers match the model's.
- **Storage.** Rows survive their trip through the files and the manifest, and are matched to the
  script's keys. A command's changes are all or nothing across kills, power losses and disk
  failures, and commands that overlap act as if they took turns.
- **Speed.** Large lines of waits and stocktakes, of more than 20 shapes, finish in seconds. Memory
  was only measured by hand.
