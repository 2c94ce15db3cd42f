# Notes

## Rules that must always hold
1. However a lock frees up, the candidate blocking the most transactions gets it, unless a waiter
   has reached its waiting limit. Nobody who asked later is ever chosen over such a waiter.
2. A transaction that's blocked along two paths is counted once.
3. The ticks blamed on statements add up exactly to the ticks spent waiting, over every try.
4. A writer never shares a row, so the rows end up as if the committed copies had run one at a time,
   once each, however often they were tried. A try that's rolled back leaves no trace.
5. A run in which a `release` breaks rule 4, in either order, is refused and saves nothing. If both
   orders are harmed, the message is about most-blocking order. There are two ways to be refused:
   - A try is undone after another transaction's statement has seen its change, even by `read` or
     `lock`. Every `insert`, `update` and `delete` counts as a change.
   - The commits, replayed one at a time, don't all pass and leave the same rows. One order is
     tried: that in which they checked and changed each row, and where that makes a circle, the
     order of committing. What `read` and `lock` saw doesn't count here.
6. Every copy ends, so "Committed" and "Rolled back" add up to the number of copies. Nobody waits
   forever.
7. A copy is tried again exactly when it loses a deadlock and has a retry left.
8. The first-come run is only a comparison, and never changes the stored rows.
9. After a crash, the stored rows have all of a command's changes or none, and all of them if it
   succeeded. Damaged files are refused, and never read as rows.
10. A key reads as the row that was last saved for it, however its table's segments have been
    merged. A deleted row never comes back.
11. A file is only removed if the store gave out its name, and no table uses it any longer.
12. A script with more than 5,000,000 statements, counting every copy and every retry that it's
    allowed, is refused before anything runs, however large its numbers are. A script within that
    is never refused for its size.
13. A `#` inside a word never cuts a statement short.

## Other rules

### Who gets a lock
- A candidate doesn't count itself. Five readers who block nobody lose to a writer who blocks one
  transaction.
- A waiting limit is measured on one wait for one lock. If several waiters have reached theirs, the
  one that asked first goes first. The limit isn't a timeout.
- A reader at its limit brings along the readers who asked before the first writer at its limit.
- First-come order serves the head of the queue, with the readers directly behind it if it's a
  reader. It ignores limits.
- A reader doesn't join a shared lock while anyone is queued for it, in either order. It then waits
  for the lock's holders, which counts when looking for a deadlock.
- A reader who wants to write gets the lock as soon as it's the only holder, whoever is queued.
- A copy that retries, or locks a row again after releasing it, asks like any newcomer, and joins a
  queue at the back.
- In a deadlock, the transaction whose request would close the circle is rolled back, however many
  retries anyone has used or has left. So the two orders may commit different work, and the report
  says when they do.
- A key can be locked whether or not its row exists.

### Time
- Within a tick, statements finish before others begin, and otherwise the script's order decides.
- A statement takes effect, or fails, when its ticks are up. Ending a transaction takes no time.

### The report
- A wait's root cause is the statement that's running at the head of the chain of waits, tick by
  tick. Where readers share a lock, the chain goes through the last one to let go, since hurrying
  the others wouldn't have shortened the wait. If one of them waits to write, everyone who's queued
  until it gets the lock is charged to the last of the others.
- "Mostly holding" is the row that accounts for the most of a statement's blame, over all of its
  copies and tries. A tie goes to the row that the script uses first.
- The handovers are the times that a lock with waiters freed up in most-blocking order. A batch of
  readers is one handover, and a reader who goes on to write isn't one.
- The list of retries goes by most ticks lost in most-blocking order, then by the statement's line,
  then by the rival's.
- A refused dry run exits with 1 even if its output is lost, and then says that too.

### Scripts and rows
- A script with a mistake is refused before anything runs, as is one whose ticks might not add up
  within 64 bits. That supposes that every copy uses all of its retries, and that no two tries or
  pauses overlap. One that's also too large may be refused for either reason.
- `pause` is accepted with `retry 0`, and then does nothing.
- Cells are text, and `=` and `!=` compare it exactly. The other comparisons, `+=` and `-=` need
  64-bit whole numbers, and roll the transaction back for anything else or on overflow.
- A column that an `insert` doesn't name is empty. Keys can't be empty or be changed.
- `show` lists keys that are all digits first, shortest first, and then the rest by their bytes.

### Files
- A database takes the names `1.rows`, `2.rows` and so on in turn. A file that already has the next
  name is written over, since it looks like what a crash leaves.
- Damage is noticed in the blocks that a command reads, so a run that needs none of them succeeds.
- A command that changes a database waits for any other that's using it.
