# Notes

## Open questions about the spec
None.

## Rules that must always hold
1. The candidate blocking the most transactions gets the lock, unless a waiter has reached its
   waiting limit. Nobody who asked later is ever chosen over such a waiter.
2. A transaction that's blocked along two paths is counted once.
3. The ticks blamed on statements add up exactly to the ticks spent waiting, over every try.
4. A writer never shares a row, so the rows end up as if the committed transactions had run one at
   a time. A transaction that's rolled back leaves no trace.
5. Every transaction ends. Nobody waits forever.
6. After a crash, the stored rows have all of a command's changes or none, and all of them if it
   succeeded. Damaged files are refused, and never read as rows.
7. The first-come run is only a comparison, and never changes the stored rows.
8. A key reads as the row that was last saved for it, however its table's segments have been merged.
   A deleted row never comes back.
9. A file is only removed if the store gave out its name, and no table uses it any longer.
10. A script with more than 5,000,000 statements, counting every copy and every retry that it's
    allowed, is refused before anything runs, however large its numbers are. A script within that
    is never refused for its size.
11. However often a copy is tried, its changes are saved once if it commits, and otherwise not at
    all.
12. A copy is tried again exactly when it loses a deadlock and has a retry left. "Committed" and
    "Rolled back" add up to the number of copies.
13. A lock that's released goes to the same choice of waiters as one that's freed by a commit.
14. A run in which a `release` breaks rule 4 or 11, in either order, is refused and saves nothing.
15. A `#` inside a word never cuts a statement short.

## Other rules
- The waiting readers compete as one batch, since no smaller batch could block more transactions.
- A candidate doesn't count itself. Five readers who block nobody lose to a writer who blocks one
  transaction. A tie goes to the candidate that has waited longest.
- A waiting limit is measured on one wait for one lock. If several waiters have reached theirs, the
  one that asked first goes first. The limit isn't a timeout.
- A wait's root cause is the statement that's running at the head of the chain of waits, tick by
  tick. Where readers share a lock, the chain goes through the last one to let go, since hurrying
  the others wouldn't have shortened the wait.
- "Mostly holding" is the row that accounts for the most of a statement's blame, over all of its
  copies and tries. A tie goes to the row that the script uses first.
- In a deadlock, the transaction whose request would close the circle is rolled back, however many
  retries anyone has used or has left. If it has none left, that's its end. So the two orders may
  commit different work, and the report says when they do.
- A retry keeps its copy's place in the script's order, but joins a queue at the back.
- `pause` is accepted with `retry 0`, and then does nothing.
- The list of retries goes by most ticks lost in most-blocking order, then by the statement's line,
  then by the rival's.
- A reader doesn't join a shared lock while anyone is queued for it, in either order. It then waits
  for the lock's holders, which counts when looking for a deadlock.
- A reader who wants to write gets the lock as soon as it's the only holder, whoever is queued. The
  lock hasn't freed up, so that isn't a choice under rule 1. Everyone who was queued until then is
  charged to the last of the other readers.
- A reader at its limit brings along the readers who asked before the first writer at its limit.
- The report's handovers are the times that a lock with waiters freed up in most-blocking order. A
  batch of readers is one handover, and a reader who goes on to write isn't one.
- First-come order serves the head of the queue, with the readers directly behind it if it's a
  reader. It ignores limits.
- Within a tick, statements finish before others begin, and otherwise the script's order decides.
- A statement takes effect, or fails, when its ticks are up. Ending a transaction takes no time.
- A copy that has released a row may lock it again, and then asks like any newcomer.
- A run is refused if a try is undone after another transaction's statement has seen its change,
  even by `read` or `lock`. Every `insert`, `update` and `delete` counts as a change.
- A run with `release` is also refused unless its commits, replayed one at a time, all pass and
  leave the same rows. One order is tried: that in which they checked and changed each row, and
  where that makes a circle, the order of committing. What `read` and `lock` saw doesn't count.
- If both orders are harmed, the message is about most-blocking order. A refused dry run exits with
  1 even if its output is lost, and then says that too.
- A key can be locked whether or not its row exists.
- Cells are text, and `=` and `!=` compare it exactly. The other comparisons, `+=` and `-=` need
  64-bit whole numbers, and roll the transaction back for anything else or on overflow.
- A column that an `insert` doesn't name is empty. Keys can't be empty or be changed.
- `show` lists keys that are all digits first, shortest first, and then the rest by their bytes.
- A script with a mistake is refused before anything runs, as is one whose ticks might not add up
  within 64 bits. That supposes that every copy uses all of its retries, and that no two tries or
  pauses overlap. One that's also too large may be refused for either reason.
- A database may share its folder, but it takes the names `manifest`, and `1.rows`, `2.rows` and so
  on in turn. A file that already has the next name is written over, since it looks like what a
  crash leaves.
- Damage is noticed in the blocks that a command reads, so a run that needs none of them succeeds.
- A command that changes a database waits for any other that's using it.
