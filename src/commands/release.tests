// Letting go of a row early.
import server/scenarios
import ../main { expect_run, usual_stock }

test "a released row goes to its waiter at once" with scenarios {
  text = """
    transaction stocktake
      read products tea
      release products tea
      work for 40
    commit
    transaction buy at 1
      update products tea stock -= 1
    commit
    """

  output = """
     1  stocktake  line 2: products tea is [500]
     1  buy        line 7: waits for products tea
     2  stocktake  line 3: releases products tea
     2  buy        gets products tea after 1 tick: blocking 0
     3  buy        line 7: products tea is [499]
     3  buy        commits
    42  stocktake  commits

                         most blocking  first come
    Committed                        2           2
    Rolled back                      0           0
      in a deadlock                  0           0
    Ticks spent waiting              1           1
    Longest wait                     1           1
    Last tick                       42          42

    Both orders spent the same time waiting.

    Mean ticks from start to end (and waiting)
    transaction  copies  most blocking  first come
    buy               1      2.0 (1.0)   2.0 (1.0)
    stocktake         1     42.0 (0.0)  42.0 (0.0)

    Statements to blame for the waiting
    ticks   share  first come  mostly holding  statement
        1  100.0%           1  products tea    stocktake:3 release products tea
        1  100.0%           1                  in all

    Saved changes to 1 row.

    """

  expect_run(text, "--trace", "mug,500 pot,1 tea,499", output)
}

test "a release keeps the copy's other locks, and is blamed while it runs" with scenarios {
  text = """
    transaction gift
      update products mug stock -= 1
      update products tea stock -= 1
      release products tea for 2
      work for 6
    commit
    transaction buy at 2
      update products tea stock -= 10
    commit
    transaction browse at 3
      read products mug
    commit
    """

  output = """
     1  gift    line 2: products mug is [499]
     2  gift    line 3: products tea is [499]
     2  buy     line 8: waits for products tea
     3  browse  line 11: waits for products mug
     4  gift    line 4: releases products tea
     4  buy     gets products tea after 2 ticks: blocking 0
     5  buy     line 8: products tea is [489]
     5  buy     commits
    10  gift    commits
    10  browse  gets products mug after 7 ticks: blocking 0
    11  browse  line 11: products mug is [499]
    11  browse  commits

                         most blocking  first come
    Committed                        3           3
    Rolled back                      0           0
      in a deadlock                  0           0
    Ticks spent waiting              9           9
    Longest wait                     7           7
    Last tick                       11          11

    Both orders spent the same time waiting.

    Mean ticks from start to end (and waiting)
    transaction  copies  most blocking  first come
    browse            1      8.0 (7.0)   8.0 (7.0)
    buy               1      3.0 (2.0)   3.0 (2.0)
    gift              1     10.0 (0.0)  10.0 (0.0)

    Statements to blame for the waiting
    ticks   share  first come  mostly holding  statement
        6   66.7%           6  products mug    gift:5 work for 6
        3   33.3%           3  products tea    gift:4 release products tea for 2
        9  100.0%           9                  in all

    Saved changes to 2 rows.

    """

  expect_run(text, "--trace", "mug,499 pot,1 tea,489", output)
}

test "a reader's release leaves the other readers their locks" with scenarios {
  text = """
    transaction stocktake times 2
      read products tea
      work for 2
      release products tea|mug
      work for 5
    commit
    transaction audit
      read products tea for 11
      release products tea
      work for 20
    commit
    transaction buy at 1
      check products tea stock >= 1
      update products tea stock -= 100
    commit
    """

  output = """
     1  stocktake#1  line 2: products tea is [500]
     1  stocktake#2  line 2: products tea is [500]
     2  buy          line 13: products tea is [500]
     2  buy          line 14: waits for products tea
     4  stocktake#1  line 4: releases products tea
     4  stocktake#2  line 4: doesn't hold products mug
     9  stocktake#1  commits
     9  stocktake#2  commits
    11  audit        line 8: products tea is [500]
    12  audit        line 9: releases products tea
    12  buy          gets products tea after 10 ticks: the other readers have gone
    13  buy          line 14: products tea is [400]
    13  buy          commits
    32  audit        commits

                         most blocking  first come
    Committed                        4           4
    Rolled back                      0           0
      in a deadlock                  0           0
    Ticks spent waiting             10          10
    Longest wait                    10          10
    Last tick                       32          32

    Both orders spent the same time waiting.

    Mean ticks from start to end (and waiting)
    transaction  copies  most blocking   first come
    buy               1    12.0 (10.0)  12.0 (10.0)
    stocktake         2      9.0 (0.0)    9.0 (0.0)
    audit             1     32.0 (0.0)   32.0 (0.0)

    Statements to blame for the waiting
    ticks   share  first come  mostly holding  statement
        9   90.0%           9  products tea    audit:8 read products tea for 11
        1   10.0%           1  products tea    audit:9 release products tea
       10  100.0%          10                  in all

    Saved changes to 1 row.

    """

  expect_run(text, "--trace", "mug,500 pot,1 tea,400", output)
}

test "each order chooses who gets a released row" with scenarios {
  text = """
    transaction restock
      lock products tea for 5
      release products tea
      work for 30
    commit
    transaction buy at 1
      update products tea stock -= 1 for 4
    commit
    transaction gift at 1
      update products mug stock -= 1
      update products tea stock -= 1
    commit
    transaction browse at 2 times 3
      read products mug
    commit
    """

  output = """
     1  buy       line 7: waits for products tea
     2  gift      line 10: products mug is [499]
     2  gift      line 11: waits for products tea
     2  browse#1  line 14: waits for products mug
     2  browse#2  line 14: waits for products mug
     2  browse#3  line 14: waits for products mug
     5  restock   line 2: products tea is [500]
     6  restock   line 3: releases products tea
     6  gift      gets products tea after 4 ticks: blocking 3
     7  gift      line 11: products tea is [499]
     7  gift      commits
     7  browse#1  gets products mug after 5 ticks: blocking 0
     7  browse#2  gets products mug after 5 ticks: blocking 0
     7  browse#3  gets products mug after 5 ticks: blocking 0
     7  buy       gets products tea after 6 ticks: blocking 0
     8  browse#1  line 14: products mug is [499]
     8  browse#1  commits
     8  browse#2  line 14: products mug is [499]
     8  browse#2  commits
     8  browse#3  line 14: products mug is [499]
     8  browse#3  commits
    11  buy       line 7: products tea is [498]
    11  buy       commits
    36  restock   commits

                         most blocking  first come
    Committed                        6           6
    Rolled back                      0           0
      in a deadlock                  0           0
    Ticks spent waiting             25          40
    Longest wait                     6           9
    Last tick                       36          36

    Most-blocking order waited 15 ticks (37.5%) less than first-come order.

    Mean ticks from start to end (and waiting)
    transaction  copies  most blocking  first come
    browse            3      6.0 (5.0)  10.0 (9.0)
    buy               1     10.0 (6.0)   9.0 (5.0)
    gift              1      6.0 (4.0)  10.0 (8.0)
    restock           1     36.0 (0.0)  36.0 (0.0)

    Statements to blame for the waiting
    ticks   share  first come  mostly holding  statement
       16   64.0%          16  products tea    restock:2 lock products tea for 5
        5   20.0%           5  products tea    restock:3 release products tea
        4   16.0%           3  products mug    gift:11 update products tea stock -= 1
        0    0.0%          16                  buy:7 update products tea stock -= 1 for 4
       25  100.0%          40                  in all

    This was a dry run, so nothing was saved.

    """

  expect_run(text, "--trace --dry-run", usual_stock, output)
}

test "releasing a row that isn't held only takes its ticks" with scenarios {
  text = """
    transaction look times 2 every 1
      read products tea|pot
      release products tea|pot
      release products tea|pot for 3
      work
    commit
    """

  output = """
    1  look#1  line 2: products tea is [500]
    2  look#1  line 3: releases products tea
    2  look#2  line 2: products pot is [1]
    3  look#2  line 3: releases products pot
    5  look#1  line 4: doesn't hold products tea
    6  look#1  commits
    6  look#2  line 4: doesn't hold products pot
    7  look#2  commits

                         most blocking  first come
    Committed                        2           2
    Rolled back                      0           0
      in a deadlock                  0           0
    Ticks spent waiting              0           0
    Longest wait                     0           0
    Last tick                        7           7

    Both orders spent the same time waiting.

    Mean ticks from start to end (and waiting)
    transaction  copies  most blocking  first come
    look              2      6.0 (0.0)   6.0 (0.0)

    No transaction waited for a lock.

    Saved changes to 0 rows.

    """

  expect_run(text, "--trace", usual_stock, output)
}
