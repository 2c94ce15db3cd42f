// Trying again after a deadlock.
import server/scenarios
import ../main { expect_run, usual_stock }

test "the loser of a deadlock tries again, and its change is saved once" with scenarios {
  text = """
    transaction buy times 2 every 1 retry 1 pause 2
      check products tea stock >= 1
      work for 3
      update products tea stock -= $n
    commit
    """

  output = """
     1  buy#1  line 2: products tea is [500]
     2  buy#2  line 2: products tea is [500]
     4  buy#1  line 4: waits for products tea
     5  buy#2  line 4: rolls back: deadlock
     5  buy#1  gets products tea after 1 tick: the other readers have gone
     6  buy#1  line 4: products tea is [499]
     6  buy#1  commits
     7  buy#2  starts try 2
     8  buy#2  line 2: products tea is [499]
    12  buy#2  line 4: products tea is [497]
    12  buy#2  commits

                         most blocking  first come
    Committed                        2           2
    Rolled back                      0           0
      in a deadlock                  0           0
    Ticks spent waiting              1           1
    Longest wait                     1           1
    Last tick                       12          12

    Both orders spent the same time waiting.

    Mean ticks from start to end (and waiting)
    transaction  copies  most blocking  first come
    buy               2      8.5 (0.5)   8.5 (0.5)

    Statements to blame for the waiting
    ticks   share  first come  mostly holding  statement
        1  100.0%           1  products tea    buy:3 work for 3
        1  100.0%           1                  in all

    Retries after a deadlock (and ticks lost)
    most blocking  first come  rival  statement
            1 (6)       1 (6)  buy:4  buy:4 update products tea stock -= $n

    Saved changes to 1 row.

    """

  expect_run(text, "--trace", "mug,500 pot,1 tea,497", output)
}

test "a retry that finds the last item gone saves nothing" with scenarios {
  text = """
    transaction buy times 2 every 1 retry 5
      insert products hold-$n stock = 1
      check products pot stock >= 1
      work for 3
      update products pot stock -= 1
    commit
    """

  output = """
                         most blocking  first come
    Committed                        1           1
    Rolled back                      1           1
      in a deadlock                  0           0
    Ticks spent waiting              1           1
    Longest wait                     1           1
    Last tick                        9           9

    Both orders spent the same time waiting.

    Mean ticks from start to end (and waiting)
    transaction  copies  most blocking  first come
    buy               2      7.5 (0.5)   7.5 (0.5)

    Statements to blame for the waiting
    ticks   share  first come  mostly holding  statement
        1  100.0%           1  products pot    buy:4 work for 3
        1  100.0%           1                  in all

    Retries after a deadlock (and ticks lost)
    most blocking  first come  rival  statement
            1 (6)       1 (6)  buy:5  buy:5 update products pot stock -= 1

    Rollbacks
    count  first come  cause             statement
        1           1  the check failed  buy:3 check products pot stock >= 1

    Saved changes to 2 rows.

    """

  expect_run(text, "", "hold-1,1 mug,500 pot,0 tea,500", output)
}

test "a copy that runs out of retries is rolled back" with scenarios {
  text = """
    transaction buy times 6 every 2 retry 2 pause 3
      insert products sale-$n stock = $n
      check products mug stock >= 1
      work for 3
      update products mug stock -= 1
    commit
    """

  output = """
                         most blocking  first come
    Committed                        5           5
    Rolled back                      1           1
      in a deadlock                  1           1
    Ticks spent waiting             16          16
    Longest wait                     3           3
    Last tick                       35          35

    Both orders spent the same time waiting.

    Mean ticks from start to end (and waiting)
    transaction  copies  most blocking  first come
    buy               6     19.3 (2.7)  19.3 (2.7)

    Statements to blame for the waiting
    ticks   share  first come  mostly holding  statement
       12   75.0%          12  products mug    buy:4 work for 3
        4   25.0%           4  products mug    buy:5 update products mug stock -= 1
       16  100.0%          16                  in all

    Retries after a deadlock (and ticks lost)
    most blocking  first come  rival  statement
           7 (66)      7 (66)  buy:5  buy:5 update products mug stock -= 1

    Rollbacks
    count  first come  cause     statement
        1           1  deadlock  buy:5 update products mug stock -= 1

    Saved changes to 6 rows.

    """

  expect_run(text, "", "mug,495 pot,1 sale-1,1 sale-2,2 sale-3,3 sale-4,4 sale-5,5 tea,500", output)
}

test "the two orders may retry differently, and --top shortens the list" with scenarios {
  text = """
    transaction gift times 4 every 5 retry 3 pause 2
      update products mug stock -= 1
      work for 2
      update products tea stock -= 1
    commit
    transaction set at 1 times 4 every 4 retry 3
      update products tea stock -= 1
      work for 2
      update products mug stock -= 1
    commit
    transaction browse times 8 every 2
      read products tea|mug for 2
    commit
    """

  output = """
                         most blocking  first come
    Committed                       16          15
    Rolled back                      0           1
      in a deadlock                  0           1
    Ticks spent waiting            133         249
    Longest wait                    14          20
    Last tick                       46          61

    Most-blocking order waited 116 ticks (46.6%) less than first-come order.
    They committed different transactions, so they didn't do the same work.

    Mean ticks from start to end (and waiting)
    transaction  copies  most blocking   first come
    set               4    29.0 (18.5)  42.5 (28.0)
    2 more

    Statements to blame for the waiting
    ticks   share  first come  mostly holding  statement
       46   34.6%          92  products tea    set:8 work for 2
       87   65.4%         157                  6 more
      133  100.0%         249                  in all

    Retries after a deadlock (and ticks lost)
    most blocking  first come  rival   statement
           6 (73)     9 (129)  gift:4  set:9 update products mug stock -= 1
                                       1 more

    Rollbacks
    count  first come  cause     statement
        0           1  deadlock  set:9 update products mug stock -= 1

    This was a dry run, so nothing was saved.

    """

  expect_run(text, "--top 1 --dry-run", usual_stock, output)
}
