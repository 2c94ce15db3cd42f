// Who gets each lock, and which statements are blamed for the waiting.
import server/scenarios
import ../main { expect_run, usual_stock }

test "a writer who waits behind three readers counts once for their batch" with scenarios {
  text = """
    transaction restock
      lock products tea for 10
    commit
    transaction compare times 3
      read products mug
      read products tea
    commit
    transaction gift at 1
      lock products pot
      lock products tea for 20
    commit
    transaction reprice at 3
      lock products mug
    commit
    transaction browse at 3 times 2
      read products pot
    commit
    """

  output = """
     1  compare#1  line 5: products mug is [100]
     1  compare#2  line 5: products mug is [100]
     1  compare#3  line 5: products mug is [100]
     1  compare#1  line 6: waits for products tea
     1  compare#2  line 6: waits for products tea
     1  compare#3  line 6: waits for products tea
     2  gift       line 9: products pot is [1]
     2  gift       line 10: waits for products tea
     3  reprice    line 13: waits for products mug
     3  browse#1   line 16: waits for products pot
     3  browse#2   line 16: waits for products pot
    10  restock    line 2: products tea is [100]
    10  restock    commits
    10  gift       gets products tea after 8 ticks: blocking 2
    30  gift       line 10: products tea is [100]
    30  gift       commits
    30  browse#1   gets products pot after 27 ticks: blocking 0
    30  browse#2   gets products pot after 27 ticks: blocking 0
    30  compare#1  gets products tea after 29 ticks: blocking 1
    30  compare#2  gets products tea after 29 ticks: blocking 1
    30  compare#3  gets products tea after 29 ticks: blocking 1
    31  compare#1  line 6: products tea is [100]
    31  compare#1  commits
    31  compare#2  line 6: products tea is [100]
    31  compare#2  commits
    31  compare#3  line 6: products tea is [100]
    31  compare#3  commits
    31  reprice    gets products mug after 28 ticks: blocking 0
    31  browse#1   line 16: products pot is [1]
    31  browse#1   commits
    31  browse#2   line 16: products pot is [1]
    31  browse#2   commits
    32  reprice    line 13: products mug is [100]
    32  reprice    commits

                         most blocking  first come
    Committed                        8           8
    Rolled back                      0           0
      in a deadlock                  0           0
    Ticks spent waiting            177         100
    Longest wait                    29          28
    Last tick                       32          32

    Most-blocking order waited 77 ticks (77.0%) more than first-come order.

    Mean ticks from start to end (and waiting)
    transaction  copies  most blocking   first come
    compare           3    31.0 (29.0)   11.0 (9.0)
    browse            2    28.0 (27.0)  29.0 (28.0)
    reprice           1    29.0 (28.0)    9.0 (8.0)
    gift              1     29.0 (8.0)   30.0 (9.0)
    restock           1     10.0 (0.0)   10.0 (0.0)

    Statements to blame for the waiting
    ticks   share  first come  mostly holding  statement
      120   67.8%          40  products tea    gift:10 lock products tea for 20
       56   31.6%          56  products tea    restock:2 lock products tea for 10
        1    0.6%           4  products mug    compare:6 read products tea
      177  100.0%         100                  in all

    This was a dry run, so nothing was saved.

    """

  stock = "mug,100 pot,1 tea,100"
  expect_run(text, "--dry-run --trace", stock, output, stock: stock)
}

test "a reader at its limit brings others along, but not past a writer at its limit"
    with scenarios {
  text = """
    transaction restock
      lock products tea for 10
    commit
    transaction patient at 1 limit 50
      lock products tea
    commit
    transaction look at 2
      read products tea
    commit
    transaction along at 3
      read products tea for 2
    commit
    transaction urgent at 4 limit 6
      lock products tea
    commit
    transaction late at 6
      read products tea
    commit
    """

  output = """
     1  patient  line 5: waits for products tea
     2  look     line 8: waits for products tea
     3  along    line 11: waits for products tea
     4  urgent   line 14: waits for products tea
     6  late     line 17: waits for products tea
    10  restock  line 2: products tea is [100]
    10  restock  commits
    10  look     gets products tea after 8 ticks: a waiting limit was reached
    10  along    gets products tea after 7 ticks: a waiting limit was reached
    11  look     line 8: products tea is [100]
    11  look     commits
    12  along    line 11: products tea is [100]
    12  along    commits
    12  urgent   gets products tea after 8 ticks: a waiting limit was reached
    13  urgent   line 14: products tea is [100]
    13  urgent   commits
    13  patient  gets products tea after 12 ticks: blocking 0
    14  patient  line 5: products tea is [100]
    14  patient  commits
    14  late     gets products tea after 8 ticks: a waiting limit was reached
    15  late     line 17: products tea is [100]
    15  late     commits

                         most blocking  first come
    Committed                        6           6
    Rolled back                      0           0
      in a deadlock                  0           0
    Ticks spent waiting             43          43
    Longest wait                    12           9
    Last tick                       15          15

    Both orders spent the same time waiting.
    A waiter had reached its limit at 3 of 4 handovers.

    Mean ticks from start to end (and waiting)
    transaction  copies  most blocking  first come
    patient           1    13.0 (12.0)  10.0 (9.0)
    look              1      9.0 (8.0)  10.0 (9.0)
    urgent            1      9.0 (8.0)  10.0 (9.0)
    late              1      9.0 (8.0)   9.0 (8.0)
    along             1      9.0 (7.0)  10.0 (8.0)
    restock           1     10.0 (0.0)  10.0 (0.0)

    Statements to blame for the waiting
    ticks   share  first come  mostly holding  statement
       34   79.1%          34  products tea    restock:2 lock products tea for 10
        6   14.0%           4  products tea    along:11 read products tea for 2
        2    4.7%           1  products tea    urgent:14 lock products tea
        1    2.3%           4  products tea    patient:5 lock products tea
       43  100.0%          43                  in all

    This was a dry run, so nothing was saved.

    """

  expect_run(text, "--dry-run --trace --limit 8", "tea,100", output, stock: "tea,100")
}

test "a stocktake's statements are each blamed for the sales behind them" with scenarios {
  reads = List.filled_by(6, at => "read products {at + 1}").join("\n")
  text = """
    transaction stocktake
    {reads}
    commit
    transaction sale at 1 times 6 every 1
      update products $n stock -= 1
    commit
    transaction restock at 20 times 6 every 2
      update products $n stock += 1 for 2
    commit
    transaction recount at 21
    {reads}
    commit
    """

  output = """
                         most blocking  first come
    Committed                       14          14
    Rolled back                      0           0
      in a deadlock                  0           0
    Ticks spent waiting             21          21
    Longest wait                     5           5
    Last tick                       33          33

    Both orders spent the same time waiting.

    Mean ticks from start to end (and waiting)
    transaction  copies  most blocking  first come
    sale              6      3.5 (2.5)   3.5 (2.5)
    recount           1     12.0 (6.0)  12.0 (6.0)
    stocktake         1      6.0 (0.0)   6.0 (0.0)
    restock           6      2.0 (0.0)   2.0 (0.0)

    Statements to blame for the waiting
    ticks   share  first come  mostly holding  statement
        6   28.6%           6  products 1      restock:13 update products $n stock += 1 for 2
        5   23.8%           5  products 1      stocktake:7 read products 6
        4   19.0%           4  products 1      stocktake:6 read products 5
        3   14.3%           3  products 1      stocktake:5 read products 4
        2    9.5%           2  products 1      stocktake:4 read products 3
        1    4.8%           1  products 1      stocktake:3 read products 2
       21  100.0%          21                  in all

    This was a dry run, so nothing was saved.

    """

  stock = "1,100 2,100 3,100 4,100 5,100 6,100"
  expect_run(text, "--dry-run", stock, output, stock: stock)
}

test "a line of orders is blamed on whichever is at its head" with scenarios {
  var text = ""
  for number in 1..=20 {
    text.add("transaction order{number} at {number}\ninsert products o{number} stock = 1\n")
    text.add("read products o{number - 1}\nwork for 6\ncommit\n")
  }

  output = """
                         most blocking  first come
    Committed                       20          20
    Rolled back                      0           0
      in a deadlock                  0           0
    Ticks spent waiting           1140        1140
    Longest wait                   114         114
    Last tick                      142         142

    Both orders spent the same time waiting.
    A waiter had reached its limit at 3 of 19 handovers.

    Mean ticks from start to end (and waiting)
    transaction  copies  most blocking     first come
    order20           1  122.0 (114.0)  122.0 (114.0)
    order19           1  116.0 (108.0)  116.0 (108.0)
    order18           1  110.0 (102.0)  110.0 (102.0)
    17 more

    Statements to blame for the waiting
    ticks   share  first come  mostly holding  statement
       96    8.4%          96  products o4     order4:19 work for 6
       92    8.1%          92  products o3     order3:14 work for 6
       90    7.9%          90  products o5     order5:24 work for 6
      862   75.6%         862                  34 more
     1140  100.0%        1140                  in all

    This was a dry run, so nothing was saved.

    """

  expect_run(text, "--dry-run --top 3", usual_stock, output)
}

test "the row mostly held is found over all of the copies together" with scenarios {
  text = """
    transaction pack times 2 every 20
      lock products cup|pot
      lock products tea
      work for 10
    commit
    transaction gift at 1 times 2 every 20
      lock products mug
      read products tea
    commit
    transaction early at 2 times 4
      read products cup|cup|cup|mug
    commit
    transaction later at 22 times 4
      read products pot|pot|pot|mug
    commit
    """

  output = """
                         most blocking  first come
    Committed                       12          12
    Rolled back                      0           0
      in a deadlock                  0           0
    Ticks spent waiting            102         102
    Longest wait                    11          11
    Last tick                       34          34

    Both orders spent the same time waiting.

    Mean ticks from start to end (and waiting)
    transaction  copies  most blocking   first come
    early             4    11.3 (10.3)  11.3 (10.3)
    later             4    11.3 (10.3)  11.3 (10.3)
    gift              2    12.0 (10.0)  12.0 (10.0)
    pack              2     12.0 (0.0)   12.0 (0.0)

    Statements to blame for the waiting
    ticks   share  first come  mostly holding  statement
      100   98.0%         100  products tea    pack:4 work for 10
        2    2.0%           2  products mug    gift:8 read products tea
      102  100.0%         102                  in all

    This was a dry run, so nothing was saved.

    """

  expect_run(text, "--dry-run", usual_stock, output)
}
