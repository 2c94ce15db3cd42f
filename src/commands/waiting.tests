// Who gets each lock, and which statements are blamed for the waiting.
import server/scenarios
import ../main { expect_run, usual_stock }

test "a stocktake's statements are each blamed for the sales behind them" with scenarios {
  reads = List.filled_by(6, at => "read products {at + 1}").join("\n")
  text = """
    transaction stocktake
    {reads}
    commit
    transaction sale at 1 times 6 every 1
      update products $n stock -= 1
    commit
    transaction restock at 20 times 6 every 2
      update products $n stock += 1 for 2
    commit
    transaction recount at 21
    {reads}
    commit
    """

  output = """
                         most blocking  first come
    Committed                       14          14
    Rolled back                      0           0
      in a deadlock                  0           0
    Ticks spent waiting             21          21
    Longest wait                     5           5
    Last tick                       33          33

    Both orders spent the same time waiting.

    Mean ticks from start to end (and waiting)
    transaction  copies  most blocking  first come
    sale              6      3.5 (2.5)   3.5 (2.5)
    recount           1     12.0 (6.0)  12.0 (6.0)
    stocktake         1      6.0 (0.0)   6.0 (0.0)
    restock           6      2.0 (0.0)   2.0 (0.0)

    Statements to blame for the waiting
    ticks   share  first come  mostly holding  statement
        6   28.6%           6  products 1      restock:13 update products $n stock += 1 for 2
        5   23.8%           5  products 1      stocktake:7 read products 6
        4   19.0%           4  products 1      stocktake:6 read products 5
        3   14.3%           3  products 1      stocktake:5 read products 4
        2    9.5%           2  products 1      stocktake:4 read products 3
        1    4.8%           1  products 1      stocktake:3 read products 2
       21  100.0%          21                  in all

    This was a dry run, so nothing was saved.

    """

  stock = "1,100 2,100 3,100 4,100 5,100 6,100"
  expect_run(text, "--dry-run", stock, output, stock: stock)
}

test "a line of orders is blamed on whichever is at its head" with scenarios {
  var text = ""
  for number in 1..=20 {
    text.add("transaction order{number} at {number}\ninsert products o{number} stock = 1\n")
    text.add("read products o{number - 1}\nwork for 6\ncommit\n")
  }

  output = """
                         most blocking  first come
    Committed                       20          20
    Rolled back                      0           0
      in a deadlock                  0           0
    Ticks spent waiting           1140        1140
    Longest wait                   114         114
    Last tick                      142         142

    Both orders spent the same time waiting.
    A waiter had reached its limit at 3 of 19 handovers.

    Mean ticks from start to end (and waiting)
    transaction  copies  most blocking     first come
    order20           1  122.0 (114.0)  122.0 (114.0)
    order19           1  116.0 (108.0)  116.0 (108.0)
    order18           1  110.0 (102.0)  110.0 (102.0)
    17 more

    Statements to blame for the waiting
    ticks   share  first come  mostly holding  statement
       96    8.4%          96  products o4     order4:19 work for 6
       92    8.1%          92  products o3     order3:14 work for 6
       90    7.9%          90  products o5     order5:24 work for 6
      862   75.6%         862                  34 more
     1140  100.0%        1140                  in all

    This was a dry run, so nothing was saved.

    """

  expect_run(text, "--dry-run --top 3", usual_stock, output)
}
