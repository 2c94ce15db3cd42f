import ./engine
import ./helpers { workload_of }

test "a timeline says who waited, why they were chosen and what they saw" {
  work = workload_of("""
    transaction buy times 2; check t a n > 0 for 2; delete t a; commit
    transaction look at 1 limit 1; lock t a; commit
    """)

  expect format(work, engine.run(work, [["1"]], :most_blocking, is_traced: true).notes) == """
    1  look   line 6: waits for t a
    2  buy#1  line 2: t a is [1]
    2  buy#2  line 2: t a is [1]
    2  buy#1  line 3: waits for t a
    2  buy#2  line 3: rolls back: deadlock
    2  buy#1  gets t a after 0 ticks: the other readers have gone
    3  buy#1  line 3: t a doesn't exist
    3  buy#1  commits
    3  look   gets t a after 2 ticks: a waiting limit was reached
    4  look   line 6: t a doesn't exist
    4  look   commits

    """
}

test "a retry is announced just before its first statement, in the script's order" {
  work = workload_of("""
    transaction early at 4; read t a; commit
    transaction buy times 2 retry 1 pause 3; read t a; update t a n += $n for 4; commit
    transaction late at 4; read t a; commit
    """)

  expect format(work, engine.run(work, [["1"]], :most_blocking, is_traced: true).notes) == """
     1  buy#1  line 5: t a is [1]
     1  buy#2  line 5: t a is [1]
     1  buy#1  line 6: waits for t a
     1  buy#2  line 6: rolls back: deadlock
     1  buy#1  gets t a after 0 ticks: the other readers have gone
     4  early  line 2: waits for t a
     4  buy#2  starts try 2
     4  buy#2  line 5: waits for t a
     4  late   line 9: waits for t a
     5  buy#1  line 6: t a is [2]
     5  buy#1  commits
     5  early  gets t a after 1 tick: blocking 0
     5  buy#2  gets t a after 1 tick: blocking 0
     5  late   gets t a after 1 tick: blocking 0
     6  early  line 2: t a is [2]
     6  early  commits
     6  buy#2  line 5: t a is [2]
     6  late   line 9: t a is [2]
     6  late   commits
    10  buy#2  line 6: t a is [4]
    10  buy#2  commits

    """
}
