import ./engine
import ./helpers { workload_of }

test "a timeline says who waited, why they were chosen and what they saw" {
  work = workload_of("""
    transaction buy times 2; check t a n > 0 for 2; delete t a; commit
    transaction look at 1 limit 1; lock t a; commit
    """)

  expect format(work, engine.run(work, [["1"]], :most_blocking, is_traced: true).notes) == """
    1  look   line 6: waits for t a
    2  buy#1  line 2: t a is [1]
    2  buy#2  line 2: t a is [1]
    2  buy#1  line 3: waits for t a
    2  buy#2  line 3: rolls back: deadlock
    2  buy#1  gets t a after 0 ticks: the other readers have gone
    3  buy#1  line 3: t a doesn't exist
    3  buy#1  commits
    3  look   gets t a after 2 ticks: a waiting limit was reached
    4  look   line 6: t a doesn't exist
    4  look   commits

    """
}
