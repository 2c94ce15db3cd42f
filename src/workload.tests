import ./engine { end_ticks }
import ./helpers { run_script, workload_of }

test "each copy has its own number, counted from the start of its block" {
  text = "transaction a; work; commit; transaction b times 3; update t k$n n += $n|10; commit"
  expect workload_of(text).row_names.map(name => copy name.key) == ["k1", "k2", "k3"]
  expect run_script(text).rows == [["2"], ["11"], ["4"]]
}

test "a script whose ticks can't be added up is refused" {
  most = Int.max_value()
  expect end_ticks(run_script("transaction a at {most - 1}; work; commit")) == [(0, most)]
  header = each("at {most}", "times 3 every {most}", "times 2 at {most / 2}")
  expect workload_of("transaction a {header}; work; commit") fails BadScript {
    line: 1,
    message: "the ticks are too many to add up",
  }
}

test "a script whose work can't be added up is refused" {
  most = Int.max_value()
  text = each(
    "transaction a; work for {most}; work; commit",
    "transaction a times 2; work for {most / 2 + 1}; commit",
  )

  expect workload_of(text) fails BadScript { message: "the ticks are too many to add up", .. }
}

test "the ticks have to add up with every retry and pause that's allowed" {
  // Four tries of 5 ticks, and pauses of 10, 20 and 30, come to 80.
  most = Int.max_value()
  expect end_ticks(run_script("transaction a at {most - 80} retry 3 pause 10; work for 5; commit"))
    == [(0, most - 75)]
  expect end_ticks(run_script("transaction a retry 0 pause {most}; work; commit")) == [(0, 1)]
  text = each(
    "transaction a at {most - 79} retry 3 pause 10; work for 5; commit",
    "transaction a retry 1; work for {most / 2 + 1}; commit",
    "transaction a retry 1 pause {most}; work; commit",
    "transaction a retry 4999999 pause 1000000; work; commit",
    "transaction a times 3 retry 1 pause {most / 3}; work; commit",
  )

  expect workload_of(text) fails BadScript { line: 1, message: "the ticks are too many to add up" }
}

test "the longest pause that's allowed is sat out exactly" {
  pause = Int.max_value() / 4 - 4
  text = "transaction a times 2 retry 1 pause {pause}; read t x; lock t x; commit"
  expect end_ticks(run_script(text)) == [(0, 2), (1, pause + 3)]
}
