import ./helpers { workload_of }

test "statements lie end to end, whatever lines come between them" {
  text = "transaction a times 9; work for 2; # note; work; commit; transaction b; work; commit"
  ruler = Ruler.new(workload_of(text).templates)
  expect [0, 1, 2, 3].map(position => ruler.line_at(position)) == [2, 2, 4, 7]
  expect [0, 2, 3, 4, 7].map(line => (ruler.start(line), ruler.ends[line]))
    == [(0, 0), (0, 2), (2, 2), (2, 3), (3, 4)]
}
