import ./lock { Mode }

// A waiter in the queue under test, and the transactions that are queued behind a row of its own.
data Contender { mode: Mode, blocks: Size = 0, limit: Tick = 100 }

fn writer(blocks: Size, limit: Tick = 100) -> Contender {
  Contender { mode: :writing, blocks, limit }
}

fn reader(blocks: Size, limit: Tick = 100) -> Contender {
  Contender { mode: :reading, blocks, limit }
}

// Decides at tick 10, among contenders who have all waited since tick 0.
fn decide_among(policy: Policy, contenders: [Contender], is_counted: Bool = false) -> Decision {
  var locks = LockTable.new(contenders.size, 100), queue = List<Waiter>(), next = contenders.size
  for id, contender in contenders {
    request = Waiter { transaction: id, mode: :writing, since: 0, limit: contender.limit }
    expect locks.request(id, request) == :granted
    for _ in 0..contender.blocks {
      expect locks.request(id, Waiter { ..request, transaction: next }) == :waiting
      next += 1
    }

    queue.push(Waiter { ..request, mode: contender.mode })
  }

  var decision = decide(policy, locks, queue, 10)
  if is_counted { decision.reason = decision.counted_reason(locks, queue) }
  decision
}

test "readers together can outweigh a writer that outweighs each of them" {
  expect decide_among(:most_blocking, [writer(3), reader(2), reader(2)])
    == Decision { grant: :readers(3), reason: :blocks_most(4) }
  expect decide_among(:most_blocking, [reader(2), reader(2), writer(1), writer(5)])
    == Decision { grant: :writer(3), reason: :blocks_most(5) }
}

test "a tie goes to whoever asked first" {
  expect decide_among(:most_blocking, [writer(1), writer(2), writer(2)]).grant == :writer(1)
  expect decide_among(:most_blocking, [writer(2), reader(1), reader(1)]).grant == :writer(0)
  expect decide_among(:most_blocking, [reader(0), writer(2), reader(2)]).grant == :readers(3)
}

test "a limit counts from the very tick that it's reached" {
  expect decide_among(:most_blocking, [writer(5), writer(0, limit: 11)]).grant == :writer(0)
  expect decide_among(:most_blocking, [writer(5), writer(0, limit: 10)])
    == Decision { grant: :writer(1), reason: :reached_limit }
}

test "a reader at its limit doesn't bring readers past a writer at its limit" {
  queue = [reader(0, limit: 1), writer(9), reader(0), writer(0, limit: 1), reader(0)]
  expect decide_among(:most_blocking, queue).grant == :readers(3)
}

test "first-come order takes the readers up to the first writer" {
  expect decide_among(:first_come, [reader(0), reader(0), writer(9), reader(9)]).grant
    == :readers(2)
  expect decide_among(:first_come, [writer(0), reader(9, limit: 1)]).grant == :writer(0)
}

test "those whom an only candidate blocks aren't counted unless that's asked for" {
  expect decide_among(:most_blocking, [writer(3)])
    == Decision { grant: :writer(0), reason: :only_candidate }
  expect decide_among(:most_blocking, [reader(3), reader(1)])
    == Decision { grant: :readers(2), reason: :only_candidate }
  expect decide_among(:most_blocking, [reader(3), reader(1)], is_counted: true)
    == Decision { grant: :readers(2), reason: :blocks_most(4) }
  expect decide_among(:most_blocking, [writer(3, limit: 10)]).reason == :reached_limit
}
