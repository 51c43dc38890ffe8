import sim
import tasks

const finished = Outcome { ending: :finished, server: 0, ended_at: 5 }
const failed = Outcome { ending: :out_of_memory, server: 1, ended_at: 3 }

// Settles these requests out of two, and returns whether the ledger could then be closed.
fn accepts(requests: [Size]) -> Bool {
  tasks.isolated(() => {
    var ledger = Ledger.new(2)
    for request in requests { ledger.settle(request, finished) }
    ledger.close().size == 2
  }) catch _ {
    false
  }
}

test "outcomes come back in the order of their requests" {
  var ledger = Ledger.new(2)
  ledger.settle(1, failed)
  ledger.settle(0, finished)
  expect ledger.close() == [finished, failed]
}

test "a request that ends twice, or never, stops the replay" {
  sim.allow_panics(2)
  expect accepts([1, 0])
  expect not accepts([0, 1, 0])
  expect not accepts([0])
}
