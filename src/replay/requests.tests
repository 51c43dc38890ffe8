import ../cases { one_server, trace_of }

test "a request that exactly fills the heap doesn't wait" {
  replay = run_alone(trace_of([(5, 40, 400)]), one_server)
  expect end_times(replay) == [45] and replay.collections.is_empty()
}

test "a pause holds up every request on its server, and copies only what's alive" {
  // The second request's third object doesn't fit. The last request arrives during the pause.
  replay =
    run_alone(trace_of([(0, 40, 200), (100, 40, 400), (110, 100, 0), (200, 5, 0)]), one_server)
  expect replay.collections
    == [Collection { cause: :forced, server: 0, paused_at: 120, pause: 310, copied: 300 }]
  expect end_times(replay) == [40, 450, 520, 435]
}

test "a request fails if a collection doesn't make room for it, and the next one is served" {
  replay = run_alone(trace_of([(0, 40, 2000), (500, 40, 400)]), one_server)
  expect replay.outcomes == [
    Outcome { ending: :out_of_memory, server: 0, ended_at: 110 },
    Outcome { ending: :finished, server: 0, ended_at: 540 },
  ]
}

test "requests queue for a worker in order of arrival" {
  replay =
    run_alone(trace_of([(0, 10, 0), (1, 30, 0), (2, 5, 0)]), Setup { ..one_server, workers: 1 })
  expect end_times(replay) == [10, 40, 45]
}

test "the balancer picks the least busy server, and rotates through ties" {
  trace = trace_of([(0, 99, 0), (1, 1, 0), (5, 1, 0), (10, 1, 0)])
  replay = run_alone(trace, Setup { ..one_server, servers: 3 })
  expect replay.outcomes.map(outcome => outcome.server) == [0, 1, 2, 1]
}
