// What `--collect-at` does to a replay, in cases that can be followed by hand.
import server/scenarios
import ./helpers { expect_output, sale_group, small_heaps }

test "an idle server collects at --collect-at, though nothing else happens then" with scenarios {
  input = "0 1000 400\n50000 1000 400\n"
  expected = "server,paused_at_us,pause_us,copied_bytes,cause\n0,10000,1100,100,planned\n"
  expect_output("collections --servers 2 --collect-at 10000 {sale_group}", input, expected)
}

test "a due server drains until it's empty or --drain is up" with scenarios {
  input = "0 1000 400\n8000 4000 400\n9000 20000 400\n50000 1000 400\n"
  expected = """
    server,paused_at_us,pause_us,copied_bytes,cause
    0,10000,1100,100,planned
    1,12000,1100,100,planned
    2,15000,1300,300,planned

    """
  expect_output("collections --servers 4 --collect-at 10000 {sale_group}", input, expected)
}

test "a request that would end just as --drain is up sits through the pause" with scenarios {
  input = "0 5000 400\n0 4999 400\n"
  expected = """
    line,server,arrived_us,ended_us,outcome
    1,0,0,6500,finished
    2,1,0,4999,finished

    """
  command = "requests --servers 3 --required 1 {small_heaps} --drain 5ms --collect-at 0"
  expect_output(command, input, expected)
}

test "--collect-at comes after that microsecond's arrivals" with scenarios {
  input = "10000 2000 400\n10001 4000 400\n10002 1000 400\n13100 1000 400\n"
  expected = """
    line,server,arrived_us,ended_us,outcome
    1,0,10000,12000,finished
    2,1,10001,14001,finished
    3,1,10002,11002,finished
    4,0,13100,14100,finished

    """
  expect_output("requests --servers 2 --collect-at 10000 {sale_group}", input, expected)
}

test "the uncoordinated replay ignores --collect-at" with scenarios {
  input = "0 1000 400\n50000 1000 400\n"
  expected = "server,paused_at_us,pause_us,copied_bytes,cause\n"
  expect_output(
    "collections --servers 2 --collect-at 10000 --policy uncoordinated {sale_group}",
    input,
    expected,
  )
}

test "--collect-at does nothing before the first request" with scenarios {
  input = "20000 1000 400\n50000 1000 400\n"
  expected = "server,paused_at_us,pause_us,copied_bytes,cause\n"
  expect_output("collections --servers 2 --collect-at 19999 {sale_group}", input, expected)
}

test "a server that's down at --collect-at, or has just returned, needs no turn" with scenarios {
  outages = "5000 0 1000 restart\n9000 1 5000 crash\n"
  input = "0 1000 400\n1 1000 400\n2 1000 400\n50000 1000 400\n"
  expected = "server,paused_at_us,pause_us,copied_bytes,cause\n2,10000,1100,100,planned\n"
  expect_output("collections --servers 5 --collect-at 10000 {sale_group}", input, expected, outages)
}
