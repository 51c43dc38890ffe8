// When servers collect and what they copy, in cases that can be followed by hand.
import server/scenarios
import ./helpers { expect_output, small_heaps }

test "the server that will fill first goes first, and the next waits until it's back"
    with scenarios {
  input = "0 400 600\n0 400 800\n0 400 40\n9000 400 400\n"
  expected = """
    server,paused_at_us,pause_us,copied_bytes,cause
    1,400,1100,100,planned
    0,1500,1100,100,planned

    """
  command = "collections --servers 3 {small_heaps} --drain 5ms"
  expect_output(command, input, expected)
}

// Server 0 is draining when server 1 fills at 2,300.
test "a forced pause calls off another server's turn, which waits again" with scenarios {
  input = "0 4000 800\n1500 400 400\n2000 400 800\n9000 400 0\n"
  expected = """
    server,paused_at_us,pause_us,copied_bytes,cause
    1,2300,1700,700,forced
    1,4100,1100,100,planned
    0,5200,1100,100,planned

    """
  command = "collections --servers 2 {small_heaps} --drain 5ms"
  expect_output(command, input, expected)
}

test "a collection frees a little garbage among objects that are mostly alive" with scenarios {
  input = "0 40000 400\n".repeat(3) + "31000 40 200\n32000 40 200\n33000 40 200\n34000 40 200\n"
  expected = """
    server,paused_at_us,pause_us,copied_bytes,cause
    0,32020,114,1400,forced
    0,33020,114,1400,forced
    0,34020,114,1400,forced

    """
  command = "collections --servers 1 --heap 1600 --resident 100 --pause 100us --copy-rate 100000000"
  expect_output(command, input, expected)
}
