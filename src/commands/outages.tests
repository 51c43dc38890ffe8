// What crashes and restarts do to a replay, in cases that can be followed by hand.
import server/scenarios
import ./helpers { expect_output, small_heaps }

test "a crash comes after steps and before arrivals, and its server returns before both"
    with scenarios {
  outages = "1000 0 2000 crash\n"
  input = """
    0 1000 0
    0 5000 0
    100 500 0
    200 500 0
    300 500 0
    1000 100 0
    2999 100 0
    3000 100 0

    """
  expected = """
    line,server,arrived_us,ended_us,outcome
    1,0,0,1000,finished
    2,1,0,5000,finished
    3,0,100,1000,lost
    4,1,200,5500,finished
    5,0,300,1000,lost
    6,1,1000,5600,finished
    7,1,2999,5700,finished
    8,0,3000,3100,finished

    """
  expect_output("requests --servers 2 --workers 1", input, expected, outages)
}

test "crashes may overlap, come in any order, and come before the first request" with scenarios {
  outages = """
    # a bad night
    900 0 600 crash

    500 0 200 crash  # already down
    100 0 900 crash
    0 0 20 crash

    """
  input = "10 5 0\n20 30 0\n60 100 0\n800 10 0\n1200 10 0\n1500 10 0\n"
  expected = """
    line,server,arrived_us,ended_us,outcome
    1,,10,10,refused
    2,0,20,50,finished
    3,0,60,100,lost
    4,,800,800,refused
    5,,1200,1200,refused
    6,0,1500,1510,finished

    """
  expect_output("requests --servers 1", input, expected, outages)
}

test "a server that crashes in a pause returns with only its resident data" with scenarios {
  outages = "0 1 1000000 crash\n20500 0 100 crash\n"
  input = """
    0 400 400
    10000 400 400
    20000 400 400
    30000 400 400
    40000 400 400
    50000 400 400

    """
  expected = """
    server,paused_at_us,pause_us,copied_bytes,cause
    0,20200,1300,300,forced
    0,50200,1300,300,forced

    """
  command = "collections --policy coordinated --servers 2 --heap 1100 --resident 100 --pause 1ms --copy-rate 1000000"
  expect_output(command, input, expected, outages)
}

test "a rolling restart takes one server at a time, and ignores --drain" with scenarios {
  outages = "100 2 2000 restart\n100 0 2000 restart\n100 1 2000 restart\n"
  input = """
    0 5000 0
    0 400 0
    0 400 0
    200 100 0
    6000 100 0
    7000 500 0
    7000 500 0
    7000 500 0
    8000 100 0
    10000 100 0
    10000 100 0
    12000 100 0

    """
  expected = """
    line,server,arrived_us,ended_us,outcome
    1,0,0,5000,finished
    2,1,0,400,finished
    3,2,0,400,finished
    4,1,200,300,finished
    5,2,6000,6100,finished
    6,0,7000,7500,finished
    7,1,7000,7500,finished
    8,2,7000,7500,finished
    9,0,8000,8100,finished
    10,1,10000,10100,finished
    11,0,10000,10100,finished
    12,1,12000,12100,finished

    """
  expect_output("requests --servers 3 --drain 1ms", input, expected, outages)
}

test "a crash calls off a restart, which waits again" with scenarios {
  outages = "100 0 2000 restart\n1000 1 3000 crash\n20000 2 2000 restart\n"
  input = "0 6000 0\n0 2000 0\n0 2000 0\n1500 100 0\n4500 100 0\n6500 100 0\n9000 100 0\n"
  expected = """
    line,server,arrived_us,ended_us,outcome
    1,0,0,6000,finished
    2,1,0,1000,lost
    3,2,0,2000,finished
    4,0,1500,1600,finished
    5,1,4500,4600,finished
    6,2,6500,6600,finished
    7,0,9000,9100,finished

    """
  expect_output("requests --servers 3", input, expected, outages)
}

// Server 1 is paused from 1,100 to 2,400, and server 0 drains from 100 until it's empty at 6,000.
test "another server's forced pause doesn't call off a restart's drain" with scenarios {
  input = """
    0 6000 0
    0 400 800
    0 3000 0
    1000 400 800
    1500 9000 0
    1600 9000 0
    7999 100 0
    8000 100 0

    """
  expected = """
    line,server,arrived_us,ended_us,outcome
    1,0,0,6000,finished
    2,1,0,400,finished
    3,2,0,3000,finished
    4,1,1000,2700,finished
    5,2,1500,10500,finished
    6,1,1600,11400,finished
    7,2,7999,8099,finished
    8,0,8000,8100,finished

    """
  command = "requests --policy uncoordinated --servers 3 {small_heaps}"
  expect_output(command, input, expected, "100 0 2000 restart\n")
}

// Server 0 empties at 2,000, during that same pause. It drains again from 2,400 to 3,100.
test "a restart's server reopens if it empties while the group is short" with scenarios {
  input = """
    0 2000 0
    0 400 800
    0 3000 0
    1000 400 800
    2100 1000 0
    2500 100 0
    5099 100 0
    5100 5000 0
    5100 5000 0
    5100 5000 0

    """
  expected = """
    line,server,arrived_us,ended_us,outcome
    1,0,0,2000,finished
    2,1,0,400,finished
    3,2,0,3000,finished
    4,1,1000,2700,finished
    5,0,2100,3100,finished
    6,1,2500,2600,finished
    7,2,5099,5199,finished
    8,0,5100,10100,finished
    9,1,5100,10100,finished
    10,2,5100,10100,finished

    """
  command = "requests --policy uncoordinated --servers 3 {small_heaps}"
  expect_output(command, input, expected, "100 0 2000 restart\n")
}

// Server 1 crashes during that same pause, so server 0 reopens and gets the sixth request.
test "the crash of a server that was already paused calls off a restart" with scenarios {
  outages = "100 0 2000 restart\n1500 1 500 crash\n"
  input = "0 6000 0\n0 400 800\n0 3000 0\n1000 400 800\n1600 9000 0\n1700 100 0\n2100 100 0\n"
  expected = """
    line,server,arrived_us,ended_us,outcome
    1,0,0,6000,finished
    2,1,0,400,finished
    3,2,0,3000,finished
    4,1,1000,1500,lost
    5,2,1600,10600,finished
    6,0,1700,1800,finished
    7,1,2100,2200,finished

    """
  command = "requests --policy uncoordinated --servers 3 {small_heaps} --drain 5ms"
  expect_output(command, input, expected, outages)
}
