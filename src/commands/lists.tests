// What `requests` and `collections` list.
import server/scenarios { CommandResult, run_command }
import ../cases { random_bad_day, random_case, random_sale }
import ../main { with_tool }
import ../model
import ../outage { Outage }
import ../replay { Policy }
import ../setup { Setup }
import ../trace { Trace }
import ./helpers { expect_output, options_for, small_heaps, text_of, text_of_outages }

const small_group = "--servers 2 --heap 1000 --resident 100 --pause 10us --copy-rate 1000000"

test "requests lists each request once, by its line, whether it finished or failed" with scenarios {
  input = "# out of order\n500 40 8\n0 40 4000\n"
  with_tool(() => {
    expect run_command("requests {small_group}", input: input) == CommandResult {
      stdout: "line,server,arrived_us,ended_us,outcome\n3,0,0,110,out_of_memory\n2,1,500,540,finished\n",
    }
  })
}

test "a request fails if it's over the spare heap, and finishes if it just fits" with scenarios {
  input = "5000 400 1000\n0 400 1004\n5000 400 0\n"
  expected = """
    line,server,arrived_us,ended_us,outcome
    2,0,0,2153,out_of_memory
    1,0,5000,6500,finished
    3,0,5000,6900,finished

    """
  command = "requests --servers 1 --workers 1 {small_heaps} --drain 5ms"
  expect_output(command, input, expected)
}

// By 10 us, server 0 is filling fast. With a turn, its request ends first, and nothing of it is
// copied. Without, it fills when the third request is half done.
test "collections lists each collection and its cause, under either policy" with scenarios {
  input = "0 40 600\n41 1 0\n45 40 600\n"
  header = "server,paused_at_us,pause_us,copied_bytes,cause\n"
  with_tool(() => {
    expect run_command("collections {small_group}", input: input).stdout
      == header + "0,40,110,100,planned\n"
    expect run_command("collections {small_group} --policy uncoordinated", input: input).stdout
      == header + "0,65,410,400,forced\n"
  })
}

fn expect_lists_of_the_model(input: Trace, setup: Setup, policy: Policy, outages: List<Outage>?) {
  if input.requests.is_empty() { return }

  expected = model.run(input.requests, setup, policy, outages else [])
  var requests = "line,server,arrived_us,ended_us,outcome\n"
  for index, outcome in expected.outcomes {
    server = outcome.server.map(number => "{number}") else ""
    requests.add("{index + 1},{server},{input.requests[index].arrival},")
    requests.add("{outcome.ended_at},{outcome.ending.name}\n")
  }

  var collections = "server,paused_at_us,pause_us,copied_bytes,cause\n"
  for row in expected.collections {
    collections.add("{row.server},{row.paused_at},{row.pause},{row.copied},{row.cause.name}\n")
  }

  options = "{options_for(setup)} --heap {setup.heap} --policy {policy.name}"
  night = outages.map(listed => text_of_outages(listed))
  expect_output("requests {options}", text_of(input), requests, night)
  expect_output("collections {options}", text_of(input), collections, night)
}

test "with any options, what's listed is what the plain model does" with scenarios {
  (input, setup, _) = random_case(u64(each(0..20)))
  expect_lists_of_the_model(input, setup, each(Policy.all), none)
}

test "with any outages, what's listed is what the plain model does" with scenarios {
  (input, setup, outages) = random_bad_day(u64(each(0..20)))
  expect_lists_of_the_model(input, setup, each(Policy.all), outages)
}

test "with any time to collect, what's listed is what the plain model does" with scenarios {
  (input, setup, outages) = random_sale(u64(each(0..20)))
  expect_lists_of_the_model(input, setup, each(Policy.all), outages)
}
