// The command line. This is the only module that reads or writes anything.
import cli
import io
import parallel
import system
import ./options { Command, GoalOptions, HeapTooSmall, TrafficOptions }
import ./replay { ClockOverflow, Policy }
import ./report
import ./setup { Setup }
import ./sizing { Goal }
import ./summary { summarize }
import ./trace { BadLine, Request, Trace }
import ./traffic { Traffic }

type Failure = bad_trace(Text) | read_failed(Text) | write_failed(Text)

fn read_trace(file: cli.FileOrDash?) -> Trace {
  var requests = List<Request>(), line = 0
  io.reader_or_stdin(file?.path()).each_line(text => {
    line += 1
    if trace.parse_line(text, line) is some(request) { requests.push(request) }
  }) catch e {
    match e {
      BadLine(bad) => fail Failure.bad_trace("line {bad.line}: {bad.problem.message}")
      io.Error(reason) => fail Failure.read_failed("{reason}")
    }
  }

  if requests.is_empty() { fail Failure.bad_trace("the trace has no requests") }
  Trace.new(requests)
}

fn print_with(write: fn(fn([u8]) fails io.Error) fails io.Error) {
  io.with_stdout(write) catch e {
    fail Failure.write_failed("the output is incomplete: {e.text()}")
  }
}

fn print(text: Str) { print_with(add => add(text)) }

// Works something out for the uncoordinated and the coordinated policy, on a core each.
fn for_both_policies<T, E>(work: pure fn(Policy) -> T fails E) -> (T, T) {
  var results = parallel.map([Policy.uncoordinated, Policy.coordinated], work)
  (results.remove(0), results.remove(0))
}

fn compare(setup: Setup, input: Trace) {
  (uncoordinated, coordinated) =
    for_both_policies(policy => summarize(input, replay.run(input, setup, policy)))
  print(report.comparison(uncoordinated, coordinated))
}

fn find_sizes(setup: Setup, options: GoalOptions, input: Trace) {
  share = options.share()
  without_collections = sizing.time_without_collections(input, setup, share)
  goal = Goal {
    share,
    target: options.target?.micros() else sizing.default_target(without_collections),
  }

  (uncoordinated, coordinated) = for_both_policies(policy => sizing.fit(input, setup, policy, goal))
  print(report.sizes(goal, without_collections, setup.servers, uncoordinated, coordinated))
}

fn list_requests(setup: Setup, policy: Policy, input: Trace) {
  outcomes = replay.run(input, setup, policy).outcomes
  print_with(add => {
    add(report.request_columns)
    for index, request in input.requests { add(report.request_row(request, outcomes[index])) }
  })
}

fn list_collections(setup: Setup, policy: Policy, input: Trace) {
  collections = replay.run(input, setup, policy).collections
  print_with(add => {
    add(report.collection_columns)
    for collection in collections { add(report.collection_row(collection)) }
  })
}

fn generate(options: TrafficOptions) {
  var traffic = Traffic.new(options.shape(), options.seed)
  print_with(add => {
    for _ in 0..options.requests { add(traffic.next_request().to_line()) }
  })
}

fn run(command: Command) {
  match command {
    :compare(file, size, group) => compare(group.setup(size.heap), read_trace(file))
    :size(file, goal, group) => find_sizes(group.setup(group.resident), goal, read_trace(file))
    :requests(file, size, group, list) =>
      list_requests(group.setup(size.heap), list.policy, read_trace(file))
    :collections(file, size, group, list) =>
      list_collections(group.setup(size.heap), list.policy, read_trace(file))
    :generate(options) => generate(options)
  }
}

fn report_error(exit_code: u8, message: Str) -> u8 {
  io.report(exit_code, "turns: {system.unquoted_line(message)}")
}

fn main() -> u8 {
  command = cli.read<Command>("turns") catch e { return cli.report(e) }
  run(command) catch e {
    return match e {
      Failure(:bad_trace(message)) => report_error(1, message)
      Failure(:read_failed(message)) => report_error(2, message)
      Failure(:write_failed(message)) => report_error(3, message)
      HeapTooSmall(_) => cli.report(cli.invalid("turns", "--resident is larger than --heap"))
      ClockOverflow(_) => report_error(1, "the pauses add up to more than the clock can count")
    }
  }

  0
}
