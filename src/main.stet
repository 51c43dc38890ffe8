// The command line. This is the only module that reads or writes anything.
import cli
import io
import system
import ./options { Command, TrafficOptions }
import ./replay { ClockOverflow, Policy }
import ./report
import ./setup { Setup }
import ./summary { summarize }
import ./trace { BadLine, Request, Trace }
import ./traffic { Traffic }

type Failure = bad_trace(Text) | read_failed(Text) | write_failed(Text)

fn read_trace(file: cli.FileOrDash?) -> Trace {
  var requests = List<Request>(), line = 0
  io.reader_or_stdin(file?.path()).each_line(text => {
    line += 1
    if trace.parse_line(text, line) is some(request) { requests.push(request) }
  }) catch e {
    match e {
      BadLine(bad) => fail Failure.bad_trace("line {bad.line}: {bad.problem.message}")
      io.Error(reason) => fail Failure.read_failed("{reason}")
    }
  }

  if requests.is_empty() { fail Failure.bad_trace("the trace has no requests") }
  Trace.new(requests)
}

fn print_with(write: fn(fn([u8]) fails io.Error) fails io.Error) {
  io.with_stdout(write) catch e {
    fail Failure.write_failed("the output is incomplete: {e.text()}")
  }
}

fn print(text: Str) { print_with(add => add(text)) }

fn compare(input: Trace, setup: Setup) {
  uncoordinated = summarize(input, replay.run(input, setup, :uncoordinated))
  coordinated = summarize(input, replay.run(input, setup, :coordinated))
  print(report.comparison(uncoordinated, coordinated))
}

fn list_requests(input: Trace, setup: Setup, policy: Policy) {
  outcomes = replay.run(input, setup, policy).outcomes
  print_with(add => {
    add(report.request_columns)
    for index, request in input.requests { add(report.request_row(request, outcomes[index])) }
  })
}

fn list_collections(input: Trace, setup: Setup, policy: Policy) {
  collections = replay.run(input, setup, policy).collections
  print_with(add => {
    add(report.collection_columns)
    for collection in collections { add(report.collection_row(collection)) }
  })
}

fn generate(options: TrafficOptions) {
  var traffic = Traffic.new(options.shape(), options.seed)
  print_with(add => {
    for _ in 0..options.requests { add(traffic.next_request().to_line()) }
  })
}

fn run(command: Command) {
  match command {
    :compare(file, group) => compare(read_trace(file), group.setup())
    :requests(file, group, list) => list_requests(read_trace(file), group.setup(), list.policy)
    :collections(file, group, list) =>
      list_collections(read_trace(file), group.setup(), list.policy)
    :generate(options) => generate(options)
  }
}

fn report_error(exit_code: u8, message: Str) -> u8 {
  io.report(exit_code, "turns: {system.unquoted_line(message)}")
}

fn main() -> u8 {
  command = cli.read<Command>("turns") catch e { return cli.report(e) }
  run(command) catch e {
    return match e {
      Failure(:bad_trace(message)) => report_error(1, message)
      Failure(:read_failed(message)) => report_error(2, message)
      Failure(:write_failed(message)) => report_error(3, message)
      ClockOverflow(_) => report_error(1, "the pauses add up to more than the clock can count")
    }
  }

  0
}
