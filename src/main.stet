// The command line. This is the only module that reads or writes anything.
import cli
import io
import parallel
import system
import ./fields
import ./options { Command, GoalOptions, GroupOptions, HeapTooSmall, Quantity, TrafficOptions }
import ./outage { Outage }
import ./replay { ClockOverflow, Policy, Replay }
import ./report { Wording }
import ./setup { Setup }
import ./sizing { Goal }
import ./summary { summarize }
import ./trace { Trace }
import ./traffic { Traffic }

type Failure = bad_input(Text) | write_failed(Text)

// What the options and their files give a command that replays.
type Input { setup: Setup, trace: Trace, outages: List<Outage>, wording: Wording }

// Gives `parse` each line and its number, and lists what it returns. In a message, `label` comes
// before a bad line's number.
fn read_lines<T: Plain>(
  take reader: io.Reader,
  label: Str,
  parse: fn([u8], Int) -> T? fails fields.Problem | trace.Problem | outage.Problem,
) -> List<T> {
  var entries = List<T>(), line = 0
  reader.each_line(text => {
    line += 1
    parsed = parse(text, line) catch e {
      message = match e {
        fields.Problem(problem) => problem.message
        trace.Problem(problem) => problem.message
        outage.Problem(problem) => problem.message
      }

      fail Failure.bad_input("{label} {line}: {message}")
    }

    if parsed is some(entry) { entries.push(entry) }
  })

  entries
}

fn read_trace(file: cli.FileOrDash?) -> Trace {
  requests = read_lines(io.reader_or_stdin(file?.path()), "line", trace.parse_line)
  if requests.is_empty() { fail Failure.bad_input("the trace has no requests") }
  Trace.new(requests)
}

fn read_outages(file: cli.File, servers: Size) -> List<Outage> {
  read_lines(io.reader(file.path()), "outages, line", (text, _) => outage.parse_line(text, servers))
}

// Only the first mistake is reported, so the order matters here.
fn read_input(trace_file: cli.FileOrDash?, group: GroupOptions, heap: Quantity) -> Input {
  setup = group.setup(heap)
  outages = if group.outages is some(file) { read_outages(file, setup.servers) } else { [] }
  wording: Wording = if group.outages is none { :plain } else { :with_outages }
  Input { setup, trace: read_trace(trace_file), outages, wording }
}

fn Input.replay(self, policy: Policy) -> Replay { replay.run(@trace, @setup, policy, @outages) }

fn print_with(write: fn(fn([u8]) fails io.Error) fails io.Error) {
  io.with_stdout(write) catch e {
    fail Failure.write_failed("the output is incomplete: {e.text()}")
  }
}

fn print(text: Str) { print_with(add => add(text)) }

// Works something out for the uncoordinated and the coordinated policy, on a core each.
fn for_both_policies<T, E>(work: pure fn(Policy) -> T fails E) -> (T, T) {
  var results = parallel.map([Policy.uncoordinated, Policy.coordinated], work)
  (results.remove(0), results.remove(0))
}

fn compare(input: Input) {
  (uncoordinated, coordinated) =
    for_both_policies(policy => summarize(input.trace, input.replay(policy)))
  print(report.comparison(uncoordinated, coordinated, input.wording))
}

fn find_sizes(input: Input, options: GoalOptions) {
  Input { setup, outages, wording, .. } = input
  share = options.share()
  without_collections = sizing.time_without_collections(input.trace, setup, share)
  goal = Goal {
    share,
    target: options.target?.micros() else sizing.default_target(without_collections),
  }

  (uncoordinated, coordinated) =
    for_both_policies(policy => sizing.fit(input.trace, setup, policy, goal, outages))
  print(report.sizes(goal, without_collections, setup.servers, uncoordinated, coordinated, wording))
}

fn list_requests(input: Input, policy: Policy) {
  outcomes = input.replay(policy).outcomes
  print_with(add => {
    add(report.request_columns)
    for index, request in input.trace.requests { add(report.request_row(request, outcomes[index])) }
  })
}

fn list_collections(input: Input, policy: Policy) {
  collections = input.replay(policy).collections
  print_with(add => {
    add(report.collection_columns)
    for collection in collections { add(report.collection_row(collection)) }
  })
}

fn generate(options: TrafficOptions) {
  var traffic = Traffic.new(options.shape(), options.seed)
  print_with(add => {
    for _ in 0..options.requests { add(traffic.next_request().to_line()) }
  })
}

fn run(command: Command) {
  match command {
    :compare(file, size, group) => compare(read_input(file, group, size.heap))
    :size(file, goal, group) => find_sizes(read_input(file, group, group.resident), goal)
    :requests(file, size, group, list) =>
      list_requests(read_input(file, group, size.heap), list.policy)
    :collections(file, size, group, list) =>
      list_collections(read_input(file, group, size.heap), list.policy)
    :generate(options) => generate(options)
  }
}

fn report_error(exit_code: u8, message: Str) -> u8 {
  io.report(exit_code, "turns: {system.unquoted_line(message)}")
}

// The help is printed here, so that losing it is reported as for any other output.
fn run_command_line() {
  command = cli.read<Command>("turns", reject_repeats: true, prints_help: false) catch e {
    if e.reason is not :help { fail e }
    return print(e.help.map(line => "{line}\n").join(""))
  }

  run(command)
}

fn main() -> u8 {
  run_command_line() catch e {
    return match e {
      cli.Error(problem) => cli.report(problem)
      Failure(:bad_input(message)) => report_error(1, message)
      io.Error(unreadable) => report_error(2, "{unreadable}")
      Failure(:write_failed(message)) => report_error(3, message)
      HeapTooSmall(_) => cli.report(cli.invalid("turns", "--resident is larger than --heap"))
      ClockOverflow(_) => report_error(1, "the pauses add up to more than the clock can count")
    }
  }

  0
}
