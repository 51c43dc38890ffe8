// The command line. This is the only module that reads or writes anything.
import cli
import io
import system
import ./trace { BadLine, Request, Trace }

// Replays requests against a group of servers that stop to collect garbage.
data Options { file: cli.FileOrDash? }

Options is cli.Cli { file as "TRACE" }

type Failure = bad_trace(Text) | read_failed(Text) | write_failed(Text)

fn read_trace(file: cli.FileOrDash?) -> Trace {
  var requests = List<Request>(), line = 0
  io.reader_or_stdin(file?.path()).each_line(text => {
    line += 1
    if trace.parse_line(text, line) is some(request) { requests.push(request) }
  }) catch e {
    match e {
      BadLine(bad) => fail Failure.bad_trace("line {bad.line}: {bad.problem.message}")
      io.Error(reason) => fail Failure.read_failed("{reason}")
    }
  }

  if requests.is_empty() { fail Failure.bad_trace("the trace has no requests") }
  Trace.new(requests)
}

fn run(options: Options) {
  count = read_trace(options.file).requests.size
  io.with_stdout(add => add("{count.with_noun("request", "requests")}\n")) catch e {
    fail Failure.write_failed("the output is incomplete: {e.text()}")
  }
}

fn report_error(exit_code: u8, message: Str) -> u8 {
  io.report(exit_code, "turns: {system.unquoted_line(message)}")
}

fn main() -> u8 {
  options = cli.read<Options>("turns") catch e { return cli.report(e) }
  run(options) catch failure {
    return match failure {
      :bad_trace(message) => report_error(1, message)
      :read_failed(message) => report_error(2, message)
      :write_failed(message) => report_error(3, message)
    }
  }

  0
}
