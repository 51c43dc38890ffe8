// What the tests in this folder share. They all run the real main on a simulated machine.
import server/scenarios { CommandResult, run_command, write_file }
import ../main { with_tool }
import ../outage { Outage }
import ../setup { Setup }
import ../trace { Trace }

// Each has 1,000 bytes to spare, and a byte takes a microsecond to copy.
pub const small_heaps = "--heap 1100 --resident 100 --pause 1ms --copy-rate 1000000"

pub const sale_group = "--required 1 --resident 100 --pause 1ms --copy-rate 1000000 --drain 5ms"

pub fn run_with_outages(command: Str, outages: Str, input: Str) -> CommandResult {
  write_file("night", outages)
  run_command("{command} --outages night", input: input)
}

// Starts a machine of its own, on which the command has to succeed and print just this.
pub fn expect_output(command: Str, input: Str, expected: Str, outages: Str? = none) {
  with_tool(() => {
    result = if outages is some(text) {
      run_with_outages(command, text, input)
    } else {
      run_command(command, input: input)
    }

    expect result == CommandResult { stdout: expected }
  })
}

// The uncoordinated and coordinated figures in a report's row, as they're printed.
pub fn figures_in(report: Str, label: Str) -> List<Text> {
  line = report.lines().first_where(each => each.starts_with(label)) else panic("no such row")
  line.split_text("  ").filter(cell => not cell.is_blank())[1..].map(cell => copy cell.trim())
}

// The number that each of those figures ends in.
pub fn counts_in(report: Str, label: Str) -> List<Int> {
  figures_in(report, label)
    .map(figure => figure.replace(",", "").words().last()?.to_int() else panic("not a count"))
}

// Every option that describes this group, apart from its heap's size.
pub fn options_for(setup: Setup) -> Text {
  "--servers {setup.servers} --required {setup.required} --workers {setup.workers}"
    + " --resident {setup.resident} --pause {setup.base_pause}us --copy-rate {setup.copy_rate}"
    + " --drain {setup.drain_limit}us"
    + (setup.collect_at.map(at => " --collect-at {at}") else "")
}

pub fn text_of(input: Trace) -> Text { input.requests.map(request => request.to_line()).join("") }

pub fn text_of_outages(outages: [Outage]) -> Text {
  outages.map(each => "{each.at} {each.server} {each.length} {each.kind.name}\n").join("")
}
