// The text that the commands print.
import unicode
import ./ledger { Outcome }
import ./replay { Collection }
import ./summary { Summary }
import ./trace { Request }
import ./units { bytes_text, time_text }

fn optional_time(time: Int?) -> Text { time_text(time else return "-") }

fn figures(summary: Summary) -> List<(Text, Text)> {
  Summary { waits, responses, pauses, .. } = summary
  [
    ("requests finished", summary.finished.with_commas()),
    ("  of which waited", summary.waited.with_commas()),
    ("requests failed", summary.failed.with_commas()),
    ("wait, mean", optional_time(waits.mean())),
    ("wait, 99%", optional_time(waits.percentile(990_000))),
    ("wait, 99.9%", optional_time(waits.percentile(999_000))),
    ("wait, longest", optional_time(waits.percentile(1_000_000))),
    ("response, median", optional_time(responses.percentile(500_000))),
    ("response, 99%", optional_time(responses.percentile(990_000))),
    ("response, 99.9%", optional_time(responses.percentile(999_000))),
    ("planned collections", summary.planned.with_commas()),
    ("forced collections", summary.forced.with_commas()),
    ("turns called off", summary.called_off.with_commas()),
    ("fewest servers available", summary.fewest_available.with_commas()),
    ("pause, mean", optional_time(pauses.mean())),
    ("pause, longest", optional_time(pauses.percentile(1_000_000))),
    ("bytes copied", bytes_text(summary.copied)),
  ]
}

pub fn comparison(uncoordinated: Summary, coordinated: Summary) -> Text {
  var rows: List<List<Text>> = [["", "uncoordinated", "coordinated"]]
  right_column = figures(coordinated)
  for index, (label, left) in figures(uncoordinated) {
    rows.push([label, left, right_column[index].1])
  }

  unicode.format_table(rows, [:left, :right, :right])
}

pub const request_columns = "line,server,arrived_us,ended_us,outcome\n"

pub fn request_row(request: Request, outcome: Outcome) -> Text {
  "{request.line},{outcome.server},{request.arrival},{outcome.ended_at},{outcome.ending.name}\n"
}

pub const collection_columns = "server,paused_at_us,pause_us,copied_bytes,cause\n"

pub fn collection_row(collection: Collection) -> Text {
  Collection { server, paused_at, pause, copied, cause } = collection
  "{server},{paused_at},{pause},{copied},{cause.name}\n"
}
