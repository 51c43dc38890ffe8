// The text that the commands print.
import unicode
import ./ledger { Outcome }
import ./replay { Collection }
import ./sizing { Fit, Goal }
import ./summary { Share, Summary }
import ./trace { Request }
import ./units { bytes_text, exact_bytes_text, time_text }

// A report speaks of outages if the user named a file of them, even an empty one.
pub type Wording = plain | with_outages

fn optional_time(time: Int?) -> Text { time_text(time else return "-") }

fn figures(summary: Summary, wording: Wording) -> List<(Text, Text)> {
  Summary { waits, responses, pauses, restart_delays, .. } = summary
  var rows: List<(Text, Text)> = [
    ("requests finished", summary.finished.with_commas()),
    ("  of which waited", summary.waited.with_commas()),
    ("requests failed", summary.failed.with_commas()),
  ]

  if wording is :with_outages {
    rows.push(("  of which lost", summary.lost.with_commas()))
    rows.push(("  of which refused", summary.refused.with_commas()))
  }

  rows += [
    ("wait, mean", optional_time(waits.mean())),
    ("wait, 99%", optional_time(waits.percentile(990_000))),
    ("wait, 99.9%", optional_time(waits.percentile(999_000))),
    ("wait, longest", optional_time(waits.percentile(1_000_000))),
    ("response, median", optional_time(responses.percentile(500_000))),
    ("response, 99%", optional_time(responses.percentile(990_000))),
    ("response, 99.9%", optional_time(responses.percentile(999_000))),
    ("planned collections", summary.planned.with_commas()),
    ("forced collections", summary.forced.with_commas()),
    ("turns called off", summary.called_off.with_commas()),
    ("fewest servers available", summary.fewest_available.with_commas()),
    ("pause, mean", optional_time(pauses.mean())),
    ("pause, longest", optional_time(pauses.percentile(1_000_000))),
    ("bytes copied", bytes_text(summary.copied)),
  ]

  if wording is :with_outages {
    done = restart_delays.sorted.size
    total = done + summary.restarts_left
    rows.push(("restarts done", "{done.with_commas()} of {total.with_commas()}"))
    rows.push(("restart delay, longest", optional_time(restart_delays.percentile(1_000_000))))
  }

  rows
}

// Each row is a label and its figure under one policy.
fn side_by_side(uncoordinated: [(Text, Text)], coordinated: [(Text, Text)]) -> Text {
  var rows: List<List<Text>> = [["", "uncoordinated", "coordinated"]]
  for index, (label, figure) in uncoordinated { rows.push([label, figure, coordinated[index].1]) }
  unicode.format_table(rows, [:left, :right, :right])
}

pub fn comparison(uncoordinated: Summary, coordinated: Summary, wording: Wording = :plain) -> Text {
  side_by_side(figures(uncoordinated, wording), figures(coordinated, wording))
}

fn percent_text(share: Share) -> Text { "{F64(share) / 10_000.0}%" }

fn fit_figures(fit: Fit?, servers: Int, share: Share) -> List<(Text, Text)> {
  [
    ("spare heap for each server", fit.map(found => bytes_text(found.spare)) else "none is enough"),
    ("spare heap for the group", fit.map(found => bytes_text(found.spare * servers)) else "-"),
    ("--heap to use", fit.map(found => exact_bytes_text(found.heap)) else "-"),
    (
      "response, {percent_text(share)}",
      fit.map(found => optional_time(found.summary.responses.percentile(share))) else "-",
    ),
    ("planned collections", fit.map(found => found.summary.planned.with_commas()) else "-"),
    ("forced collections", fit.map(found => found.summary.forced.with_commas()) else "-"),
  ]
}

fn short_trace_warning(fit: Fit?, servers: Int, policy: Str) -> Text {
  found = fit else return ""
  if not found.is_trace_too_short(servers) { return "" }
  "\nAt the {policy} size, not every server collects three times. A longer trace may need more.\n"
}

pub fn sizes(
  goal: Goal,
  without_collections: Int,
  servers: Int,
  uncoordinated: Fit?,
  coordinated: Fit?,
  wording: Wording = :plain,
) -> Text {
  percent = percent_text(goal.share)
  ruled_out = if wording is :with_outages { "request out of memory" } else { "failed request" }
  "The goal is {percent} of responses within {time_text(goal.target)}, and no {ruled_out}.\n"
    + "With no collections, {percent} would be within {time_text(without_collections)}.\n\n"
    + side_by_side(
      fit_figures(uncoordinated, servers, goal.share),
      fit_figures(coordinated, servers, goal.share),
    )
    + short_trace_warning(uncoordinated, servers, "uncoordinated")
    + short_trace_warning(coordinated, servers, "coordinated")
}

pub const request_columns = "line,server,arrived_us,ended_us,outcome\n"

pub fn request_row(request: Request, outcome: Outcome) -> Text {
  server = outcome.server.map(number => "{number}") else ""
  "{request.line},{server},{request.arrival},{outcome.ended_at},{outcome.ending.name}\n"
}

pub const collection_columns = "server,paused_at_us,pause_us,copied_bytes,cause\n"

pub fn collection_row(collection: Collection) -> Text {
  Collection { server, paused_at, pause, copied, cause } = collection
  "{server},{paused_at},{pause},{copied},{cause.name}\n"
}
