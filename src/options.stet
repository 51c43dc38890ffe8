// The command line, and the checks on what it says.
import cli
import settings
import ./fields { parse_arrival }
import ./replay { Policy }
import ./setup { ServerCount, Setup }
import ./summary { Share }
import ./traffic { Shape }
import ./units { Arrival, Bytes, exact_bytes_text }

// Replays requests against a group of servers that take turns to collect garbage.
// A trace has a line "ARRIVAL WORK BYTES" for each request, with times in microseconds.
pub type Command =
  // report waiting times and bytes copied
  | compare(trace: cli.FileOrDash?, HeapOption, GroupOptions)
  // find how much spare heap keeps responses quick
  | size(trace: cli.FileOrDash?, GoalOptions, GroupOptions)
  // list how each request ended, as CSV
  | requests(trace: cli.FileOrDash?, HeapOption, GroupOptions, ListOptions)
  // list each collection, as CSV
  | collections(trace: cli.FileOrDash?, HeapOption, GroupOptions, ListOptions)
  // print a made-up trace
  | generate(TrafficOptions)

Command is cli.Cli

pub data GroupOptions {
  servers: ServerCount = 8,              // how many servers there are
  required: ServerCount?,                // how many have to stay available (all but one by default)
  workers: Positive = 64,                // how many requests each runs at once
  resident: Quantity = mebibytes(8),     // the part of each heap that never dies
  pause: PositiveTime = 2ms,             // how long a collection takes, apart from copying
  copy_rate: Quantity = mebibytes(256),  // how much a collection copies in a second
  drain: PositiveTime = 100ms,           // the longest that a turn waits for requests to end
  outages: cli.File?,                    // a line "AT SERVER LENGTH KIND" for each crash or restart
  collect_at: TraceTime?,                // the microsecond when each grown heap is due a turn
}
  where (required else 1) <= servers, "--required is larger than --servers",
    copy_rate.bytes > 0, "--copy-rate can't be 0"

GroupOptions is cli.Cli {
  resident as "--resident SIZE",
  copy_rate as "--copy-rate SIZE",
  outages as "--outages FILE",
  collect_at as "--collect-at AT"
}

type Positive = Int where it >= 1, "must be at least 1"
type PositiveTime = Duration where 1us <= it <= 1h, "must be from 1us to 1h"

pub data HeapTooSmall {}

pub fn GroupOptions.setup(self, heap: Quantity) -> Setup {
  if @resident.bytes > heap.bytes { fail HeapTooSmall {} }
  Setup {
    servers: @servers,
    required: @required else max(@servers - 1, 1),
    workers: @workers,
    heap: heap.bytes,
    resident: @resident.bytes,
    base_pause: @pause.micros(),
    copy_rate: @copy_rate.bytes,
    drain_limit: @drain.micros(),
    collect_at: @collect_at?.micros,
  }
}

// This is apart from the group's other options because `size` doesn't take it.
pub data HeapOption {
  heap: Quantity = mebibytes(512),  // the space that each server allocates in
}

HeapOption is cli.Cli { heap as "--heap SIZE" }

pub data GoalOptions {
  percentile: Percent = 99.9,  // how many of the responses have to be quick
  target: PositiveTime?,       // how quick (by default, 10% slower than with no collections)
}

GoalOptions is cli.Cli { percentile as "--percentile PERCENT" }

type Percent = F64 where 0.0001 <= it <= 100.0, "must be from 0.0001 to 100"

pub fn GoalOptions.share(self) -> Share {
  (@percentile * 10_000.0).round().to_int() else panic("a percentage is finite")
}

pub data ListOptions {
  policy: Policy = :coordinated,  // which replay to list
}

ListOptions is cli.Cli { policy as "--policy" }

pub data TrafficOptions {
  requests: Positive = 200_000,    // how many requests to make up
  rate: Positive = 2000,           // how many arrive in a second, on average
  work: PositiveTime = 40ms,       // how long one takes, on average
  bytes: Quantity = mebibytes(1),  // how much one allocates, on average
  seed: Int = 1,                   // the same seed gives the same trace
}

TrafficOptions is cli.Cli { bytes as "--bytes SIZE" }

pub fn TrafficOptions.shape(self) -> Shape {
  Shape { per_second: @rate, work: @work.micros(), bytes: @bytes.bytes }
}

// A point on the trace's clock, which is written just as an arrival is.
pub data TraceTime { micros: Arrival }

pub TraceTime is Shown {
  fn text(self) -> Text { "{@micros}" }
}

pub TraceTime is FromText {
  misfit = "must be a whole number of microseconds, from 0 to 10^17"

  fn read(text: Str) -> TraceTime? { TraceTime { micros: try parse_arrival(text) } }
}

// A number of bytes, which may be written with a unit.
pub data Quantity { bytes: Bytes }

fn mebibytes(count: Int) -> Quantity { Quantity { bytes: count << 20 } }

pub Quantity is Shown {
  fn text(self) -> Text { exact_bytes_text(@bytes) }
}

pub Quantity is FromText {
  misfit = "must be a size up to 1T, such as 4096, 512K or 1.5G"

  fn read(text: Str) -> Quantity? {
    Quantity { bytes: try Bytes.of(try settings.SizeBase.binary.parse_size(text)) }
  }
}

test "a size that's printed for --heap reads back exactly" (bytes: Bytes) {
  rounded = bytes - bytes % each(1, 1 << 10, 1 << 20)
  expect Quantity.read(exact_bytes_text(rounded))?.bytes == rounded
}
