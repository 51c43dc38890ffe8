// The command line, and the checks on what it says.
import cli
import settings
import ./replay { Policy }
import ./setup { ServerCount, Setup }
import ./traffic { Shape }
import ./units { Bytes }

// Replays requests against a group of servers that take turns to collect garbage.
// A trace has a line "ARRIVAL WORK BYTES" for each request, with times in microseconds.
pub type Command =
  | compare(trace: cli.FileOrDash?, GroupOptions)  // report waiting times and bytes copied
  // list how each request ended, as CSV
  | requests(trace: cli.FileOrDash?, GroupOptions, ListOptions)
  | collections(trace: cli.FileOrDash?, GroupOptions, ListOptions)  // list each collection, as CSV
  | generate(TrafficOptions)                                        // print a made-up trace

Command is cli.Cli

pub data GroupOptions {
  servers: ServerCount = 8,              // how many servers there are
  required: ServerCount?,                // how many have to stay available (all but one by default)
  workers: Positive = 64,                // how many requests each runs at once
  heap: Quantity = mebibytes(512),       // the space that each allocates in
  resident: Quantity = mebibytes(8),     // the part of that which never dies
  pause: PositiveTime = 2ms,             // how long a collection takes, apart from copying
  copy_rate: Quantity = mebibytes(256),  // how much a collection copies in a second
  drain: PositiveTime = 100ms,           // the longest that a turn waits for requests to end
}
  where (required else 1) <= servers, "--required is larger than --servers",
    resident.bytes <= heap.bytes, "--resident is larger than --heap",
    copy_rate.bytes > 0, "--copy-rate can't be 0"

GroupOptions is cli.Cli {
  heap as "--heap SIZE", resident as "--resident SIZE", copy_rate as "--copy-rate SIZE"
}

type Positive = Int where it >= 1, "must be at least 1"
type PositiveTime = Duration where 1us <= it <= 1h, "must be from 1us to 1h"

pub fn GroupOptions.setup(self) -> Setup {
  Setup {
    servers: @servers,
    required: @required else max(@servers - 1, 1),
    workers: @workers,
    heap: @heap.bytes,
    resident: @resident.bytes,
    base_pause: @pause.micros(),
    copy_rate: @copy_rate.bytes,
    drain_limit: @drain.micros(),
  }
}

pub data ListOptions {
  policy: Policy = :coordinated,  // which replay to list
}

ListOptions is cli.Cli { policy as "--policy" }

pub data TrafficOptions {
  requests: Positive = 200_000,    // how many requests to make up
  rate: Positive = 2000,           // how many arrive in a second, on average
  work: PositiveTime = 40ms,       // how long one takes, on average
  bytes: Quantity = mebibytes(1),  // how much one allocates, on average
  seed: Int = 1,                   // the same seed gives the same trace
}

TrafficOptions is cli.Cli { bytes as "--bytes SIZE" }

pub fn TrafficOptions.shape(self) -> Shape {
  Shape { per_second: @rate, work: @work.micros(), bytes: @bytes.bytes }
}

// A number of bytes, which may be written with a unit.
pub data Quantity { bytes: Bytes }

fn mebibytes(count: Int) -> Quantity { Quantity { bytes: count << 20 } }

pub Quantity is Shown {
  fn text(self) -> Text {
    if @bytes > 0 and @bytes % (1 << 20) == 0 { return "{@bytes >> 20}M" }
    if @bytes > 0 and @bytes % (1 << 10) == 0 { return "{@bytes >> 10}K" }
    "{@bytes}"
  }
}

pub Quantity is FromText {
  misfit = "must be a size up to 1T, such as 4096, 512K or 1.5G"

  fn read(text: Str) -> Quantity? {
    Quantity { bytes: try Bytes.of(try settings.SizeBase.binary.parse_size(text)) }
  }
}
