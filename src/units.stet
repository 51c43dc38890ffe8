// The quantities that a trace or an option can give. The ranges are far beyond any real server's,
// and are there so that sums and products of them can't overflow.

pub const max_bytes = 1 << 40
pub const max_arrival = 100_000_000_000_000_000  // There's room for microseconds since 1970.
pub const max_span = 3_600_000_000

pub type Bytes = Int where 0 <= it <= max_bytes

// A point on the simulated clock, in microseconds.
pub type Arrival = Int where 0 <= it <= max_arrival

// A length of time in microseconds, up to an hour.
pub type Span = Int where 1 <= it <= max_span

const size_units: List<Text> = ["B", "KiB", "MiB", "GiB", "TiB", "PiB", "EiB"]

// Writes a size in the largest unit that it fills, as in "1.5 MiB".
pub fn bytes_text(bytes: i128) -> Text {
  var unit = 0, scale = i128(1)
  while unit + 1 < size_units.size and bytes >= scale * 1024 {
    unit += 1
    scale *= 1024
  }

  if unit == 0 { return "{bytes} B" }
  tenths = (bytes * 10 + scale / 2) / scale
  "{tenths / 10}.{tenths % 10} {size_units[unit]}"
}

// Writes a size as an option takes it, with no rounding.
pub fn exact_bytes_text(bytes: Bytes) -> Text {
  if bytes > 0 and bytes % (1 << 20) == 0 { return "{bytes >> 20}M" }
  if bytes > 0 and bytes % (1 << 10) == 0 { return "{bytes >> 10}K" }
  "{bytes}"
}

// Writes a time exactly, in milliseconds.
pub fn time_text(microseconds: Int) -> Text {
  require microseconds >= 0

  "{microseconds / 1000}.{(microseconds % 1000).zero_pad(3)} ms"
}

expect bytes_text(1023) == "1023 B" and bytes_text(1024) == "1.0 KiB"
expect bytes_text(3 << 19) == "1.5 MiB" and bytes_text(i128(1) << 71) == "2048.0 EiB"
expect [0, 1025, 1 << 19, 1 << 30].map(n => exact_bytes_text(n)) == ["0", "1025", "512K", "1024M"]
expect time_text(7) == "0.007 ms" and time_text(12_340) == "12.340 ms"
