// The quantities that a trace or an option can give. The ranges are far beyond any real server's,
// and are there so that sums and products of them can't overflow.

pub const max_bytes = 1 << 40
pub const max_arrival = 100_000_000_000_000_000  // There's room for microseconds since 1970.
pub const max_span = 3_600_000_000

pub type Bytes = Int where 0 <= it <= max_bytes

// A point on the simulated clock, in microseconds.
pub type Arrival = Int where 0 <= it <= max_arrival

// A length of time in microseconds, up to an hour.
pub type Span = Int where 1 <= it <= max_span
