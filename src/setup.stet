// What a group of servers is like. Times are in microseconds.
import ./units { Arrival, Bytes, Span }

pub type ServerCount = Int where 1 <= it <= 1024

pub data Setup {
  servers: ServerCount,
  required: ServerCount,       // How many have to stay available.
  workers: Int where it >= 1,  // How many requests a server runs at once.
  heap: Bytes,                 // The size of the space that a server allocates in.
  resident: Bytes,             // The part of that which never dies.
  base_pause: Span,
  copy_rate: Bytes where it >= 1,  // In bytes a second.
  drain_limit: Span,               // How long a turn waits for its server's requests to end.
  collect_at: Arrival? = none,     // When each server whose heap has grown is due a turn.
} where resident <= heap, required <= servers

// How long a server stops for, to copy this many bytes.
pub fn Setup.pause_for(self, copied: Bytes) -> Int {
  claim result >= @base_pause

  @base_pause + (copied * 1_000_000).ceil_div(@copy_rate)
}
