# Notes

## Rules that must always hold
1. A server never begins to drain, takes a planned pause or goes down for a restart if that leaves
   fewer than the required number available. No server drains for a turn while the group is short.
2. Among servers that wait for a turn, the one predicted to fill first goes next.
3. Every request finishes or is reported as failed, exactly once.
4. Forced collections are counted apart from planned ones.
5. A server that's taking its turn, draining for a restart or down gets no new request, and one
   that's down finishes none.
6. A collection copies all that's still in use and nothing else, and no heap holds more than its
   size.
7. A heap size is only recommended if a replay at that size, with the outages, met the target with
   no request out of memory. A lost or refused request counts as a response that missed the target.
8. A restart never loses a request.
9. `--collect-at` adds no turn before AT, and at most one collection of its own for each server.

## Other rules
These are the ones that neither SPEC.md nor README.md gives.

### The order of events
- Within one microsecond, pauses end, servers return, and drains that have reached `--drain` end, by
  lowest server. Then come requests' steps, oldest first, crashes by lowest server, arrivals,
  restarts, `--collect-at`, and last turns. A drain also ends as soon as its server is empty.
- The replay ends with its last request, and nothing comes after that, even in the same microsecond.
  If that request's end empties a draining server, the drain still ends in the usual way.
- A pause that has begun counts in full, even if the replay's end or a crash cuts it short.

### Requests and the balancer
- A request allocates its bytes as four objects: one as it starts, and one after each of the first
  three quarters of its work. Requests on a server don't slow each other down.
- Both policies have the same balancer. It rotates through ties, and a refused request doesn't move
  the rotation.

### Drains
- A draining server still works through its queue. If it fills, its collection counts as forced, and
  it gets no request until that pause ends.
- If the group is short after a forced pause, the turn that began draining last is called off. After
  any crash, it's the drain that began last, for a turn or a restart, even if the crashed server was
  already paused or down. Only one is called off, and never a pause that has begun, so the group may
  stay short until a server is back.
- "turns called off" leaves out restarts, and turns whose own server crashes.

### Predictions and turns
- A prediction uses how fast that heap has lately filled, measured from the first request on. A
  server that's back from an outage is predicted as if it had just collected.
- A heap with no room for the largest of the last 64 to 127 finished requests is predicted to fill
  within a turn's length, and the sooner the less room it has. That only applies once over half its
  spare heap is used, and leaves out requests whose work is longer than `--drain`.
- How long a turn should take is learned from the turns that reach the end of their pause, including
  those for `--collect-at`. Restarts don't count.
- A server is short of time, and waits for a turn, once it or one that will fill later has no more
  than one and a half times the time that the turns up to its own should take. One whose heap hasn't
  grown since its last collection or outage doesn't wait, even if what that copied has since died.
- Of two waiting servers that are predicted to fill together, or that have no prediction, the
  lower-numbered goes first.
- The coordinator only looks after something has happened on a server, and at most 32 times in the
  length of the shortest pause. It always looks when a pause ends or a server returns, and when
  `--collect-at` makes a server due.
- A server that's draining at `--collect-at` is due a turn like any other, and stays due if a drain
  is called off. Being due doesn't make any other server wait, even one that will fill sooner. If no
  server is due, the option changes nothing.

### Outages
- A crash of a server that's down has it return at the later of the two ends.
- Restarts go by earliest AT, then lowest server, then file order. One whose server is unavailable
  holds up nothing.
- If a restart's server reopens, fills or crashes, or its drain is called off, the restart waits
  again and keeps its place.
- A restart is done when its server goes down. "restarts done" is out of all those in the file.

### The search for a size
- `size` tries a heap of 1 TiB, then each smaller power of two as the spare heap, and last no spare
  heap. Once one meets the goal, it goes on until one misses, and then comes down from the last good
  size in eighths of the one that missed. It reports the last size before a miss, with no margin.

### Input
- So that arithmetic can't overflow, a size is at most 1 TiB, a length of time an hour, and a group
  1,024 servers. An ARRIVAL or an AT is digits alone, from 0 to 10^17. K, M, G and T are powers of
  1,024.
- `--required` is at least 1, and a trace with no requests is refused.
- In a trace or outages, only line feeds count lines. Outside a comment, a carriage return is a
  blank, as are a space, a tab and a form feed.
- If the outages and the trace are both wrong, it's the outages that are reported.
