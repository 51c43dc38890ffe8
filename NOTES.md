# Notes

## Open questions
- **Should a crash call off a restart's drain if the crashed server was already paused or down?** A
  restart may now drain while the group is short, so such a crash can find it short without making
  it any shorter. "A crash that leaves the group short" is taken to mean that the group is short
  afterward, so it does call off one drain.

## Rules that must always hold
1. A turn or a restart never begins to drain, and a server never takes a planned pause or goes down
   for a restart, if that leaves fewer than the required number available. No server drains for a
   turn while the group is short.
2. Among servers that wait for a turn, the one predicted to fill first goes next.
3. Every request finishes or is reported as failed, exactly once.
4. Forced collections are counted apart from planned ones.
5. A server that's taking its turn, or draining for a restart, gets no new requests.
6. A collection copies all that's still in use and nothing else, and no heap holds more than its size.
7. A heap size is only recommended if a replay at that size, with the outages, met the target with
   no request out of memory. A lost or refused request counts as a response that missed the target.
8. A server that's down gets no request and finishes none.
9. A restart never loses a request.
10. `--collect-at` adds no turn before AT, and at most one collection of its own for each server.
11. Without `--collect-at`, no server is due a turn, and the option costs no time.

## Other rules
- A request allocates its bytes as four objects: one as it starts, and one after each of the first
  three quarters of its work. Requests on a server don't slow each other down.
- Both policies have the same balancer. It rotates through ties, and isn't told of a forced pause,
  so it may send a request to a server that's stopped. A server that fills during its own drain gets
  none until that pause ends, and its collection counts as forced.
- A draining server still works through its queue.
- If a forced pause leaves the group short, the turn that began draining last is called off, if
  any. A restart's drain goes on. A planned pause that has begun can't be called off either, so the
  group may stay short until a server is back.
- A prediction uses how fast that heap has lately filled, and never looks ahead in the trace. A heap
  with no room for the largest of the last 64 to 127 finished requests is predicted to fill within a
  turn's length, and the sooner the less room it has. That only applies once over half its spare
  heap is used, and leaves out requests whose work is longer than `--drain`. No room is kept for a
  crowd of requests.
- A server waits for a turn once it, or one that will fill later, has no more than one and a half
  times the time that the turns up to its own should take. One whose heap hasn't grown since its
  last collection doesn't wait, even if what that copied has since died. Of two that are predicted
  to fill together, the lower-numbered goes first.
- The coordinator doesn't plan around a long outage. It counts a server that's down as it does one
  on a turn, which will soon be back.
- The coordinator only looks after something has happened on a server, and at most 32 times in the
  length of the shortest pause. It always looks when a pause ends or a server returns, and when
  `--collect-at` makes a server due.
- `--required` is at least 1. If it's all the servers, nobody gets a turn or a restart.
- The replay ends with its last request. A pause that has begun by then counts in full.
- Waits and response times leave out failed requests. A percentile is the least time that covers
  that share of them.
- Unless the user gives a target, it's 10% above what the chosen percentile of response times would
  be with no collections and no outages.
- `size` tries a heap of 1 TiB, then each smaller power of two as the spare heap, and last no spare
  heap. It says "none is enough" if none of those meets the goal, or one runs a request out of
  memory first. Once one meets it, `size` goes on until one misses, and then comes down from the
  last good size in eighths of the one that missed. It reports the last size before a miss, with no
  margin, so a smaller one might also pass and a larger one might miss.
- So that arithmetic can't overflow, a size is at most 1 TiB, a length of time an hour, an arrival
  10^17 microseconds, and a group 1,024 servers. K, M, G and T are powers of 1,024.
- A trace with no requests is refused.
- In a trace or outages, only line feeds count lines. Outside a comment, a carriage return is a
  blank, as are a space, a tab and a form feed.

### Outages
- A server stays down for an outage's LENGTH, and a crash while it's down has it return at the later
  end. It returns with only its resident data, and is predicted as if just collected.
- A crash loses its server's running and queued requests, and ends its drain or pause. That
  collection still counts in full.
- If the group is short after a crash, the one drain that began last is called off, whether it's for
  a turn or a restart.
- An arrival is refused if every server is down or closed to new requests. That doesn't move the
  balancer's rotation.
- A restart waits from AT until its server is available and the group can spare it. It then drains,
  ignoring `--drain`, and is done when the server is empty and goes down. If it empties while the
  group is short, it reopens. Then, or if a crash calls the drain off, or its server fills or
  crashes, the restart waits again and keeps its place.
- Restarts go before turns: earliest AT first, then lowest server, then file order. One whose server
  is unavailable holds up nothing.
- "turns called off" leaves out restarts, and turns whose own server crashes. Neither of those
  counts toward how long a turn is expected to take.
- Within one microsecond, pauses end and servers return. Then come requests' steps, crashes by
  lowest server, arrivals, restarts, and last turns.
- Outages before the first request happen, but the coordinator only measures from that request on.
- Nothing happens after the last request ends, even in the same microsecond. If its end empties a
  server that's draining for a restart, that restart is done, unless the group is short.
  "restarts done" is out of all those in the file.
- If the outages and the trace are both wrong, it's the outages that are reported.

### Collecting before a sale
- AT is written as an ARRIVAL is: digits alone, from 0 to 10^17.
- At AT, after that microsecond's arrivals and restarts, a server is due a turn if its heap has
  grown since it last collected or was down, unless it's paused or down. One that's draining is due
  too. If no server is due, the option changes nothing.
- A server stays due until it collects or goes down, for any reason. So if its drain is called off,
  it waits again.
- A server that's due waits for a turn with those that are short of time, and restarts still go
  first. The one predicted to fill first goes next, and those with no prediction go last, lowest
  server first. Being due doesn't make any other server wait, even one that will fill sooner.
- Its turn is an ordinary one, and counts toward how long a turn is expected to take.
- An AT in the microsecond that the last request ends does nothing.
- The uncoordinated replay ignores AT, and so does `size`'s default target.
