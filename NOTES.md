# Notes

## Open questions
- **What if a forced collection strikes during somebody's turn?** The spec only says that planned
  collections never leave too few servers. We take the safer reading: a turn that's still draining
  is called off. A planned pause that has begun can't be, so the forced one then leaves the group
  short until either ends.
- **How quick is quick?** The spec gives no number. Unless the user gives one, it's 10% above what
  the 99.9th percentile of response times would be if no server ever collected.
- **Should room be kept for a crowd?** A heap keeps room for one large request. If 80 arrive at once
  each second, half the collections are forced, though the group is mostly idle. Keeping room for
  the largest recent crowd would spare those shoppers, but a busy group would collect more often.
- **Should `size` leave a margin?** It recommends the last size that passed, and a somewhat larger
  one can miss. It could try more sizes or add a margin, and would then ask for more heap.
- **Should an idle server collect again?** If a turn's drain runs out, what it copies may die just
  after. The heap hasn't grown, so it gets no second turn, and its next request may force a pause.
  A second turn would spare that shopper, but copy the resident data once more.
- **Should the balancer know of a forced pause?** It doesn't, so it keeps sending to a stopped
  server. A shop whose balancer notices would gain less from turns than `compare` shows.

## Rules that must always hold
1. A planned collection never leaves fewer than the required number of servers available.
2. Among waiting servers, the one predicted to fill first goes next.
3. Every request finishes or is reported as failed, exactly once.
4. Forced collections are counted apart from planned ones.
5. A server that's taking its turn gets no new requests.
6. A collection copies all that's still in use and nothing else, and no heap holds more than its size.
7. A heap size is only recommended if a replay at that size met the target with no failed request.

## Other rules
- A request allocates its bytes as four objects: one as it starts, and one after each of the first
  three quarters of its work. Requests on a server don't slow each other down.
- Both policies have the same balancer. It rotates through ties, and isn't told of a forced pause,
  so it may send a request to a server that's stopped. A server that fills during its own drain gets
  none until that pause ends, and its collection counts as forced.
- A draining server still works through its queue.
- If a forced pause calls off a turn, it's the draining one that began last.
- A prediction uses how fast that heap has lately filled, and never looks ahead in the trace. A heap
  with no room for the largest of the last 64 to 127 finished requests is predicted to fill within a
  turn's length, and the sooner the less room it has. That only applies once over half its spare
  heap is used, and leaves out requests whose work is longer than `--drain`.
- A server waits for a turn once it, or one that will fill later, has no more than one and a half
  times the time that the turns up to its own should take. One whose heap hasn't grown since its
  last collection doesn't wait. Of two that are predicted to fill together, the lower-numbered goes
  first.
- The coordinator only looks after something has happened on a server, and at most 32 times in the
  length of the shortest pause. It always looks when a pause ends.
- `--required` is at least 1. If it's all the servers, nobody gets a turn.
- The replay ends with its last request. A pause that has begun by then counts in full.
- Waits and response times leave out failed requests. A percentile is the least time that covers
  that share of them.
- `size` halves the spare heap until it misses the goal, and then comes down from the last good size
  in eighths of the one that missed. It reports the last size before a miss, so a smaller one might
  also pass. It warns if some server never collected at that size.
- So that arithmetic can't overflow, a size is at most 1 TiB, a length of time an hour, an arrival
  10^17 microseconds, and a group 1,024 servers. K, M, G and T are powers of 1,024.
- A trace with no requests is refused.
