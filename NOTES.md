# Notes

## Open questions
- **What if a forced collection strikes during somebody's turn?** The spec only says that planned
  collections never leave too few servers. We take the safer reading: a turn that's still draining
  is called off. A planned pause that has begun can't be, so the forced one then leaves the group
  short until either ends.
- **How quick is quick?** The spec gives no number. Unless the user gives one, it's 10% above what
  the 99.9th percentile of response times would be if no server ever collected.

## Rules that must always hold
1. A planned collection never leaves fewer than the required number of servers available.
2. Among waiting servers, the one predicted to fill first goes next.
3. Every request finishes or is reported as failed, exactly once.
4. Forced collections are counted apart from planned ones.
5. A server that's taking its turn gets no new requests.
6. A collection copies all that's still in use and nothing else, and no heap holds more than its size.
7. A heap size is only recommended if a replay at that size met the target with no failed request.
