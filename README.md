# turns

Replays a shop's requests against a group of servers that stop to collect garbage. It predicts when
each heap will fill and has the servers take turns: one stops taking requests, lets its objects die,
collects, and comes back. It compares that with letting each collect when it's full, and says how
much spare heap keeps the slowest responses quick.

    stet build -o tmp/turns
    tmp/turns generate > tmp/trace

    $ tmp/turns compare tmp/trace
                              uncoordinated  coordinated
    requests finished               200,000      200,000
      of which waited                 5,572           23
    requests failed                       0            0
    wait, mean                     1.624 ms     0.007 ms
    wait, 99%                     64.009 ms     0.000 ms
    wait, 99.9%                   86.063 ms     0.000 ms
    wait, longest                 98.545 ms    82.715 ms
    response, median              37.317 ms    36.921 ms
    response, 99%                115.841 ms    93.262 ms
    response, 99.9%              157.866 ms   129.175 ms
    planned collections                   0          428
    forced collections                  398            1
    turns called off                      0            0
    fewest servers available              2            7
    pause, mean                   60.944 ms    33.472 ms
    pause, longest                98.545 ms    82.715 ms
    bytes copied                    5.9 GiB      3.4 GiB

    $ tmp/turns size tmp/trace
    The goal is 99.9% of responses within 139.980 ms, and no failed request.
    With no collections, 99.9% would be within 127.255 ms.

                                uncoordinated  coordinated
    spare heap for each server        1.8 GiB    256.0 MiB
    spare heap for the group         14.0 GiB      2.0 GiB
    --heap to use                       1800M         264M
    response, 99.9%                139.653 ms   135.963 ms
    planned collections                     0          920
    forced collections                    108           38

Two more commands list what happened, as CSV. Each command's `--help` has its options.

    tmp/turns requests tmp/trace --heap 64M | grep out_of_memory
    tmp/turns collections tmp/trace --servers 12 --required 10 --policy coordinated

A trace has a line `ARRIVAL WORK BYTES` for each request, in any order: when it arrives and how long
it takes undisturbed, both in microseconds, and how much it allocates. `#` starts a comment. With no
file, the trace is read from standard input. `compare` takes about a second and 100 MB for each
million requests on 8 servers, and twenty seconds on 1,024. `size` takes some fifteen times as long.

The exit code is 1 for a trace that can't be replayed, 2 for a bad option or a file that can't be
read, and 3 if output was lost.

## What's simulated
- A request goes to the server with the fewest unfinished requests, apart from those on a turn. It
  queues there if all `--workers` are busy. Its objects live until it ends.
- A collection copies the `--resident` data and the objects of running requests. The server stops
  for `--pause`, plus the time to copy at `--copy-rate`.
- A **planned** collection starts when a draining server is empty, or after `--drain`. A **forced**
  one starts when an object doesn't fit. If it still doesn't fit afterward, its request fails.
- A server is **available** if it's neither draining nor paused.
- A request's **wait** is its response time less its own work.
- `--heap` is the space that a server allocates in, and **spare heap** is the part beyond its
  resident data. A real copying collector also needs room to copy into, which isn't counted.

## Where turns don't help
- **Requests that outlast `--drain`** are paused all the same, and may wait more than with no turns.
- **A sudden crowd** that's admitted all at once can fill a heap before its turn, as can a request
  that's far larger than recent ones. A trace with times rounded to whole seconds looks like that.
- **A group that can't spare enough servers** for all the turns it needs still has forced
  collections.

`size` tries only some sizes, and a pause's timing is partly luck. So a heap a little larger than
the one it recommends can miss the goal: above, 2400M does when uncoordinated.

## What's proved
These hold for every trace and group. None of them says that the program can't stop with a panic,
as it would if the clock overflowed, but it then prints no report.

**Enough servers stay available** (src/rota.stet, src/replay.stet). A turn, and later its planned
pause, only begins if that leaves the required number available. No server is left draining while
the group is short. A forced collection can still leave it short, and then calls off the draining
turn that began last. Apart from that, no server's turn or pause changes another's. A server gets no
new request while it's on its turn.

**The server that's predicted to fill first goes next** (src/coordinator.stet, src/forecast.stet).
Whenever the coordinator looks, each turn goes to the one that's predicted to fill first, of all
that are available, have a prediction and have grown since they last collected. Every server that
has to wait, by the rule in NOTES.md, gets a turn unless the group can spare no more, and no other
server gets one. The predictions themselves, the expected length of a turn, and when the coordinator
looks are only tested.

**Every request ends exactly once** (src/replay.stet). No request ends twice, none is left without
an end, and a replay can't run for ever. A server only finishes a request that has allocated all its
objects, and only fails one whose next object doesn't fit. That it tries a collection first, and
that the replay records the right ending, server and time, are only tested.

**Forced collections are counted apart** (src/replay.stet, src/summary.stet). Each collection is
listed as planned or forced, to match the pause that the rota has its server in. The summary's
counts of planned and forced collections, and of finished and failed requests, are exactly those in
the replay's lists. That a pause begins at the right moment is only tested.

**A collection copies all that's in use and nothing else** (src/heap.stet, src/server.stet). The
bytes that it reports, and that the heap holds afterward, are the resident data plus the objects of
running requests. Each of those requests can still reach all its objects. How a request's bytes are
split into objects is only tested.

**A recommended heap size met the goal** (src/sizing.stet). The search checks each size by replaying
at it. It's proved that the size which it returns had no failed request and enough quick responses,
and that the figures beside it are that replay's. It only says that none is enough if the largest
heap misses. That the size is near the least is only tested. A percentile is proved to be the least
time that covers its share.

## What's checked as it runs
No heap holds more than its size. The rota also refuses a step that's out of order, such as a turn
for a server that's paused. If either broke, the program would stop and print no report.

## What's only tested
- The timing of a replay, the balancer's choices, the predictions, and whether turns come in time.
  Whole replays are compared with a plain model that visits every microsecond, counts bytes in place
  of tracing objects, and chooses its own turns (src/model.tests). It predicts by the same formula,
  so that shows that the formula is followed, and not that it's a good one. A few steady and
  generated traces, and random quiet ones, check that turns do spare shoppers their waits.
- The summary's waits, means, pauses and bytes, the default goal, and `size`'s warning.
- That an overloaded group still replays in seconds (test/speed.sh).
- Reading a trace and the options, printing the reports, and `generate`.
