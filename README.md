# turns

Replays a shop's requests against a group of servers that stop to collect garbage. It predicts when
each heap will fill and has the servers take turns: one stops taking requests, lets its objects die,
collects, and comes back. It compares that with letting each collect when it's full, and says how
much spare heap keeps the slowest responses quick.

    stet build -o tmp/turns
    tmp/turns generate > tmp/trace

    $ tmp/turns compare tmp/trace
                              uncoordinated  coordinated
    requests finished               200,000      200,000
      of which waited                 5,572           23
    requests failed                       0            0
    wait, mean                     1.624 ms     0.007 ms
    wait, 99%                     64.009 ms     0.000 ms
    wait, 99.9%                   86.063 ms     0.000 ms
    wait, longest                 98.545 ms    82.715 ms
    response, median              37.317 ms    36.921 ms
    response, 99%                115.841 ms    93.262 ms
    response, 99.9%              157.866 ms   129.175 ms
    planned collections                   0          428
    forced collections                  398            1
    turns called off                      0            0
    fewest servers available              2            7
    pause, mean                   60.944 ms    33.472 ms
    pause, longest                98.545 ms    82.715 ms
    bytes copied                    5.9 GiB      3.4 GiB

    $ tmp/turns size tmp/trace
    The goal is 99.9% of responses within 139.980 ms, and no failed request.
    With no collections, 99.9% would be within 127.255 ms.

                                uncoordinated  coordinated
    spare heap for each server        1.8 GiB    256.0 MiB
    spare heap for the group         14.0 GiB      2.0 GiB
    --heap to use                       1800M         264M
    response, 99.9%                139.653 ms   135.963 ms
    planned collections                     0          920
    forced collections                    108           38

Two more commands list what happened, as CSV. Each command's `--help` has its options.

    tmp/turns requests tmp/trace --heap 64M | grep out_of_memory
    tmp/turns collections tmp/trace --servers 12 --required 10 --policy coordinated

A trace has a line `ARRIVAL WORK BYTES` for each request, in any order: when it arrives and how long
it takes undisturbed, both in microseconds, and how much it allocates. `#` starts a comment. With no
file, the trace is read from standard input. `compare` takes about a second and 100 MB for each
million requests, and `size` some fifteen times as long.

The exit code is 1 for a trace that can't be replayed, 2 for a bad option or a file that can't be
read, and 3 if output was lost.

## What's simulated
- A request goes to the server with the fewest unfinished requests, apart from those on a turn. It
  queues there if all `--workers` are busy. Its objects live until it ends.
- A collection copies the `--resident` data and the objects of running requests. The server stops
  for `--pause`, plus the time to copy at `--copy-rate`.
- A **planned** collection starts when a draining server is empty, or after `--drain`. A **forced**
  one starts when an object doesn't fit. If it still doesn't fit afterward, its request fails.
- A server is **available** if it's neither draining nor paused.
- A request's **wait** is its response time less its own work.
- `--heap` is the space that a server allocates in, and **spare heap** is the part beyond its
  resident data. A real copying collector also needs room to copy into, which isn't counted.

## What's proved
These are about the rota (src/rota.stet), which grants every turn.
- A turn, and later its planned pause, only begins if that leaves the required number of servers
  available. No server is left draining while the group is short. A forced collection can still
  leave it short.
- If a server is waiting and the group can spare one, a turn is granted, and it goes to the waiting
  server that's predicted to fill first. Working out who is waiting is only tested.

The summary also counts each outcome once, as finished or failed, and each collection once, as
planned or forced.

## What's checked as it runs
Every request ends exactly once, and no heap holds more than its size. If either broke, the program
would stop and print no report.

## What's only tested
- The replay itself: that it obeys the rota, sends nothing to a server on its turn, and gets each
  time, cause and number of bytes right. It's compared with a plain model that visits every
  microsecond and counts bytes in place of tracing objects (src/model.tests).
- The predictions, and how early a server starts to wait. The model takes those as given.
- The search for a heap size, the percentiles, and reading and printing.
