# turns

A shop's checkout servers each stop now and then to collect garbage, and shoppers wait while they
do. `turns` shows how much it would help if the servers took turns to collect, and how much memory
they need to keep the slowest responses quick. It's a simulator, and touches no real server.

You give it a list of requests, called a **trace**, and it replays them in two ways:
- **Uncoordinated:** each server works until its heap is full, and then stops with its requests
  unfinished. That's a **forced** collection.
- **Coordinated:** a coordinator predicts when each heap will fill, and gives that server a **turn**
  beforehand. The server **drains**, which means that it takes no new requests and finishes those it
  has. It then collects, and comes back. That's a **planned** collection.

## A first run
Build the program in this folder.

    stet build -o tmp/turns

Then make up a trace of 200,000 requests, and replay it. By default there are 8 servers with heaps
of 512 MiB, and only one may take a turn at a time.

    $ tmp/turns generate > tmp/trace
    $ tmp/turns compare tmp/trace
                              uncoordinated  coordinated
    requests finished               200,000      200,000
      of which waited                 5,572           23
    requests failed                       0            0
    wait, mean                     1.624 ms     0.007 ms
    wait, 99%                     64.009 ms     0.000 ms
    wait, 99.9%                   86.063 ms     0.000 ms
    wait, longest                 98.545 ms    82.715 ms
    response, median              37.317 ms    36.921 ms
    response, 99%                115.841 ms    93.262 ms
    response, 99.9%              157.866 ms   129.175 ms
    planned collections                   0          428
    forced collections                  398            1
    turns called off                      0            0
    fewest servers available              2            7
    pause, mean                   60.944 ms    33.472 ms
    pause, longest                98.545 ms    82.715 ms
    bytes copied                    5.9 GiB      3.4 GiB

Start with "of which waited": 5,572 shoppers waited without turns, and 23 with them. Turns replaced
all but one of the forced collections with planned ones. Those pauses are shorter too, since a
drained server has less to copy.

- A **response** is the time from a request's arrival to its end, and its **wait** is the part spent
  behind a pause or in a queue. A row marked 99.9% has the time that 99.9% of them were within.
  These rows leave out failed requests.
- A server is **available** if it isn't draining, paused or down. Without turns, six of the eight
  were once paused together.
- A turn is **called off** if its server has to go back to work because too few others are
  available.

More memory also makes pauses rarer. `size` finds how much is enough, with turns and without.

    $ tmp/turns size tmp/trace
    The goal is 99.9% of responses within 139.980 ms, and no failed request.
    With no collections, 99.9% would be within 127.255 ms.

                                uncoordinated  coordinated
    spare heap for each server        1.8 GiB    256.0 MiB
    spare heap for the group         14.0 GiB      2.0 GiB
    --heap to use                       1800M         264M
    response, 99.9%                139.653 ms   135.963 ms
    planned collections                     0          920
    forced collections                    108           38

**Spare heap** is the part of a heap beyond its **resident** data, which never dies and is 8 MiB by
default. Here each server needs 1.8 GiB of it without turns, and 256 MiB with them. "--heap to use"
is the whole heap, which you can give to `compare`, and the rows below it describe a replay at that
size. The goal's time is 10% above what it would be with no collections. To choose your own goal,
use `--target` and `--percentile`. Read [Limits](#limits) before you rely on a size.

The main rules are proved for every input: turns never leave too few servers available, the waiting
server that's predicted to fill first goes next, and every request ends exactly once. The times in a
report, and how good the predictions are, are only tested. [What's proved](#whats-proved) has the
details.

## Your own traffic
A trace has a line `ARRIVAL WORK BYTES` for each request, in any order: when it arrives and how long
it takes undisturbed, both in microseconds, and how much it allocates. `#` starts a comment. Lines
end in LF or CR LF, and a comment with more than blanks after a carriage return is refused. With no
file, the trace is read from standard input.

Options describe the group of servers, and each command's `--help` gives their defaults.
- There are `--servers` servers, of which `--required` have to stay available. The group can
  **spare** the rest, and is **short** when it has fewer. If all are required, none gets a turn or
  a restart.
- A request goes to the server with the fewest unfinished requests, apart from those that are down,
  on a turn or draining for a restart. It queues there if all `--workers` are busy.
- A request allocates its objects in its server's `--heap`, and they live until it ends. An object
  that doesn't fit forces a collection. If it still doesn't fit, its request fails as
  `out_of_memory`.
- A planned collection starts when a server on its turn is empty, or after `--drain`.
- A collection copies the `--resident` data and the objects of running requests. The server stops
  for `--pause`, plus the time to copy at `--copy-rate`.

Two more commands, `requests` and `collections`, list what happened in one replay, as CSV.

    tmp/turns requests tmp/trace --heap 64M | grep out_of_memory
    tmp/turns collections tmp/trace --servers 12 --required 10 --policy coordinated

The exit code is 1 for a trace or outages that can't be replayed, 2 for an option that's bad or
given twice or a file that can't be read, and 3 if output was lost.

## Crashes and rolling restarts
Every command but `generate` takes `--outages FILE`, which has a line `AT SERVER LENGTH KIND` for
each outage, in any order and with comments as in a trace. AT is on the trace's clock, servers count
from 0, and LENGTH is how many microseconds the server stays down. KIND is one of these:
- A `crash` takes the server down at AT. Its running and queued requests fail as `lost`.
- A `restart` waits from AT until its server is available and the group can spare it. The server
  then drains, however long that takes, and goes down once it's empty. Restarts go before turns.
  Another server's forced pause doesn't stop the drain, but if the group is short when the server
  empties, it reopens, and the restart waits again.

A server returns with only its resident data. A request that finds every server down or closed to it
fails as `refused`.

Here a deploy begins 20 seconds in, and each server takes 5 seconds to restart. The group can spare
only one, so they go one at a time, and nobody gets a turn until the deploy is over. At the 264M
that was recommended above, 5,828 shoppers now wait where 570 did, and the day needs over six times
the spare heap.

    $ for n in 0 1 2 3 4 5 6 7; do echo "20000000 $n 5000000 restart"; done > tmp/deploy
    $ tmp/turns compare tmp/trace --heap 264M --outages tmp/deploy
                              uncoordinated   coordinated
    requests finished               200,000       200,000
      of which waited                12,257         5,828
    requests failed                       0             0
      of which lost                       0             0
      of which refused                    0             0
    wait, mean                     3.766 ms      1.834 ms
    wait, 99%                     76.336 ms     70.149 ms
    wait, 99.9%                  102.783 ms     96.329 ms
    wait, longest                154.572 ms    110.172 ms
    response, median              37.851 ms     37.338 ms
    response, 99%                132.952 ms    121.193 ms
    response, 99.9%              175.101 ms    164.536 ms
    planned collections                   0           539
    forced collections                  798           356
    turns called off                      0             6
    fewest servers available              3             3
    pause, mean                   63.877 ms     46.307 ms
    pause, longest               154.572 ms    110.172 ms
    bytes copied                   12.3 GiB       9.9 GiB
    restarts done                    8 of 8        8 of 8
    restart delay, longest     35913.845 ms  36332.463 ms

    $ tmp/turns size tmp/trace --outages tmp/deploy
    The goal is 99.9% of responses within 139.980 ms, and no request out of memory.
    With no collections, 99.9% would be within 127.255 ms.

                                uncoordinated  coordinated
    spare heap for each server        2.0 GiB      1.6 GiB
    spare heap for the group         16.0 GiB     13.0 GiB
    --heap to use                       2056M        1672M
    response, 99.9%                137.884 ms   135.604 ms
    planned collections                     0           72
    forced collections                     90           43

A restart's delay runs from AT until its server goes down. `size` counts a lost or refused request
as a response that missed the target, so if there are too many, no heap is enough. Its default
target ignores the outages, and printed percentiles leave out failed requests.

## Collecting before a sale
The forecast only sees the past, so it can't know when a sale opens. The same commands take
`--collect-at AT`, in microseconds on the trace's clock. At AT, every server whose heap has grown
since it last collected is due an ordinary turn, however much room it has. One that's paused or down
at AT needs none, nor does one that then collects or goes down for another reason. The uncoordinated
replay ignores the option, and an AT outside the trace does nothing.

Here some 30 seconds at 100 requests a second are followed by 2,000 in a fifth of a second. Without
the option, every heap fills in the rush, and 1,170 shoppers wait even with turns. If the servers
start collecting a second before it, nobody does.

    $ tmp/turns generate --requests 3000 --rate 100 > tmp/sale
    $ tmp/turns generate --requests 2000 --rate 10000 | awk '{ $1 += 30000000; print }' >> tmp/sale
    $ tmp/turns compare tmp/sale | grep -e waited -e forced
      of which waited                 1,155        1,170
    forced collections                    8            8

    $ tmp/turns compare tmp/sale --collect-at 29000000
                              uncoordinated  coordinated
    requests finished                 5,000        5,000
      of which waited                 1,155            0
    requests failed                       0            0
    wait, mean                    37.100 ms     0.000 ms
    wait, 99%                    206.625 ms     0.000 ms
    wait, 99.9%                  212.004 ms     0.000 ms
    wait, longest                213.194 ms     0.000 ms
    response, median              42.317 ms    37.050 ms
    response, 99%                256.360 ms    91.587 ms
    response, 99.9%              280.749 ms   125.772 ms
    planned collections                   0            9
    forced collections                    8            0
    turns called off                      0            0
    fewest servers available              0            7
    pause, mean                  168.166 ms    33.250 ms
    pause, longest               206.625 ms    33.250 ms
    bytes copied                  340.3 MiB     72.0 MiB

AT is when the turns begin, and the group still spares only so many servers at once. So leave time
for all of them: with AT at 30000000, just as the sale opens, 1,100 shoppers wait.

`size` uses the option at every size that it tries, and its default target doesn't change. For this
sale it asks for 296M with turns, where it needed 712M. These turns count as collections, so they
are among the three that its warning asks for. They also happen in the largest heap, so their own
pauses can miss the goal there, where a smaller heap meets it.

## Limits
### Where turns don't help
- **Requests that outlast `--drain`** are paused all the same, and may wait more than with no turns.
  A request that would end just as `--drain` is up also sits through the pause.
- **A sudden crowd** that's admitted all at once can fill a heap before its turn, as can a request
  that's far larger than recent ones. A trace with times rounded to whole seconds looks like that.
  `--collect-at` helps with a crowd that you expect, if it fits in fresh heaps.
- **A group that can't spare enough servers** for all the turns it needs still has forced
  collections. Servers that are down count against those it can spare. If it can spare no server,
  `--collect-at` gives no turn, and no report says so.
- **A restart among slow requests** drains until the slowest ends. If the group can spare no other
  server, nobody gets a turn meanwhile.
- **A long outage** isn't planned around. The coordinator expects a server that's down to be back
  within a turn's length, so some turns are late. On the first trace at 264M with `--required 6`,
  1,236 shoppers wait if one of eight servers is down throughout, and 977 in a group of seven.

### What `size` can miss
`size` tries only some sizes, and a pause's timing is partly luck. So a heap a little larger than
the one it recommends can miss the goal: in the first example, 2400M does when uncoordinated.

It also stops at a miss below a good size, so a far smaller heap may do as well. Here it says 4616M
with turns, though 488M meets the goal.

    $ tmp/turns generate --requests 20000 --rate 100 --work 5ms --bytes 4M --seed 369 > tmp/pair
    $ tmp/turns size tmp/pair --servers 2 --drain 1m | grep -e goal -e 'to use'
    The goal is 99.9% of responses within 17.330 ms, and no failed request.
    --heap to use                      14344M        4616M

    $ tmp/turns compare tmp/pair --servers 2 --drain 1m --heap 488M | grep -e fail -e 'se, 99.9'
    requests failed                       0            0
    response, 99.9%               73.919 ms    15.976 ms

`size` says "none is enough" once it has halved the spare heap from the largest, 1 TiB, until a
request runs out of memory or no size is left, and no size met the goal.

`size` warns that a longer trace may need more, unless every server collects at least three times at
the recommended size. Planned and forced collections both count. No warning is no guarantee: a
longer trace of the same traffic may still need a larger heap.

### What a replay leaves out
- The balancer, which hands out the requests, isn't told of a forced pause. A shop whose balancer
  notices one would gain less from turns than `compare` shows.
- A real copying collector also needs room to copy into, which `--heap` and spare heap don't count.
- Nothing checks that the outages are on the trace's clock. Those that are over before the first
  request still happen, so restarts written on the wrong clock count as done.

### How long it takes
`compare` takes about a second and 100 MB for each million requests on 8 servers, or a few seconds
if thousands run at once. On 1,024 servers it takes twenty seconds, or minutes if pauses are very
short. `size` takes some fifteen times as long.

## What's proved
These hold for every trace, group and list of outages, once they've been read. Reading them and
printing the reports are only tested. It isn't proved that the program can't stop with a panic or an
error, as it does if the clock overflows, but it then prints no report.

**Enough servers stay available** (src/rota.stet, src/replay.stet). A server only begins to drain,
takes a planned pause or goes down for a restart if that leaves the required number available. A
forced collection or a crash can still leave the group short. A forced pause then calls off the turn
that began draining last, and never another server's restart. A crash calls off the drain that began
last, of either kind. So no server drains for a turn while the group is short. A drain is never
called off unless the group needs that server. A server gets no new request while it drains or is on
its turn.

**A server that's down does nothing, and a restart loses nothing** (src/replay.stet). While it's
down, a server holds no request, gets none and ends none, and its heap has only the resident data. A
request is only lost if the outages have a crash of its server at that moment, and only refused if
every server is down or closed to it. When a server goes down and returns is only tested.

**Of the servers that wait, the one predicted to fill first goes next** (src/coordinator.stet,
src/forecast.stet). A server waits if it's available, has grown since it last collected, and is
either short of time, by the rule in NOTES.md, or due a turn for `--collect-at`. Each time the
coordinator looks at the heaps, it gives turns to those servers alone, until none is left or the
group can spare no more. One with no prediction goes last. A server that's due may go before one
that will fill sooner but isn't waiting. If none is due, no available server that has grown is
passed over for one that will fill later. The predictions themselves, the expected length of a turn,
and when the coordinator looks are only tested.

**`--collect-at` makes servers due a turn at most once** (src/coordinator.stet, src/replay.stet).
That never happens without the option, or in the uncoordinated replay. It picks exactly the servers
that have grown and aren't paused or down, and a server is no longer due once it's back from a pause
or an outage. The rest is only tested: that it does happen at AT, that a heap which was never used
hasn't grown, and that the option adds no turn before AT and at most one collection of its own for
each server.

**Every request ends exactly once** (src/replay.stet). No request ends twice, none is left without
an end, and a replay can't run for ever. A server only finishes a request that has allocated all its
objects, and only runs one out of memory if its next object doesn't fit. That it tries a collection
first, and that the replay records the right ending, server and time, are only tested.

**Forced collections are counted apart** (src/replay.stet, src/summary.stet). Every collection is
listed once, as planned or forced, and only as planned if it's that server's turn. The summary's
counts of planned and forced collections, and of finished, failed, lost and refused requests, are
exactly those in the replay's lists. That a heap which fills during its own turn counts as forced,
and that a pause begins at the right moment, are only tested.

**A collection copies all that's in use and nothing else** (src/heap.stet, src/server.stet). The
bytes that it reports, and that the heap holds afterward, are the resident data plus the objects of
running requests. Each of those requests can still reach all its objects. Garbage takes up room
until the heap is collected. That this only happens in a pause or an outage, and how a request's
bytes are split into objects, are only tested.

**A recommended heap size met the goal** (src/sizing.stet). `size` checks each size by replaying at
it, with the outages and `--collect-at`. At the size that it recommends, no request ran out of
memory, the chosen share of all requests finished within the target, and the figures beside it are
that replay's. It never says "none is enough" if the largest heap meets the goal. That it tries the
smaller sizes first, and that the recommended size is near the least, are only tested. A percentile
is the least time that covers its share of the finished requests.

## What's checked as it runs
No heap holds more than its size. No server takes a step out of order, such as a turn while it's
paused. If either rule broke, the program would stop and print no report.

## What's only tested
- The timing of a replay, the balancer's choices, the predictions, and whether turns come in time.
  Whole replays are compared with a plain model that visits every microsecond, counts bytes in place
  of tracing objects, and chooses its own turns (src/model.tests). It predicts by the same formula,
  so that shows that the formula is followed, and not that it's a good one. A few steady and
  generated traces, and random quiet ones, check that turns do spare shoppers their waits.
- The order of restarts, and that one whose drain is cut short or whose server reopens waits again.
  The plain model has crashes and restarts too, and is compared on random outages.
- When the turns for `--collect-at` begin, and that one which is called off waits again. The plain
  model has the option too, and is compared on random times, with and without outages.
- The summary's waits, means, pauses, bytes, restarts and turns called off, the default goal, and
  `size`'s warning.
- That an overloaded group still replays in seconds, even with thousands of slow requests in a tight
  heap (test/speed.sh, and slow/size.sh, which is run by hand).
- Reading a trace, the outages and the options, printing the reports, and `generate`. The reports on
  this page are what their commands print (test/readme.sh).
