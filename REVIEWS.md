# Reviews

## 2027-01-08, at cb6ba48, after `--collect-at`
I found no wrong replay, lost request or panic. There's one bug, of speed, and five cases for the
owner. Below, `turns` is the built program, and `tmp/sale` is README.md's sale.

### What I tried
- Some 11,800 random small groups, with many ties, outages and a random AT, checked from the CSV
  alone. Each request ended once, and only a crash lost or refused one. With no crash, no planned
  pause left too few unpaused, and with no queue either, each wait was exactly its server's pauses.
  Nothing changed before AT, with AT outside the trace, or when uncoordinated. In a 1T heap no
  server collected twice. Moving the clock to near 10^17 changed nothing.
- Some 1,100 runs each of `compare` and `size` with numbers at their limits, and a clock overflow.
- Bad values of AT, CR LF, a byte order mark, a file cut short, a folder, the program's own output
  as its input, and options given twice.
- A million requests, on up to 1,024 servers and with up to 20,000 workers.
- The gaps that README.md and NOTES.md name, and the waits and sizes in README.md's prose.

### Bug: a large group with short pauses takes minutes to replay
    turns generate --requests 1000000 > tmp/million
    turns compare tmp/million --servers 1024 --resident 1M --pause 500us --copy-rate 2G

**The right answer** comes in about twenty seconds, which is what README.md gives, with no
condition, for a million requests on 1,024 servers. **It took 102 s** on an idle machine, and 158 s
on a busy one. With the default pauses, the same trace takes 15 s and has about as many collections.
The uncoordinated replay with these options takes 2 s. A trace at `--rate 10000` took 51 s, and a
quiet day (`--rate 12`) took 44 s even with the default pauses. `size` replays many times over.

### For the owner to decide
README.md or NOTES.md names the first three. They're in order of harm.

1. **`size --collect-at` can say "none is enough" when ordinary heaps are.**

       turns generate --requests 3000 --rate 200 --work 200ms --seed 3 > tmp/slow
       turns size tmp/slow --resident 64M --collect-at 5000000

   The goal is 681.960 ms, and the coordinated column says that none is enough. But `compare` with
   the same options gives 681.482 ms and no failure at 384M, 512M, 1G, 2G and 4G. Only 1T was tried,
   and it gives 698.997 ms. Without the option, `size` says 304M. Should it try smaller heaps before
   it gives up, or say only that the largest heap missed?
2. **`--collect-at` can end `size`'s warning about a trace that really is too short.** This is
   NOTES.md's open question. For `generate --requests 1600 --seed 3`, `size` says 296M with turns,
   and warns. With `--collect-at 20000` it says 200M, and doesn't warn. On 200,000 requests of the
   same traffic, 200M gives 162.848 ms against a goal of 139.872 ms, and `size` says 264M.
3. **Nothing says that the turns for a sale never happened.** With the outage
   `25000000 0 60000000 restart`, `compare tmp/sale --collect-at 29000000` has no planned collection
   and 1,319 shoppers wait, since the group can't spare a second server. With `--required 6`, none
   does. `--required 8` also leaves the option with no effect. That's by the rules, but it reads as
   if collecting first doesn't help. Should a report say how many due servers got no turn?
4. **Of an option that's given twice, the last silently wins.** Many commands do that, but here it
   hides input. `--outages crashes --outages deploy` never opens the first file: with the crash
   `30100000 0 1000 crash` in it, the sale's 48 and 4 lost requests become 0 and 0. A second
   `--collect-at`, for a second sale, drops the first. Should a repeat exit with 2?
5. **A request that ends just as `--drain` is up sits through the whole pause.**
   `echo 0 100000 400 | turns requests --collect-at 0` ends it at 133252, and with a WORK of 99999
   it ends at 99999. README.md only warns of requests that outlast `--drain`, and NOTES.md's order
   within a microsecond leaves out the end of a drain. Traces with round times will meet this tie.

## 2027-01-08, at 3c2b7b8, a second look
The code is as the review above found it, so I looked elsewhere. I found no wrong replay, lost
request or panic. There's one more bug of speed, and four more cases for the owner. `tmp/trace` and
`tmp/deploy` are README.md's. I didn't check its "What's proved" again.

### What I tried
- 10,000 random small groups with queues, tiny heaps, ties, crashes and restarts. The uncoordinated
  replay matched a separate model, which I wrote in Python, in every request and collection, and in
  its restarts done and longest delay. For both policies, `compare`'s counts of requests and
  collections, and its waits, responses and pauses, matched those worked out from the CSV.
- 400 shops of different shapes, with `size`'s answer checked against smaller and larger heaps, and
  `size` on short traces against long ones of the same traffic.
- A restart among slow requests, and outages on the wrong clock.
- Ten million requests (4 s and 900 MB), and a million slow ones on heaps that are too small.
- Ways of writing sizes, times and percentiles. Links, pipes, closed input, a 50 MB line, bytes that
  aren't UTF-8, a trace given as the outages, and a trace given twice over or shuffled. Shuffling
  only matters where arrivals tie.

### Bug: many slow requests in a heap that's a little too small take minutes to replay
    turns generate --requests 1000000 --rate 5000 --work 60s --bytes 16K > tmp/polls
    turns compare tmp/polls --workers 30000 --heap 256M

That's 8 servers that hold long polls. **The right answer** comes in seconds: README.md gives about
a second for a million requests on 8 servers, and says that an overloaded group still replays in
seconds. **It took 138 s** on an idle machine. With `--heap 320M` it takes 2 s, and with
`--workers 1000000` it takes 8 s, though that has more collections. `--workers 10000 --heap 64M`
took 75 s. The user needn't pick a bad heap: `size tmp/polls --workers 30000` took 147 s, where
README.md implies some fifteen.

### For the owner to decide
Each follows the rules in NOTES.md. They're in order of harm.

1. **One restart can end all turns for as long as the traffic lasts.** Here one request in 200 takes
   ten seconds, and one server restarts for five.

       turns generate --requests 1000000 | awk 'NR % 200 == 0 { $2 = 10000000 } 1' > tmp/slow
       echo 20000000 0 5000000 restart > tmp/one
       turns compare tmp/slow --outages tmp/one

   With turns, 34,016 shoppers wait, against 5,399 with no restart and 35,126 when uncoordinated.
   The last planned collection is at 20.1 s of 500. The report says "1 of 1" restarts done, but the
   delay is 489 s, so it was only done once arrivals had stopped. By the rules, the restart's drain
   holds up turns, a heap then fills and calls that drain off, and the restart goes first again.
   With `--required 6` the delay is 10 s, and 5,113 wait. README.md's "Where turns don't help"
   doesn't have this case. Should turns go ahead of a restart whose drain was called off?
2. **`size` can recommend half the heap that's needed, with no warning and no `--collect-at`.**

       turns generate --requests 2000 --seed 2 | turns size

   With turns it says 136M, and only warns about the uncoordinated size. On 200,000 requests of the
   same traffic, 136M gives 180.136 ms against a goal of 140.697 ms, with 1,141 forced collections,
   and `size` says 264M. Of 40 seeds at this length, none got the warning with turns, and 17 got
   200M or less. So settling NOTES.md's open question won't be enough. Should `size` also warn when
   the goal rests on only a few requests, as 99.9% of 2,000 does on two?
3. **Outages on the wrong clock are reported as done, and change nothing.** Say that the trace is in
   microseconds since 1970, and the deploy is written from its start.

       awk '{ printf "18%014d %d %d\n", $1, $2, $3 }' tmp/trace > tmp/epoch
       turns size tmp/epoch --outages tmp/deploy

   It says 264M with turns, where that deploy needs 1032M. `compare` says "8 of 8" restarts done,
   though all were over before the first request. Should a report say when that's so?
4. **One unlucky size can make `size` ask for nine times the heap that meets the goal.**

       turns generate --requests 20000 --rate 100 --work 5ms --bytes 4M --seed 369 > tmp/pair
       turns size tmp/pair --servers 2 --drain 1m

   With turns it says 4616M, since 4104M misses the goal by 0.029 ms. But 2056M, 1032M, 584M and
   488M all meet it. With the default `--drain` it says 488M, though no request takes over 23 ms.
   In 6 of my 400 shops, a quarter of the recommended spare heap met the goal. README.md warns that
   a larger heap can miss, but not that a far smaller one can do. Should `size` look past a miss?
