# Reviews

## 2027-01-08, at cb6ba48, after `--collect-at`
I found no wrong replay, lost request or panic. There's one bug, of speed, and five cases for the
owner. Below, `turns` is the built program, and `tmp/sale` is README.md's sale.

### What I tried
- Some 11,800 random small groups, with many ties, outages and a random AT, checked from the CSV
  alone. Each request ended once, and only a crash lost or refused one. With no crash, no planned
  pause left too few unpaused, and with no queue either, each wait was exactly its server's pauses.
  Nothing changed before AT, with AT outside the trace, or when uncoordinated. In a 1T heap no
  server collected twice. Moving the clock to near 10^17 changed nothing.
- Some 1,100 runs each of `compare` and `size` with numbers at their limits, and a clock overflow.
- Bad values of AT, CR LF, a byte order mark, a file cut short, a folder, the program's own output
  as its input, and options given twice.
- A million requests, on up to 1,024 servers and with up to 20,000 workers.
- The gaps that README.md and NOTES.md name, and the waits and sizes in README.md's prose.

### Bug: a large group with short pauses takes minutes to replay
    turns generate --requests 1000000 > tmp/million
    turns compare tmp/million --servers 1024 --resident 1M --pause 500us --copy-rate 2G

**The right answer** comes in about twenty seconds, which is what README.md gives, with no
condition, for a million requests on 1,024 servers. **It took 102 s** on an idle machine, and 158 s
on a busy one. With the default pauses, the same trace takes 15 s and has about as many collections.
The uncoordinated replay with these options takes 2 s. A trace at `--rate 10000` took 51 s, and a
quiet day (`--rate 12`) took 44 s even with the default pauses. `size` replays many times over.

### For the owner to decide
README.md or NOTES.md names the first three. They're in order of harm.

1. **`size --collect-at` can say "none is enough" when ordinary heaps are.**

       turns generate --requests 3000 --rate 200 --work 200ms --seed 3 > tmp/slow
       turns size tmp/slow --resident 64M --collect-at 5000000

   The goal is 681.960 ms, and the coordinated column says that none is enough. But `compare` with
   the same options gives 681.482 ms and no failure at 384M, 512M, 1G, 2G and 4G. Only 1T was tried,
   and it gives 698.997 ms. Without the option, `size` says 304M. Should it try smaller heaps before
   it gives up, or say only that the largest heap missed?
2. **`--collect-at` can end `size`'s warning about a trace that really is too short.** This is
   NOTES.md's open question. For `generate --requests 1600 --seed 3`, `size` says 296M with turns,
   and warns. With `--collect-at 20000` it says 200M, and doesn't warn. On 200,000 requests of the
   same traffic, 200M gives 162.848 ms against a goal of 139.872 ms, and `size` says 264M.
3. **Nothing says that the turns for a sale never happened.** With the outage
   `25000000 0 60000000 restart`, `compare tmp/sale --collect-at 29000000` has no planned collection
   and 1,319 shoppers wait, since the group can't spare a second server. With `--required 6`, none
   does. `--required 8` also leaves the option with no effect. That's by the rules, but it reads as
   if collecting first doesn't help. Should a report say how many due servers got no turn?
4. **Of an option that's given twice, the last silently wins.** Many commands do that, but here it
   hides input. `--outages crashes --outages deploy` never opens the first file: with the crash
   `30100000 0 1000 crash` in it, the sale's 48 and 4 lost requests become 0 and 0. A second
   `--collect-at`, for a second sale, drops the first. Should a repeat exit with 2?
5. **A request that ends just as `--drain` is up sits through the whole pause.**
   `echo 0 100000 400 | turns requests --collect-at 0` ends it at 133252, and with a WORK of 99999
   it ends at 99999. README.md only warns of requests that outlast `--drain`, and NOTES.md's order
   within a microsecond leaves out the end of a drain. Traces with round times will meet this tie.
