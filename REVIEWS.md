# Reviews

## 2027-01-07, at 3289c77

One bug, of speed. No wrong answer and no panic was found.

### Bug: a script of a mass outage takes minutes with `-k 20`

This writes a script in which 4,950 of 5,000 peers leave, and the other 50 run 5,000 searches.

```python
import random
r = random.Random(1); ids = r.sample(range(65536), 5000); near = {}
for p in ids:
    for b in range(16): near.setdefault((b, p >> b), []).append(p)
for p in ids:
    buckets = [near.get((b, p >> b ^ 1), []) for b in range(16)]
    print("peer %x knows" % p, *("%x" % c for g in buckets for c in r.sample(g, min(20, len(g)))))
for p in ids[50:]: print("at 0ms %x leaves" % p)
for n in range(5000): print("at %dms %x finds %x" % (n * 10, r.choice(ids[:50]), r.getrandbits(16)))
```

- **Input:** save what that prints as outage.txt, and run `tmp/main --script outage.txt -k 20 | wc`.
  20 is Kademlia's usual k, and one of README.md's examples uses it.
- **Right answer:** it should take seconds. The ticket for scripts (adb45f1) says "Scripts with 5,000
  peers and 5,000 searches should take seconds", and README.md says "about 8 if nearly all of the
  peers have left".
- **What it did:** it took 148 s and 2 GB of memory. The output is large, at 7.5 million lines and 1 GB,
  but a profile of the first 300 searches shows that most of the time isn't spent on printing. With 250
  peers left it takes 30 s, and with 500 it takes 16 s. At the default k, the like outage takes 8 s.

### For the owner to decide

Each of these was seen, and may be wanted. The scripts use `--bits 8`, and `;` stands for a new line.

1. **A stranded peer can stay stranded, however often it meets a live one.** This is the open question in
   NOTES.md. With `-k 1`: `peer 10 knows 80; peer 80; peer 8e; at 0ms 80 leaves; at 1s 10 meets 8e;
   at 1s 10 finds 8f`. The search ends with "nobody replied", and so does another meeting and search an
   hour later. The departed 80 fills the bucket, and nothing pings it. Meeting during the search works.
2. **After an eviction, `shows` isn't always quietest first.** With `-k 2`: `peer 10 knows 80 90; peer 80;
   peer 90 knows 10; peer c0 knows 10; at 0ms 80 leaves; at 0ms c0 finds 10; at 100ms c0 leaves;
   at 1s 90 finds 10; at 2s 10 shows`. It prints `10 knows 90 c0`, though c0 was last heard at 10 ms and
   90 at 1,010 ms. The newcomer counts as heard when it gets in, as is usual in Kademlia, but no page
   says so. The next stranger then challenges the live 90, and is turned away while the departed c0 stays.
3. **A meeting can make a search miss the nearest peer.** With `-k 2 --parallel 1`: `peer 10 knows 80 c0;
   peer 80; peer c0 knows 8e; peer 8e; peer 81; at 0ms 10 finds 8f; at 0ms 10 meets 81`. 81 pushes c0 off
   the shortlist before it's asked, so 8e isn't found, with no fault at all. README.md names this gap.
4. **A search misses a contact that a peer gains between two pages.** With `-k 2`: `peer 10 knows 80;
   peer 80 knows 8e 84 82; peer 8e; peer 84; peer 82; peer 8f`, where 8e, 84 and 82 leave at 0 ms, and then
   `at 0ms 10 finds 8f; at 15ms 80 meets 8f`. 80 replies again at 540 ms, and doesn't name 8f.
5. **Joining is slow for a large k.** `--peers 5000 -k 100 0` takes 90 s, and `--peers 1000 -k 1000 0`
   takes 210 s, with nothing printed meanwhile. README.md's times are for the default k.
6. **Meetings cost memory in every running search.** One peer with 5,000 searches at once that meets 1,000
   peers takes 16 s and 800 MB.

### What was tried

- 20,000 random scripts, with every action, 1 to 64 bits, and timeouts and lags on either side of each
  deadline. All matched, byte for byte, a model in Python. It was written after reading the code, so it
  could share a misreading of the rules.
- 6,000 runs without a script, of 30 targets each. Answers were in exact order, and named no peer that
  timed out without replying. Nobody was evicted if nobody left, and with no delays or departures no
  nearest peer was missed.
- The ends of the options' ranges, 50,000 peers, and README.md's two seeded examples with stated results.
- Odd times and identifiers, CR LF, a byte order mark, bytes that aren't UTF-8, and an empty script.
- Scripts reached through links, pipes and odd names, and a full disk for the output.
- Scripts of 5,000 peers and 5,000 searches, with lags, meetings and up to 99% of the peers gone.

## 2027-01-07, at fc222e6

No new bug was found. The code hasn't changed since the review above, so its bug is still open.

### For the owner to decide

Each of these was seen, and may be wanted. The scripts use `--bits 8`, and `;` stands for a new line.

1. **A search can fail while its peer knows a live contact.** `peer 10 knows 80; peer 80; peer 8e knows 10;
   at 0ms 80 leaves; at 0ms 10 finds 8f; at 100ms 8e finds 10; at 200ms 10 shows`. It prints
   `10 knows 80 8e`, yet 10's search ends at 500 ms with "nobody replied". A running search takes a peer
   that's met, but not one that has just queried its node. README.md lists what a search has heard of.
2. **A peer that has dropped off the shortlist can still hold a search up.** With `-k 1 --parallel 1
   --timeout 1m`: `peer 10 knows 80; peer 80; peer 8e; at 0ms 80 leaves; at 0ms 10 finds 8f;
   at 1ms 10 meets 8e`. The shortlist is just 8e from 1 ms, but the answer takes 60,020 ms, since the query
   to 80 still counts toward `--parallel`. That keeps rule 7, but NOTES.md also says that a search
   "doesn't wait for a first reply from a peer that has dropped off the shortlist".
3. **A departed contact can cost every later search a full timeout.** `peer 10 knows 80 8e; peer 80;
   peer 8e; at 0ms 80 leaves`, and then `10 finds 8f` at 0ms, 1h and 24h. Each takes 500 ms, where 8e
   replies in 20. NOTES.md says that a timeout evicts nobody, and a bucket with room never pings.
4. **A script whose lines end in CR alone can pass for an empty one.** If it begins with a comment, as in
   `printf '# incident\rpeer 10\rat 0ms 10 shows\r'`, all of it is taken for that comment. The program
   prints totals of zero, and exits with 0. Without the comment, it's refused at line 1.

### What was tried

- The tickets' promises that old runs print what they did, against builds of the earlier commits. 6,000
  command lines, mostly wrong ones, and 1,500 seeded runs matched 3cc3e79 in output, errors and exit code.
  2,606 random scripts without `meets` matched ac509c3.
- 5,000 random scripts, checked with no model of the code. Flipping the same bits in every identifier,
  shuffling the `peer` lines, moving the times up to 24h, doubling each `meets`, `lags` and `repeats`, and
  dropping `shows` changed only what they should. Every search was reported once, none of 6,298 evicted
  contacts was present for a ping, and the "weren't found" lines agreed with the script.
- A script cut short at every byte, given twice, in UTF-16, with a terminal escape in it, and with the
  program's own output after it. A FIFO, a script or a reader that stalls for 75 s, and a closed output.
- `--script` given twice and with clashing or bad options, and a timeout of 20.5 ms.
- 5,000 peers and 5,000 searches as rings, stars and trees, with clustered 64-bit identifiers, with half of
  the identifier space gone, with every peer lagging by up to a minute, and with a million meetings or
  250,000 restarts. None took over 20 s, though `-k 20` with every peer lagging 30 s took 1.5 GB.
- Scripts of 50,000 peers and 50,000 searches, or of 200,000 searches, took 20 s each. Without a script,
  50,000 targets took 4 s, and `--peers 50000 -k 20 --bits 64` took 101 s.
