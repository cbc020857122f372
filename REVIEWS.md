# Reviews

## 2027-01-07, at 3289c77

One bug, of speed. No wrong answer and no panic was found.

### Bug: a script of a mass outage takes minutes with `-k 20`

This writes a script in which 4,950 of 5,000 peers leave, and the other 50 run 5,000 searches.

```python
import random
r = random.Random(1); ids = r.sample(range(65536), 5000); near = {}
for p in ids:
    for b in range(16): near.setdefault((b, p >> b), []).append(p)
for p in ids:
    buckets = [near.get((b, p >> b ^ 1), []) for b in range(16)]
    print("peer %x knows" % p, *("%x" % c for g in buckets for c in r.sample(g, min(20, len(g)))))
for p in ids[50:]: print("at 0ms %x leaves" % p)
for n in range(5000): print("at %dms %x finds %x" % (n * 10, r.choice(ids[:50]), r.getrandbits(16)))
```

- **Input:** save what that prints as outage.txt, and run `tmp/main --script outage.txt -k 20 | wc`.
  20 is Kademlia's usual k, and one of README.md's examples uses it.
- **Right answer:** it should take seconds. The ticket for scripts (adb45f1) says "Scripts with 5,000
  peers and 5,000 searches should take seconds", and README.md says "about 8 if nearly all of the
  peers have left".
- **What it did:** it took 148 s and 2 GB of memory. The output is large, at 7.5 million lines and 1 GB,
  but a profile of the first 300 searches shows that most of the time isn't spent on printing. With 250
  peers left it takes 30 s, and with 500 it takes 16 s. At the default k, the like outage takes 8 s.

### For the owner to decide

Each of these was seen, and may be wanted. The scripts use `--bits 8`, and `;` stands for a new line.

1. **A stranded peer can stay stranded, however often it meets a live one.** This is the open question in
   NOTES.md. With `-k 1`: `peer 10 knows 80; peer 80; peer 8e; at 0ms 80 leaves; at 1s 10 meets 8e;
   at 1s 10 finds 8f`. The search ends with "nobody replied", and so does another meeting and search an
   hour later. The departed 80 fills the bucket, and nothing pings it. Meeting during the search works.
2. **After an eviction, `shows` isn't always quietest first.** With `-k 2`: `peer 10 knows 80 90; peer 80;
   peer 90 knows 10; peer c0 knows 10; at 0ms 80 leaves; at 0ms c0 finds 10; at 100ms c0 leaves;
   at 1s 90 finds 10; at 2s 10 shows`. It prints `10 knows 90 c0`, though c0 was last heard at 10 ms and
   90 at 1,010 ms. The newcomer counts as heard when it gets in, as is usual in Kademlia, but no page
   says so. The next stranger then challenges the live 90, and is turned away while the departed c0 stays.
3. **A meeting can make a search miss the nearest peer.** With `-k 2 --parallel 1`: `peer 10 knows 80 c0;
   peer 80; peer c0 knows 8e; peer 8e; peer 81; at 0ms 10 finds 8f; at 0ms 10 meets 81`. 81 pushes c0 off
   the shortlist before it's asked, so 8e isn't found, with no fault at all. README.md names this gap.
4. **A search misses a contact that a peer gains between two pages.** With `-k 2`: `peer 10 knows 80;
   peer 80 knows 8e 84 82; peer 8e; peer 84; peer 82; peer 8f`, where 8e, 84 and 82 leave at 0 ms, and then
   `at 0ms 10 finds 8f; at 15ms 80 meets 8f`. 80 replies again at 540 ms, and doesn't name 8f.
5. **Joining is slow for a large k.** `--peers 5000 -k 100 0` takes 90 s, and `--peers 1000 -k 1000 0`
   takes 210 s, with nothing printed meanwhile. README.md's times are for the default k.
6. **Meetings cost memory in every running search.** One peer with 5,000 searches at once that meets 1,000
   peers takes 16 s and 800 MB.

### What was tried

- 20,000 random scripts, with every action, 1 to 64 bits, and timeouts and lags on either side of each
  deadline. All matched, byte for byte, a model in Python. It was written after reading the code, so it
  could share a misreading of the rules.
- 6,000 runs without a script, of 30 targets each. Answers were in exact order, and named no peer that
  timed out without replying. Nobody was evicted if nobody left, and with no delays or departures no
  nearest peer was missed.
- The ends of the options' ranges, 50,000 peers, and README.md's two seeded examples with stated results.
- Odd times and identifiers, CR LF, a byte order mark, bytes that aren't UTF-8, and an empty script.
- Scripts reached through links, pipes and odd names, and a full disk for the output.
- Scripts of 5,000 peers and 5,000 searches, with lags, meetings and up to 99% of the peers gone.
