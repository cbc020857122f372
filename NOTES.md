# Notes

## Rules that must always hold
1. A contact that still answers is never evicted to make room for a stranger. "Still answers" means
   that it answers one of three pings. In a script, one that's present for any of them is never
   evicted, however it lags and whoever is met.
2. An answer contains only peers that replied to that search.
3. An answer is in exact order of distance from the target, and names no peer twice.
4. A search ends only when its nearest candidates have all answered or timed out, and so has every
   page on offer that could name one.
5. Every search ends, whoever leaves or is slow.
6. A repeated packet never counts twice in a search. If a repeated query gets two different replies,
   only the first to arrive counts.
7. A search asks several peers at once, but never more than it's allowed.
8. Nothing that a peer asked or was waiting for before it left counts in a search that it starts after
   returning.
9. Every search in a script is reported exactly once, answered or abandoned.
10. Being met never counts as having replied, to a query or to a ping.
11. Every bucket is always quietest first.

## Other rules
### Without a script
- The searcher is the first peer to have joined. It never departs, and is never in its own answer.
- Targets are searched one after another in the same network, so a search benefits from earlier ones.
- Peers join while there are no faults. The totals on the last line count only what comes after that.
- `--departures` is a share of the peers other than the searcher, rounded down. Each leaves for good,
  at a random time from 1 second before the first search starts to 1 second after.
- A packet takes 10 to 50 ms, and its repeat up to 50 ms more. Only a packet to a departed peer is lost.

### With a script
- A `#` starts a comment anywhere in a line, and a comment may hold any bytes but a CR or an LF.
- `knows` needs at least one contact.
- A contact counts as declared if any line begins with `peer` and its identifier. If that line is
  malformed or misplaced, or has a stray CR after the identifier, it's the one that's blamed. An `at`
  line's peer, and any peer that it meets, have to be declared above it.
- A peer that's met, but is too far for a search's shortlist, is asked if it gets on the shortlist
  later. There's no `met` row then.
- A reply that's held up has already been sent, so it and its repeat arrive even if their sender leaves.
  A repeat is timed from the first copy's arrival, after any lag.
- In the totals, a packet is slow or repeated if its sender had that fault when it was sent, even if
  it's then lost.
- An option that can't go with `--script` is refused even if it's given its default value.

### In every run
- A search waits for every query to a peer on its shortlist, even for a page that has ceased to matter.
  Of a peer that's off the shortlist, it only asks and waits for a further page that could change the
  shortlist. So it can end without that peer's first reply, and doesn't then list it as timed out.
- A reply that comes just at its query's deadline is late.
- A peer whose next page times out is listed as timed out, with "(replied earlier)", and isn't asked
  again unless that page comes.
- Only a stranger's query or reply, or meeting it, starts a challenge. A bucket has one challenge at a
  time, and turns other strangers away meanwhile.
- `--timeout` is from 1 ms to an hour, and `--slow-delay` is at most an hour.
