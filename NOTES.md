# Notes

## Open questions
- **How long may a contact take, and "still answer"?** No node can tell a very slow peer from one
  that has left. Here a contact has stopped answering once it has ignored three pings in a row.
  The command gives each ping as long as the slowest round trip that its options allow, so only a
  departed peer is ever evicted. On a real network, `ping_timeout` has to be chosen.
- **Can a peer lie?** The spec's peers only leave, lag and repeat themselves, so a node believes what
  it's told. Any one peer that a search asks can keep it going for as long as it likes, by offering
  empty page after empty page. An honest peer has at most 64 pages, so a limit would stop that, but
  not a peer that invents identifiers. That takes a deadline for the whole search, which would break
  rule 4.
- **Should a peer stay in the answer if it replies and then falls silent?** Here it does, since it
  replied, even if its next page times out. So under heavy departures an answer can consist of peers
  that have just left. The alternative is to drop such a peer, which also loses live ones that are slow.
- **How wide is an identifier?** The spec doesn't say. Here it's up to 64 bits, where deployed
  Kademlia networks use 160.

## Rules that must always hold
1. A contact that still answers is never evicted to make room for a stranger.
2. An answer contains only peers that replied to that search.
3. An answer is in exact order of distance from the target, and names no peer twice.
4. A search ends only when its nearest candidates have all answered or timed out, and so has every
   page on offer that could name one.
5. Every search ends, whoever leaves or is slow.
6. A repeated packet never counts twice in a search.
7. A search asks several peers at once, but never more than it's allowed.

## Other rules
- The searcher is the first peer to have joined. It never departs, and is never in its own answer.
- Targets are searched one after another in the same network, so a search benefits from earlier ones.
- Peers join while there are no faults. The totals on the last line count only what comes after that.
- `--departures` is a share of the peers other than the searcher, rounded down. Each leaves for good,
  at a random time from 1 second before the first search starts to 1 second after.
- A packet takes 10 to 50 ms, and its repeat up to 50 ms more. Only a packet to a departed peer is lost.
- A peer that has replied stays in the answer if it then departs. One whose next page times out is
  also listed as timed out, with "(replied earlier)", and isn't asked again unless that page comes.
- A search doesn't wait for a first reply from a peer that has dropped off the shortlist, which isn't
  listed as timed out if the search ends first. If that peer has replied, it's still asked for its
  next page, whenever that could change the shortlist.
- A search waits for every query to a peer on its shortlist, even for a page that has ceased to matter.
- A repeated query may get two different replies. Only the first to arrive counts.
- A reply that comes just at its query's deadline is late.
- A query that times out evicts nobody. Only a stranger's query or reply starts a challenge, and a
  bucket has one challenge at a time. Other strangers are turned away meanwhile.
- `--timeout` is from 1 ms to an hour, and `--slow-delay` is at most an hour.
