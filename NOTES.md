# Notes

## Open questions
- **How long may a contact take, and "still answer"?** No node can tell a very slow peer from one
  that has left. Here a contact has stopped answering once it has ignored three pings in a row.
- **How wide is an identifier?** The spec doesn't say. Here it's up to 64 bits, where deployed
  Kademlia networks use 160.

## Rules that must always hold
1. A contact that still answers is never evicted to make room for a stranger.
2. An answer contains only peers that replied to that search.
3. An answer is in exact order of distance from the target, and names no peer twice.
4. A search ends only when its nearest candidates have all answered or timed out.
5. Every search ends, whoever leaves or is slow.
6. A repeated packet never counts twice in a search.
7. A search asks several peers at once, but never more than it's allowed.
