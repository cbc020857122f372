# Nearest Peer Finder

A Kademlia lookup core, a simulated network to run it in, and a command that drives them. For each
target, the command shows the shrinking shortlist, the peers that timed out and the final answer.

## Running it

`stet build` writes the program to tmp/main. Targets are hexadecimal.

```
$ tmp/main -k 4 beef
Searching from 10c5 in a network of 500 peers

Target beef
      time  event           radius  shortlist
      0 ms  started         5672    b1d0 a722 a3a7 e89d
     70 ms  a722 replied    0f9a    b8b7 b9d0 b1d0 b175
    152 ms  b9d0 replied    030d    bfdc bc4a bc51 bde2
    500 ms  b1d0 timed out  030d    bfdc bc4a bc51 bde2
    565 ms  bc4a replied    02a5    bee2 be65 bfdc bc4a
    570 ms  b8b7 timed out  02a5    bee2 be65 bfdc bc4a
    652 ms  bfdc timed out  02be    bee2 be65 bc4a bc51
  Timed out: b1d0, b8b7, bfdc
  Answer after 705 ms:
    bee2 at distance 000d
    be65 at distance 008a
    bc4a at distance 02a5
    bc51 at distance 02be
  Nearest peers that are still there, but weren't found: none

In all: 30 packets (1 slow, 2 repeated), 99 departures, 1 eviction
```

There's a row for each timeout, and for each reply that changed the shortlist. The radius is the
distance of the farthest peer on the list. It shrinks as nearer peers turn up, and grows again when
one times out.

The line after the answer compares it with what only the simulator knows: the k nearest peers that
are still there when the search ends. A peer is listed there for one of three reasons.

- Its reply took the whole timeout, or longer.
- The search never heard of it, as when only departed or slow peers knew of it.
- It's farther than the whole answer, but a peer in the answer has departed since it replied. The
  search did nothing wrong then. `--slow 0 --seed 2 1cf4` shows this.

`--help` lists the options. Time is simulated, and the same `--seed` gives the same run.

```
tmp/main --departures 60 --slow 30 --repeats 50 0 8000 ffff   # a rough network
tmp/main --peers 5000 --bits 32 -k 20 --seed 7 deadbeef       # a larger one
```

The exit code is 0 after a run, even if nobody replied, and 2 for a wrong command line. Nearly all of
the running time goes into joining the peers: about 6 seconds for 10,000 and 45 for 50,000.

## How it works

| In src/ | |
|-|-|
| bucket, routing | A node's contacts. A stranger gets into a full bucket only if the quietest contact ignores three pings. |
| search | One lookup. It keeps every candidate, so the next one takes over from any that times out, and a late reply still counts. Replies come in pages, so departed peers in one can't hide the live ones behind them. |
| node | The rules that each node follows: packets and timers in, actions out. It does no input or output, so another transport can drive it. |
| history, node_rules | The rules of a search and a node, as the claims state them. None of it runs. |
| proofs/ | The reasoning behind the claims, and the proof that every search ends. |
| network, joining, scenario | The simulator, how peers join it, and when its faults begin. |
| main, report | The command and its output. |

## What's proved

These hold for one node, whatever packets and timers it's given, and in any order. They're stated in
terms of what goes into the node and what comes out. The numbers are those of the rules in NOTES.md.

- **Contacts.** A bucket never holds more than k contacts. While it has fewer, any peer that belongs
  in it becomes a contact as soon as the node hears from it.
- **Evictions (1).** A node only loses a contact after sending it three pings, each of which had the
  full ping timeout, with no packet from that contact since the first. A node answers every ping.
- **Answers (2, 3).** An answer is exactly the k nearest of the peers that replied to that search's
  queries, or all of them if there are fewer, in strict order of distance. A late reply counts, and
  so does a peer whose next page timed out.
- **Not ending too soon (4).** When a search ends, each peer that it has heard of, and that's near
  enough to be in the answer, was asked and has replied or had its full time. So has each further
  page that any peer offered, if it could name such a peer. A search has heard of its node's
  contacts when it began, and of every peer in the replies that it counted.
- **Ending (5).** Every search ends, as long as its node's timers fire, however late. It only asks for
  the first page of a peer that it has heard of, or a page that a reply offered, and never twice.
- **Repeats (6).** A reply changes nothing in a search unless it's the first to one of its queries.
- **Asking at once (7).** A search never has more queries in flight than its limit, and only has
  fewer if it has asked everyone on its shortlist.
- **Replies.** A node answers every query with a page of exactly its contacts in that page's range of
  distances, nearest first, so the pages skip none and repeat none.
- **No crashes.** No packet makes a node panic, and nor does any timer that it set.

### Where the proofs stop

- They end at the node. They take on trust the time that it's told, who a packet is from, and that its
  actions are carried out.
- Rule 1 is proved for a contact that answers a ping in time. Whether the ping timeout is long enough
  is up to whoever sets it.
- A search is proved to end, but not to end soon. Any peer that kept inventing identifiers or pages
  could keep one going for longer than anyone would wait. Running out of memory isn't covered.
- An answer isn't proved to be the nearest peers in the whole network, and under faults it sometimes
  isn't. A peer that's off the shortlist and hasn't replied isn't asked or waited for, though it may
  know of nearer ones.
- The claims about actions are on `start_search`, `receive` and `wake`. Any other method of a node is
  proved to drop no contact and to leave every search alone, but the actions that a new one returned
  would need their own claims.

### What's checked at run time

A page's `next` has to be beyond its `start`, or that page can't be made. A node panics if it's woken
with a timer for pinging itself, which it never sets, or is asked for more than 2^63 - 1 searches.

## What's only tested

- The simulator: that it delivers packets and fires timers, holds up both kinds of reply and repeats
  every kind of packet as often as it's asked to, and traces just the search that it was asked for.
- That the command's ping timeout outlasts the slowest pong, so that only peers that have really left
  are evicted. A test has every node search at once under generated mixes of faults, and checks the
  rules from the packets. Its busy runs have to include a pong slower than three query timeouts.
- That with no faults, a search finds exactly the nearest peers in the whole network.
- That however many peers left beforehand, a search misses no live contact of a peer that replied to
  it, unless its answer is full of nearer ones.
- That a node challenges its quietest contact, and does evict a silent one.
- That a search asks its nearest candidates first, and doesn't wait for those that have dropped off
  its shortlist.
- The `progress` and `evicted` notices, joining, the command line and the printed text, including the
  peers that weren't found.
