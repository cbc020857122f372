# Nearest Peer Finder

A Kademlia lookup core, a simulated network to run it in, and a command that drives them. For each
target, the command shows the shrinking shortlist, the peers that timed out and the final answer.

## Running it

`stet build` writes the program to tmp/main. Targets are hexadecimal.

```
$ tmp/main -k 4 beef
Searching from 10c5 in a network of 500 peers

Target beef
      time  event           radius  shortlist
      0 ms  started         5672    b1d0 a722 a3a7 e89d
     27 ms  a722 replied    0f9a    b8b7 b9d0 b1d0 b175
     80 ms  b1d0 replied    073f    bb00 b8e5 b8b7 b9d0
    105 ms  b9d0 replied    030d    bfdc bc4a bc51 bde2
    118 ms  bb00 replied    02a5    bee2 be65 bfdc bc4a
    527 ms  b8b7 timed out  02a5    bee2 be65 bfdc bc4a
    605 ms  bfdc timed out  02be    bee2 be65 bc4a bc51
  Timed out: b8b7, bfdc
  Answer after 637 ms:
    bee2 at distance 000d
    be65 at distance 008a
    bc4a at distance 02a5
    bc51 at distance 02be
  Nearest peers that are still there, but weren't found: none

In all: 33 packets (0 slow, 6 repeated), 99 departures, 1 eviction
```

There's a row for each timeout, and for each reply that changed the shortlist. The radius is the
distance of the farthest peer on the list. It shrinks as nearer peers turn up, and grows again when
one times out.

The line after the answer compares it with what only the simulator knows: the k nearest peers that
are still there when the search ends. A peer is listed there for one of three reasons.

- Its reply was slower than the timeout.
- The search never heard of it, as when only departed or slow peers knew of it.
- It's farther than the whole answer, but a peer in the answer has departed since it replied. The
  search did nothing wrong then. `--slow 0 --seed 2 1cf4` shows this.

`--help` lists the options. Time is simulated, and the same `--seed` gives the same run.

```
tmp/main --departures 60 --slow 30 --repeats 50 0 8000 ffff   # a rough network
tmp/main --peers 5000 --bits 32 -k 20 --seed 7 deadbeef       # a larger one
```

The exit code is 0 after a run, even if nobody replied, and 2 for a wrong command line. Nearly all of
the running time goes into joining the peers: about 6 seconds for 10,000 and 45 for 50,000.

## How it works

| In src/ | |
|-|-|
| bucket, routing | A node's contacts. A stranger gets into a full bucket only if the quietest contact ignores three pings. |
| search | One lookup. It keeps every candidate, so the next one takes over from any that times out, and a late reply still counts. Replies come in pages, so departed peers in one can't hide the live ones behind them. |
| node | The rules that each node follows: packets and timers in, actions out. It does no input or output, so another transport can drive it. |
| network, joining, scenario | The simulator, how peers join it, and when its faults begin. |
| main, report | The command and its output. |

## What's proved

These hold for a node's buckets and for each search, whatever they're told, and in any order.

- A contact is only evicted after three pings to it have each had their full time. Any packet from it
  calls the eviction off.
- A search's answer has only peers whose replies it was given. It's in strict order of distance, and
  has at most k peers.
- A search has no answer while it's waiting for a first reply from, or has yet to ask, a candidate
  that could be in it. It forgets no candidate, and gives up on none before its deadline.
- A search that isn't over always has someone to ask or a deadline to wait for, and is never waiting
  on more queries than its limit.
- A reply changes a search's candidates only if that page was asked for, and hasn't arrived yet.

## What's only tested

- The node's wiring: that it sends the pings, queries and timers that those rules call for, passes on
  the right time and each reply, and reports the answer unchanged. Also that every search ends, and
  that only peers that have really left are evicted. A test has every node search at once under
  generated mixes of faults, and checks the rules in NOTES.md from the packets.
- That with no faults, a search finds exactly the nearest peers in the whole network.
- The order and paging of a node's replies, the simulator, the command line and the printed text.
