# Nearest Peer Finder

This program shows how a peer in a file sharing network finds the peers whose identifiers are nearest a
target, even while others leave, reply slowly or repeat their packets. It has the rules that each peer
follows, which are those of a Kademlia lookup, and a simulated network to run them in. You can search a
random network, or replay an incident from a script of your own. Nothing is sent over a real network.

## How a search works

Every peer has an *identifier*, which is a number that's written in hexadecimal. A *target* is a number
of the same kind. The *distance* between two of them is their bitwise exclusive or. So 8e is at distance
01 from 8f, but 7f is at distance ff from 80.

A peer knows only some of the others, which are its *contacts*. It keeps them in *buckets*, one for each
range of distances from itself: 1, 2 to 3, 4 to 7, and so on. A bucket holds at most *k* contacts, which
is 8 unless you give `-k`. Its *quietest* contact is the one that has gone longest without being heard
from.

A search looks for the k peers that are nearest a target. Its *candidates* are the peers that it has
heard of, beginning with the searcher's contacts, and the nearest k of them are its *shortlist*. It sends
a *query* to a few of those at once. Each replies with a *page* of its own k contacts that are nearest
the target, and these become candidates too. A peer is asked for its next page if that could change the
shortlist. A peer that doesn't reply in time has *timed out*, and the next candidate takes its place. The
search ends when everyone on the shortlist has replied, and no page that could change it is still to
come. The shortlist is then the *answer*.

A *stranger* is a peer that isn't a contact. It becomes one when it's heard from, if its bucket has room.
If the bucket is full, the stranger's query or reply starts a *challenge*, in which the quietest contact
is sent up to three *pings*. A contact that answers with a *pong*, or any other packet, keeps its place.
One that ignores all three is *evicted*, and the stranger gets in.

## Searching a random network

`stet build` writes the program to tmp/main. This looks for the 4 peers that are nearest beef, among 500
random ones.

```
$ tmp/main -k 4 beef
Searching from 10c5 in a network of 500 peers

Target beef
      time  event           radius  shortlist
      0 ms  started         5672    b1d0 a722 a3a7 e89d
     70 ms  a722 replied    0f9a    b8b7 b9d0 b1d0 b175
    152 ms  b9d0 replied    030d    bfdc bc4a bc51 bde2
    500 ms  b1d0 timed out  030d    bfdc bc4a bc51 bde2
    565 ms  bc4a replied    02a5    bee2 be65 bfdc bc4a
    570 ms  b8b7 timed out  02a5    bee2 be65 bfdc bc4a
    652 ms  bfdc timed out  02be    bee2 be65 bc4a bc51
  Timed out: b1d0, b8b7, bfdc
  Answer after 705 ms:
    bee2 at distance 000d
    be65 at distance 008a
    bc4a at distance 02a5
    bc51 at distance 02be
  Nearest peers that are still there, but weren't found: none

In all: 30 packets (1 slow, 2 repeated), 99 departures, 1 eviction
```

There's a row for each timeout, and for each reply that changed the shortlist. The radius is the
distance of the farthest peer on the list. It shrinks as nearer peers turn up, and grows again when
one times out. The last line counts what happened in the whole network.

The line after the answer compares it with what only the simulator knows: the k nearest peers that
are still there when the search ends. A peer is listed there for one of three reasons.

- Its reply took the whole timeout, or longer.
- The search never heard of it, as when only departed or slow peers knew of it.
- It's farther than the whole answer, but a peer in the answer has departed since it replied. The
  search did nothing wrong then. `--slow 0 --seed 2 1cf4` shows this.

`--help` lists the options. Among them, `--parallel` sets how many queries a search may wait for at once,
and `--timeout` how long it waits for each. Time is simulated, and the same `--seed` gives the same run.

```
tmp/main --departures 60 --slow 30 --repeats 50 0 8000 ffff   # a rough network
tmp/main --peers 5000 --bits 32 -k 20 --seed 7 deadbeef       # a larger one
```

The exit code is 0 after a run, even if nobody replied, and 2 for a wrong command line. The peers first
*join* the network one at a time, by running searches of their own to fill their buckets. That's nearly
all of the running time: about 6 seconds for 10,000 peers, and 45 for 50,000.

## Replaying a script

`--script FILE` runs a network and faults of your own, with nothing random and no joining. To try it,
save the first part of this as incident.txt.

```
$ cat incident.txt
peer 10 knows 80 c0
peer 80 knows 8e
peer c0
peer 8e
at 0ms 10 finds 8f  # 80 will name 8e
at 5ms c0 leaves
at 1s 10 shows

$ tmp/main --script incident.txt --bits 8
Target 8f from 10 at 0 ms
      time  event         radius  shortlist
      0 ms  started       4f      80 c0
     20 ms  80 replied    4f      8e 80 c0
    500 ms  c0 timed out  0f      8e 80
  Timed out: c0
  Answer after 500 ms:
    8e at distance 01
    80 at distance 0f
  Nearest peers that are still there, but weren't found: none

At 1000 ms 10 knows c0 80 8e

In all: 5 packets (0 slow, 0 repeated), 1 departure, 0 evictions
```

Lines end in LF or CR LF. Spaces or tabs separate words, and blank lines and comments are ignored.
Identifiers are written like targets. Times are written as for `--timeout`, and are whole milliseconds
from 0 to 24h.

`peer` lines come first. Each peer is there from the start, with just the contacts given, quietest
first. Then come `at TIME PEER` lines, whose times never decrease. Each ends with one of these.

| Action | What the peer does |
|-|-|
| `finds TARGET` | Starts a search. Searches may overlap, even one peer's. |
| `meets PEER` | Learns of that peer at once, as from a tracker. That peer isn't told, and may be away. |
| `leaves` | Abandons its searches and challenges. Packets that arrive while it's away are lost, but those that it has sent still arrive. |
| `returns` | Restarts with only the contacts on its `peer` line, and no lag or repeats. Packets that are still on their way reach it. |
| `lags TIME` | Holds up each reply and pong that it sends from now on by that long. `0ms` ends this. |
| `repeats TIME` | Makes each packet that it sends from now on arrive again that much later. `0ms` ends this. |
| `shows` | Prints its buckets, as in `At 0 ms 10 knows 11 \| 80 c0`: the nearest bucket first, and the quietest contact first in each. |

A line such as `at 100ms 10 meets 8e` has these effects.

- 8e becomes a contact of 10 if its bucket has room, and is the quietest there. Meeting isn't a sign of
  life, so a peer that's already a contact stays just as it is, even if it's being pinged. A restart
  forgets whoever was met.
- If the bucket is full, 8e challenges its quietest contact, as a query from 8e would. The first ping
  goes before any query that the meeting leads to. While that challenge runs, each search that 10 starts
  has 8e as a candidate from the start, with no `met` row. But a bucket that already has a challenge
  turns 8e away.
- Each search that 10 is running, oldest first, takes 8e as a candidate, as if a reply had named it. If
  that puts it on the shortlist, the search prints a row with the event `8e met`, and asks it as soon as
  it can. A search that has already heard of 8e is unchanged, even if 8e has timed out in it.

In every run, a stranger that wins a place in a bucket stands by the last packet that came from it,
counting the one that began the challenge and any since. Packets at one instant count in the order
they're handled. If there was none, it's the quietest.

A packet takes 10 ms. A ping waits for `--timeout`, plus 20 ms, plus the script's longest lag. At one
instant, the script's lines go first, and then packets and timers, in the order they were sent or set.
The run ends when nothing remains to happen.

Reports come in the order that they happen. A search is printed when it ends, with its times counted
from its start. If its peer leaves first, it's printed then, oldest first, and ends with a line such as
`Abandoned after 30 ms`. An eviction is printed as `At 1580 ms 10 evicted 80 for c0`. The last line
counts each `leaves` as a departure.

`--bits`, `-k`, `--parallel` and `--timeout` apply. Targets, any other option or an unreadable file
make it exit with 2. So does a bad script, which prints nothing but the number of its first bad line
and the reason, on standard error. A line is bad if it has any of these.

- A malformed or misplaced line, or an identifier that's wider than `--bits`.
- A CR that isn't followed by LF, even in a comment.
- A peer that isn't declared, or is declared twice.
- Knowing oneself, one contact twice, or more contacts than a bucket holds.
- Meeting oneself.
- `returns` for a peer that's present, or anything else for one that's away.

These were measured on one machine, for 5,000 searches among 5,000 random peers with full buckets. In
the outage, all but 50 of the peers leave first.

| Script | Time | Memory |
|-|-|-|
| No faults, with `-k 20` | 1.5 s | 60 MB |
| An outage, with the default k | 3 s | 180 MB |
| An outage, with `-k 20`, which prints 1 GB for 8.5 million packets | 20 to 25 s | 1 GB |
| Every peer lagging 30 s, with `-k 20` | 13 s | 1.4 GB |

## Limits

- A contact "still answers" if it answers one of three pings. One that misses all three can be evicted,
  even if it comes back later.
- A ping's repeat isn't a further ping, and gets no wait of its own. A contact that's only back for a
  repeat keeps its place just if its pong beats the third ping's deadline.
- If a stranger's own packet began its challenge, meeting it doesn't make later searches start from it
  while that challenge runs.
- If a challenge ends and another begins in the same bucket, at the very instant that the first sent a
  ping, the second takes over that ping's timer. Every ping still gets its full time, but events at one
  instant, such as two evictions, can change places.
- A reply from before a restart may make its sender a contact, or start a challenge, like any other
  reply. The reply itself, and the peers that it names, count in no search.
- Peers don't lie. They only leave, lag and repeat themselves, so a peer believes what it's told.
- A peer that has replied stays in the answer, even if it then leaves or its next page times out.
- A running search doesn't learn of a peer just because that peer queries the searcher.
- A query to a peer that has dropped off the shortlist still counts toward `--parallel`, so it can hold
  a search up until it's answered or times out.
- A query that times out evicts nobody. A departed contact stays until it's challenged, and can cost
  each later search a timeout.
- Joining is slow for a large k: `--peers 5000 -k 100` takes 80 to 90 s.
- Each running search needs memory for every peer that's met: 350 MB for 5,000 searches and 1,000 peers.
- Identifiers have at most 64 bits.

## What's proved

Stet's prover checks these for every possible input, when you run `stet prove`. They hold for one *node*,
which is the code that a peer runs, whatever packets, timers and meetings it's given, and in any order.
The numbers are those of the rules in NOTES.md.

- **Contacts.** A bucket never holds more than k contacts. While it has fewer, any peer that belongs
  in it becomes a contact as soon as the node hears from it or meets it.
- **Quietest first (11).** A bucket's contacts are always in order of the last packet that it was told
  of from each, after any that sent none. A stranger's packets count from the start of its challenge.
  That the node tells the bucket of each packet is only tested.
- **Evictions (1).** Unless it restarts, a node only loses a contact after sending it three pings, each
  of which had the full ping timeout, with no packet from that contact since the first. A node answers
  every ping.
- **Answers (2, 3).** An answer is exactly the k nearest of the peers that replied to that search's
  queries, or all of them if there are fewer, in strict order of distance. A late reply counts if the
  search is still running, and so does a peer whose next page timed out.
- **Not ending too soon (4).** When a search ends, each peer that it has heard of, and that's near
  enough to be in the answer, was asked and has replied or had its full time. So has each further
  page that any peer offered, if it could name such a peer. A search has heard of its node's
  contacts when it began, of any stranger that was then challenging because of a meeting, of every peer
  met since, and of every peer in the replies that it counted.
- **Ending (5).** Every search ends, as long as its node doesn't restart and its timers fire, however
  late. It only asks for the first page of a peer that it has heard of, or a page that a reply offered,
  and never twice.
- **Repeats (6).** A reply changes nothing in a search unless it's the first to one of its queries.
- **Asking at once (7).** A search never waits for more queries at once than `--parallel` allows, and
  only for fewer if it has asked everyone on its shortlist. It's no longer waiting for one that has
  timed out, though the reply may still come.
- **Restarts (8).** A restart forgets every contact, challenge and search. A reply or a timer that's
  left over from before it counts in no later search. Giving a peer that `returns` the contacts on its
  `peer` line is only tested.
- **Meetings (10).** Being met never counts as replying to a query or a ping, and never ends a
  challenge. Meeting a peer that's already a contact leaves the buckets just as they are. Meeting a
  stranger whose bucket is full starts a challenge unless one is running, and its ping goes first.
- **Replies.** A node answers every query with a page of exactly its contacts in that page's range of
  distances, nearest first. So the pages repeat none, and skip none that it had throughout. A contact
  that it gains between two pages can be missed.
- **No crashes.** No packet or meeting makes a node panic, and nor does any timer that it set.

Outside the node, one thing is proved: the wait that's worked out for a script's pings is longer than a
round trip plus any lag in that script.

### Where the proofs stop

- They end at the node. They take on trust the time that it's told, who a packet is from, and that its
  actions are carried out. Rule 8 needs a peer to keep its count of searches across a restart, as
  `Node.restarted` does, since a reply names its search by number.
- Rule 1 is proved for a contact that answers a ping in time. Whether the ping timeout is long enough
  is up to whoever sets it.
- A search is proved to end, but not to end soon. Any peer that kept inventing identifiers or pages
  could keep one going for longer than anyone would wait, and so could meeting ever more peers.
  Running out of memory isn't covered.
- An answer isn't proved to be the nearest peers in the whole network, and it sometimes isn't: under
  faults, or in a script even without them. A peer that's off the shortlist and hasn't replied isn't
  asked, and the search can end without its reply, though it may know of nearer ones.
- The claims about actions are on `start_search`, `meet`, `receive` and `wake`. Any other method that
  changes a node is proved to drop no contact and to leave every search alone, but the actions that a
  new one returned would need their own claims.

### What's checked at run time

A page's `next` has to be beyond its `start`, or that page can't be made. A node panics if it's woken
with a timer for pinging itself, which it never sets, or is asked for more than 2^63 - 1 searches.

## What's only tested

`stet test --scripts` tries the following on chosen and generated inputs, but none of it is proved.

- **Finding the nearest peers.** In a random network with no faults, a search finds exactly the nearest
  peers in the whole network. However many peers left beforehand, a search misses no live contact of a
  peer that replied to it, unless its answer is full of nearer ones.
- **Whom a search asks.** A search asks its nearest candidates first, and can end without those that have
  dropped off its shortlist.
- **Challenges.** A node challenges its quietest contact, and does evict one that stays silent. The
  command's ping timeout outlasts the slowest pong, so only peers that have really left are evicted. One
  test has every node search at once under generated mixes of faults, and checks the rules from the
  packets. Its busy runs have to include a pong slower than three query timeouts.
- **Meetings.** A peer that's met is shown as the quietest contact, even if it had to win its place.
  Running searches take it oldest first, and one that has already heard of it does nothing. A peer whose
  contacts have all left finds a live one that it has met, before or after the pings end.
- **The simulator.** It delivers packets and fires timers in order, and no timer outlives a restart. It
  holds up both kinds of reply, and repeats every kind of packet, as often as it's asked to. It traces
  just the search that it was asked for.
- **Scripts.** A script is read and replayed as this page says, and random ones give the same reports as
  in a slow, plain simulator. Those reports are also checked against the script alone. Each search is
  reported exactly once (9), no contact is evicted that was present for one of its pings (1), and every
  peer that replied was there to be asked during that search (8). A peer that's met during a search is in
  its answer only if it replied (10), and is left out only if it timed out or the answer is full of
  nearer ones.
- **Speed.** A search gets no slower as peers time out. An outage with `-k 20` prints what it always has,
  in under 75 seconds.
- **The command.** Tests cover joining, the command line, a node's reports of progress and evictions, and
  the printed text, including the peers that weren't found.

## Where things are

| In src/ | What it has |
|-|-|
| ids, numbers | Identifiers, distance, and the ranges of counts and shares. |
| bucket, routing | A node's contacts, and the challenges to them. |
| search | One search, with its candidates and their pages. |
| node | The rules that each peer follows. It's told of packets, timers and meetings, and returns actions. It does no input or output, so another transport can drive it. |
| history, node_rules | The rules of a search and a node, as the claims state them. None of it runs. |
| proofs/ | The reasoning behind the claims, and the proofs that every search ends and that none outlives a restart. |
| network, event_queue | The simulator, and the events that have yet to happen in it. |
| scenario, joining | The random network: how peers join it, and when its faults begin. |
| script, replay, journal | Reading a script, running it in the simulator, and keeping each search's steps until it's printed. |
| main, report | The command and its output. |

A module's tests are in the .tests file of the same name. src/replays/ has whole scripts with their exact
output, by subject. src/audit.tests checks the rules from the packets, and src/replay_model.tests is the
plain simulator. The scripts in test/ run the built program on large inputs.
