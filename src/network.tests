import ./routing { Page }
import ./test_inputs { Few }

const fixed_latency = Conditions { min_latency: 10ms, max_latency: 10ms }

// Peers 8, 4, 2 and 1 each know only the next one, and by default every packet takes 10 ms.
fn chain(conditions: Conditions = fixed_latency, seed: Int = 1) -> Network {
  settings = Settings { bucket_size: 2, parallel: 2, query_timeout: 100ms }
  var network = Network(settings, 1s, random.new(seed))
  network.conditions = conditions
  network.add(8, [4])
  network.add(4, [2])
  network.add(2, [1])
  network.add(1, [])
  network
}

test "a search follows a chain of contacts to the target" {
  var network = chain()
  expect network.search(8, 0, 2) == Trace {
    steps: [
      Step { elapsed: 0ms, cause: :started, shortlist: [4] },
      Step { elapsed: 20ms, cause: :replied(4), shortlist: [2, 4] },
      Step { elapsed: 40ms, cause: :replied(2), shortlist: [1, 2] },
      Step { elapsed: 60ms, cause: :replied(1), shortlist: [1, 2] },
    ],
    answer: [1, 2],
  }

  // Three queries and their replies, and a ping because 1 found 8's bucket full.
  expect network.tally == Tally { packets: 7 }
}

// Both of the others end first. Peer 4's search has the same number as the one that's traced.
test "a trace has nothing from another search, on the same node or another" {
  var alone = chain(), busy = chain()
  _ = busy.start_search(8, 4, 1)
  for _ in 0..2 { _ = busy.start_search(4, 2, 1) }
  expect busy.search(8, 0, 2) == alone.search(8, 0, 2)
}

test "a peer that departs during a search times out" {
  var network = chain()
  network.depart_after(1, 45ms)
  found = network.search(8, 0, 2)
  expect found.steps.last() == Step { elapsed: 140ms, cause: :timed_out(1), shortlist: [2, 4] }
  expect found.answer == [2, 4]
  expect network.tally.departures == 1
}

// Only 40 knows of 32, and its first page is filled by 1 and 2, which have left.
test "departed peers don't hide a live one, even if only a farther peer knows it" {
  var network = Network(chain().settings, 1s, random.new(1))
  network.add(128, [36, 40])
  network.add(36, [38])
  network.add(40, [1, 2, 32])
  network.add(38, [])
  network.add(32, [])
  expect network.search(128, 0, 2).answer == [32, 36]
}

test "repeating every packet changes nothing in a search" {
  var once = chain(), twice = chain()
  twice.conditions.repeat_percent = 100
  expect twice.search(8, 0, 2) == once.search(8, 0, 2)
  expect twice.tally.repeated == twice.tally.packets
}

test "a reply that's held up for too long times out" {
  var network = chain()
  network.conditions.slow_percent = 100
  network.conditions.slow_delay = 1h
  expect network.search(8, 0, 2).answer.is_empty()
  expect network.tally == Tally { packets: 2, slow: 1 }
}

// Each round trip takes 20 ms.
test "a reply has to come before its deadline, and not just at it" {
  (query_timeout, found) = each((20ms, 0), (21ms, 1))
  var network = Network(Settings { ..chain().settings, query_timeout }, 1s, random.new(1))
  network.conditions = fixed_latency
  network.add(8, [4])
  network.add(4, [])
  expect network.search(8, 0, 2).answer.size == found
}

// When each copy of this packet arrives, if peer 8 sends it in a network where nothing else
// happens.
fn Network.arrivals(edit self, message: Message) -> List<Duration> {
  @send(8, 4, message)
  event_queue.pending(@events).map(queued => queued.at)
}

fn any_request() -> Message { each(Message.ping, Message.find(0, 1, 0)) }

fn any_reply() -> Message {
  each(Message.pong, Message.found(0, Page { start: 0, peers: [], next: none }))
}

test "both kinds of reply are held up, and neither kind of request" {
  slow = Conditions { ..fixed_latency, slow_percent: 100, slow_delay: 1h }
  var asking = chain(slow), replying = chain(slow)
  expect asking.arrivals(any_request()) == [10ms]
  expect replying.arrivals(any_reply())[0] > 1s
}

test "every kind of packet is repeated" {
  repeating = Conditions { ..fixed_latency, repeat_percent: 100 }
  var asking = chain(repeating), replying = chain(repeating)
  expect asking.arrivals(any_request()) == [10ms, 20ms]
  expect replying.arrivals(any_reply()) == [10ms, 20ms]
}

test "a peer's lag holds up its replies, and its repeats follow each of its packets" {
  var network = chain()
  network.set_lag(8, 100ms)
  network.set_repeats(8, 5ms)
  if each(true, false) {
    expect network.arrivals(any_request()) == [10ms, 15ms]
    expect network.tally == Tally { packets: 1, repeated: 1 }
  } else {
    expect network.arrivals(any_reply()) == [110ms, 115ms]
    expect network.tally == Tally { packets: 1, slow: 1, repeated: 1 }
  }
}

test "a peer's faults are its own, and end when they're set to zero or it restarts" {
  var network = chain()
  for peer in [u64(8), 4] {
    network.set_lag(peer, 100ms)
    network.set_repeats(peer, 5ms)
  }

  if each(true, false) {
    network.set_lag(8, 0s)
    network.set_repeats(8, 0s)
  } else {
    network.depart(8)
    network.add(8, [])
  }

  expect network.arrivals(any_reply()) == [10ms]
  expect network.tally.slow == 0 and network.tally.repeated == 0
}

// The reply to the first search reaches 8 at 60 ms, while the second is waiting for the same peer.
test "a peer that returns gets the packets that were on their way, but not for a new search" {
  var network = chain()
  network.set_lag(4, 40ms)
  _ = network.start_search(8, 0, 2)
  network.run_for(20ms)
  network.depart(4)
  network.depart(8)
  network.add(8, [1, 4])
  expect network.search(8, 0, 2).answer == [1]
  expect network.nodes[8].routes.contacts() == [1, 4]

  network.set_lag(1, 40ms)
  _ = network.start_search(8, 0, 2)
  network.depart(8)
  network.add(8, [])
  network.run_until_quiet()
  expect network.nodes[8].routes.contacts() == [1]
}

test "the share of packets that are slow or repeated is the one asked for" {
  (percent, low, high) = each((0, 0, 0), (30, 550, 650), (100, 2000, 2000))
  var network = chain()
  network.conditions.slow_percent = percent
  network.conditions.repeat_percent = percent
  for _ in 0..2000 { network.send(8, 4, :pong) }
  expect low <= network.tally.slow <= high and low <= network.tally.repeated <= high
}

// A ping's time limit comes from this figure, so rule 1 rests on it.
test "the slowest round trip is the longest that a ping can wait" {
  slow = Conditions { min_latency: 1ms, max_latency: 2ms, slow_percent: 100, slow_delay: 3ms }
  trips = List.filled_by(200, seed => {
    var asking = chain(slow, seed), replying = chain(slow, seed + 200)
    asking.arrivals(:ping)[0] + replying.arrivals(:pong)[0]
  })

  expect trips.min() == 2ms and trips.max() == slow.slowest_round_trip()
}

// Peer 0 has room for only one of 8 and 9, and 9's query challenges 8.
fn challenge_with_slow_pongs(ping_timeout: Duration) -> Network {
  settings = Settings { bucket_size: 1, parallel: 1, query_timeout: 100ms }
  var network = Network(settings, ping_timeout, random.new(1))
  network.conditions = Conditions { ..fixed_latency, slow_percent: 100, slow_delay: 1h }
  network.add(0, [8])
  network.add(8, [])
  network.add(9, [0])
  _ = network.search(9, 0, 1)
  network.run_until_quiet()
  network
}

test "a contact whose pongs are slow keeps its place, if the pings outwait them" {
  patient = challenge_with_slow_pongs(1h + 20ms)
  expect patient.nodes[0].routes.contacts() == [8] and patient.tally.evictions == 0

  // The pongs really are slow: a node that gives a ping only a second never hears one in time.
  hasty = challenge_with_slow_pongs(1s)
  expect hasty.nodes[0].routes.contacts() == [9] and hasty.tally.evictions == 1
}

test "running for a time handles just the events that are due" {
  var network = chain()
  network.depart_after(1, each(1s, 2s))
  network.depart_after(2, 3s)
  network.run_for(2s)
  expect network.now == 2s and network.nodes.keys().sorted() == [2, 4, 8]
  network.run_until_quiet()
  expect network.now == 3s and network.nodes.keys().sorted() == [4, 8]
}

test "events of every kind happen in order of time, and then in the order they were scheduled" (
  moves: List<(Bool, u8)>,
) {
  var network = chain(), last = (0s, -1)
  for (is_search, delay) in moves.first_items(20) {
    if is_search {
      _ = network.start_search(8, u64(delay), 2)
    } else {
      network.depart_after(u64(delay) + 16, 10ms * Int(delay % 16))
    }

    if delay % 3 == 0 and network.events.next_due() is some(due) { network.skip_to(due) }
  }

  for _ in 0..network.events.scheduled {
    due = network.events.next_due()
    next = network.events.take_next() else panic("no event is lost")
    expect next.at == due and last < (next.at, next.order)
    last = (next.at, next.order)
  }

  expect network.events.next_due() is none
}

// Peers with random contacts, most of which have left. Nobody joined, so a peer may be known to
// just one other, however far away.
fn tangle(searcher: Id, bucket_size: Few, parallel: Few, seed: Int) -> Network {
  settings = Settings { bucket_size, parallel, query_timeout: 1s }
  var network = Network(settings, 1s, random.stream(seed, 0)), rng = random.stream(seed, 1)
  network.conditions = Conditions { min_latency: 10ms, max_latency: 50ms, repeat_percent: 20 }
  everyone = List.filled_by(64, at => u64(at))
  for peer in everyone {
    if peer == searcher or rng.below(3) == 0 { network.add(peer, rng.sample(everyone, 12)) }
  }

  network
}

// This is the harm that pages are there to prevent, stated without them.
test "a search misses no live contact of any peer that replied to it" (
  bucket_size: Few,
  parallel: Few,
  width: Few,
  seed: Int,
) {
  searcher: Id = 63
  var network = tangle(searcher, bucket_size, parallel, seed)
  before = copy network.nodes
  found = network.search(searcher, 0, width)
  for step in found.steps {
    :replied(peer) = step.cause else continue
    for contact in before[peer].routes.contacts() {
      if contact == searcher or not network.nodes.has(contact) { continue }
      expect found.answer.has(contact)
        or (found.answer.size == width and found.answer.all(nearer => nearer < contact))
    }
  }
}
