// Peers 8, 4, 2 and 1 each know only the next one, and every packet takes 10 ms.
fn chain() -> Network {
  settings = Settings { bucket_size: 2, parallel: 2, query_timeout: 100ms, ping_timeout: 1s }
  var network = Network(settings, random.new(1))
  network.conditions = Conditions { min_latency: 10ms, max_latency: 10ms }
  network.add(8, [4])
  network.add(4, [2])
  network.add(2, [1])
  network.add(1, [])
  network
}

test "a search follows a chain of contacts to the target" {
  var network = chain()
  expect network.search(8, 0, 2) == Trace {
    steps: [
      Step { elapsed: 0ms, cause: :started, shortlist: [4] },
      Step { elapsed: 20ms, cause: :replied(4), shortlist: [2, 4] },
      Step { elapsed: 40ms, cause: :replied(2), shortlist: [1, 2] },
      Step { elapsed: 60ms, cause: :replied(1), shortlist: [1, 2] },
    ],
    answer: [1, 2],
  }

  // Three queries and their replies, and a ping because 1 found 8's bucket full.
  expect network.tally == Tally { packets: 7 }
}

test "a peer that departs during a search times out" {
  var network = chain()
  network.depart_after(1, 45ms)
  found = network.search(8, 0, 2)
  expect found.steps.last() == Step { elapsed: 140ms, cause: :timed_out(1), shortlist: [2, 4] }
  expect found.answer == [2, 4]
  expect network.tally.departures == 1
}

test "repeating every packet changes nothing in a search" {
  var once = chain(), twice = chain()
  twice.conditions.repeat_percent = 100
  expect twice.search(8, 0, 2) == once.search(8, 0, 2)
  expect twice.tally.repeated == twice.tally.packets
}

test "a reply that's held up for too long times out" {
  var network = chain()
  network.conditions.slow_percent = 100
  network.conditions.slow_delay = 1h
  expect network.search(8, 0, 2).answer.is_empty()
  expect network.tally == Tally { packets: 2, slow: 1 }
}

test "running for a time handles just the events that are due" {
  var network = chain()
  network.depart_after(1, 1s)
  network.depart_after(2, 3s)
  network.run_for(2s)
  expect network.now == 2s and network.nodes.keys().sorted() == [2, 4, 8]
  network.run_until_quiet()
  expect network.now == 3s and network.nodes.keys().sorted() == [4, 8]
}
