const settings = Settings { bucket_size: 4, parallel: 3, query_timeout: 500ms }

const plan = Plan {
  peers: 101,
  bits: 12,
  settings,
  departure_percent: 30,
  slow_percent: 0,
  slow_delay: 0s,
  repeat_percent: 0,
  seed: 1,
}

expect has_room(4, 16) and not has_room(4, 17) and has_room(64, Int.max_value())

test "some peers leave before the first search, and the rest after it starts" {
  var world = prepare(plan).world
  expect 0 < world.tally.departures < 30
  world.run_until_quiet()
  expect world.tally.departures == 30 and world.nodes.size == 71
}

test "the searcher stays when everyone else leaves" {
  var made = prepare(Plan { ..plan, departure_percent: 100 })
  made.world.run_until_quiet()
  expect made.world.nodes.keys() == [made.searcher]
  expect made.world.search(made.searcher, 0, 4).answer.is_empty()
}

test "a ping is given the slowest round trip, however impatient a query is" {
  impatient = Settings { ..settings, query_timeout: 1ms }
  slow = Plan { ..plan, peers: 2, settings: impatient, slow_delay: 3s }
  expect prepare(slow).world.ping_timeout == 50ms + 50ms + 3s
}

test "a network can use every identifier" {
  world = prepare(Plan { ..plan, peers: 8, bits: 3, departure_percent: 0 }).world
  expect world.nodes.keys().sorted() == [0, 1, 2, 3, 4, 5, 6, 7]
}

test "the true nearest peers leave out the searcher" {
  made = prepare(Plan { ..plan, peers: 8, bits: 3, departure_percent: 0 })
  expect made.true_nearest(made.searcher).map(peer => peer ^ made.searcher) == [1, 2, 3, 4]
}

test "after three in ten peers have left, searches still find the nearest of the rest" {
  roomy = Settings { ..settings, bucket_size: 8 }
  var made = prepare(Plan { ..plan, settings: roomy, seed: each(1..=5) })
  made.world.run_until_quiet()
  others = made.world.nodes.keys().filter(peer => peer != made.searcher)
  for target in 0..4096 by 97 {
    expect made.world.search(made.searcher, u64(target), 8).answer
      == others.sorted_by(peer => peer ^ u64(target))[..8]
  }
}

// All sixteen identifiers are in use, and half of the peers leave.
fn half_leaving(seed: Int) -> Scenario {
  cramped = Settings { ..settings, bucket_size: 2 }
  prepare(Plan { ..plan, peers: 16, bits: 4, settings: cramped, departure_percent: 50, seed })
}

test "a search misses the peers that only departed ones could have named" {
  var made = half_leaving(8)
  trace = made.world.search(made.searcher, 0, 2)
  expect trace.answer == [8, 9] and made.true_nearest(0) == [3, 4]
  for peer in [made.searcher, 8, 9] {
    expect not made.world.nodes[peer].routes.contacts().any(contact => contact is 3 | 4)
  }

  expect not made.world.nodes.has(6) and not made.world.nodes.has(7)  // The others that it asked.
}

test "a peer that replies and then departs stays in the answer, in place of a farther one" {
  var made = half_leaving(2)
  expect made.world.search(made.searcher, 0xf, 2).answer == [0xf, 0xd]
  expect not made.world.nodes.has(0xd)
  expect made.true_nearest(0xf) == [0xf, 0xa]
}
