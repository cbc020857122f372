// Node 0, whose buckets hold one contact each.
fn node_knowing(contacts: [Id]) -> Node {
  var node = Node(0, Settings { bucket_size: 1, parallel: 2, query_timeout: 1s }, ping_timeout: 5s)
  for contact in contacts { node.introduce(contact) }
  node
}

fn last_page(search: SearchId, peers: [Id]) -> Message {
  :found(search, Page { start: 0, peers, next: none })
}

test "a node answers a query with its nearest contacts, and remembers who asked" {
  var node = node_knowing([4, 8])
  expect node.receive(1, :find(7, 9, 0), 0s)
    == [:send(1, :found(7, Page { start: 0, peers: [8], next: 8 }))]
  expect node.routes.contacts() == [1, 4, 8]
}

test "a search sends queries, and ends after a reply and a timeout" {
  var node = node_knowing([4, 8])
  (id, actions) = node.start_search(9, 2, 0s)
  expect actions == [
    :notify(:progress(id, :started, [8, 4])),
    :send(8, :find(id, 9, 0)),
    :wake(1s, :query(id, 8)),
    :send(4, :find(id, 9, 0)),
    :wake(1s, :query(id, 4)),
  ]
  expect node.receive(4, last_page(id, []), 5ms) == [:notify(:progress(id, :replied(4), [8, 4]))]
  expect node.receive(4, last_page(id, []), 6ms).is_empty()
  expect node.wake(:query(id, 4), 1s).is_empty()
  expect node.wake(:query(id, 8), 1s)
    == [:notify(:progress(id, :timed_out(8), [4])), :notify(:finished(id, [4]))]
  expect node.routes.contacts() == [4, 8]  // A query that times out evicts nobody.
}

test "a straggling reply to one search doesn't count for the next" {
  var node = node_knowing([8])
  (first, _) = node.start_search(9, 1, 0s)
  _ = node.wake(:query(first, 8), 1s)
  (second, _) = node.start_search(9, 1, 1s)
  expect node.receive(8, last_page(first, []), 1.5s).is_empty()
  expect node.wake(:query(second, 8), 2s).has(:notify(:finished(second, [])))
}

test "a stranger replaces a contact that ignores three pings" {
  var node = node_knowing([8])
  expect node.receive(9, :find(0, 9, 0), 0s)[..2] == [:send(8, :ping), :wake(5s, :ping(8))]
  expect node.wake(:ping(8), 5s) == [:send(8, :ping), :wake(10s, :ping(8))]
  expect node.wake(:ping(8), 10s) == [:send(8, :ping), :wake(15s, :ping(8))]
  expect node.wake(:ping(8), 15s) == [:notify(:evicted(8, 9))]
  expect node.routes.contacts() == [9]
}

test "any packet from a pinged contact keeps its place" {
  var node = node_knowing([8])
  _ = node.receive(9, :find(0, 9, 0), 0s)
  _ = node.receive(8, each(Message.pong, Message.ping, Message.find(0, 1, 0), last_page(5, [])), 1s)
  for round in 1..=3 { expect node.wake(:ping(8), 5s * round).is_empty() }
  expect node.routes.contacts() == [8]
}

test "a stranger's ping is answered, and starts no challenge" {
  var node = node_knowing([8])
  expect node.receive(9, :ping, 0s) == [:send(9, :pong)]
}

test "a reply or a timer from before a restart doesn't count for a search after it" {
  var node = node_knowing([8])
  (first, _) = node.start_search(9, 1, 0s)
  node = node.restarted()
  node.introduce(8)
  (second, _) = node.start_search(9, 1, 0s)
  expect node.receive(8, last_page(first, []), 0.5s).is_empty()
  expect node.wake(:query(first, 8), 1s).is_empty()
  expect node.wake(:query(second, 8), 1s).has(:notify(:finished(second, [])))
}

test "a restart forgets a node's contacts and challenges" {
  var node = node_knowing([4, 8])
  _ = node.receive(9, :find(0, 9, 0), 0s)
  node = node.restarted()
  expect node.routes.contacts().is_empty()
  node.introduce(8)
  for round in 1..=3 { expect node.wake(:ping(8), 5s * round).is_empty() }
}

// The first search ends by itself, which mustn't disturb the order of the others.
test "each running search takes a peer that's met, oldest first, and asks it if it's near enough" {
  var node = node_knowing([8])
  for target in [8, 5, 9, 6] { _ = node.start_search(u64(target), 1, 0s) }
  expect node.receive(8, last_page(0, []), 0s).has(:notify(:finished(0, [8])))
  expect node.meet(4, 0.5s) == [
    :notify(:progress(1, :met(4), [4])),
    :send(4, :find(1, 5, 0)),
    :wake(1.5s, :query(1, 4)),
    :notify(:progress(2, :met(4), [8])),
    :notify(:progress(3, :met(4), [4])),
    :send(4, :find(3, 6, 0)),
    :wake(1.5s, :query(3, 4)),
  ]
  expect node.meet(each(0, 4, 8), 0.6s).is_empty()
  expect node.routes.contacts() == [4, 8]
}

test "a search takes a peer that's met even if its bucket is full, once the ping has gone" {
  var node = node_knowing([8])
  (id, _) = node.start_search(9, 1, 0s)
  expect node.meet(9, 0s) == [
    :send(8, :ping),
    :wake(5s, :ping(8)),
    :notify(:progress(id, :met(9), [9])),
    :send(9, :find(id, 9, 0)),
    :wake(1s, :query(id, 9)),
  ]
  expect node.routes.contacts() == [8]
  expect not node.receive(9, last_page(id, []), 5ms).has(:send(8, :ping))
}

fn Node.first_shortlist(edit self, now: Duration) -> List<Id> {
  (_, actions) = @start_search(9, 9, now)
  :notify(:progress(_, :started, shortlist)) = actions[0] else panic("the start comes first")
  shortlist
}

test "searches start from a stranger that was met, for just as long as its challenge runs" {
  var node = node_knowing([4, 8])
  for peer in [5, 9, 10] { _ = node.meet(u64(peer), 0s) }
  _ = node.receive(9, :find(0, 9, 0), 1s)
  _ = node.wake(:ping(8), 5s)
  expect node.first_shortlist(5s) == [9, 8, 5, 4]
  expect node.routes.page(9, 0, 9).peers == [8, 4]
  _ = node.receive(8, :pong, 6s)
  expect node.first_shortlist(6s) == [8, 5, 4]
}

test "searches don't start from a stranger whose own query began its challenge, even if it's then met" {
  var node = node_knowing([8])
  _ = node.receive(9, :find(0, 9, 0), 0s)
  expect node.meet(9, 1s).is_empty()
  expect node.first_shortlist(1s) == [8]
}

test "a search takes a peer that's met even if it became a contact after the search began" {
  var node = node_knowing([8])
  (id, _) = node.start_search(5, 1, 0s)
  _ = node.receive(4, :ping, 0s)
  expect node.meet(4, 0s).has(:send(4, :find(id, 5, 0)))
}

test "meeting a pinged contact doesn't keep its place" {
  var node = node_knowing([8])
  _ = node.receive(9, :find(0, 9, 0), 0s)
  expect node.meet(8, 1s).is_empty()
  for round in 1..=3 { _ = node.wake(:ping(8), 5s * round) }
  expect node.routes.contacts() == [9]
}
