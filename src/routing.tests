import ./test_inputs { Few }

fn table_of(owner: Id, bucket_size: Positive, peers: [Id]) -> Table {
  var routes = Table(owner, bucket_size, 1s)
  for peer in peers { routes.hear(peer) }
  routes
}

test "each range of distances fills up by itself, and the owner is never a contact" {
  expect table_of(0, 2, [8, 9, 10, 4, 5, 6, 0, 1]).contacts() == [1, 4, 5, 8, 9]
}

test "a stranger challenges a contact in its own bucket" {
  var routes = table_of(0, 1, [8, 4])
  expect routes.challenge_for_sender(0, 0s) is none
  expect routes.challenge_for_sender(5, 0s) == 4
  expect routes.expire(8, 1s) is none
  expect routes.expire(4, 1s) == :ping_again(4)
  expect routes.expire(4, 2s) == :ping_again(4)
  expect routes.expire(4, 3s) == :evicted(4, 5)
  expect routes.contacts() == [5, 8]
}

test "a peer that's met is offered to its own bucket, unless it's the owner" {
  var routes = table_of(0, 2, [4, 8, 9])
  for peer in [5, 0, 1] { expect routes.meet(u64(peer), 0s) is none }
  expect routes.meet(10, 0s) == 8
  expect routes.contacts() == [1, 5, 4, 8, 9]
}

test "nearness is by exclusive or, and not by subtraction" {
  routes = table_of(0, 8, [6, 7, 8, 9, 15])
  expect routes.page(8, 0, 4) == Page { start: 0, peers: [8, 9, 15, 6], next: 15 }
  expect routes.page(7, 0, 9) == Page { start: 0, peers: [7, 6, 15, 9, 8], next: none }
}

test "the pages list every contact once, nearest first" (
  owner: Id,
  peers: List<Id>,
  target: Id,
  count: Few,
) {
  routes = table_of(owner, 3, peers)
  var listed = List<Id>(), next: Distance? = 0
  while next is some(start) {
    page = routes.page(target, start, count)
    expect page.peers.size == count or page.next is none
    listed.extend(page.peers)
    next = page.next
  }

  expect listed == routes.contacts().sorted_by(peer => peer ^ target)
}
