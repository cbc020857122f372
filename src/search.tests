// The target is 0, so a peer's identifier is also its distance.
fn start(contacts: [Id], width: Positive = 2, parallel: Positive = 2) -> Search {
  Search(99, 0, Limits { width, parallel, timeout: 1s }, contacts)
}

fn Search.ask_all(edit self, now: Duration = 0s) -> List<Id> {
  var asked = List<Id>()
  while @next_query(now) is some(query) { asked.push(query.peer) }
  asked
}

// A reply that names all of the peer's contacts.
fn Search.reply(edit self, peer: Id, peers: [Id]) -> Bool {
  @receive(peer, Page { start: 0, peers, next: none })
}

test "it asks the nearest few at once, and another as each one replies" {
  var search = start([40, 10, 30, 20], width: 3)
  expect search.ask_all() == [10, 20]
  expect search.reply(20, [])
  expect search.ask_all() == [30]
}

test "nearer peers push farther ones off the shortlist, and aren't results until they reply" {
  var search = start([10, 20])
  expect search.ask_all() == [10, 20]
  expect search.reply(10, [5, 3, 5, 99])
  expect search.shortlist() == [3, 5]
  expect search.ask_all() == [3]
  expect search.reply(3, [10])
  expect search.ask_all() == [5]
  expect search.answer() is none
  expect search.reply(5, [])
  expect search.answer() == [3, 5]  // 20 is still being waited for, but no longer matters.
}

test "when the whole shortlist times out, the next candidates take over" {
  var search = start([10, 20, 30, 40])
  _ = search.ask_all()
  expect not search.expire(10, 999ms)
  expect search.expire(10, 1s) and search.expire(20, 1s)
  expect search.answer() is none
  expect search.ask_all(1s) == [30, 40]
  expect search.reply(40, []) and search.expire(30, 2s)
  expect search.answer() == [40]
}

test "a late reply wins back the peer's place" {
  var search = start([10, 20, 30])
  _ = search.ask_all()
  expect search.expire(10, 1s)
  expect search.shortlist() == [20, 30]
  expect search.reply(10, []) and search.reply(20, [])
  expect search.answer() == [10, 20]
}

test "a reply that's repeated or wasn't asked for is ignored" {
  var search = start([10, 20, 30])
  _ = search.ask_all()
  expect search.reply(10, [])
  expect not search.reply(each(10, 30, 7), [1])
  expect search.shortlist() == [10, 20]
  expect not search.expire(10, 1h)
}

// 10 has named 1 and 2, which then timed out, and has another contact at a distance of `next`.
fn after_a_page_of_departed_peers(next: Distance) -> Search {
  var search = start([10, 20])
  _ = search.ask_all()
  expect search.reply(20, [])
  expect search.receive(10, Page { start: 0, peers: [1, 2], next })
  expect search.ask_all() == [1, 2]
  expect search.expire(1, 1s) and search.expire(2, 1s)
  search
}

test "departed peers in a reply don't hide the live ones behind them" {
  var search = after_a_page_of_departed_peers(3)
  expect search.answer() is none
  expect search.next_query(1s) == Query { peer: 10, start: 3 }
  expect not search.receive(10, Page { start: 0, peers: [1, 2], next: 3 })  // It's a repeat.
  expect search.receive(10, Page { start: 3, peers: [3], next: none })
  expect search.ask_all() == [3]
  expect search.reply(3, [])
  expect search.answer() == [3, 10]
}

test "a page that can't change the shortlist isn't asked for" {
  expect after_a_page_of_departed_peers(21).answer() == [10, 20]
}

test "a search doesn't end while a page that could change the shortlist is unasked or awaited" {
  var search = after_a_page_of_departed_peers(each(3, 19, 20))  // The farthest on the list is 20.
  expect search.answer() is none
  expect search.ask_all(1s) == [10]
  expect search.answer() is none
}

test "a peer that replied stays in the answer if its next page times out" {
  var search = after_a_page_of_departed_peers(3)
  expect search.ask_all(1s) == [10]
  expect search.expire(10, 2s)
  expect search.answer() == [10, 20]
}

test "a peer on the shortlist is waited for, even if its page can no longer change the list" {
  var search = after_a_page_of_departed_peers(15)
  expect search.ask_all(1s) == [10]
  expect search.reply(1, [])  // It was only slow.
  expect search.shortlist() == [1, 10] and search.answer() is none
  expect search.expire(10, 2s)
  expect search.answer() == [1, 10]
}

// 30 has named 1 and 2, which then timed out, and has another contact at a distance of `next`.
// Meanwhile 10 and 20 have taken its place on the shortlist.
fn after_a_page_from_a_farther_peer(next: Distance) -> Search {
  var search = start([10, 30])
  _ = search.ask_all()
  expect search.receive(30, Page { start: 0, peers: [1, 2], next })
  expect search.reply(10, [20])
  expect search.ask_all() == [1, 2]
  expect search.expire(1, 1s) and search.expire(2, 1s)
  expect search.next_query(1s) == Query { peer: 20, start: 0 }
  expect search.reply(20, [])
  expect search.shortlist() == [10, 20]
  search
}

test "a peer that's off the shortlist is asked for a page that could change it" {
  var search = after_a_page_from_a_farther_peer(3)
  expect search.answer() is none
  expect search.next_query(1s) == Query { peer: 30, start: 3 }
  expect search.answer() is none
  expect search.receive(30, Page { start: 3, peers: [3], next: none })
  expect search.ask_all(1s) == [3]
  expect search.reply(3, [])
  expect search.answer() == [3, 10]
}

test "a page from off the shortlist isn't waited for if it's too far, or once it times out" {
  expect after_a_page_from_a_farther_peer(21).answer() == [10, 20]

  var search = after_a_page_from_a_farther_peer(20)
  expect search.ask_all(1s) == [30]
  expect search.expire(30, 2s)
  expect search.answer() == [10, 20]
}

test "a peer that's met is asked once there's room, and isn't a result unless it replies" {
  var search = start([10, 20])
  _ = search.ask_all()
  expect search.meet(5)
  expect search.shortlist() == [5, 10] and search.ask_all().is_empty()
  expect not search.reply(5, [])  // It hasn't been asked yet.
  expect search.reply(10, []) and search.reply(20, [])
  expect search.answer() is none
  expect search.ask_all() == [5]
  expect search.expire(5, 1s)
  expect search.answer() == [10, 20]
}

test "a peer that's met beyond the shortlist takes over when another times out" {
  var search = start([10], width: 1)
  _ = search.ask_all()
  expect search.meet(20)
  expect search.shortlist() == [10] and search.ask_all().is_empty()
  expect search.expire(10, 1s)
  expect search.ask_all(1s) == [20]
}

test "meeting the owner, or a peer that has been heard of, changes nothing" {
  var search = start([10, 20, 30, 40])
  _ = search.ask_all()
  expect search.reply(10, []) and search.expire(20, 1s)
  expect search.ask_all(1s) == [30]
  before = search
  expect not search.meet(each(10, 20, 30, 40, 99))
  expect search.candidates == before.candidates
    and search.first_page_timed_out == before.first_page_timed_out
}

// If each step went through the peers that have timed out, this would take many billions of
// operations, and run past a test's limit.
test "a search gets no slower as peers time out, wherever the live one is and however it hears of them" {
  (live, width, is_met) = (each(u64(1), u64.max_value()), each(2, 20), each(false, true))
  var search = start([live], width), timeouts = 0
  while search.next_query(0s) is some(query) {
    if query.peer == live {
      first = max(query.start, 100)
      departed = List.filled_by(10, at => first + u64(at))
      if is_met {
        for peer in departed { expect search.meet(peer) }
      }

      next: Distance? = if first < 200_090 { first + 10 } else { none }
      expect search.receive(live, Page { start: query.start, peers: departed, next })
    } else {
      expect search.expire(query.peer, 1s)
      timeouts += 1
    }
  }

  expect search.answer() == [live] and timeouts == 200_000
}

expect start([]).answer() == List<Id>()
expect start([99]).answer() == List<Id>()
