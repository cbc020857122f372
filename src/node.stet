// The rules that each node follows. A node does no input or output and reads no clock: it's told of
// each packet, timer and meeting, and returns what it wants done.
part node_rules, proofs/ending, proofs/node, proofs/restarting

import ./history { Exchange, History }
import ./ids { Distance, Id }
import ./numbers { Positive }
import ./routing { Page, Table }
import ./search { Limits, Search }

// What the user chooses for every node. A ping's timeout isn't here, since it depends on how slow
// the network can be.
pub data Settings {
  bucket_size: Positive,  // This is also the size of a page.
  parallel: Positive,
  query_timeout: Duration,
}

// Tells a node's searches apart, so that a straggling reply to one isn't taken for another's.
pub type SearchId = Int

pub type Message =
  | ping
  | pong
  | find(search: SearchId, target: Id, start: Distance)
  | found(search: SearchId, page: Page)

// A node never cancels a timer. A query's does nothing once that query is settled. A ping's moves
// on whichever challenge in that contact's bucket is overdue, even one that began after it was set.
pub type Timer = query(search: SearchId, peer: Id) | ping(contact: Id)

// What has just happened to a search.
pub type Cause = started | replied(Id) | timed_out(Id) | met(Id)

pub type Notice =
  | progress(search: SearchId, cause: Cause, shortlist: List<Id>)
  | finished(search: SearchId, answer: List<Id>)
  | evicted(contact: Id, stranger: Id)

pub type Action = send(to: Id, Message) | wake(at: Duration, Timer) | notify(Notice)

pub type Node {
  pub readonly routes: Table,
  settings: Settings,
  ping_timeout: Duration,
  searches: Map<SearchId, Search> = Map(),
  next_search: SearchId = 0,

  // The pings that have been sent to each peer since it was last heard from.
  unanswered: ProofOnly<List<Ping>> = proof_only([]),
}
  claim every each in @routes.buckets { each.ping_timeout == @ping_timeout }
  claim every each in @routes.buckets { each.capacity == @settings.bucket_size }

  // Every ping that a challenge has counted was really sent.
  claim every each in @routes.buckets {
    if each.challenge is some(open) {
      has_ignored(@unanswered, open.contact, open.pings_sent, @ping_timeout, open.deadline)
    }
  }

  claim every method {
    @settings == old @settings
      and @ping_timeout == old @ping_timeout
      and @routes.owner == old @routes.owner
  }

  // The methods that are excepted here have claims of their own. One that's added later can't get
  // around those, by dropping a contact or by starting, changing or ending a search.
  claim every method except [wake] {
    every contact: Id {
      if (old @routes).knows(contact) { @routes.knows(contact) }
    }
  }

  claim every method except [start_search, meet, receive, wake] {
    identical(@searches, old @searches)
  }

  // No search's number is used again.
  claim every id, _ in @searches { id < @next_search }
  claim every method { @next_search >= old @next_search }

  // A running search always has a query in flight, and as many as it can use.
  claim every _, running in @searches { running.history.is_waiting() and running.is_busy() }

pub fn Node.new(id: Id, settings: Settings, ping_timeout: Duration) -> Node {
  claim result.routes.owner == id
    and result.settings == settings
    and result.ping_timeout == ping_timeout
  claim result.searches.size == 0 and result.unanswered.size == 0

  Node { routes: Table(id, settings.bucket_size, ping_timeout), settings, ping_timeout }
}

// What this node is after a restart. It has forgotten everything but how many searches it has
// begun, since replies and timers for the old ones may still come, and mustn't be taken for a new
// one's.
pub fn Node.restarted(self) -> Node {
  claim result.routes.owner == @routes.owner
    and result.settings == @settings
    and result.ping_timeout == @ping_timeout
  claim result.searches.size == 0 and result.unanswered.size == 0
  claim every peer: Id {
    not result.routes.knows(peer) and not result.routes.is_challenged(peer)
  }

  claim result.next_search == @next_search

  Node { ..Node(@routes.owner, @settings, @ping_timeout), next_search: @next_search }
}

// Gives a node a contact with no packet, as for each that it starts or restarts with. It counts as
// a sign of life, unlike a meeting. It starts no challenge, so a stranger only gets in if there's
// room.
pub fn Node.introduce(edit self, peer: Id) {
  claim if (old @routes).has_room_for(peer, @settings.bucket_size) { @routes.knows(peer) }
  claim @unanswered == (old @unanswered).filter(each => each.contact != peer)

  @hear(peer)
}

fn Node.hear(edit self, peer: Id) {
  @routes.hear(peer)
  prove every each in @routes.buckets {
    if each.challenge is some(open) {
      has_ignored(
        @unanswered.filter(sent => sent.contact != peer),
        open.contact,
        open.pings_sent,
        @ping_timeout,
        open.deadline,
      )
    }
  } by {
    if each.challenge is some(open) { other_peers_dont_matter(@unanswered, peer, open.contact) }
  }

  @unanswered = proof_only(@unanswered.filter(each => each.contact != peer))
}

// Starts a search for the `width` peers that are nearest the target.
pub fn Node.start_search(
  edit self,
  target: Id,
  width: Positive,
  now: Duration,
) -> (SearchId, List<Action>) {
  require @next_search < Int.max_value()
  claim never panics
  claim sets_valid_timers(result.1, @routes.owner)
  claim identical(@routes, old @routes) and @unanswered == old @unanswered

  // The search has a number of its own, and disturbs no other. It starts from every contact, and
  // every stranger that's challenging one because it was met.
  claim result.0 == old @next_search and @next_search > result.0
  claim serves(
    result.1,
    result.0,
    History {
      owner: @routes.owner,
      target,
      limits: Limits { width, parallel: @settings.parallel, timeout: @settings.query_timeout },
      contacts: @routes.contacts() + @routes.met_strangers(),
    },
    now,
    @searches.get(result.0),
  )
  claim every action in result.1 { search_of(action) == result.0 }
  claim every id: SearchId {
    id == result.0 or @searches.get(id) == (old @searches).get(id)
  }

  id = @next_search
  @next_search += 1
  limits = Limits { width, parallel: @settings.parallel, timeout: @settings.query_timeout }

  // Every contact is a candidate, so there are others to try if all the nearest ones have left.
  @searches[id] =
    Search(@routes.owner, target, limits, @routes.contacts() + @routes.met_strangers())
  (id, advance(edit @searches, id, :started, now))
}

// Learns of a peer from outside, as from a tracker. That peer isn't told, and may be away.
pub fn Node.meet(edit self, peer: Id, now: Duration) -> List<Action> {
  claim never panics
  claim sets_valid_timers(result, @routes.owner)
  claim if (old @routes).has_room_for(peer, @settings.bucket_size) { @routes.knows(peer) }

  // A peer that's met is never turned away by a bucket that isn't even pinging a contact.
  claim peer == @routes.owner
    or @routes.knows(peer)
    or @routes.bucket_for(peer).challenge is not none

  // A stranger that finds its bucket full starts a challenge, unless one is running. The ping goes
  // first.
  claim if peer != @routes.owner
      and not @routes.knows(peer)
      and (old @routes).bucket_for(peer).challenge is none {
    @routes.bucket_for(peer).challenge is some(open)
      and open.stranger == peer
      and open.origin is :meeting
      and result.first() == :send(open.contact, :ping)
  }

  // Rule 10: it's no sign of life, so it answers no ping, moves no contact and ends no challenge.
  claim @unanswered == old @unanswered + pings_in(result, now)
  claim if (old @routes).knows(peer) {
    identical(@routes, old @routes) and pings_in(result, now).size == 0
  }

  claim every index, each in @routes.buckets {
    each.challenge == (old @routes).buckets[index].challenge
      or ((old @routes).buckets[index].challenge is none and each.challenge?.stranger == peer)
  }

  // Every running search hears of it.
  claim only_serves(result, old @searches, @searches)
  claim every id, _ in old @searches {
    serves_meeting(result, id, peer, now, old @searches, @searches)
  }

  pinged = @offer_place(peer, now)
  told = meet_in_all(edit @searches, peer, now)
  pinged + told
}

pub fn Node.receive(edit self, from: Id, message: Message, now: Duration) -> List<Action> {
  claim never panics  // Whatever a peer sends.
  claim sets_valid_timers(result, @routes.owner)

  // Any packet makes its sender a contact if there's room, and ends a challenge to it.
  claim if (old @routes).has_room_for(from, @settings.bucket_size) { @routes.knows(from) }
  claim not @routes.is_challenged(from)
  claim @unanswered
    == (old @unanswered).filter(each => each.contact != from) + pings_in(result, now)

  // Every request is answered.
  claim if message is :ping { result.has(:send(from, :pong)) }
  claim if message is :find(id, target, start) {
    result.has(:send(from, :found(id, @routes.page(target, start, @settings.bucket_size))))
  }

  // A reply counts for the search that it names, and for no other.
  claim only_serves(result, old @searches, @searches)
  claim every id, before in old @searches {
    if message is :found(search, page) and search == id {
      serves(result, id, before.history.after_reply(from, page), now, @searches.get(id))
    } else {
      serves(result, id, before.history, now, @searches.get(id))
    }
  }

  @hear(from)
  match message {
    // A ping starts no challenge, or pings could set each other off around the network forever.
    :ping => [:send(from, :pong)]
    :pong => []
    :find(id, target, start) => {
      var actions = @challenge_for_sender(from, now)
      actions.push(:send(from, :found(id, @routes.page(target, start, @settings.bucket_size))))
      actions
    }
    :found(id, page) => {
      var actions = @challenge_for_sender(from, now)
      prove every other, before in @searches { serves(actions, other, before.history, now, before) }

      if edit @searches.get(id) is some(running) and running.receive(from, page) {
        next = advance(edit @searches, id, :replied(from), now)
        actions.append(next)
      }

      actions
    }
  }
}

pub fn Node.wake(edit self, timer: Timer, now: Duration) -> List<Action> {
  require timer != :ping(@routes.owner)
  claim never panics
  claim sets_valid_timers(result, @routes.owner)
  claim every contact: Id {
    if (old @routes).knows(contact) and not @routes.knows(contact) {
      (old @routes).has_ignored_every_ping(contact, now)
    }
  }

  // Rule 1. The three is written out, so that a change to the bucket's constant can't weaken it.
  claim every contact: Id {
    if (old @routes).knows(contact) and not @routes.knows(contact) {
      has_ignored(old @unanswered, contact, 3, @ping_timeout, now)
    }
  }

  claim @unanswered == old @unanswered + pings_in(result, now)

  claim only_serves(result, old @searches, @searches)
  claim every id, before in old @searches {
    if timer is :query(search, peer) and search == id {
      serves(result, id, before.history.after_timer(peer, now), now, @searches.get(id))
    } else {
      serves(result, id, before.history, now, @searches.get(id))
    }
  }

  match timer {
    :query(id, peer) => {
      edit running = @searches.get(id) else return []
      if running.expire(peer, now) {
        advance(edit @searches, id, :timed_out(peer), now)
      } else {
        []
      }
    }
    :ping(contact) => match @routes.expire(contact, now) {
      none => []
      some(:ping_again(silent)) => ping(silent, now, @ping_timeout, edit @unanswered)
      some(:evicted(silent, stranger)) => [:notify(:evicted(silent, stranger))]
    }
  }
}

// Pings a contact, if a stranger that has just been heard from gets to challenge one.
fn Node.challenge_for_sender(edit self, stranger: Id, now: Duration) -> List<Action> {
  claim every action in result { search_of(action) is none }
  claim @unanswered == old @unanswered + pings_in(result, now)

  contact = @routes.challenge_for_sender(stranger, now) else return []
  ping(contact, now, @ping_timeout, edit @unanswered)
}

// Makes a contact of a peer that was met, or else pings the contact that it gets to challenge.
fn Node.offer_place(edit self, peer: Id, now: Duration) -> List<Action> {
  claim every action in result { search_of(action) is none }
  claim @unanswered == old @unanswered + pings_in(result, now)

  contact = @routes.meet(peer, now) else return []
  ping(contact, now, @ping_timeout, edit @unanswered)
}

fn ping(
  contact: Id,
  now: Duration,
  timeout: Duration,
  edit unanswered: ProofOnly<List<Ping>>,
) -> List<Action> {
  unanswered = proof_only(unanswered + [Ping { contact, at: now }])
  [:send(contact, :ping), :wake(now + timeout, :ping(contact))]
}

// The helpers below take the map of searches, and not the node. A node's claims have to hold
// whenever it's passed to a function, and a search that has just been told something breaks them
// until `advance` has ended it or sent its queries. This way, the prover also sees that they leave
// the rest of the node alone.

// Tells every search of a peer that was met, oldest first.
fn meet_in_all(edit searches: Map<SearchId, Search>, peer: Id, now: Duration) -> List<Action> {
  proved require every _, running in searches { running.history.is_waiting() and running.is_busy() }
  claim every _, running in searches { running.history.is_waiting() and running.is_busy() }
  claim only_serves(result, old searches, searches)
  claim every id, _ in old searches {
    serves_meeting(result, id, peer, now, old searches, searches)
  }

  claim every action in result { search_of(action) is not none }
  claim pings_in(result, now).size == 0

  // Searches are numbered in order, but the map loses that order when one ends.
  oldest_first = searches.keys().sorted()
  prove oldest_first.all_distinct(id => id)

  var actions = List<Action>()
  for at, id in oldest_first {
    invariant every later in oldest_first[at..] { searches.get(later) == (old searches).get(later) }
    invariant every action in actions {
      search_of(action) is some(told) and oldest_first[..at].has(told)
    }

    invariant every told in oldest_first[..at] {
      serves_meeting(actions, told, peer, now, old searches, searches)
    }

    actions.append(meet_in(edit searches, id, peer, now))
  }

  actions
}

// Tells one search of a peer that was met.
fn meet_in(
  edit searches: Map<SearchId, Search>,
  id: SearchId,
  peer: Id,
  now: Duration,
) -> List<Action> {
  require searches.has(id)
  claim serves_meeting(result, id, peer, now, old searches, searches)

  if searches[id].meet(peer) { advance(edit searches, id, :met(peer), now) } else { [] }
}

// Reports a change to a search, and then either ends it or sends all the queries that it can.
fn advance(
  edit searches: Map<SearchId, Search>,
  id: SearchId,
  cause: Cause,
  now: Duration,
) -> List<Action> {
  require searches.has(id)
  claim (old searches).get(id) is some(before)
    and serves(result, id, before.history, now, searches.get(id))
  claim if searches.get(id) is some(after) { after.history.is_waiting() and after.is_busy() }
  claim every action in result { search_of(action) == id }
  claim pings_in(result, now).size == 0
  claim every other: SearchId {
    other == id or searches.get(other) == (old searches).get(other)
  }

  edit running = searches[id]
  var actions: List<Action> = [:notify(:progress(id, cause, running.shortlist()))]
  if running.answer() is some(answer) {
    actions.push(:notify(:finished(id, answer)))
    _ = searches.swap_remove(id)
    return actions
  }

  spec began = running.history
  spec deadline = now + running.limits.timeout
  while running.next_query(now) is some(query) {
    decreases running.limits.parallel - running.history.exchanges.count(each => each.is_in_flight())
    invariant serves(actions, id, began, now, running)
    invariant every action in actions { search_of(action) == id }
    invariant running.answer() is none or running.history.is_waiting()

    actions.push(:send(query.peer, :find(id, running.target, query.start)))
    actions.push(:wake(now + running.limits.timeout, :query(id, query.peer)))
  }

  actions
}
