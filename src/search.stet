// One search for the peers that are nearest a target. It sends nothing and reads no clock: its node
// tells it what has happened, and asks it what to do.
//
// The search remembers every peer that it hears of, and not just the nearest few. Each is a
// candidate, unless its first page times out. Then the next candidate takes its place on the
// shortlist, and the search goes on. The one that timed out is kept apart until it replies, since
// in an outage there are thousands, and no later step should wade through them.
//
// Peers that have left linger in other peers' tables, and can fill a reply that would otherwise
// name live ones. So a reply is a page, and a peer is asked for its next one if that could still
// change the shortlist, even if the peer itself is too far away to be on it.
part proofs/search

import ./history { Exchange, History }
import ./ids { Distance, Id, distance }
import ./numbers { Positive }
import ./routing { Page }

pub data Limits {
  width: Positive,     // How many peers to find, which Kademlia calls k.
  parallel: Positive,  // How many queries may be in flight, which Kademlia calls alpha.
  timeout: Duration,
}

// The state of the latest query to a candidate. A peer whose first page timed out is no candidate.
pub type Status = idle | waiting(deadline: Duration) | later_page_timed_out

pub data Candidate {
  id: Id,
  has_replied: Bool = false,
  status: Status = :idle,
  next_page: Distance? = 0,  // This is none once it has named all of its contacts.
}

fn Candidate.replied(id: Id, page: Page) -> Candidate {
  Candidate { id, has_replied: true, status: :idle, next_page: page.next }
}

// Whether its next reply could settle its own place on the shortlist, or name a peer that belongs
// there.
fn Candidate.matters(self, target: Id, horizon: Distance) -> Bool {
  if not @has_replied { return distance(@id, target) <= horizon }
  @next_page is some(start) and start <= horizon
}

// A request for the page of a peer's contacts that begins at a distance of `start`.
pub data Query { peer: Id, start: Distance }

pub type Search {
  pub readonly owner: Id,
  pub readonly target: Id,
  pub readonly limits: Limits,

  // The peers that have replied, or still may in time. One that has replied keeps its place, even
  // if a later page times out. The nearest come last, since they're the ones that come and go.
  pub readonly candidates: List<Candidate>,

  // The peers that have timed out without ever replying.
  pub readonly first_page_timed_out: Set<Id> = Set(),
  in_flight: Int = 0,
  pub readonly history: ProofOnly<History>,
}
  claim is_farthest_first(@candidates, @target)
  claim every each in @candidates { each.id != @owner and not @first_page_timed_out.has(each.id) }
  claim every each in @candidates { each.has_replied or each.status is not :later_page_timed_out }
  claim @in_flight == @candidates.count(each => each.status is :waiting(_))
  claim @history.owner == @owner and @history.target == @target and @history.limits == @limits
  claim @history.asks_sparingly()
  claim every each in @history.exchanges { @history.was_offered(each.peer, each.start) }
  claim every each in @candidates {
    each.next_page is not some(start) or @history.was_offered(each.id, start)
  }
  claim queries_agree(@candidates, @first_page_timed_out, @history)
  claim pages_agree(@candidates, @history)
  claim peers_agree(@candidates, @first_page_timed_out, @history)

spec fn is_farthest_first(candidates: [Candidate], target: Id) -> Bool {
  every i in 0..candidates.size {
    every j in 0..i { (candidates[j].id ^ target) > (candidates[i].id ^ target) }
  }
}

// Only `expire` may give up on a peer, or a search could end without waiting for it.
pub spec fn Search.has_no_timeouts_since(self, before: Search) -> Bool {
  (every peer in @first_page_timed_out { before.first_page_timed_out.has(peer) })
    and every each in @candidates {
      each.status is not :later_page_timed_out or before.candidates.has(each)
    }
}

pub spec fn Search.remembers(self, peer: Id) -> Bool {
  @first_page_timed_out.has(peer) or any each in @candidates { each.id == peer }
}

// Whether this page was asked for and hasn't come yet.
pub spec fn Search.awaits(self, peer: Id, start: Distance) -> Bool {
  (start == 0 and @first_page_timed_out.has(peer)) or any each in @candidates {
    each.id == peer and each.status is not :idle and each.next_page == start
  }
}

// Whether it has as many queries in flight as it may, or has asked everyone on the shortlist.
pub spec fn Search.is_busy(self) -> Bool {
  @history.exchanges.count(each => each.is_in_flight()) == @limits.parallel
    or every at, each in @candidates {
      @history.has_asked(each.id) or at < @candidates.size - @limits.width
    }
}

pub fn Search.new(owner: Id, target: Id, limits: Limits, contacts: [Id]) -> Search {
  claim every contact in contacts { contact == owner or result.remembers(contact) }
  claim result.first_page_timed_out.size == 0
    and every each in result.candidates { each.status is :idle }
  claim result.history == History { owner, target, limits, contacts }

  var candidates = List<Candidate>()
  consider(edit candidates, contacts, Set(), owner, target)
  Search {
    owner,
    target,
    limits,
    candidates,
    history: proof_only(History { owner, target, limits, contacts }),
  }
}

// Adds the peers that aren't candidates yet, other than the owner and those that have timed out.
fn consider(
  edit candidates: List<Candidate>,
  peers: [Id],
  first_page_timed_out: Set<Id>,
  owner: Id,
  target: Id,
) {
  proved require is_farthest_first(candidates, target)
  claim is_farthest_first(candidates, target)
  claim every peer in peers {
    peer == owner or first_page_timed_out.has(peer) or lists(candidates, peer)
  }

  claim every each in old candidates { candidates.has(each) }
  claim every peer: Id {
    if lists(old candidates, peer) { lists(candidates, peer) }
  }

  claim every each in candidates {
    (old candidates).has(each)
      or (each == Candidate { id: each.id }
        and peers.has(each.id)
        and each.id != owner
        and not first_page_timed_out.has(each.id)
        and not lists(old candidates, each.id))
  }

  claim candidates.count(each => each.status is :waiting(_))
    == (old candidates).count(each => each.status is :waiting(_))

  for peer in peers {
    if peer == owner or first_page_timed_out.has(peer) { continue }
    at = place_of(peer, candidates, target)
    if at < candidates.size and candidates[at].id == peer { continue }
    candidates.insert(at, Candidate { id: peer })
  }
}

// Where this peer is among the candidates, or else where it belongs. It's for a peer that may be
// new, and so could go anywhere in the list.
fn place_of(peer: Id, candidates: [Candidate], target: Id) -> Size {
  candidates.partition_point(each => distance(each.id, target) > distance(peer, target))
}

// Finds the candidate that a reply or a timer is about. The nearest are asked first, so it's
// usually close to the end. A scan from there beats `place_of`, which makes an outage about a
// quarter slower.
fn find_asked(peer: Id, candidates: [Candidate]) -> Size? {
  candidates.find_last_where(each => each.id == peer)
}

// The nearest candidates, nearest first.
pub fn Search.shortlist(self) -> List<Id> {
  claim result.size == min(@limits.width, @candidates.size)
  claim every i in 0..result.size {
    every j in 0..i { (result[j] ^ @target) < (result[i] ^ @target) }
  }

  claim every at, peer in result { peer == @candidates[@candidates.size - 1 - at].id }
  claim every each in @candidates[..@candidates.size - result.size] {
    not @history.is_near(result, each.id ^ @target)
  }

  List.filled_by(
    min(@limits.width, @candidates.size),
    at => @candidates[@candidates.size - 1 - at].id,
  )
}

// How far from the target a new candidate can be, and still get on the shortlist.
fn Search.horizon(self) -> Distance {
  claim every start: Distance { (start <= result) == @history.is_near(@shortlist(), start) }

  last = @candidates.get(@candidates.size - @limits.width) else return u64.max_value()
  distance(last.id, @target)
}

// Picks the nearest peer that needs asking, if there's room for another query.
pub fn Search.next_query(edit self, now: Duration) -> Query? {
  // The search never stalls: with nobody to ask, it's either over or waiting for a deadline.
  claim if result is none { @answer() is not none or @history.is_waiting() }
  claim if result is none { @is_busy() and identical(self, old self) }

  claim every other: Id {
    if (old self).remembers(other) { @remembers(other) }
  }

  claim @has_no_timeouts_since(old self)
  claim if result is some(query) {
    any each in @candidates {
      each.id == query.peer and each.status == :waiting(now + @limits.timeout)
    }
  }

  claim @history == match result {
    none => old @history
    some(query) => (old @history).after_queries([
      Exchange { peer: query.peer, start: query.start, deadline: now + @limits.timeout },
    ])
  }

  if @in_flight >= @limits.parallel { return none }
  horizon = @horizon()
  at = try @candidates.find_last_where(
    each => each.status is :idle and each.matters(@target, horizon)
  )
  peer = @candidates[at].id
  start = @candidates[at].next_page else panic("it needs asking for a page")
  deadline = now + @limits.timeout
  @candidates[at].status = :waiting(deadline)
  @in_flight += 1
  @history = proof_only(@history.after_queries([Exchange { peer, start, deadline }]))
  Query { peer, start }
}

// Takes in a reply, even a late one. Returns false for one that's repeated or wasn't asked for.
pub fn Search.receive(edit self, peer: Id, page: Page) -> Bool {
  claim @history == (old @history).after_reply(peer, page)
  claim if not result { identical(self, old self) }
  claim if result {
    every contact in page.peers { contact == @owner or @remembers(contact) }
  }

  claim every each in old @candidates { each.id == peer or @candidates.has(each) }
  claim every other in old @first_page_timed_out {
    other == peer or @first_page_timed_out.has(other)
  }

  claim every other: Id {
    if (old self).remembers(other) { @remembers(other) }
  }

  claim @has_no_timeouts_since(old self)
  claim result == (old self).awaits(peer, page.start)
  claim not @awaits(peer, page.start)

  if page.start == 0 and @first_page_timed_out.has(peer) {
    @receive_late_first_page(peer, page)
    return true
  }

  at = find_asked(peer, @candidates) else return false
  if @candidates[at].status is :idle or @candidates[at].next_page != page.start { return false }
  @receive_from_candidate(at, page)
  true
}

// The peer had lost its place by timing out, and now wins it back.
fn Search.receive_late_first_page(edit self, peer: Id, page: Page) {
  proved require page.start == 0 and @first_page_timed_out.has(peer)

  _ = @first_page_timed_out.swap_remove(peer)
  @candidates.insert(place_of(peer, @candidates, @target), Candidate.replied(peer, page))
  @history = proof_only(@history.after_reply(peer, page))
  proof late_first_page_agrees(old self, peer, page, @candidates, @first_page_timed_out)
  consider(edit @candidates, page.peers, @first_page_timed_out, @owner, @target)
}

// The page is the one that the candidate at this position was last asked for.
fn Search.receive_from_candidate(edit self, at: Size, page: Page) {
  proved require at < @candidates.size
  proved require @candidates[at].status is not :idle and @candidates[at].next_page == page.start

  peer = @candidates[at].id
  if @candidates[at].status is :waiting(_) { @in_flight -= 1 }
  @candidates[at] = Candidate.replied(peer, page)
  @history = proof_only(@history.after_reply(peer, page))
  proof candidate_page_agrees(old self, at, page, @candidates)
  consider(edit @candidates, page.peers, @first_page_timed_out, @owner, @target)
}

// Takes in a peer from outside, as if a reply had named it. Returns whether it's a new candidate.
pub fn Search.meet(edit self, peer: Id) -> Bool {
  claim @history == (old @history).after_meeting(peer)
  claim result == (peer != @owner and not (old @history).has_heard_of(peer))
  claim if not result { identical(self, old self) }

  known = @candidates.size
  consider(edit @candidates, [peer], @first_page_timed_out, @owner, @target)
  @history = proof_only(@history.after_meeting(peer))
  @candidates.size > known
}

// Stops waiting for this peer if its time is up, and returns whether it was.
pub fn Search.expire(edit self, peer: Id, now: Duration) -> Bool {
  claim @history == (old @history).after_timer(peer, now)
  claim every other: Id {
    if (old self).remembers(other) { @remembers(other) }
  }

  claim every each in old @candidates {
    @candidates.has(each) or (each.id == peer and each.status is :waiting(due) and now >= due)
  }

  claim every other in old @first_page_timed_out { @first_page_timed_out.has(other) }

  @history = proof_only(@history.after_timer(peer, now))
  at = find_asked(peer, @candidates) else return false
  :waiting(deadline) = @candidates[at].status else return false
  if now < deadline { return false }
  @in_flight -= 1
  if @candidates[at].has_replied {
    @candidates[at].status = :later_page_timed_out
  } else {
    _ = @candidates.remove(at)
    @first_page_timed_out.add(peer)
  }

  true
}

// The peers that were found, or none if the search has to go on.
pub fn Search.answer(self) -> List<Id>? {
  // A candidate is only left out if the answer is full of nearer peers.
  claim if result is some(found) {
    every each in @candidates {
      found.has(each.id)
        or (found.size == @limits.width
          and every peer in found { (peer ^ @target) < (each.id ^ @target) })
    }
  }

  // No peer in the answer is being waited for. If it has another page, that page timed out, or the
  // answer is full of peers that are nearer than any it could name.
  claim if result is some(found) {
    every each in @candidates {
      if found.has(each.id) and each.next_page is some(start) {
        each.status is :later_page_timed_out
          or (each.status is :idle
            and found.size == @limits.width
            and every peer in found { (peer ^ @target) < start })
      }
    }
  }

  // The rules themselves, in terms of the packets and timers that the search has seen.
  claim if result is some(found) { @history.is_nearest_that_replied(found) }
  claim if result is some(found) { @history.has_waited_for(found) }

  horizon = @horizon()
  is_open = @candidates.last_items(@limits.width).any(each => each.status is :waiting(_))
    or @candidates.any(
      each => each.status is not :later_page_timed_out and each.matters(@target, horizon)
    )
  if is_open { none } else { @shortlist() }
}
