// One search for the peers that are nearest a target. It sends nothing and reads no clock: its node
// tells it what has happened, and asks it what to do.
//
// The search remembers every candidate that it hears of, and not just the nearest few. So when one
// times out, the next takes its place on the shortlist, and the search goes on.
import ./ids { Distance, Id, distance }

pub type Positive = Int where it >= 1

pub data Limits {
  width: Positive,     // How many peers to find, which Kademlia calls k.
  parallel: Positive,  // How many queries may be in flight, which Kademlia calls alpha.
  timeout: Duration,
}

pub type Status = unasked | waiting(deadline: Duration) | answered | timed_out
pub data Candidate { id: Id, status: Status = :unasked }

fn Candidate.is_in_the_running(self) -> Bool { @status is not :timed_out }

pub type Search {
  pub readonly owner: Id,
  pub readonly target: Id,
  pub readonly limits: Limits,
  pub readonly candidates: List<Candidate> = [],
  pub readonly repliers: ProofOnly<List<Id>> = proof_only([]),  // Everyone passed to `receive`.
}
  claim is_nearest_first(@candidates, @target)
  claim every each in @candidates { each.id != @owner }
  claim every each in @candidates {
    if each.status is :answered { @repliers.has(each.id) }
  }
  claim @candidates.count(each => each.status is :waiting(_)) <= @limits.parallel

spec fn is_nearest_first(candidates: [Candidate], target: Id) -> Bool {
  every i in 0..candidates.size {
    every j in 0..i { (candidates[j].id ^ target) < (candidates[i].id ^ target) }
  }
}

pub spec fn Search.has_candidate(self, peer: Id) -> Bool {
  any each in @candidates { each.id == peer }
}

pub fn Search.new(owner: Id, target: Id, limits: Limits, contacts: [Id]) -> Search {
  claim every contact in contacts { contact == owner or result.has_candidate(contact) }

  var search = Search { owner, target, limits }
  for contact in contacts { search.consider(contact) }
  search
}

fn Search.consider(edit self, peer: Id) {
  claim peer == @owner or @has_candidate(peer)
  claim every each in old @candidates { @candidates.has(each) }

  if peer == @owner { return }
  at = @candidates.partition_point(each => distance(each.id, @target) < distance(peer, @target))
  if at < @candidates.size and @candidates[at].id == peer { return }
  @candidates.insert(at, Candidate { id: peer })
}

// How many candidates it takes, nearest first, to fill the shortlist.
fn Search.reach(self) -> Size {
  claim result <= @candidates.size
  claim @candidates[..result].count(each => each.is_in_the_running()) <= @limits.width
  claim result == @candidates.size
    or @candidates[..result].count(each => each.is_in_the_running()) == @limits.width

  var listed = 0
  for at, each in @candidates {
    invariant listed == @candidates[..at].count(c => c.is_in_the_running()) <= @limits.width

    if listed == @limits.width { return at }
    if each.is_in_the_running() { listed += 1 }
  }

  @candidates.size
}

// The nearest candidates that haven't timed out.
pub fn Search.shortlist(self) -> List<Id> {
  @candidates[..@reach()].filter(each => each.is_in_the_running()).map(each => each.id)
}

// Returns the nearest peer on the shortlist that needs asking, if there's room for another query.
pub fn Search.next_query(edit self, now: Duration) -> Id? {
  // The search never stalls: with nobody to ask, it's either over or waiting for a deadline.
  claim if result is none {
    @answer() is not none or any each in @candidates { each.status is :waiting(_) }
  }

  claim if result is some(peer) {
    @candidates.has(Candidate { id: peer, status: :waiting(now + @limits.timeout) })
  }

  if @candidates.count(each => each.status is :waiting(_)) >= @limits.parallel { return none }
  at = try @candidates[..@reach()].find_where(each => each.status is :unasked)
  @candidates[at].status = :waiting(now + @limits.timeout)
  @candidates[at].id
}

// Takes in a reply, even a late one. Returns false for one that's repeated or wasn't asked for.
pub fn Search.receive(edit self, peer: Id, contacts: [Id]) -> Bool {
  claim @repliers == old @repliers + [peer]
  claim if not result { @candidates == old @candidates }
  claim if result {
    every contact in contacts { contact == @owner or @has_candidate(contact) }
  }

  claim every each in old @candidates { each.id == peer or @candidates.has(each) }

  @repliers = proof_only(@repliers + [peer])
  at = @candidates.find_where(each => each.id == peer) else return false
  if @candidates[at].status is :unasked | :answered { return false }
  @candidates[at].status = :answered
  for contact in contacts { @consider(contact) }
  true
}

// Stops waiting for this peer if its time is up, and returns whether it was.
pub fn Search.expire(edit self, peer: Id, now: Duration) -> Bool {
  claim every each in old @candidates {
    @candidates.has(each) or (each.id == peer and each.status is :waiting(due) and now >= due)
  }

  at = @candidates.find_where(each => each.id == peer) else return false
  :waiting(deadline) = @candidates[at].status else return false
  if now < deadline { return false }
  @candidates[at].status = :timed_out
  true
}

// The peers that were found, or none if the search has to go on.
pub fn Search.answer(self) -> List<Id>? {
  claim if result is some(found) {
    every peer in found { @repliers.has(peer) }
  }

  claim if result is some(found) {
    every i in 1..found.size { (found[i - 1] ^ @target) < (found[i] ^ @target) }
  }

  claim if result is some(found) { found.size <= @limits.width }

  // A candidate is only left out if it timed out, or the answer is full of nearer peers.
  claim if result is some(found) {
    every each in @candidates {
      found.has(each.id)
        or each.status is :timed_out
        or (found.size == @limits.width
          and every peer in found { (peer ^ @target) < (each.id ^ @target) })
    }
  }

  if @candidates[..@reach()].any(each => each.status is :unasked | :waiting(_)) { return none }
  @shortlist()
}
