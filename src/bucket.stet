// The contacts that a node keeps for one range of distances.
//
// A full bucket favors the contacts that it already has. A stranger only gets in by challenging the
// contact that has been quiet the longest, and only if that contact then ignores every ping.
import ./ids { Id }
import ./numbers { Positive }

// More than one, so that a single lost packet can't cost a contact its place.
pub const pings_before_eviction = 3

// What began a challenge: a packet from the stranger, or meeting it.
pub type Origin = packet | meeting

// Nothing has been heard from `contact` since the challenge began.
pub data Challenge {
  contact: Id,
  stranger: Id,
  origin: Origin,
  place: Int,  // How many of the other contacts are quieter than the stranger.
  pings_sent: Int,
  deadline: Duration,
}

pub type Bucket {
  pub readonly capacity: Positive,
  pub readonly ping_timeout: Duration,
  pub readonly contacts: List<Id> = [],  // The one that has been quiet the longest is first.
  pub readonly challenge: Challenge? = none,
  events: ProofOnly<List<Event>> = proof_only([]),
}
  claim @contacts.size <= @capacity
  claim every i in 0..@contacts.size {
    every j in 0..i { @contacts[j] != @contacts[i] }
  }
  claim if @challenge is some(open) {
    @contacts.size == @capacity
      and @contacts[0] == open.contact
      and not @contacts.has(open.stranger)
  }

  // Rule 11: the contacts are always quietest first.
  claim every i in 0..@contacts.size {
    every j in 0..i {
      last_heard(@events, @contacts[j]) <= last_heard(@events, @contacts[i])
    }
  }
  claim if @challenge is some(open) {
    0 <= open.place < @contacts.size and every i in 1..@contacts.size {
      if i <= open.place {
        last_heard(@events, @contacts[i]) <= last_heard(@events, open.stranger)
      } else {
        last_heard(@events, open.stranger) <= last_heard(@events, @contacts[i])
      }
    }
  }

  // While there's room, nobody has been turned away, so a stranger that's met has sent nothing.
  claim @contacts.size == @capacity
    or every peer: Id { @contacts.has(peer) or last_heard(@events, peer) == 0 }

// What the order of a bucket's contacts is judged by. A bucket lists these as they're handled.
spec type Event = packet(from: Id) | challenge_on_meeting(stranger: Id)

// Where this peer's last packet is among the events, counting from 1, or 0 if there was none. A
// stranger's packets don't count if they came before its challenge began.
spec fn last_heard(events: [Event], peer: Id) -> Int {
  claim 0 <= result <= events.size

  last = events.last() else return 0
  if last == :packet(peer) { return events.size }
  if last == :challenge_on_meeting(peer) { return 0 }
  last_heard(events[..events.size - 1], peer)
}

// What the node has to do or report when a ping has gone unanswered.
pub type Verdict = ping_again(contact: Id) | evicted(contact: Id, stranger: Id)

pub fn Bucket.new(capacity: Positive, ping_timeout: Duration) -> Bucket {
  Bucket { capacity, ping_timeout }
}

// Records a sign of life. A stranger is only added if there's room.
pub fn Bucket.hear(edit self, peer: Id) {
  claim every contact in old @contacts { @contacts.has(contact) }
  claim if (old @contacts).size < @capacity { @contacts.has(peer) }

  // A contact that answers is out of danger, and nobody else is put in danger.
  claim if @challenge is some(open) {
    open.contact != peer
      and old @challenge is some(before)
      and open == Challenge { ..before, place: open.place }
  }

  @events = proof_only(@events + [:packet(peer)])
  if @challenge is some(open) and open.contact == peer { @challenge = none }
  if edit @challenge is some(open) {
    if peer == open.stranger { open.place = @contacts.size - 1 }
    if @contacts.find(peer) is some(at) and at <= open.place { open.place -= 1 }
  }

  if @contacts.find(peer) is some(at) { _ = @contacts.remove(at) }
  if @contacts.size < @capacity { @contacts.push(peer) }
}

// Starts a challenge for a stranger that has just been heard from and found no room, and returns
// the contact to ping.
pub fn Bucket.challenge_for_sender(edit self, stranger: Id, now: Duration) -> Id? {
  claim @contacts == old @contacts
  claim (result is none)
    == (old @challenge is not none or @contacts.size < @capacity or @contacts.has(stranger))
  claim if result is none { identical(self, old self) }
  claim if result is some(contact) {
    @challenge == Challenge {
      contact,
      stranger,
      origin: :packet,
      place: @contacts.size - 1,
      pings_sent: 1,
      deadline: now + @ping_timeout,
    }
  }

  open = try @new_challenge(stranger, :packet, @contacts.size - 1, now)
  @challenge = open
  @events = proof_only(@events + [:packet(stranger)])
  open.contact
}

// Takes in a peer that nothing has been heard from, so it's the quietest. If there's no room, it
// starts a challenge, and this returns the contact to ping. A meeting is no sign of life: it moves
// no contact, and ends no challenge.
pub fn Bucket.meet(edit self, peer: Id, now: Duration) -> Id? {
  claim @contacts
    == if (old @contacts).has(peer) or (old @contacts).size == @capacity {
      old @contacts
    } else {
      [peer] + old @contacts
    }

  claim (result is none) == (old @challenge is not none or @contacts.has(peer))
  claim if result is none { @challenge == old @challenge }
  claim if result is none and @contacts == old @contacts { identical(self, old self) }
  claim if result is some(contact) {
    @challenge == Challenge {
      contact,
      stranger: peer,
      origin: :meeting,
      place: 0,
      pings_sent: 1,
      deadline: now + @ping_timeout,
    }
  }

  if @contacts.size < @capacity and not @contacts.has(peer) { @contacts.insert(0, peer) }
  open = try @new_challenge(peer, :meeting, 0, now)
  @challenge = open
  @events = proof_only(@events + [:challenge_on_meeting(peer)])
  open.contact
}

// The challenge that this stranger may start now, if any. A bucket has one at a time, so a flood of
// strangers doesn't cause a flood of pings.
fn Bucket.new_challenge(
  self,
  stranger: Id,
  origin: Origin,
  place: Int,
  now: Duration,
) -> Challenge? {
  if @challenge is not none or @contacts.size < @capacity or @contacts.has(stranger) { return none }
  Challenge {
    contact: @contacts[0],
    stranger,
    origin,
    place,
    pings_sent: 1,
    deadline: now + @ping_timeout,
  }
}

pub spec fn Bucket.has_ignored_every_ping(self, contact: Id, now: Duration) -> Bool {
  @challenge is some(open)
    and open.contact == contact
    and open.pings_sent >= pings_before_eviction
    and now >= open.deadline
}

// Moves the challenge on, if its latest ping is overdue.
pub fn Bucket.expire(edit self, now: Duration) -> Verdict? {
  claim every contact in old @contacts {
    @contacts.has(contact) == not (old self).has_ignored_every_ping(contact, now)
  }

  // A ping only counts if it's sent, and each one gets its full time.
  claim if @challenge is some(open) and @challenge != old @challenge {
    old @challenge is some(before)
      and now >= before.deadline
      and result == :ping_again(before.contact)
      and open == Challenge { ..before, pings_sent: open.pings_sent, deadline: now + @ping_timeout }
      and open.pings_sent == before.pings_sent + 1
  }

  open = try @challenge
  if now < open.deadline { return none }
  if open.pings_sent < pings_before_eviction {
    @challenge = Challenge {
      ..open,
      pings_sent: open.pings_sent + 1,
      deadline: now + @ping_timeout,
    }

    return :ping_again(open.contact)
  }

  @challenge = none
  _ = @contacts.remove(0)
  @contacts.insert(open.place, open.stranger)
  :evicted(open.contact, open.stranger)
}
