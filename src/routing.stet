// A node's routing table: one bucket of contacts for each bit of distance.
part proofs/routing

import ./bucket { Bucket, Verdict }
import ./ids { Distance, Id, bucket_index, distance }
import ./numbers { Positive }

pub type Table { pub readonly owner: Id, pub readonly buckets: List<Bucket> }
  claim @buckets.size == 64
  claim every index, each in @buckets {
    every contact in each.contacts { contact != @owner and bucket_index(@owner, contact) == index }
  }
  claim every index, each in @buckets {
    if each.challenge is some(open) {
      open.stranger != @owner and bucket_index(@owner, open.stranger) == index
    }
  }

// A run of a table's contacts, nearest to a target first, from a distance of `start` outward.
// `next` is the distance of the first contact that didn't fit.
pub data Page { start: Distance, peers: List<Id>, next: Distance? }
  where next is not some(after) or after > start

pub fn Table.new(owner: Id, bucket_size: Positive, ping_timeout: Duration) -> Table {
  Table { owner, buckets: List.filled(64, Bucket(bucket_size, ping_timeout)) }
}

pub fn Table.contacts(self) -> List<Id> {
  claim every peer: Id { result.has(peer) == @knows(peer) }
  claim result.all_distinct(peer => peer)

  proof contacts_are_distinct(self, 64)
  @buckets.flat_map(each => each.contacts)
}

// The strangers that were met, and whose challenges are still running.
pub fn Table.met_strangers(self) -> List<Id> {
  claim every peer: Id {
    result.has(peer) == any each in @buckets {
      each.challenge is some(open) and open.origin is :meeting and open.stranger == peer
    }
  }

  @buckets.filter_map(each => if each.challenge is some(open) and open.origin is :meeting {
    open.stranger
  } else {
    none
  })
}

pub spec fn Table.knows(self, peer: Id) -> Bool {
  any each in @buckets { each.contacts.has(peer) }
}

pub spec fn Table.bucket_for(self, peer: Id) -> Bucket {
  require peer != @owner

  @buckets[bucket_index(@owner, peer)]
}

pub spec fn Table.has_room_for(self, peer: Id, bucket_size: Int) -> Bool {
  peer != @owner and @buckets[bucket_index(@owner, peer)].contacts.size < bucket_size
}

pub spec fn Table.is_challenged(self, peer: Id) -> Bool {
  any each in @buckets { each.challenge is some(open) and open.contact == peer }
}

pub spec fn Table.has_ignored_every_ping(self, peer: Id, now: Duration) -> Bool {
  any each in @buckets { each.has_ignored_every_ping(peer, now) }
}

// Records a sign of life. A stranger is only added if its bucket has room.
pub fn Table.hear(edit self, peer: Id) {
  claim every contact: Id {
    if (old self).knows(contact) { @knows(contact) }
  }

  claim not @is_challenged(peer)

  if peer != @owner { @buckets[bucket_index(@owner, peer)].hear(peer) }
}

// Returns the contact to ping, if a stranger that has just been heard from gets to challenge one.
pub fn Table.challenge_for_sender(edit self, stranger: Id, now: Duration) -> Id? {
  claim every contact: Id { @knows(contact) == (old self).knows(contact) }

  if stranger == @owner { return none }
  @buckets[bucket_index(@owner, stranger)].challenge_for_sender(stranger, now)
}

// Offers its bucket a peer that nothing has been heard from. Returns the contact to ping, if
// there's no room and that peer gets to challenge one.
pub fn Table.meet(edit self, peer: Id, now: Duration) -> Id? {
  claim every contact: Id {
    if (old self).knows(contact) { @knows(contact) }
  }

  claim if result is not none {
    every contact: Id { @knows(contact) == (old self).knows(contact) }
  }

  if peer == @owner { return none }
  @buckets[bucket_index(@owner, peer)].meet(peer, now)
}

// Moves on the challenge in this contact's bucket, if its latest ping is overdue.
pub fn Table.expire(edit self, contact: Id, now: Duration) -> Verdict? {
  require contact != @owner
  claim every peer: Id {
    if (old self).knows(peer) and not @knows(peer) { (old self).has_ignored_every_ping(peer, now) }
  }

  @buckets[bucket_index(@owner, contact)].expire(now)
}

pub fn Table.page(self, target: Id, start: Distance, count: Int) -> Page {
  require count >= 1
  claim never panics
  claim result.start == start and result.peers.size <= count
  claim result.next is none or result.peers.size == count
  claim every i in 1..result.peers.size {
    (result.peers[i - 1] ^ target) < (result.peers[i] ^ target)
  }

  // It has exactly the contacts from `start` up to `next`, so the pages skip none and repeat none.
  claim every peer: Id {
    result.peers.has(peer)
      == (@knows(peer)
        and (peer ^ target) >= start
        and (result.next is not some(next) or (peer ^ target) < next))
  }

  var peers = @contacts()
  peers.retain(peer => distance(peer, target) >= start)
  peers.sort_by(peer => distance(peer, target))
  prove every i in 0..peers.size {
    every j in 0..i { (peers[j] ^ target) < (peers[i] ^ target) }
  } by {
    ids.no_ties(peers[j], peers[i], target)
  }

  prove if peers.size > count { (peers[count] ^ target) > (peers[0] ^ target) >= start }

  next = peers.get(count).map(peer => distance(peer, target))
  peers.truncate(count)
  Page { start, peers, next }
}
