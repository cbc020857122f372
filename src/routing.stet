// A node's routing table: one bucket of contacts for each bit of distance.
import ./bucket { Bucket, Capacity, Verdict }
import ./ids { Id, bucket_index, distance }

pub type Table { pub readonly owner: Id, buckets: List<Bucket> }
  claim @buckets.size == 64

pub fn Table.new(owner: Id, bucket_size: Capacity, ping_timeout: Duration) -> Table {
  Table { owner, buckets: List.filled(64, Bucket(bucket_size, ping_timeout)) }
}

pub fn Table.contacts(self) -> List<Id> { @buckets.flat_map(each => each.contacts) }

pub spec fn Table.knows(self, peer: Id) -> Bool {
  any each in @buckets { each.contacts.has(peer) }
}

// Records a sign of life. A stranger is only added if its bucket has room.
pub fn Table.hear(edit self, peer: Id) {
  claim every contact: Id {
    if (old self).knows(contact) { @knows(contact) }
  }

  if peer != @owner { @buckets[bucket_index(@owner, peer)].hear(peer) }
}

// Returns the contact to ping, if this stranger gets to challenge one.
pub fn Table.challenge_for(edit self, stranger: Id, now: Duration) -> Id? {
  claim every contact: Id { @knows(contact) == (old self).knows(contact) }

  if stranger == @owner { return none }
  @buckets[bucket_index(@owner, stranger)].challenge_for(stranger, now)
}

// Moves on the challenge in this contact's bucket, if its latest ping is overdue.
pub fn Table.expire(edit self, contact: Id, now: Duration) -> Verdict? {
  require contact != @owner

  @buckets[bucket_index(@owner, contact)].expire(now)
}

// The `count` contacts that are nearest the target, nearest first.
pub fn Table.nearest(self, target: Id, count: Size) -> List<Id> {
  var nearest = @contacts()
  nearest.sort_by(contact => distance(contact, target))
  nearest.truncate(count)
  nearest
}
