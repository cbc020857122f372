// Lemmas for the claims about a routing table.
part of routing

// Each contact belongs in just one bucket, and is in it just once.
proof fn contacts_are_distinct(routes: Table, count: Int) {
  require 0 <= count <= 64
  claim routes.buckets[..count].flat_map(each => each.contacts).all_distinct(peer => peer)

  if count > 0 { contacts_are_distinct(routes, count - 1) }
}
