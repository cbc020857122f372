// How a peer joins a calm network, by searches alone.
//
// Afterward, every node has a contact in each of its buckets that any peer belongs in. That's what
// lets a search get from anywhere to the very nearest peers.
import ./ids { Id, bucket_index }
import ./network { Network }

// All identifiers have to fit in `bits`. The introducer is none only for the first peer.
pub fn join(edit world: Network, newcomer: Id, introducer: Id?, bits: Int) {
  contact = introducer else {
    world.add(newcomer, [])
    return
  }

  world.add(newcomer, [contact])
  nearest_bucket = greet_neighbors(edit world, newcomer)
  for index in nearest_bucket + 1..bits {
    _ = world.search(newcomer, newcomer ^ (u64(1) << index), world.settings.bucket_size)
  }

  world.run_until_quiet()
}

// Queries every peer that belongs in the newcomer's nearest occupied bucket, and returns its index.
// Each of them has an empty bucket that only the newcomer can fill. There may be more of them than
// one search finds, so it widens until it gets past them.
fn greet_neighbors(edit world: Network, newcomer: Id) -> Int {
  var width = world.settings.bucket_size
  loop {
    found = world.search(newcomer, newcomer, width).answer
    nearest = found.first() else panic("on a calm network, the introducer replies")
    index = bucket_index(newcomer, nearest)
    if found.size < width or found.any(peer => bucket_index(newcomer, peer) != index) {
      return index
    }

    width *= 2
  }
}
