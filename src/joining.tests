import random
import ./node { Settings }
import ./test_inputs { Few }

// Each peer is introduced by the one that joined before it.
fn network_of(peers: [Id], bucket_size: Few, parallel: Few = 2) -> Network {
  settings = Settings { bucket_size, parallel, query_timeout: 1s }
  var world = Network(settings, 1s, random.new(1))
  for at, peer in peers { join(edit world, peer, peers.get(at - 1), 8) }
  world
}

fn nearest_by_sorting(peers: [Id], searcher: Id, target: Id, count: Few) -> List<Id> {
  copy peers.filter(peer => peer != searcher).sorted_by(peer => peer ^ target).first_items(count)
}

test "on a calm network, every peer finds exactly the nearest peers" (
  ids: List<u8>,
  target: u8,
  bucket_size: Few,
  parallel: Few,
) {
  peers = Set.of(ids.map(id => u64(id))).keys()
  var world = network_of(peers, bucket_size, parallel)
  for searcher in peers {
    expect world.search(searcher, target, bucket_size).answer
      == nearest_by_sorting(peers, searcher, target, bucket_size)
  }

  expect world.tally.evictions == 0
}

test "a lone peer in one half of the space is known to all of the other half" {
  var peers = List.filled_by(40, at => u64(at))
  peers.push(200)
  var world = network_of(peers, 2)
  for searcher in peers[..40] { expect world.search(searcher, 160, 1).answer == [200] }
}
