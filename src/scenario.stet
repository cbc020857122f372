// Builds the network that the command searches: peers join it while it's calm, and then the faults
// begin.
import random
import ./ids { Bits, Id, largest_id }
import ./joining
import ./network { Conditions, Network }
import ./node { Settings }
import ./numbers { Percent, Positive }

const min_latency = 10ms
const max_latency = 50ms

// The first search starts halfway through this, so some peers leave before it and some during it.
const departure_period = 2s

pub data Plan {
  peers: Positive,
  bits: Bits,
  settings: Settings,
  departure_percent: Percent,
  slow_percent: Percent,
  slow_delay: Duration,
  repeat_percent: Percent,
  seed: Int,
} where has_room(bits, peers), settings.query_timeout > 0s, slow_delay >= 0s

pub fn has_room(bits: Bits, peers: Positive) -> Bool { u64(peers - 1) <= largest_id(bits) }

// The searcher is the first peer to have joined, and never departs.
pub data Scenario { world: Network, searcher: Id }

pub fn Scenario.true_nearest(self, target: Id) -> List<Id> {
  @world.true_nearest(@searcher, target)
}

pub fn prepare(plan: Plan) -> Scenario {
  conditions = Conditions {
    min_latency,
    max_latency,
    slow_percent: plan.slow_percent,
    slow_delay: plan.slow_delay,
    repeat_percent: plan.repeat_percent,
  }

  // A query that times out costs little, so it can be impatient. An eviction can't be undone, so a
  // ping outwaits the slowest reply, and only a peer that has left can fail one.
  ping_timeout = max(plan.settings.query_timeout, conditions.slowest_round_trip())

  var world = Network(plan.settings, ping_timeout, random.stream(plan.seed, 1))
  var rng = random.stream(plan.seed, 0)
  peers = draw_ids(edit rng, plan.peers, plan.bits)
  for at, peer in peers {
    joining.join(edit world, peer, rng.choice(peers[..at]), plan.bits)
  }

  world.conditions = conditions
  world.tally = network.Tally {}
  for peer in rng.sample(peers[1..], (peers.size - 1) * plan.departure_percent / 100) {
    world.depart_after(peer, network.between(edit rng, 0s, departure_period))
  }

  world.run_for(departure_period / 2)
  Scenario { world, searcher: peers[0] }
}

fn draw_ids(edit rng: random.Rng, count: Positive, bits: Bits) -> List<Id> {
  require has_room(bits, count)

  var drawn = Set<Id>()
  while drawn.size < count { drawn.add(rng.next() & largest_id(bits)) }
  drawn.keys()
}
