// A simulated network of nodes, with departures, slow replies and repeated packets. Its clock is
// simulated too, so the same seed always gives the same run.
import random
import sorted
import ./event_queue { EventQueue, Scheduled }
import ./ids { Id, distance }
import ./node { Action, Cause, Message, Node, Notice, SearchId, Settings }
import ./numbers { Percent, Positive }

// The default is a calm network, where every packet arrives once and at once.
pub data Conditions {
  min_latency: Duration = 0s,
  max_latency: Duration = 0s,
  slow_percent: Percent = 0,    // The share of replies that are held up.
  slow_delay: Duration = 0s,    // The longest that a reply is held up.
  repeat_percent: Percent = 0,  // The share of packets that arrive twice.
} where 0s <= min_latency <= max_latency, slow_delay >= 0s

pub fn Conditions.slowest_round_trip(self) -> Duration { @max_latency * 2 + @slow_delay }

// What one peer does to every packet that it sends, whatever the conditions. Zero is no fault.
data PeerFaults {
  lag: Duration = 0s,           // How long each reply and pong is held up.
  repeat_after: Duration = 0s,  // How much later each packet arrives again.
} where lag >= 0s, repeat_after >= 0s

pub data Tally {
  packets: Int = 0,
  slow: Int = 0,
  repeated: Int = 0,
  departures: Int = 0,
  evictions: Int = 0,
}

pub type Network {
  pub conditions: Conditions = Conditions {},
  pub tally: Tally = Tally {},
  pub readonly settings: Settings,
  pub readonly ping_timeout: Duration,
  pub readonly now: Duration = 0s,
  pub readonly nodes: Map<Id, Node> = Map(),  // A node that departs moves to `away`.
  away: Map<Id, Node> = Map(),
  peer_faults: Map<Id, PeerFaults> = Map(),
  pub readonly events: EventQueue = EventQueue(),
  rng: random.Rng,
}

// One moment in a search, timed from its start.
pub data Step { elapsed: Duration, cause: Cause, shortlist: List<Id> }
pub data Trace { steps: List<Step>, answer: List<Id> }

pub fn Network.new(settings: Settings, ping_timeout: Duration, take rng: random.Rng) -> Network {
  Network { settings, ping_timeout, rng }
}

// Adds a new peer, or restarts one that has departed. Either way, it knows only these contacts.
pub fn Network.add(edit self, id: Id, contacts: [Id]) {
  require not @nodes.has(id)

  var added = @away.swap_remove(id).map(departed => departed.restarted())
    else Node(id, @settings, @ping_timeout)
  for contact in contacts { added.introduce(contact) }
  @nodes[id] = added
}

// The peer leaves without a word to anyone. The packets that it has sent still arrive, but its
// timers never fire, even if it returns.
pub fn Network.depart(edit self, peer: Id) {
  @away[peer] = @nodes.swap_remove(peer) else panic("the peer is in the network")
  _ = @peer_faults.swap_remove(peer)
  @events.cancel_timers(peer)
  @tally.departures += 1
}

pub fn Network.depart_after(edit self, peer: Id, delay: Duration) {
  require delay >= 0s

  @events.schedule(@now + delay, peer, :departure)
}

pub fn Network.set_lag(edit self, peer: Id, lag: Duration) {
  require @nodes.has(peer), lag >= 0s

  @peer_faults.get_or_insert(peer, PeerFaults {}).lag = lag
}

pub fn Network.set_repeats(edit self, peer: Id, after: Duration) {
  require @nodes.has(peer), after >= 0s

  @peer_faults.get_or_insert(peer, PeerFaults {}).repeat_after = after
}

// Runs the whole network until this search ends. Packets that are still on their way then stay
// queued, and arrive during whatever comes next. The searcher mustn't depart meanwhile.
pub fn Network.search(edit self, searcher: Id, target: Id, width: Positive) -> Trace {
  began = @now
  (wanted, first) = @start_search(searcher, target, width)
  var steps = List<Step>(), peer = searcher, notices = first
  loop {
    if peer == searcher {
      for notice in take notices {
        match take notice {
          :progress(id, cause, shortlist) => if id == wanted {
            steps.push(Step { elapsed: @now - began, cause, shortlist })
          }
          :finished(id, answer) => if id == wanted { return Trace { steps, answer } }
          :evicted(_, _) => {}
        }
      }
    }

    next = @events.take_next() else panic("a running search always has a timer queued")
    peer = next.peer
    notices = @handle(next)
  }
}

pub fn Network.run_for(edit self, time: Duration) {
  require time >= 0s

  end = @now + time
  while @events.next_due() is some(due) and due <= end { _ = @run_next() }
  @now = end
}

pub fn Network.run_until_quiet(edit self) {
  while @events.next_due() is not none { _ = @run_next() }
}

// Moves the clock on, ahead of any event that's due at just that time.
pub fn Network.skip_to(edit self, time: Duration) {
  require time >= @now, @events.next_due() is not some(due) or time <= due

  @now = time
}

// Runs one event, and returns whose it was and what that node has to report.
pub fn Network.run_next(edit self) -> (Id, List<Notice>) {
  next = @events.take_next() else panic("an event is left")
  (next.peer, @handle(next))
}

// The answer that a search would give now if it knew every peer that's still there.
pub fn Network.true_nearest(self, searcher: Id, target: Id) -> List<Id> {
  peers = @nodes.keys().filter(peer => peer != searcher)
  count = min(@settings.bucket_size, peers.size)
  sorted.smallest(peers, count, (a, b) => distance(a, target) < distance(b, target))
}

pub fn Network.start_search(
  edit self,
  searcher: Id,
  target: Id,
  width: Positive,
) -> (SearchId, List<Notice>) {
  edit starting = @nodes.get(searcher) else panic("the searcher is in the network")
  (id, actions) = starting.start_search(target, width, @now)
  (id, @perform(searcher, actions))
}

// The peer learns of another at once, with no packet. Returns what its node has to report.
pub fn Network.meet(edit self, peer: Id, other: Id) -> List<Notice> {
  edit meeting = @nodes.get(peer) else panic("the peer is in the network")
  actions = meeting.meet(other, @now)
  @perform(peer, actions)
}

// Gives an event to its node, and returns what that node has to report.
fn Network.handle(edit self, next: Scheduled) -> List<Notice> {
  @now = next.at
  edit present = @nodes.get(next.peer) else return []  // It has departed.
  match next.event {
    :packet(from, message) => {
      actions = present.receive(from, message, @now)
      @perform(next.peer, actions)
    }
    :timer(timer) => {
      if @events.is_canceled(next) { return [] }
      actions = present.wake(timer, @now)
      @perform(next.peer, actions)
    }
    :departure => {
      @depart(next.peer)
      []
    }
  }
}

fn Network.perform(edit self, peer: Id, take actions: List<Action>) -> List<Notice> {
  var notices = List<Notice>()
  for action in take actions {
    match take action {
      :send(to, message) => @send(peer, to, message)
      :wake(at, timer) => @events.schedule(at, peer, :timer(timer))
      :notify(notice) => {
        if notice is :evicted(_, _) { @tally.evictions += 1 }
        notices.push(notice)
      }
    }
  }

  notices
}

fn Network.send(edit self, from: Id, to: Id, take message: Message) {
  @tally.packets += 1
  var arrival = @now + @latency()
  if message is :pong | :found(_, _) and @hold_up(from) is some(delay) {
    @tally.slow += 1
    arrival += delay
  }

  if @repeat_after(from) is some(delay) {
    @tally.repeated += 1
    @events.schedule(arrival + delay, to, :packet(from, message))
  }

  @events.schedule(arrival, to, :packet(from, message))
}

// How long this sender's next reply is held up, if it is.
fn Network.hold_up(edit self, sender: Id) -> Duration? {
  if @peer_faults.get(sender) is some(own) and own.lag > 0s { return own.lag }
  if @happens(@conditions.slow_percent) {
    between(edit @rng, 0s, @conditions.slow_delay)
  } else {
    none
  }
}

// How much later this sender's next packet arrives again, if it does.
fn Network.repeat_after(edit self, sender: Id) -> Duration? {
  if @peer_faults.get(sender) is some(own) and own.repeat_after > 0s { return own.repeat_after }
  if @happens(@conditions.repeat_percent) { @latency() } else { none }
}

fn Network.latency(edit self) -> Duration {
  between(edit @rng, @conditions.min_latency, @conditions.max_latency)
}

fn Network.happens(edit self, percent: Percent) -> Bool { @rng.below(100) < percent }

// A random time from `low` to `high`, in whole milliseconds above `low`.
pub fn between(edit rng: random.Rng, low: Duration, high: Duration) -> Duration {
  require low <= high

  low + Duration.from_ms(rng.between(0, (high - low).ms()))
}
