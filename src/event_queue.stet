// What has yet to happen in a simulated network. Events come out in order of time, and those at one
// instant in the order they were scheduled.
import ./ids { Id }
import ./node { Message, Timer }

pub type Event = packet(from: Id, Message) | timer(Timer) | departure

// `order` is how many events were scheduled before this one.
pub data Scheduled { at: Duration, order: Int, peer: Id, event: Event }

fn is_earlier(a: Scheduled, b: Scheduled) -> Bool { (a.at, a.order) < (b.at, b.order) }

pub type EventQueue {
  // Every query has the same timeout, so their timers fall due in the order they're set. They're
  // nearly all of the events in an outage, and keeping them out of the heap saves sorting them.
  query_timers: Deque<Scheduled> = Deque(),
  others: Heap<Scheduled> = Heap(),
  pub readonly scheduled: Int = 0,  // How many events there have ever been.

  // For each peer, the timers whose `order` is below this are canceled.
  canceled_before: Map<Id, Int> = Map(),
}

pub fn EventQueue.new() -> EventQueue { EventQueue {} }

// A query's timer mustn't be due before one that was scheduled earlier.
pub fn EventQueue.schedule(edit self, at: Duration, peer: Id, take event: Event) {
  added = Scheduled { at, order: @scheduled, peer, event }
  if added.event is :timer(:query(_, _)) {
    @query_timers.push_back(added)
  } else {
    @others.push(added, is_earlier)
  }

  @scheduled += 1
}

// Cancels every timer that this peer has set so far. Finding them would mean going through every
// event, so they still come out in their turn, and whoever takes one has to ask `is_canceled`.
pub fn EventQueue.cancel_timers(edit self, peer: Id) { @canceled_before[peer] = @scheduled }

pub fn EventQueue.is_canceled(self, queued: Scheduled) -> Bool {
  queued.event is :timer(_)
    and @canceled_before.get(queued.peer) is some(cutoff)
    and queued.order < cutoff
}

// When the next event happens, if there's any left.
pub fn EventQueue.next_due(self) -> Duration? {
  if @is_query_timer_next() { @query_timers[0].at } else { @others.peek()?.at }
}

pub fn EventQueue.take_next(edit self) -> Scheduled? {
  if @is_query_timer_next() { @query_timers.pop_front() } else { @others.pop(is_earlier) }
}

fn EventQueue.is_query_timer_next(self) -> Bool {
  timer = @query_timers.first() else return false
  @others.peek() is not some(other) or is_earlier(timer, other)
}
