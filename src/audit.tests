// Checks the rules from outside the nodes, by the packets that they send and receive, while many of
// them search at once in a random network.
import ./event_queue { Scheduled }
import ./ids { Id }
import ./network { Network }
import ./node { Notice, SearchId, Settings }
import ./numbers { Percent }
import ./scenario { Plan }
import ./test_inputs { Few }

data SentQuery { peer: Id, start: u64, at: Duration, is_answered: Bool = false }

data Watched { target: Id, heard_of: Set<Id>, queries: List<SentQuery> = [] }

type Audit {
  world: Network,
  running: Map<(Id, SearchId), Watched> = Map(),
  seen: Int = 0,  // Everything that was scheduled before this has been looked at.
  pinged_at: Map<(Id, Id), Duration> = Map(),  // When a node's ping last reached each contact.
  slowest_pong: Duration = 0s,
}

fn Audit.start_search(edit self, searcher: Id, target: Id) {
  contacts = @contacts_of(searcher)
  (id, notices) = @world.start_search(searcher, target, @world.settings.bucket_size)
  @running[(searcher, id)] = Watched { target, heard_of: Set.of(contacts) }
  @check(searcher, notices)
}

fn Audit.contacts_of(self, peer: Id) -> List<Id> {
  present = @world.nodes.get(peer) else return []
  present.routes.contacts()
}

fn Audit.step(edit self) {
  next = event_queue.next(@world.events)
  if next.event is :packet(from, :found(id, page))
      and edit @running.get((next.peer, id)) is some(watched) {
    // Only the first reply to a query counts.
    for edit query in watched.queries {
      if query.peer == from and query.start == page.start and not query.is_answered {
        query.is_answered = true
        watched.heard_of.extend(page.peers)
      }
    }
  }

  @time_pongs(next)
  before = @contacts_of(next.peer)
  (_, notices) = @world.run_next()
  if not @world.nodes.has(next.peer) {
    @running.retain((key, _) => key.0 != next.peer)
    return
  }

  // Only a contact that has departed is ever lost.
  after = @contacts_of(next.peer)
  expect before.all(contact => after.has(contact) or not @world.nodes.has(contact))
  @check(next.peer, notices)
}

fn Audit.time_pongs(edit self, next: Scheduled) {
  if next.event is :packet(from, :ping) { @pinged_at[(from, next.peer)] = next.at }
  if next.event is :packet(from, :pong) and @pinged_at.get((next.peer, from)) is some(sent) {
    @slowest_pong = max(@slowest_pong, next.at - sent)
  }
}

fn Audit.check(edit self, peer: Id, notices: [Notice]) {
  @check_new_queries(peer)
  for notice in notices {
    if notice is :finished(id, answer) {
      watched = @running.swap_remove((peer, id)) else panic("a search ends only once")
      @check_answer(peer, watched, answer)
    }
  }
}

fn Audit.check_new_queries(edit self, searcher: Id) {
  var sent = Set<(SearchId, Id, u64)>()  // This counts a packet once if the network repeats it.
  for queued in event_queue.pending(@world.events, first: @seen) {
    if queued.event is :packet(_, :find(id, _, start)) { sent.add((id, queued.peer, start)) }
  }

  @seen = @world.events.scheduled
  now = @world.now
  settings = @world.settings
  for (id, peer, start) in sent {
    edit watched = @running.get((searcher, id)) else panic("only a running search asks")
    expect not watched.queries.any(query => query.peer == peer and query.start == start)
    watched.queries.push(SentQuery { peer, start, at: now })
    expect watched.queries.count(
      query => not query.is_answered and now < query.at + settings.query_timeout
    ) <= settings.parallel
  }
}

// The answer has to be the nearest of the peers that replied, and any nearer peer that the searcher
// has heard of must have had its full time.
fn Audit.check_answer(self, searcher: Id, watched: Watched, answer: [Id]) {
  width = @world.settings.bucket_size
  replied = Set.of(watched.queries.filter(query => query.is_answered).map(query => query.peer))
  expect answer == replied.keys().sorted_by(peer => peer ^ watched.target).first_items(width)
  for peer in watched.heard_of {
    is_too_far =
      answer.size == width and (peer ^ watched.target) > (answer[width - 1] ^ watched.target)
    if peer == searcher or replied.has(peer) or is_too_far { continue }
    expect watched.queries.any(query => {
      query.peer == peer and @world.now >= query.at + @world.settings.query_timeout
    })
  }
}

// Every peer starts a search for each target, and then the network runs until it's quiet.
fn audit(plan: Plan, targets: [Id]) -> Audit {
  var audited = Audit { world: scenario.prepare(plan).world }
  for target in targets {
    for searcher in audited.world.nodes.keys() { audited.start_search(searcher, target) }
  }

  while audited.world.events.next_due() is not none { audited.step() }
  expect audited.running.is_empty()  // Every search has ended.
  audited
}

type Crowd = Int where 1 <= it <= 24
type Millis = Int where 1 <= it <= 3000

test "the rules hold under any mix of faults" (
  peers: Crowd,
  bucket_size: Few,
  parallel: Few,
  timeout: Millis,
  slow_delay: Millis,
  percents: [Percent; 3],
  seed: Int,
  target: u8,
) {
  plan = Plan {
    peers,
    bits: 8,
    settings: Settings { bucket_size, parallel, query_timeout: Duration.from_ms(timeout) },
    departure_percent: percents[0],
    slow_percent: percents[1],
    slow_delay: Duration.from_ms(slow_delay),
    repeat_percent: percents[2],
    seed,
  }

  _ = audit(plan, [u64(target)])
}

// 224's query reaches 230 twice. In between, 230 hears from 1, so only its second reply names 1.
test "the rules hold when a repeated query gets two different replies" {
  plan = Plan {
    peers: 19,
    bits: 8,
    settings: Settings { bucket_size: 4, parallel: 4, query_timeout: 115ms },
    departure_percent: 89,
    slow_percent: 46,
    slow_delay: 18ms,
    repeat_percent: 12,
    seed: 19,
  }

  _ = audit(plan, [74])
}

test "the rules hold in a busy network that has every fault, and evictions" {
  plan = Plan {
    peers: 60,
    bits: 16,
    settings: Settings { bucket_size: 3, parallel: 3, query_timeout: 200ms },
    departure_percent: 35,
    slow_percent: 40,
    slow_delay: 5s,
    repeat_percent: 40,
    seed: each(1..=3),
  }

  audited = audit(plan, [0x1234, 0xbeef])
  tally = audited.world.tally
  expect tally.evictions > 0 and tally.slow > 0 and tally.repeated > 0

  // Rule 1 was put to the test: three pings as impatient as a query would have missed this pong.
  expect audited.slowest_pong > plan.settings.query_timeout * 3
}
