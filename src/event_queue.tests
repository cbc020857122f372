// The queued events whose `order` is at least `first`, in the order that they'll come out.
pub fn pending(events: EventQueue, first: Int = 0) -> List<Scheduled> {
  var queued = events.others.unordered().filter(each => each.order >= first)
  for timer in events.query_timers {
    if timer.order >= first { queued.push(timer) }
  }

  queued.sorted_by(each => (each.at, each.order))
}

// The event that `take_next` would give.
pub fn next(events: EventQueue) -> Scheduled {
  if events.is_query_timer_next() { return events.query_timers[0] }
  events.others.peek() else panic("an event is left")
}

test "a peer's timers are canceled, but not its packets, its later timers or another peer's" {
  timer = Event.timer(each(Timer.ping(8), Timer.query(0, 8)))
  var events = EventQueue()
  events.schedule(1s, 1, timer)
  events.schedule(2s, 2, timer)
  events.schedule(3s, 1, timer)
  events.schedule(4s, 1, :packet(2, :pong))
  events.cancel_timers(1)
  events.schedule(5s, 1, timer)
  expect pending(events).map(each => events.is_canceled(each)) == [true, false, true, false, false]
}

type Move = query_timer | ping_timer | packet | departure | take_next

// With so few times, events often tie.
test "a queue gives out events as a plain list does" (moves: List<(Move, u8)>) {
  var events = EventQueue(), plain = List<Scheduled>(), order = 0, now = 0s
  for (move, drawn) in moves {
    expect events.next_due() == plain.first()?.at and pending(events) == plain
    event: Event = match move {
      :query_timer => :timer(:query(0, 8))
      :ping_timer => :timer(:ping(8))
      :packet => :packet(8, :ping)
      :departure => :departure
      :take_next => {
        expect events.take_next() == plain.first()
        if not plain.is_empty() { now = plain.remove(0).at }
        continue
      }
    }

    at = now + if move is :query_timer { 2s } else { 1s * Int(drawn % 4) }
    events.schedule(at, 1, event)
    plain.insert(plain.count(each => each.at <= at), Scheduled { at, order, peer: 1, event })
    order += 1
  }
}
