// The terms that a node's claims use, to say what its actions have to be. None of this ever runs.
part of node

// The queries that these actions send for a search, each with the deadline that it's owed.
spec fn queries_in(actions: [Action], id: SearchId, deadline: Duration) -> [Exchange] {
  actions.flat_map(action => {
    if action is :send(peer, :find(search, _, start)) and search == id {
      [Exchange { peer, start, deadline }]
    } else {
      []
    }
  })
}

// The search that an action is part of.
spec fn search_of(action: Action) -> SearchId? {
  match action {
    :send(_, :find(id, _, _))
      | :wake(_, :query(id, _))
      | :notify(:progress(id, _, _))
      | :notify(:finished(id, _)) => id
    else => none
  }
}

// What a node has to do for a search that has this history: end it with the right answer, or else
// carry on as `after`, with a timer for each new query.
spec fn serves(
  actions: [Action],
  id: SearchId,
  history: History,
  now: Duration,
  after: Search?,
) -> Bool {
  deadline = now + history.limits.timeout
  sent = queries_in(actions, id, deadline)
  match after {
    some(running) => running.history == history.after_queries(sent) and every action in actions {
      match action {
        :send(peer, :find(search, target, _)) if search == id =>
          target == history.target and actions.has(:wake(deadline, :query(id, peer)))
        :notify(:finished(search, _)) => search != id
        else => true
      }
    }
    none => sent.size == 0
      and (any action in actions { action is :notify(:finished(search, _)) and search == id })
      and every action in actions {
        if action is :notify(:finished(search, answer)) and search == id {
          history.is_nearest_that_replied(answer) and history.has_waited_for(answer)
        }
      }
  }
}

// The same, for one of the searches that were running `before` a meeting, once it has heard of the
// peer that was met.
spec fn serves_meeting(
  actions: [Action],
  id: SearchId,
  peer: Id,
  now: Duration,
  before: Map<SearchId, Search>,
  after: Map<SearchId, Search>,
) -> Bool {
  before.get(id) is some(running)
    and serves(actions, id, running.history.after_meeting(peer), now, after.get(id))
}

// Only a running search has actions, and none begins by itself.
spec fn only_serves(
  actions: [Action],
  before: Map<SearchId, Search>,
  after: Map<SearchId, Search>,
) -> Bool {
  (every id, _ in after { before.has(id) })
    and every action in actions { search_of(action) is not some(id) or before.has(id) }
}

spec data Ping { contact: Id, at: Duration }

spec fn pings_in(actions: [Action], now: Duration) -> [Ping] {
  actions.flat_map(action => if action is :send(contact, :ping) {
    [Ping { contact, at: now }]
  } else {
    []
  })
}

// Whether this many pings went to the contact, and each had its full time before the next was sent.
// The last has had its time by `now`.
spec fn has_ignored(
  pings: [Ping],
  contact: Id,
  count: Int,
  timeout: Duration,
  now: Duration,
) -> Bool {
  sent = pings.filter(each => each.contact == contact)
  1 <= count <= sent.size
    and sent[sent.size - 1].at + timeout <= now
    and every i in sent.size - count + 1..sent.size { sent[i - 1].at + timeout <= sent[i].at }
}

// `wake` refuses a timer for a node's ping to itself.
spec fn sets_valid_timers(actions: [Action], owner: Id) -> Bool {
  every action in actions { action is not :wake(_, :ping(contact)) or contact != owner }
}
