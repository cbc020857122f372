// Rule 5: every search ends, as long as its node's timers fire. Nothing calls this code. It's here
// to be proved.
part of node

// Anything that can happen to a node.
type Input =
  | packet(from: Id, Message, now: Duration)
  | timer(Timer, now: Duration)
  | meeting(peer: Id, now: Duration)
  | new_search(target: Id, width: Positive, now: Duration)

// The host is shown what the node last asked for, and chooses what happens to it next: any packets
// or meetings, in any order. It only has to fire each of the search's timers, however late. If the
// search could stall, or go on asking forever, this loop would never end.
pub fn every_search_ends(
  edit node: Node,
  target: Id,
  width: Positive,
  now: Duration,
  host: fn([Action]) -> List<Input>,
) {
  claim terminates

  (id, first) = node.start_search(target, width, now)
  var actions = first
  while not reports_end(actions, id) {
    invariant id < node.next_search
    invariant reports_end(actions, id)
      or (node.searches.has(id) and every each in exchanges_of(node, id) {
        if each.is_in_flight() { actions.has(:wake(each.deadline, :query(id, each.peer))) }
      })

    decreases if reports_end(actions, id) {
      0
    } else {
      (1 << 128) + 1 - exchanges_of(node, id).size
    }

    proof few_enough_queries(node.searches[id].history)
    inputs = host(actions)
    if not fires_timers(inputs, actions, id) { return }
    spec before = exchanges_of(node, id)
    prove every each in before {
      if each.is_in_flight() { fires(inputs, id, each.peer, each.deadline) }
    }

    actions = handle_all(edit node, inputs, id)
    prove reports_end(actions, id) or exchanges_of(node, id).size > before.size
  }
}

fn reports_end(actions: [Action], id: SearchId) -> Bool {
  actions.any(action => action is :notify(:finished(search, _)) and search == id)
}

fn fires_timers(inputs: [Input], actions: [Action], id: SearchId) -> Bool {
  actions.all(
    action => action is not :wake(at, :query(search, peer))
      or search != id
      or fires(inputs, id, peer, at)
  )
}

fn fires(inputs: [Input], id: SearchId, peer: Id, deadline: Duration) -> Bool {
  inputs.any(input => input is :timer(timer, now) and timer == :query(id, peer) and now >= deadline)
}

spec fn exchanges_of(node: Node, id: SearchId) -> [Exchange] {
  running = node.searches.get(id) else return []
  running.history.exchanges
}

// Each query in flight is either an old one whose timer hasn't fired, or a new one with a timer.
spec fn moves_on(
  before: [Exchange],
  after: [Exchange],
  inputs: [Input],
  actions: [Action],
  id: SearchId,
) -> Bool {
  before.size <= after.size and every at, each in after {
    if each.is_in_flight() {
      if at < before.size {
        each == before[at] and not fires(inputs, id, each.peer, each.deadline)
      } else {
        actions.has(:wake(each.deadline, :query(id, each.peer)))
      }
    }
  }
}

fn handle_all(edit node: Node, inputs: [Input], id: SearchId) -> List<Action> {
  proved require node.searches.has(id)
  claim node.next_search >= old node.next_search
  claim reports_end(result, id)
    or (node.searches.has(id)
      and moves_on(exchanges_of(old node, id), exchanges_of(node, id), inputs, result, id))

  var actions = List<Action>()
  for at, input in inputs {
    // Each timer that has fired so far has settled its query for good.
    invariant node.searches.has(id)
      and moves_on(exchanges_of(old node, id), exchanges_of(node, id), inputs[..at], actions, id)

    actions.append(handle(edit node, input, id))
    if reports_end(actions, id) { break }
  }

  actions
}

fn handle(edit node: Node, input: Input, id: SearchId) -> List<Action> {
  proved require node.searches.has(id)
  claim node.next_search >= old node.next_search
  claim reports_end(result, id)
    or (node.searches.has(id)
      and moves_on(exchanges_of(old node, id), exchanges_of(node, id), [input], result, id))

  spec before = node.searches[id].history
  match input {
    :packet(from, message, now) => {
      actions = node.receive(from, message, now)
      spec told = if message is :found(search, page) and search == id {
        before.after_reply(from, page)
      } else {
        before
      }

      proof new_queries_have_timers(actions, id, told, now, node.searches.get(id))
      actions
    }
    :timer(timer, now) => {
      actions = node.wake(timer, now)
      spec told = if timer is :query(search, peer) and search == id {
        before.after_timer(peer, now)
      } else {
        before
      }

      proof new_queries_have_timers(actions, id, told, now, node.searches.get(id))
      actions
    }
    :meeting(peer, now) => {
      actions = node.meet(peer, now)
      spec told = before.after_meeting(peer)
      proof new_queries_have_timers(actions, id, told, now, node.searches.get(id))
      actions
    }
    :new_search(target, width, now) => node.start_search(target, width, now).1
  }
}

proof fn new_queries_have_timers(
  actions: [Action],
  id: SearchId,
  history: History,
  now: Duration,
  after: Search?,
) {
  require serves(actions, id, history, now, after)
  claim if after is some(running) {
    moves_on(history.exchanges, running.history.exchanges, [], actions, id)
  }

  deadline = now + history.limits.timeout
  prove every each in queries_in(actions, id, deadline) {
    each.deadline == deadline and actions.has(:wake(deadline, :query(id, each.peer)))
  }
}

// No page is asked for twice, and there are only so many peers and pages.
proof fn few_enough_queries(history: History) {
  require history.asks_sparingly()
  claim history.exchanges.size <= 1 << 128

  pigeonhole_in_range(history.exchanges, each => each.peer * (1 << 64) + each.start, 0, 1 << 128)
}
