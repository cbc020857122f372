// Rule 8: nothing that a node asked or was waiting for before a restart counts in a later search.
// Nothing calls this code. It's here to be proved.
//
// A node's own claims say that a reply names the search of the query that it answers, and that a
// reply or a timer counts only for the search that it names. What's left is that no name comes
// round again.
part of node

type Change = input(Input) | introduction(Id) | restart

// Returns what a node asks for at one moment, and the number of a search that it starts later,
// after any inputs and restarts. None of the earlier queries or timers names that search.
pub fn no_later_search_is_named(
  edit node: Node,
  earlier: Input,
  meanwhile: [Change],
  target: Id,
  width: Positive,
  now: Duration,
) -> (List<Action>, SearchId) {
  claim every action in result.0 { search_of(action) != result.1 }

  actions = give(edit node, earlier)
  spec unused = node.next_search
  for change in meanwhile {
    // The count never goes back, even at a restart, so it stays above every number in those
    // actions.
    invariant node.next_search >= unused

    match change {
      :input(input) => _ = give(edit node, input)
      :introduction(peer) => node.introduce(peer)
      :restart => node = node.restarted()
    }
  }

  (actions, node.start_search(target, width, now).0)
}

fn give(edit node: Node, input: Input) -> List<Action> {
  claim node.next_search >= old node.next_search
  claim every action in result { search_of(action) is not some(id) or id < node.next_search }

  match input {
    :packet(from, message, now) => node.receive(from, message, now)
    :timer(timer, now) => node.wake(timer, now)
    :meeting(peer, now) => node.meet(peer, now)
    :new_search(target, width, now) => node.start_search(target, width, now).1
  }
}
