// Lemmas for the claims about a node.
part of node

// A search is still served if other actions come before or after its own. The prover tries this
// wherever two lists of actions are joined, so the code that joins them needs no steps.
proof fn other_searches_dont_matter(
  first: [Action],
  second: [Action],
  id: SearchId,
  history: History,
  now: Duration,
  after: Search?,
) {
  about serves(first + second, id, history, now, after)
  claim if serves(first, id, history, now, after)
      and (every action in second { search_of(action) != id }) {
    serves(first + second, id, history, now, after)
  }

  claim if serves(second, id, history, now, after)
      and (every action in first { search_of(action) != id }) {
    serves(first + second, id, history, now, after)
  }
}

// Hearing from one peer says nothing about the pings that another has ignored.
proof fn other_peers_dont_matter(pings: [Ping], heard: Id, contact: Id) {
  require heard != contact
  claim pings.filter(each => each.contact != heard).filter(each => each.contact == contact)
    == pings.filter(each => each.contact == contact)
}
