// Lemmas for the claims about a node.
part of node

proof fn leaves_alone(actions: [Action], id: SearchId, running: Search, now: Duration) {
  require every action in actions { search_of(action) != id }
  claim serves(actions, id, running.history, now, running)
}

// Hearing from one peer says nothing about the pings that another has ignored.
proof fn other_peers_dont_matter(pings: [Ping], heard: Id, contact: Id) {
  require heard != contact
  claim pings.filter(each => each.contact != heard).filter(each => each.contact == contact)
    == pings.filter(each => each.contact == contact)
}
