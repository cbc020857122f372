// Why a search's candidates always agree with its history.
part of search

// What one query and its outcome say about the candidate that it was sent to.
spec fn Candidate.reflects(self, exchange: Exchange) -> Bool {
  if exchange.reply is not none {
    @has_replied and (@next_page is not some(start) or exchange.start < start)
  } else {
    @next_page == exchange.start
      and if exchange.has_timed_out {
        @status is :later_page_timed_out
      } else {
        @status == :waiting(exchange.deadline)
      }
  }
}

spec fn has_page(history: History, peer: Id, start: Distance) -> Bool {
  any each in history.exchanges {
    each.peer == peer and each.start == start and each.reply is not none
  }
}

spec fn awaits_from(history: History, peer: Id) -> Bool {
  any each in history.exchanges { each.peer == peer and each.reply is none }
}

spec fn lists(candidates: [Candidate], peer: Id) -> Bool {
  any each in candidates { each.id == peer }
}

// Each candidate's status is just what its queries and their outcomes have made it. A peer whose
// first page timed out had just that one query.
spec fn queries_agree(
  candidates: [Candidate],
  first_page_timed_out: Set<Id>,
  history: History,
) -> Bool {
  (every exchange in history.exchanges {
    if first_page_timed_out.has(exchange.peer) {
      exchange.start == 0 and exchange.has_timed_out and exchange.reply is none
    } else {
      lists(candidates, exchange.peer)
    }
  })
    and (every peer in first_page_timed_out { history.has_asked(peer) })
    and (every each in candidates {
      every exchange in history.exchanges {
        if exchange.peer == each.id { each.reflects(exchange) }
      }
    })
    and (every each in candidates { each.status is :idle or awaits_from(history, each.id) })
    and (every each in candidates {
      if each.has_replied { has_page(history, each.id, 0) } else { each.next_page == 0 }
    })
    and candidates.count(each => each.status is :waiting(_))
      == history.exchanges.count(each => each.is_in_flight())
}

// A page that a peer has offered has either come, or is the next one to ask it for.
spec fn pages_agree(candidates: [Candidate], history: History) -> Bool {
  every each in candidates {
    every exchange in history.exchanges {
      if exchange.peer == each.id and exchange.reply is some(page) and page.next is some(start) {
        each.next_page == start or has_page(history, each.id, start)
      }
    }
  }
}

// Every peer that the search has heard of, other than its owner, is a candidate or has timed out
// on its first page. No other is.
spec fn peers_agree(
  candidates: [Candidate],
  first_page_timed_out: Set<Id>,
  history: History,
) -> Bool {
  every peer: Id {
    (lists(candidates, peer) or first_page_timed_out.has(peer))
      == (history.has_heard_of(peer) and peer != history.owner)
  }
}

// A peer whose first page timed out had just that one query, so its late reply answers it, and
// leaves the others as they were.
proof fn late_reply_settles(history: History, peer: Id, page: Page) {
  require history.asks_sparingly(), history.has_asked(peer), page.start == 0
  require every each in history.exchanges {
    if each.peer == peer {
      each.start == 0 and each.has_timed_out and each.reply is none
    }
  }

  claim every each in history.after_reply(peer, page).exchanges {
    if each.peer == peer {
      each.start == 0 and each.reply == page
    } else {
      history.exchanges.has(each)
    }
  }

  claim history.after_reply(peer, page).exchanges.count(each => each.is_in_flight())
    == history.exchanges.count(each => each.is_in_flight())
}

// A reply that counts adds the peers that it names and the page that it offers, and takes nothing
// away.
spec fn adds_offers(history: History, peer: Id, page: Page) -> Bool {
  after = history.after_reply(peer, page)
  (every other: Id {
    after.has_heard_of(other) == (history.has_heard_of(other) or page.peers.has(other))
  })
    and (every other: Id {
      every start: Distance {
        if history.was_offered(other, start) { after.was_offered(other, start) }
      }
    })
    and (page.next is not some(start) or after.was_offered(peer, start))
}

proof fn reply_adds_offers(history: History, peer: Id, page: Page) {
  require any each in history.exchanges {
    each.peer == peer and each.start == page.start and each.reply is none
  }

  claim adds_offers(history, peer, page)
}

// Once a late peer is a candidate again, only the peers that its page names are left to add.
proof fn late_first_page_agrees(
  before: Search,
  peer: Id,
  page: Page,
  candidates: [Candidate],
  first_page_timed_out: Set<Id>,
) {
  spec at = place_of(peer, before.candidates, before.target)

  require page.start == 0 and before.first_page_timed_out.has(peer)
  require candidates
    == before.candidates[..at] + [Candidate.replied(peer, page)] + before.candidates[at..]
  require every other: Id {
    first_page_timed_out.has(other) == (other != peer and before.first_page_timed_out.has(other))
  }

  claim is_farthest_first(candidates, before.target)
  claim candidates.count(each => each.status is :waiting(_)) == before.in_flight
  claim queries_agree(candidates, first_page_timed_out, before.history.after_reply(peer, page))
  claim peers_agree(candidates, first_page_timed_out, before.history)
  claim adds_offers(before.history, peer, page)

  place_is_strict(peer, before.candidates, before.target)
  late_reply_settles(before.history, peer, page)
  reply_adds_offers(before.history, peer, page)
}

// The same, once a candidate's page has been recorded.
proof fn candidate_page_agrees(before: Search, at: Size, page: Page, candidates: [Candidate]) {
  require at < before.candidates.size

  spec asked = before.candidates[at]

  require asked.status is not :idle and asked.next_page == page.start
  require candidates == before.candidates.with_item_at(at, Candidate.replied(asked.id, page))

  claim queries_agree(
    candidates,
    before.first_page_timed_out,
    before.history.after_reply(asked.id, page),
  )
  claim peers_agree(candidates, before.first_page_timed_out, before.history)
  claim adds_offers(before.history, asked.id, page)

  reply_adds_offers(before.history, asked.id, page)
}

// A peer that isn't a candidate ties with none, so it has just one place among them.
proof fn place_is_strict(peer: Id, candidates: List<Candidate>, target: Id) {
  require is_farthest_first(candidates, target), not lists(candidates, peer)

  spec at = place_of(peer, candidates, target)
  claim every i in 0..at { (candidates[i].id ^ target) > (peer ^ target) }
  claim every i in at..candidates.size { (candidates[i].id ^ target) < (peer ^ target) }
}
