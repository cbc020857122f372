// Why a search's candidates always agree with its history.
part of search

// What one query and its outcome say about the candidate that it was sent to.
spec fn Candidate.reflects(self, exchange: Exchange) -> Bool {
  if exchange.reply is not none {
    @has_replied and (@next_page is not some(start) or exchange.start < start)
  } else {
    @next_page == exchange.start
      and if exchange.has_timed_out {
        @status is :timed_out
      } else {
        @status == :waiting(exchange.deadline)
      }
  }
}

spec fn has_page(history: History, peer: Id, start: Distance) -> Bool {
  any each in history.exchanges {
    each.peer == peer and each.start == start and each.reply is not none
  }
}

spec fn awaits_from(history: History, peer: Id) -> Bool {
  any each in history.exchanges { each.peer == peer and each.reply is none }
}

spec fn lists(candidates: [Candidate], peer: Id) -> Bool {
  any each in candidates { each.id == peer }
}

// Each candidate's status is just what its queries and their outcomes have made it.
spec fn queries_agree(candidates: [Candidate], history: History) -> Bool {
  (every exchange in history.exchanges { lists(candidates, exchange.peer) })
    and (every each in candidates {
      every exchange in history.exchanges {
        if exchange.peer == each.id { each.reflects(exchange) }
      }
    })
    and (every each in candidates { each.status is :idle or awaits_from(history, each.id) })
    and (every each in candidates {
      if each.has_replied { has_page(history, each.id, 0) } else { each.next_page == 0 }
    })
    and candidates.count(each => each.status is :waiting(_))
      == history.exchanges.count(each => each.is_in_flight())
}

// A page that a peer has offered has either come, or is the next one to ask it for.
spec fn pages_agree(candidates: [Candidate], history: History) -> Bool {
  every each in candidates {
    every exchange in history.exchanges {
      if exchange.peer == each.id and exchange.reply is some(page) and page.next is some(start) {
        each.next_page == start or has_page(history, each.id, start)
      }
    }
  }
}

// The candidates are exactly the peers that the search has heard of, other than its owner.
spec fn peers_agree(candidates: [Candidate], history: History) -> Bool {
  every peer: Id {
    lists(candidates, peer) == (history.has_heard_of(peer) and peer != history.owner)
  }
}
