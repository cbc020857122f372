// The rules of a search, stated in terms of what can be seen from outside it: the queries that it
// sent, the replies that came, the timers that fired and the peers that were met. All of this is
// for proofs, and never runs.
import ./ids { Distance, Id }
import ./routing { Page }
import ./search { Limits }

// One query, and what has come of it. A late reply follows a timeout, so it can have both.
pub spec data Exchange {
  peer: Id,
  start: Distance,
  deadline: Duration,
  reply: Page? = none,
  has_timed_out: Bool = false,
}

pub spec fn Exchange.is_in_flight(self) -> Bool { @reply is none and not @has_timed_out }

pub spec data History {
  owner: Id,
  target: Id,
  limits: Limits,
  contacts: List<Id>,  // The peers that the search began with.
  met: List<Id> = [],  // The peers that it first heard of when the owner met them.
  exchanges: List<Exchange> = [],
}

pub spec fn History.after_queries(self, sent: [Exchange]) -> History {
  History { ..self, exchanges: @exchanges + sent }
}

// Only the first reply to a query counts.
pub spec fn History.after_reply(self, peer: Id, page: Page) -> History {
  at = @exchanges.find_where(
    each => each.peer == peer and each.start == page.start and each.reply is none
  ) else return self
  History {
    ..self,
    exchanges: @exchanges.with_item_at(at, Exchange { ..@exchanges[at], reply: page }),
  }
}

// A timer only counts if it fires once the query has had its full time.
pub spec fn History.after_timer(self, peer: Id, now: Duration) -> History {
  at = @exchanges.find_where(
    each => each.peer == peer and each.is_in_flight() and now >= each.deadline
  ) else return self
  History {
    ..self,
    exchanges: @exchanges.with_item_at(at, Exchange { ..@exchanges[at], has_timed_out: true }),
  }
}

// Rule 10: a peer that's met has been heard of, and that's all. It settles no query.
pub spec fn History.after_meeting(self, peer: Id) -> History {
  if peer == @owner or @has_heard_of(peer) { return self }
  History { ..self, met: @met + [peer] }
}

pub spec fn History.is_waiting(self) -> Bool {
  any each in @exchanges { each.is_in_flight() }
}

pub spec fn History.has_asked(self, peer: Id) -> Bool {
  any each in @exchanges { each.peer == peer }
}

pub spec fn History.has_reply_from(self, peer: Id) -> Bool {
  any each in @exchanges { each.peer == peer and each.reply is not none }
}

pub spec fn History.has_heard_of(self, peer: Id) -> Bool {
  @contacts.has(peer)
    or @met.has(peer)
    or any each in @exchanges { each.reply is some(page) and page.peers.has(peer) }
}

// Whether this page was asked for, and then either came or timed out.
pub spec fn History.has_settled(self, peer: Id, start: Distance) -> Bool {
  any each in @exchanges {
    each.peer == peer and each.start == start and not each.is_in_flight()
  }
}

// Whether a peer at this distance would belong in the answer.
pub spec fn History.is_near(self, answer: [Id], distance: Distance) -> Bool {
  answer.size < @limits.width or any peer in answer { distance <= (peer ^ @target) }
}

// Rules 2 and 3: the answer is exactly the nearest of the peers that replied, in order.
pub spec fn History.is_nearest_that_replied(self, answer: [Id]) -> Bool {
  answer.size <= @limits.width
    and (every peer in answer { @has_reply_from(peer) and peer != @owner })
    and (every i in 1..answer.size { (answer[i - 1] ^ @target) < (answer[i] ^ @target) })
    and every each in @exchanges {
      if each.reply is not none and @is_near(answer, each.peer ^ @target) { answer.has(each.peer) }
    }
}

// Rule 4: each near peer that the search has heard of has answered or timed out. So has each later
// page that could name a near peer, whoever offered it.
pub spec fn History.has_waited_for(self, answer: [Id]) -> Bool {
  (every peer: Id {
    if @has_heard_of(peer) and peer != @owner and @is_near(answer, peer ^ @target) {
      @has_settled(peer, 0)
    }
  })
    and every each in @exchanges {
      if each.reply is some(page) and page.next is some(start) and @is_near(answer, start) {
        @has_settled(each.peer, start)
      }
    }
}

// Whether the search has had a reason to ask for this page.
pub spec fn History.was_offered(self, peer: Id, start: Distance) -> Bool {
  if start == 0 { return @has_heard_of(peer) }
  any each in @exchanges {
    each.peer == peer and each.reply is some(page) and page.next == start
  }
}

// Rules 6 and 7: only so many queries are in flight at once. A peer is only asked again once it has
// replied, and then for a later page.
pub spec fn History.asks_sparingly(self) -> Bool {
  @exchanges.count(each => each.is_in_flight()) <= @limits.parallel
    and every i in 0..@exchanges.size {
      every j in 0..i {
        if @exchanges[j].peer == @exchanges[i].peer {
          @exchanges[j].reply is not none and @exchanges[j].start < @exchanges[i].start
        }
      }
    }
}
