// Runs a script in the simulated network, and reports what happens as it happens.
import random
import ./ids { Id }
import ./journal { Journal }
import ./network { Conditions, Network, Step, Tally, Trace }
import ./node { Notice, SearchId, Settings }
import ./script { Cue, Script }

const latency = 10ms

// How a search began.
pub data Start { searcher: Id, target: Id, at: Duration }

pub type Report =
  | answered(Start, Trace, true_nearest: List<Id>)
  | abandoned(Start, steps: List<Step>, after: Duration)
  | evicted(at: Duration, peer: Id, contact: Id, stranger: Id)
  | buckets(at: Duration, peer: Id, contacts: List<List<Id>>)

data Running { start: Start, journal: Journal }

type Replay {
  world: Network,
  running: Map<Id, Map<SearchId, Running>> = Map(),  // Each peer's searches that have yet to end.
}

pub fn run<E>(given: Script, settings: Settings, report: fn(Report) fails E) -> Tally {
  var replay = Replay { world: network_for(given, settings) }
  for cue in given.cues {
    // At one instant, the script's lines go ahead of packets and timers.
    while replay.world.events.next_due() is some(due) and due < cue.at {
      for each in replay.run_next() { report(each) }
    }

    for each in replay.follow(cue, given.peers[cue.peer]) { report(each) }
  }

  while replay.world.events.next_due() is not none {
    for each in replay.run_next() { report(each) }
  }

  replay.world.tally
}

fn network_for(given: Script, settings: Settings) -> Network {
  wait = ping_timeout(given.cues, settings.query_timeout)

  // These conditions leave nothing to chance, so the seed makes no difference.
  var world = Network(settings, wait, random.new(0))
  world.conditions = Conditions { min_latency: latency, max_latency: latency }
  for peer, contacts in given.peers { world.add(peer, contacts) }
  world
}

fn ping_timeout(cues: [Cue], query_timeout: Duration) -> Duration {
  require query_timeout > 0s

  // Rule 1: a pong comes strictly before the deadline, with no lag or with any in the script.
  claim result > latency * 2
  claim every cue in cues { cue.act is not :lags(lag) or result > latency * 2 + lag }

  var longest_lag = 0s
  for cue in cues {
    if cue.act is :lags(lag) { longest_lag = max(longest_lag, lag) }
  }

  query_timeout + latency * 2 + longest_lag
}

fn Replay.run_next(edit self) -> List<Report> {
  (peer, notices) = @world.run_next()
  @record(peer, notices)
}

// `contacts` are those on the peer's own line of the script.
fn Replay.follow(edit self, cue: Cue, contacts: [Id]) -> List<Report> {
  @world.skip_to(cue.at)
  match cue.act {
    :finds(target) => return @start_search(cue.peer, target)
    :meets(other) => {
      notices = @world.meet(cue.peer, other)
      return @record(cue.peer, notices)
    }
    :leaves => return @depart(cue.peer)
    :returns => @world.add(cue.peer, contacts)
    :lags(lag) => @world.set_lag(cue.peer, lag)
    :repeats(after) => @world.set_repeats(cue.peer, after)
    :shows => return [:buckets(cue.at, cue.peer, @occupied_buckets(cue.peer))]
  }

  []
}

fn Replay.start_search(edit self, searcher: Id, target: Id) -> List<Report> {
  (id, notices) = @world.start_search(searcher, target, @world.settings.bucket_size)
  start = Start { searcher, target, at: @world.now }
  @running.get_or_insert(searcher, Map())[id] = Running { start, journal: Journal(target) }
  @record(searcher, notices)
}

fn Replay.depart(edit self, peer: Id) -> List<Report> {
  @world.depart(peer)
  searches = @running.swap_remove(peer) else return []

  // A node numbers its searches in order, so this puts the oldest first.
  searches.keys().sorted().map(id => {
    Report.abandoned(
      searches[id].start,
      searches[id].journal.steps(),
      @world.now - searches[id].start.at,
    )
  })
}

fn Replay.occupied_buckets(self, peer: Id) -> List<List<Id>> {
  @world.nodes[peer].routes.buckets.map(each => each.contacts).filter(each => not each.is_empty())
}

// Adds a node's notices to its searches' timelines, and returns those that call for a report.
fn Replay.record(edit self, peer: Id, take notices: List<Notice>) -> List<Report> {
  now = @world.now
  var reports = List<Report>()
  for notice in take notices {
    match take notice {
      :progress(id, cause, shortlist) => {
        edit searching = @running[peer][id]
        searching.journal.add(Step { elapsed: now - searching.start.at, cause, shortlist })
      }
      :finished(id, answer) => {
        Running { start, journal } = @running[peer].swap_remove(id) else panic("a search ends once")
        nearest = @world.true_nearest(peer, start.target)
        reports.push(:answered(start, Trace { steps: journal.steps(), answer }, nearest))
      }
      :evicted(contact, stranger) => reports.push(:evicted(now, peer, contact, stranger))
    }
  }

  reports
}
