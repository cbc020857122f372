// A slow, plain simulator for scripts, written from their rules. It uses the real nodes, but
// nothing of the real network. A peer that returns is a brand new node here, and the model itself
// keeps old replies and timers out of its searches, so it doesn't depend on how searches are
// numbered.
import ./ids { Id }
import ./network { Step, Tally, Trace }
import ./node { Action, Message, Node, SearchId, Settings, Timer }
import ./replay { Report, Start }
import ./script { Cue, Script }

// `life` is how many times the peer that asked, or set the timer, had returned by then.
type Input = packet(from: Id, Message) | timer(Timer)
data Pending { at: Duration, to: Id, life: Int, input: Input }

data Peer {
  node: Node?,
  heard: List<Id>,  // The contacts on its line, and then the sender of each packet that reached it.
  life: Int = 0,
  lag: Duration = 0s,
  repeat: Duration = 0s,
}

data Open { id: SearchId, start: Start, steps: List<Step> = [] }

pub type Model {
  settings: Settings,
  ping_timeout: Duration,
  now: Duration = 0s,
  peers: Map<Id, Peer> = Map(),
  pending: List<Pending> = [],  // In the order that they were sent or set.
  open: List<Open> = [],        // Oldest first.
  pub reports: List<Report> = [],
  pub tally: Tally = Tally {},
  pub stale_replies: Int = 0,  // Those that a new node would have taken for a running search's.
}

pub fn run(given: Script, settings: Settings) -> Model {
  longest_lag = given.cues.map(cue => if cue.act is :lags(lag) { lag } else { 0s }).max() else 0s
  ping_timeout = settings.query_timeout + 20ms + longest_lag
  var model = Model { settings, ping_timeout }, cues = copy given.cues
  for id, contacts in given.peers {
    model.peers[id] = Peer { node: model.new_node(id, contacts), heard: contacts }
  }

  while (cues.map(cue => cue.at) + model.pending.map(each => each.at)).min() is some(now) {
    model.now = now
    if cues.first()?.at == now {
      cue = cues.remove(0)
      model.follow(cue, given.peers[cue.peer])
      model.expect_quietest_first(cue.peer)
    } else {
      first = model.pending.find_where(each => each.at == now) else panic("something is due")
      next = model.pending.remove(first)
      model.deliver(next)
      model.expect_quietest_first(next.to)
    }
  }

  model
}

// Rule 11, judged by the packets that have reached this peer.
fn Model.expect_quietest_first(self, id: Id) {
  peer = @peers[id]
  present = peer.node else return
  for bucket in present.routes.buckets {
    expect bucket.contacts
      .map(contact => peer.heard.find_last_where(each => each == contact) else -1)
      .is_sorted()
  }
}

fn Model.new_node(self, id: Id, contacts: [Id]) -> Node {
  var made = Node(id, @settings, @ping_timeout)
  for contact in contacts { made.introduce(contact) }
  made
}

fn Model.follow(edit self, cue: Cue, contacts: [Id]) {
  life = @peers[cue.peer].life
  match cue.act {
    :finds(target) => {
      edit searcher = @peers[cue.peer].node else panic("it's present")
      (id, actions) = searcher.start_search(target, @settings.bucket_size, @now)
      @open.push(Open { id, start: Start { searcher: cue.peer, target, at: @now } })
      @perform(cue.peer, actions, life)
    }
    :meets(other) => {
      edit meeting = @peers[cue.peer].node else panic("it's present")
      actions = meeting.meet(other, @now)

      // What a stranger sent before its challenge began doesn't count toward its place.
      if actions.any(action => action is :send(_, :ping)) {
        @peers[cue.peer].heard.retain(each => each != other)
      }

      @perform(cue.peer, actions, life)
    }
    :leaves => {
      @peers[cue.peer].node = none
      @tally.departures += 1
      for each in @open.filter(each => each.start.searcher == cue.peer) {
        @reports.push(:abandoned(each.start, each.steps, @now - each.start.at))
      }

      @open.retain(each => each.start.searcher != cue.peer)
    }
    :returns => @peers[cue.peer] = Peer {
      node: @new_node(cue.peer, contacts),
      heard: contacts,
      life: life + 1,
    }
    :lags(lag) => @peers[cue.peer].lag = lag
    :repeats(repeat) => @peers[cue.peer].repeat = repeat
    :shows => {
      known = (@peers[cue.peer].node else panic("it's present")).routes.contacts()
      buckets = List.filled_by(64, bit => known.filter(each => (each ^ cue.peer) >> bit == 1))
      @reports.push(:buckets(@now, cue.peer, buckets.filter(each => each.size > 0)))
    }
  }
}

fn Model.deliver(edit self, next: Pending) {
  is_stale = next.life != @peers[next.to].life
  if next.input is :packet(from, _) { @peers[next.to].heard.push(from) }
  edit present = @peers[next.to].node else return
  actions: List<Action> = match next.input {
    :timer(timer) => if is_stale { [] } else { present.wake(timer, @now) }
    :packet(from, :found(id, page)) if is_stale => {
      if @open.any(each => each.start.searcher == next.to and each.id == id) { @stale_replies += 1 }
      present.receive(from, :found(-1, page), @now)
    }
    :packet(from, message) => present.receive(from, message, @now)
  }

  @perform(next.to, actions, next.life)
}

fn Model.perform(edit self, id: Id, actions: [Action], askers_life: Int) {
  for action in actions {
    match action {
      :send(to, message) => @send(id, to, message, askers_life)
      :wake(at, timer) =>
        @pending.push(Pending { at, to: id, life: @peers[id].life, input: :timer(timer) })
      :notify(:progress(search, cause, shortlist)) => {
        at = @position(id, search)
        @open[at].steps.push(Step { elapsed: @now - @open[at].start.at, cause, shortlist })
      }
      :notify(:finished(search, answer)) => {
        ended = @open.remove(@position(id, search))
        others = @peers.keys().filter(each => each != id and @peers[each].node is not none)
        nearest = others.sorted_by(each => each ^ ended.start.target)
        trace = Trace { steps: ended.steps, answer }
        @reports.push(:answered(ended.start, trace, nearest.first_items(@settings.bucket_size)))
      }
      :notify(:evicted(contact, stranger)) => {
        @tally.evictions += 1
        @reports.push(:evicted(@now, id, contact, stranger))
      }
    }
  }
}

fn Model.position(self, searcher: Id, id: SearchId) -> Int {
  @open.find_where(each => each.start.searcher == searcher and each.id == id)
    else panic("the search is open")
}

fn Model.send(edit self, from: Id, to: Id, message: Message, askers_life: Int) {
  is_reply = message is :pong | :found(_, _)
  lag = if is_reply { @peers[from].lag } else { 0s }
  repeat = @peers[from].repeat
  life = if is_reply { askers_life } else { @peers[from].life }
  packet = Pending { at: @now + 10ms + lag, to, life, input: :packet(from, message) }
  @pending.push(packet)
  @tally.packets += 1
  if lag > 0s { @tally.slow += 1 }
  if repeat > 0s {
    @pending.push(Pending { ..packet, at: packet.at + repeat })
    @tally.repeated += 1
  }
}
