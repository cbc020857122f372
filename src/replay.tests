import ./numbers { Positive }
import ./replay_model
import ./routing
import ./test_inputs { Few }

const settings = Settings { bucket_size: 1, parallel: 3, query_timeout: 500ms }

fn reports_of(text: Str, given: Settings = settings) -> List<Report> {
  var reports = List<Report>()
  _ = run(script.parse(text, 8, given.bucket_size), given, report => reports.push(report))
  reports
}

fn answers_of(text: Str) -> List<List<Id>> {
  reports_of(text)
    .filter_map(report => if report is :answered(_, trace, _) { trace.answer } else { none })
}

fn evictions_of(text: Str) -> List<Report> {
  reports_of(text).filter(report => report is :evicted(_, _, _, _))
}

const pair = "peer 1 knows 8\npeer 8\n"

test "a search is timed from its own start, and compared with the peers that are there at its end" {
  steps: List<Step> = [
    Step { elapsed: 0ms, cause: :started, shortlist: [8] },
    Step { elapsed: 20ms, cause: :replied(8), shortlist: [8] },
  ]
  expect reports_of("{pair}peer 2\npeer 3\nat 1s 1 finds 0\nat 1020ms 2 leaves")
    == [:answered(Start { searcher: 1, target: 0, at: 1s }, Trace { steps, answer: [8] }, [3])]
}

// The query arrives at 10 ms.
test "a script's line goes ahead of a packet at the same instant" {
  expect answers_of("{pair}at 0ms 1 finds 0\nat 10ms 8 leaves") == [[]]
  expect answers_of("{pair}at 0ms 1 finds 0\nat 11ms 8 leaves") == [[8]]
  expect answers_of("{pair}at 0ms 8 leaves\nat 0ms 1 finds 0\nat 10ms 8 returns") == [[8]]
  expect answers_of("{pair}at 0ms 8 leaves\nat 0ms 1 finds 0\nat 11ms 8 returns") == [[]]
}

// The first search ends by itself, which mustn't disturb the order of the others.
test "a peer that leaves abandons its own searches, oldest first" {
  reports = reports_of("""
    {pair}
    at 0ms 1 finds a
    at 5ms 1 finds d
    at 5ms 1 finds b
    at 6ms 1 finds c
    at 24ms 8 finds e
    at 25ms 1 leaves
    """)
  outcomes = reports.map(report => match report {
    :answered(start, _, _) => "{start.target.hex(1)} answered"
    :abandoned(start, _, after) => "{start.target.hex(1)} {after}"
    else => "other"
  })

  expect outcomes == ["a answered", "d 20ms", "b 20ms", "c 19ms", "e answered"]
}

test "a peer returns with only the contacts on its own line" {
  expect reports_of("""
    {pair}peer 2 knows 1
    at 0s 2 finds 1
    at 1s 1 shows
    at 1s 1 leaves
    at 1s 1 returns
    at 1s 1 shows
    """)[1..]
    == [:buckets(1s, 1, [[2], [8]]), :buckets(1s, 1, [[8]])]
}

// 9's query challenges 8 at 10 ms. With no lags, the pings arrive at 20, 540 and 1060 ms.
const challenge = "{pair}peer 9 knows 1\nat 0ms 8 leaves\nat 0ms 9 finds 1\n"

test "a ping waits for the timeout, a round trip and the longest lag, even one that's yet to come" {
  expect evictions_of(challenge) == [:evicted(10ms + 520ms * 3, 1, 8, 9)]
  expect evictions_of("{challenge}at 1h 9 lags 2s\nat 1h 9 lags 1s")
    == [:evicted(10ms + 2520ms * 3, 1, 8, 9)]
}

test "a contact that's present for just one ping keeps its place, however it lags" {
  (ping, lag) = (each(0..3), each(0s, 1s, 11h))
  arrival = 20ms + (520ms + lag) * ping
  visit = "at {arrival} 8 returns\nat {arrival} 8 lags {lag}\nat {arrival + 1ms} 8 leaves"
  expect evictions_of(challenge + visit).is_empty()
}

test "a peer that leaves abandons its challenges" {
  expect evictions_of("{challenge}at 1570ms 1 leaves\nat 1570ms 1 returns").is_empty()
}

// The timer of 1's abandoned challenge is due at the same instant as the others, and was set first.
test "a challenge that's begun again after a restart runs on its own timers" {
  expect evictions_of("""
    {pair}peer 2 knows 8
    peer 9
    at 0ms 8 leaves
    at 0ms 1 meets 9
    at 0ms 1 leaves
    at 0ms 1 returns
    at 0ms 2 meets 9
    at 0ms 1 meets 9
    """)
    == [:evicted(1560ms, 2, 8, 9), :evicted(1560ms, 1, 8, 9)]
}

// This is a limit that README.md gives. At 10 ms, b's query challenges 8 in 2, and then c's does in
// 1. If 1 has just met b, then 8's query ends that challenge first, and c's takes over its timer.
test "a challenge takes over the timer of one that sent a ping and ended at that instant" {
  text = """
    peer 1 knows 8
    peer 2 knows 8
    peer 8 knows 1
    peer b knows 2
    peer c knows 1
    at 0ms 8 finds 1
    at 0ms 8 leaves
    at 0ms b finds 2
    at 0ms c finds 1

    """
  (in_1, in_2) = (Report.evicted(1570ms, 1, 8, 0xc), Report.evicted(1570ms, 2, 8, 0xb))
  expect evictions_of(text) == [in_2, in_1]
  expect evictions_of(text + "at 10ms 1 meets b") == [in_1, in_2]
}

// Which actions a random script has, as how many of the rolls in `random_script` it may draw.
// Meetings keep handing peers new contacts, so scripts without them are tried as well.
table Mix      | rolls: Int {
  every_action | 14
  no_meetings  | 10
}

// A busy script for a few peers. Its times are multiples of 10 ms, so that events often coincide.
fn random_script(seed: Int, bucket_size: Positive, mix: Mix) -> Script {
  var rng = random.new(seed), text = "", away = Set<Id>(), now = 0ms
  peers = rng.sample(List.filled_by(16, at => u64(at)), 2 + rng.below(7))
  for peer in peers {
    var contacts = List<Id>()
    for other in rng.sample(peers, 1 + rng.below(peers.size)) {
      rivals = contacts.count(each => (each ^ peer).bit_width() == (other ^ peer).bit_width())
      if other != peer and rivals < bucket_size { contacts.push(other) }
    }

    knows = if contacts.is_empty() { "" } else { "knows" }
    text.add("peer {peer.hex(1)} {knows} {contacts.map(each => each.hex(1)).join(" ")}\n")
  }

  // A peer often acts several times in a row, so that it can restart with replies still on their
  // way.
  var actor = peers[0]
  for _ in 0..rng.below(80) {
    now += 10ms * [0, 0, 0, 1, 1, 2, 5, 20][rng.below(8)]
    if rng.below(2) == 0 { actor = peers[rng.below(peers.size)] }
    delay = 10ms * [0, 1, 3, 12][rng.below(4)]
    action = if away.has(actor) {
      _ = away.swap_remove(actor)
      "returns"
    } else {
      match rng.below(mix.rolls) {
        0 | 1 => {
          away.add(actor)
          "leaves"
        }
        2 => "lags {delay}"
        3 => "repeats {delay}"
        4 => "shows"
        5..=9 => "finds {rng.below(16).hex(1)}"
        else => "meets {peers.filter(peer => peer != actor)[rng.below(peers.size - 1)].hex(1)}"
      }
    }

    text.add("at {now} {actor.hex(1)} {action}\n")
  }

  script.parse(text, 4, bucket_size)
}

// Whether a packet that arrives at this time finds the peer there.
fn is_present(cues: [Cue], peer: Id, time: Duration) -> Bool {
  cues.last_where(cue => cue.peer == peer and cue.at <= time)?.act != :leaves
}

// The harms that must never happen, judged from the script and its reports alone.
fn expect_no_harm(given: Script, chosen: Settings, reports: [Report]) {
  var unreported = given.cues.filter_map(cue => if cue.act is :finds(target) {
    Start { searcher: cue.peer, target, at: cue.at }
  } else {
    none
  })

  wait = ping_timeout(given.cues, chosen.query_timeout)
  for report in reports {
    if report is :answered(start, trace, _) {
      expect_fair_answer(given.cues, start, trace, chosen.bucket_size)
    }

    match report {
      :answered(start, Trace { steps, .. }, _) | :abandoned(start, steps, _) => {
        _ = unreported.remove(unreported.find(start) else panic("each search is reported once"))
        expect_own_steps(given.cues, start, steps, chosen.query_timeout)
      }
      :evicted(at, _, contact, _) => for pings_ago in 1..=3 {
        expect not is_present(given.cues, contact, at - wait * pings_ago + 10ms)
      }
      :buckets(_, _, _) => {}
    }
  }

  expect unreported.is_empty()
}

// Being met earns no place in an answer. But a peer that's met during a search is only left out if
// it timed out, or the answer is full of nearer ones.
fn expect_fair_answer(cues: [Cue], start: Start, trace: Trace, width: Positive) {
  causes = trace.steps.map(step => step.cause)
  expect trace.answer.all(peer => causes.has(:replied(peer)))

  end = start.at + trace.steps[trace.steps.size - 1].elapsed
  for cue in cues {
    if cue.peer == start.searcher and start.at < cue.at <= end and cue.act is :meets(met) {
      nearer = trace.answer.count(peer => (peer ^ start.target) < (met ^ start.target))
      expect trace.answer.has(met) or causes.has(:timed_out(met)) or nearer == width
    }
  }
}

// A peer can only have replied if it was there to be asked during this search, and can only have
// timed out if this search has lasted that long. It can only have been met when the script says so,
// and if it's new to this search.
fn expect_own_steps(cues: [Cue], start: Start, steps: [Step], timeout: Duration) {
  for at, step in steps {
    if step.cause is :met(met) {
      expect cues.any(
        cue => cue.at == start.at + step.elapsed
          and cue.peer == start.searcher
          and cue.act == :meets(met)
      )
      expect not steps[..at].any(
        earlier => earlier.cause == step.cause or earlier.shortlist.has(met)
      )
    }

    if step.cause is :timed_out(_) { expect step.elapsed >= timeout }
    :replied(peer) = step.cause else continue
    (earliest, latest) = (start.at + 10ms, start.at + step.elapsed - 10ms)
    expect earliest <= latest
    expect is_present(cues, peer, earliest)
      or cues.any(cue => cue.peer == peer and cue.act is :returns and earliest <= cue.at <= latest)
  }
}

fn check_random_script(seed: Int, chosen: Settings, mix: Mix) -> replay_model.Model {
  given = random_script(seed, chosen.bucket_size, mix)
  var reports = List<Report>()
  tally = run(given, chosen, report => reports.push(report))
  expect_no_harm(given, chosen, reports)
  model = replay_model.run(given, chosen)
  expect reports == model.reports and tally == model.tally
  model
}

type Ticks = Int where 1 <= it <= 20

test "any script does no harm, and runs as the plain model does" (
  seed: Int,
  bucket_size: Few,
  parallel: Few,
  timeout: Ticks,
) {
  chosen = Settings { bucket_size, parallel, query_timeout: 5ms * timeout }
  for mix in Mix.all { _ = check_random_script(seed, chosen, mix) }
}

// The search starts before, during or after the pings, which take 135 to 420 ms.
test "a peer whose contacts have all left finds any live peer that it has met" (
  seed: Int,
  bucket_size: Few,
  timeout: Ticks,
  delay: u8,
  target: u8,
) {
  var rng = random.new(seed), routes = routing.Table(0, bucket_size, 1s)
  peers = rng.sample(List.filled_by(15, at => u64(at + 1)), 15)
  for peer in peers[1..] { routes.hear(peer) }
  departed = routes.contacts().map(peer => peer.hex(1))
  live = peers[0].hex(1)

  var text = "peer 0 knows {departed.join(" ")}\npeer {live}\n"
  for peer in departed { text.add("peer {peer}\n") }
  for peer in departed { text.add("at 0s {peer} leaves\n") }
  text.add("at 1s 0 meets {live}\nat {1s + 2ms * Int(delay)} 0 finds {target.hex(1)}")
  reports =
    reports_of(text, Settings { ..settings, bucket_size, query_timeout: 20ms + 5ms * timeout })
  expect reports.any(report => report is :answered(_, trace, _) and trace.answer == [peers[0]])
}

type Flurry = meets | finds | restarts

// Every timer is due along with those from before a restart, which the plain model throws away.
test "no timer outlives a restart, whatever peers do in one instant" (acts: List<(Bool, Flurry)>) {
  var text = "peer 1 knows 8\npeer 2 knows 8\npeer 8\npeer 9\nat 0s 8 leaves\n"
  for (is_first, act) in acts.first_items(20) {
    at = if is_first { "at 0s 1" } else { "at 0s 2" }
    text.add(match act {
      :meets => "{at} meets 9\n"
      :finds => "{at} finds 8\n"
      :restarts => "{at} leaves\n{at} returns\n"
    })
  }

  expect reports_of(text) == replay_model.run(script.parse(text, 8, 1), settings).reports
}

test "random scripts do put the rules to the test" {
  (impatient, mix) = (Settings { ..settings, query_timeout: 40ms }, each(Mix.all))
  models = List.filled_by(300, seed => check_random_script(seed, impatient, mix))
  expect models.sum(model => model.tally.evictions) >= 10
  expect models.sum(model => model.stale_replies) >= 10
  expect models.sum(model => model.reports.count(each => each is :abandoned(_, _, _))) >= 10
}

test "random meetings do reach running searches, whose peers then reply or time out" {
  var replies = 0, timeouts = 0
  for seed in 0..300 {
    model = check_random_script(seed, Settings { ..settings, query_timeout: 40ms }, :every_action)
    for report in model.reports {
      :answered(_, trace, _) = report else continue
      causes = trace.steps.map(step => step.cause)
      replies += causes.count(cause => cause is :replied(peer) and causes.has(:met(peer)))
      timeouts += causes.count(cause => cause is :timed_out(peer) and causes.has(:met(peer)))
    }
  }

  expect replies >= 10 and timeouts >= 10
}
