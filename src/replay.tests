const setup = Setup { bucket_size: 1, parallel: 3, timeout: 500ms }

fn reports_of(text: Str, given: Setup = setup) -> List<Report> {
  var reports = List<Report>()
  _ = run(script.parse(text, 8, given.bucket_size), given, report => reports.push(report))
  reports
}

fn answers_of(text: Str) -> List<List<Id>> {
  reports_of(text)
    .filter_map(report => if report is :answered(_, trace, _) { trace.answer } else { none })
}

fn evictions_of(text: Str) -> List<Report> {
  reports_of(text).filter(report => report is :evicted(_, _, _, _))
}

const pair = "peer 1 knows 8\npeer 8\n"

test "a search is timed from its own start, and compared with the peers that are there at its end" {
  steps: List<Step> = [
    Step { elapsed: 0ms, cause: :started, shortlist: [8] },
    Step { elapsed: 20ms, cause: :replied(8), shortlist: [8] },
  ]
  expect reports_of("{pair}peer 2\npeer 3\nat 1s 1 finds 0\nat 1020ms 2 leaves")
    == [:answered(Start { searcher: 1, target: 0, at: 1s }, Trace { steps, answer: [8] }, [3])]
}

// The query arrives at 10 ms.
test "a script's line goes ahead of a packet at the same instant" {
  expect answers_of("{pair}at 0ms 1 finds 0\nat 10ms 8 leaves") == [[]]
  expect answers_of("{pair}at 0ms 1 finds 0\nat 11ms 8 leaves") == [[8]]
  expect answers_of("{pair}at 0ms 8 leaves\nat 0ms 1 finds 0\nat 10ms 8 returns") == [[8]]
  expect answers_of("{pair}at 0ms 8 leaves\nat 0ms 1 finds 0\nat 11ms 8 returns") == [[]]
}

// The first search ends by itself, which mustn't disturb the order of the others.
test "a peer that leaves abandons its own searches, oldest first" {
  reports = reports_of("""
    {pair}
    at 0ms 1 finds a
    at 5ms 1 finds d
    at 5ms 1 finds b
    at 6ms 1 finds c
    at 24ms 8 finds e
    at 25ms 1 leaves
    """)
  outcomes = reports.map(report => match report {
    :answered(start, _, _) => "{start.target.hex(1)} answered"
    :abandoned(start, _, after) => "{start.target.hex(1)} {after}"
    else => "other"
  })

  expect outcomes == ["a answered", "d 20ms", "b 20ms", "c 19ms", "e answered"]
}

test "a peer returns with only the contacts on its own line" {
  expect reports_of("""
    {pair}peer 2 knows 1
    at 0s 2 finds 1
    at 1s 1 shows
    at 1s 1 leaves
    at 1s 1 returns
    at 1s 1 shows
    """)[1..]
    == [:buckets(1s, 1, [[2], [8]]), :buckets(1s, 1, [[8]])]
}

// 9's query challenges 8 at 10 ms. With no lags, the pings arrive at 20, 540 and 1060 ms.
const challenge = "{pair}peer 9 knows 1\nat 0ms 8 leaves\nat 0ms 9 finds 1\n"

test "a ping waits for the timeout, a round trip and the longest lag, even one that's yet to come" {
  expect evictions_of(challenge) == [:evicted(10ms + 520ms * 3, 1, 8, 9)]
  expect evictions_of("{challenge}at 1h 9 lags 2s\nat 1h 9 lags 1s")
    == [:evicted(10ms + 2520ms * 3, 1, 8, 9)]
}

test "a contact that's present for just one ping keeps its place, however it lags" {
  (ping, lag) = (each(0..3), each(0s, 1s, 11h))
  arrival = 20ms + (520ms + lag) * ping
  visit = "at {arrival} 8 returns\nat {arrival} 8 lags {lag}\nat {arrival + 1ms} 8 leaves"
  expect evictions_of(challenge + visit).is_empty()
}

test "a peer that leaves abandons its challenges" {
  expect evictions_of("{challenge}at 1570ms 1 leaves\nat 1570ms 1 returns").is_empty()
}
