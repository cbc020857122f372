// Whole replays that show what a peer forgets when it leaves and returns.
import server/scenarios
import ../command { expect_replay }

test "a reply to an abandoned search doesn't count for one after the peer returns" with scenarios {
  text = """
    peer 10 knows 80
    peer 80
    at 0ms 80 lags 100ms
    at 0ms 10 finds 81
    at 20ms 80 leaves
    at 30ms 10 leaves
    at 40ms 10 returns
    at 50ms 10 finds 81
    """
  output = """
    Target 81 from 10 at 0 ms
          time  event         radius  shortlist
          0 ms  started       01      80
      Timed out: none
      Abandoned after 30 ms

    Target 81 from 10 at 50 ms
          time  event         radius  shortlist
          0 ms  started       01      80
        500 ms  80 timed out  -       none
      Timed out: 80
      Answer after 500 ms: nobody replied
      Nearest peers that are still there, but weren't found: none

    In all: 3 packets (1 slow, 0 repeated), 2 departures, 0 evictions

    """
  expect_replay("--bits 8", text, output)
}

test "a peer that's met is the quietest contact, isn't told, and is forgotten at a restart"
    with scenarios {
  text = """
    peer 10 knows 80 c0
    peer 80
    peer c0
    peer 8e
    peer 11
    at 0ms 10 meets 8e
    at 0ms 10 meets 80
    at 0ms 10 meets 11
    at 0ms 10 shows
    at 1s 8e shows
    at 1s 10 leaves
    at 2s 10 returns
    at 2s 10 shows
    """
  output = """
    At 0 ms 10 knows 11 | 8e 80 c0

    At 1000 ms 8e knows nobody

    At 2000 ms 10 knows 80 c0

    In all: 0 packets (0 slow, 0 repeated), 1 departure, 0 evictions

    """
  expect_replay("--bits 8", text, output)
}

test "a challenge that's begun again after a restart doesn't take over the old timer"
    with scenarios {
  text = """
    peer 10 knows 80
    peer 20 knows 80
    peer 80
    peer 8e
    at 0ms 80 leaves
    at 0ms 10 meets 8e
    at 0ms 10 leaves
    at 0ms 10 returns
    at 0ms 20 meets 8e
    at 0ms 10 meets 8e
    """
  output = """
    At 1560 ms 20 evicted 80 for 8e

    At 1560 ms 10 evicted 80 for 8e

    In all: 7 packets (0 slow, 0 repeated), 2 departures, 2 evictions

    """
  expect_replay("--bits 8 -k 1", text, output)
}
