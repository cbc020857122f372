// Whole replays that show when a contact keeps its place, and where a stranger stands if it wins
// one.
import server/scenarios
import ../command { expect_replay }

test "a lagging contact keeps its place, and loses it once it has left" with scenarios {
  text = """
    peer 10 knows 80
    peer 80
    peer c0 knows 10
    at 0ms 80 lags 5s
    at 0ms c0 finds 10
    at 10s 10 shows
    at 10s 80 leaves
    at 10s c0 finds 10
    at 1m 10 shows
    """
  output = """
    Target 10 from c0 at 0 ms
          time  event         radius  shortlist
          0 ms  started       00      10
      Timed out: none
      Answer after 20 ms:
        10 at distance 00
      Nearest peers that are still there, but weren't found: none

    At 10000 ms 10 knows 80

    Target 10 from c0 at 10000 ms
          time  event         radius  shortlist
          0 ms  started       00      10
      Timed out: none
      Answer after 20 ms:
        10 at distance 00
      Nearest peers that are still there, but weren't found: none

    At 26570 ms 10 evicted 80 for c0

    At 60000 ms 10 knows c0

    In all: 9 packets (1 slow, 0 repeated), 1 departure, 1 eviction

    """
  expect_replay("--bits 8 -k 1", text, output)
}

test "a contact that returns just in time for its third ping keeps its place" with scenarios {
  text = """
    peer 10 knows 80
    peer 80
    peer c0 knows 10
    at 0ms 80 leaves
    at 0ms c0 finds 10
    at 1060ms 80 returns
    at 1060ms 80 finds 10
    at 2s 10 shows
    """
  output = """
    Target 10 from c0 at 0 ms
          time  event         radius  shortlist
          0 ms  started       00      10
      Timed out: none
      Answer after 20 ms:
        10 at distance 00
      Nearest peers that are still there, but weren't found: none

    Target 10 from 80 at 1060 ms
          time  event         radius  shortlist
          0 ms  started       -       none
      Timed out: none
      Answer after 0 ms: nobody replied
      Nearest peers that are still there, but weren't found: 10

    At 2000 ms 10 knows 80

    In all: 6 packets (0 slow, 0 repeated), 1 departure, 0 evictions

    """
  expect_replay("--bits 8 -k 1", text, output)
}

test "a lagging contact keeps its place, whoever is met" with scenarios {
  text = """
    peer 10 knows 80
    peer 80
    peer 8e
    peer 8f
    at 0ms 80 lags 5s
    at 0ms 10 meets 8e
    at 1s 10 meets 8f
    at 1s 10 meets 80
    at 10s 10 shows
    at 10s 10 finds 8f
    """
  output = """
    At 10000 ms 10 knows 80

    Target 8f from 10 at 10000 ms
          time  event         radius  shortlist
          0 ms  started       0f      80
        500 ms  80 timed out  -       none
      Timed out: 80
      Answer after 500 ms: nobody replied
      Nearest peers that are still there, but weren't found: 8f

    In all: 4 packets (2 slow, 0 repeated), 0 departures, 0 evictions

    """
  expect_replay("--bits 8 -k 1", text, output)
}

test "a stranger that wins a place stands by its last packet" with scenarios {
  text = """
    peer 10 knows 80 90
    peer 80
    peer 90 knows 10
    peer c0 knows 10
    at 0ms 80 leaves
    at 0ms c0 finds 10
    at 100ms c0 leaves
    at 1s 90 finds 10
    at 2s 10 shows
    """
  output = """
    Target 10 from c0 at 0 ms
          time  event         radius  shortlist
          0 ms  started       00      10
         20 ms  10 replied    80      10 90
      Timed out: none
      Answer after 40 ms:
        10 at distance 00
        90 at distance 80
      Nearest peers that are still there, but weren't found: none

    Target 10 from 90 at 1000 ms
          time  event         radius  shortlist
          0 ms  started       d0      10 c0
         20 ms  10 replied    90      10 80
        500 ms  c0 timed out  90      10 80
        520 ms  80 timed out  00      10
      Timed out: c0, 80
      Answer after 520 ms:
        10 at distance 00
      Nearest peers that are still there, but weren't found: none

    At 1570 ms 10 evicted 80 for c0

    At 2000 ms 10 knows c0 90

    In all: 11 packets (0 slow, 0 repeated), 2 departures, 1 eviction

    """
  expect_replay("--bits 8 -k 2", text, output)
}

test "a stranger that was only met wins the quietest place" with scenarios {
  text = """
    peer 10 knows 80 90
    peer 80
    peer 90
    peer c0
    at 0ms 80 leaves
    at 0ms 10 meets c0
    at 100ms 10 meets 80
    at 2s 10 shows
    """
  output = """
    At 1560 ms 10 evicted 80 for c0

    At 2000 ms 10 knows c0 90

    In all: 3 packets (0 slow, 0 repeated), 1 departure, 1 eviction

    """
  expect_replay("--bits 8 -k 2", text, output)
}

test "a stranger that was met stands by a packet that it sent since" with scenarios {
  text = """
    peer 10 knows 80 90 a0
    peer 80
    peer 90
    peer a0 knows 10
    peer c0 knows 10
    at 0ms 80 leaves
    at 0ms 10 meets c0
    at 100ms c0 finds 10
    at 200ms c0 leaves
    at 1s a0 finds 10
    at 2s 10 shows
    """
  output = """
    Target 10 from c0 at 100 ms
          time  event         radius  shortlist
          0 ms  started       00      10
         20 ms  10 replied    90      10 90 80
      Timed out: none
      Abandoned after 100 ms

    At 1560 ms 10 evicted 80 for c0

    At 2000 ms 10 knows 90 c0 a0

    Target 10 from a0 at 1000 ms
          time  event         radius  shortlist
          0 ms  started       00      10
         20 ms  10 replied    90      10 90 80
        520 ms  80 timed out  d0      10 90 c0
       1020 ms  c0 timed out  80      10 90
      Timed out: 80, c0
      Answer after 1020 ms:
        10 at distance 00
        90 at distance 80
      Nearest peers that are still there, but weren't found: none

    In all: 14 packets (0 slow, 0 repeated), 2 departures, 1 eviction

    """
  expect_replay("--bits 8 -k 3", text, output)
}
