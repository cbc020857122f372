// Whole replays that show how meeting a peer helps a search, and what it mustn't count as.
import server/scenarios
import ../command { expect_replay }

test "a stranded search carries on from a peer that's met" with scenarios {
  text = """
    peer 10 knows 80
    peer 80
    peer 8e knows 88
    peer 88
    at 0ms 80 leaves
    at 0ms 10 finds 8f
    at 100ms 10 meets 8e
    at 1s 10 shows
    """
  output = """
    Target 8f from 10 at 0 ms
          time  event         radius  shortlist
          0 ms  started       0f      80
        100 ms  8e met        0f      8e 80
        120 ms  8e replied    0f      8e 88 80
        500 ms  80 timed out  07      8e 88
      Timed out: 80
      Answer after 500 ms:
        8e at distance 01
        88 at distance 07
      Nearest peers that are still there, but weren't found: none

    At 1000 ms 10 knows 80 8e 88

    In all: 5 packets (0 slow, 0 repeated), 1 departure, 0 evictions

    """
  expect_replay("--bits 8", text, output)
}

test "a meeting reaches every running search, with a row if it gets on the shortlist"
    with scenarios {
  text = """
    peer 10 knows 80
    peer 80
    peer 20
    at 0ms 80 lags 200ms
    at 0ms 10 finds 81
    at 30ms 10 finds 21
    at 40ms 10 finds 22
    at 50ms 10 meets 20
    """
  output = """
    Target 21 from 10 at 30 ms
          time  event         radius  shortlist
          0 ms  started       a1      80
         20 ms  20 met        01      20
      Timed out: none
      Answer after 40 ms:
        20 at distance 01
      Nearest peers that are still there, but weren't found: none

    Target 22 from 10 at 40 ms
          time  event         radius  shortlist
          0 ms  started       a2      80
         10 ms  20 met        02      20
      Timed out: none
      Answer after 30 ms:
        20 at distance 02
      Nearest peers that are still there, but weren't found: none

    Target 81 from 10 at 0 ms
          time  event         radius  shortlist
          0 ms  started       01      80
      Timed out: none
      Answer after 220 ms:
        80 at distance 01
      Nearest peers that are still there, but weren't found: none

    In all: 10 packets (3 slow, 0 repeated), 0 departures, 0 evictions

    """
  expect_replay("--bits 8 -k 1", text, output)
}

test "meeting a peer isn't a reply, and doesn't undo its timeout" with scenarios {
  text = """
    peer 10 knows 80
    peer 80
    peer 8e
    at 0ms 80 leaves
    at 0ms 8e leaves
    at 0ms 10 finds 8f
    at 400ms 10 meets 8e
    at 600ms 80 returns
    at 600ms 10 meets 80
    """
  output = """
    Target 8f from 10 at 0 ms
          time  event         radius  shortlist
          0 ms  started       0f      80
        400 ms  8e met        0f      8e 80
        500 ms  80 timed out  01      8e
        900 ms  8e timed out  -       none
      Timed out: 80, 8e
      Answer after 900 ms: nobody replied
      Nearest peers that are still there, but weren't found: 80

    In all: 2 packets (0 slow, 0 repeated), 2 departures, 0 evictions

    """
  expect_replay("--bits 8", text, output)
}

test "a stranded peer is rescued by meeting a live one" with scenarios {
  text = """
    peer 10 knows 80
    peer 80
    peer 8e
    at 0ms 80 leaves
    at 1s 10 meets 8e
    at 20s 10 finds 8f
    """
  output = """
    At 2560 ms 10 evicted 80 for 8e

    Target 8f from 10 at 20000 ms
          time  event         radius  shortlist
          0 ms  started       01      8e
      Timed out: none
      Answer after 20 ms:
        8e at distance 01
      Nearest peers that are still there, but weren't found: none

    In all: 5 packets (0 slow, 0 repeated), 1 departure, 1 eviction

    """
  expect_replay("--bits 8 -k 1", text, output)
}

test "a search starts from a peer that was met, while its challenge runs" with scenarios {
  text = """
    peer 10 knows 80
    peer 80
    peer 8e
    at 0ms 80 leaves
    at 1s 10 meets 8e
    at 1s 10 finds 8f
    at 2s 10 shows
    """
  output = """
    Target 8f from 10 at 1000 ms
          time  event         radius  shortlist
          0 ms  started       01      8e
      Timed out: none
      Answer after 20 ms:
        8e at distance 01
      Nearest peers that are still there, but weren't found: none

    At 2000 ms 10 knows 80

    At 2560 ms 10 evicted 80 for 8e

    In all: 5 packets (0 slow, 0 repeated), 1 departure, 1 eviction

    """
  expect_replay("--bits 8 -k 1", text, output)
}

test "meeting a stranger whose own query began its challenge doesn't help a search meanwhile"
    with scenarios {
  text = """
    peer 10 knows 80
    peer 80
    peer 8e knows 10
    at 0ms 80 leaves
    at 0ms 8e finds 10
    at 100ms 10 meets 8e
    at 200ms 10 finds 8f
    at 2s 10 finds 8f
    """
  output = """
    Target 10 from 8e at 0 ms
          time  event         radius  shortlist
          0 ms  started       00      10
      Timed out: none
      Answer after 20 ms:
        10 at distance 00
      Nearest peers that are still there, but weren't found: none

    Target 8f from 10 at 200 ms
          time  event         radius  shortlist
          0 ms  started       0f      80
        500 ms  80 timed out  -       none
      Timed out: 80
      Answer after 500 ms: nobody replied
      Nearest peers that are still there, but weren't found: 8e

    At 1570 ms 10 evicted 80 for 8e

    Target 8f from 10 at 2000 ms
          time  event         radius  shortlist
          0 ms  started       01      8e
      Timed out: none
      Answer after 20 ms:
        8e at distance 01
      Nearest peers that are still there, but weren't found: none

    In all: 8 packets (0 slow, 0 repeated), 1 departure, 1 eviction

    """
  expect_replay("--bits 8 -k 1", text, output)
}
