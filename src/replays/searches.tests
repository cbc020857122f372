// Whole replays that show what a search asks for, waits for and answers.
import server/scenarios
import ../command { expect_replay }

test "a peer leaves just as its query arrives, and another replies late" with scenarios {
  text = """
    # 8e leaves just as its query arrives, and c0 replies late.
    peer 10 knows 80 c0
    peer 80 knows 8e
    peer c0 knows 88
    peer 8e
    peer 88

    at 0ms c0 lags 490ms
    at 0ms 10 finds 8f
    at 30ms 8e leaves  # first at this instant
    """
  output = """
    Target 8f from 10 at 0 ms
          time  event         radius  shortlist
          0 ms  started       4f      80 c0
         20 ms  80 replied    0f      8e 80
        500 ms  c0 timed out  0f      8e 80
        510 ms  c0 replied    07      8e 88
        520 ms  8e timed out  0f      88 80
      Timed out: c0 (replied late), 8e
      Answer after 530 ms:
        88 at distance 07
        80 at distance 0f
      Nearest peers that are still there, but weren't found: none

    In all: 9 packets (1 slow, 0 repeated), 1 departure, 0 evictions

    """
  expect_replay("--bits 8 -k 2", text, output)
}

test "a peer is asked for its next page, and stays in the answer if that times out" with scenarios {
  text = """
    peer 10 knows 80
    peer 80 knows 8e 8c 82
    peer 8e
    peer 8c
    peer 82
    at 0ms 8e leaves
    at 0ms 8c leaves
    at 0ms 10 finds 8f
    at 1s 10 finds 8f
    at 1100ms 80 leaves
    """
  output = """
    Target 8f from 10 at 0 ms
          time  event         radius  shortlist
          0 ms  started       0f      80
         20 ms  80 replied    03      8e 8c
        520 ms  8e timed out  0f      8c 80
        520 ms  8c timed out  0f      80
        540 ms  80 replied    0f      82 80
      Timed out: 8e, 8c
      Answer after 560 ms:
        82 at distance 0d
        80 at distance 0f
      Nearest peers that are still there, but weren't found: none

    Target 8f from 10 at 1000 ms
          time  event         radius  shortlist
          0 ms  started       0f      82 80
         20 ms  80 replied    03      8e 8c
        520 ms  8e timed out  0d      8c 82
        520 ms  8c timed out  0f      82 80
       1020 ms  80 timed out  0f      82 80
      Timed out: 8e, 8c, 80 (replied earlier)
      Answer after 1020 ms:
        82 at distance 0d
        80 at distance 0f
      Nearest peers that are still there, but weren't found: none

    In all: 15 packets (0 slow, 0 repeated), 3 departures, 0 evictions

    """
  expect_replay("--bits 8 -k 2", text, output)
}

test "a query to a peer that has dropped off the shortlist still counts toward --parallel"
    with scenarios {
  text = """
    peer 10 knows 80
    peer 80
    peer 8e
    at 0ms 80 leaves
    at 0ms 10 finds 8f
    at 1ms 10 meets 8e
    """
  output = """
    Target 8f from 10 at 0 ms
           time  event         radius  shortlist
           0 ms  started       0f      80
           1 ms  8e met        01      8e
      120000 ms  80 timed out  01      8e
      Timed out: 80
      Answer after 120020 ms:
        8e at distance 01
      Nearest peers that are still there, but weren't found: none

    At 360061 ms 10 evicted 80 for 8e

    In all: 6 packets (0 slow, 0 repeated), 1 departure, 1 eviction

    """
  expect_replay("--bits 8 -k 1 --parallel 1 --timeout 120000ms", text, output)
}

test "one peer's searches overlap, and its buckets show who has been quiet" with scenarios {
  text = """
    peer 10 knows c0 11 80
    peer 11
    peer 80
    peer c0
    at 0ms 10 shows
    at 0ms 11 shows
    at 0ms c0 lags 200ms
    at 0ms 10 repeats 5ms
    at 0ms 10 finds ff
    at 50ms 10 repeats 0ms
    at 50ms 10 finds 0
    at 1s 10 shows
    """
  output = """
    At 0 ms 10 knows 11 | c0 80

    At 0 ms 11 knows nobody

    Target 00 from 10 at 50 ms
          time  event         radius  shortlist
          0 ms  started       80      11 80
      Timed out: none
      Answer after 20 ms:
        11 at distance 11
        80 at distance 80
      Nearest peers that are still there, but weren't found: none

    Target ff from 10 at 0 ms
          time  event         radius  shortlist
          0 ms  started       7f      c0 80
      Timed out: none
      Answer after 220 ms:
        c0 at distance 3f
        80 at distance 7f
      Nearest peers that are still there, but weren't found: none

    At 1000 ms 10 knows 11 | 80 c0

    In all: 10 packets (2 slow, 2 repeated), 0 departures, 0 evictions

    """
  expect_replay("--bits 8 -k 2", text, output)
}

test "a script's identifiers can use all 64 bits" with scenarios {
  text = """
    peer 0 knows ffffffffffffffff 1
    peer ffffffffffffffff knows 8000000000000000
    peer 8000000000000000
    peer 1
    at 0ms 0 finds 0x8000000000000001
    at 1s 0 shows
    """
  output = """
    Target 8000000000000001 from 0000000000000000 at 0 ms
          time  event                       radius            shortlist
          0 ms  started                     8000000000000000  ffffffffffffffff 0000000000000001
         20 ms  ffffffffffffffff replied    7ffffffffffffffe  8000000000000000 ffffffffffffffff
      Timed out: none
      Answer after 40 ms:
        8000000000000000 at distance 0000000000000001
        ffffffffffffffff at distance 7ffffffffffffffe
      Nearest peers that are still there, but weren't found: none

    At 1000 ms 0000000000000000 knows 0000000000000001 | ffffffffffffffff 8000000000000000

    In all: 6 packets (0 slow, 0 repeated), 0 departures, 0 evictions

    """
  expect_replay("--bits 64 -k 2", text, output)
}
