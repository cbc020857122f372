// These tests run the real main on a simulated machine.
import server/scenarios { CommandResult, run_command, write_file }

fn with_tool(scene: fn()) { scenarios.run(main, autostart: false, scene) }

// With all eight identifiers in use and no faults, the answers can be worked out by hand. The
// searcher is 5, so it's left out of the second.
test "each target gets its nearest peers, in order" with scenarios {
  with_tool(() => {
    ran = run_command("--peers 8 --bits 3 -k 3 --departures 0 --slow 0 --repeats 0 2 0x4")
    expect ran.exit_code == 0 and ran.stderr == ""
    expect ran.stdout.starts_with("Searching from 5 in a network of 8 peers\n\nTarget 2\n")
    expect ran.stdout.lines().filter(line => line.contains("Target") or line.contains("distance"))
      == [
        "Target 2",
        "    2 at distance 0",
        "    3 at distance 1",
        "    0 at distance 2",
        "Target 4",
        "    4 at distance 0",
        "    6 at distance 2",
        "    7 at distance 3",
      ]
  })
}

// What the command lists as not found, for each target.
fn missed(arguments: Str) -> List<Text> {
  label = "  Nearest peers that are still there, but weren't found: "
  run_command(arguments).stdout
    .lines()
    .filter_map(line => line.strip_prefix(label).map(ids => "{ids}"))
}

// This is the same network as above. No reply can come within 1 ms.
test "each target's nearest peers are listed as not found, if they were too slow" with scenarios {
  with_tool(() => {
    network = "--peers 8 --bits 3 -k 3 --departures 0 --slow 0"
    expect missed("{network} 2 4") == ["none", "none"]
    expect missed("{network} --timeout 1ms 2 4") == ["2 3 0", "4 6 7"]
  })
}

// scenario.tests shows why each of these runs misses its peers.
test "peers are also listed if nobody named them, or one in the answer has left" with scenarios {
  with_tool(() => {
    network = "--peers 16 --bits 4 -k 2 --departures 50 --slow 0 --repeats 0"
    expect missed("{network} --seed 8 0") == ["3 4"]
    expect missed("{network} --seed 2 f") == ["a"]
  })
}

test "a seeded run with every fault prints just what it always has" with scenarios {
  output = """
    Searching from 5a in a network of 40 peers

    Target 8f
          time  event         radius  shortlist
          0 ms  started       5d      96 dc d2
         59 ms  d2 replied    35      97 96 ba
        110 ms  ba replied    19      9e 97 96
        610 ms  9e timed out  22      97 96 ad
      Timed out: 9e
      Answer after 677 ms:
        97 at distance 18
        96 at distance 19
        ad at distance 22
      Nearest peers that are still there, but weren't found: none

    Target 00
          time  event         radius  shortlist
          0 ms  started       3b      17 18 3b
         86 ms  18 replied    18      0b 17 18
        500 ms  17 timed out  1e      0b 18 1e
        500 ms  3b timed out  1e      0b 18 1e
      Timed out: 17, 3b
      Answer after 551 ms:
        0b at distance 0b
        18 at distance 18
        1e at distance 1e
      Nearest peers that are still there, but weren't found: none

    In all: 52 packets (11 slow, 21 repeated), 15 departures, 2 evictions

    """
  network = "--peers 40 --bits 8 -k 3 --departures 40 --slow 30 --repeats 30 --seed 7"
  with_tool(() => {
    expect run_command("{network} 8f 0") == CommandResult { exit_code: 0, stdout: output }
  })
}

test "a seed repeats its run, and another seed doesn't" with scenarios {
  with_tool(() => {
    first = run_command("--peers 30 --seed 7 beef")
    expect run_command("--peers 30 --seed 7 BEEF") == first
    expect run_command("--peers 30 --seed 8 beef") != first
  })
}

test "each fault's option reaches the network" with scenarios {
  with_tool(() => {
    expect run_command("--peers 2 --departures 0 --slow 0 --repeats 100 1").stdout
      .ends_with("In all: 3 packets (0 slow, 3 repeated), 0 departures, 0 evictions\n")
    late = run_command("--peers 2 --slow 100 --slow-delay 1h --repeats 0 --timeout 70ms 1").stdout
    expect late.contains("Answer after 70 ms: nobody replied\n")
    expect late.ends_with("In all: 2 packets (1 slow, 0 repeated), 0 departures, 0 evictions\n")
    expect run_command("--peers 2 --slow 100 --slow-delay 1ms --timeout 101ms 1").stdout
      .contains("Timed out: none\n")
    expect run_command("--peers 11 --departures 50 1").stdout.contains(" 5 departures")
  })
}

// No reply can come within 1 ms, so the three contacts time out in rounds.
test "--parallel sets how many peers are asked at once" with scenarios {
  with_tool(() => {
    for (parallel, rounds) in [(1, 3), (2, 2), (3, 1)] {
      expect run_command("--peers 4 --timeout 1ms --parallel {parallel} 1").stdout
        .contains("Answer after {rounds} ms: nobody replied")
    }
  })
}

test "a target can use all 64 bits" with scenarios {
  with_tool(() => {
    expect run_command("--peers 3 --bits 64 ffffffffffffffff").stdout
      .contains("Target ffffffffffffffff\n")
  })
}

fn expect_refusal(arguments: Str, message: Str) {
  expect run_command(arguments)
    == CommandResult { exit_code: 2, stderr: "nearest-peers: {message} (see --help)\n" }
}

test "a wrong command line is refused" with scenarios {
  with_tool(() => {
    for options in ["", "-k 0", "--seed x", "--timeout x", "--bits 2"] {
      expect_refusal(options, "too few arguments for TARGET...: expected at least 1")
    }

    expect_refusal("--script incident.txt -k 0", "--bucket-size must be at least 1")
    expect_refusal("--bogus", "unknown option --bogus")
    for target in ["xyz", "0x", "10000000000000000"] {
      expect_refusal(target, "TARGET must be a hexadecimal number of up to 64 bits")
    }

    expect_refusal("10000", "a target is wider than --bits")
    expect_refusal(
      "--bits 4 --peers 17 1",
      "there are more --peers than identifiers of that many --bits",
    )
    expect_refusal("--timeout 0s 1", "--timeout: must be from 1ms to 1h")
    expect_refusal("--slow-delay 2h 1", "--slow-delay: must be from 0s to 1h")
    expect_refusal("--slow 101 1", "--slow must be 0 to 100")
    expect_refusal("-k 0 1", "--bucket-size must be at least 1")
  })
}

fn replay_text(options: Str, text: [u8]) -> CommandResult {
  write_file("incident.txt", text)
  run_command("--script incident.txt {options}")
}

fn expect_replay(options: Str, text: Str, output: Str) {
  expect replay_text(options, text) == CommandResult { exit_code: 0, stdout: output }
}

test "a peer leaves just as its query arrives, and another replies late" with scenarios {
  text = """
    # 8e leaves just as its query arrives, and c0 replies late.
    peer 10 knows 80 c0
    peer 80 knows 8e
    peer c0 knows 88
    peer 8e
    peer 88

    at 0ms c0 lags 490ms
    at 0ms 10 finds 8f
    at 30ms 8e leaves  # first at this instant
    """
  output = """
    Target 8f from 10 at 0 ms
          time  event         radius  shortlist
          0 ms  started       4f      80 c0
         20 ms  80 replied    0f      8e 80
        500 ms  c0 timed out  0f      8e 80
        510 ms  c0 replied    07      8e 88
        520 ms  8e timed out  0f      88 80
      Timed out: c0 (replied late), 8e
      Answer after 530 ms:
        88 at distance 07
        80 at distance 0f
      Nearest peers that are still there, but weren't found: none

    In all: 9 packets (1 slow, 0 repeated), 1 departure, 0 evictions

    """
  with_tool(() => expect_replay("--bits 8 -k 2", text, output))
}

test "a lagging contact keeps its place, and loses it once it has left" with scenarios {
  text = """
    peer 10 knows 80
    peer 80
    peer c0 knows 10
    at 0ms 80 lags 5s
    at 0ms c0 finds 10
    at 10s 10 shows
    at 10s 80 leaves
    at 10s c0 finds 10
    at 1m 10 shows
    """
  output = """
    Target 10 from c0 at 0 ms
          time  event         radius  shortlist
          0 ms  started       00      10
      Timed out: none
      Answer after 20 ms:
        10 at distance 00
      Nearest peers that are still there, but weren't found: none

    At 10000 ms 10 knows 80

    Target 10 from c0 at 10000 ms
          time  event         radius  shortlist
          0 ms  started       00      10
      Timed out: none
      Answer after 20 ms:
        10 at distance 00
      Nearest peers that are still there, but weren't found: none

    At 26570 ms 10 evicted 80 for c0

    At 60000 ms 10 knows c0

    In all: 9 packets (1 slow, 0 repeated), 1 departure, 1 eviction

    """
  with_tool(() => expect_replay("--bits 8 -k 1", text, output))
}

test "a reply to an abandoned search doesn't count for one after the peer returns" with scenarios {
  text = """
    peer 10 knows 80
    peer 80
    at 0ms 80 lags 100ms
    at 0ms 10 finds 81
    at 20ms 80 leaves
    at 30ms 10 leaves
    at 40ms 10 returns
    at 50ms 10 finds 81
    """
  output = """
    Target 81 from 10 at 0 ms
          time  event         radius  shortlist
          0 ms  started       01      80
      Timed out: none
      Abandoned after 30 ms

    Target 81 from 10 at 50 ms
          time  event         radius  shortlist
          0 ms  started       01      80
        500 ms  80 timed out  -       none
      Timed out: 80
      Answer after 500 ms: nobody replied
      Nearest peers that are still there, but weren't found: none

    In all: 3 packets (1 slow, 0 repeated), 2 departures, 0 evictions

    """
  with_tool(() => expect_replay("--bits 8", text, output))
}

test "one peer's searches overlap, and its buckets show who has been quiet" with scenarios {
  text = """
    peer 10 knows c0 11 80
    peer 11
    peer 80
    peer c0
    at 0ms 10 shows
    at 0ms 11 shows
    at 0ms c0 lags 200ms
    at 0ms 10 repeats 5ms
    at 0ms 10 finds ff
    at 50ms 10 repeats 0ms
    at 50ms 10 finds 0
    at 1s 10 shows
    """
  output = """
    At 0 ms 10 knows 11 | c0 80

    At 0 ms 11 knows nobody

    Target 00 from 10 at 50 ms
          time  event         radius  shortlist
          0 ms  started       80      11 80
      Timed out: none
      Answer after 20 ms:
        11 at distance 11
        80 at distance 80
      Nearest peers that are still there, but weren't found: none

    Target ff from 10 at 0 ms
          time  event         radius  shortlist
          0 ms  started       7f      c0 80
      Timed out: none
      Answer after 220 ms:
        c0 at distance 3f
        80 at distance 7f
      Nearest peers that are still there, but weren't found: none

    At 1000 ms 10 knows 11 | 80 c0

    In all: 10 packets (2 slow, 2 repeated), 0 departures, 0 evictions

    """
  with_tool(() => expect_replay("--bits 8 -k 2", text, output))
}

test "a contact that returns just in time for its third ping keeps its place" with scenarios {
  text = """
    peer 10 knows 80
    peer 80
    peer c0 knows 10
    at 0ms 80 leaves
    at 0ms c0 finds 10
    at 1060ms 80 returns
    at 1060ms 80 finds 10
    at 2s 10 shows
    """
  output = """
    Target 10 from c0 at 0 ms
          time  event         radius  shortlist
          0 ms  started       00      10
      Timed out: none
      Answer after 20 ms:
        10 at distance 00
      Nearest peers that are still there, but weren't found: none

    Target 10 from 80 at 1060 ms
          time  event         radius  shortlist
          0 ms  started       -       none
      Timed out: none
      Answer after 0 ms: nobody replied
      Nearest peers that are still there, but weren't found: 10

    At 2000 ms 10 knows 80

    In all: 6 packets (0 slow, 0 repeated), 1 departure, 0 evictions

    """
  with_tool(() => expect_replay("--bits 8 -k 1", text, output))
}

test "a stranger that wins a place stands by its last packet" with scenarios {
  text = """
    peer 10 knows 80 90
    peer 80
    peer 90 knows 10
    peer c0 knows 10
    at 0ms 80 leaves
    at 0ms c0 finds 10
    at 100ms c0 leaves
    at 1s 90 finds 10
    at 2s 10 shows
    """
  output = """
    Target 10 from c0 at 0 ms
          time  event         radius  shortlist
          0 ms  started       00      10
         20 ms  10 replied    80      10 90
      Timed out: none
      Answer after 40 ms:
        10 at distance 00
        90 at distance 80
      Nearest peers that are still there, but weren't found: none

    Target 10 from 90 at 1000 ms
          time  event         radius  shortlist
          0 ms  started       d0      10 c0
         20 ms  10 replied    90      10 80
        500 ms  c0 timed out  90      10 80
        520 ms  80 timed out  00      10
      Timed out: c0, 80
      Answer after 520 ms:
        10 at distance 00
      Nearest peers that are still there, but weren't found: none

    At 1570 ms 10 evicted 80 for c0

    At 2000 ms 10 knows c0 90

    In all: 11 packets (0 slow, 0 repeated), 2 departures, 1 eviction

    """
  with_tool(() => expect_replay("--bits 8 -k 2", text, output))
}

test "a stranded peer is rescued by meeting a live one" with scenarios {
  text = """
    peer 10 knows 80
    peer 80
    peer 8e
    at 0ms 80 leaves
    at 1s 10 meets 8e
    at 20s 10 finds 8f
    """
  output = """
    At 2560 ms 10 evicted 80 for 8e

    Target 8f from 10 at 20000 ms
          time  event         radius  shortlist
          0 ms  started       01      8e
      Timed out: none
      Answer after 20 ms:
        8e at distance 01
      Nearest peers that are still there, but weren't found: none

    In all: 5 packets (0 slow, 0 repeated), 1 departure, 1 eviction

    """
  with_tool(() => expect_replay("--bits 8 -k 1", text, output))
}

test "a search starts from a peer that was met, while its challenge runs" with scenarios {
  text = """
    peer 10 knows 80
    peer 80
    peer 8e
    at 0ms 80 leaves
    at 1s 10 meets 8e
    at 1s 10 finds 8f
    at 2s 10 shows
    """
  output = """
    Target 8f from 10 at 1000 ms
          time  event         radius  shortlist
          0 ms  started       01      8e
      Timed out: none
      Answer after 20 ms:
        8e at distance 01
      Nearest peers that are still there, but weren't found: none

    At 2000 ms 10 knows 80

    At 2560 ms 10 evicted 80 for 8e

    In all: 5 packets (0 slow, 0 repeated), 1 departure, 1 eviction

    """
  with_tool(() => expect_replay("--bits 8 -k 1", text, output))
}

test "a lagging contact keeps its place, whoever is met" with scenarios {
  text = """
    peer 10 knows 80
    peer 80
    peer 8e
    peer 8f
    at 0ms 80 lags 5s
    at 0ms 10 meets 8e
    at 1s 10 meets 8f
    at 1s 10 meets 80
    at 10s 10 shows
    at 10s 10 finds 8f
    """
  output = """
    At 10000 ms 10 knows 80

    Target 8f from 10 at 10000 ms
          time  event         radius  shortlist
          0 ms  started       0f      80
        500 ms  80 timed out  -       none
      Timed out: 80
      Answer after 500 ms: nobody replied
      Nearest peers that are still there, but weren't found: 8f

    In all: 4 packets (2 slow, 0 repeated), 0 departures, 0 evictions

    """
  with_tool(() => expect_replay("--bits 8 -k 1", text, output))
}

test "a stranger that was only met wins the quietest place" with scenarios {
  text = """
    peer 10 knows 80 90
    peer 80
    peer 90
    peer c0
    at 0ms 80 leaves
    at 0ms 10 meets c0
    at 100ms 10 meets 80
    at 2s 10 shows
    """
  output = """
    At 1560 ms 10 evicted 80 for c0

    At 2000 ms 10 knows c0 90

    In all: 3 packets (0 slow, 0 repeated), 1 departure, 1 eviction

    """
  with_tool(() => expect_replay("--bits 8 -k 2", text, output))
}

test "a stranger that was met stands by a packet that it sent since" with scenarios {
  text = """
    peer 10 knows 80 90 a0
    peer 80
    peer 90
    peer a0 knows 10
    peer c0 knows 10
    at 0ms 80 leaves
    at 0ms 10 meets c0
    at 100ms c0 finds 10
    at 200ms c0 leaves
    at 1s a0 finds 10
    at 2s 10 shows
    """
  output = """
    Target 10 from c0 at 100 ms
          time  event         radius  shortlist
          0 ms  started       00      10
         20 ms  10 replied    90      10 90 80
      Timed out: none
      Abandoned after 100 ms

    At 1560 ms 10 evicted 80 for c0

    At 2000 ms 10 knows 90 c0 a0

    Target 10 from a0 at 1000 ms
          time  event         radius  shortlist
          0 ms  started       00      10
         20 ms  10 replied    90      10 90 80
        520 ms  80 timed out  d0      10 90 c0
       1020 ms  c0 timed out  80      10 90
      Timed out: 80, c0
      Answer after 1020 ms:
        10 at distance 00
        90 at distance 80
      Nearest peers that are still there, but weren't found: none

    In all: 14 packets (0 slow, 0 repeated), 2 departures, 1 eviction

    """
  with_tool(() => expect_replay("--bits 8 -k 3", text, output))
}

test "a stranded search carries on from a peer that's met" with scenarios {
  text = """
    peer 10 knows 80
    peer 80
    peer 8e knows 88
    peer 88
    at 0ms 80 leaves
    at 0ms 10 finds 8f
    at 100ms 10 meets 8e
    at 1s 10 shows
    """
  output = """
    Target 8f from 10 at 0 ms
          time  event         radius  shortlist
          0 ms  started       0f      80
        100 ms  8e met        0f      8e 80
        120 ms  8e replied    0f      8e 88 80
        500 ms  80 timed out  07      8e 88
      Timed out: 80
      Answer after 500 ms:
        8e at distance 01
        88 at distance 07
      Nearest peers that are still there, but weren't found: none

    At 1000 ms 10 knows 80 8e 88

    In all: 5 packets (0 slow, 0 repeated), 1 departure, 0 evictions

    """
  with_tool(() => expect_replay("--bits 8", text, output))
}

test "a peer that's met is the quietest contact, isn't told, and is forgotten at a restart"
    with scenarios {
  text = """
    peer 10 knows 80 c0
    peer 80
    peer c0
    peer 8e
    peer 11
    at 0ms 10 meets 8e
    at 0ms 10 meets 80
    at 0ms 10 meets 11
    at 0ms 10 shows
    at 1s 8e shows
    at 1s 10 leaves
    at 2s 10 returns
    at 2s 10 shows
    """
  output = """
    At 0 ms 10 knows 11 | 8e 80 c0

    At 1000 ms 8e knows nobody

    At 2000 ms 10 knows 80 c0

    In all: 0 packets (0 slow, 0 repeated), 1 departure, 0 evictions

    """
  with_tool(() => expect_replay("--bits 8", text, output))
}

test "meeting a peer isn't a reply, and doesn't undo its timeout" with scenarios {
  text = """
    peer 10 knows 80
    peer 80
    peer 8e
    at 0ms 80 leaves
    at 0ms 8e leaves
    at 0ms 10 finds 8f
    at 400ms 10 meets 8e
    at 600ms 80 returns
    at 600ms 10 meets 80
    """
  output = """
    Target 8f from 10 at 0 ms
          time  event         radius  shortlist
          0 ms  started       0f      80
        400 ms  8e met        0f      8e 80
        500 ms  80 timed out  01      8e
        900 ms  8e timed out  -       none
      Timed out: 80, 8e
      Answer after 900 ms: nobody replied
      Nearest peers that are still there, but weren't found: 80

    In all: 2 packets (0 slow, 0 repeated), 2 departures, 0 evictions

    """
  with_tool(() => expect_replay("--bits 8", text, output))
}

test "a meeting reaches every running search, with a row if it gets on the shortlist"
    with scenarios {
  text = """
    peer 10 knows 80
    peer 80
    peer 20
    at 0ms 80 lags 200ms
    at 0ms 10 finds 81
    at 30ms 10 finds 21
    at 40ms 10 finds 22
    at 50ms 10 meets 20
    """
  output = """
    Target 21 from 10 at 30 ms
          time  event         radius  shortlist
          0 ms  started       a1      80
         20 ms  20 met        01      20
      Timed out: none
      Answer after 40 ms:
        20 at distance 01
      Nearest peers that are still there, but weren't found: none

    Target 22 from 10 at 40 ms
          time  event         radius  shortlist
          0 ms  started       a2      80
         10 ms  20 met        02      20
      Timed out: none
      Answer after 30 ms:
        20 at distance 02
      Nearest peers that are still there, but weren't found: none

    Target 81 from 10 at 0 ms
          time  event         radius  shortlist
          0 ms  started       01      80
      Timed out: none
      Answer after 220 ms:
        80 at distance 01
      Nearest peers that are still there, but weren't found: none

    In all: 10 packets (3 slow, 0 repeated), 0 departures, 0 evictions

    """
  with_tool(() => expect_replay("--bits 8 -k 1", text, output))
}

test "a peer is asked for its next page, and stays in the answer if that times out" with scenarios {
  text = """
    peer 10 knows 80
    peer 80 knows 8e 8c 82
    peer 8e
    peer 8c
    peer 82
    at 0ms 8e leaves
    at 0ms 8c leaves
    at 0ms 10 finds 8f
    at 1s 10 finds 8f
    at 1100ms 80 leaves
    """
  output = """
    Target 8f from 10 at 0 ms
          time  event         radius  shortlist
          0 ms  started       0f      80
         20 ms  80 replied    03      8e 8c
        520 ms  8e timed out  0f      8c 80
        520 ms  8c timed out  0f      80
        540 ms  80 replied    0f      82 80
      Timed out: 8e, 8c
      Answer after 560 ms:
        82 at distance 0d
        80 at distance 0f
      Nearest peers that are still there, but weren't found: none

    Target 8f from 10 at 1000 ms
          time  event         radius  shortlist
          0 ms  started       0f      82 80
         20 ms  80 replied    03      8e 8c
        520 ms  8e timed out  0d      8c 82
        520 ms  8c timed out  0f      82 80
       1020 ms  80 timed out  0f      82 80
      Timed out: 8e, 8c, 80 (replied earlier)
      Answer after 1020 ms:
        82 at distance 0d
        80 at distance 0f
      Nearest peers that are still there, but weren't found: none

    In all: 15 packets (0 slow, 0 repeated), 3 departures, 0 evictions

    """
  with_tool(() => expect_replay("--bits 8 -k 2", text, output))
}

test "meeting a stranger whose own query began its challenge doesn't help a search meanwhile"
    with scenarios {
  text = """
    peer 10 knows 80
    peer 80
    peer 8e knows 10
    at 0ms 80 leaves
    at 0ms 8e finds 10
    at 100ms 10 meets 8e
    at 200ms 10 finds 8f
    at 2s 10 finds 8f
    """
  output = """
    Target 10 from 8e at 0 ms
          time  event         radius  shortlist
          0 ms  started       00      10
      Timed out: none
      Answer after 20 ms:
        10 at distance 00
      Nearest peers that are still there, but weren't found: none

    Target 8f from 10 at 200 ms
          time  event         radius  shortlist
          0 ms  started       0f      80
        500 ms  80 timed out  -       none
      Timed out: 80
      Answer after 500 ms: nobody replied
      Nearest peers that are still there, but weren't found: 8e

    At 1570 ms 10 evicted 80 for 8e

    Target 8f from 10 at 2000 ms
          time  event         radius  shortlist
          0 ms  started       01      8e
      Timed out: none
      Answer after 20 ms:
        8e at distance 01
      Nearest peers that are still there, but weren't found: none

    In all: 8 packets (0 slow, 0 repeated), 1 departure, 1 eviction

    """
  with_tool(() => expect_replay("--bits 8 -k 1", text, output))
}

test "a query to a peer that has dropped off the shortlist still counts toward --parallel"
    with scenarios {
  text = """
    peer 10 knows 80
    peer 80
    peer 8e
    at 0ms 80 leaves
    at 0ms 10 finds 8f
    at 1ms 10 meets 8e
    """
  output = """
    Target 8f from 10 at 0 ms
           time  event         radius  shortlist
           0 ms  started       0f      80
           1 ms  8e met        01      8e
      120000 ms  80 timed out  01      8e
      Timed out: 80
      Answer after 120020 ms:
        8e at distance 01
      Nearest peers that are still there, but weren't found: none

    At 360061 ms 10 evicted 80 for 8e

    In all: 6 packets (0 slow, 0 repeated), 1 departure, 1 eviction

    """
  with_tool(() => expect_replay("--bits 8 -k 1 --parallel 1 --timeout 120000ms", text, output))
}

test "a challenge that's begun again after a restart doesn't take over the old timer"
    with scenarios {
  text = """
    peer 10 knows 80
    peer 20 knows 80
    peer 80
    peer 8e
    at 0ms 80 leaves
    at 0ms 10 meets 8e
    at 0ms 10 leaves
    at 0ms 10 returns
    at 0ms 20 meets 8e
    at 0ms 10 meets 8e
    """
  output = """
    At 1560 ms 20 evicted 80 for 8e

    At 1560 ms 10 evicted 80 for 8e

    In all: 7 packets (0 slow, 0 repeated), 2 departures, 2 evictions

    """
  with_tool(() => expect_replay("--bits 8 -k 1", text, output))
}

test "a script's identifiers can use all 64 bits" with scenarios {
  text = """
    peer 0 knows ffffffffffffffff 1
    peer ffffffffffffffff knows 8000000000000000
    peer 8000000000000000
    peer 1
    at 0ms 0 finds 0x8000000000000001
    at 1s 0 shows
    """
  output = """
    Target 8000000000000001 from 0000000000000000 at 0 ms
          time  event                       radius            shortlist
          0 ms  started                     8000000000000000  ffffffffffffffff 0000000000000001
         20 ms  ffffffffffffffff replied    7ffffffffffffffe  8000000000000000 ffffffffffffffff
      Timed out: none
      Answer after 40 ms:
        8000000000000000 at distance 0000000000000001
        ffffffffffffffff at distance 7ffffffffffffffe
      Nearest peers that are still there, but weren't found: none

    At 1000 ms 0000000000000000 knows 0000000000000001 | ffffffffffffffff 8000000000000000

    In all: 6 packets (0 slow, 0 repeated), 0 departures, 0 evictions

    """
  with_tool(() => expect_replay("--bits 64 -k 2", text, output))
}

test "a peer can't meet itself or one that's undeclared, or anyone while it's away" with scenarios {
  with_tool(() => {
    for (lines, message) in [
      ("at 0ms 10 meets 80\nat 0ms 10 meets 10", "line 4: peer 10 can't meet itself"),
      ("at 0ms 10 meets 80\nat 0ms 10 meets 8e", "line 4: peer 8e isn't declared"),
      (
        "at 0ms 10 leaves\nat 0ms 80 meets 10\nat 0ms 10 meets 80",
        "line 5: peer 10 is away, so it can only return",
      ),
    ] {
      expect replay_text("", "peer 10\npeer 80\n{lines}\n")
        == CommandResult { exit_code: 2, stderr: "nearest-peers: {message}\n" }
    }
  })
}

test "--parallel and --timeout apply to a script" with scenarios {
  text = "peer 0 knows 1 2\npeer 1\npeer 2\nat 0s 1 leaves\nat 0s 2 leaves\nat 0s 0 finds 0"
  with_tool(() => {
    expect replay_text("--timeout 7ms", text).stdout.contains("Answer after 7 ms")
    expect replay_text("--timeout 7ms --parallel 1", text).stdout.contains("Answer after 14 ms")
  })
}

test "a script may be empty, and a comment needn't be UTF-8" with scenarios {
  totals = "In all: 0 packets (0 slow, 0 repeated), 0 departures, 0 evictions\n"
  with_tool(() => {
    expect_replay("", "", totals)
    expect replay_text("", concat(["peer 1 # caf", [0xe9]])).stdout == totals
    expect replay_text("", concat(["peer 1\npeer caf", [0xe9]])).stderr.contains("line 2: ")
  })
}

test "a bad script prints nothing, and its first bad line is named" with scenarios {
  with_tool(() => {
    expect replay_text("--bits 8 -k 1", "peer 80\npeer c0\n\npeer 10 knows 80 c0\n")
      == CommandResult {
        exit_code: 2,
        stderr: "nearest-peers: line 4: contact c0 doesn't fit, as its bucket holds only 1\n",
      }

    expect replay_text("", "peer 10\nat 0ms 10 shows\nat 1s 10 leaves\nat 2s 10 finds 8f\n")
      == CommandResult {
        exit_code: 2,
        stderr: "nearest-peers: line 4: peer 10 is away, so it can only return\n",
      }
  })
}

test "a CR that isn't followed by LF makes its line bad, even in a comment" with scenarios {
  with_tool(() => {
    for (text, number) in [
      ("# incident\rpeer 10\rat 0ms 10 shows\r", 1),
      ("peer 10\r\nat 0ms 10 shows # then\rat 1s 10 shows\r\n", 2),
      ("peer 10 knows 80\npeer 80\r", 2),
    ] {
      expect replay_text("", text) == CommandResult {
        exit_code: 2,
        stderr: "nearest-peers: line {number}: a CR isn't followed by LF, and only LF ends a line\n",
      }
    }
  })
}

test "a script that can't be read is named" with scenarios {
  with_tool(() => {
    expect run_command("--script lost.txt") == CommandResult {
      exit_code: 2,
      stderr: "nearest-peers: \"lost.txt\": no such file or folder\n",
    }
  })
}

test "a script can't go with targets or a random network's options, even at their defaults"
    with scenarios {
  with_tool(() => {
    write_file("incident.txt", "peer 10\n")
    for (given, named) in [
      ("--seed 1", "--seed"),
      ("--peers=500 --bits 5", "--peers"),
      ("--departures 20", "--departures"),
      ("--slow 10", "--slow"),
      ("--slow-delay 1s", "--slow-delay"),
      ("--repeats 10 fffff", "TARGET fffff, --repeats"),
    ] {
      expect_refusal(
        "--script incident.txt {given}",
        "--script has its own targets and network, so it can't be used with {named}",
      )
    }
  })
}
