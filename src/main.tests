// The command line, tried on the real main. The tests in replays/ show whole scripts with their
// output, and script.tests has each rule for reading a script.
import server/scenarios { CommandResult, run_command, write_file }
import ./command { replay_text, with_tool }

// Searching a random network

// With all eight identifiers in use and no faults, the answers can be worked out by hand. The
// searcher is 5, so it's left out of the second.
test "each target gets its nearest peers, in order" with scenarios {
  with_tool(() => {
    ran = run_command("--peers 8 --bits 3 -k 3 --departures 0 --slow 0 --repeats 0 2 0x4")
    expect ran.exit_code == 0 and ran.stderr == ""
    expect ran.stdout.starts_with("Searching from 5 in a network of 8 peers\n\nTarget 2\n")
    expect ran.stdout.lines().filter(line => line.contains("Target") or line.contains("distance"))
      == [
        "Target 2",
        "    2 at distance 0",
        "    3 at distance 1",
        "    0 at distance 2",
        "Target 4",
        "    4 at distance 0",
        "    6 at distance 2",
        "    7 at distance 3",
      ]
  })
}

// What the command lists as not found, for each target.
fn missed(arguments: Str) -> List<Text> {
  label = "  Nearest peers that are still there, but weren't found: "
  run_command(arguments).stdout
    .lines()
    .filter_map(line => line.strip_prefix(label).map(ids => "{ids}"))
}

// This is the same network as above. No reply can come within 1 ms.
test "each target's nearest peers are listed as not found, if they were too slow" with scenarios {
  with_tool(() => {
    network = "--peers 8 --bits 3 -k 3 --departures 0 --slow 0"
    expect missed("{network} 2 4") == ["none", "none"]
    expect missed("{network} --timeout 1ms 2 4") == ["2 3 0", "4 6 7"]
  })
}

// scenario.tests shows why each of these runs misses its peers.
test "peers are also listed if nobody named them, or one in the answer has left" with scenarios {
  with_tool(() => {
    network = "--peers 16 --bits 4 -k 2 --departures 50 --slow 0 --repeats 0"
    expect missed("{network} --seed 8 0") == ["3 4"]
    expect missed("{network} --seed 2 f") == ["a"]
  })
}

test "a seeded run with every fault prints just what it always has" with scenarios {
  output = """
    Searching from 5a in a network of 40 peers

    Target 8f
          time  event         radius  shortlist
          0 ms  started       5d      96 dc d2
         59 ms  d2 replied    35      97 96 ba
        110 ms  ba replied    19      9e 97 96
        610 ms  9e timed out  22      97 96 ad
      Timed out: 9e
      Answer after 677 ms:
        97 at distance 18
        96 at distance 19
        ad at distance 22
      Nearest peers that are still there, but weren't found: none

    Target 00
          time  event         radius  shortlist
          0 ms  started       3b      17 18 3b
         86 ms  18 replied    18      0b 17 18
        500 ms  17 timed out  1e      0b 18 1e
        500 ms  3b timed out  1e      0b 18 1e
      Timed out: 17, 3b
      Answer after 551 ms:
        0b at distance 0b
        18 at distance 18
        1e at distance 1e
      Nearest peers that are still there, but weren't found: none

    In all: 52 packets (11 slow, 21 repeated), 15 departures, 2 evictions

    """
  network = "--peers 40 --bits 8 -k 3 --departures 40 --slow 30 --repeats 30 --seed 7"
  with_tool(() => {
    expect run_command("{network} 8f 0") == CommandResult { exit_code: 0, stdout: output }
  })
}

test "a seed repeats its run, and another seed doesn't" with scenarios {
  with_tool(() => {
    first = run_command("--peers 30 --seed 7 beef")
    expect run_command("--peers 30 --seed 7 BEEF") == first
    expect run_command("--peers 30 --seed 8 beef") != first
  })
}

test "each fault's option reaches the network" with scenarios {
  with_tool(() => {
    expect run_command("--peers 2 --departures 0 --slow 0 --repeats 100 1").stdout
      .ends_with("In all: 3 packets (0 slow, 3 repeated), 0 departures, 0 evictions\n")
    late = run_command("--peers 2 --slow 100 --slow-delay 1h --repeats 0 --timeout 70ms 1").stdout
    expect late.contains("Answer after 70 ms: nobody replied\n")
    expect late.ends_with("In all: 2 packets (1 slow, 0 repeated), 0 departures, 0 evictions\n")
    expect run_command("--peers 2 --slow 100 --slow-delay 1ms --timeout 101ms 1").stdout
      .contains("Timed out: none\n")
    expect run_command("--peers 11 --departures 50 1").stdout.contains(" 5 departures")
  })
}

// No reply can come within 1 ms, so the three contacts time out in rounds.
test "--parallel sets how many peers are asked at once" with scenarios {
  with_tool(() => {
    for (parallel, rounds) in [(1, 3), (2, 2), (3, 1)] {
      expect run_command("--peers 4 --timeout 1ms --parallel {parallel} 1").stdout
        .contains("Answer after {rounds} ms: nobody replied")
    }
  })
}

test "a target can use all 64 bits" with scenarios {
  with_tool(() => {
    expect run_command("--peers 3 --bits 64 ffffffffffffffff").stdout
      .contains("Target ffffffffffffffff\n")
  })
}

// Replaying a script

test "--parallel and --timeout apply to a script" with scenarios {
  text = "peer 0 knows 1 2\npeer 1\npeer 2\nat 0s 1 leaves\nat 0s 2 leaves\nat 0s 0 finds 0"
  with_tool(() => {
    expect replay_text("--timeout 7ms", text).stdout.contains("Answer after 7 ms")
    expect replay_text("--timeout 7ms --parallel 1", text).stdout.contains("Answer after 14 ms")
  })
}

test "a script may be empty, and a comment needn't be UTF-8" with scenarios {
  totals = "In all: 0 packets (0 slow, 0 repeated), 0 departures, 0 evictions\n"
  with_tool(() => {
    expect replay_text("", "") == CommandResult { exit_code: 0, stdout: totals }
    expect replay_text("", concat(["peer 1 # caf", [0xe9]])).stdout == totals
    expect replay_text("", concat(["peer 1\npeer caf", [0xe9]])).stderr.contains("line 2: ")
  })
}

// Refusals

fn expect_refusal(arguments: Str, message: Str) {
  expect run_command(arguments)
    == CommandResult { exit_code: 2, stderr: "nearest-peers: {message} (see --help)\n" }
}

test "a wrong command line is refused" with scenarios {
  with_tool(() => {
    for options in ["", "-k 0", "--seed x", "--timeout x", "--bits 2"] {
      expect_refusal(options, "too few arguments for TARGET...: expected at least 1")
    }

    expect_refusal("--script incident.txt -k 0", "--bucket-size must be at least 1")
    expect_refusal("--bogus", "unknown option --bogus")
    for target in ["xyz", "0x", "10000000000000000"] {
      expect_refusal(target, "TARGET must be a hexadecimal number of up to 64 bits")
    }

    expect_refusal("10000", "a target is wider than --bits")
    expect_refusal(
      "--bits 4 --peers 17 1",
      "there are more --peers than identifiers of that many --bits",
    )
    expect_refusal("--timeout 0s 1", "--timeout: must be from 1ms to 1h")
    expect_refusal("--slow-delay 2h 1", "--slow-delay: must be from 0s to 1h")
    expect_refusal("--slow 101 1", "--slow must be 0 to 100")
    expect_refusal("-k 0 1", "--bucket-size must be at least 1")
  })
}

test "a script can't go with targets or a random network's options, even at their defaults"
    with scenarios {
  with_tool(() => {
    write_file("incident.txt", "peer 10\n")
    for (given, named) in [
      ("--seed 1", "--seed"),
      ("--peers=500 --bits 5", "--peers"),
      ("--departures 20", "--departures"),
      ("--slow 10", "--slow"),
      ("--slow-delay 1s", "--slow-delay"),
      ("--repeats 10 fffff", "TARGET fffff, --repeats"),
    ] {
      expect_refusal(
        "--script incident.txt {given}",
        "--script has its own targets and network, so it can't be used with {named}",
      )
    }
  })
}

test "a script that can't be read is named" with scenarios {
  with_tool(() => {
    expect run_command("--script lost.txt") == CommandResult {
      exit_code: 2,
      stderr: "nearest-peers: \"lost.txt\": no such file or folder\n",
    }
  })
}

// These show what only the command can: that -k and the file's last byte reach the reader, and that
// the good lines above a bad one print nothing.
test "a bad script prints nothing, and its first bad line is named" with scenarios {
  with_tool(() => {
    for (options, text, message) in [
      (
        "--bits 8 -k 1",
        "peer 80\npeer c0\n\npeer 10 knows 80 c0\n",
        "line 4: contact c0 doesn't fit, as its bucket holds only 1",
      ),
      (
        "",
        "peer 10 knows 80\npeer 80\r",
        "line 2: a CR isn't followed by LF, and only LF ends a line",
      ),
      (
        "",
        "peer 10\nat 0ms 10 shows\nat 1s 10 leaves\nat 2s 10 finds 8f\n",
        "line 4: peer 10 is away, so it can only return",
      ),
    ] {
      expect replay_text(options, text)
        == CommandResult { exit_code: 2, stderr: "nearest-peers: {message}\n" }
    }
  })
}
