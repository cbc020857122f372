// These tests run the real main on a simulated machine.
import server/scenarios { CommandResult, run_command }

fn with_tool(scene: fn()) { scenarios.run(main, autostart: false, scene) }

// With all eight identifiers in use and no faults, the answers can be worked out by hand. The
// searcher is 5, so it's left out of the second.
test "each target gets its nearest peers, in order" with scenarios {
  with_tool(() => {
    ran = run_command("--peers 8 --bits 3 -k 3 --departures 0 --slow 0 --repeats 0 2 0x4")
    expect ran.exit_code == 0 and ran.stderr == ""
    expect ran.stdout.starts_with("Searching from 5 in a network of 8 peers\n\nTarget 2\n")
    expect ran.stdout.lines().filter(line => line.contains("Target") or line.contains("distance"))
      == [
        "Target 2",
        "    2 at distance 0",
        "    3 at distance 1",
        "    0 at distance 2",
        "Target 4",
        "    4 at distance 0",
        "    6 at distance 2",
        "    7 at distance 3",
      ]
  })
}

// What the command lists as not found, for each target.
fn missed(arguments: Str) -> List<Text> {
  label = "  Nearest peers that are still there, but weren't found: "
  run_command(arguments).stdout
    .lines()
    .filter_map(line => line.strip_prefix(label).map(ids => "{ids}"))
}

// This is the same network as above. No reply can come within 1 ms.
test "each target's nearest peers are listed as not found, if they were too slow" with scenarios {
  with_tool(() => {
    network = "--peers 8 --bits 3 -k 3 --departures 0 --slow 0"
    expect missed("{network} 2 4") == ["none", "none"]
    expect missed("{network} --timeout 1ms 2 4") == ["2 3 0", "4 6 7"]
  })
}

// scenario.tests shows why each of these runs misses its peers.
test "peers are also listed if nobody named them, or one in the answer has left" with scenarios {
  with_tool(() => {
    network = "--peers 16 --bits 4 -k 2 --departures 50 --slow 0 --repeats 0"
    expect missed("{network} --seed 8 0") == ["3 4"]
    expect missed("{network} --seed 2 f") == ["a"]
  })
}

test "a seed repeats its run, and another seed doesn't" with scenarios {
  with_tool(() => {
    first = run_command("--peers 30 --seed 7 beef")
    expect run_command("--peers 30 --seed 7 BEEF") == first
    expect run_command("--peers 30 --seed 8 beef") != first
  })
}

test "each fault's option reaches the network" with scenarios {
  with_tool(() => {
    expect run_command("--peers 2 --departures 0 --slow 0 --repeats 100 1").stdout
      .ends_with("In all: 3 packets (0 slow, 3 repeated), 0 departures, 0 evictions\n")
    late = run_command("--peers 2 --slow 100 --slow-delay 1h --repeats 0 --timeout 70ms 1").stdout
    expect late.contains("Answer after 70 ms: nobody replied\n")
    expect late.ends_with("In all: 2 packets (1 slow, 0 repeated), 0 departures, 0 evictions\n")
    expect run_command("--peers 2 --slow 100 --slow-delay 1ms --timeout 101ms 1").stdout
      .contains("Timed out: none\n")
    expect run_command("--peers 11 --departures 50 1").stdout.contains(" 5 departures")
  })
}

// No reply can come within 1 ms, so the three contacts time out in rounds.
test "--parallel sets how many peers are asked at once" with scenarios {
  with_tool(() => {
    for (parallel, rounds) in [(1, 3), (2, 2), (3, 1)] {
      expect run_command("--peers 4 --timeout 1ms --parallel {parallel} 1").stdout
        .contains("Answer after {rounds} ms: nobody replied")
    }
  })
}

test "a target can use all 64 bits" with scenarios {
  with_tool(() => {
    expect run_command("--peers 3 --bits 64 ffffffffffffffff").stdout
      .contains("Target ffffffffffffffff\n")
  })
}

fn expect_refusal(arguments: Str, message: Str) {
  expect run_command(arguments)
    == CommandResult { exit_code: 2, stderr: "nearest-peers: {message} (see --help)\n" }
}

test "a wrong command line is refused" with scenarios {
  with_tool(() => {
    expect_refusal("", "too few arguments for TARGET...: expected at least 1")
    for target in ["xyz", "0x", "10000000000000000"] {
      expect_refusal(target, "TARGET must be a hexadecimal number of up to 64 bits")
    }

    expect_refusal("10000", "a target is wider than --bits")
    expect_refusal(
      "--bits 4 --peers 17 1",
      "there are more --peers than identifiers of that many --bits",
    )
    expect_refusal("--timeout 0s 1", "--timeout: must be from 1ms to 1h")
    expect_refusal("--slow-delay 2h 1", "--slow-delay: must be from 0s to 1h")
    expect_refusal("--slow 101 1", "--slow must be 0 to 100")
    expect_refusal("-k 0 1", "--bucket-size must be at least 1")
  })
}
