// The command: builds a simulated network, and prints a search for each target.
import cli
import io
import ./ids { Id }
import ./network { Percent }
import ./report
import ./scenario { Bits, Plan }
import ./search { Positive }

data Target { id: Id }

Target is Shown {
  fn text(self) -> Text { @id.hex(1) }
}

Target is FromText {
  misfit = "must be a hexadecimal number of up to 64 bits"

  fn read(text: Str) -> Target? { Target { id: try ids.parse(text) } }
}

type Targets = List<Target> where it.size > 0

// These keep the simulated clock, which adds them up, far from the end of its range.
type Timeout = Duration where 1ms <= it <= 1h, "must be from 1ms to 1h"
type Delay = Duration where 0s <= it <= 1h, "must be from 0s to 1h"

// Finds the peers nearest each target in a simulated Kademlia network.
data Options {
  targets: Targets,           // identifiers to search for, in hexadecimal
  peers: Positive = 500,      // how many peers join the network
  bits: Bits = 16,            // the width of an identifier
  bucket_size: Positive = 8,  // contacts in a bucket, and peers in an answer
  parallel: Positive = 3,     // queries that a search may have in flight
  timeout: Timeout = 500ms,   // how long a query waits for its reply
  departures: Percent = 20,   // the share of peers that leave
  slow: Percent = 10,         // the share of replies that are held up
  slow_delay: Delay = 1s,     // the longest that a reply is held up
  repeats: Percent = 10,      // the share of packets that arrive twice
  seed: Int = 1,              // the same seed gives the same run
}
  where scenario.has_room(bits, peers),
    "there are more --peers than identifiers of that many --bits",
    targets.all(target => target.id <= scenario.largest_id(bits)), "a target is wider than --bits"

Options is cli.Cli {
  targets as "TARGET",
  bucket_size as "-k --bucket-size",
  departures as "--departures PERCENT",
  slow as "--slow PERCENT",
  repeats as "--repeats PERCENT"
}

fn Options.plan(self) -> Plan {
  Plan {
    peers: @peers,
    bits: @bits,
    bucket_size: @bucket_size,
    parallel: @parallel,
    timeout: @timeout,
    departure_percent: @departures,
    slow_percent: @slow,
    slow_delay: @slow_delay,
    repeat_percent: @repeats,
    seed: @seed,
  }
}

fn run(plan: Plan, targets: [Target], print: fn([u8]) fails io.Error) {
  var made = scenario.prepare(plan)
  peers = plan.peers.with_noun("peer", "peers")
  print("Searching from {report.hex(made.searcher, plan.bits)} in a network of {peers}\n\n")
  for target in targets {
    trace = made.world.search(made.searcher, target.id, plan.bucket_size)
    print(report.search(target.id, trace, plan.bits))
    print(report.accuracy(trace.answer, made.true_nearest(target.id), plan.bits) + "\n")
  }

  made.world.run_until_quiet()
  print(report.totals(made.world.tally))
}

fn main() -> u8 {
  options = cli.read<Options>("nearest-peers") catch e { return cli.report(e) }
  io.with_stdout(print => run(options.plan(), options.targets, print)) catch e {
    return io.report(1, "nearest-peers: the output is incomplete: {e}")
  }

  0
}
