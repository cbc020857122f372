// The command: builds a simulated network and prints a search for each target, or replays a script.
import cli
import io
import system
import ./ids { Bits, Id }
import ./node { Settings }
import ./numbers { Percent, Positive }
import ./replay
import ./report
import ./scenario { Plan }
import ./script { Script }

const program_name: Literal = "nearest-peers"

data Target { id: Id }

Target is Shown {
  fn text(self) -> Text { @id.hex(1) }
}

Target is FromText {
  misfit = "must be a hexadecimal number of up to 64 bits"

  fn read(text: Str) -> Target? { Target { id: try ids.parse(text) } }
}

// These keep the simulated clock, which adds them up, far from the end of its range.
type Timeout = Duration where 1ms <= it <= 1h, "must be from 1ms to 1h"
type Delay = Duration where 0s <= it <= 1h, "must be from 0s to 1h"

// Finds the peers nearest each target in a simulated Kademlia network.
data Options {
  targets: List<Target>,      // identifiers to search for, in hexadecimal
  script: cli.File?,          // replay this network and its faults, in place of random ones
  peers: Positive = 500,      // how many peers join the network
  bits: Bits = 16,            // the width of an identifier
  bucket_size: Positive = 8,  // contacts in a bucket, and peers in an answer
  parallel: Positive = 3,     // queries that a search may have in flight
  timeout: Timeout = 500ms,   // how long a query waits for its reply
  departures: Percent = 20,   // the share of peers that leave
  slow: Percent = 10,         // the share of replies that are held up
  slow_delay: Delay = 1s,     // the longest that a reply is held up
  repeats: Percent = 10,      // the share of packets that arrive twice
  seed: Int = 1,              // the same seed gives the same run
}
  where script is not none or scenario.has_room(bits, peers),
    "there are more --peers than identifiers of that many --bits",
    script is not none or targets.all(target => target.id <= ids.largest_id(bits)),
    "a target is wider than --bits"

Options is cli.Cli {
  targets as "TARGET",
  script as "--script FILE",
  bucket_size as "-k --bucket-size",
  departures as "--departures PERCENT",
  slow as "--slow PERCENT",
  repeats as "--repeats PERCENT"
}

fn Options.settings(self) -> Settings {
  Settings { bucket_size: @bucket_size, parallel: @parallel, query_timeout: @timeout }
}

fn Options.plan(self) -> Plan {
  Plan {
    peers: @peers,
    bits: @bits,
    settings: @settings(),
    departure_percent: @departures,
    slow_percent: @slow,
    slow_delay: @slow_delay,
    repeat_percent: @repeats,
    seed: @seed,
  }
}

fn main() -> u8 {
  options = cli.read<Options>(program_name) catch e { return report_usage(e) }
  if options.script is some(file) { return run_with_script(file.path(), options) }
  run_without_script(options)
}

fn run_without_script(options: Options) -> u8 {
  if options.targets.is_empty() { return report_missing_targets() }
  io.with_stdout(print => print_searches(options.plan(), options.targets, print)) catch e {
    return report_lost_output(e)
  }

  0
}

// Builds a random network, and searches it for each target in turn.
fn print_searches(plan: Plan, targets: [Target], print: fn([u8]) fails io.Error) {
  var made = scenario.prepare(plan)
  peers = plan.peers.with_noun("peer", "peers")
  print("Searching from {report.hex(made.searcher, plan.bits)} in a network of {peers}\n\n")
  for target in targets {
    trace = made.world.search(made.searcher, target.id, plan.settings.bucket_size)
    print(report.search(target.id, trace, made.true_nearest(target.id), plan.bits) + "\n")
  }

  made.world.run_until_quiet()
  print(report.totals(made.world.tally))
}

// Nothing is replayed until the options and the whole script are known to be good.
fn run_with_script(path: Path, options: Options) -> u8 {
  clashes = clashes_with_script(options.targets)
  if not clashes.is_empty() {
    names = system.unquoted_line(clashes.join(", "))
    message: LogLine = "--script has its own targets and network, so it can't be used with {names}"
    return cli.report(cli.invalid(program_name, message))
  }

  contents = io.read(path) catch e { return report_error(2, "{e}") }

  // Bytes that aren't UTF-8 do no harm in a comment, and anywhere else they make a bad line.
  given = script.parse(contents.utf8_lossy(), options.bits, options.bucket_size) catch e {
    return report_error(2, "line {e.number}: {e.reason}")
  }

  io.with_stdout(print => print_replay(given, options.settings(), options.bits, print)) catch e {
    return report_lost_output(e)
  }

  0
}

fn print_replay(given: Script, settings: Settings, bits: Bits, print: fn([u8]) fails io.Error) {
  tally = replay.run(given, settings, each => print(report.replayed(each, bits) + "\n"))
  print(report.totals(tally))
}

const random_options: List<Text> = [
  "--peers",
  "--departures",
  "--slow",
  "--slow-delay",
  "--repeats",
  "--seed",
]

// An option's field can't tell us this, since it may have been given its default value. But `cli`
// takes no abbreviations, and no separate value that looks like an option, so the arguments can.
fn is_given(option: Str) -> Bool { Env.args().any(argument => argument.cut('=').0 == option) }

fn clashes_with_script(targets: [Target]) -> List<Text> {
  targets.map(target => "TARGET {target}") + random_options.filter(name => is_given(name))
}

// Without a script, missing targets are reported ahead of any bad value, as a required operand is.
fn report_usage(error: cli.Error) -> u8 {
  is_bad_value = error.reason is :bad_number | :bad_duration | :invalid
  if is_bad_value and error.operand_count == 0 and not is_given("--script") {
    return report_missing_targets()
  }

  cli.report(error)
}

fn report_missing_targets() -> u8 {
  cli.report(cli.invalid(program_name, "too few arguments for TARGET...: expected at least 1"))
}

fn report_lost_output(error: io.Error) -> u8 {
  report_error(1, "the output is incomplete: {error}")
}

fn report_error(exit_code: u8, message: LogLine) -> u8 {
  io.report(exit_code, "{program_name}: {message}")
}
