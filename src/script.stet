// Reads a script: the peers of a network, and then what each of them does, and when.
import cli
import ./ids { Bits, Id, bucket_index }
import ./numbers { Positive }

pub type Time = Duration where 0s <= it <= 24h

pub type Act =
  | finds(target: Id)
  | meets(other: Id)
  | leaves
  | returns
  | lags(Time)
  | repeats(Time)
  | shows

// An `at` line.
pub data Cue { at: Time, peer: Id, act: Act }

// Only `parse` makes one. So its cues are in order of time, and each is for a peer that's present,
// other than `returns`, which is for one that's away. A peer only meets another of `peers`.
pub type Script {
  pub readonly peers: Map<Id, List<Id>> = Map(),  // Each peer's contacts, quietest first.
  pub readonly cues: List<Cue> = [],
}

pub data BadLine { number: Int, reason: LogLine }

data Mistake { reason: LogLine }

type Reader {
  bits: Bits,
  bucket_size: Positive,
  declared: Set<Id>,  // This includes the peers on lines that haven't been read yet.
  away: Set<Id> = Set(),
  script: Script = Script {},
}

// A line with a CR is bad, but it still has to declare its peer, so that the blame falls there.
const separators = ascii_set(" \t\r")

// Fails at the first bad line.
pub fn parse(text: Str, bits: Bits, bucket_size: Positive) -> Script {
  lines = text.lines()
  words = lines.map(line => words_of(line))
  var reader = Reader { bits, bucket_size, declared: declared_in(words) }
  for index, line in lines {
    number = index + 1
    if line.has('\r') {
      fail BadLine { number, reason: "a CR isn't followed by LF, and only LF ends a line" }
    }

    reader.read_line(words[index]) catch e { fail BadLine { number, reason: e.reason } }
  }

  reader.script
}

fn words_of(line: Str) -> List<Str> {
  line.cut('#').0.split_in(separators).filter(word => not word.is_empty())
}

// A peer may know one that's declared further down. That counts even if the later line is bad, so
// that the blame falls there.
fn declared_in(lines: [List<Str>]) -> Set<Id> {
  Set.of(lines.filter_map(words => if words is ["peer", peer, ..] {
    ids.parse(peer)
  } else {
    none
  }))
}

fn Reader.read_line(edit self, words: [Str]) {
  match words {
    [] => {}
    ["peer", peer] => @read_peer(peer, [])
    ["peer", peer, "knows", _, ..] => @read_peer(peer, words[3..])
    ["at", time, peer, _, ..] => @read_cue(time, peer, words[3..])
    else => fail Mistake {
      reason: "expected `peer ID`, `peer ID knows ID...` or `at TIME PEER ACTION`",
    }
  }
}

fn Reader.read_peer(edit self, name: Str, contact_names: [Str]) {
  if not @script.cues.is_empty() { fail Mistake { reason: "`peer` lines have to come first" } }
  peer = @read_id(name)
  if @script.peers.has(peer) { fail Mistake { reason: "peer {name} is declared twice" } }

  var contacts = Set<Id>(), in_bucket = [0; 64]
  for word in contact_names {
    contact = @read_id(word)
    if contact == peer { fail Mistake { reason: "peer {name} can't know itself" } }
    if not @declared.has(contact) { fail Mistake { reason: "peer {word} isn't declared" } }
    if contacts.has(contact) { fail Mistake { reason: "contact {word} is given twice" } }
    edit taken = in_bucket[bucket_index(peer, contact)]
    if taken == @bucket_size {
      fail Mistake { reason: "contact {word} doesn't fit, as its bucket holds only {@bucket_size}" }
    }

    taken += 1
    contacts.add(contact)
  }

  @script.peers[peer] = contacts.keys()
}

fn Reader.read_cue(edit self, time: Str, name: Str, action: [Str]) {
  at = read_time(time)
  if @script.cues.last() is some(previous) and at < previous.at {
    fail Mistake { reason: "time {time} is earlier than the one before it" }
  }

  peer = @read_declared(name)
  act = @read_act(action)
  if act == :meets(peer) { fail Mistake { reason: "peer {name} can't meet itself" } }
  if act is :returns {
    if not @away.has(peer) {
      fail Mistake { reason: "peer {name} can't return, as it's present" }
    }

    _ = @away.swap_remove(peer)
  } else {
    if @away.has(peer) {
      fail Mistake { reason: "peer {name} is away, so it can only return" }
    }

    if act is :leaves { @away.add(peer) }
  }

  @script.cues.push(Cue { at, peer, act })
}

fn Reader.read_act(self, words: [Str]) -> Act {
  match words {
    ["finds", target] => :finds(@read_id(target))
    ["meets", other] => :meets(@read_declared(other))
    ["leaves"] => :leaves
    ["returns"] => :returns
    ["lags", time] => :lags(read_time(time))
    ["repeats", time] => :repeats(read_time(time))
    ["shows"] => :shows
    else => fail Mistake {
      reason: "expected `finds TARGET`, `meets PEER`, `leaves`, `returns`, `lags TIME`, `repeats TIME` or `shows`",
    }
  }
}

fn Reader.read_declared(self, name: Str) -> Id {
  peer = @read_id(name)
  if not @script.peers.has(peer) { fail Mistake { reason: "peer {name} isn't declared" } }
  peer
}

fn Reader.read_id(self, word: Str) -> Id {
  id = ids.parse(word)
    else fail Mistake { reason: "identifier {word} isn't a hexadecimal number of up to 64 bits" }
  if id > ids.largest_id(@bits) {
    fail Mistake { reason: "identifier {word} is wider than --bits" }
  }

  id
}

// A time is read by the same code as `--timeout`. `time.parse_duration` would round off a fraction
// of a microsecond, where that refuses it.
data TimeOperand { time: Duration }

TimeOperand is cli.Cli { time as "TIME" }

fn read_time(word: Str) -> Time {
  operand = cli.parse<TimeOperand>("script", ["--", word]) catch _ {
    fail Mistake { reason: "time {word} isn't a length of time, such as 250ms, 30s or 1h30m" }
  }

  time = Time.of(operand.time) else fail Mistake { reason: "time {word} isn't from 0 to 24h" }
  if time != time.round_down(1ms) {
    fail Mistake { reason: "time {word} isn't a whole number of milliseconds" }
  }

  time
}
