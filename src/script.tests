// Identifiers have 8 bits, and a bucket holds 2 contacts.
fn read(text: Str) -> Script { parse(text, 8, 2) }

fn complaint(text: Str) -> Text {
  _ = read(text) catch e { return "line {e.number}: {e.reason}" }
  "none"
}

test "a script has its peers' contacts and its cues, in the order given" {
  script = read("""
    peer 10 knows c0 11 80
    peer 11
    peer 80
    peer c0 knows 10
    at 0ms 10 finds 8f
    at 0ms 80 lags 1s
    at 5ms 80 repeats 0ms
    at 5ms 80 leaves
    at 1m 80 returns
    at 1m 80 shows
    at 1m 80 meets 0xC0
    """)
  expect script.peers.keys() == [0x10, 0x11, 0x80, 0xc0]
  expect script.peers[0x10] == [0xc0, 0x11, 0x80] and script.peers[0x11].is_empty()
  expect script.cues == [
    Cue { at: 0ms, peer: 0x10, act: :finds(0x8f) },
    Cue { at: 0ms, peer: 0x80, act: :lags(1s) },
    Cue { at: 5ms, peer: 0x80, act: :repeats(0ms) },
    Cue { at: 5ms, peer: 0x80, act: :leaves },
    Cue { at: 1m, peer: 0x80, act: :returns },
    Cue { at: 1m, peer: 0x80, act: :shows },
    Cue { at: 1m, peer: 0x80, act: :meets(0xc0) },
  ]
}

test "spacing, comments, line endings and the spelling of an identifier don't matter" {
  expect read("# peer 1\r\n\r\n \t\n\tpeer  0xAb\tknows 00c # 1\r\npeer C#\nat 0 AB shows")
    == read("peer ab knows c\npeer c\nat 0ms ab shows\n")
  expect read("") == Script {}
}

// A CR can go anywhere: in a word, in a comment, on a blank line, before an LF or at the very end.
test "a CR either belongs to an LF, or its line is blamed for it" (places: List<u8>) {
  clean = "# incident\npeer 1\n\npeer 2 knows 1\nat 0s 1 shows # then\nat 1s 2 shows\n"
  var text: Text = clean
  for place in places.first_items(3) { text.insert(Int(place) % (text.size + 1), "\r") }

  positions = List.filled_by(text.size, at => at)
  stray = positions.first_where(at => text[at] == '\r' and text.get(at + 1) != '\n')
  if stray is some(at) {
    number = text[..at].count("\n") + 1
    expect complaint(text) == "line {number}: a CR isn't followed by LF, and only LF ends a line"
  } else {
    expect read(text) == read(clean)
  }
}

test "a stray CR makes its line bad even in a comment" {
  (text, number) = each(
    ("# incident\rpeer 10\rat 0ms 10 shows\r", 1),
    ("peer 10\r\nat 0ms 10 shows # then\rat 1s 10 shows\r\n", 2),
  )
  expect complaint(text) == "line {number}: a CR isn't followed by LF, and only LF ends a line"
}

test "a time is written as for --timeout" {
  (word, time) = each(("0", 0s), ("1.5s", 1500ms), ("2000us", 2ms), ("1h30m", 90m), ("1d", 24h))
  expect read("peer 1\nat {word} 1 lags {word}").cues
    == [Cue { at: time, peer: 1, act: :lags(time) }]
}

test "a time has to be whole milliseconds from 0 to 24h, wherever it is" {
  (word, reason) = each(
    ("5", "a length of time, such as 250ms, 30s or 1h30m"),
    ("--help", "a length of time, such as 250ms, 30s or 1h30m"),
    ("1.0001ms", "a length of time, such as 250ms, 30s or 1h30m"),
    ("1.5ms", "a whole number of milliseconds"),
    ("-1ms", "a length of time, such as 250ms, 30s or 1h30m"),
    ("24h1ms", "from 0 to 24h"),
  )
  line = each("at {word} 1 shows", "at 0s 1 lags {word}", "at 0s 1 repeats {word}")
  expect complaint("peer 1\n{line}") == "line 2: time {word} isn't {reason}"
}

test "an identifier has to be hexadecimal and fit in --bits, wherever it is" {
  (word, reason) = each(
    ("100", "is wider than --bits"),
    ("0x", "isn't a hexadecimal number of up to 64 bits"),
    ("10000000000000000", "isn't a hexadecimal number of up to 64 bits"),
  )
  line = each(
    "peer {word}",
    "peer 2 knows {word}",
    "at 0s {word} shows",
    "at 0s ff finds {word}",
    "at 0s ff meets {word}",
  )
  expect complaint("peer ff\n{line}") == "line 2: identifier {word} {reason}"
}

test "a malformed line is refused" {
  line = each(
    "peer",
    "Peer 2",
    "peer 2 1",
    "peer 2 knows",
    "peer\u{c}2",
    "at 0s 1",
    "at 0s 1 waits",
    "at 0s 1 finds",
    "at 0s 1 finds 2 3",
    "at 0s 1 meets",
    "at 0s 1 meets 2 3",
    "at 0s 1 leaves now",
    "at 0s 1 lags 1 s",
  )
  expect complaint("peer 1\n\n# Every line is counted.\n{line}").starts_with("line 4: expected `")
}

expect complaint("peer 1\nat 0s 1 shows\npeer 2") == "line 3: `peer` lines have to come first"

expect complaint("peer 1\nat 1s 1 shows\nat 999ms 1 shows")
  == "line 3: time 999ms is earlier than the one before it"

expect complaint("peer 1\npeer 01") == "line 2: peer 01 is declared twice"
expect complaint("peer 1 knows 2") == "line 1: peer 2 isn't declared"
expect complaint("peer 1\nat 0s 2 shows") == "line 2: peer 2 isn't declared"
expect complaint("peer 1 knows 0x1") == "line 1: peer 1 can't know itself"
expect complaint("peer 1 knows a A\npeer a") == "line 1: contact A is given twice"
expect complaint("peer 1\nat 0s 1 meets 0x01") == "line 2: peer 1 can't meet itself"
expect complaint("peer 1\nat 0s 1 meets 2") == "line 2: peer 2 isn't declared"

test "each bucket holds only so many contacts" {
  others = "peer 1\npeer 4\npeer 5\npeer 6\npeer 8"
  expect complaint("peer 0 knows 4 1 5 8\n{others}") == "none"
  expect complaint("peer 0 knows 4 1 5 6\n{others}")
    == "line 1: contact 6 doesn't fit, as its bucket holds only 2"
}

test "a peer can return if it's away, and do anything else if it isn't" {
  action = each("finds 1", "meets 2", "leaves", "lags 1s", "repeats 1s", "shows")
  left = "peer 1\npeer 2\nat 0s 1 leaves\n"
  expect complaint("{left}at 0s 1 {action}") == "line 4: peer 1 is away, so it can only return"
  expect complaint("{left}at 0s 2 meets 1") == "none"
  expect complaint("{left}at 0s 2 returns") == "line 4: peer 2 can't return, as it's present"
  expect complaint("{left}at 0s 1 returns\nat 0s 1 {action}") == "none"
}

test "the first bad line is blamed, even if it takes the whole script to tell that it's bad" {
  expect complaint("peer 1 knows 2\nnonsense\npeer 3").starts_with("line 1:")
  expect complaint("peer 1 knows 2\nnonsense\npeer 2").starts_with("line 2:")
  expect complaint("peer 1 knows 2\npeer 2 knows").starts_with("line 2:")
  expect complaint("peer 1 knows 2\npeer 2\r").starts_with("line 2: a CR")
  expect complaint("peer 1 knows 2\n# next\rpeer 2\n") == "line 1: peer 2 isn't declared"
  expect complaint("peer 1 knows 2\nat 0s 1 shows\npeer 2").starts_with("line 3:")
  expect complaint("peer 1\nat 0s 2 shows\npeer 2").starts_with("line 2:")
  expect complaint("peer 1\nat 0s 1 meets 2\npeer 2").starts_with("line 2:")
}
