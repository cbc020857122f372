test "a search shows its timeouts, and the replies that changed its shortlist" {
  steps = [
    Step { elapsed: 0ms, cause: :started, shortlist: [0x31, 0x80] },
    Step { elapsed: 40ms, cause: :replied(0x31), shortlist: [0x12, 0x14] },
    Step { elapsed: 60ms, cause: :replied(0x80), shortlist: [0x12, 0x14] },
    Step { elapsed: 540ms, cause: :timed_out(0x12), shortlist: [0x14, 0x31] },
    Step { elapsed: 540ms, cause: :timed_out(0x14), shortlist: [0x31, 0x80] },
    Step { elapsed: 700ms, cause: :replied(0x14), shortlist: [0x14, 0x31] },
    Step { elapsed: 1040ms, cause: :timed_out(0x31), shortlist: [0x14, 0x31] },
  ]
  expect search(0x10, Trace { steps, answer: [0x14, 0x31] }, [0x12, 0x14], 8) == """
    Target 10
          time  event         radius  shortlist
          0 ms  started       90      31 80
         40 ms  31 replied    04      12 14
        540 ms  12 timed out  21      14 31
        540 ms  14 timed out  90      31 80
        700 ms  14 replied    21      14 31
       1040 ms  31 timed out  21      14 31
      Timed out: 12, 14 (replied late), 31 (replied earlier)
      Answer after 1040 ms:
        14 at distance 04
        31 at distance 21
      Nearest peers that are still there, but weren't found: 12

    """
}

test "a meeting has a row if it changed the shortlist, and isn't taken for a reply" {
  steps = [
    Step { elapsed: 0ms, cause: :started, shortlist: [0x31] },
    Step { elapsed: 5ms, cause: :met(0x80), shortlist: [0x31] },
    Step { elapsed: 9ms, cause: :met(0x12), shortlist: [0x12] },
    Step { elapsed: 509ms, cause: :timed_out(0x12), shortlist: [0x31] },
  ]
  expect progress(0x10, steps, 8).lines() == [
    "      time  event         radius  shortlist",
    "      0 ms  started       21      31",
    "      9 ms  12 met        02      12",
    "    509 ms  12 timed out  21      31",
    "  Timed out: 12",
  ]
}

test "a search with nobody to ask" {
  trace = Trace { steps: [Step { elapsed: 0s, cause: :started, shortlist: [] }], answer: [] }
  expect search(1, trace, [], 5) == """
    Target 01
          time  event         radius  shortlist
          0 ms  started       -       none
      Timed out: none
      Answer after 0 ms: nobody replied
      Nearest peers that are still there, but weren't found: none

    """
}

expect hex(u64.max_value(), 64) == "ffffffffffffffff"

test "a list has each peer as it's written alone" (bits: Bits, drawn: List<Id>) {
  peers = drawn.map(peer => peer & ids.largest_id(bits))
  expect spaced(peers, bits) == peers.map(peer => hex(peer, bits)).join(" ")
}

expect accuracy([1, 4], [1, 2, 3], 4).ends_with("weren't found: 2 3\n")
expect accuracy([1, 4], [1], 4).ends_with("weren't found: none\n")

expect totals(Tally { packets: 9000, slow: 2000, repeated: 3000, departures: 1 })
  == "In all: 9,000 packets (2,000 slow, 3,000 repeated), 1 departure, 0 evictions\n"

test "the columns still line up when a search takes minutes" {
  steps = [
    Step { elapsed: 0ms, cause: :started, shortlist: [0x31] },
    Step { elapsed: 2m, cause: :timed_out(0x31), shortlist: [] },
  ]
  expect timeline(0x10, steps, 8).lines() == [
    "       time  event         radius  shortlist",
    "       0 ms  started       21      31",
    "  120000 ms  31 timed out  -       none",
  ]
}

// The part of a row that begins under this heading.
fn from_column(headings: Str, heading: Str, line: Str) -> Text {
  line[(headings.find_bytes(heading) else panic("it's one of the headings"))..]
}

test "every row's columns are under their headings" (bits: Bits, waits: List<u32>, drawn: Id) {
  peer = drawn & ids.largest_id(bits)
  var steps: List<Step> = [Step { elapsed: 0s, cause: :started, shortlist: [peer] }]
  for wait in waits.sorted() {
    steps.push(Step { elapsed: Duration.from_ms(wait), cause: :timed_out(peer), shortlist: [peer] })
  }

  lines = timeline(0, steps, bits).lines()
  for line in lines[1..] {
    expect from_column(lines[0], "me  event", line).starts_with("ms  ")
    expect from_column(lines[0], "radius", line).starts_with(hex(peer, bits))
    expect from_column(lines[0], "shortlist", line) == hex(peer, bits)
  }
}

test "a script's search is headed by its start, and ends with its answer or its abandonment" {
  start = Start { searcher: 1, target: 0x10, at: 1m }
  steps: List<Step> = [
    Step { elapsed: 0ms, cause: :started, shortlist: [0x31, 0x80] },
    Step { elapsed: 500ms, cause: :timed_out(0x31), shortlist: [0x80] },
  ]
  shared_part = """
    Target 10 from 01 at 60000 ms
          time  event         radius  shortlist
          0 ms  started       90      31 80
        500 ms  31 timed out  90      80
      Timed out: 31

    """
  expect replayed(:abandoned(start, steps, 1.2s), 8) == shared_part + "  Abandoned after 1200 ms\n"
  ending = """
      Answer after 500 ms:
        80 at distance 90
      Nearest peers that are still there, but weren't found: 11

    """
  expect replayed(:answered(start, Trace { steps, answer: [0x80] }, [0x11, 0x80]), 8)
    == shared_part + ending
}

expect replayed(:evicted(1580ms, 1, 8, 0xc), 8) == "At 1580 ms 01 evicted 08 for 0c\n"
expect replayed(:buckets(2s, 1, [[2], [9, 8]]), 8) == "At 2000 ms 01 knows 02 | 09 08\n"
expect replayed(:buckets(0s, 1, []), 8) == "At 0 ms 01 knows nobody\n"
