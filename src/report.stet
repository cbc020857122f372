// Turns searches and a script's other reports into the text that the command prints.
import ./ids { Bits, Id, distance }
import ./network { Step, Tally, Trace }
import ./replay { Report, Start }

// This is enough for most searches, so that their timelines line up with each other too.
const min_time_width = 8

const hex_digits = "0123456789abcdef"

// Every identifier and distance is padded to the same width, so that they line up and sort as text.
pub fn hex(id: Id, bits: Bits) -> Text { id.hex(bits.ceil_div(4)) }

// A search in a random network. `nearest` is the true nearest peers, which only the simulator
// knows.
pub fn search(target: Id, trace: Trace, nearest: [Id], bits: Bits) -> Text {
  "Target {hex(target, bits)}\n" + finished(target, trace, nearest, bits)
}

pub fn replayed(report: Report, bits: Bits) -> Text {
  match report {
    :answered(start, trace, nearest) =>
      heading(start, bits) + finished(start.target, trace, nearest, bits)
    :abandoned(start, steps, after) => heading(start, bits)
      + progress(start.target, steps, bits)
      + "  Abandoned after {after.ms()} ms\n"
    :evicted(at, peer, contact, stranger) =>
      "At {at.ms()} ms {hex(peer, bits)} evicted {hex(contact, bits)} for {hex(stranger, bits)}\n"
    :buckets(at, peer, contacts) => {
      listed = contacts.map(bucket => spaced(bucket, bits)).join(" | ")
      known = if contacts.is_empty() { "nobody" } else { listed }
      "At {at.ms()} ms {hex(peer, bits)} knows {known}\n"
    }
  }
}

fn heading(start: Start, bits: Bits) -> Text {
  "Target {hex(start.target, bits)} from {hex(start.searcher, bits)} at {start.at.ms()} ms\n"
}

// All that's said of a search that has ended, below its heading.
fn finished(target: Id, trace: Trace, nearest: [Id], bits: Bits) -> Text {
  progress(target, trace.steps, bits)
    + answer(target, trace, bits)
    + accuracy(trace.answer, nearest, bits)
}

fn progress(target: Id, steps: [Step], bits: Bits) -> Text {
  timeline(target, steps, bits) + "  Timed out: {timeouts(steps, bits)}\n"
}

// Has a row for each timeout, and for each reply or meeting that changed the shortlist. The radius
// is the distance of the farthest peer on the list.
fn timeline(target: Id, steps: [Step], bits: Bits) -> Text {
  last = steps.last() else panic("a search has at least its start")
  time_width = max(time(last).size, min_time_width)
  var text = row("time".pad_start(time_width), "event", "radius", "shortlist", bits)
  for at, step in steps {
    event = match step.cause {
      :started => "started"
      :timed_out(peer) => "{hex(peer, bits)} timed out"
      :replied(peer) => {
        if at > 0 and step.shortlist == steps[at - 1].shortlist { continue }
        "{hex(peer, bits)} replied"
      }
      :met(peer) => {
        if not step.shortlist.has(peer) { continue }
        "{hex(peer, bits)} met"
      }
    }

    radius = step.shortlist.last().map(peer => hex(distance(peer, target), bits)) else "-"
    shortlist = or_none(spaced(step.shortlist, bits))
    text.add(row(time(step).pad_start(time_width), event, radius, shortlist, bits))
  }

  text
}

fn time(step: Step) -> Text { "{step.elapsed.ms()} ms" }

fn row(padded_time: Str, event: Str, radius: Str, shortlist: Str, bits: Bits) -> Text {
  digits = hex(0, bits).size
  padded_event = event.pad_end(digits + " timed out".size)
  padded_radius = radius.pad_end(max(digits, "radius".size))
  "  {padded_time}  {padded_event}  {padded_radius}  {shortlist}\n"
}

// Names each peer that timed out once. One that also replied may be in the answer, so it says so.
fn timeouts(steps: [Step], bits: Bits) -> Text {
  var notes = Map<Id, Text>(), replied = Set<Id>()
  for step in steps {
    match step.cause {
      :started | :met(_) => {}
      :timed_out(peer) => notes[peer] = if replied.has(peer) { " (replied earlier)" } else { "" }
      :replied(peer) => {
        replied.add(peer)
        if notes.has(peer) { notes[peer] = " (replied late)" }
      }
    }
  }

  or_none(notes.map((peer, note) => "{hex(peer, bits)}{note}").join(", "))
}

fn answer(target: Id, trace: Trace, bits: Bits) -> Text {
  last = trace.steps.last() else panic("a search has at least its start")
  var text = "  Answer after {time(last)}:"
  text.add(if trace.answer.is_empty() { " nobody replied\n" } else { "\n" })
  for peer in trace.answer {
    text.add("    {hex(peer, bits)} at distance {hex(distance(peer, target), bits)}\n")
  }

  text
}

// Compares an answer with the true nearest peers.
fn accuracy(found: [Id], nearest: [Id], bits: Bits) -> Text {
  missed = spaced(nearest.filter(peer => not found.has(peer)), bits)
  "  Nearest peers that are still there, but weren't found: {or_none(missed)}\n"
}

pub fn totals(tally: Tally) -> Text {
  packets = tally.packets.with_noun("packet", "packets")
  faults = "{tally.slow.with_commas()} slow, {tally.repeated.with_commas()} repeated"
  departures = tally.departures.with_noun("departure", "departures")
  evictions = tally.evictions.with_noun("eviction", "evictions")
  "In all: {packets} ({faults}), {departures}, {evictions}\n"
}

// Shortlists are most of a large run's output, so this makes no Text for each peer.
fn spaced(peers: [Id], bits: Bits) -> Text {
  if peers.is_empty() { return "" }
  digits = bits.ceil_div(4)
  var text = List.filled(peers.size * (digits + 1) - 1, Ascii(' '))
  for at, peer in peers {
    last = at * (digits + 1) + digits - 1
    for digit in 0..digits {
      text[last - digit] = hex_digits[Int((peer >> (4 * digit)) & 15)]
    }
  }

  Text.of(text)
}

fn or_none(list: Str) -> Text {
  if list.is_empty() { "none" } else { list }
}
