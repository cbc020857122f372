// Keeps a running search's steps in little memory. In an outage, thousands of searches run at once,
// each for thousands of steps, and a step seldom changes more than two peers on the shortlist. So
// only those are kept.
import ./ids { Id, distance }
import ./network { Step }
import ./node { Cause }

// `changed` is how many peers joined or left the shortlist.
data Entry { elapsed: Duration, cause: Cause, changed: Size }

pub type Journal {
  target: Id,
  entries: List<Entry> = [],
  changes: List<Id> = [],    // Each entry's peers, one entry after another.
  shortlist: List<Id> = [],  // That of the latest step.
}

pub fn Journal.new(target: Id) -> Journal { Journal { target } }

// The step's shortlist has to be nearest first.
pub fn Journal.add(edit self, take step: Step) {
  changed = in_just_one(@shortlist, step.shortlist, @target)
  @entries.push(Entry { elapsed: step.elapsed, cause: step.cause, changed: changed.size })
  @changes.extend(changed)
  @shortlist = take step.shortlist
}

pub fn Journal.steps(self) -> List<Step> {
  var steps = List<Step>(), shortlist = List<Id>(), done = 0
  for entry in @entries {
    shortlist = in_just_one(shortlist, @changes[done..done + entry.changed], @target)
    done += entry.changed
    steps.push(Step { elapsed: entry.elapsed, cause: entry.cause, shortlist })
  }

  steps
}

// The peers that are in just one of two lists. All three are nearest first. Given two shortlists,
// this is what changed, and given a shortlist and what changed, it's the next shortlist.
fn in_just_one(left: [Id], right: [Id], target: Id) -> List<Id> {
  var peers = List<Id>(), i = 0, j = 0
  while i < left.size and j < right.size {
    if left[i] == right[j] {
      i += 1
      j += 1
    } else if distance(left[i], target) < distance(right[j], target) {
      peers.push(left[i])
      i += 1
    } else {
      peers.push(right[j])
      j += 1
    }
  }

  peers.extend(left[i..])
  peers.extend(right[j..])
  peers
}
