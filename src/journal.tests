// With so few peers, one shortlist often shares some with the next.
test "a journal gives back the steps that it was given" (
  target: u8,
  drawn: List<(Cause, List<u8>)>,
) {
  var journal = Journal(u64(target)), steps = List<Step>()
  for at, (cause, peers) in drawn {
    shortlist =
      Set.of(peers.map(peer => u64(peer % 16))).keys().sorted_by(peer => peer ^ u64(target))
    step = Step { elapsed: 1ms * at, cause, shortlist }
    journal.add(step)
    steps.push(step)
  }

  expect journal.steps() == steps
}

test "a step takes room only for the peers that joined or left the shortlist" {
  var journal = Journal(0)
  shortlists: List<List<Id>> = [[1, 2, 3], [1, 2, 3], [1, 3, 4]]
  for shortlist in shortlists {
    journal.add(Step { elapsed: 0s, cause: :started, shortlist })
  }

  expect journal.changes == [1, 2, 3, 2, 4]
}
