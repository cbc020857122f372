// A full bucket of 1 and 2, in which 9 has challenged 1 at time zero.
fn challenged() -> Bucket {
  var bucket = Bucket(2, 1s)
  for peer in [1, 2, 9] { bucket.hear(u64(peer)) }
  expect bucket.contacts == [1, 2]
  expect bucket.challenge_for_sender(9, 0s) == 1
  bucket
}

test "a contact that's heard from moves to the back" {
  var bucket = Bucket(3, 1s)
  for peer in [1, 2, 3, 1, 1] { bucket.hear(u64(peer)) }
  expect bucket.contacts == [2, 3, 1]
}

test "a contact that ignores three pings gives way to the stranger" {
  var bucket = challenged()
  expect bucket.expire(999ms) is none
  expect bucket.expire(1s) == :ping_again(1)
  expect bucket.expire(2s) == :ping_again(1)
  expect bucket.expire(2999ms) is none
  expect bucket.expire(3s) == :evicted(1, 9)
  expect bucket.contacts == [2, 9]
}

test "a contact that answers any of the pings stays" {
  var bucket = challenged()
  for second in 1..=each(0, 1, 2) { _ = bucket.expire(1s * second) }
  bucket.hear(1)
  expect bucket.expire(1h) is none
  expect bucket.contacts == [2, 1]
}

test "a node that wakes late still sends every ping" {
  var bucket = challenged()
  expect bucket.expire(1h) == :ping_again(1)
  expect bucket.expire(1h) is none
}

test "another contact's answer doesn't save the one that was pinged" {
  var bucket = challenged()
  bucket.hear(2)
  for second in 1..=3 { _ = bucket.expire(1s * second) }
  expect bucket.contacts == [9, 2]
}

test "a stranger that wins a place stands by its last packet, even among those of one instant" {
  cases: List<(List<Id>, List<Id>)> = [
    ([], [2, 3, 9]),
    ([2], [3, 9, 2]),
    ([2, 2, 8], [3, 9, 2]),
    ([3, 2], [9, 3, 2]),
    ([3, 9, 2], [3, 9, 2]),
    ([3, 2, 9], [3, 2, 9]),
  ]
  (heard, order) = cases[each(0..cases.size)]
  var bucket = Bucket(3, 1s)
  for peer in [1, 2, 3, 9] { bucket.hear(u64(peer)) }
  expect bucket.challenge_for_sender(9, 0s) == 1
  for peer in heard { bucket.hear(peer) }
  for second in 1..=3 { _ = bucket.expire(1s * second) }
  expect bucket.contacts == order
}

test "there's no challenge while there's room, for a contact, or during another" {
  var bucket = Bucket(2, 1s)
  bucket.hear(1)
  expect bucket.challenge_for_sender(9, 0s) is none
  bucket.hear(2)
  expect bucket.challenge_for_sender(2, 0s) is none
  expect bucket.challenge_for_sender(9, 0s) == 1
  expect bucket.challenge_for_sender(8, 0s) is none
}

test "a peer that's met is the quietest, and so the first to be challenged" {
  var bucket = Bucket(3, 1s)
  bucket.hear(1)
  expect bucket.meet(2, 0s) is none and bucket.meet(3, 0s) is none
  expect bucket.contacts == [3, 2, 1]
  expect bucket.challenge_for_sender(9, 0s) == 3
}

test "a stranger that's met wins the quietest place, whatever it sent before its challenge" {
  var bucket = Bucket(3, 1s)
  bucket.hear(3)
  for peer in [2, 1] { expect bucket.meet(u64(peer), 0s) is none }
  bucket.hear(9)
  expect bucket.meet(9, 0s) == 1
  for second in 1..=3 { _ = bucket.expire(1s * second) }
  expect bucket.contacts == [9, 2, 3]
}

test "a contact that's met stays where it is" {
  var bucket = Bucket(4, 1s)
  for peer in [1, 2, 3] { bucket.hear(u64(peer)) }
  expect bucket.meet(each(1, 2, 3), 0s) is none
  expect bucket.contacts == [1, 2, 3]
}

test "a meeting changes nothing during a challenge, and doesn't save the contact that was pinged" {
  var bucket = challenged()
  expect bucket.meet(each(1, 2, 8, 9), 0s) is none
  expect bucket.contacts == challenged().contacts and bucket.challenge == challenged().challenge
}
