// Identifiers of peers and targets, and the distance between them.

pub type Id = u64
pub type Distance = u64

// How wide a network's identifiers are.
pub type Bits = Int where 1 <= it <= 64

pub fn largest_id(bits: Bits) -> Id { u64.max_value() >> (64 - bits) }

// Reads an identifier as a user writes it: in hexadecimal, with or without "0x".
pub fn parse(text: Str) -> Id? { text.trim_prefix("0x").bytes.parse_digits_u64(16) }

pub fn distance(a: Id, b: Id) -> Distance { a ^ b }

// Peers never tie for a place in an answer, so "nearest first" names exactly one order.
pub proof fn no_ties(a: Id, b: Id, target: Id) {
  claim (distance(a, target) == distance(b, target)) == (a == b)
}

// Bucket n is for the peers whose distance from the owner is at least 2^n, and below 2^(n + 1).
pub fn bucket_index(owner: Id, peer: Id) -> Int {
  require owner != peer
  claim 0 <= result < 64
  claim (owner ^ peer) >> result == 1

  distance(owner, peer).bit_width() - 1
}

expect largest_id(1) == 1 and largest_id(12) == 0xfff and largest_id(64) == u64.max_value()
expect distance(0b1100, 0b1010) == 0b0110
expect distance(7, 8) == 15  // Numbers that are next to each other can be far apart.
expect bucket_index(0b1000, 0b1001) == 0
expect bucket_index(0b1000, 0b0111) == 3
expect bucket_index(0, u64.max_value()) == 63

test "a bucket's index is the highest bit that differs" (owner: Id, peer: Id) {
  if owner != peer { expect (owner ^ peer) >> bucket_index(owner, peer) == 1 }
}
