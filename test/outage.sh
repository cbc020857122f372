#!/bin/sh
# Replays a mass outage in the built program, $PROGRAM: 5,000 random peers have buckets as full as
# -k 20 allows, all but 50 leave, and those start 5,000 searches. It prints about a gigabyte.
set -eu

# This has its own random numbers, so that every awk writes the same script.
awk '
function below(limit) { seed = seed * 48271 % 2147483647; return seed % limit }

BEGIN {
  seed = 1
  for (peers = 0; peers < 5000; ) {
    id = below(65536)
    if (id in taken) continue
    taken[id] = 1
    ids[peers++] = id

    # A group is the peers that differ only in their bits below `size`.
    for (size = 1; size < 65536; size *= 2) {
      group = size " " int(id / size)
      members[group, count[group]++] = id
    }
  }

  for (n = 0; n < peers; n++) {
    printf "peer %04x knows", ids[n]
    for (size = 1; size < 65536; size *= 2) {
      prefix = int(ids[n] / size)
      group = size " " (prefix % 2 ? prefix - 1 : prefix + 1)
      for (at = 0; at < 20 && at < count[group]; at++) {
        other = at + below(count[group] - at)
        id = members[group, other]
        members[group, other] = members[group, at]
        members[group, at] = id
        printf " %04x", id
      }
    }
    print ""
  }

  for (n = 50; n < peers; n++) printf "at 0ms %04x leaves\n", ids[n]
  for (n = 0; n < 5000; n++) {
    id = ids[below(50)]
    printf "at %dms %04x finds %04x\n", n * 10, id, below(65536)
  }
}' > outage.txt

began=$(date +%s)
printed=$("$PROGRAM" --script outage.txt -k 20 | cksum)
seconds=$(($(date +%s) - began))

# The checksum is from a build whose searches kept every peer in one list, and took minutes.
[ "$printed" = "3813100032 1095318953" ] || { echo "the output has changed: its cksum is $printed"; exit 1; }
[ "$seconds" -lt 75 ] || { echo "expected it to take seconds, but it took $seconds"; exit 1; }
