#!/bin/sh
# Replays 5,000 peers and 5,000 overlapping searches in the built program, $PROGRAM, with meetings
# and every kind of fault, and checks from the text alone that each search is reported exactly once.
set -eu

# Peer n's identifier is n * 13. It knows the peers whose numbers differ from its own in one bit, and
# at most 8 of those, so that they can't overfill a bucket.
awk 'BEGIN {
  peers = 5000
  for (n = 0; n < peers; n++) {
    line = sprintf("peer %04x knows", n * 13)
    known = 0
    for (bit = 4096; bit >= 1 && known < 8; bit /= 2) {
      other = int(n / bit) % 2 ? n - bit : n + bit
      if (other < peers && (bit == 1 || known < 7)) { line = line sprintf(" %04x", other * 13); known++ }
    }
    print line
  }

  for (n = 0; n < peers; n++) {
    at = sprintf("at %dms", n * 10)
    printf "%s %04x finds %04x\n", at, n * 13, n * 7919 % 65536
    if (n % 3 == 0) printf "%s %04x meets %04x\n", at, n * 13, (n + 1777) % peers * 13
    if (n % 7 == 0) printf "%s %04x lags %dms\n", at, n * 13, n % 900
    if (n % 11 == 0) printf "%s %04x repeats 15ms\n", at, n * 13
    if (n % 5 == 3) printf "%s %04x leaves\n", at, (n - 3) * 13
    if (n % 10 == 9) printf "%s %04x returns\n", at, (n - 9) * 13
  }
}' > incident.txt

began=$(date +%s)
"$PROGRAM" --script incident.txt > out
seconds=$(($(date +%s) - began))
[ "$seconds" -lt 40 ] || { echo "expected it to take seconds, but it took $seconds"; exit 1; }

awk '$4 == "finds" { print "Target", $5, "from", $3, "at", $2 + 0, "ms" }' incident.txt | sort > expected
grep '^Target ' out | sort > reported
cmp expected reported || { echo "expected one report for each search"; exit 1; }

endings=$(grep -c -e '^  Answer after ' -e '^  Abandoned after ' out)
[ "$endings" -eq 5000 ] || { echo "expected 5000 searches to end, but got $endings"; exit 1; }
for sign in '^  Abandoned after ' ' (replied late)' ' met ' ' evicted ' '^In all: .* 1,000 departures'; do
  grep -q "$sign" out || { echo "expected a line with '$sign'"; exit 1; }
done
