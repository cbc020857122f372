#!/bin/sh
# Runs the built program, $PROGRAM, on a large network, and checks its answers from the text alone.
set -eu

"$PROGRAM" --peers 2000 --bits 32 --departures 30 --slow 30 --repeats 30 \
  0 deadbeef 7fffffff ffffffff > out

answers=0
while read -r first second third fourth _; do
  if [ "$first" = Target ]; then
    target=$second
    previous=-1
  elif [ "$second $third" = "at distance" ]; then
    distance=$((0x$first ^ 0x$target))
    if [ "$distance" -ne $((0x$fourth)) ] || [ "$distance" -le "$previous" ]; then
      echo "$first is out of order, or has the wrong distance from $target"
      exit 1
    fi
    previous=$distance
    answers=$((answers + 1))
  fi
done < out

[ "$answers" -eq 32 ] || { echo "expected 8 peers for each of 4 targets, but got $answers"; exit 1; }
grep -q ' timed out ' out || { echo "expected some timeouts"; exit 1; }

code=0
"$PROGRAM" not-hex 2> err || code=$?
[ "$code" -eq 2 ] || { echo "expected exit code 2, but got $code"; exit 1; }
