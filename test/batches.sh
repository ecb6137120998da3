#!/bin/sh
# Gives the built program, $PROGRAM, long traces that allocate in batches, from which delta
# debugging can drop hardly anything.
set -eu
. "$(dirname "$0")/helpers.sh"

# Each batch allocates its blocks in order, and then frees all but every Kth.
batches() {
  awk -v count="$1" -v blocks="$2" -v k="$3" 'BEGIN {
      for (first = 0; first < count * blocks; first += blocks) {
        for (i = first; i < first + blocks; i++) print "alloc b" i, 8 + i * i % 23
        for (i = first; i < first + blocks; i++) if (i % k != 0) print "free b" i
      }
    }' > trace
}

work() { sed -n 's/^# Cut from .* of \([0-9,]*\) events in all.$/\1/p' out | tr -d ,; }

check() {
  allowance=$((10000000 + 10 * $(wc -l < trace)))
  (ulimit -t 60 && exec "$PROGRAM" trace "$@") > out || fail "$*: failed, or took more than 60 s"
  grep -q '^# Without any one' out || fail "$*: the budget ran out"
  [ "$(grep -vc '^#' out)" -le 10 ] || fail "$*: more than 10 events are left"
  [ "$(work)" -le $((2 * allowance)) ] || fail "$*: it replayed more than twice its allowance"

  "$PROGRAM" out $(printed_settings) > /dev/null || fail "$*: the result doesn't fail"
}

batches 25 10000 100
check --region 248464

# The allowance is 14,975,000, and counts the events after the failure too. A budget that's no
# larger is all delta debugging's.
"$PROGRAM" trace --region 248464 --budget 14975000 > out
grep -q '^# The budget ran out' out || fail "a budget of just the allowance didn't run out"
check --region 248464 --budget 14975001

batches 10 20000 50
check --region 471584 --fit best

# The refused request takes the smallest block.
awk 'BEGIN {
    for (first = 0; first < 499998; first += 166666) {
      for (i = first; i < first + 166666; i++) print "alloc b" i, (i % 10000 ? 8 : 16)
      for (i = first; i < first + 166666; i++) if (i % 10000) print "free b" i
    }
  }' > trace
check --region 2667695 --fit best --header 8

# Ten million events, in a region that's one byte less than the heap reaches.
batches 50 100000 100
"$PROGRAM" trace --region 1G 2> out || true
peak=$(read_peak < out)
check --region $((peak - 1))
