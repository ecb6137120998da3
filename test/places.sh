#!/bin/sh
# Asks the built program, $PROGRAM, for the places in ten-million-event traces, and checks them
# against the traces' own text.
set -eu
. "$(dirname "$0")/helpers.sh"

# Each listed block has to be allocated at its line, and be held at the request. Its name's next
# line has to be the free that's listed.
check_lines() {
  awk 'NR == FNR {
      if (FNR == 1) request = $3
      if ($2 == "at") { asked[$8 + 0] = "alloc " $5 " " $6 + 0; freed[$8 + 0] = $12 + 0; left++ }
      next
    }
    $2 in held { if (FNR != held[$2] || FNR < request) exit 1; delete held[$2]; left-- }
    FNR in asked { if ($0 != asked[FNR] || FNR >= request) exit 1; held[$2] = freed[FNR] }
    END { for (name in held) if (held[name] == 0) left--; exit left != 0 }' out trace
}

# Frees a place's blocks just before the request, and ends the trace there.
with_place_freed() {
  request=$(awk '{ print $3; exit }' out)
  head -n $((request - 1)) trace
  awk -v number="$1:" '$2 == "Place" { is_wanted = $3 == number }
    is_wanted && $2 == "at" { print "free", $5 }' out
  sed -n "$request { p; q; }" trace
}

check() {
  "$PROGRAM" trace "$@" > without
  (ulimit -t 60 && exec "$PROGRAM" trace "$@" --blockers 5) > out || fail "$*: failed, or was slow"
  awk '/^# Cut from/ { is_place = 0 } /^# Place 1:/ { is_place = 1 } !is_place' out |
    cmp -s - without || fail "$*: the rest of the report has changed"
  check_lines || fail "$*: a block's lines are wrong"

  for number in 1 5; do
    grep -q "^# Place $number:" out || fail "$*: place $number is missing"
    with_place_freed $number | "$PROGRAM" "$@" 2>&1 | grep -q 'reaches [0-9,]* bytes$' ||
      fail "$*: freeing place $number doesn't let the request in"
  done

  cat trace | "$PROGRAM" "$@" --blockers 5 | cmp -s - out || fail "$*: a pipe gives another report"
  if taskset -c 0 true 2> /dev/null; then
    taskset -c 0 "$PROGRAM" trace "$@" --blockers 5 | cmp -s - out ||
      fail "$*: one core gives another report"
  fi
}

# A cache in a steady state, whose names are used again, with a large request halfway through.
awk "$below"'
  BEGIN {
    seed = 3
    while (events < 10000000) {
      slot = below(50000)
      if (slot in held) { print "free b" slot; events++ }
      print "alloc b" slot, 8 + below(505); events++
      held[slot] = 1
      if (events >= 5000000 && !asked) { print "alloc large 1000000"; asked = 1 }
    }
  }' > trace
check --region 14400000 --fit best

# Places of 100,000 blocks, half of which are freed in no order, all through the rest of the trace.
awk 'BEGIN {
    for (block = 0; block < 1200000; block++) print "alloc b" block, 8
    for (block = 0; block < 1200000; block += 2) print "free b" block
    print "alloc large 1600000"
    for (i = 0; i < 300000; i++) {
      print "free b" i * 7919 % 600000 * 2 + 1
      for (brief = 0; brief < 13; brief++) print "alloc brief 8\nfree brief"
    }
  }' > trace
check --region 9600000

# Asking for every place doesn't take a pass over the heap for each.
awk 'BEGIN {
    for (block = 0; block < 2000000; block++) print "alloc b" block, 64
    for (block = 0; block < 2000000; block += 2) print "free b" block
    print "alloc large 65"
  }' > trace
(ulimit -t 20 && exec "$PROGRAM" trace --region 128000000 --blockers 9999999) > out ||
  fail "every place: failed, or was slow"
[ "$(grep -c '^# Place' out)" = 1000000 ] || fail "every place: there aren't a million"
