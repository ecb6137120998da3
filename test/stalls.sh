#!/bin/sh
# Gives the built program, $PROGRAM, ten-million-event traces on which a careless search would take
# far longer than its work accounts for. Each run has a limit, in seconds of processor time.
set -eu
. "$(dirname "$0")/helpers.sh"

run_within() {
  seconds=$1
  shift
  (ulimit -t "$seconds" && exec "$PROGRAM" "$@") > out ||
    fail "$1: failed, or took more than $seconds s"
}

# Batches of tiny blocks, most of which are then freed, take thousands of replays to shrink. After
# each event, the program keeps asking for a block that's larger than the region.
batches() {
  awk -v retries="$1" "$below"'
    function emit(line) {
      print line
      for (retry = 0; retry < retries; retry++) print "alloc huge 4096\nfree huge"
    }
    BEGIN {
      seed = 352
      for (batch = 0; batch < 3; batch++) {
        for (i = 0; i < 1000; i++) {
          held[count++] = ++block
          emit("alloc b" block " " 1 + below(2))
        }

        for (i = int(count * 0.9); i > 0; i--) {
          slot = below(count)
          emit("free b" held[slot])
          held[slot] = held[--count]
        }
      }
    }'
}

# The refused requests make no difference to the search.
for retries in 0 850; do
  batches $retries > retrying
  run_within 10 retrying --region 1676 --align 1
  grep 'events to 4, by 7,314 replays of 7,223,717 events in all' out > /dev/null ||
    fail "with $retries retries, the search has changed"
done

# Over three million holes, in a heap that's too large for the quick path.
awk 'BEGIN {
    for (block = 0; block < 6666666; block++) print "alloc b" block, 4096
    for (block = 0; block < 6666666; block += 2) print "free b" block
    print "alloc big 4097"
  }' > checkerboard
run_within 20 checkerboard --region $((6666666 * 4096))
grep 'events to 4, by' out > /dev/null
