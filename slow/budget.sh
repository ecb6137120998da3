#!/bin/sh
# Gives the built program, $PROGRAM, 52 million events in batches. Their allowance is more than 500
# million, so they get to the shortcut only if the default budget grows. The trace takes 900 MB.
set -eu
. "$(dirname "$0")/../test/helpers.sh"

trace=$(mktemp)
trap 'rm -f "$trace"' EXIT
awk 'BEGIN {
    for (first = 0; first < 26200000; first += 100000) {
      for (i = first; i < first + 100000; i++) print "alloc b" i, 8 + i * i % 23
      for (i = first; i < first + 100000; i++) if (i % 100 != 0) print "free b" i
    }
  }' > "$trace"

peak=$("$PROGRAM" "$trace" --region 1G 2>&1 | read_peak)
"$PROGRAM" "$trace" --region $((peak - 1)) | grep '^# Cut from 52,138,000 events to 4, '
"$PROGRAM" "$trace" --region $((peak - 1)) --budget 500000000 | grep '^# The budget ran out'
