#!/bin/sh
# Runs the built program, $PROGRAM, on a small trace.
set -e

printf 'alloc a 100\nalloc b 50\nfree a\nalloc c 120\n' > pinned
"$PROGRAM" pinned --region 200 > out
grep -q "^# Line 4 is the first request refused" out
