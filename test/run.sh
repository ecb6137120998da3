#!/bin/sh
# Runs the built program, $PROGRAM, on a small trace.
set -e

printf 'alloc a 100\nalloc b 50\nfree a\nalloc c 120\n' > pinned
"$PROGRAM" pinned > out
grep -qx '4 events' out
