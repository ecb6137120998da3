#!/bin/sh
# Shrinks million-event traces with the built program, $PROGRAM, and replays each result.
set -eu
. "$(dirname "$0")/helpers.sh"

# A busy heap in a steady state: each block replaces a random one of 50,000.
awk "$below"'
  BEGIN {
    seed = 1
    for (block = 1; events < 1000000; block++) {
      slot = below(50000)
      if (slot in held) { print "free b" held[slot]; events++ }
      print "alloc b" block, 8 + below(505); events++
      held[slot] = block
    }
  }' > steady

# The most holes that a million events can make.
awk 'BEGIN {
    for (block = 0; block < 666666; block++) print "alloc b" block, 64
    for (block = 0; block < 666666; block += 2) print "free b" block
    print "alloc big 65"
  }' > checkerboard

for trace in steady checkerboard; do
  for fit in first best worst; do
    # With room to spare nothing fails, and one byte less than the heap then reached is too little.
    code=0
    "$PROGRAM" $trace --fit $fit --region 1G 2> out || code=$?
    [ $code = 1 ] || fail "$trace, $fit fit: expected no failure, but exited with $code"
    peak=$(read_peak < out)
    "$PROGRAM" $trace --fit $fit --region $((peak - 1)) > out

    [ "$(grep -vc '^#' out)" -le 6 ] || fail "$trace, $fit fit: more than a few events are left"
    grep -q '^# Without any one' out || fail "$trace, $fit fit: the budget ran out"

    settings=$(printed_settings)
    "$PROGRAM" out $settings > /dev/null || fail "$trace, $fit fit: the result doesn't fail"
    for name in $(awk '$1 == "alloc" { print $2 }' out); do
      code=0
      awk -v name="$name" '$2 != name' out | "$PROGRAM" $settings > /dev/null 2>&1 || code=$?
      [ $code = 1 ] || fail "$trace, $fit fit: without $name, it exited with $code"
    done
  done
done

# With no budget, the result is the whole trace.
"$PROGRAM" checkerboard --region 42666624 --budget 0 > whole
[ "$(grep -vc '^#' whole)" = 1000000 ]

# A report that can't be written is never taken for one that was.
if [ -w /dev/full ]; then
  code=0
  "$PROGRAM" checkerboard --region 42666624 > /dev/full 2> out || code=$?
  [ $code = 3 ] || fail "lost output: exited with $code"
fi

# A reader that stops early ends it quietly, as it does other commands.
{
  code=0
  "$PROGRAM" checkerboard --region 42666624 --budget 0 2> out || code=$?
  echo $code > code
} | head -n 1 > /dev/null
[ "$(cat code)" = 141 ] && [ ! -s out ] || fail "closed pipe: exited with $(cat code)"
