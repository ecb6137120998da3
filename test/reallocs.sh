#!/bin/sh
# Gives the built program, $PROGRAM, ten million events in which one line in twenty is a realloc,
# and compares its reports with those for an alloc line and a free line in place of each.
set -eu
. "$(dirname "$0")/helpers.sh"

# Half of the reallocs keep their name, and so does the large one at the end. In the split trace,
# such a name gains or loses a ~ each time, and each realloc's free is marked.
awk "$below"'
  function both(line, split_line) { print line > "trace"; print split_line > "split"; events++ }
  function realloc(slot, name, size, other) {
    other = name == held[slot] && name == alias[slot] ? name "~" : name
    both("realloc " held[slot] " " name " " size, "alloc " other " " size)
    print "free " alias[slot] " # same line" > "split"; events++
    held[slot] = name; alias[slot] = other
  }
  BEGIN {
    seed = 4
    while (events < 9999998) {
      slot = below(50000); size = 8 + below(505)
      if (!(slot in held)) {
        held[slot] = alias[slot] = "b" ++block
        both("alloc b" block " " size, "alloc b" block " " size)
      } else if (below(21) < 2) {
        realloc(slot, below(2) ? held[slot] : "b" ++block, size)
      } else {
        both("free " held[slot], "free " alias[slot])
        delete held[slot]
      }
    }

    for (slot = 0; !(slot in held); slot++) {}
    realloc(slot, held[slot], 1000000)
  }'
grep -n 'same line' split | cut -d: -f1 > marked

# Leaves out what depends on how a block is named, and renumbers the lines as if each one that the
# file lists were part of the line before it.
essence() {
  sed -E '/^# NAME@LINE|^#  +(0  |\[)/d; s/ +# .*  line/ line/; s/~|@[0-9]+//' |
    awk -v file="$1" 'BEGIN { while ((getline line < file) > 0) extra[++count] = line + 0 }
      {
        for (i = 2; i <= NF; i++) {
          if ($(i - 1) !~ /^[Ll]ine$/) continue
          passed = 0
          for (step = 2 ^ 20; step >= 1; step /= 2) {
            if (passed + step <= count && extra[passed + step] <= $i + 0) passed += step
          }

          $i -= passed
        }

        $1 = $1
        print
      }'
}

check() {
  (ulimit -t 60 && exec "$PROGRAM" trace "$@") > out || fail "$*: failed, or was slow"
  "$PROGRAM" split "$@" | essence marked > expected
  essence /dev/null < out | diff expected - || fail "$*: the split trace has another report"

  "$PROGRAM" out $(printed_settings) > /dev/null || fail "$*: the result doesn't fail"
  cat trace | "$PROGRAM" "$@" | cmp -s - out || fail "$*: a pipe gives another report"
  if taskset -c 0 true 2> /dev/null; then
    taskset -c 0 "$PROGRAM" trace "$@" | cmp -s - out || fail "$*: one core gives another report"
  fi
}

for fit in first best worst; do
  "$PROGRAM" trace --fit $fit --region 1G 2> out || true
  peak=$(read_peak < out)
  "$PROGRAM" split --fit $fit --region 1G 2>&1 | cmp -s - out || fail "$fit fit: the peaks differ"
  check --fit $fit --region $((peak - 1)) --blockers 2
done

# A recording that ends in a bad line with no newline has the same report, and one warning.
warning="shrink-trace: line $(($(wc -l < trace) + 1)) is unfinished, and was skipped"
warning="$warning: no allocated block has this name"
printf 'realloc nothing new 1' >> trace
set -- --fit worst --region $((peak - 1)) --blockers 2
"$PROGRAM" trace "$@" > from_file 2> said
cat trace | "$PROGRAM" "$@" > from_pipe 2>> said
cmp -s from_file out && cmp -s from_pipe out || fail "a skipped line changes the report"
printf '%s\n' "$warning" "$warning" | diff - said || fail "a skipped line has the wrong warning"
