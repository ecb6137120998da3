#!/bin/sh
# Shrinks ten-million-event traces with the built program, $PROGRAM, on real cores. The sums are of
# the reports that the plain path gives, so any change in the quick path's answer shows.
set -eu
. "$(dirname "$0")/helpers.sh"

# A long-running server: most blocks are small and brief, and their addresses are used again.
awk "$below"'
  BEGIN {
    seed = 1
    for (event = 0; event < 10000000; event++) {
      if (event in due) {
        print "free", spare[++spares] = due[event]
        delete due[event]
        continue
      }

      kind = below(1000)
      size = kind < 900 ? 16 + below(241) : kind < 997 ? 257 + below(3840) : 4097 + below(258048)
      name = spares > 0 ? spare[spares--] : sprintf("0x7f3a%08x", 16 * names++)
      print "alloc", name, size

      life = below(100)
      if (life >= 97) continue
      end = event + 1 + below(life < 70 ? 200 : 200000)
      while (end in due) end++
      due[end] = name
    }
  }' > server &

# A cache in a steady state: each block replaces a random one of 50,000.
awk "$below"'
  BEGIN {
    seed = 2
    for (block = 1; events < 10000000; block++) {
      slot = below(50000)
      if (slot in held) { print "free b" held[slot]; events++ }
      print "alloc b" block, 8 + below(505); events++
      held[slot] = block
    }
  }' > cache
wait $!

check() {
  "$PROGRAM" "$1" --fit "$2" --region "$3" --header 8 --align 16 > out
  [ "$(cksum < out)" = "$4" ] || fail "$1, $2 fit, region $3: the report has changed"
}

check server first 126034335 '2288585178 1251'
check server first 113430903 '799626470 1251'
check server best 125792159 '600835643 1248'
check server best 113212944 '2187891935 1249'
check server worst 641022399 '3381921146 1254'
check server worst 576920160 '1814410825 1254'
check cache first 14659135 '4068997508 1178'
check cache first 13193223 '3577363042 1176'
check cache best 14096255 '1834107466 1190'
check cache best 12686631 '4045239151 1174'
check cache worst 21456351 '27044526 1194'
check cache worst 19310717 '669196888 1178'
