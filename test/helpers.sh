# What the scripts share. This has no #! line, so it isn't run as a test. Each script keeps the
# program's latest output in the file called out.

fail() {
  echo "$1"
  head -n 40 out
  exit 1
}

# An awk function that draws a number from 0 up to n. Put it before a program that sets the seed.
below='function below(n) { seed = seed * 16807 % 2147483647; return seed % n }'

# Reads the message that no request was refused, and prints how many bytes the heap reached.
read_peak() { sed 's/.*reaches \([0-9,]*\) bytes/\1/; s/,//g'; }

# Prints the options with which the report in out replays.
printed_settings() { sed -n 's/^# Settings: //p' out; }
