#!/bin/sh
# Runs the built program, $PROGRAM, on systems that are hard to report on quickly.
set -eu
systems=$(dirname "$0")/speed

# Writes the report on a system at some traffic to the file out. The limit is on processor time, so
# that other scripts running beside this one don't count.
report_quickly() {
  (ulimit -t 10 && exec "$PROGRAM" "$systems/$1.json" --traffic "$2") > out ||
    { echo "no report on $1 within ten seconds"; exit 1; }
}

expect_quick_cure() {
  report_quickly "$1" "$2"
  sed -n "/ that make $2x safe/,\$p" out | grep -q ' suggested$' ||
    { echo "nothing was suggested to make $1 safe"; exit 1; }
}

# These systems' suggestions lie at the edge of a load that swings. Each is `generators.tangled` of
# the seed that it's named for.
expect_quick_cure 12636 1.54
expect_quick_cure 275 1
expect_quick_cure 2231 1

# Here a job's storm exactly replaces itself.
report_quickly ten_pools 1
diff "$systems/ten_pools.txt" out
