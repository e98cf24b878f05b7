#!/bin/sh
# Runs the built program, $PROGRAM, on systems whose suggestions lie at the edge of a load that
# swings. Each is `samples.tangled` of the seed that it's named for.
set -eu
systems=$(dirname "$0")/slow_to_settle

# The limit is on processor time, so that other scripts running beside this one don't count.
expect_quick() {
  (ulimit -t 10 && exec "$PROGRAM" "$systems/$1.json" --traffic "$2") > out ||
    { echo "no report on $1 within ten seconds"; exit 1; }
  sed -n "/ that make $2x safe/,\$p" out | grep -q ' suggested$' ||
    { echo "nothing was suggested to make $1 safe"; exit 1; }
}

expect_quick 12636 1.54
expect_quick 275 1
expect_quick 2231 1
