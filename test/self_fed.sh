#!/bin/sh
# Runs the built program, $PROGRAM, on ten pools where a job's storm exactly replaces itself.
set -eu
given=$(dirname "$0")/self_fed

# The limit is on processor time, so that other scripts running beside this one don't count.
(ulimit -t 10 && exec "$PROGRAM" "$given/ten_pools.json") > out ||
  { echo "no report within ten seconds"; exit 1; }
diff "$given/ten_pools.txt" out
