#!/bin/sh
# Runs the built program, $PROGRAM, at the ends of its ranges and on a large system.
set -eu

# Runs the program on the file in, and checks its exit code and one line of what it prints.
expect() {
  expected_code=$1
  text=$2
  shift 2
  code=0
  "$PROGRAM" in "$@" > out 2>&1 || code=$?
  if [ "$code" != "$expected_code" ] || ! grep -qF -- "$text" out; then
    echo "expected exit code $expected_code and '$text', but got $code: $(head -20 out)"
    exit 1
  fi
}

# Describes one job in one pool, given workers, per_second, work, timeout, retries and other fields.
describe() {
  cat > in <<END
{"pools": [{"name": "main", "workers": $1}],
 "jobs": [{"name": "job", "pool": "main", "per_second": $2, "work_seconds": $3,
           "timeout_seconds": $4, "retries": $5${6:+, $6}}]}
END
}

describe 1000000 400000 1 30 3
expect 0 'Recovery begins below 0.6249x.'

describe 1000000 1e-9 1e-6 1e9 1000000
expect 0 'At 1000000x the system is SAFE' --traffic 1e6

describe 1 1e9 1e9 1e-6 1000000
expect 0 'No healthy state was found' --traffic 1e6

describe 1000000 400000 1 30 1000000 '"fail_percent": 99, "retry_budget_percent": 1000'
expect 0 'Collapse begins at 0.2272x'
expect 0 'job retry budget  1000%       100%'

describe 1 1e9 1e9 1e-6 1000000 '"fail_percent": 99, "retry_budget_percent": 1'
expect 0 'None was found.' --traffic 1e6

# If 99 attempts in 100 fail, 916 tries lose 0.01004% of the jobs, which is printed as 0.01%.
describe 1000000 1091 1 1e9 1000000 '"fail_percent": 99, "max_given_up_percent": 0.01'
expect 0 'job retries  1000000        915'

# Here the pool has no room for that many, and no more workers are allowed.
describe 1000000 1093 1 1e9 1000000 '"fail_percent": 99, "max_given_up_percent": 0.01'
expect 0 'No change was found that makes 1x safe and keeps every job within its limit.'
expect 0 'job retries  1000000        913'

describe 1000000 1e-9 1e9 1e-6 1000 '"max_given_up_percent": 99.9'
expect 0 '>99.9% of job jobs are given up, over the limit of 99.9%.'

describe 0 1 1 30 3
expect 1 'must be 1 to 1000000'

# Ten pools of five jobs. When every retry is used, each pool needs 5 * 2 * 4 = 40 workers.
awk 'BEGIN {
  printf "{\"pools\": ["
  for (p = 0; p < 10; p++) printf "%s{\"name\": \"p%d\", \"workers\": 20}", p ? "," : "", p
  printf "], \"jobs\": ["
  for (j = 0; j < 50; j++) {
    printf "%s{\"name\": \"j%d\", \"pool\": \"p%d\", \"per_second\": 2,", j ? "," : "", j, j % 10
    printf "\"work_seconds\": 1, \"timeout_seconds\": %d, \"retries\": 3}", 10 + j
  }
  print "]}"
}' > in
expect 0 'Recovery begins below 0.4999x.'
! grep -q 'A smaller change' out || { echo "the search gave up"; exit 1; }
[ "$(grep -c ' workers  *20  *41$' out)" = 10 ] || { echo "expected 41 workers a pool"; exit 1; }

# The same with failures. At 1.5x a pool's 15 jobs a second leave room for under 33.3% of retries.
sed 's/"retries": 3/&, "fail_percent": 2/g; s/"timeout_seconds": /&1000/g' in > flaky
mv flaky in
expect 0 'Retry budget that makes 1.5x safe' --traffic 1.5
[ "$(grep -c ' retry budget  *none  *33%$' out)" = 50 ] || { echo "expected 33% a job"; exit 1; }

# The same with limits. A job needs one retry to lose under 0.1%, and 1.5x has no room for that.
sed 's/"fail_percent": 2/&, "max_given_up_percent": 0.1/g' in > limited
mv limited in
expect 0 'None were found within your bounds.' --traffic 1.5
[ "$(grep -c ' workers  *20  *61$' out)" = 10 ] || { echo "expected 61 workers a pool"; exit 1; }
