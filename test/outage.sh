#!/bin/sh
# Answers 30 million writes behind a stuck entry, a stuck marker, and one more entry in a thousand.
. test/common.sh

build bench/outage.stet

# Each has to take under 10 seconds. That's CPU time, since other scripts run beside this one.
# tests/outage.tests checks that memory doesn't grow.
ulimit -t 10
run_each() {
  for stuck in entry marker entries; do "$program" $stuck 30000000; done
}

expect_output run_each <<'END'
behind the entry: 30000000 safe, 0 held, safe through 0
  two reads: 30000001 safe, 1 held, safe through 0
  recovery: 30000002 safe, 0 held, safe through 30000001
behind the marker: 30000000 safe, 0 held, safe through 0
  two reads: 30000001 safe, 1 held, safe through 0
  recovery: 30000002 safe, 0 held, safe through 30000001
behind the entries: 30000000 safe, 0 held, safe through 0
  two reads: 30000001 safe, 1 held, safe through 0
  recovery: 30000002 safe, 0 held, safe through 30030001
END
