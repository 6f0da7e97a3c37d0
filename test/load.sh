#!/bin/sh
# Runs 1.2 million writes and as many reads through a gate, in steady use and then in an outage.
. test/common.sh

build bench/load.stet

# In the outage, half of the reads time out, and so do half of the writes that need a replica.
expect_output "$program" 1200000 <<'END'
steady: 2400000 safe, 0 unknown, 0 held
outage: 1400000 safe, 1000000 unknown, 0 held
END
