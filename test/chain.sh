#!/bin/sh
# Holds a chain of a million writes behind one that's stuck, and frees them all in one release.
. test/common.sh

build bench/chain.stet

# The outage has to take under 10 seconds, and here the steady run has to fit in them too.
expect_output timeout 10 "$program" 1000000 <<'END'
chain: 0 safe, 1000000 held
reads: 0 safe, 1010000 held
recovery: 1010000 safe, 0 held
steady: 2000000 safe, 0 held
END
