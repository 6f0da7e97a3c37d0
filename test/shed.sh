#!/bin/sh
# Queues a million writes behind a stalled flush, and takes them all back.
. test/common.sh

build bench/shed.stet

# That has to take under 10 seconds, and here the churn has to fit in them too.
expect_output timeout 10 "$program" 1000000 <<'END'
backlog: 0 taken back, 999999 bytes, 1000000 held
churn: 1000000 taken back, 999999 bytes, 1000000 held
shed: 999999 taken back, 0 bytes, 1 held
then: a flush has taken the latest write
END
