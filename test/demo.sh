#!/bin/sh
# Runs the demo, and compares all that it prints.
. test/common.sh

build demo/main.stet
expect_output "$program" <<'END'
b connects
c connects
ann puts tea, for a local flush
  flushing writes 1 to 1
bo puts jam, for a majority
cy puts bun, for two zones
di gets jam
the disk syncs
  flushing writes 2 to 3
  -> ann: saved tea=green
the disk syncs
b has 3 writes
  -> bo: saved jam=plum
  -> di: plum
c, the only replica in the west, fails
time passes
  -> cy: outcome unknown (timed_out)
flo puts cups, for two zones, which is stuck
  flushing writes 4 to 4
gus increments cups, for a majority
hal puts jam, for a majority
ivy gets jam
the disk syncs
  flushing writes 5 to 6
the disk syncs
b has 6 writes, so ivy gets past flo's, but gus saw it and waits
  -> hal: saved jam=fig
  -> ivy: fig
d is to replace c
ed gets bun
d connects
d has 4 writes
  the membership change has finished
  -> flo: saved cups=7
  -> gus: saved cups=8
  -> ed: rye
jo puts tea, for a local flush
  flushing writes 7 to 7
kim increments cups
lee increments cups
the disk stalls, so the leader sheds what's queued
  -> lee: not saved, try again
  -> kim: not saved, try again
the disk syncs at last
  -> jo: saved tea=mint
kim tries again, and is counted once
  flushing writes 8 to 8
the disk syncs
  -> kim: saved cups=9
END
