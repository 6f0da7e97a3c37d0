#!/bin/sh
# Runs the demo, and compares all that it prints.
set -e

out=$(mktemp -d)
trap 'rm -rf "$out"' EXIT
stet build demo/main.stet -o "$out/demo"
"$out/demo" > "$out/printed"
diff - "$out/printed" <<'END'
b connects
c connects
ann puts tea, for a local flush
  flushing writes 1 to 1
bo puts jam, for a majority
cy puts bun, for two zones
di gets jam
the disk syncs
  flushing writes 2 to 3
  -> ann: saved
the disk syncs
b has 3 writes
  -> bo: saved
  -> di: plum
c, the only replica in the west, fails
time passes
  -> cy: outcome unknown (timed_out)
d is to replace c
ed gets bun
d connects
d has 3 writes
  the membership change has finished
  -> ed: rye
END
