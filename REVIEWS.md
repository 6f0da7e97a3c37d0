# Reviews

## 2027-01-07, at c64f6df: no bug found
Tried, from callers that weren't committed:
- 100,000 random runs of 500 calls beside a new plain model, which agreed on every answer, order of release, reason for a failed `take_back`, wake time and `can_finish_change`. They mixed 4.3 million take-backs with chains of reads and writes, timeouts, stale and impossible reports, changes, cancels, stops, failed flushes and restarts.
- Eight awkward loads, at 100,000 and a million writes or names. They included one read that's woken a million times, shedding chains with scattered deadlines, traffic behind a stuck write, and a log that ends at the last position. None took more than about 2 s.
- README.md's first example through `stet add`, a caller of a `unique` type, and deadlines and delays that never come.

### Gaps for the owner to decide
The first five are named in README.md or NOTES.md, and each was seen. This node is a, and the group is a and b in the east and c in the west, unless it says otherwise.

1. **One held read can defeat shedding.** Queue 1,000 writes behind a stalled flush, hold a read of the newest, and give them all the same timeout. `take_back` fails with `seen_by_a_read`. README.md says to try again once the read has timed out, but the writes came first, so by then all 1,000 callers have been told "unknown". That's what the ticket set out to avoid. It's the open question in NOTES.md.
2. **README.md's shedding loop will take back the entry that ends a change.** Begin a change to a and b, flush its record, cancel it, and append the entry that says so. `take_back` removes that entry, with no caller and no sign of what it was. Append P for two zones, flush, and resume with both groups, as the log now says. A read of P leaves once a and b have the marker, with no copy in the west. README.md warns of this below the loop, but the loop has no such check. Should the gate keep that entry, as it does a change's record?
3. **A write that was sent ahead of its flush can be taken back.** Send P to b, take it back, append Q and flush. b's report of 1, which is about P, releases Q as safe, and P is on b's disk though its caller was told "not saved". README.md forbids this, and the gate can't tell.
4. **The group that a change leaves can lack a write that was answered.** Each of these succeeds:
   - Finishing a change to a group that lists b in the west and drops c. A write for two zones counts as handed over, though nothing was copied.
   - Finishing a change from a alone to x alone, after a local-only write made during it was answered. x doesn't have that write.
   - Canceling a change to x alone, after a majority write was answered from b, c and x, and b and c have lost their disks. The old group has no copy on any disk.
5. **A resumed change whose takeover asks only for a local flush** can be canceled with no report from any replica.
6. **"A restart before then needs both groups" (README.md, Restarting) can be read too widely.** Grow a and b into a, b and c, finish, append the entry that ends it and then P for two zones, and flush. Resume with both groups, since that entry wasn't safe yet. A read of P leaves with no copy in the west. The groups have to be those of the log that's resumed, which the next commit says.
7. **A service that never calls `take_back` uses more memory,** though the ticket says that it sees no change. bench/main.stet with 1.2 million writes peaks at 226 MB, up from 183 MB at d6163e7. Its answers are the same, and its times about the same.
