# Reviews

## 2027-01-07, at c64f6df: no bug found
Tried, from callers that weren't committed:
- 100,000 random runs of 500 calls beside a new plain model, which agreed on every answer, order of release, reason for a failed `take_back`, wake time and `can_finish_change`. They mixed 4.3 million take-backs with chains of reads and writes, timeouts, stale and impossible reports, changes, cancels, stops, failed flushes and restarts.
- Eight awkward loads, at 100,000 and a million writes or names. They included one read that's woken a million times, shedding chains with scattered deadlines, traffic behind a stuck write, and a log that ends at the last position. None took more than about 2 s.
- README.md's first example through `stet add`, a caller of a `unique` type, and deadlines and delays that never come.

### Gaps for the owner to decide
The first five are named in README.md or NOTES.md, and each was seen. This node is a, and the group is a and b in the east and c in the west, unless it says otherwise.

1. **One held read can defeat shedding.** Queue 1,000 writes behind a stalled flush, hold a read of the newest, and give them all the same timeout. `take_back` fails with `seen_by_a_read`. README.md says to try again once the read has timed out, but the writes came first, so by then all 1,000 callers have been told "unknown". That's what the ticket set out to avoid. It's the open question in NOTES.md.
2. **README.md's shedding loop will take back the entry that ends a change.** Begin a change to a and b, flush its record, cancel it, and append the entry that says so. `take_back` removes that entry, with no caller and no sign of what it was. Append P for two zones, flush, and resume with both groups, as the log now says. A read of P leaves once a and b have the marker, with no copy in the west. README.md warns of this below the loop, but the loop has no such check. Should the gate keep that entry, as it does a change's record?
3. **A write that was sent ahead of its flush can be taken back.** Send P to b, take it back, append Q and flush. b's report of 1, which is about P, releases Q as safe, and P is on b's disk though its caller was told "not saved". README.md forbids this, and the gate can't tell.
4. **The group that a change leaves can lack a write that was answered.** Each of these succeeds:
   - Finishing a change to a group that lists b in the west and drops c. A write for two zones counts as handed over, though nothing was copied.
   - Finishing a change from a alone to x alone, after a local-only write made during it was answered. x doesn't have that write.
   - Canceling a change to x alone, after a majority write was answered from b, c and x, and b and c have lost their disks. The old group has no copy on any disk.
5. **A resumed change whose takeover asks only for a local flush** can be canceled with no report from any replica.
6. **"A restart before then needs both groups" (README.md, Restarting) can be read too widely.** Grow a and b into a, b and c, finish, append the entry that ends it and then P for two zones, and flush. Resume with both groups, since that entry wasn't safe yet. A read of P leaves with no copy in the west. The groups have to be those of the log that's resumed, which the next commit says.
7. **A service that never calls `take_back` uses more memory,** though the ticket says that it sees no change. bench/main.stet with 1.2 million writes peaks at 226 MB, up from 183 MB at d6163e7. Its answers are the same, and its times about the same.

## 2027-01-07, at 21e0c75: no bug found
The review above mostly tried one gate beside a model. This one tried whole clusters and long runs, from callers that weren't committed:
- 200,000 random histories of six nodes in three zones, judged by what was really on each disk. They mixed every kind of requirement with 2.5 million takeovers, 577,000 finished changes, cancels, shedding, failed flushes, and late reports and flush ends from earlier terms. Half had wiped disks too. No answer showed a write before it had its copies and zones, and each change handed over what any gate had shown of that log. No write that was taken back reached a disk, and every history settled. Without wiped disks, no election could lose a write that was promised a majority. A false `safe_through`, passed on purpose, was caught.
- 30 million healthy writes (3 s, 13 MB), a million changes begun and canceled (0.4 s, 13 MB), groups of 101, writes and answers of 16 MiB, and 128 different requirements stuck at once (27 µs for a write and a release).
- Empty and oversized writes at a flush's limit, a negative delay, and `stet release` of the package and of a program that adds it.

### More gaps for the owner to decide
Each was seen, and none breaks a rule as it's written. This node is a, and the group is a and b in the east and c in the west, unless it says otherwise.

1. **A restart can make it impossible to drop a lost zone, even if every write is safe.** P is safe in two zones, and then c is lost. A change to a and b would begin. Resume instead, with a requirement of a majority and two zones, and `safe_through` at the log's end. That change now fails with `strands_a_write`, as does one to three nodes in the east, though only the marker is waiting. Until some second zone has the marker, `safe_through()` stands still and `hold_read(last())` times out. NOTES.md says that the marker waits, but no page gives an operator without a second zone a way out. Should there be one?
2. **A write for `two_zones` can be lost when just the leader is.** Take a and b in the east, c and d in the west, and e in the north. P is answered from a and c, and a fails. b, d and e may elect b, whose log lacks P, and its gate then releases a read without P as safe. About 1 in 100 of the histories with no wiped disk lost such a write. Elections are the user's job, but README.md doesn't say to add `majority` for a write that has to outlive one.
3. **Trying a canceled change again silently ignores the new replica.** With a two-zone write in the log, begin replacing c by d, connect d, cancel, and begin the same change again. d's connection is still open, and it reports the whole log. `report` succeeds, but a new two-zone write times out and the change can't finish, until `connect("d")` is called again. README.md says that such a report does nothing, but no call tells a service that the cancel ended that session.
4. **A replica whose log is longer by one passes for having the marker.** Resume a log of 5, for a majority. Before any flush has taken the marker, b reports 6, which can only be the old leader's write. That's accepted, and after a's flush a read of 5 leaves, with the marker on one disk. A report of 7 is refused. README.md leaves matching logs to the user, who shouldn't count on that refusal to catch a longer one.
5. **One stuck write makes memory grow with all later traffic.** Behind a two-zone write that has no reply, 30 million majority writes were all answered, and the peak was 1.3 GB, against 13 MB without it. `held_replies()` and `queued_bytes()` were both 0, so README.md's shedding loop wouldn't run, and only `last() - safe_through()` shows it. The marker in gap 1 is such a write.
6. **A blank or misspelled zone counts as a second zone.** Give b the zone `""`, `"East"` or `"east "`. A write for two zones is then answered from a and b. An unset setting could give the first. Should `Group.new` refuse it?
7. **Gates for different logs accept each other's sessions and flushes.** Make two with `Gate.new`, as for two shards, and on each connect b, append and start a flush. Give the second the first's `FlushId` and `Session`, and it releases its write as safe with no copy anywhere. That takes a mix-up by the caller, but `NotRunning`'s comment says that it catches a flush which "isn't this gate's".
