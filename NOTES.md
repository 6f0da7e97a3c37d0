# Notes

## Rules that must always hold
1. Nobody is told that a write is saved before the copies that it asked for are on disk.
2. While the membership is changing, a majority means a majority of the old group and of the new one, even across a restart.
3. No answer leaves until every write that it saw, directly or through other writes, is safe, even if one of those has no reply or its caller has timed out.
4. A caller whose time runs out is told that the outcome is unknown, and never that it succeeded or failed.
5. Every caller gets exactly one answer, and on a running gate gets it at the first release after its own copies and all that it saw are safe, whatever else is stuck. A caller that `take_back` gives is answered by the service, and by no release.
6. A copy that was lost, or a flush that failed, is never counted. Nor is anything from a connection once it has claimed a write that doesn't exist.
7. The old group isn't let go until the new one holds what callers were promised, and a majority of both have the log's record of the change.
8. A gate that has stopped starts no flush and leaves the groups as they are, since another leader may own the log.
9. Flushes follow the policy that the gate was given, whether it's new or resumed. They take every write that wasn't taken back and no other, in order, each once, with no gap in their positions.
10. The marker protects the recovered writes. An ordinary cancel of a resumed change never goes back to a group that hasn't been given them, with the copies that the marker asks for. And no caller's write, recovered or new, is shown with fewer copies because a marker gave some up.
11. A `take_back` that fails changes nothing. If changes are recorded as README.md says, one that succeeds on a running gate never makes that record wrong.
12. Held replies don't slow down the calls that don't free them, however long their chains are. An answer is looked at again at most once for each thing that it named.
13. Memory doesn't grow with what's over. Writes that are flushed, safe and done with don't pile up, whatever is stuck before them, and nor does what was seen in a healthy run.

## Other rules
Replies:
- A release gives safe writes, then safe reads, then those that are out of time. Safe writes that share a requirement come in the log's order, and safe reads in the order of their tickets. Replies with different requirements can overtake each other.
- A read's ticket has the highest position that it named. If that's beyond the end of the log, it's the position that the read fails with.
- A reply that's both safe and past its deadline when `release` runs is a success. A deadline equal to the time has passed.
- A write that has timed out is still flushed and replicated, unless it's taken back. A read that times out loses its data.
- A stopped gate gives every held reply an unknown outcome, even one whose copies had been reported. The reason is whatever stopped it first.

Copies and groups:
- A majority doesn't have to include the local disk, and the local node doesn't have to be a member.
- A report that's lower than an earlier one on its session is ignored.
- Zones are compared only within one group, and only ASCII letters have a case. A line break in a zone means a line feed or a carriage return.
- If a group that had shrunk grows again, the change waits for all that earlier writes asked for, even after a restart.
- An empty recovered log counts as all known to be safe, so its marker gives way to a change. A `begin_change` that fails takes nothing from the marker.
- A resumed change counts as having begun just after the marker. So it waits for a majority of both groups to have the marker, and the next write if there is one.

Taking back:
- Of the reasons in README.md's table, `reported_by_a_replica` doesn't count a report that failed or was ignored. `may_record_a_change` covers the record of a change's end whatever changes follow, and doesn't cover the beginning of a resumed change, which an earlier gate recorded.
- A write from before a change began can be taken back. The change then doesn't wait for it, and the next write is the first since it began.
- A write that's taken back after its deadline still gives its caller, if no release has timed it out yet.

A call that could fail for several reasons gives the first that applies:
- `Group.new` gives `empty`, `listed_twice` and then `bad_zone`.
- `append` gives `saw_beyond_the_log`, and `Gate.resume` gives `safe_beyond_the_log`, only if nothing else is wrong.
- A cancel gives `not_changing`, `stopped` and then `not_caught_up`.
- `take_back` follows the order of README.md's table.
