# Notes

## Open questions
None.

## Rules that must always hold
1. Nobody is told that a write is saved before the copies that it asked for are on disk.
2. While the membership is changing, a majority means a majority of the old group and of the new one, even across a restart.
3. No answer leaves until every write that it saw, directly or through other writes, is safe, even if one of those has no reply or its caller has timed out.
4. A caller whose time runs out is told that the outcome is unknown, and never that it succeeded or failed.
5. Every caller gets exactly one answer, and on a running gate gets it at the first release after its own copies and all that it saw are safe, whatever else is stuck. A caller that `take_back` gives is answered by the service, and by no release.
6. A copy that was lost, or a flush that failed, is never counted.
7. The old group isn't let go until the new one holds what callers were promised, and a majority of both have the log's record of the change.
8. A gate that has stopped starts no flush and leaves the groups as they are, since another leader may own the log.
9. Flushes follow the policy that the gate was given, whether it's new or resumed.
10. Once a replica has claimed a write that doesn't exist, nothing from that connection makes any write safe.
11. An ordinary cancel of a resumed change never goes back to a group that hasn't been given the recovered writes, with the copies that the marker asks for.
12. Held replies don't slow down the calls that don't free them, however long their chains are, and what the gate keeps about what was seen doesn't pile up in a healthy run.
13. A write that was taken back is in no flush, and flushes take all the others in order, each once, with no gap in their positions.
14. A `take_back` that fails changes nothing.
15. If changes are recorded as README.md says, shedding on a running gate never makes that record wrong.
16. Writes that are flushed, safe and done with don't pile up, whatever is stuck before them.
17. No caller's write, recovered or new, is shown with fewer copies because a marker gave some up.

## Other rules
- During a change, a count of copies or of zones is needed in both groups, so that it holds whichever is left.
- An answer saw every write up to some position, and any number of single writes. Each has to meet its own requirement, so a read of only local-only writes doesn't wait for replicas.
- What a write saw holds up only replies. The write is flushed, becomes safe and counts in a membership change by its own requirement alone.
- A write that names one that isn't in the log yet is refused, and so is a takeover that's known to be safe beyond the end of its log. Any other reason for refusing comes first.
- A read that names several positions beyond the end of the log fails with the highest. Its ticket, if it's held, has the highest position that it named.
- An answer that names several writes waits for them one at a time. So a release that settles one of them does a little work for that answer even if it can't free it, at most once for each write that it named.
- In one release, safe writes that share a requirement come in the log's order, and safe reads in the order of their tickets.
- A write that's safe stays safe, even if a replica then loses its copy. A lost copy stops counting for writes that aren't safe yet.
- The marker waits for as much of the takeover's requirement as both groups can give, and the recovered writes that aren't known to be safe wait for the marker, however they're named. So if any write asked for two zones, a restart while the second is down shows none of those until it's back or replaced.
- The gate trusts the position that a takeover is known to be safe through. Finishing or canceling a resumed change waits for no less because of it.
- If the whole recovered log is known to be safe, as an empty one is, a change that begins has the marker give up just what the new group is too small for. A cancel doesn't give that back, and a `begin_change` that fails takes nothing.
- The gate trusts the groups that it's given, and `Gate.resume` doesn't refuse one that's too small for the takeover's requirement.
- A local-only write made during a change promises only this node's disk. The new group needs those from before the change, and not these, so they may be lost if this node leaves and is shut down.
- A reply that's both safe and past its deadline when `release` runs is a success. A deadline equal to the time has passed.
- A read that times out is unknown too, and its data is dropped.
- A write that has timed out is still flushed and replicated, unless it's taken back.
- Replies with different requirements can overtake each other.
- A majority doesn't have to include the local disk, and the local node doesn't have to be a member.
- A write is refused if it asks for no copy, or for more copies or zones than either group has.
- A group that's refused gives the first reason that applies, of `empty`, `listed_twice` and `bad_zone`. A line break in a zone means a line feed or a carriage return, and zones are compared only within one group.
- A replica is known by its name. If the new group gives a name another zone, that replica's copies count there at once, so a new machine needs a new name.
- Only members of either group may connect. A lower report than before is ignored. Stopping a gate ends no session, so `is_current` doesn't tell that it has stopped.
- One membership change runs at a time. It can't begin while a write is waiting for more copies or zones than the new group has, unless that's a marker which can give them up.
- If the new group is too small for what an earlier write asked for, the change finishes once it has as many of those copies and zones as it can.
- If a group that had shrunk grows again, the change waits for all that earlier writes asked for, even after a restart.
- Once the marker is safe, a resumed change can be canceled even if replicas have been lost since.
- A cancel that's refused gives the first reason that applies, of `not_changing`, `stopped` and `not_caught_up`.
- A stopped gate gives every held reply an unknown outcome, even one whose copies had been reported. The reason is whatever stopped it first.
- A stopped gate doesn't begin, finish or cancel a membership change. That's left to the gate that resumes the log.
- It's too late to take a write back once a replica has reported it, even if that replica has since been lost or has left. It may be saved there, and its copy would pass for the next write's (rule 1). A report that failed or was ignored doesn't count.
- A takeover's marker is never taken back, since the recovered writes wait for it (rules 3 and 11).
- A running gate doesn't take back a write while it holds a read that saw it (rule 3), or one that may record a change (rules 7 and 15). That's the first write since `begin_change` while that change is under way, and the first that was appended after any change finished or was canceled, whatever changes follow. A stopped gate takes back all of those, since it shows no answer and finishes no change.
- A write from before a change began can be taken back. The change then doesn't wait for it, and the next write is the first since it began.
- A write that's taken back after its deadline still gives its caller, if no release has timed it out yet.
- A `take_back` that fails gives the first reason that applies, of `no_write`, `taken_by_a_flush`, `is_the_marker`, `reported_by_a_replica`, `may_record_a_change` and `seen_by_a_read`.
