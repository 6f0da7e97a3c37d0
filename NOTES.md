# Notes

## Open questions
- **Does a membership change affect every requirement?** The spec only says that a majority is needed in both groups. Here a count of copies or of zones is needed in both too, so that it still holds whichever group is left. A local flush needs only the local disk.
- **Which writes did a read see?** Here it's every write up to a position that the caller names, since a later write may be built on an earlier one. Each has to meet its own requirement, so a read of a local-only write doesn't wait for replicas.
- **Is a write still safe after a replica loses its copy?** Here it is: once a write has met its requirement, later reads don't wait for it again. A lost copy stops counting for writes that aren't safe yet.

## Rules that must always hold
1. Nobody is told that a write is saved before the copies that it asked for are on disk.
2. While the membership is changing, a majority means a majority of the old group and of the new one.
3. Nobody is shown data before every write that they saw is safe, even if that write's own caller has timed out.
4. A caller whose time runs out is told that the outcome is unknown, and never that it succeeded or failed.
5. Every caller gets exactly one answer, and gets it as soon as it's safe.
6. A copy that was lost, or a flush that failed, is never counted.
7. The old group isn't let go until the new one holds what callers were promised.
