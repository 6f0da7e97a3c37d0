# durable
A storage service mustn't say that something is saved before it is. This package is for the leader of a replicated log. It gathers writes into shared flushes, takes in each replica's progress, and holds each reply until the copies that it asked for are on disk. It also holds the answers that saw those writes.

It does no I/O, starts no tasks and reads no clock. You tell a `Gate` what has happened, and it tells you what to flush and whom to answer. Elections, sending the log and checking that a replica's log matches this one are your job.

Read the next two sections first. After them come the other jobs of a real service, then [what's proved](#whats-proved) and [what's only tested](#whats-only-tested), and last [an operator's rare cases](#rare-cases-for-an-operator).

## Holding a reply until it's safe
Add the package with `stet add PATH/TO/THIS/FOLDER local/durable`. This program saves a write on a majority, and holds a read of it until then.

```stet
import local/durable { Gate, Group, Replica, Reply }

fn main() {
  members = Group.new([
    Replica { name: "a", zone: "east" },
    Replica { name: "b", zone: "east" },
    Replica { name: "c", zone: "west" },
  ])

  // This node is a. Its callers are numbers, and its answers are text.
  var gate = Gate<Int, Text>.new("a", members)
  session = gate.connect("c")

  now = Clock.monotonic()
  reply = Reply<Int, Text> { caller: 1, answer: "saved", deadline: now + 2s }
  position = gate.append(concat(["tea=green"]), durable.majority, reply, now)
  gate.hold_read(position, Reply { caller: 2, answer: "green", deadline: now + 2s })

  if gate.start_flush(now) is some(flush) {
    // Send flush.writes to the replicas, add them to your log, and sync it. Only if that worked:
    gate.flush_succeeded(flush.id)
  }

  gate.report(session, position)  // c has said that it's on disk.

  for release in gate.release(Clock.monotonic()) {
    match release.outcome {
      :safe(answer) => Console.print("{release.caller}: {answer}")
      :unknown(reason) => Console.print("{release.caller}: outcome unknown ({reason.name})")
    }
  }
}
```

It prints:

```text
1: saved
2: green
```

Each write gets the next *position* in the log, and is *safe* once the gate has counted the copies that it asked for. It can ask for `local_flush`, `majority` or `two_zones`, or combine their parts, as in `Requirement { local: true, majority: true, copies: 3, zones: 2 }`.

A service tells the gate of each event, as in this table. It calls `start_flush` and `release` after each batch of events, and again at `next_wake()`.

| When | Call |
|-|-|
| A write arrives | `append`. If that fails, the write had no effect, and its reply is dropped. `refusal` tells you beforehand. |
| A read has its answer | `hold_read`, which waits for every write up to a position, or `hold_read_of`, which waits for just what it saw. |
| A flush ends | `flush_succeeded`, or `flush_failed`, which stops the gate. |
| A replica connects, syncs or fails | `connect`, which starts a *session*, and then `report` or `disconnect` on that session. |
| The node stops leading | `stop`, then `take_back` for any writes that you want to shed, and then `release`. |

One flush runs at a time, and writes gather behind it. A `FlushPolicy` can delay a flush to gather more, and limits its size, which is 4 MiB unless you say otherwise.

demo/main.stet shows the whole loop in a key-value store that loses a zone, replaces the replica, and sheds writes when its disk stalls. To try it, run `stet build demo/main.stet -o tmp/demo && tmp/demo`.

## What you have to get right
- **An unknown outcome isn't a failure,** since the write may still be saved. Only `:safe` carries the answer.
- **A write that's worked out from earlier ones has to say so,** as the next section shows.
- **A write that has to outlive an election should ask for a majority.** One for two zones alone can be lost, since a majority that lacks it may elect the next leader. Ask for both, with `Requirement { majority: true, zones: 2 }`.
- **Check a replica's log before you report for it.** The gate refuses a report only if it's beyond the end of this log. So a replica with a longer log from an earlier leader can pass for having the queued writes. A refused report ends its session, so mend that replica's log before you `connect` it again.
- **A report on a session that has ended succeeds and does nothing.** A session ends by a `disconnect`, a refused report, its replica's next `connect`, a restart, or the end of a membership change that leaves the replica out, but not by `stop`. `is_current` tells you.
- **Keep each log's sessions and flushes with its own gate.** Gates for different logs can't tell each other's apart, and would count copies that don't exist.
- **Check your zones against a list of the real ones.** `Group.new` fails with `bad_zone`, naming the first such replica, if a zone is empty, has a space, tab or line break at either end, or differs from an earlier member's only in the case of ASCII letters. But "eest" counts as a second zone beside "east", and a write for two zones is then answered from one.

## Saying what an answer saw
If you don't track what a read saw, give `hold_read` the log's `last()`. But then one stuck write holds up every later read. To keep reads going, store each value with the position of its write, and name just those in a `Seen`. That has every write up to `through`, and any single `writes`. The single ones may come in any order, repeat or overlap the first part, and 0 stands for no write.

```stet
saw = Seen { writes: [stored.position] }

// A read of the value waits for that write, and for whatever that one saw.
gate.hold_read_of(saw, read_reply)

// An increment reveals the value that it read, so it has to say so too.
position = gate.append(bytes, durable.majority, write_reply, now, saw)
```

- **A write that doesn't say has seen nothing.** So pass `saw` for an increment, a transfer or a compare-and-set, even if it has no reply. Otherwise a read of it can reveal a write that's then lost.
- **Name only what was read directly.** Whatever sees a write has also seen what that saw, even if its caller has timed out.
- **An absence rests on writes too.** "Not found" saw the write that deleted the key, and a scan saw the deletes in its range. If you don't keep those, set `through` to the latest delete, or to `last()`. After a restart, a value whose position you don't know rests on every write up to where the log then ended.
- **What a write saw holds up only replies.** It's flushed, becomes safe and counts in a membership change by its own requirement.
- **Only writes that are in the log can be named.** Otherwise a read fails with `NotAppended`, and a write with `saw_beyond_the_log`.

## Changing the membership
1. Call `begin_change` with the new group, whose members may then connect. Until the change ends, each requirement has to be met in both groups.
2. Call `finish_change` once `can_finish_change()`, or go back to the old group with `cancel_change`.
3. Straight after a finish or either kind of cancel, ask `is_current` of each open connection's session, and close those that aren't. A replica that was left out has to `connect` afresh, even if you begin the same change again.

A gate doesn't save its groups, so you have to, and what you save has to match the log. **Record a change just after it begins, and its end just after it ends, before any other write.** An entry in the log that asks for `majority` does that, since a change waits for a majority of both groups to have the first write after it began.

**Shut no replica down until the entry that ends the change is safe.** A restart before then may find a log without that entry, and need both groups. That entry also carries every earlier write to the group that's left, even a local-only one. So if this node is leaving, take no local-only write after it.

## Restarting
After a restart or an election, nobody knows whether the log's last writes were ever safe. So call `Gate.resume` in place of `Gate.new`. It appends a *marker*, which is a write of yours that changes nothing, and the writes that were recovered are safe once the marker is. Take most care over the replicas' logs now, since one that's longer from an earlier leader can pass for having the marker too.

Give it a `Takeover` with the marker, the log's last position, the most that any write in the log may have asked for, and a term. The term has to be new even if the leader is the same. Pass the groups that were recorded for the very log that you resume:

| Its records show | `members` | `Takeover.incoming` |
|-|-|-|
| No change, or one that has ended | The group that's left | Leave it out. |
| A change that has begun and not ended | The old group | The new group |

In the second case the gate counts both groups from the start. Don't call `begin_change` again, but go on to `finish_change`, or [cancel the change](#canceling-a-resumed-change).

Pass the same requirement even if the group has shrunk below it, or is doing so. The marker then waits for as many copies and zones as both groups have. The gate can't check the groups, so **never pass a smaller one to get around lost replicas.**

### Letting reads go on while the marker waits
The marker may wait all through an outage, as when it asks for two zones and the second is down. The writes up to `Takeover.safe_through` are *known to be safe*, and don't wait for it. The gate trusts that position, so a wrong one shows data that can still be lost. Leaving it out is always safe.

- **Save `safe_through()` now and then, with the term of the log's entry there,** or whatever else tells that entry from any other. An old value only makes more reads wait. Never use `last()`, a flush's end, a replica's report or the latest write that was answered, since earlier writes may still be waiting.
- **Pass it only if the resumed log has the very same writes up to there.** In Raft, that's so if the entry there has the term that you saved. Otherwise pass an older saved position that passes this check, or 0.
- **Check most carefully when another node takes over.** A local-only write was safe on the old leader's disk alone, so the new log may end sooner, or have other writes there that were never safe. Even the same node's log may be shorter, since a majority needn't include its disk.
- **Don't cut a position down to fit, or keep one without its term.** One beyond the end of the log fails with `safe_beyond_the_log`, but once the log has grown past it, the gate can't tell that it was about other writes.
- **The takeover's requirement still has to cover those writes,** since a new group owes their copies too. Finishing or canceling a resumed change still waits for the marker.

## Shedding load
The gate sets no limit on what it holds. Its memory grows with held replies, and with writes that are queued or still waiting, for their copies or for what they saw. `held_replies()` and `queued_bytes()` show the backlog, and at most `last() - safe_through()` writes are waiting.

`take_back` removes the latest write while it's still queued, and the next write gets its position. It's certain not to be saved, so its caller can safely try even an increment again.

```stet
while gate.queued_bytes() > limit {
  taken = gate.take_back() catch _ { break }  // It's too late for this one.

  // Put back the value that the write replaced, along with that value's position.
  store.undo(taken.position)

  // No release will mention this reply. There's no caller if it had none, or has timed out.
  if taken.caller is some(caller) { answer(caller, "not saved, try again") }
}
```

| It fails with | If |
|-|-|
| `no_write` | The log is empty. |
| `taken_by_a_flush` | A flush has taken the write. |
| `is_the_marker` | It's a takeover's marker. |
| `reported_by_a_replica` | A replica has reported it, even one that has been lost since. |
| `may_record_a_change` | The gate is running, and it's the first write since the change that's under way began, or the first after any change ended. |
| `seen_by_a_read` | The gate is running, and a read that saw it is still held. You can try again once that read has timed out, but by then the writes' callers may have too. |

- **Shed before reads see the newest writes.** Append a batch's writes, shed, and only then work out its reads. Have reads name just what they saw, and give them deadlines. A `hold_read` of `last()` keeps every write so far from being taken back for as long as it's held.
- **Shed before you call `release`,** which would tell the callers who are out of time that their outcome is unknown. After `stop`, that's all of them.
- **Send replicas only what a flush has taken.** If you send a write sooner, never take it back. The gate would count that copy for the next write at that position.
- **Undo the write before you serve anything else,** and keep its position nowhere, since it will name another write. Give each read to the gate as soon as you've worked out its answer.
- **Stop at an entry of your own that has to stay,** by checking `last()` first. The gate keeps only its marker, and the records of changes that were appended as above.

## What's proved
Replies:
- A write's answer leaves only after its requirement has been met, in both groups during a change. A write that's safe stays so.
- No answer leaves until every write that it saw is safe, directly or through other writes, whether or not those have replies or have timed out. For `hold_read`, that's every write up to the one that it names.
- On a running gate, a reply leaves at the first `release` after all that it waits for is safe, whatever else is stuck. Otherwise it leaves as unknown, at the first `release` from its deadline on or after the gate has stopped, unless it's taken back.
- A reply leaves only once, with its own caller and answer.
- A write is refused exactly if it asks for nothing or for more than a group has, the gate has stopped, the log has no positions left, or it saw a write that isn't in the log. A read fails exactly if it saw such a write.
- Nothing is kept about what a read saw once it has left, or about what a write saw once `safe_through()` has reached that write.

Flushes:
- Flushes take the writes that weren't taken back, in order, each once and with no gap in their positions.
- `start_flush` gives a flush exactly when the gate is running, no flush is, and there's a full flush or the oldest write has waited for `max_delay`. It takes as many writes as the gate's policy allows, and a write that's too large goes by itself.
- Until the gate stops, `next_wake()` is never later than a flush that's due or a reply's deadline.

Copies and groups:
- A group is refused exactly if it's empty, lists a name twice, or has a zone that's bad as above.
- Exactly the other members of either group can connect, and replicas that have left are forgotten.
- A copy counts only by the running flush's success, or a report on a current session. Such a report fails exactly if it's beyond the end of the log. A refused report, a `disconnect` or a new `connect` ends that session for good, and forgets that replica's copies and no other's.
- A write that has a majority still has a copy if any minority is lost, and one that has two zones still has a copy if any zone is.

Membership changes:
- A change begins exactly if the gate is running, no other is under way, and no write is waiting for more than the new group has, apart from the marker of a log that's all known to be safe. That marker gives up just what the new group is too small for. No other write ever gives up anything, and a new group still owes the recovered writes all that the takeover asked for.
- A change finishes only if a majority of both groups have the writes from before it, and the first one since if there is one. The new group also has to have the copies that each safe write asked for, as far as its size allows. A running gate can finish once it has those majorities and every new member has caught up.
- On a running gate, `cancel_change` succeeds exactly if the change was begun there or the marker is safe, and `cancel_change_risking_data_loss` cancels any change. Either leaves just the old group, and one that fails changes nothing.

Stopping and restarting:
- A gate stops only by `stop` or a failed flush. From then on it takes no write, starts no flush, begins or ends no change, and releases every reply as unknown.
- `Gate.resume` fails only for a requirement that asks for nothing, a log with no positions left, or one that's said to be safe beyond its end. It counts an incoming group from the start.
- Recovered writes are safe from the start up to `Takeover.safe_through`, and the others aren't until the marker is. By then, each that the earlier gate had appended and was still waiting for has the copies that it asked for. That holds if you resume with that gate's groups, and a requirement that covers the write's.

Taking back:
- `take_back` succeeds exactly if none of the reasons in its table applies, and a call that fails changes nothing.
- It removes just the latest write and its reply, and gives that reply's caller. The other writes are due when they were, the groups stay, and a new group still owes the copies of every write that's safe.
- The write was never safe, and no copy of it counts. On a running gate, no held reply saw it, and it wasn't the first write after any change ended.

### Where the proofs stop
- They're for a `Gate<Int, Int>`, and for calls that return. Eight `panic` calls in core/ check at run time what should never happen, such as a count of queued bytes that overflows.
- They're about the copies that were reported, and not what's really on a disk. A replica is just a name, so if a new group gives a name another zone, the copies that it has reported count there at once. A new machine needs a new name.
- They trust a takeover's term, requirement, groups and `safe_through`. They also trust what each answer says that it saw, and that a write which is taken back was sent nowhere and is undone in your store.
- They don't promise that a backlog can be shed, since one held read of the newest write prevents that.
- A local flush promises only this node's disk. A change doesn't wait for the new group to have a local-only write that was made during it, so that may be lost if this node leaves. If the marker asks only for a local flush, a resumed change can be canceled before any replica has it.
- A cancel doesn't check that the old group still has the copies that it reported, and `cancel_change_risking_data_loss` doesn't check that it ever had them.

## What's only tested
The tests run the gate beside a plain model, in a service whose callers, disk and replicas run at the same time, and through elections. They're the only check of these:
- Which reason a failure gives, which replica a refused group names, the order of the replies in one `release`, the default flush policy, and what `local_flush`, `majority` and `two_zones` ask for.
- A write that was promised a majority is on any replica that could be elected, and on a majority of the group that a change leaves. Those tests have restarts around the end of a change, but no lost disk.
- No such write is lost by a `safe_through` that's saved and checked as above, or by `cancel_change_risking_data_loss` if no earlier gate finished the change.
- A promise made by one gate is handed over by a later one, through several restarts and changes.
- A change can finish while some new members are behind. It doesn't wait for the copies of a write that was taken back, or for those that a marker gave up.
- Shedding leaves the log naming the right groups, if you record changes as above.
- Held replies and long chains don't slow other calls down, and writes that are done with take no memory, whatever is stuck before them.

## Measurements
These are for three members. Each program is in bench/, and the script of the same name in test/ runs it.

| Program | Load | Time | Peak memory |
|-|-|-|-|
| load | 1.2 million writes, each with a read, in steady use | 0.2 µs a pair | |
| | The same, while the replicas are silent | 1.4 µs a pair | 200 MB |
| chain | Holding a chain of a million writes behind one that's stuck | 0.4 s | 350 MB |
| | 10,000 reads and releases behind that chain | 2 ms | |
| | Freeing it all | 0.5 s | |
| shed | Queuing a million writes behind a stalled flush | 0.2 s | 200 MB |
| | Taking them all back | 0.25 s | |
| outage | Answering 30 million writes behind one that's stuck | 3 s | 13 MB |

## Rare cases for an operator

### Dropping a lost zone after a restart
If the whole recovered log is known to be safe, the marker doesn't keep a change from beginning. It gives up the copies and zones that the new group is too small for, even if the change is later canceled. Begin the change before you restart again, since a marker that's still waiting leaves the next gate a log that isn't all known to be safe.

`begin_change` still fails with `strands_a_write` if any other write is waiting for more than the new group has, or if the marker is and less was known to be safe. You can then:
- **Take the write back,** if it's a new one that's still queued.
- **Resume again with a later saved position,** if the marker hasn't been flushed, and there's one at the very end of the log that passes the checks under Restarting.
- **Replace the zone first.** Change to a group that has a new replica in any second zone, even a temporary one. Of the old group, that needs only a majority. Once the change has finished and `release` has found the waiting writes safe, the group can shrink.
- **As a last resort, give up the promise.** Resume in a new term with the real groups, and a requirement that leaves out the second zone. Writes that asked for two zones are then shown from one, so losing that zone loses what readers saw, and no later change on that gate waits for their second copy.

### Canceling a resumed change
An earlier gate may have finished the change, and answered callers on the new group alone, before its record of that reached a disk. So `cancel_change` fails with `not_caught_up` until `release` has found the marker safe, which is when `safe_through()` passes `Takeover.last`. The old group has then been given every recovered write, with the copies that the marker asks for.

If the new replicas are dead, the marker may never be safe. You can then use `cancel_change_risking_data_loss`, which doesn't wait. Never call it just because `cancel_change` failed.
- **It's safe if no earlier gate finished the change,** as when the new replicas never caught up. A log with no record of a finish doesn't show that.
- **Otherwise it can lose any write that was answered after the finish.** One that's in this node's log may be on this disk alone until the marker is safe, and one that isn't is lost. New replicas that come back may also elect a leader of their own, who lacks what the old group has saved since. So keep them from running, and keep their disks.
