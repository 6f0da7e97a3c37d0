# durable
A storage service mustn't say that something is saved before it is. This package gathers writes into shared flushes, takes in each replica's progress, and holds each reply until the copies that it asked for are safe. Answers that saw those writes are held too.

It does no I/O, starts no tasks and reads no clock. You tell a `Gate` what has happened, and it tells you what to flush and whom to answer.

## Using it
Add it with `stet add PATH/TO/THIS/FOLDER local/durable`.

```stet
import local/durable { Gate, Group, Replica, Reply }

fn main() {
  members = Group.new([
    Replica { name: "a", zone: "east" },
    Replica { name: "b", zone: "east" },
    Replica { name: "c", zone: "west" },
  ])

  // This node is a. Its callers are numbers, and its answers are text.
  var gate = Gate<Int, Text>.new("a", members)
  session = gate.connect("c")

  now = Clock.monotonic()
  reply = Reply<Int, Text> { caller: 1, answer: "saved", deadline: now + 2s }
  position = gate.append(concat(["tea=green"]), durable.majority, reply, now)
  gate.hold_read(position, Reply { caller: 2, answer: "green", deadline: now + 2s })

  if gate.start_flush(now) is some(flush) {
    // Send flush.writes to the replicas, add them to your log, and sync it. Only if that worked:
    gate.flush_succeeded(flush.id)
  }

  gate.report(session, position)  // c has said that it's on disk.

  for release in gate.release(Clock.monotonic()) {
    match release.outcome {
      :safe(answer) => Console.print("{release.caller}: {answer}")
      :unknown(reason) => Console.print("{release.caller}: outcome unknown ({reason.name})")
    }
  }
}
```

That prints `1: saved` and `2: green`. In a service, call `start_flush` and `release` after each batch of events, and again at `next_wake()`. demo/main.stet shows that loop in a key-value store that loses a zone, goes on answering the reads that it can, replaces the replica, and sheds writes when its disk stalls. To try it, run `stet build demo/main.stet -o tmp/demo && tmp/demo`.

| When | Call |
|-|-|
| A write arrives | `append`, which numbers it. If it was built on earlier writes, say what it saw, as below. If that fails, the write had no effect, and its reply is dropped. `refusal` tells you beforehand. |
| A read has its answer | `hold_read_of`, with exactly what it saw. Or `hold_read`, which waits for every write up to a position, such as `last()` if you don't track what was seen |
| Writes pile up behind a flush | `take_back`, as below |
| A flush ends | `flush_succeeded`, or `flush_failed`, which stops the gate |
| A replica connects, syncs or fails | `connect`, `report` or `disconnect` |
| The membership changes | `begin_change`, and then `finish_change` once `can_finish_change()`, or `cancel_change` |
| A change has finished or been canceled | `is_current`, for each open connection's session |
| The node stops leading | `stop`, then `take_back` for any writes that you want to shed, and then `release` |
| It restarts, or takes over a log | `Gate.resume` in place of `Gate.new`, as below |

- **Requirements.** `local_flush`, `majority` and `two_zones` are ready-made. Combine their parts as in `Requirement { local: true, majority: true, copies: 3, zones: 2 }`.
- **Zones.** `Group.new` fails with `bad_zone`, naming the first such replica, if a zone is empty, begins or ends with a space, tab or line break, or differs from an earlier member's only in the case of ASCII letters. Other misspellings can't be caught: "eest" counts as a second zone beside "east", and a write for two zones is then answered from one. So check your zones against a list of the real ones.
- **Outcomes.** Only `:safe` carries the answer. `:unknown` isn't a failure, since the write may still be saved.
- **Flushes.** One runs at a time, and writes gather behind it. A `FlushPolicy` can delay one to gather more, and limits its size (4 MiB unless you say otherwise).

Elections, sending the log and checking that a replica's log matches this one are your job, and the gate believes what you report. A report from beyond the end of the log shows that the replica has some other log, so it fails and ends that session, as `disconnect` would. Mend that replica's log before you `connect` it again.

A report on a session that has ended succeeds and does nothing. Finishing a change or canceling it, in either way, ends the sessions of the replicas that it leaves out, and beginning it again doesn't bring those back. So straight after any of those three calls, ask `is_current` of each open connection's session, and close those that aren't. Such a replica has to `connect` afresh once a group lists it. A session also ends by a `disconnect`, a report from beyond the log, its replica's next `connect`, or a restart.

### Saying what an answer saw
One stuck write holds up every `hold_read` of a later position. To keep other reads going, store each value with the position of its write, and name just those in a `Seen`. That has two parts: every write up to `through`, and any single `writes`. The single ones may come in any order, repeat or overlap the first part, and 0 stands for no write.

```stet
saw = Seen { writes: [stored.position] }

// A read of the value waits for that write, and for whatever that one saw.
gate.hold_read_of(saw, read_reply)

// An increment reveals the value that it read, so it has to say so too.
position = gate.append(bytes, durable.majority, write_reply, now, saw)
```

- **A write that doesn't say has seen nothing.** So pass `saw` for any write that's worked out from earlier ones, such as an increment, a transfer or a compare-and-set, even if it has no reply. Otherwise a read of it can reveal a write that's then lost.
- **Name only what was read directly.** Whatever sees a write has also seen what that saw, and so on down the chain, even if its caller has timed out.
- **An absence rests on writes too.** "Not found" saw the write that deleted the key, and a scan saw the deletes in its range. If you don't keep those, set `through` to the latest delete, or to `last()`. After a restart, a value whose position you don't know rests on `through: Takeover.last`.
- **What a write saw holds up only replies.** It's flushed, becomes safe and counts in a membership change by its own requirement.
- **Only writes that are in the log can be named.** Otherwise a read fails with `NotAppended`, and a write is refused with `saw_beyond_the_log`.

A held answer costs nothing until a write that it named directly is out of the way, and it's looked at again at most once for each thing that it named. The gate forgets what a read saw when it leaves, and what a write saw once all of that is safe.

### Shedding load
The gate sets no limit on what it holds. Its memory grows only with held replies, and with writes that are queued or still waiting, for their copies or for what they saw. A write that's done with costs nothing, whatever is stuck before it. `held_replies()` and `queued_bytes()` show the backlog, and at most `last() - safe_through()` writes are waiting.

`take_back` removes the latest write while it's still queued, and gives its position, which the next write will get. That write is certain not to be saved, so its caller can safely try even an increment again.

```stet
while gate.queued_bytes() > limit {
  taken = gate.take_back() catch _ { break }  // It's too late for this one.

  // Put back the value that the write replaced, along with that value's position.
  store.undo(taken.position)

  // No release will mention this reply. There's no caller if it had none, or has timed out.
  if taken.caller is some(caller) { answer(caller, "not saved, try again") }
}
```

**Shed after each batch of events, before reads see the newest writes,** since a held read keeps the writes that it saw from being taken back. So append the batch's writes, shed, and only then work out its reads.

Shed before you call `release` too, which would tell those callers who are out of time that their outcome is unknown. When a leader steps down, that's all of them, so call `stop`, take back writes until it fails, and only then call `release`.

| It fails with | If |
|-|-|
| `no_write` | The log is empty |
| `taken_by_a_flush` | A flush has taken the write |
| `is_the_marker` | It's a takeover's marker |
| `reported_by_a_replica` | A replica has reported it, even one that has been lost since |
| `may_record_a_change` | The gate is running, and it's the first write since the change that's under way began, or the first that was appended after any change finished or was canceled |
| `seen_by_a_read` | A read that saw it is still held, and the gate is running. You can try again once that read has timed out, but by then the writes' callers may have too |

- **Send replicas only what a flush has taken.** If you send a write sooner, never take it back. The gate can't know of that copy until it's reported, and would count it for the next write at that position.
- **Undo the write before you serve anything else,** and keep its position nowhere, since it will name another write. Give each read to the gate as soon as you've worked out its answer.
- **Have reads name just what they saw, and give them deadlines.** A `hold_read` of `last()` keeps every write so far from being taken back for as long as it's held.
- **Stop at an entry of your own that has to stay,** by checking `last()` first. The gate keeps only its marker, and the records of membership changes if you append them when Restarting says to.

### Restarting
Give `Gate.resume` a `Takeover` with a new term, the log's last position, and the most that any write in the log may have asked for. The gate appends your marker, and shows none of the recovered writes until that's safe, unless they're known to be safe, as below. The term has to be new even if the leader is the same. A gate doesn't save its groups, so you have to.

| When the node stopped | `members` | `Takeover.incoming` |
|-|-|-|
| No change was under way | The group | Leave it out |
| `begin_change` had succeeded, and the change hadn't finished or been canceled | The old group | The new group |

In the second case the gate counts both groups from the start. Don't call `begin_change` again, but go on to `finish_change`, or cancel it as below.

What you save has to match the log. So record a change just after `begin_change` accepts it, and its end just after `finish_change` or `cancel_change`, before any other write. An entry in the log itself does that, since a change waits for a majority of both groups to have the first write after it began.

Pass the same requirement even if the group has shrunk below it, or is doing so. The marker then waits for as many copies and zones as both groups have, since a write that asked for more was safe before the change could begin. The gate can't check the groups that you pass, so never pass a smaller one to get around lost replicas.

If you record changes in the log, ask for `majority`, and **shut no replica down until the entry that ends the change is safe.** A restart before then may find a log without that entry, and need both groups. If the log that you resume does have it, pass only the group that's left. That entry also carries every earlier write to the group that's left, even a local-only one. So if this node is leaving, take no local-only write after it.

### What's known to be safe
`Takeover.safe_through` lets reads go on while the marker waits, as it may all through an outage. The writes up to there are safe from the start. The gate trusts you, so a wrong position shows data that can still be lost. Leaving it out is always safe.

- **Save `safe_through()` now and then, with the term of the log's entry there,** or whatever else tells that entry from any other. An old value is still good, and only makes more reads wait. Never use `last()`, a flush's end, a replica's report or the latest write that was answered, since earlier writes may still be waiting.
- **Pass it only if the log that you resume has the very same writes up to there.** In Raft, that's so if the entry at that position has the term that you saved. Otherwise pass an older saved position that passes this check, or 0.
- **Check most carefully when another node takes over.** It may use the old leader's position, but a local-only write was safe on the old leader's disk alone. So the new log may end before that position, or have other writes there that were never safe. Even the same node's log may be shorter, since a majority needn't include its disk.
- **Don't cut a position down to fit, or keep one for later without its term.** One beyond the end of the log is refused with `safe_beyond_the_log`, but once the log has grown past it, the gate can't tell that it was about other writes.

The marker waits for as much as ever until a change begins, as below, and so does finishing or canceling a resumed change. The takeover's requirement still has to cover the writes that are known to be safe, since a new group owes their copies too.

### Dropping a lost zone after a restart
If the whole recovered log is known to be safe, the marker doesn't keep a change from beginning. It gives up just the copies and zones that the new group is too small for, even if the change is later canceled. A group that grows again still owes the recovered writes all that the takeover asked for. Begin the change before you restart again, since a marker that's still waiting leaves the next gate a log that isn't all known to be safe.

`begin_change` still fails with `strands_a_write` if any other write is waiting for more than the new group has, or if the marker is and less was known to be safe. An operator can then:
- **Take the write back,** if it's a new one that's still queued.
- **Resume again with a later saved position,** if the marker hasn't been flushed, and there's one at the very end of the log that passes the checks above.
- **Replace the zone first.** Change to a group that has a new replica in any second zone, even a temporary one. Of the old group, that needs only a majority. Once the change has finished and `release` has found the waiting writes safe, the group can shrink.
- **As a last resort, give up the promise.** Resume in a new term with the real groups, and a requirement that leaves out the second zone. Writes that asked for two zones are then shown from one, so losing that zone loses what readers saw, and no later change on that gate waits for their second copy.

### Canceling a resumed change
An earlier gate may have finished the change, and answered callers on the new group alone, before its record of that reached a disk. So `cancel_change` fails with `not_caught_up` until `release` has found the marker safe, which is when `safe_through()` passes `Takeover.last`. The old group has then been given every recovered write, with the copies that the marker asks for. A change that was begun on this gate can be canceled at once.

If the new replicas are dead, the marker may never be safe. An operator can then use `cancel_change_risking_data_loss`, which doesn't wait. Never call it just because `cancel_change` failed.
- **It's safe if no earlier gate finished the change,** as when the new replicas never caught up. A log with no record of a finish doesn't show that.
- **Otherwise it can lose any write that was answered after the finish.** One that's in this node's log may be on this disk alone until the marker is safe, and one that isn't is lost. New replicas that come back may also elect a leader of their own, who lacks what the old group has saved since. So keep them from running, and keep their disks.

## What's proved
A write is *safe* once the gate has counted the copies that it asked for. A recovered write is safe once the marker is, or if the takeover says that it's known to be.

Replies:
- A write's answer leaves only after its requirement has been met. During a membership change, that means in both groups.
- No answer leaves until every write that it saw is safe, directly or through other writes, whether or not those have replies or their callers have timed out. For `hold_read`, that's every write up to the one that it names. A write that's safe stays so.
- On a running gate, a reply leaves at the first `release` after all that it waits for is safe, whatever else is stuck.
- A reply leaves only once, with its own caller and answer. `release` keeps none that's safe or past its deadline.
- `release` gives a reply that isn't safe only as unknown, and only at its deadline or after the gate has stopped. The only other way for a reply to leave is `take_back`.
- A write is refused exactly if it asks for nothing or for more than a group has, the gate has stopped, the log has no positions left, or it saw a write that isn't in the log. A read fails exactly if it saw such a write.
- Nothing is kept about what a read saw once it has left, or about what a write saw once `safe_through()` has reached that write.

Flushes:
- Flushes take the writes that weren't taken back, in order, each once and with no gap in their positions, and one flush runs at a time.
- `start_flush` gives a flush exactly when the gate is running, the disk is free, and there's a full flush or the oldest write has waited for `max_delay`. It takes as many writes as the policy allows, and a write that's too large goes by itself.
- A gate keeps the policy that it was given, whether it's new or resumed.
- Until the gate stops, `next_wake()` is never later than a flush that's due or a reply's deadline.

Taking back:
- `take_back` succeeds exactly if none of the reasons in its table applies, and a call that fails changes nothing.
- It removes just the latest write from the log and the queue, and the others are due when they were. It gives that write's position, and its caller exactly if the reply was held. That reply is then no longer held, and every other still is.
- The write was never safe, and no copy of it counts. On a running gate, no reply that's still held saw it.
- A running gate never takes back the first write that was appended after a change finished or was canceled, whatever changes follow.
- The groups stay as they were, and a new group still owes the copies of every write that's safe.

Copies and groups:
- A group is refused exactly if it's empty, lists a name twice, or has a zone that's empty, is padded, or differs from another only in case.
- A copy counts only by the running flush's success, or a report on the replica's current session. Connecting or disconnecting forgets that replica's copies and no other's, and a session that has ended never counts again.
- A report on a current session fails exactly if it's from beyond the end of the log. That ends the session, and forgets that replica's copies and no other's. A report does nothing if `is_current` is false of its session, and otherwise it counts or fails.
- Exactly the other members of either group can connect, and replicas that have left are forgotten.
- A change begins exactly if the gate is running, no other is under way, and no write is waiting for more than the new group has, apart from the marker of a log that's all known to be safe. That marker gives up just what the new group is too small for. No other write ever gives up anything, and a new group still owes the recovered writes all that the takeover asked for.
- A change finishes only if a majority of both groups have the writes from before it, and the first one since if there is one. The new group also has to have the copies that each safe write asked for, as far as its size allows.
- A running gate can finish a change once it has those majorities and every new member has caught up.
- On a running gate, `cancel_change` succeeds exactly if the change was begun there or the marker is safe. So it never ends a resumed change before the old group has the copies that the marker asks for. If that's just a local flush, no replica need have it.
- `cancel_change_risking_data_loss` cancels any change on a running gate. Either cancel leaves just the old group, and one that fails changes nothing.
- A write that has a majority still has a copy if any minority is lost, and one that has two zones still has a copy if any zone is.

Stopping and restarting:
- A gate stops only by `stop` or a failed flush. From then on it takes no write, starts no flush, begins or ends no change, and releases every reply as unknown.
- A gate that's resumed with an incoming group counts both groups from the start. `Gate.resume` fails only for a requirement that asks for nothing, a log with no positions left, or one that's said to be safe beyond its end.
- Recovered writes up to `Takeover.safe_through` are safe from the start, and the others aren't until the marker after them is.
- Once the marker is safe, a recovered write that the earlier gate had appended, and was still waiting for, has the copies that it asked for. That holds if you resume with that gate's groups, and a requirement that covers the write's.

## Where the proofs stop
- They're for a `Gate<Int, Int>`, and for calls that return. Eight `panic` calls in core/ check at run time what should never happen, such as a count of queued bytes that overflows.
- They're about the copies that were reported, and not what's really on a disk. A replica is just a name, so if a new group gives a name another zone, the copies that it has reported count there at once.
- They trust a `Takeover` and the groups that come with it. Nothing checks that its term is new, that its requirement and groups are the ones that the log had, or that the log was ever safe as far as it says.
- They trust what each answer says that it saw, and that a write which is taken back was sent nowhere and is undone in your store.
- They don't promise that a backlog can be shed. On a running gate, one held read of the newest write keeps every write from being taken back.
- A local flush promises only this node's disk. A change doesn't wait for the new group to have a local-only write that was made during it.
- A cancel doesn't check that the old group still has the copies that it reported, and `cancel_change_risking_data_loss` doesn't check that it ever had them.

## What's only tested
- Which reason a refusal or a failed `take_back` gives, which replica a refused group names, the order of the replies in one `release`, the default flush policy, and what `local_flush`, `majority` and `two_zones` ask for.
- That a position which is saved and checked as above shows no write that was promised a majority and can then be lost, whichever node takes over.
- That held replies and long chains don't slow other calls down, and that taking a write back is about as quick as appending it.
- That writes which are done with take no memory, whatever is stuck before them.
- That shedding leaves the log naming the right groups, if you record changes as above.
- That a change doesn't wait for the copies that a write asked for, once it has been taken back, or for those that a marker gave up.
- That a change can finish while some new members are still behind.
- That the writes that were promised a majority are on any replica that could be elected, and on a majority of the group that a change leaves. Those tests have restarts and new leaders around the end of a change, but no lost disk.
- That `cancel_change_risking_data_loss` loses none of those writes if no earlier gate finished the change.
- That a promise made by one gate is handed over by a later one, through several restarts and changes.

The tests run the gate beside a plain model, with varied flush policies, writes that are taken back, stops, failed flushes and restarts in the middle of changes. They also run it in a service whose callers, disk and replicas run at the same time. test/load.sh runs 1.2 million writes and as many reads. With three members, a write and a read of it took about 0.3 µs together, and about 3 µs in an outage that held millions of replies, at roughly 200 bytes each (bench/load.stet). test/chain.sh holds a chain of a million writes behind one that's stuck. Building it took about 0.8 s and 350 MB, 10,000 reads and releases behind it 3 ms, and freeing it all 0.7 s (bench/chain.stet). test/shed.sh queues a million writes behind a stalled flush. Appending them took about 0.3 s, and so did taking them all back (bench/shed.stet). test/outage.sh answers 30 million writes behind one that's stuck, which took about 3.5 s and 13 MB (bench/outage.stet).
