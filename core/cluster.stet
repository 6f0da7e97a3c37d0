// Knows who the replicas are, and how far each one's log is on disk.

must only panic explicitly

import ./group { Group, Position, Progress, Requirement, has_copy, holds }

// One connection to a replica. Reports have to name it, so that one which was delayed can't vouch
// for a disk that has been wiped since. It doesn't name the log, so gates for different logs can't
// tell each other's sessions apart.
pub data Session { term: Int, replica: Text, number: Int }

pub type BadReplica = not_a_member(Text) | is_local(Text)

pub BadReplica is Shown {
  fn text(self) -> Text {
    match self {
      :not_a_member(name) => "{name} isn't a member of the group"
      :is_local(name) => "{name} is this node, whose copy only counts by its flushes"
    }
  }
}

// A move to another group.
pub data Change {
  incoming: Group,
  is_resumed: Bool,  // It came with a takeover, so an earlier gate may have finished it.
}

pub type Cluster {
  pub readonly term: Int,
  pub readonly local: Text,
  pub readonly group: Group,
  pub readonly change: Change? = none,
  pub readonly progress: Progress = Map(),
  // The furthest report that was ever counted. A replica that's forgotten may still have its disk.
  pub readonly reported_through: Position = 0,
  sessions: Map<Text, Int> = Map(),  // The number of each replica's current session.
  sessions_opened: Size = 0,
}
  claim every name, number in @sessions { name != @local and number <= @sessions_opened }
  claim every name, through in @progress { name == @local or through <= @reported_through }

pub fn Cluster.new(term: Int, take local: Text, take group: Group) -> Cluster {
  Cluster { term, local, group }
}

fn Cluster.has_member(self, name: Str) -> Bool {
  @group.has(name) or (@change is some(change) and change.incoming.has(name))
}

pub fn Cluster.can_meet(self, requirement: Requirement) -> Bool {
  if @change is some(change) and not change.incoming.can_meet(requirement) { return false }
  @group.can_meet(requirement)
}

// Whether the copies of a write that exist now are the ones that it asked for. During a change,
// either group may be the one that's left, so each has to have them.
pub fn Cluster.meets(self, requirement: Requirement, position: Position) -> Bool {
  claim result == @is_met(requirement, position)

  if requirement.local and not holds(@progress, @local, position) { return false }
  if @change is some(change) and not change.incoming.meets(requirement, position, @progress) {
    return false
  }

  @group.meets(requirement, position, @progress)
}

pub fn Cluster.record_flush(edit self, through: Position) { @progress[@local] = through }

// Replaces the replica's session. Nothing that it reported before counts any longer.
pub fn Cluster.connect(edit self, replica: Str) -> Session fails BadReplica {
  if replica == @local { fail :is_local(replica) }
  if not @has_member(replica) { fail :not_a_member(replica) }

  @sessions_opened += 1
  @sessions[replica] = @sessions_opened
  @progress.swap_remove(replica)
  Session { term: @term, replica, number: @sessions_opened }
}

pub fn Cluster.disconnect(edit self, session: Session) {
  if not @is_current(session) { return }
  @sessions.swap_remove(session.replica)
  @progress.swap_remove(session.replica)
}

pub fn Cluster.is_current(self, session: Session) -> Bool {
  claim if result { session.term == @term and session.replica != @local }

  session.term == @term and @sessions.get(session.replica) == session.number
}

// Reports may overtake each other, so a lower one changes nothing.
pub fn Cluster.record_report(edit self, session: Session, through: Position) {
  if @is_current(session) and not holds(@progress, session.replica, through) {
    @progress[session.replica] = through
    @reported_through = max(@reported_through, through)
  }
}

pub fn Cluster.begin_change(edit self, take change: Change) { @change = change }

// Leaves just this group, and ends the sessions of replicas that aren't in it.
pub fn Cluster.end_change(edit self, take remaining: Group) {
  @sessions.retain((name, _) => remaining.has(name))
  @progress.retain((name, _) => name == @local or remaining.has(name))
  @group = remaining
  @change = none
}

pub spec fn Cluster.is_met(self, requirement: Requirement, position: Int) -> Bool {
  (not requirement.local or has_copy(@progress, @local, position))
    and @group.is_met(requirement, position, @progress)
    and if @change is some(change) { change.incoming.is_met(requirement, position, @progress) }
}

pub spec fn Cluster.lists(self, name: Str) -> Bool {
  @group.lists(name) or (@change is some(change) and change.incoming.lists(name))
}

pub spec fn Cluster.counts_copy(self, name: Str, position: Int) -> Bool {
  has_copy(@progress, name, position)
}

// Whether a session's number has been given out, and is no longer good.
pub spec fn Cluster.has_ended(self, session: Session) -> Bool {
  session.number <= @sessions_opened and not @is_current(session)
}

// A replica's session and copies are as they were.
pub spec fn Cluster.remembers(self, name: Str, before: Cluster) -> Bool {
  @sessions.get(name) == before.sessions.get(name)
    and @progress.get(name) == before.progress.get(name)
}

// Those who have left the group have no session or copies, and the others are as they were.
pub spec fn Cluster.forgets_only_leavers(self, before: Cluster) -> Bool {
  every name: Text {
    if name == @local or @group.lists(name) {
      @remembers(name, before)
    } else {
      not @sessions.has(name) and not @progress.has(name)
    }
  }
}

// No copy that counts is of a write after this one.
pub spec fn Cluster.furthest_copy(self) -> Int {
  max(@progress.get(@local) else 0, @reported_through)
}

pub proof fn met_needs_a_copy(cluster: Cluster, requirement: Requirement, position: Position) {
  claim if requirement != Requirement {} and cluster.is_met(requirement, position) {
    position <= cluster.furthest_copy()
  }
}
