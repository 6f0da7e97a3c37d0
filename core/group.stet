// What a write can ask for, and whether a group of replicas has provided it.

must only panic explicitly

// A place in the log. Writes are numbered from 1, and 0 is the place before the first.
pub type Position = Int where it >= 0

// The durable copies that a write waits for. Every part that's set has to be met.
pub data Requirement {
  local: Bool = false,     // The flush of this node's own disk.
  majority: Bool = false,  // More than half of the group.
  copies: Size = 0,        // At least this many members.
  zones: Size = 0,         // Members in at least this many different zones.
}

pub data Replica { name: Text, zone: Text = "" }

pub type BadGroup = empty | listed_twice(Text)

pub BadGroup is Shown {
  fn text(self) -> Text {
    match self {
      :empty => "a group needs at least one replica"
      :listed_twice(name) => "the replica {name} is listed twice"
    }
  }
}

// How far each replica's log is on disk, by its name. One that isn't listed has nothing.
pub type Progress = Map<Text, Position>

// The replicas whose copies count.
pub type Group { pub readonly members: List<Replica>, zones: List<Text> }

pub fn Group.new(members: [Replica]) -> Group fails BadGroup {
  if members.is_empty() { fail :empty }

  var group = Group { members: [], zones: [] }
  for member in members {
    // Its one disk would be counted as two copies.
    if group.has(member.name) { fail :listed_twice(member.name) }
    group.members.push(member)
    if not group.zones.has(member.zone) { group.zones.push(member.zone) }
  }

  group
}

pub fn Group.has(self, name: Str) -> Bool { @members.any(member => member.name == name) }

// Whether the requirement would be met if every member had the write.
pub fn Group.can_meet(self, requirement: Requirement) -> Bool {
  requirement.copies <= @members.size and requirement.zones <= @zones.size
}

// As much of the requirement as this group is large enough for.
pub fn Group.nearest(self, requirement: Requirement) -> Requirement {
  Requirement {
    ..requirement,
    copies: min(requirement.copies, @members.size),
    zones: min(requirement.zones, @zones.size),
  }
}

// Whether the members' copies of a write are enough. A local flush is no concern of a group's.
pub fn Group.meets(self, requirement: Requirement, position: Position, progress: Progress) -> Bool {
  copies = @members.count(member => holds(progress, member.name, position))
  if copies < requirement.copies { return false }
  if requirement.majority and copies <= @members.size / 2 { return false }

  requirement.zones == 0
    or @zones.count(zone => @holds_in(zone, position, progress)) >= requirement.zones
}

fn Group.holds_in(self, zone: Str, position: Position, progress: Progress) -> Bool {
  @members.any(member => member.zone == zone and holds(progress, member.name, position))
}

// A log has no gaps, so a replica that has reached a position has all the writes up to it.
pub fn holds(progress: Progress, name: Str, position: Position) -> Bool {
  position <= (progress.get(name) else 0)
}
