// What a write can ask for, and whether a group of replicas has provided it.

must only panic explicitly

// A place in the log. Writes are numbered from 1, and 0 is the place before the first.
pub type Position = Int where it >= 0

// The durable copies that a write waits for. Every part that's set has to be met.
pub data Requirement {
  local: Bool = false,     // The flush of this node's own disk.
  majority: Bool = false,  // More than half of the group.
  copies: Size = 0,        // At least this many members.
  zones: Size = 0,         // Members in at least this many different zones.
}

// The zone has no default, since a default would pass for a second zone beside the real ones.
pub data Replica { name: Text, zone: Text }

pub type BadGroup = empty | listed_twice(Text) | bad_zone(Text)

pub BadGroup is Shown {
  fn text(self) -> Text {
    match self {
      :empty => "a group needs at least one replica"
      :listed_twice(name) => "the replica {name} is listed twice"
      :bad_zone(name) =>
        "the zone of {name} is empty, has a space at one end, or differs from another only in case"
    }
  }
}

// How far each replica's log is on disk, by its name. One that isn't listed has nothing.
pub type Progress = Map<Text, Position>

// The replicas whose copies count.
pub type Group { pub readonly members: List<Replica>, zones: List<Text> }
  claim @members.size > 0
  claim every i in 0..@members.size {
    every j in 0..i { @members[i].name != @members[j].name }
  }

  // The zones are those of the members, each listed once.
  claim every i in 0..@zones.size {
    every j in 0..i { @zones[i] != @zones[j] }
  }
  claim every member in @members { @zones.has(member.zone) }
  claim every zone in @zones { @members.any(member => member.zone == zone) }

  // No zone passes for a second one by being blank or padded, or by its capitals.
  claim every member in @members { is_bare(member.zone) }
  claim every i in 0..@members.size {
    every j in 0..i { not differ_only_in_case(@members[i].zone, @members[j].zone) }
  }

pub fn Group.new(members: [Replica]) -> Group fails BadGroup {
  claim succeeds
    == (members.size > 0 and every i in 0..members.size {
      is_bare(members[i].zone) and every j in 0..i {
        members[i].name != members[j].name
          and not differ_only_in_case(members[i].zone, members[j].zone)
      }
    })

  claim if succeeds { result.members == members }

  if members.is_empty() { fail :empty }

  for at, member in members {
    // Its one disk would be counted as two copies.
    if members[..at].any(other => other.name == member.name) { fail :listed_twice(member.name) }
  }

  var zones = List<Text>()
  for at, member in members {
    // A setting that's missing or mistyped would be counted as another zone.
    if is_blank_or_padded(member.zone)
        or members[..at].any(other => is_miscased(member.zone, other.zone)) {
      fail :bad_zone(member.name)
    }

    if not zones.has(member.zone) { zones.push(member.zone) }
  }

  Group { members, zones }
}

fn is_miscased(zone: Str, other: Str) -> Bool {
  zone != other and zone.bytes.equals_no_case_ascii(other)
}

fn is_blank_or_padded(zone: Str) -> Bool {
  zone.is_empty() or is_padding(zone[0]) or is_padding(zone[zone.size - 1])
}

fn is_padding(byte: u8) -> Bool { byte is ' ' | '\t' | '\n' | '\r' }

pub fn Group.has(self, name: Str) -> Bool { @members.any(member => member.name == name) }

// Whether the requirement would be met if every member had the write.
pub fn Group.can_meet(self, requirement: Requirement) -> Bool {
  requirement.copies <= @members.size and requirement.zones <= @zones.size
}

// As much of the requirement as this group is large enough for.
pub fn Group.nearest(self, requirement: Requirement) -> Requirement {
  claim if @can_meet(requirement) { result == requirement }
  claim every part: Requirement {
    result.covers(part) == (requirement.covers(part) and @can_meet(part))
  }

  Requirement {
    ..requirement,
    copies: min(requirement.copies, @members.size),
    zones: min(requirement.zones, @zones.size),
  }
}

// Whether the members' copies of a write are enough. A local flush is no concern of a group's.
pub fn Group.meets(self, requirement: Requirement, position: Position, progress: Progress) -> Bool {
  claim result == @is_met(requirement, position, progress)

  copies = @members.count(member => holds(progress, member.name, position))
  if copies < requirement.copies { return false }
  if requirement.majority and copies <= @members.size / 2 { return false }

  requirement.zones == 0
    or @zones.count(zone => @holds_in(zone, position, progress)) >= requirement.zones
}

fn Group.holds_in(self, zone: Str, position: Position, progress: Progress) -> Bool {
  @members.any(member => member.zone == zone and holds(progress, member.name, position))
}

// A log has no gaps, so a replica that has reached a position has all the writes up to it.
pub fn holds(progress: Progress, name: Str, position: Position) -> Bool {
  position <= (progress.get(name) else 0)
}

// Terms for the claims, which call none of the functions above. Claims also use `can_meet`, which
// `can_meet_is_exact` ties to these terms, and `nearest`, which has claims of its own.

// Whether this asks for everything that the other one does.
pub spec fn Requirement.covers(self, other: Requirement) -> Bool {
  (@local or not other.local)
    and (@majority or not other.majority)
    and @copies >= other.copies
    and @zones >= other.zones
}

// It isn't empty, and has no space, tab or line break at either end.
pub spec fn is_bare(zone: Str) -> Bool {
  zone.size > 0
    and every end in [zone[0], zone[zone.size - 1]] { end is not ' ' | '\t' | '\n' | '\r' }
}

pub spec fn differ_only_in_case(zone: Str, other: Str) -> Bool {
  zone != other and zone.bytes.equals_no_case_ascii(other.bytes)
}

pub spec fn has_copy(progress: Progress, name: Str, position: Int) -> Bool {
  position <= 0 or (progress.get(name) is some(through) and through >= position)
}

pub spec fn Group.lists(self, name: Str) -> Bool {
  any member in @members { member.name == name }
}

pub spec fn Group.is_caught_up(self, position: Int, progress: Progress) -> Bool {
  every member in @members { has_copy(progress, member.name, position) }
}

pub spec fn Group.copies_of(self, position: Int, progress: Progress) -> Int {
  @members.count(member => has_copy(progress, member.name, position))
}

pub spec fn Group.has_copy_in(self, zone: Str, position: Int, progress: Progress) -> Bool {
  any member in @members {
    member.zone == zone and has_copy(progress, member.name, position)
  }
}

pub spec fn Group.zones_with(self, position: Int, progress: Progress) -> Int {
  @zones.count(zone => @has_copy_in(zone, position, progress))
}

pub spec fn Group.is_met(
  self,
  requirement: Requirement,
  position: Int,
  progress: Progress,
) -> Bool {
  @copies_of(position, progress) >= requirement.copies
    and (not requirement.majority or 2 * @copies_of(position, progress) > @members.size)
    and @zones_with(position, progress) >= requirement.zones
}

// Whichever minority of the members is lost, a write that had a majority still has a copy.
pub proof fn majority_outlives_a_minority(
  group: Group,
  requirement: Requirement,
  position: Position,
  progress: Progress,
  lost: Set<Text>,
) {
  require requirement.majority, group.is_met(requirement, position, progress)
  require 2 * group.members.count(member => lost.has(member.name)) <= group.members.size

  claim any member in group.members {
    has_copy(progress, member.name, position) and not lost.has(member.name)
  }
}

// Whichever zone is lost, a write that had two zones still has a copy.
pub proof fn two_zones_outlive_one(
  group: Group,
  requirement: Requirement,
  position: Position,
  progress: Progress,
  lost: Text,
) {
  require requirement.zones >= 2, group.is_met(requirement, position, progress)

  claim any member in group.members {
    has_copy(progress, member.name, position) and member.zone != lost
  }
}

pub proof fn earlier_is_met(
  group: Group,
  requirement: Requirement,
  earlier: Int,
  later: Int,
  progress: Progress,
) {
  about group.is_met(requirement, earlier, progress), group.is_met(requirement, later, progress)
  claim if earlier <= later and group.is_met(requirement, later, progress) {
    group.is_met(requirement, earlier, progress)
  }
}

// A group is too small for a requirement only if it wouldn't meet it with every member caught up.
pub proof fn can_meet_is_exact(
  group: Group,
  requirement: Requirement,
  position: Position,
  progress: Progress,
) {
  claim if group.is_met(requirement, position, progress) { group.can_meet(requirement) }
  claim if group.is_caught_up(position, progress) {
    group.is_met(requirement, position, progress) == group.can_meet(requirement)
  }
}
