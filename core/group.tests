// Each letter is the zone of one member, and the members are named 0, 1, 2 and so on.
fn group_in(zones: Str) -> Group {
  Group.new(List.filled_by(zones.size, i => Replica { name: "{i}", zone: zones[i..i + 1] }))
}

// Whether write 5 is safe when the members have reached these positions.
fn is_enough(zones: Str, reached: [Position], requirement: Requirement) -> Bool {
  progress = Map.of_pairs(List.filled_by(reached.size, i => ("{i}", reached[i])))
  group_in(zones).meets(requirement, 5, progress)
}

test "a majority is more than half" {
  majority = Requirement { majority: true }
  expect is_enough("a", [5], majority) and not is_enough("a", [4], majority)
  expect is_enough("aaa", [5, 0, 9], majority) and not is_enough("aaa", [9, 4, 4], majority)
  expect is_enough("aaaa", [5, 5, 5, 0], majority) and not is_enough("aaaa", [5, 5, 4, 4], majority)
}

test "a copy outside the group doesn't count" {
  expect not is_enough("aa", [5, 0, 5], Requirement { copies: 2 })
  expect is_enough("aa", [5, 5, 0], Requirement { copies: 2 })
}

test "two copies in one zone aren't two zones" {
  expect not is_enough("aab", [5, 5, 4], Requirement { zones: 2 })
  expect is_enough("aab", [0, 5, 5], Requirement { zones: 2 })
}

test "every part of a requirement has to be met" {
  both = Requirement { majority: true, zones: 2 }
  expect not is_enough("aaabb", [5, 5, 5, 0, 0], both)
  expect not is_enough("aaabb", [5, 0, 0, 5, 0], both)
  expect is_enough("aaabb", [5, 0, 0, 5, 5], both)
}

test "a group can't provide more copies or zones than it has" {
  group = group_in("aab")
  expect group.can_meet(Requirement { copies: 3, zones: 2 })
  expect not group.can_meet(Requirement { copies: 4 })
  expect not group.can_meet(Requirement { zones: 3 })
}

test "a group that's empty or names a replica twice is refused" {
  expect Group.new([]) fails :empty
  twice = [Replica { name: "a", zone: "east" }, Replica { name: "a", zone: "west" }]
  expect Group.new(twice) fails :listed_twice("a")
}

fn with_b_in(zone: Str) -> List<Replica> {
  [("a", "east"), ("b", zone), ("c", "west")].map(((name, place)) => Replica { name, zone: place })
}

test "a zone that's blank, padded or in another case is refused" {
  zone = each("", " ", "East", " east", "east ", "east\n", "east\r", "\teast", "north ")
  expect Group.new(with_b_in(zone)) fails :bad_zone("b")
  expect Group.new(with_b_in("WEST")) fails :bad_zone("c")
}

test "any other zone is taken as it's spelled" {
  members = with_b_in(each("east", "east 2", "North", "eest", "Éast"))
  expect Group.new(members).members == members
}

test "a replica that's listed twice comes before an earlier one's bad zone" {
  members = [("a", ""), ("b", "east"), ("b", "east")].map(((name, zone)) => Replica { name, zone })
  expect Group.new(members) fails :listed_twice("b")
}
