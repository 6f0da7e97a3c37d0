import ./group { Replica }

const majority = Requirement { majority: true }

fn group_of(names: Str) -> Group {
  Group.new(names.words().map(name => Replica { name, zone: "east" }))
}

fn three_nodes() -> Cluster { Cluster.new(7, "a", group_of("a b c")) }

test "the local flush is one of the copies, and no replica stands in for it" {
  var cluster = three_nodes()
  cluster.record_report(cluster.connect("b"), 2)
  expect not cluster.meets(majority, 1)
  cluster.record_flush(1)
  expect cluster.meets(majority, 1) and not cluster.meets(majority, 2)

  cluster.record_report(cluster.connect("c"), 2)
  expect cluster.meets(majority, 2)
  expect not cluster.meets(Requirement { local: true, majority: true }, 2)
}

test "a node that's outside the group adds nothing to its majority" {
  var cluster = Cluster.new(0, "z", group_of("a b c"))
  cluster.record_flush(1)
  cluster.record_report(cluster.connect("a"), 1)
  expect cluster.meets(Requirement { local: true }, 1) and not cluster.meets(majority, 1)
}

test "a report that was overtaken doesn't move a replica back" {
  var cluster = three_nodes()
  b = cluster.connect("b")
  cluster.record_report(b, 5)
  cluster.record_report(b, 3)
  expect cluster.progress.get("b") == 5
}

test "a session's copies and late reports don't count once it has ended" {
  var cluster = three_nodes()
  b = cluster.connect("b")
  cluster.record_report(b, 5)
  if each(true, false) { cluster.disconnect(b) } else { _ = cluster.connect("b") }
  expect not cluster.progress.has("b")
  cluster.record_report(b, 6)
  expect not cluster.progress.has("b")
}

test "an old session's disconnect leaves the new one alone" {
  var cluster = three_nodes()
  earlier = cluster.connect("b")
  cluster.record_report(cluster.connect("b"), 5)
  cluster.disconnect(earlier)
  expect cluster.progress.get("b") == 5
}

test "a session of an earlier term doesn't count, though its number is the same" {
  var earlier = Cluster.new(6, "a", group_of("a b c")), cluster = three_nodes()
  stale = earlier.connect("b")
  expect cluster.connect("b").number == stale.number
  cluster.record_report(stale, 5)
  expect not cluster.progress.has("b")
}

test "only the other members can connect" {
  var cluster = three_nodes()
  expect cluster.connect("a") fails :is_local("a")
  expect cluster.connect("d") fails :not_a_member("d")
}
