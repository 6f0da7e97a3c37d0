import ./group { Group, Replica }

const local = Requirement { local: true }
const majority = Requirement { majority: true }

fn three_nodes() -> Cluster {
  Cluster.new(0, "a", Group.new("a b c".words().map(name => Replica { name, zone: "east" })))
}

fn ledger_of(requirements: [Requirement]) -> Ledger {
  var ledger = Ledger.new()
  for requirement in requirements { _ = ledger.add(requirement) }
  ledger
}

test "a local write doesn't wait behind one that needs a majority, but the safe prefix does" {
  var cluster = three_nodes(), ledger = ledger_of([local, majority, local, majority])
  expect ledger.advance(cluster).is_empty()
  cluster.record_flush(4)
  expect ledger.advance(cluster) == [1, 3] and ledger.safe_through() == 1

  b = cluster.connect("b")
  cluster.record_report(b, 2)
  expect ledger.advance(cluster) == [2] and ledger.safe_through() == 3
  cluster.record_report(b, 4)
  expect ledger.advance(cluster) == [4] and ledger.safe_through() == 4
  expect ledger.advance(cluster).is_empty()
    and ledger.lanes.all((_, lane) => lane.waiting.is_empty())
}

test "exactly the writes that a flush reached become safe" {
  flushed = each(0..=9)
  var cluster = three_nodes(), ledger = ledger_of(List.filled(9, local))
  cluster.record_flush(flushed)
  expect ledger.advance(cluster) == List.filled_by(flushed, i => Position(i + 1))
}

test "a lost copy leaves safe writes safe, and doesn't count for the others" {
  var cluster = three_nodes(), ledger = ledger_of([majority, majority])
  b = cluster.connect("b")
  cluster.record_report(b, 2)
  cluster.record_flush(1)
  expect ledger.advance(cluster) == [1]

  cluster.disconnect(b)
  cluster.record_flush(2)
  expect ledger.advance(cluster).is_empty() and ledger.safe_through() == 1
}

test "taking back a write leaves the earlier ones of its lane waiting, and owed" {
  three_copies = Requirement { copies: 3 }
  alone = Group.new([Replica { name: "a", zone: "east" }])
  var ledger = ledger_of([three_copies, local, three_copies])
  ledger.begin_handover()
  ledger.take_back()
  expect ledger.last == 2 and ledger.lanes[three_copies].owed == 1 and not ledger.fits(alone)
  ledger.take_back()
  ledger.take_back()
  expect ledger.fits(alone) and ledger.is_handed_over(alone, Map())
}

test "a write that's taken back leaves its lane, and the next one waits for its own flush" {
  var cluster = three_nodes(), ledger = ledger_of([local, majority, majority, local])
  cluster.record_flush(3)
  expect ledger.advance(cluster) == [1]
  ledger.take_back()
  expect ledger.lanes[local].waiting.is_empty()

  expect ledger.add(local) == 4
  expect ledger.advance(cluster).is_empty()
  cluster.record_flush(4)
  expect ledger.advance(cluster) == [4]
}
