test "only the first write after a change begins or ends may be its record" {
  var records = Records.new()
  records.add(1)
  expect records.beginning == Record {} and records.end == Record {}

  records.begin_change()
  records.add(2)
  records.add(3)
  expect records.beginning == Record { write: 2 } and records.end == Record {}

  records.end_change()
  records.add(4)
  records.add(5)
  expect records.beginning == Record {} and records.end == Record { write: 4 }
}

test "an end's record is remembered until the next end has one" {
  var records = Records.new()
  for position in 1..=2 {
    records.begin_change()
    records.end_change()
    expect records.end.write == if position == 1 { none } else { some(Position(1)) }
    records.add(position)
    expect records.end.write == position
  }
}

test "the next write takes the place of a record that's taken back" {
  var records = Records.new()
  records.begin_change()
  records.add(2)
  records.add(3)
  records.take_back(3)
  expect records.beginning == Record { write: 2 }

  records.take_back(2)
  records.take_back(1)
  records.add(1)
  expect records.beginning == Record { write: 1 }
}
