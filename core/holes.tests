fn side(low: Int, high: Int) -> IntSet { IntSet.of([Range { low, high }]) }

fn every_other(first: Int) -> IntSet {
  IntSet.of(List.filled_by(100, n => Range { low: first + 2 * n, high: first + 2 * n }))
}

test "holes are costly if they're all in one field, and many blockers remain" {
  columns = Block { sides: [every_other(0), side(0, 199)] }
  rows = Block { sides: [side(0, 199), every_other(0)] }
  holes = [Hole { blocker: columns, field: 0 }, Hole { blocker: rows, field: 1 }]
  expect costly_field(holes[1..], blockers: 48) == 1
  expect costly_field(holes[1..], blockers: 47) is none
  expect costly_field(holes, blockers: 1_000) is none
  expect costly_field([], blockers: 1_000) is none

  var block = Block { sides: [side(0, 199), side(0, 199)] }
  cut_out(edit block, holes)
  expect block.sides == [every_other(1), every_other(1)]
}
