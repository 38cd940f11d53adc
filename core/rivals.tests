type Position = Int where 0 <= it <= 6

test "the rivals are the rows that neither twin rules out" (
  twins_of_old: List<Position>,
  twins_of_new: List<Position>,
) {
  var rivals = Rivals.new(twins_of_new.map(twin => Size(twin)))
  for i, twin in twins_of_old {
    expected = List
      .filled_by(twins_of_new.size, j => Size(j))
      .filter(j => j <= twin and i <= twins_of_new[j])
    expect rivals.next_row(twin, none, _ => false) == expected
  }
}

test "of the rows that are near, the rivals are again those that neither twin rules out" (
  twins_of_old: List<(Position, u8?)>,
  twins_of_new: [Position; 7],
) {
  var rivals = Rivals.new(twins_of_new.map(twin => Size(twin)))
  all = List.filled_by(7, j => Size(j))
  for i, (twin, mask) in twins_of_old {
    near = mask.map(bits => all.filter(j => ((bits >> j) & 1) == 1))
    expected = (near else all).filter(j => j <= twin and i <= twins_of_new[j])
    expect rivals.next_row(twin, near, _ => false) == expected
  }
}

test "a cover rules out the rows below it, in either list" {
  near: List<Size>? = if each(false, true) { List.filled_by(4, j => Size(j)) } else { none }
  var rivals = Rivals.new([9, 9, 9, 9])
  expect rivals.next_row(9, near, j => j >= 2) == [0, 1, 2]
  rivals.note_cover(0, 1)
  expect rivals.next_row(9, near, _ => false) == [0, 2, 3]
}

// The budget doesn't pay for skipping rows. Looking at them all again would take 10^11 steps here,
// and the test would run out of time.
test "a row that's been passed isn't looked at again" {
  size = 500_000
  var rivals = Rivals.new(List.filled_by(size, j => Size(j)))
  for i in 0..size { expect rivals.next_row(i, none, _ => false) == [i] }
}
