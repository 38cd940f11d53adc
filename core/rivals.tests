type Position = Int where 0 <= it <= 6

test "the rivals are the rows that neither twin rules out" (
  twins_of_old: List<Position>,
  twins_of_new: List<Position>,
) {
  var rivals = Rivals.new(twins_of_new.map(twin => Size(twin)))
  for i, twin in twins_of_old {
    expected = List
      .filled_by(twins_of_new.size, j => Size(j))
      .filter(j => j <= twin and i <= twins_of_new[j])
    expect rivals.next_row(twin) == expected
  }
}

test "of the rows that are near, the rivals are again those that neither twin rules out" (
  twins_of_old: List<(Position, u8?)>,
  twins_of_new: [Position; 7],
) {
  var rivals = Rivals.new(twins_of_new.map(twin => Size(twin)))
  all = List.filled_by(7, j => Size(j))
  for i, (twin, mask) in twins_of_old {
    near = mask.map(bits => all.filter(j => ((bits >> j) & 1) == 1))
    expected = (near else all).filter(j => j <= twin and i <= twins_of_new[j])
    expect rivals.next_row(twin, near) == expected
  }
}

// The budget doesn't pay for skipping rows. Looking at them all again would take 10^11 steps here,
// and the test would run out of time.
test "a row that's been passed isn't looked at again" {
  size = 500_000
  var rivals = Rivals.new(List.filled_by(size, j => Size(j)))
  for i in 0..size { expect rivals.next_row(i) == [i] }
}
