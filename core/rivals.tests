type Position = Int where 0 <= it <= 6

// Lists the current old row's rivals, and moves on to the next.
fn Rivals.walk_row(edit self, cover: Size, near: List<Size>?) -> List<Size> {
  var rivals = List<Size>(), start: Size = 0
  while @first_from(start, cover, near) is some(j) {
    rivals.push(j)
    start = j + 1
  }

  @next_row()
  rivals
}

test "the rivals are the rows that neither cover rules out" (
  covers_of_old: List<Position>,
  covers_of_new: List<Position>,
) {
  var rivals = Rivals.new(covers_of_new.map(cover => Size(cover)))
  for i, cover in covers_of_old {
    expected = List
      .filled_by(covers_of_new.size, j => Size(j))
      .filter(j => j <= cover and i <= covers_of_new[j])
    expect rivals.walk_row(cover, none) == expected
  }
}

test "of the rows that are near, the rivals are again those that neither cover rules out" (
  covers_of_old: List<(Position, u8?)>,
  covers_of_new: [Position; 7],
) {
  var rivals = Rivals.new(covers_of_new.map(cover => Size(cover)))
  all = List.filled_by(7, j => Size(j))
  for i, (cover, mask) in covers_of_old {
    near = mask.map(bits => all.filter(j => ((bits >> j) & 1) == 1))
    expected = (near else all).filter(j => j <= cover and i <= covers_of_new[j])
    expect rivals.walk_row(cover, near) == expected
  }
}

test "a cover rules out the rows below it, in either list" {
  near: List<Size>? = if each(false, true) { List.filled_by(4, j => Size(j)) } else { none }
  var rivals = Rivals.new([9, 9, 9, 9])
  rivals.note_cover(1)
  expect rivals.walk_row(2, near) == [0, 1, 2]
  expect rivals.walk_row(9, near) == [0, 2, 3]
}

// The budget doesn't pay for skipping rows. Looking at them all again would take 10^11 steps here,
// and the test would run out of time.
test "a row that's been passed isn't looked at again" {
  size = 500_000
  var rivals = Rivals.new(List.filled_by(size, j => Size(j)))
  for i in 0..size { expect rivals.walk_row(i, none) == [i] }
}
