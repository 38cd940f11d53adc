type Position = Int where 0 <= it <= 6

test "the rivals are the rows that neither twin rules out" (
  twins_of_old: List<Position>,
  twins_of_new: List<Position>,
) {
  var rivals = Rivals.new(twins_of_new.map(twin => Size(twin)))
  for i, twin in twins_of_old {
    expected = List
      .filled_by(twins_of_new.size, j => Size(j))
      .filter(j => j <= twin and i <= twins_of_new[j])
    expect rivals.next_row(twin) == expected
  }
}
