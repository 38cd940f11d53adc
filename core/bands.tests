import ./helpers { Shape, all_points, block_of, borrowed, shape_has }

type Field = Int where 0 <= it <= 2

// What a value does: it starts a band, goes on with the last one, or is in none.
type Role = starts | continues | skipped

fn bands_of(roles: [Role]) -> List<Range> {
  var bands = List<Range>()
  for at, role in roles {
    if role is :starts { bands.push(Range { low: at - 1, high: at - 1 }) }
    if role is :continues and not bands.is_empty() { bands[bands.size - 1].high = at - 1 }
  }

  bands
}

test "each band gets the points that are in it" (
  shapes: List<Shape>,
  field: Field,
  roles: [Role; 6],
) {
  (blocks, bands) = (shapes.map(block_of), bands_of(roles))
  var shares = shares_of(borrowed(blocks), field, bands)

  points = shapes.flat_map(shape => all_points().filter(point => shape_has(shape, point)))
  for band in reverse bands {
    inside = points.filter(point => band.low <= point[field] <= band.high)
    if inside.is_empty() { continue }
    expect shares.pop() is some(share)
      and share.band == band
      and "{share.count}" == "{inside.size}"
      and inside.has(share.example)
  }

  expect shares.is_empty()
}
