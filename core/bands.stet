// Shares out the points of some blocks among bands of one field.
//
// Every block may span every band, so this never visits such pairs. It sweeps along the field once
// for the counts, and once for the examples.
import big { Integer, Nat }
import ./block { Block, Point }
import ./int_set { Range }

// How many of the blocks' points are in a band, and one of them.
pub data Share { band: Range, count: Nat, example: Point }

// The bands have to rise, and not overlap. One with no points is left out.
pub fn shares_of(blocks: [read Block], field: Size, bands: [Range]) -> List<Share> {
  counts = counts_in(edges_of(blocks, field), bands)
  var shares = List<Share>()
  for at, found in strips_in(strips_of(blocks, field), bands) {
    strip = found else continue
    var example = blocks[strip.block].corner()
    example[field] = max(strip.range.low, bands[at].low)
    shares.push(Share { band: bands[at], count: counts[at].magnitude, example })
  }

  shares
}

// Each value from `at` on has `step` more points than it would without this edge.
type Edge { at: i128, step: Integer }

fn edges_of(blocks: [read Block], field: Size) -> List<Edge> {
  var edges = List<Edge>()
  for block in blocks {
    step = block.cross_section(field).to_integer()
    for range in block.sides[field].ranges {
      edges.push(Edge { at: range.low, step })
      edges.push(Edge { at: i128(range.high) + 1, step: step.neg() })
    }
  }

  edges.sort_by(edge => edge.at)
  edges
}

// Up to the next edge, the number of points below a value is `slope * value - offset`.
type Sweep {
  passed: Size = 0,
  slope: Integer = Integer.from_int(0),
  offset: Integer = Integer.from_int(0),
}

// The limit can't be lower than the last one.
fn Sweep.count_below(edit self, edges: [Edge], limit: i128) -> Integer {
  while edges.get(@passed) is some(edge) and edge.at < limit {
    @slope = @slope.add(edge.step)
    @offset = @offset.add(edge.step.mul(Integer.from_i128(edge.at)))
    @passed += 1
  }

  @slope.mul(Integer.from_i128(limit)).sub(@offset)
}

fn counts_in(edges: [Edge], bands: [Range]) -> List<Integer> {
  var sweep = Sweep {}, counts = List<Integer>()
  for band in bands {
    below = sweep.count_below(edges, band.low)
    counts.push(sweep.count_below(edges, i128(band.high) + 1).sub(below))
  }

  counts
}

// One of the ranges in a block's side, and that block's position.
type Strip { range: Range, block: Size }

fn strips_of(blocks: [read Block], field: Size) -> List<Strip> {
  var strips = List<Strip>()
  for at, block in blocks {
    for range in block.sides[field].ranges { strips.push(Strip { range, block: at }) }
  }

  strips.sort_by(strip => strip.range.low)
  strips
}

// For each band, a strip that meets it. If any does, then so does the one that reaches furthest of
// those that start by the band's end.
fn strips_in(strips: [Strip], bands: [Range]) -> List<Strip?> {
  var found = List<Strip?>(), passed = 0, furthest: Strip? = none
  for band in bands {
    while strips.get(passed) is some(strip) and strip.range.low <= band.high {
      if not reaches(furthest, strip.range.high) { furthest = strip }
      passed += 1
    }

    found.push(if reaches(furthest, band.low) { furthest } else { none })
  }

  found
}

fn reaches(strip: Strip?, value: Int) -> Bool { strip is some(each) and each.range.high >= value }
