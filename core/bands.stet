// Shares out the points of some blocks among bands of one field.
//
// Every block may span every band, so this never visits such pairs. It sweeps along the field once
// for the counts, and once for the examples.
import big { Integer, Nat }
import ./block { Block, Point, volume_without }
import ./counting { is_in_band, volume_in }
import ./int_set { Range, overlap_of }

// How many of the blocks' points are in a band, and one of them.
pub data Share { band: Range, count: Nat, example: Point }

// Each band has a value, and they rise without overlapping.
pub spec fn are_bands(bands: [Range]) -> Bool {
  every j, band in bands {
    band.low <= band.high and every i in 0..j { bands[i].high < band.low }
  }
}

pub spec fn do_cover(bands: [Range], blocks: [read Block], field: Int) -> Bool {
  every block in blocks {
    every point: Point {
      if block.holds(point) {
        any band in bands { is_in_band(point, field, band) }
      }
    }
  }
}

pub spec fn have_field(blocks: [read Block], field: Int) -> Bool {
  every block in blocks { field < block.sides.size and not block.is_empty() }
}

pub spec fn count_in(blocks: [read Block], field: Int, band: Range) -> Int {
  claim result >= 0

  blocks.sum(block => volume_in(block.sides, field, band))
}

pub spec fn Share.is_of(self, blocks: [read Block], field: Int) -> Bool {
  @count.value() == count_in(blocks, field, @band)
    and is_in_band(@example, field, @band)
    and any block in blocks { block.holds(@example) }
}

// Whether the block has the example, and no point in the band that's lower in any field.
pub spec fn Share.is_lowest_of(self, block: Block, field: Int) -> Bool {
  block.holds(@example) and every point: Point {
    if block.holds(point) and is_in_band(point, field, @band) {
      every at, value in point { @example[at] <= value }
    }
  }
}

pub spec fn are_in_order(shares: [Share]) -> Bool {
  every j, share in shares {
    share.band.low <= share.band.high and every i in 0..j { shares[i].band.high < share.band.low }
  }
}

// Whether the shares are true, and each of the blocks' points is in one.
pub spec fn are_shares(shares: [Share], blocks: [read Block], field: Int) -> Bool {
  are_in_order(shares)
    and (every share in shares { share.is_of(blocks, field) })
    and every block in blocks {
      every point: Point {
        if block.holds(point) {
          any share in shares { is_in_band(point, field, share.band) }
        }
      }
    }
}

// A band with no points is left out.
pub fn shares_of(blocks: [read Block], field: Size, bands: [Range]) -> List<Share> {
  proved require have_field(blocks, field) and are_bands(bands)
  claim every share in result { bands.has(share.band) }
  claim if do_cover(bands, blocks, field) { are_shares(result, blocks, field) }
  claim every share in result {
    any block in blocks { share.is_lowest_of(block, field) }
  }

  counts = counts_in(edges_of(blocks, field), bands)
  strips = strips_in(strips_of(blocks, field), bands)

  var shares = List<Share>()
  for at, band in bands {
    invariant every share in shares { bands[..at].has(share.band) and share.is_of(blocks, field) }
    invariant every share in shares {
      any block in blocks { share.is_lowest_of(block, field) }
    }

    invariant every done in 0..at {
      if strips[done] is some(found) and found.meets(bands[done]) {
        any share in shares { share.band == bands[done] }
      }
    }

    strip = strips[at] else continue
    block = blocks[strip.block]
    prove if strip.meets(band) { block.sides[field].holds(max(strip.range.low, band.low)) }
    lowest = block.sides[field].lowest_in(band) else continue
    example = block.corner_at(field, lowest)
    shares.push(Share { band, count: counts[at].magnitude, example })
  }

  shares
}

// Each value from `at` on has `step` more points than it would without this edge.
type Edge { at: i128, step: Integer }

spec fn points_below(edges: [Edge], limit: Int) -> Int {
  edges.sum(edge => edge.step.value() * max(limit - edge.at, 0))
}

spec fn points_within(edges: [Edge], band: Range) -> Int {
  points_below(edges, band.high + 1) - points_below(edges, band.low)
}

spec fn do_rise(edges: [Edge]) -> Bool {
  every j, edge in edges {
    every i in 0..j { edges[i].at <= edge.at }
  }
}

fn edges_of(blocks: [read Block], field: Size) -> List<Edge> {
  proved require have_field(blocks, field)
  claim do_rise(result)
  claim every band: Range {
    if band.low <= band.high { points_within(result, band) == count_in(blocks, field, band) }
  }

  var edges = List<Edge>()
  for at, block in blocks {
    invariant every band: Range {
      if band.low <= band.high {
        points_within(edges, band) == count_in(blocks[..at], field, band)
      }
    }

    add_edges(edit edges, block, field)
  }

  edges.sort_by(edge => edge.at)
  edges
}

fn add_edges(edit edges: List<Edge>, block: Block, field: Size) {
  proved require field < block.sides.size
  claim every band: Range {
    if band.low <= band.high {
      points_within(edges, band)
        == points_within(old edges, band) + volume_in(block.sides, field, band)
    }
  } by {
    counting.band_is_counted(block.sides, field, band)
  }

  step = block.cross_section(field).to_integer()
  ranges = block.sides[field].ranges
  for at, range in ranges {
    invariant every band: Range {
      if band.low <= band.high {
        points_within(edges, band)
          == points_within(old edges, band)
            + step.value() * ranges[..at].sum(done => overlap_of(done, band))
      }
    }

    spec before = edges
    edges.push(Edge { at: range.low, step })
    edges.push(Edge { at: i128(range.high) + 1, step: step.neg() })
    prove every band: Range {
      if band.low <= band.high {
        points_within(edges, band)
          == points_within(before, band) + step.value() * overlap_of(range, band)
      }
    } by {
      pair_adds_range(before, edges, range, step.value(), band)
    }
  }
}

proof fn pair_adds_range(before: [Edge], after: [Edge], range: Range, step: Int, band: Range) {
  require after.size == before.size + 2, before.is_prefix_of(after)
  require after[before.size].at == range.low, after[before.size].step.value() == step
  require after[before.size + 1].at == range.high + 1, after[before.size + 1].step.value() == -step
  require range.low <= range.high, band.low <= band.high
  claim points_within(after, band) == points_within(before, band) + step * overlap_of(range, band)

  pair = [after[before.size], after[before.size + 1]]
  prove points_within(pair, band) == step * overlap_of(range, band)
}

// Up to the next edge, the number of points below a value is `slope * value - offset`.
type Sweep {
  passed: Size = 0,
  slope: Integer = Integer.from_int(0),
  offset: Integer = Integer.from_int(0),
}

// Whether the sweep has added up the first few edges, and hasn't gone past the limit.
spec fn Sweep.is_before(self, edges: [Edge], limit: Int) -> Bool {
  @passed <= edges.size
    and (every edge in edges[..@passed] { edge.at < limit })
    and @slope.value() == edges[..@passed].sum(edge => edge.step.value())
    and @offset.value() == edges[..@passed].sum(edge => edge.step.value() * edge.at)
}

fn Sweep.count_below(edit self, edges: [Edge], limit: i128) -> Integer {
  proved require do_rise(edges) and @is_before(edges, limit)
  claim @is_before(edges, limit) and result.value() == points_below(edges, limit)

  while edges.get(@passed) is some(edge) and edge.at < limit {
    @slope = @slope.add(edge.step)
    @offset = @offset.add(edge.step.mul(Integer.from_i128(edge.at)))
    @passed += 1
  }

  proof is_linear(edges, @passed, limit)
  @slope.mul(Integer.from_i128(limit)).sub(@offset)
}

proof fn is_linear(edges: [Edge], passed: Int, limit: Int) {
  require 0 <= passed <= edges.size, every at, edge in edges { (edge.at < limit) == (at < passed) }
  claim points_below(edges, limit)
    == edges[..passed].sum(edge => edge.step.value()) * limit
      - edges[..passed].sum(edge => edge.step.value() * edge.at)

  if not edges.is_empty() {
    is_linear(edges[..edges.size - 1], min(passed, edges.size - 1), limit)
  }
}

fn counts_in(edges: [Edge], bands: [Range]) -> List<Integer> {
  proved require do_rise(edges) and are_bands(bands)
  claim result.size == bands.size
    and every at, band in bands { result[at].value() == points_within(edges, band) }

  var sweep = Sweep {}, counts = List<Integer>()
  for at, band in bands {
    // The bands rise, so the sweep never has to go back.
    invariant at == bands.size or sweep.is_before(edges, bands[at].low)

    below = sweep.count_below(edges, band.low)
    counts.push(sweep.count_below(edges, i128(band.high) + 1).sub(below))
  }

  counts
}

// One of the ranges in a block's side, and that block's position.
type Strip { range: Range, block: Size }

spec fn Strip.is_of(self, blocks: [read Block], field: Int) -> Bool {
  blocks.get(@block) is some(block)
    and block.sides.get(field) is some(side)
    and side.ranges.has(@range)
}

spec fn are_by_start(strips: [Strip]) -> Bool {
  every j, strip in strips {
    every i in 0..j { strips[i].range.low <= strip.range.low }
  }
}

spec fn has_range(strips: [Strip], range: Range) -> Bool {
  any strip in strips { strip.range == range }
}

fn strips_of(blocks: [read Block], field: Size) -> List<Strip> {
  proved require have_field(blocks, field)
  claim are_by_start(result) and every strip in result { strip.is_of(blocks, field) }
  claim every block in blocks {
    every range in block.sides[field].ranges { has_range(result, range) }
  }

  var strips = List<Strip>()
  for at, block in blocks {
    invariant every strip in strips { strip.is_of(blocks, field) }
    invariant every done in blocks[..at] {
      every range in done.sides[field].ranges { has_range(strips, range) }
    }

    for range in block.sides[field].ranges { strips.push(Strip { range, block: at }) }
  }

  strips.sort_by(strip => strip.range.low)
  strips
}

spec fn Strip.meets(self, band: Range) -> Bool {
  @range.low <= band.high and band.low <= @range.high
}

spec fn is_found(found: Strip?, strips: [Strip], band: Range) -> Bool {
  is_missed = every strip in strips { not strip.meets(band) }
  best = found else return is_missed
  strips.has(best) and (is_missed or best.meets(band))
}

spec fn is_furthest(furthest: Strip?, strips: [Strip]) -> Bool {
  best = furthest else return strips.is_empty()
  strips.has(best) and every strip in strips { strip.range.high <= best.range.high }
}

// For each band, the strip that reaches furthest of those that start by the band's end. If any
// strip meets the band, then that one does.
fn strips_in(strips: [Strip], bands: [Range]) -> List<Strip?> {
  proved require are_by_start(strips) and are_bands(bands)
  claim result.size == bands.size and every at, band in bands { is_found(result[at], strips, band) }

  var found = List<Strip?>(), passed = 0, furthest: Strip? = none
  for at, band in bands {
    invariant 0 <= passed <= strips.size and is_furthest(furthest, strips[..passed])
    invariant at == bands.size
      or every strip in strips[..passed] { strip.range.low <= bands[at].high }
    invariant found.size == at
      and every done in 0..at { is_found(found[done], strips, bands[done]) }

    while strips.get(passed) is some(strip) and strip.range.low <= band.high {
      if not reaches(furthest, strip.range.high) { furthest = strip }
      passed += 1
    }

    found.push(furthest)
  }

  found
}

fn reaches(strip: Strip?, value: Int) -> Bool { strip is some(each) and each.range.high >= value }
