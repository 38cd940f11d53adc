// Finds where each record belongs, and adds up their weights.
part of rulediff

// A listed record has the position of its region, and its own point.
type Placement = listed(Size, Point) | unlisted | impossible

fn place(schema: Schema, blocks: [read Block], traffic: [Record]) -> List<Placement>
    fails SummaryError {
  proved require every block in blocks { fits(block, schema) }
  claim succeeds == are_weights(traffic)
  claim if fails error {
    error is :negative_weight(at) and at < traffic.size and traffic[at].weight < 0
  }

  claim if succeeds { are_placed(result, schema, blocks, traffic) }

  if traffic.find_where(record => record.weight < 0) is some(at) { fail :negative_weight(at) }
  points = traffic.map(record => schema.point_of(record.input))
  regions = locate.locate(points, blocks)
  List.filled_by(points.size, at => match (points[at], regions[at]) {
    (some(point), some(region)) => Placement.listed(region, point)
    (some(_), none) => :unlisted
    (none, _) => :impossible
  })
}

// Each listed record's line, given each change's.
fn lines_by_region(placements: [Placement], line_of_change: [Size]) -> List<Size?> {
  proved require every placement in placements {
    if placement is :listed(region, _) { region < line_of_change.size }
  }

  claim follow_regions(result, placements, line_of_change)

  placements.map(placement => if placement is :listed(region, _) {
    some(line_of_change[region])
  } else {
    none
  })
}

// The position of each listed record's share.
fn find_shares(placements: [Placement], field: Size, shares: [Share]) -> List<Size?> {
  proved require are_in_order(shares)
  proved require every placement in placements {
    if placement is :listed(_, point) {
      any share in shares { is_in_band(point, field, share.band) }
    }
  }

  claim follow_bands(result, placements, field, shares)
  claim every share in result {
    if share is some(at) { at < shares.size }
  }

  placements.map(placement => {
    :listed(_, point) = placement else return none
    Size(shares.partition_point(share => share.band.high < point[field]))
  })
}

// Each listed record's line, given each record's share and each share's line.
fn lines_by_share(share_of_record: [Size?], line_of_share: [Size]) -> List<Size?> {
  proved require every share in share_of_record {
    if share is some(at) { at < line_of_share.size }
  }

  claim follow_shares(result, share_of_record, line_of_share)

  share_of_record.map(share => share.map(at => line_of_share[at]))
}

fn weigh<Group: Owned>(edit lines: [Line<Group>], traffic: [Record], line_of_record: [Size?]) {
  proved require are_weights(traffic) and line_of_record.size == traffic.size
  claim are_weighed(lines, old lines, traffic, line_of_record)

  loads = loads_of(traffic, line_of_record)
  for at, edit line in lines {
    load = loads.get(at)
    (line.weight, line.first_record) = (nat_of(load?.weight else 0), load?.first_record)
  }
}

// The traffic of a line that has some. No list is long enough for its weights to overflow an i128.
type Load { weight: i128, first_record: Size }

spec fn is_load(
  load: Load?,
  position: Int,
  traffic: [Record],
  line_of_record: [Size?],
  records: Int,
) -> Bool {
  require 0 <= records <= line_of_record.size

  weight = weight_by(traffic, line_of_record, records, each => each == position)
  0 <= weight <= records << 63
    and (load?.weight else 0) == weight
    and load?.first_record == line_of_record[..records].find_where(each => each == position)
}

// The loads by their lines' positions, given each record's line.
fn loads_of(traffic: [Record], line_of_record: [Size?]) -> Map<Size, Load> {
  proved require are_weights(traffic) and line_of_record.size == traffic.size
  claim every line: Size {
    is_load(result.get(line), line, traffic, line_of_record, traffic.size)
  }

  var loads = Map<Size, Load>()
  for at, record in traffic {
    invariant every each: Size { is_load(loads.get(each), each, traffic, line_of_record, at) }

    line = line_of_record[at] else continue
    loads.get_or_insert(line, Load { weight: 0, first_record: at }).weight += record.weight
  }

  loads
}

fn weights_of(traffic: [Record], placements: [Placement]) -> Weights {
  proved require are_weights(traffic) and placements.size == traffic.size
  claim result.follow(traffic, placements)

  var listed = i128(0), unlisted = i128(0), impossible = i128(0), impossible_records = List<Size>()
  for at, record in traffic {
    invariant listed == weight_by(traffic, placements, at, each => each is :listed(_, _))
    invariant unlisted == weight_by(traffic, placements, at, each => each is :unlisted)
    invariant impossible == weight_by(traffic, placements, at, each => each is :impossible)
    invariant listed >= 0
      and unlisted >= 0
      and impossible >= 0
      and listed + unlisted + impossible <= at << 63
    invariant listed + unlisted + impossible == traffic[..at].sum(done => done.weight)

    match placements[at] {
      :listed(_, _) => listed += record.weight
      :unlisted => unlisted += record.weight
      :impossible => {
        impossible += record.weight
        impossible_records.push(at)
      }
    }
  }

  Weights {
    listed: nat_of(listed),
    unlisted: nat_of(unlisted),
    impossible: nat_of(impossible),
    impossible_records,
  }
}

fn nat_of(weight: i128) -> Nat {
  claim if weight >= 0 { result.value() == weight }

  big.Integer.from_i128(weight).magnitude
}
