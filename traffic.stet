// Finds where each record belongs, and adds up their weights.
part of rulediff

// A listed record has the position of its region, and its own point.
type Placement = listed(Size, Point) | unlisted | impossible

fn place(schema: Schema, blocks: [read Block], traffic: [Record]) -> List<Placement>
    fails SummaryError {
  if traffic.find_where(record => record.weight < 0) is some(at) { fail :negative_weight(at) }
  points = traffic.map(record => schema.point_of(record.input))
  regions = locate.locate(points, blocks)
  List.filled_by(points.size, at => match (points[at], regions[at]) {
    (some(point), some(region)) => Placement.listed(region, point)
    (some(_), none) => :unlisted
    (none, _) => :impossible
  })
}

// Each listed record's line, given each region's.
fn lines_by_region(placements: [Placement], owners: [Size]) -> List<Size?> {
  placements.map(placement => if placement is :listed(region, _) {
    some(owners[region])
  } else {
    none
  })
}

// Each listed record's line, where there's one for each share.
fn lines_by_band(placements: [Placement], field: Size, shares: [Share]) -> List<Size?> {
  placements.map(placement => {
    :listed(_, point) = placement else return none
    Size(shares.partition_point(share => share.band.high < point[field]))
  })
}

// The traffic of a line that has some. No list is long enough for its weights to overflow an i128.
type Load { weight: i128, first_record: Size }

// The loads by their lines' positions, given each record's line.
fn loads_of(traffic: [Record], homes: [Size?]) -> Map<Size, Load> {
  var loads = Map<Size, Load>()
  for at, record in traffic {
    line = homes[at] else continue
    loads.get_or_insert(line, Load { weight: 0, first_record: at }).weight += record.weight
  }

  loads
}

fn weights_of(traffic: [Record], placements: [Placement]) -> Weights {
  var listed = i128(0), unlisted = i128(0), impossible = i128(0), impossible_records = List<Size>()
  for at, record in traffic {
    match placements[at] {
      :listed(_, _) => listed += record.weight
      :unlisted => unlisted += record.weight
      :impossible => {
        impossible += record.weight
        impossible_records.push(at)
      }
    }
  }

  Weights {
    listed: nat_of(listed),
    unlisted: nat_of(unlisted),
    impossible: nat_of(impossible),
    impossible_records,
  }
}

fn nat_of(weight: i128) -> Nat { big.Integer.from_i128(weight).magnitude }
