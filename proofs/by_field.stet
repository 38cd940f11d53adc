// Why a field's shares divide up the listed inputs, and so lines by category or by bands do. None
// of this is compiled.
part of rulediff

spec fn Schema.has_code_in(self, field: Int, band: Range, input: Input) -> Bool {
  @axes.get(field) is some(axis)
    and input.get(axis.field.name) is some(value)
    and axis.code_of(value) is some(code)
    and band.low <= code <= band.high
}

spec fn Findings.lists_by_code(
  self,
  schema: Schema,
  field: Int,
  band: Range,
  input: Input,
) -> Bool {
  @lists(input) and schema.has_code_in(field, band, input)
}

// Whether the bands rise, and have all of the field's codes.
spec fn Schema.is_cut_into(self, field: Int, bands: [Range]) -> Bool {
  are_bands(bands) and @axes.get(field) is some(axis) and every code: Int {
    if axis.codes.holds(code) { int_set.covered(bands, code) }
  }
}

spec fn are_lines_of(lines: [Line<Range>], schema: Schema, shares: [Share]) -> Bool {
  lines.size == shares.size and every at, share in shares {
    lines[at].group == share.band
      and lines[at].count == share.count
      and schema.encodes(lines[at].example, share.example)
  }
}

spec fn follow_bands(
  share_of_record: [Size?],
  placements: [Placement],
  field: Int,
  shares: [Share],
) -> Bool {
  share_of_record.size == placements.size and every at, placement in placements {
    every position, share in shares {
      (share_of_record[at] == position)
        == (placement is :listed(_, point) and is_in_band(point, field, share.band))
    }
  }
}

// What the shares mean for inputs, so that a grouping's own proof needn't speak of blocks and
// points.
spec fn do_share_out<Outcome: Owned>(
  shares: [Share],
  schema: Schema,
  found: Findings<Outcome>,
  field: Int,
) -> Bool {
  (every input: Input {
    shares.count(share => found.lists_by_code(schema, field, share.band, input))
      == Int(found.lists(input))
  })
    and (every share in shares {
      every input: Input {
        if schema.encodes(input, share.example) {
          found.lists_by_code(schema, field, share.band, input)
        }
      }
    })
    and every share in shares {
      every census: Census {
        if census.is_of(schema) {
          share.count.value()
            == census.inputs.count(input => found.lists_by_code(schema, field, share.band, input))
        }
      }
    }
}

// Whether each record is sent to the share that has its input, and to no other.
spec fn are_own_shares<Outcome: Owned>(
  share_of_record: [Size?],
  shares: [Share],
  schema: Schema,
  found: Findings<Outcome>,
  traffic: [Record],
  field: Int,
) -> Bool {
  share_of_record.size == traffic.size and every at, record in traffic {
    every position, share in shares {
      (share_of_record[at] == position)
        == found.lists_by_code(schema, field, share.band, record.input)
    }
  }
}

proof fn shares_divide<Outcome: Owned>(
  shares: [Share],
  schema: Schema,
  found: Findings<Outcome>,
  blocks: [read Block],
  field: Size,
) {
  require found.is_sound(schema),
    are_blocks_of(blocks, found.changes),
    are_shares(shares, blocks, field)
  claim do_share_out(shares, schema, found, field)

  prove every input: Input {
    shares.count(share => found.lists_by_code(schema, field, share.band, input))
      == Int(found.lists(input))
  } by {
    if found.changes.find_where(change => change.region.holds(input)) is some(at)
        and schema.point_of(input) is some(point) {
      prove blocks[at].holds(point)

      // The bands don't overlap, so just one has the point.
      if shares.find_where(share => is_in_band(point, field, share.band)) is some(own) {
        prove every position, share in shares {
          found.lists_by_code(schema, field, share.band, input) == (position == own)
        }

        counting.just_one(
          shares,
          own,
          share => found.lists_by_code(schema, field, share.band, input),
        )
      }
    }
  }

  prove every share in shares {
    every input: Input {
      if schema.encodes(input, share.example) {
        found.lists_by_code(schema, field, share.band, input)
      }
    }
  } by {
    prove every at, change in found.changes {
      change.region.holds(input) == blocks[at].holds(share.example)
    }
  }

  prove every share in shares {
    every census: Census {
      if census.is_of(schema) {
        share.count.value()
          == census.inputs.count(input => found.lists_by_code(schema, field, share.band, input))
      }
    }
  } by {
    band_is_counted(found, schema, census, blocks, field, share.band)
  }
}

proof fn records_find_their_shares<Outcome: Owned>(
  share_of_record: [Size?],
  shares: [Share],
  schema: Schema,
  found: Findings<Outcome>,
  traffic: [Record],
  blocks: [read Block],
  placements: [Placement],
  field: Size,
) {
  require found.is_sound(schema),
    are_blocks_of(blocks, found.changes),
    are_placed(placements, schema, blocks, traffic)
  require follow_bands(share_of_record, placements, field, shares)
  claim are_own_shares(share_of_record, shares, schema, found, traffic, field)

  prove every at, record in traffic {
    every position, share in shares {
      (share_of_record[at] == position)
        == found.lists_by_code(schema, field, share.band, record.input)
    }
  } by {
    placement_is_true(placements[at], record.input, schema, found, blocks)
  }
}

// Each line is one share.
proof fn bands_divide<Outcome: Owned>(
  draft: Draft<Range>,
  schema: Schema,
  found: Findings<Outcome>,
  traffic: [Record],
  field: Size,
  shares: [Share],
) {
  require do_share_out(shares, schema, found, field), are_lines_of(draft.lines, schema, shares)
  require are_own_shares(draft.line_of_record, shares, schema, found, traffic, field)
  claim draft.divides(
    schema,
    found,
    traffic,
    (band, input) => found.lists_by_code(schema, field, band, input),
  )
}

// Whether the example has the lowest values that one of the regions has in the band.
spec fn Findings.has_lowest(self, schema: Schema, field: Int, band: Range, example: Input) -> Bool {
  any change in @changes {
    change.region.holds(example) and every input: Input {
      if change.region.holds(input) and schema.has_code_in(field, band, input) {
        schema.is_nowhere_above(example, input)
      }
    }
  }
}

proof fn examples_are_lowest<Outcome: Owned>(
  lines: [Line<Range>],
  schema: Schema,
  found: Findings<Outcome>,
  blocks: [read Block],
  field: Size,
  shares: [Share],
) {
  require found.is_sound(schema), are_blocks_of(blocks, found.changes)
  require are_lines_of(lines, schema, shares),
    every share in shares {
      any block in blocks { share.is_lowest_of(block, field) }
    }

  claim every line in lines { found.has_lowest(schema, field, line.group, line.example) }

  prove every position, line in lines {
    found.has_lowest(schema, field, line.group, line.example)
  } by {
    if blocks.find_where(block => shares[position].is_lowest_of(block, field)) is some(at) {
      region = found.changes[at].region
      prove every input: Input {
        if region.holds(input) and schema.has_code_in(field, line.group, input) {
          schema.is_nowhere_above(line.example, input)
        }
      } by {
        if schema.point_of(input) is some(point) {
          prove blocks[at].holds(point) and is_in_band(point, field, line.group)
        }
      }
    }
  }
}

proof fn band_is_counted<Outcome: Owned>(
  found: Findings<Outcome>,
  schema: Schema,
  census: Census,
  blocks: [read Block],
  field: Size,
  band: Range,
) {
  require found.is_sound(schema), are_blocks_of(blocks, found.changes), census.is_of(schema)
  claim census.inputs.count(input => found.lists_by_code(schema, field, band, input))
    == count_in(blocks, field, band)

  prove every at, change in found.changes {
    census.inputs.count(
      input => schema.has_code_in(field, band, input) and change.region.holds(input)
    ) == counting.volume_in(blocks[at].sides, field, band)
  } by {
    slice_is_counted(change.region, census, field, band)
  }

  parts_add_up(
    found,
    schema,
    census,
    (_, input) => schema.has_code_in(field, band, input),
    input => found.lists_by_code(schema, field, band, input),
  )
}

// The same as `region_is_counted`, for the part of a region that's in a band.
proof fn slice_is_counted(region: Region, census: Census, field: Size, band: Range) {
  require census.is_of(region.schema)
  claim census.inputs.count(
    input => region.schema.has_code_in(field, band, input) and region.holds(input)
  ) == counting.volume_in(region.block.sides, field, band)

  schema = region.schema
  points = counting.points_in(region.block.sides)
  counting.count_both_ways(
    census.inputs,
    points,
    (input, point) => schema.encodes(input, point) and is_in_band(point, field, band),
  )
  prove every input in census.inputs {
    points.count(point => schema.encodes(input, point) and is_in_band(point, field, band))
      == Int(schema.has_code_in(field, band, input) and region.holds(input))
  } by {
    input_has_one_point(region, input)
    cases schema.has_code_in(field, band, input)
  }

  prove every point in points {
    census.inputs.count(input => schema.encodes(input, point) and is_in_band(point, field, band))
      == Int(is_in_band(point, field, band))
  } by {
    counting.points_are_listed(region.block.sides, point)
    point_has_one_input(schema, census, point)
    cases is_in_band(point, field, band)
  }
}
