// Why lines by groups of categories divide up the listed inputs. None of this is compiled.
part of rulediff

// Whether each share is of one of the axis's categories.
spec fn are_single(shares: [Share], axis: Axis) -> Bool {
  every share in shares {
    0 <= share.band.low < axis.names.size and share.band.high == share.band.low
  }
}

// Whether the group at this position has the category, and no other does.
spec fn is_sole_group(groups: [CategoryGroup], position: Int, category: Text) -> Bool {
  0 <= position < groups.size
    and every at, group in groups { group.categories.has(category) == (at == position) }
}

spec fn are_owners(owners: [Size], shares: [Share], axis: Axis, groups: [CategoryGroup]) -> Bool {
  are_single(shares, axis) and owners.size == shares.size and every at, share in shares {
    is_sole_group(groups, owners[at], axis.names[share.band.low])
  }
}

// The total of the first few shares, where they have this owner.
spec fn count_owned(shares: [Share], owners: [Size], done: Int, owner: Int) -> Int {
  if not (0 < done <= min(shares.size, owners.size)) { return 0 }
  count_owned(shares, owners, done - 1, owner)
    + if owners[done - 1] == owner { shares[done - 1].count.value() } else { 0 }
}

// Whether the line has a group's name, the total of its shares, and the example of one.
spec fn is_pooled(
  line: Line<Text>,
  schema: Schema,
  shares: [Share],
  owners: [Size],
  groups: [CategoryGroup],
) -> Bool {
  owners.size == shares.size and any at, owner in owners {
    owner < groups.size
      and line.group == groups[owner].name
      and line.count.value() == count_owned(shares, owners, shares.size, owner)
      and schema.encodes(line.example, shares[at].example)
  }
}

spec fn are_merged(
  lines: [Line<Text>],
  positions: [Size],
  schema: Schema,
  shares: [Share],
  owners: [Size],
  groups: [CategoryGroup],
) -> Bool {
  positions.size == owners.size
    and are_below(positions, lines.size)
    and are_below(owners, groups.size)
    and (every at, owner in owners { lines[positions[at]].group == groups[owner].name })
    and lines.all_distinct(line => line.group)
    and every line in lines { is_pooled(line, schema, shares, owners, groups) }
}

spec fn follow_shares(homes: [Size?], visited: [Size?], positions: [Size]) -> Bool {
  homes.size == visited.size and every at, home in homes {
    if visited[at] is some(share) {
      share < positions.size and home == positions[share]
    } else {
      home is none
    }
  }
}

spec fn Findings.lists_in_share(self, axis: Axis, share: Share, input: Input) -> Bool {
  axis.names.get(share.band.low) is some(category)
    and @lists_in_category(axis.field.name, category, input)
}

// What the shares mean for inputs, so that the rest needn't speak of blocks and points.
spec fn do_share_out<Outcome: Owned>(
  shares: [Share],
  schema: Schema,
  found: Findings<Outcome>,
  axis: Axis,
) -> Bool {
  (every input: Input {
    shares.count(share => found.lists_in_share(axis, share, input)) == Int(found.lists(input))
  })
    and (every share in shares {
      every input: Input {
        if schema.encodes(input, share.example) { found.lists_in_share(axis, share, input) }
      }
    })
    and every share in shares {
      every census: Census {
        if census.is_of(schema) {
          share.count.value()
            == census.inputs.count(input => found.lists_in_share(axis, share, input))
        }
      }
    }
}

proof fn share_is_category<Outcome: Owned>(
  share: Share,
  schema: Schema,
  found: Findings<Outcome>,
  field: Size,
) {
  require field < schema.axes.size,
    0 <= share.band.low < schema.axes[field].names.size,
    share.band.high == share.band.low
  claim every input: Input {
    found.lists_in_share(schema.axes[field], share, input)
      == found.lists_by_code(schema, field, share.band, input)
  }
}

proof fn categories_share_out<Outcome: Owned>(
  shares: [Share],
  schema: Schema,
  found: Findings<Outcome>,
  blocks: [read Block],
  field: Size,
) {
  require found.is_sound(schema),
    are_blocks_of(blocks, found.changes),
    are_shares(shares, blocks, field)
  require field < schema.axes.size, are_single(shares, schema.axes[field])
  claim do_share_out(shares, schema, found, schema.axes[field])

  axis = schema.axes[field]
  prove every share in shares {
    every input: Input {
      found.lists_in_share(axis, share, input)
        == found.lists_by_code(schema, field, share.band, input)
    }
  } by {
    share_is_category(share, schema, found, field)
  }

  prove every input: Input {
    shares.count(share => found.lists_in_share(axis, share, input)) == Int(found.lists(input))
  } by {
    if found.changes.find_where(change => change.region.holds(input)) is some(at)
        and schema.point_of(input) is some(point) {
      prove blocks[at].holds(point)
      if shares.find_where(share => is_in_band(point, field, share.band)) is some(home) {
        prove every position, share in shares {
          found.lists_in_share(axis, share, input) == (position == home)
        }

        counting.just_one(shares, home, share => found.lists_in_share(axis, share, input))
      }
    }
  }

  prove every share in shares {
    every input: Input {
      if schema.encodes(input, share.example) { found.lists_in_share(axis, share, input) }
    }
  } by {
    prove every at, change in found.changes {
      change.region.holds(input) == blocks[at].holds(share.example)
    }
  }

  prove every share in shares {
    every census: Census {
      if census.is_of(schema) {
        share.count.value()
          == census.inputs.count(input => found.lists_in_share(axis, share, input))
      }
    }
  } by {
    band_is_counted(found, schema, census, blocks, field, share.band)
    count_same(
      census.inputs,
      input => found.lists_in_share(axis, share, input),
      input => found.lists_by_code(schema, field, share.band, input),
    )
  }
}

// A category with a share has a listed input, so only such a category is ever refused.
proof fn shares_have_changes<Outcome: Owned>(
  shares: [Share],
  schema: Schema,
  found: Findings<Outcome>,
  blocks: [read Block],
  field: Size,
  axis: Axis,
) {
  require found.is_sound(schema),
    are_single(shares, axis),
    do_share_out(shares, schema, found, axis)
  require every share in shares { schema.everything().holds(share.example) }
  require are_blocks_of(blocks, found.changes), are_shares(shares, blocks, field)
  claim every share in shares {
    found.has_category(axis.field.name, axis.names[share.band.low])
  }

  if shares.first() is some(first) {
    // The fields all fit in a change's example, so there's room to make another input.
    prove first.is_of(blocks, field)
    example = found.changes[0].example
    prove schema.allows(example)
    pigeonhole(schema.axes.value, each => each.field.name, example.keys())
    prove every share in shares {
      found.has_category(axis.field.name, axis.names[share.band.low])
    } by {
      input = input_for(schema, share.example, schema.axes.size)
      point_has_an_input(schema, share.example)
      prove found.lists_in_category(axis.field.name, axis.names[share.band.low], input)
    }
  }
}

proof fn point_has_an_input(schema: Schema, point: Point) {
  require schema.everything().holds(point), schema.axes.size < 1 << 32
  claim schema.encodes(input_for(schema, point, schema.axes.size), point)
}

// Whether `visited` has the position of each listed record's share.
spec fn are_visits<Outcome: Owned>(
  visited: [Size?],
  traffic: [Record],
  shares: [Share],
  found: Findings<Outcome>,
  axis: Axis,
) -> Bool {
  visited.size == traffic.size and every at, record in traffic {
    every position, share in shares {
      (visited[at] == position) == found.lists_in_share(axis, share, record.input)
    }
  }
}

proof fn visits_are_true<Outcome: Owned>(
  visited: [Size?],
  schema: Schema,
  found: Findings<Outcome>,
  traffic: [Record],
  blocks: [read Block],
  placements: [Placement],
  field: Size,
  shares: [Share],
) {
  require found.is_sound(schema),
    are_blocks_of(blocks, found.changes),
    are_placed(placements, schema, blocks, traffic)
  require field < schema.axes.size,
    are_single(shares, schema.axes[field]),
    follow_bands(visited, placements, field, shares)
  claim are_visits(visited, traffic, shares, found, schema.axes[field])

  prove every at, record in traffic {
    every position, share in shares {
      (visited[at] == position) == found.lists_in_share(schema.axes[field], share, record.input)
    }
  } by {
    placement_is_true(placements[at], record.input, schema, found, blocks)
  }
}

proof fn groups_divide<Outcome: Owned>(
  lines: [Line<Text>],
  homes: [Size?],
  schema: Schema,
  found: Findings<Outcome>,
  traffic: [Record],
  field: Str,
  axis: Axis,
  shares: [Share],
  owners: [Size],
  groups: [CategoryGroup],
  positions: [Size],
  visited: [Size?],
) {
  require field == axis.field.name
  require do_share_out(shares, schema, found, axis),
    are_visits(visited, traffic, shares, found, axis)
  require groups.all_distinct(group => group.name), are_owners(owners, shares, axis, groups)
  require are_merged(lines, positions, schema, shares, owners, groups),
    follow_shares(homes, visited, positions)

  claim do_divide(
    lines,
    homes,
    schema,
    found,
    traffic,
    (name, input) => found.lists_in_group(field, groups, name, input),
  )
  claim has_each_group(lines, found, field, groups)

  prove every input: Input {
    if found.lists(input) {
      any share in shares { found.lists_in_share(axis, share, input) }
    }
  }

  prove every at, share in shares {
    every input: Input {
      if found.lists_in_share(axis, share, input) {
        every name: Text {
          found.lists_in_group(field, groups, name, input) == (name == groups[owners[at]].name)
        }
      }
    }
  }

  prove every at, share in shares {
    every input: Input {
      if found.lists_in_share(axis, share, input) {
        every position, line in lines {
          found.lists_in_group(field, groups, line.group, input) == (position == positions[at])
        }
      }
    }
  }

  prove every input: Input {
    lines.count(line => found.lists_in_group(field, groups, line.group, input))
      == Int(found.lists(input))
  } by {
    if shares.find_where(share => found.lists_in_share(axis, share, input)) is some(at) {
      counting.just_one(
        lines,
        positions[at],
        line => found.lists_in_group(field, groups, line.group, input),
      )
    }
  }

  prove every at, record in traffic {
    every position, line in lines {
      (homes[at] == position) == found.lists_in_group(field, groups, line.group, record.input)
    }
  }

  prove every owner, group in groups {
    every census: Census {
      if census.is_of(schema) {
        count_owned(shares, owners, shares.size, owner)
          == census.inputs.count(input => found.lists_in_group(field, groups, group.name, input))
      }
    }
  } by {
    group_is_counted(schema, found, census, axis, shares, owners, groups, owner)
  }

  prove every line in lines {
    found.lists_in_group(field, groups, line.group, line.example)
  }
}

spec fn CategoryGroup.owns(self, axis: Axis, share: Share) -> Bool {
  axis.names.get(share.band.low) is some(category) and @categories.has(category)
}

// Each input is in just one share, so a group can be counted a share at a time.
proof fn group_is_counted<Outcome: Owned>(
  schema: Schema,
  found: Findings<Outcome>,
  census: Census,
  axis: Axis,
  shares: [Share],
  owners: [Size],
  groups: [CategoryGroup],
  owner: Int,
) {
  require census.is_of(schema), do_share_out(shares, schema, found, axis)
  require groups.all_distinct(group => group.name),
    are_owners(owners, shares, axis, groups),
    0 <= owner < groups.size
  claim count_owned(shares, owners, shares.size, owner) == census.inputs.count(
    input => found.lists_in_group(axis.field.name, groups, groups[owner].name, input)
  )

  group = groups[owner]
  owners_agree(shares, owners, shares.size, owner, share => group.owns(axis, share))
  counting.count_both_ways(
    shares,
    census.inputs,
    (share, input) => group.owns(axis, share) and found.lists_in_share(axis, share, input),
  )
  prove every share in shares {
    census.inputs.count(
      input => group.owns(axis, share) and found.lists_in_share(axis, share, input)
    ) == if group.owns(axis, share) { share.count.value() } else { 0 }
  } by {
    cases group.owns(axis, share)
  }

  prove every input in census.inputs {
    shares.count(share => group.owns(axis, share) and found.lists_in_share(axis, share, input))
      == Int(found.lists_in_group(axis.field.name, groups, group.name, input))
  } by {
    prove every share in shares {
      if found.lists_in_share(axis, share, input) {
        group.owns(axis, share) == found.lists_in_group(axis.field.name, groups, group.name, input)
      }
    }

    cases found.lists_in_group(axis.field.name, groups, group.name, input)
  }
}

proof fn owners_agree(
  shares: [Share],
  owners: [Size],
  done: Int,
  owner: Int,
  is_owned: fn(Share) -> Bool,
) {
  require 0 <= done <= shares.size, owners.size == shares.size
  require every at, share in shares { is_owned(share) == (owners[at] == owner) }
  claim count_owned(shares, owners, done, owner)
    == shares[..done].sum(share => if is_owned(share) { share.count.value() } else { 0 })

  if done > 0 { owners_agree(shares, owners, done - 1, owner, is_owned) }
}

// Weighing and sorting lose no group's line.
proof fn keeps_each_group<Outcome: Owned>(
  sorted: [Line<Text>],
  lines: [Line<Text>],
  unweighed: [Line<Text>],
  found: Findings<Outcome>,
  field: Str,
  groups: [CategoryGroup],
) {
  require has_each_group(unweighed, found, field, groups), is_permutation(sorted, lines)
  require lines.size == unweighed.size,
    every at, line in unweighed { lines[at].group == line.group }
  claim has_each_group(sorted, found, field, groups)
}
