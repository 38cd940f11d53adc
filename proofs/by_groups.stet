// Why lines by groups of categories divide up the listed inputs. None of this is compiled.
part of rulediff

// Whether each share is of one of the axis's categories.
spec fn are_single(shares: [Share], axis: Axis) -> Bool {
  every share in shares {
    0 <= share.band.low < axis.names.size and share.band.high == share.band.low
  }
}

// Whether the group at this position has the category, and no other does.
spec fn is_sole_group(groups: [CategoryGroup], position: Int, category: Text) -> Bool {
  0 <= position < groups.size
    and every at, group in groups { group.categories.has(category) == (at == position) }
}

spec fn are_sole_groups(
  group_of_share: [Size],
  shares: [Share],
  axis: Axis,
  groups: [CategoryGroup],
) -> Bool {
  are_single(shares, axis) and group_of_share.size == shares.size and every at, share in shares {
    is_sole_group(groups, group_of_share[at], axis.names[share.band.low])
  }
}

// The total of the first few shares, where they have this owner.
spec fn count_in_group(shares: [Share], group_of_share: [Size], done: Int, group_at: Int) -> Int {
  if not (0 < done <= min(shares.size, group_of_share.size)) { return 0 }
  count_in_group(shares, group_of_share, done - 1, group_at)
    + if group_of_share[done - 1] == group_at { shares[done - 1].count.value() } else { 0 }
}

// Whether the line has a group's name, the total of its shares, and the example of one.
spec fn is_pooled(
  line: Line<Text>,
  schema: Schema,
  shares: [Share],
  group_of_share: [Size],
  groups: [CategoryGroup],
) -> Bool {
  group_of_share.size == shares.size and any at, group_at in group_of_share {
    group_at < groups.size
      and line.group == groups[group_at].name
      and line.count.value() == count_in_group(shares, group_of_share, shares.size, group_at)
      and schema.encodes(line.example, shares[at].example)
  }
}

spec fn are_merged(
  lines: [Line<Text>],
  line_of_share: [Size],
  schema: Schema,
  shares: [Share],
  group_of_share: [Size],
  groups: [CategoryGroup],
) -> Bool {
  line_of_share.size == group_of_share.size
    and are_below(line_of_share, lines.size)
    and are_below(group_of_share, groups.size)
    and (every at, group_at in group_of_share {
      lines[line_of_share[at]].group == groups[group_at].name
    })
    and lines.all_distinct(line => line.group)
    and every line in lines { is_pooled(line, schema, shares, group_of_share, groups) }
}

spec fn follow_shares(
  line_of_record: [Size?],
  share_of_record: [Size?],
  line_of_share: [Size],
) -> Bool {
  line_of_record.size == share_of_record.size and every at, line in line_of_record {
    if share_of_record[at] is some(share) {
      share < line_of_share.size and line == line_of_share[share]
    } else {
      line is none
    }
  }
}

proof fn shares_are_categories<Outcome: Owned>(
  shares: [Share],
  schema: Schema,
  found: Findings<Outcome>,
  field: Size,
) {
  require field < schema.axes.size, are_single(shares, schema.axes[field])
  claim every share in shares {
    axis = schema.axes[field]
    every input: Input {
      found.lists_by_code(schema, field, share.band, input)
        == found.lists_in_category(axis.field.name, axis.names[share.band.low], input)
    }
  }
}

// A category with a share has a listed input, so only such a category is ever refused.
proof fn shares_have_changes<Outcome: Owned>(
  shares: [Share],
  schema: Schema,
  found: Findings<Outcome>,
  blocks: [read Block],
  field: Size,
  axis: Axis,
) {
  require field < schema.axes.size, identical(axis, schema.axes[field])
  require found.is_sound(schema),
    are_single(shares, axis),
    do_share_out(shares, schema, found, field)
  require every share in shares { schema.everything().holds(share.example) }
  require are_blocks_of(blocks, found.changes), are_shares(shares, blocks, field)
  claim every share in shares {
    found.has_category(axis.field.name, axis.names[share.band.low])
  }

  shares_are_categories(shares, schema, found, field)
  if shares.first() is some(first) {
    // The fields all fit in a change's example, so there's room to make another input.
    prove first.is_of(blocks, field)
    example = found.changes[0].example
    prove schema.allows(example)
    pigeonhole(schema.axes.value, each => each.field.name, example.keys())
    prove every share in shares {
      found.has_category(axis.field.name, axis.names[share.band.low])
    } by {
      input = input_for(schema, share.example, schema.axes.size)
      point_has_an_input(schema, share.example)
      prove found.lists_in_category(axis.field.name, axis.names[share.band.low], input)
    }
  }
}

proof fn point_has_an_input(schema: Schema, point: Point) {
  require schema.everything().holds(point), schema.axes.size < 1 << 32
  claim schema.encodes(input_for(schema, point, schema.axes.size), point)
}

proof fn groups_divide<Outcome: Owned>(
  draft: Draft<Text>,
  schema: Schema,
  found: Findings<Outcome>,
  traffic: [Record],
  field: Size,
  field_name: Str,
  axis: Axis,
  shares: [Share],
  group_of_share: [Size],
  groups: [CategoryGroup],
  line_of_share: [Size],
  share_of_record: [Size?],
) {
  require field < schema.axes.size,
    identical(axis, schema.axes[field]),
    field_name == axis.field.name
  require do_share_out(shares, schema, found, field),
    are_own_shares(share_of_record, shares, schema, found, traffic, field)
  require groups.all_distinct(group => group.name),
    are_sole_groups(group_of_share, shares, axis, groups)
  require are_merged(draft.lines, line_of_share, schema, shares, group_of_share, groups),
    follow_shares(draft.line_of_record, share_of_record, line_of_share)

  claim draft.divides(
    schema,
    found,
    traffic,
    (name, input) => found.lists_in_group(field_name, groups, name, input),
  )
  claim has_each_group(draft.lines, found, field_name, groups)

  Draft { lines, line_of_record } = draft
  shares_are_categories(shares, schema, found, field)
  prove every input: Input {
    if found.lists(input) {
      any share in shares { found.lists_by_code(schema, field, share.band, input) }
    }
  }

  prove every at, share in shares {
    every input: Input {
      if found.lists_by_code(schema, field, share.band, input) {
        every name: Text {
          found.lists_in_group(field_name, groups, name, input)
            == (name == groups[group_of_share[at]].name)
        }
      }
    }
  }

  prove every at, share in shares {
    every input: Input {
      if found.lists_by_code(schema, field, share.band, input) {
        every position, line in lines {
          found.lists_in_group(field_name, groups, line.group, input)
            == (position == line_of_share[at])
        }
      }
    }
  }

  prove every input: Input {
    lines.count(line => found.lists_in_group(field_name, groups, line.group, input))
      == Int(found.lists(input))
  } by {
    if shares.find_where(share => found.lists_by_code(schema, field, share.band, input))
        is some(at) {
      counting.just_one(
        lines,
        line_of_share[at],
        line => found.lists_in_group(field_name, groups, line.group, input),
      )
    }
  }

  prove every at, record in traffic {
    every position, line in lines {
      (line_of_record[at] == position)
        == found.lists_in_group(field_name, groups, line.group, record.input)
    }
  }

  prove every group_at, group in groups {
    every census: Census {
      if census.is_of(schema) {
        count_in_group(shares, group_of_share, shares.size, group_at) == census.inputs.count(
          input => found.lists_in_group(field_name, groups, group.name, input)
        )
      }
    }
  } by {
    group_is_counted(schema, found, census, field, axis, shares, group_of_share, groups, group_at)
  }

  prove every line in lines {
    found.lists_in_group(field_name, groups, line.group, line.example)
  }
}

spec fn CategoryGroup.has_share(self, axis: Axis, share: Share) -> Bool {
  axis.names.get(share.band.low) is some(category) and @categories.has(category)
}

// Each input is in just one share, so a group can be counted a share at a time.
proof fn group_is_counted<Outcome: Owned>(
  schema: Schema,
  found: Findings<Outcome>,
  census: Census,
  field: Size,
  axis: Axis,
  shares: [Share],
  group_of_share: [Size],
  groups: [CategoryGroup],
  group_at: Int,
) {
  require field < schema.axes.size, identical(axis, schema.axes[field])
  require census.is_of(schema), do_share_out(shares, schema, found, field)
  require groups.all_distinct(group => group.name),
    are_sole_groups(group_of_share, shares, axis, groups),
    0 <= group_at < groups.size
  claim count_in_group(shares, group_of_share, shares.size, group_at) == census.inputs.count(
    input => found.lists_in_group(axis.field.name, groups, groups[group_at].name, input)
  )

  group = groups[group_at]
  shares_are_categories(shares, schema, found, field)
  group_counts_agree(
    shares,
    group_of_share,
    shares.size,
    group_at,
    share => group.has_share(axis, share),
  )
  counting.count_both_ways(
    shares,
    census.inputs,
    (share, input) => group.has_share(axis, share)
      and found.lists_by_code(schema, field, share.band, input),
  )
  prove every share in shares {
    census.inputs.count(
      input => group.has_share(axis, share)
        and found.lists_by_code(schema, field, share.band, input)
    ) == if group.has_share(axis, share) { share.count.value() } else { 0 }
  } by {
    cases group.has_share(axis, share)
  }

  prove every input in census.inputs {
    shares.count(
      share => group.has_share(axis, share)
        and found.lists_by_code(schema, field, share.band, input)
    ) == Int(found.lists_in_group(axis.field.name, groups, group.name, input))
  } by {
    prove every share in shares {
      if found.lists_by_code(schema, field, share.band, input) {
        group.has_share(axis, share)
          == found.lists_in_group(axis.field.name, groups, group.name, input)
      }
    }

    cases found.lists_in_group(axis.field.name, groups, group.name, input)
  }
}

proof fn group_counts_agree(
  shares: [Share],
  group_of_share: [Size],
  done: Int,
  group_at: Int,
  is_in_group: fn(Share) -> Bool,
) {
  require 0 <= done <= shares.size, group_of_share.size == shares.size
  require every at, share in shares { is_in_group(share) == (group_of_share[at] == group_at) }
  claim count_in_group(shares, group_of_share, done, group_at)
    == shares[..done].sum(share => if is_in_group(share) { share.count.value() } else { 0 })

  if done > 0 {
    group_counts_agree(shares, group_of_share, done - 1, group_at, is_in_group)
  }
}
