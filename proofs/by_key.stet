// Why lines by rules or by outcomes divide up the listed inputs. None of this is compiled.
part of rulediff

spec fn are_gathered<Outcome: Owned, Group: Owned, K: Key + Owned>(
  lines: [Line<Group>],
  line_of_change: [Size],
  changes: [Change<Outcome>],
  group_of: fn(Change<Outcome>) -> Group,
  key_of: fn(Group) -> K,
) -> Bool {
  line_of_change.size == changes.size
    and are_below(line_of_change, lines.size)
    and (every at, change in changes {
      key_of(group_of(change)) == key_of(lines[line_of_change[at]].group)
    })
    and lines.all_distinct(line => key_of(line.group))
    and (every line in lines {
      line.count.value()
        == changes.sum(change => if key_of(group_of(change)) == key_of(line.group) {
          change.count.value()
        } else {
          0
        })
    })
    and every line in lines {
      any change in changes {
        identical(line.group, group_of(change)) and identical(line.example, change.example)
      }
    }
}

spec fn Findings.lists_by_key<Outcome: Owned, Group: Owned, K: Key + Owned>(
  self,
  group: Group,
  input: Input,
  group_of: fn(Change<Outcome>) -> Group,
  key_of: fn(Group) -> K,
) -> Bool {
  @lists_under(input, change => key_of(group_of(change)) == key_of(group))
}

spec fn follow_regions(
  line_of_record: [Size?],
  placements: [Placement],
  line_of_change: [Size],
) -> Bool {
  line_of_record.size == placements.size and every at, placement in placements {
    if placement is :listed(region, _) {
      region < line_of_change.size and line_of_record[at] == line_of_change[region]
    } else {
      line_of_record[at] is none
    }
  }
}

proof fn keys_divide<Outcome: Owned, Group: Owned, K: Key + Owned>(
  draft: Draft<Group>,
  schema: Schema,
  found: Findings<Outcome>,
  traffic: [Record],
  blocks: [read Block],
  placements: [Placement],
  line_of_change: [Size],
  group_of: fn(Change<Outcome>) -> Group,
  key_of: fn(Group) -> K,
) {
  require found.is_sound(schema),
    are_blocks_of(blocks, found.changes),
    are_placed(placements, schema, blocks, traffic)
  require are_gathered(draft.lines, line_of_change, found.changes, group_of, key_of),
    follow_regions(draft.line_of_record, placements, line_of_change)
  claim draft.divides(
    schema,
    found,
    traffic,
    (group, input) => found.lists_by_key(group, input, group_of, key_of),
  )

  Draft { lines, line_of_record } = draft
  prove every input: Input {
    lines.count(line => found.lists_by_key(line.group, input, group_of, key_of))
      == Int(found.lists(input))
  } by {
    if found.changes.find_where(change => change.region.holds(input)) is some(at) {
      input_follows_its_change(lines, schema, found, line_of_change, input, at, group_of, key_of)
    }
  }

  prove every at, record in traffic {
    every position, line in lines {
      (line_of_record[at] == position)
        == found.lists_by_key(line.group, record.input, group_of, key_of)
    }
  } by {
    placement_is_true(placements[at], record.input, schema, found, blocks)
    if placements[at] is :listed(region, _) {
      input_follows_its_change(
        lines, schema, found, line_of_change, record.input, region, group_of, key_of,
      )
    }
  }

  prove every line in lines {
    every census: Census {
      if census.is_of(schema) {
        line.count.value()
          == census.inputs.count(input => found.lists_by_key(line.group, input, group_of, key_of))
      }
    }
  } by {
    changes_are_counted(
      found,
      schema,
      census,
      change => key_of(group_of(change)) == key_of(line.group),
    )
  }
}

proof fn input_follows_its_change<Outcome: Owned, Group: Owned, K: Key + Owned>(
  lines: [Line<Group>],
  schema: Schema,
  found: Findings<Outcome>,
  line_of_change: [Size],
  input: Input,
  at: Int,
  group_of: fn(Change<Outcome>) -> Group,
  key_of: fn(Group) -> K,
) {
  require found.is_sound(schema),
    are_gathered(lines, line_of_change, found.changes, group_of, key_of)
  require 0 <= at < found.changes.size, found.changes[at].region.holds(input)
  claim every position, line in lines {
    (line_of_change[at] == position) == found.lists_by_key(line.group, input, group_of, key_of)
  }

  claim lines.count(line => found.lists_by_key(line.group, input, group_of, key_of)) == 1

  // No other change has the input.
  prove every other, change in found.changes { change.region.holds(input) == (other == at) }
}
