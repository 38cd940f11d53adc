// Checks a caller's groups of categories, and merges the categories' shares into a line for each.
part of rulediff

fn check_groups(axis: Axis, groups: [CategoryGroup]) fails SummaryError {
  proved require axis.field.domain is :categories(_)
  claim if succeeds {
    axis.field.domain is :categories(known) and are_groups_of(groups, known)
  }

  claim if fails error {
    axis.field.domain is :categories(known) and is_bad_group(error, groups, known)
  }

  var names = Set<Text>()
  for at, group in groups {
    invariant every name: Text {
      names.has(name) == any done in groups[..at] { done.name == name }
    }

    invariant axis.field.domain is :categories(known) and are_groups_of(groups[..at], known)

    if not names.add(group.name) { fail :repeated_group(at) }

    // Naming the least keeps the error the same in any order of the categories.
    unknown = group.categories.filter(category => not axis.positions.has(category))
    if unknown.min() is some(category) { fail :unknown_category(category, at) }
  }
}

// The groups have passed `check_groups`. Only the claims use the field's name.
fn summarize_by_checked_groups<Outcome: Owned>(
  schema: Schema,
  report: Report<Outcome>,
  traffic: [Record],
  field: Size,
  field_name: Str,
  groups: [CategoryGroup],
) -> Summary<Text> {
  require field < schema.axes.size
  proved require schema.axes[field].field.domain is :categories(_)
  proved require field_name == schema.axes[field].field.name
  proved require groups.all_distinct(group => group.name)
  spec found = report.findings()

  claim if fails error {
    match error {
      :category_in_no_group(name) | :category_in_two_groups(name, _, _) => is_gap_or_overlap(
        error, groups, name,
      ) and if found.is_sound(schema) { found.has_category(field_name, name) }
      else => is_true_fault(error, schema, found, traffic)
    }
  }

  claim if succeeds {
    result.is_true(
      schema,
      report,
      traffic,
      (name, input) => found.lists_in_group(field_name, groups, name, input),
    )
  }

  claim if succeeds and found.is_sound(schema) {
    has_each_group(result.totals().lines, found, field_name, groups)
  }

  Survey { blocks, placements, weights } = survey_of(schema, report, traffic)
  axis = schema.axes[field]
  shares = category_shares(schema, blocks, field)
  proof if found.is_sound(schema) {
    shares_divide(shares, schema, found, blocks, field)
    shares_have_changes(shares, schema, found, blocks, field, axis)
  }

  group_of_share = find_groups(shares, axis, groups)
  (lines, line_of_share) = merge(schema, shares, group_of_share, groups)
  share_of_record = find_shares(placements, field, shares)
  draft = Draft { lines, line_of_record: lines_by_share(share_of_record, line_of_share) }
  proof if found.is_sound(schema) {
    records_find_their_shares(
      share_of_record, shares, schema, found, traffic, blocks, placements, field,
    )
    groups_divide(
      draft, schema, found, traffic, field, field_name, axis, shares, group_of_share, groups,
      line_of_share, share_of_record,
    )
    finishes_true(
      draft,
      schema,
      found,
      traffic,
      (name, input) => found.lists_in_group(field_name, groups, name, input),
    )
  }

  finish(draft, report, traffic, weights)
}

// A share for each of the field's categories that the blocks have.
fn category_shares(schema: Schema, blocks: [read Block], field: Size) -> List<Share> {
  proved require field < schema.axes.size and schema.axes[field].field.domain is :categories(_)
  proved require every block in blocks { fits(block, schema) }
  claim are_shares(result, blocks, field) and are_single(result, schema.axes[field])
  claim every share in result { schema.everything().holds(share.example) }

  bands = single_codes(schema.axes[field].names.size)
  prove schema.is_cut_into(field, bands)
  shares_of(blocks, field, bands)
}

// The positions of the first two groups that have a category.
type Membership { first: Size, second: Size? = none }

// Whether it's the category's membership of the first few groups.
spec fn is_membership(
  membership: Membership?,
  category: Text,
  groups: [CategoryGroup],
  done: Int,
) -> Bool {
  require 0 <= done <= groups.size

  known = membership else return every at in 0..done { not groups[at].categories.has(category) }
  known.first < done and groups[known.first].categories.has(category) and match known.second {
    some(second) => known.first < second < done and groups[second].categories.has(category)
    none => every at in 0..done { at == known.first or not groups[at].categories.has(category) }
  }
}

fn memberships_of(groups: [CategoryGroup]) -> Map<Text, Membership> {
  claim every name: Text { is_membership(result.get(name), name, groups, groups.size) }

  var memberships = Map<Text, Membership>()
  for at, group in groups {
    invariant every name: Text { is_membership(memberships.get(name), name, groups, at) }

    for seen, category in group.categories {
      invariant every name: Text {
        is_membership(
          memberships.get(name),
          name,
          groups,
          at + Int(group.categories[..seen].has(name)),
        )
      }

      edit membership = memberships.get_or_insert(category, Membership { first: at })
      if membership.first != at and membership.second is none { membership.second = at }
    }
  }

  memberships
}

// The position of each share's group.
fn find_groups(shares: [Share], axis: Axis, groups: [CategoryGroup]) -> List<Size>
    fails SummaryError {
  proved require are_single(shares, axis)
  claim if succeeds { are_sole_groups(result, shares, axis, groups) }
  claim if fails error {
    any share in shares { is_gap_or_overlap(error, groups, axis.names[share.band.low]) }
  }

  memberships = memberships_of(groups)
  var group_of_share = List<Size>()
  for at, share in shares {
    invariant are_sole_groups(group_of_share, shares[..at], axis, groups)

    category = axis.names[share.band.low]
    membership = memberships.get(category) else fail :category_in_no_group(category)
    if membership.second is some(second) {
      fail :category_in_two_groups(category, membership.first, second)
    }

    group_of_share.push(membership.first)
  }

  group_of_share
}

// Makes a line for each group that has a share, in the groups' order. Returns those, and the
// position of each share's line.
fn merge(
  schema: Schema,
  shares: [Share],
  group_of_share: [Size],
  groups: [CategoryGroup],
) -> (List<Line<Text>>, List<Size>) {
  proved require group_of_share.size == shares.size and are_below(group_of_share, groups.size)
  proved require groups.all_distinct(group => group.name)
  proved require every share in shares { schema.everything().holds(share.example) }
  claim are_merged(result.0, result.1, schema, shares, group_of_share, groups)

  pools = pools_of(shares, group_of_share)
  var lines = List<Line<Text>>(), line_of_group = List<Size>()
  for at, group in groups {
    invariant line_of_group.size == at and every done in 0..at {
      if pools.has(done) {
        line_of_group[done] < lines.size and lines[line_of_group[done]].group == groups[done].name
      }
    }

    invariant lines.all_distinct(line => line.group)
    invariant every line in lines {
      is_pooled(line, schema, shares, group_of_share, groups[..at])
    }

    line_of_group.push(lines.size)
    pool = pools.get(at) else continue
    example = schema.input_at(shares[pool.first_share].example)
    lines.push(Line { group: group.name, count: pool.count, example })
  }

  (lines, group_of_share.map(group_at => line_of_group[group_at]))
}

// The shares of a group that has some.
type Pool { count: Nat, first_share: Size }

spec fn is_pool(
  pool: Pool?,
  group_at: Int,
  shares: [Share],
  group_of_share: [Size],
  done: Int,
) -> Bool {
  require 0 <= done <= group_of_share.size

  (pool?.count.value() else 0) == count_in_group(shares, group_of_share, done, group_at)
    and pool?.first_share == group_of_share[..done].find_where(each => each == group_at)
}

// The pools by their groups' positions.
fn pools_of(shares: [Share], group_of_share: [Size]) -> Map<Size, Pool> {
  proved require group_of_share.size == shares.size
  claim every group_at: Size {
    is_pool(result.get(group_at), group_at, shares, group_of_share, shares.size)
  }

  var pools = Map<Size, Pool>()
  for at, share in shares {
    invariant every group_at: Size {
      is_pool(pools.get(group_at), group_at, shares, group_of_share, at)
    }

    edit pool = pools.get_or_insert(group_of_share[at], Pool { count: Nat.zero(), first_share: at })
    pool.count = pool.count.add(share.count)
  }

  pools
}
