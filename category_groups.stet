// Checks a caller's groups of categories, and merges the categories' shares into a line for each.
part of rulediff

fn check_groups(axis: Axis, groups: [CategoryGroup]) fails SummaryError {
  var names = Set<Text>()
  for at, group in groups {
    if not names.add(group.name) { fail :repeated_group(at) }

    // Naming the least keeps the error the same in any order of the categories.
    unknown = group.categories.filter(category => not axis.positions.has(category))
    if unknown.min() is some(category) { fail :unknown_category(category, at) }
  }
}

// The positions of the first two groups that have a category.
type Membership { first: Size, second: Size? = none }

fn memberships_of(groups: [CategoryGroup]) -> Map<Text, Membership> {
  var memberships = Map<Text, Membership>()
  for at, group in groups {
    for category in group.categories {
      edit membership = memberships.get_or_insert(category, Membership { first: at })
      if membership.first != at and membership.second is none { membership.second = at }
    }
  }

  memberships
}

// The position of each share's group. Each share is of one category.
fn owners_of(shares: [Share], axis: Axis, groups: [CategoryGroup]) -> List<Size>
    fails SummaryError {
  memberships = memberships_of(groups)
  var owners = List<Size>()
  for share in shares {
    category = axis.names[share.band.low]
    membership = memberships.get(category) else fail :category_in_no_group(category)
    if membership.second is some(second) {
      fail :category_in_two_groups(category, membership.first, second)
    }

    owners.push(membership.first)
  }

  owners
}

// Makes a line for each group that owns a share, in the groups' order. Returns those, and the
// position of each share's line.
fn merge(
  schema: Schema,
  shares: [Share],
  owners: [Size],
  groups: [CategoryGroup],
) -> (List<Line<Text>>, List<Size>) {
  pools = pools_of(shares, owners)
  var lines = List<Line<Text>>(), positions = List<Size>()
  for at, group in groups {
    positions.push(lines.size)
    pool = pools.get(at) else continue
    example = schema.input_at(shares[pool.first_share].example)
    lines.push(Line { group: group.name, count: pool.count, example })
  }

  (lines, owners.map(owner => positions[owner]))
}

// The shares of a group that has some.
type Pool { count: Nat, first_share: Size }

// The pools by their groups' positions.
fn pools_of(shares: [Share], owners: [Size]) -> Map<Size, Pool> {
  var pools = Map<Size, Pool>()
  for at, share in shares {
    edit pool = pools.get_or_insert(owners[at], Pool { count: Nat.zero(), first_share: at })
    pool.count = pool.count.add(share.count)
  }

  pools
}
