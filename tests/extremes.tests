// Compares reports with a model on drawn schemas, whose fields may reach the ends of Int.
//
// There are too many inputs to try. But every range here ends at one of a few marks, so the
// integers fall into a few runs that no rule can tell apart. A cell has one run or one category for
// each field. The model tries both ends of each cell, and adds up the cells' sizes.
import big { Nat }
import rulediff {
  Condition, Field, Findings, Input, Range, Rule, Schema, Value, Winner, at_least, at_most, between,
  category_field, check_edit, compare, in_ranges, integer_field, none_of, one_of,
}

const lowest = Int.min_value()
const highest = Int.max_value()
const marks: List<Int> = [lowest, lowest + 1, 0, highest - 1, highest]

const runs: List<(Int, Int)> =
  marks.map(mark => (mark, mark)) + [(lowest + 2, -1), (1, highest - 2)]

type Mark = Int where 0 <= it <= 4
type Name = a | b | c | d
type Kind = all_integers | integers(Mark, Mark) | categories(Name, List<Name>)
type Kinds = List<Kind> where it.size <= 3

// A clause has a test for each kind of field, and the one that suits its field applies.
type Span = from(Mark) | up_to(Mark) | within(Mark, Mark) | either(Mark, Mark)
data Clause { field: u8, span: Span, names: List<Name>, is_negated: Bool }
type Clauses = List<Clause> where it.size <= 3
data Line { clauses: Clauses, price: Bool }
type Lines = List<Line> where it.size <= 5

// The model.

data Cell { first: List<Value>, last: List<Value>, size: Nat }

fn cells_of(kinds: [Kind]) -> List<Cell> {
  var cells: List<Cell> = [Cell { first: [], last: [], size: Nat.from_u64(1) }]
  for kind in kinds {
    cells = cells.flat_map(cell => runs_of(kind).map(((first, last, size)) => Cell {
      first: cell.first + [first],
      last: cell.last + [last],
      size: cell.size.mul(Nat.from_u64(size)),
    }))
  }

  cells
}

fn runs_of(kind: Kind) -> List<(Value, Value, u64)> {
  match kind {
    :all_integers => runs_of(:integers(0, 4))
    :integers(a, b) => runs
      .filter(((low, high)) => marks[min(a, b)] <= low and high <= marks[max(a, b)])
      .map(((low, high)) => (Value.integer(low), Value.integer(high), u64(i128(high) - low + 1)))
    :categories(first, rest) => Name.all
      .filter(name => name == first or rest.has(name))
      .map(name => (Value.category(name.name), Value.category(name.name), u64(1)))
  }
}

fn meets(values: [Value], clauses: [Clause]) -> Bool {
  values.is_empty() or clauses.all(clause => match values[Int(clause.field) % values.size] {
    :category(name) => clause.names.any(each => each.name == name) != clause.is_negated
    :integer(n) => match clause.span {
      :from(a) => marks[a] <= n
      :up_to(a) => n <= marks[a]
      :within(a, b) => marks[a] <= n <= marks[b] or marks[b] <= n <= marks[a]
      :either(a, b) => n == marks[a] or n == marks[b]
    }
  })
}

fn winner(lines: [Line], values: [Value]) -> Winner<Bool>? {
  index = try lines.find_where(line => meets(values, line.clauses))
  Winner { index, name: "", outcome: lines[index].price }
}

fn changed_cells(kinds: [Kind], before: [Line], after: [Line]) -> List<Cell> {
  cells_of(kinds)
    .filter(cell => winner(before, cell.first)?.outcome != winner(after, cell.first)?.outcome)
}

fn total_size(cells: [Cell]) -> Nat {
  var total = Nat.zero()
  for cell in cells { total = total.add(cell.size) }
  total
}

// The same things, as the package takes them.

fn schema_of(kinds: [Kind]) -> Schema {
  Schema.new(List.filled_by(kinds.size, at => field_of("f{at}", kinds[at])))
}

fn field_of(name: Str, kind: Kind) -> Field {
  match kind {
    :all_integers => integer_field(name, lowest, highest)
    :integers(a, b) => integer_field(name, marks[min(a, b)], marks[max(a, b)])
    :categories(first, rest) => category_field(name, ([first] + rest).map(each => "{each.name}"))
  }
}

fn input_of(values: [Value]) -> Input {
  Map.of_pairs(List.filled_by(values.size, at => ("f{at}", values[at])))
}

fn conditions_of(kinds: [Kind], clauses: [Clause]) -> List<Condition> {
  if kinds.is_empty() { return [] }
  clauses.map(clause => {
    at = Int(clause.field) % kinds.size
    condition_of("f{at}", kinds[at], clause)
  })
}

fn condition_of(field: Str, kind: Kind, clause: Clause) -> Condition {
  if kind is :categories(first, rest) {
    known = clause.names.filter(name => name == first or rest.has(name)).map(name => "{name.name}")
    return if clause.is_negated { none_of(field, known) } else { one_of(field, known) }
  }

  match clause.span {
    :from(a) => at_least(field, marks[a])
    :up_to(a) => at_most(field, marks[a])
    :within(a, b) => between(field, marks[min(a, b)], marks[max(a, b)])
    :either(a, b) => in_ranges(field, [a, b].map(at => Range { low: marks[at], high: marks[at] }))
  }
}

fn rules_of(kinds: [Kind], lines: [Line]) -> List<Rule<Bool>> {
  lines.map(line => Rule { when: conditions_of(kinds, line.clauses), outcome: line.price })
}

// Checks that the findings have just the expected cells, and checks all that they say of them.
fn expect_findings(
  found: Findings<Bool>,
  expected: [Cell],
  kinds: [Kind],
  before: [Line],
  after: [Line],
) {
  var inside = List.filled(found.changes.size, List<Cell>())
  for cell in cells_of(kinds) {
    (first, last) = (input_of(cell.first), input_of(cell.last))
    var times_listed = 0
    for at, change in found.changes {
      is_inside = change.region.has(first)
      expect change.region.has(last) == is_inside
      if not is_inside { continue }
      expect change.before == winner(before, cell.last) and change.after == winner(after, cell.last)
      inside[at].push(cell)
      times_listed += 1
    }

    expect times_listed == Int(expected.has(cell))
  }

  for at, change in found.changes {
    expect change.count == total_size(inside[at]) and change.region.count() == change.count
    earliest = inside[at].min_by(cell => rank(kinds, cell.first)) else panic("a region is empty")
    expect change.example == input_of(earliest.first)
  }

  expect found.count == total_size(expected)
}

// Puts inputs in order, by their integers and by where their categories are first listed.
fn rank(kinds: [Kind], values: [Value]) -> List<Int> {
  List.filled_by(kinds.size, at => match (kinds[at], values[at]) {
    (:categories(first, rest), :category(name)) =>
      ([first] + rest).find_where(each => each.name == name) else panic("it isn't listed")
    (_, :integer(number)) => number
    else => panic("the value is of the wrong kind")
  })
}

fn expect_exact(kinds: [Kind], before: [Line], after: [Line], intended: Clauses) {
  (schema, old_rules, new_rules) =
    (schema_of(kinds), rules_of(kinds, before), rules_of(kinds, after))
  changed = changed_cells(kinds, before, after)
  :complete(found) = compare(schema, old_rules, new_rules) else panic("the budget is ample")
  expect_findings(found, changed, kinds, before, after)

  // The regions' own conditions describe the whole of the edit.
  described = found.changes.map(change => change.region.conditions())
  expect check_edit(schema, old_rules, new_rules, described) is :confined

  outside = changed.filter(cell => not meets(cell.first, intended))
  verdict = check_edit(schema, old_rules, new_rules, [conditions_of(kinds, intended)])
  expect (verdict is :confined) == outside.is_empty()
  if verdict is :confined { return }
  :escapes(:complete(escaped)) = verdict else panic("the budget is ample")
  expect_findings(escaped, outside, kinds, before, after)
}

test "a drawn schema" (kinds: Kinds, before: Lines, after: Lines, intended: Clauses) {
  expect_exact(kinds, before, after, intended)
}

test "fields that span all of Int" (before: Lines, after: Lines, intended: Clauses) {
  expect_exact([:all_integers, :all_integers], before, after, intended)
}
