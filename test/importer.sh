#!/bin/sh
# Adds the package to a new program, and releases that with a type of outcome that the package's own
# proofs never see. It should get no warning of a panic or of a loop that may not end.
set -eu
package=$(pwd)
work=$(mktemp -d)
trap 'rm -rf "$work"' EXIT

stet new "$work/importer" tool empty
cd "$work/importer"
stet add "$package" local/rulediff >"$work/added" 2>&1 || { cat "$work/added"; exit 1; }
if grep -i -E 'unproved|not proved|may not terminate' "$work/added"; then exit 1; fi

cat >src/main.stet <<'STET'
import local/rulediff {
  CategoryGroup, Record, Rule, Schema, Summary, Value, at_most, category_field, check_edit, compare,
  integer_field, summarize_by_bands, summarize_by_category, summarize_by_groups,
  summarize_by_outcomes, summarize_by_rules,
}

type Action = drop | both(Action, Action) | sample(F64) | headers(Map<Text, Text>)

data Target { host: Text, ports: List<u16> }

fn print_lines<Group: Owned>(summary: Summary<Group>) {
  :complete(totals) = summary else return
  Console.print(totals.lines.map(line => "{line.count} weigh {line.weight}").join(", "))
}

fn print_summaries() {
  schema = Schema.new([integer_field("port", 0, 9), category_field("kind", ["tcp", "udp"])])
  input = Map<Text, Value>.of_pairs([("port", Value.integer(1)), ("kind", Value.category("udp"))])
  traffic = [Record { input, weight: 7 }]
  sampled = compare(schema, [], [Rule<Action> { outcome: :sample(0.5) }])
  print_lines(summarize_by_rules(schema, sampled, traffic))
  print_lines(summarize_by_category(schema, sampled, "kind", traffic))
  print_lines(summarize_by_bands(schema, sampled, "port", [3], traffic))
  groups = [CategoryGroup { name: "ip", categories: ["udp", "tcp"] }]
  print_lines(summarize_by_groups(schema, sampled, "kind", groups, traffic))

  routed = compare(schema, [], [Rule { outcome: Target { host: "a", ports: [80] } }])
  print_lines(summarize_by_outcomes(schema, routed, traffic))
}

fn main() {
  schema = Schema.new([integer_field("port", 0, 65_535)])
  low = Rule<Action> { when: [at_most("port", 1_023)], outcome: :both(:sample(0.5), :drop) }
  rest = Rule<Action> { outcome: :drop }
  if compare(schema, [low, rest], [rest, low]) is :complete(found) {
    for change in found.changes { Console.print("{change.region}: {change.count}") }
  }

  if check_edit(schema, [low, rest], [rest, low], [low.when]) is :confined {
    Console.print("confined")
  }

  print_summaries()
}
STET
stet release
out/main >"$work/printed"
diff - "$work/printed" <<'TEXT'
port in [0 to 1023]: 1024
confined
20 weigh 7
10 weigh 7, 10 weigh 0
6 weigh 7, 14 weigh 0
20 weigh 7
20 weigh 7
TEXT
