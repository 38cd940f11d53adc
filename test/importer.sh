#!/bin/sh
# Adds the package to a new program, and releases that with a type of outcome that the package's own
# proofs never see. It should get no warning of a panic or of a loop that may not end.
set -eu
package=$(pwd)
work=$(mktemp -d)
trap 'rm -rf "$work"' EXIT

stet new "$work/importer" tool empty
cd "$work/importer"
stet add "$package" local/rulediff >"$work/added" 2>&1 || { cat "$work/added"; exit 1; }
if grep -i -E 'unproved|not proved|may not terminate' "$work/added"; then exit 1; fi

cat >src/main.stet <<'STET'
import local/rulediff { Rule, Schema, at_most, check_edit, compare, integer_field }

type Action = drop | both(Action, Action) | sample(F64) | headers(Map<Text, Text>)

fn main() {
  schema = Schema.new([integer_field("port", 0, 65_535)])
  low = Rule<Action> { when: [at_most("port", 1_023)], outcome: :both(:sample(0.5), :drop) }
  rest = Rule<Action> { outcome: :drop }
  if compare(schema, [low, rest], [rest, low]) is :complete(found) {
    for change in found.changes { Console.print("{change.region}: {change.count}") }
  }

  if check_edit(schema, [low, rest], [rest, low], [low.when]) is :confined {
    Console.print("confined")
  }
}
STET
stet release
out/main >"$work/printed"
printf 'port in [0 to 1023]: 1024\nconfined\n' | diff - "$work/printed"
