// What every summary does, whatever its grouping. It surveys the report and the traffic, has the
// grouping draft some lines from that, and finishes the draft.
part of rulediff

// A report's regions, and where the traffic lies among them.
type Survey { blocks: List<read Block>, placements: List<Placement>, weights: Weights }

// A region from another schema is refused before a negative weight is.
fn survey_of<Outcome: Owned>(schema: Schema, report: Report<Outcome>, traffic: [Record]) -> Survey
    fails SummaryError {
  from report, schema
  spec found = report.findings()

  claim if fails error { is_true_fault(error, schema, found, traffic) }
  claim if succeeds {
    are_blocks_of(result.blocks, found.changes)
      and every block in result.blocks { fits(block, schema) }
  }

  claim if succeeds {
    are_weights(traffic) and are_placed(result.placements, schema, result.blocks, traffic)
  }

  claim if succeeds and found.is_sound(schema) { result.weights.are_true(schema, found, traffic) }

  blocks = checked_blocks(schema, report.found().changes)
  placements = place(schema, blocks, traffic)
  weights = weights_of(traffic, placements)
  proof if found.is_sound(schema) {
    weights_are_true(weights, schema, found, traffic, blocks, placements)
  }

  Survey { blocks, placements, weights }
}

fn Report.found(self) -> read Findings<Outcome> {
  match self {
    :complete(found) | :incomplete(found) => found
  }
}

fn checked_blocks<Outcome: Owned>(schema: Schema, changes: [Change<Outcome>]) -> List<read Block>
    fails SummaryError {
  claim if fails error {
    error is :foreign_region(at) and at < changes.size and not changes[at].region.is_of(schema)
  }

  claim if succeeds {
    are_blocks_of(result, changes) and every block in result { fits(block, schema) }
  }

  var blocks = List<read Block>()
  for at, change in changes {
    if not change.region.suits(schema) { fail :foreign_region(at) }
    blocks.push(change.region.block)
  }

  blocks
}

// Lines that have no weights yet, in the order that ties will keep. A record that isn't listed has
// no line.
type Draft<Group: Owned> { lines: List<Line<Group>>, line_of_record: List<Size?> }

// Weighs the lines and sorts them. By `finishes_true`, the summary is true if the draft divides up
// the listed inputs, so that's all that a grouping has to prove.
fn finish<Outcome: Owned, Group: Owned>(
  take draft: Draft<Group>,
  report: Report<Outcome>,
  traffic: [Record],
  take weights: Weights,
) -> Summary<Group> {
  proved require are_weights(traffic) and draft.line_of_record.size == traffic.size
  claim (result is :complete(_)) == (report is :complete(_))
  claim result.totals().are_made_from(old draft, traffic)
    and are_heaviest_first(result.totals().lines)
  claim result.totals().count == report.findings().count and result.totals().traffic == old weights
  claim are_among(result.totals().lines, old draft.lines)
    and are_among(old draft.lines, result.totals().lines)

  var lines = take draft.lines
  weigh(edit lines, traffic, draft.line_of_record)
  lines.sort_with((a, b) => (a.weight.compare(b.weight), a.count.compare(b.count)) > (0, 0))
  totals = Totals { lines, count: report.found().count, traffic: weights }
  if report is :complete(_) { :complete(totals) } else { :incomplete(totals) }
}
