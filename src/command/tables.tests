// Reads the command's tables back, so that a test can find a cell by its row and its column.

// Its cells, by their headings.
pub data Row { cells: Map<Text, Text> }

pub fn Row.cell(self, heading: Str) -> Text {
  @cells.get(heading) else panic("no column is headed {heading}")
}

pub fn Row.pick(self, headings: [Str]) -> List<Text> { headings.map(heading => @cell(heading)) }

pub fn Row.count(self, heading: Str) -> Int {
  @cell(heading).to_int() else panic("{heading} isn't a count")
}

// The parts of the output that blank lines divide.
pub fn sections(output: Str) -> List<Text> { output.split_text("\n\n").map(part => copy part) }

// A name may have a space in it, and there are at least two between columns.
pub fn cells_in(line: Str) -> List<Text> {
  line.split_text("  ").map(cell => copy cell.trim()).filter(cell => cell != "")
}

// The rows of the table whose headings begin with these.
fn rows_under(output: Str, first_headings: [Text]) -> List<Row> {
  for section in sections(output) {
    lines = section.lines().map(line => cells_in(line))
    at = lines.find_where(cells => cells.first_items(first_headings.size) == first_headings)
      else continue
    headings = lines[at]
    expect lines[at + 1..].all(cells => cells.size == headings.size)
    return lines[at + 1..].map(cells => Row {
      cells: Map.of_pairs(
        List.filled_by(headings.size, column => (headings[column], cells[column]))
      ),
    })
  }

  panic("the output has no such table")
}

fn row_for(policy: Str, rows: [Row]) -> Row {
  rows.first_where(row => row.cell("policy") == policy) else panic("{policy} has no row")
}

pub fn comparisons(output: Str) -> List<Row> { rows_under(output, ["policy", "verdict"]) }

pub fn comparison(output: Str, policy: Str) -> Row { row_for(policy, comparisons(output)) }

pub fn totals(output: Str, policy: Str) -> Row {
  row_for(policy, rows_under(output, ["policy", "requests"]))
}

pub fn causes(output: Str) -> List<Row> { rows_under(output, ["policy", "cause"]) }

pub fn periods(output: Str) -> List<Row> { rows_under(output, ["until"]) }
