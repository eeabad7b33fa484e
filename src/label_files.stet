// Reads one listener's labels from their CSV file.
import csv
import ./labels { Label }
import ./rows { Rows }
import ./spans { Measure, Patch, Span }
import ./tree { Category, Tree }

pub const label_columns: List<Text> = ["start", "end", "low", "high", "source"]

// Reads a header and then a label from each row. Other columns are ignored.
pub fn parse(text: Str, tree: Tree) -> List<Label> {
  var rows = Rows.new(text, label_columns), labels = List<Label>()
  while rows.next() { labels.push(read_label(rows, tree)) }

  labels
}

// The label in the current row, of a file that has all of `label_columns`.
pub fn read_label(rows: Rows, tree: Tree) -> Label {
  patch = Patch { time: read_span(rows, "start", "end"), pitch: read_span(rows, "low", "high") }
  name = rows.cell("source").trim()
  source = find_source(name, tree) else fail rows.mistake(:unknown_source(name))
  Label { patch, source, line: rows.line() }
}

// Our own tables put a ' before a name such as -y, so that a spreadsheet won't run it. That reading
// has to come first, or a tree with both -y and '-y would give the wrong one back.
pub fn find_source(cell: Str, tree: Tree) -> Category? {
  tree.find(csv.unescape_formula(cell)) else tree.find(cell)
}

fn read_span(rows: Rows, lower: Str, upper: Str) -> Span {
  low = read_measure(rows, lower)
  high = read_measure(rows, upper)
  if high <= low { fail rows.mistake(:not_above(upper, lower)) }
  Span { low, high }
}

fn read_measure(rows: Rows, column: Str) -> Measure {
  cell = rows.cell(column).trim()
  spans.parse_measure(cell) else fail rows.mistake(:bad_number(column, cell))
}
