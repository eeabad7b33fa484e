// One listener's labels, and the CSV file that they're read from.
import csv
import ./spans { Measure, Patch, Span }
import ./tree { Category, Tree }

// `line` is the label's line in its file, which tells it from another that says the same.
pub data Label { patch: Patch, source: Category, line: Int }

Label is Ordered

pub table Column {
  start
  end
  low
  high
  source
}

pub type Problem =
  | bad_csv(csv.ErrorKind)
  | missing_column(Column)
  | bad_number(Column, cell: Text)
  | not_above(upper: Column, lower: Column)
  | unknown_source(name: Text)

pub data LabelError { line: Int, problem: Problem }

pub fn Problem.message(self) -> Text {
  match self {
    :bad_csv(kind) => "{kind.message()}"
    :missing_column(column) => "the header has no \"{column.name}\" column"
    :bad_number(column, cell) => "{column.name} is \"{cell}\", not a number from 0 to a trillion"
    :not_above(upper, lower) => "{upper.name} has to be greater than {lower.name}"
    :unknown_source(name) => "\"{name}\" isn't in the tree of categories"
  }
}

// Reads a header and then a label from each row. Other columns are ignored.
pub fn parse(text: Str, tree: Tree) -> List<Label> {
  parse_rows(text, tree) catch csv.ParseError(e) {
    fail LabelError { line: e.line, problem: :bad_csv(e.kind) }
  }
}

fn parse_rows(text: Str, tree: Tree) -> List<Label> {
  var reader = csv.named_reader(text, csv.guess_separator(text)), labels = List<Label>()
  reader.rename_columns(name => name.trim().lower_ascii())
  for column in Column.all {
    if not reader.names.has(column.name) { fail error_at(reader, :missing_column(column)) }
  }

  while reader.next() {
    // A spreadsheet saves an empty row as a line of commas.
    if reader.row.all(cell => cell.is_blank()) { continue }
    labels.push(read_label(reader, tree))
  }

  labels
}

fn read_label(reader: csv.Reader, tree: Tree) -> Label {
  patch = Patch { time: read_span(reader, :start, :end), pitch: read_span(reader, :low, :high) }
  name = read_cell(reader, :source)
  source = find_source(name, tree) else fail error_at(reader, :unknown_source(name))
  Label { patch, source, line: reader.line }
}

// Our own tables put a ' before a name such as -y, so that a spreadsheet won't run it. That reading
// has to come first, or a tree with both -y and '-y would give the wrong one back.
fn find_source(cell: Str, tree: Tree) -> Category? {
  tree.find(csv.unescape_formula(cell)) else tree.find(cell)
}

fn read_span(reader: csv.Reader, lower: Column, upper: Column) -> Span {
  low = read_measure(reader, lower)
  high = read_measure(reader, upper)
  if high <= low { fail error_at(reader, :not_above(upper, lower)) }
  Span { low, high }
}

fn read_measure(reader: csv.Reader, column: Column) -> Measure {
  cell = read_cell(reader, column)
  spans.parse_measure(cell) else fail error_at(reader, :bad_number(column, cell))
}

fn read_cell(reader: csv.Reader, column: Column) -> Str {
  cell = reader.get(column.name) else panic("the header has every column")
  cell.trim()
}

fn error_at(reader: csv.Reader, take problem: Problem) -> LabelError {
  LabelError { line: reader.line, problem }
}
