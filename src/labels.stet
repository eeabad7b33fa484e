// One listener's labels, and the CSV file that they're read from.
import csv
import ./spans { Measure, Patch, Span }
import ./tree { Category, Tree }

// `line` is the label's line in its file, which tells it from another that says the same.
pub data Label { patch: Patch, source: Category, line: Int }

Label is Ordered

pub table Column {
  start
  end
  low
  high
  source
}

pub type Problem =
  | bad_csv(csv.ErrorKind)
  | missing_column(Column)
  | bad_number(Column, cell: Text)
  | not_above(upper: Column, lower: Column)
  | unknown_source(name: Text)

pub data LabelError { line: Int, problem: Problem }

pub fn Problem.message(self) -> Text {
  match self {
    :bad_csv(kind) => "{kind.message()}"
    :missing_column(column) => "the header has no \"{column.name}\" column"
    :bad_number(column, cell) => "{column.name} is \"{cell}\", not a number from 0 to a trillion"
    :not_above(upper, lower) => "{upper.name} has to be greater than {lower.name}"
    :unknown_source(name) => "\"{name}\" isn't in the tree of categories"
  }
}

// Reads a header and then a label from each row. Other columns are ignored.
pub fn parse(text: Str, tree: Tree) -> List<Label> {
  parse_rows(text, tree) catch csv.ParseError(e) {
    fail LabelError { line: e.line, problem: :bad_csv(e.kind) }
  }
}

// Where each column is in a row, and how many cells a row has.
data Header { positions: Map<Column, Size>, width: Size }

fn parse_rows(text: Str, tree: Tree) -> List<Label> {
  var reader = csv.reader(text, find_separator(text)), labels = List<Label>()
  header = read_header(edit reader)
  while next_filled_row(edit reader) { labels.push(read_label(reader, header, tree)) }

  labels
}

// The one that finds the most of our columns. A guess from the whole text can be misled by notes.
fn find_separator(text: Str) -> csv.Separator {
  separators: List<csv.Separator> = [',', '\t', ';', '|']
  separators.max_by(separator => {
    var reader = csv.reader(text, separator)
    names = read_names(edit reader) catch _ { return 0 }
    Column.all.count(column => names.has(column.name))
  }) else panic("there are separators to choose from")
}

// A spreadsheet saves an empty row as a line of commas.
fn next_filled_row(edit reader: csv.Reader) -> Bool {
  while reader.next() {
    if not reader.row.all(cell => cell.is_blank()) { return true }
  }

  false
}

fn read_names(edit reader: csv.Reader) -> List<Text> {
  if not next_filled_row(edit reader) { return [] }
  reader.row.map(name => name.trim().lower_ascii())
}

fn read_header(edit reader: csv.Reader) -> Header {
  names = read_names(edit reader)
  var positions = Map<Column, Size>()
  for column in Column.all {
    positions[column] = names.find(column.name) else fail error_at(reader, :missing_column(column))
    if names.count(name => name == column.name) > 1 {
      fail error_at(reader, :bad_csv(:duplicate_column))
    }
  }

  Header { positions, width: names.size }
}

fn read_label(reader: csv.Reader, header: Header, tree: Tree) -> Label {
  if reader.row.size != header.width { fail error_at(reader, :bad_csv(:wrong_cell_count)) }

  patch = Patch {
    time: read_span(reader, header, :start, :end),
    pitch: read_span(reader, header, :low, :high),
  }

  name = read_cell(reader, header, :source)
  source = find_source(name, tree) else fail error_at(reader, :unknown_source(name))
  Label { patch, source, line: reader.line }
}

// Our own tables put a ' before a name such as -y, so that a spreadsheet won't run it. That reading
// has to come first, or a tree with both -y and '-y would give the wrong one back.
fn find_source(cell: Str, tree: Tree) -> Category? {
  tree.find(csv.unescape_formula(cell)) else tree.find(cell)
}

fn read_span(reader: csv.Reader, header: Header, lower: Column, upper: Column) -> Span {
  low = read_measure(reader, header, lower)
  high = read_measure(reader, header, upper)
  if high <= low { fail error_at(reader, :not_above(upper, lower)) }
  Span { low, high }
}

fn read_measure(reader: csv.Reader, header: Header, column: Column) -> Measure {
  cell = read_cell(reader, header, column)
  spans.parse_measure(cell) else fail error_at(reader, :bad_number(column, cell))
}

fn read_cell(reader: csv.Reader, header: Header, column: Column) -> Str {
  position = header.positions.get(column) else panic("the header has every column")
  reader.row[position].trim()
}

fn error_at(reader: csv.Reader, take problem: Problem) -> LabelError {
  LabelError { line: reader.line, problem }
}
