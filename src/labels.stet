// One listener's labels, and the CSV file that they're read from.
import csv
import ./mistakes { Mistake, Problem }
import ./spans { Measure, Patch, Span }
import ./stray_quotes
import ./tree { Category, Tree }

// `line` is the label's line in its file, which tells it from another that says the same.
pub data Label { patch: Patch, source: Category, line: Int }

Label is Ordered

pub table Column {
  start
  end
  low
  high
  source
  listener  // Only a sheet of verdicts needs these two.
  verdict
}

pub const label_columns: List<Column> = [:start, :end, :low, :high, :source]

// Reads a header and then a label from each row. Other columns are ignored.
pub fn parse(text: Str, tree: Tree) -> List<Label> {
  var rows = Rows.new(text, label_columns), labels = List<Label>()
  while rows.next() { labels.push(rows.label(tree)) }

  labels
}

// Reads a file a row at a time, by the rules for a labels file.
pub type Rows { reader: csv.Reader, header: Header }

// Where each column is in a row, how many cells a row has, and what lies between them.
data Header { positions: Map<Column, Size>, width: Size, separator: csv.Separator }

// Reads the header, which has to have these columns.
pub fn Rows.new(text: Str, columns: [Column]) -> Rows {
  separator = find_separator(text, columns)
  var reader = csv.reader(text, separator)
  header = read_header(edit reader, separator, columns)
  Rows { reader, header }
}

// Moves to the next row that isn't blank, or returns false if there's none.
pub fn Rows.next(edit self) -> Bool {
  while next_row(edit @reader) {
    if stray_quotes.row_hides_another(@reader.row, @header.separator, @header.width) {
      fail error_at(@reader, :stray_quote)
    }

    if is_blank(@reader.row) { continue }
    if @reader.row.size != @header.width { fail error_at(@reader, :bad_csv(:wrong_cell_count)) }
    return true
  }

  false
}

// The one that finds the most of our columns. A guess from the whole text can be misled by notes.
fn find_separator(text: Str, columns: [Column]) -> csv.Separator {
  separators: List<csv.Separator> = [',', '\t', ';', '|']
  separators.max_by(separator => {
    var reader = csv.reader(text, separator)
    names = read_names(edit reader) catch _ { return 0 }
    columns.count(column => names.has(column.name))
  }) else panic("there are separators to choose from")
}

fn next_row(edit reader: csv.Reader) -> Bool {
  reader.next() catch e { fail Mistake { line: e.line, problem: :bad_csv(e.kind) } }
}

// A spreadsheet saves an empty row as a line of commas.
fn is_blank(row: [Text]) -> Bool { row.all(cell => cell.is_blank()) }

fn read_names(edit reader: csv.Reader) -> List<Text> {
  while next_row(edit reader) {
    if not is_blank(reader.row) { return reader.row.map(name => name.trim().lower_ascii()) }
  }

  []
}

fn read_header(edit reader: csv.Reader, separator: csv.Separator, columns: [Column]) -> Header {
  names = read_names(edit reader)
  if stray_quotes.header_hides_a_row(reader.row, separator) { fail error_at(reader, :stray_quote) }

  var positions = Map<Column, Size>()
  for column in columns {
    positions[column] =
      names.find(column.name) else fail error_at(reader, :missing_column(column.name))
    if names.count(name => name == column.name) > 1 {
      fail error_at(reader, :bad_csv(:duplicate_column))
    }
  }

  Header { positions, width: names.size, separator }
}

pub fn Rows.label(self, tree: Tree) -> Label {
  patch = Patch { time: @span(:start, :end), pitch: @span(:low, :high) }
  name = @cell(:source).trim()
  source = find_source(name, tree) else fail error_at(@reader, :unknown_source(name))
  Label { patch, source, line: @reader.line }
}

// Our own tables put a ' before a name such as -y, so that a spreadsheet won't run it. That reading
// has to come first, or a tree with both -y and '-y would give the wrong one back.
pub fn find_source(cell: Str, tree: Tree) -> Category? {
  tree.find(csv.unescape_formula(cell)) else tree.find(cell)
}

fn Rows.span(self, lower: Column, upper: Column) -> Span {
  low = @measure(lower)
  high = @measure(upper)
  if high <= low { fail error_at(@reader, :not_above(upper.name, lower.name)) }
  Span { low, high }
}

fn Rows.measure(self, column: Column) -> Measure {
  cell = @cell(column).trim()
  spans.parse_measure(cell) else fail error_at(@reader, :bad_number(column.name, cell))
}

pub fn Rows.cell(self, column: Column) -> Str {
  @reader.row[@header.positions.get(column) else panic("the column was asked for in the header")]
}

fn error_at(reader: csv.Reader, take problem: Problem) -> Mistake {
  Mistake { line: reader.line, problem }
}
