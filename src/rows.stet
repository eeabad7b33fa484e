// Reads a CSV file a row at a time, by the rules that labels files and sheets share.
import csv
import ./mistakes { Mistake, Problem }
import ./stray_quotes

pub type Rows { reader: csv.Reader, header: Header }

// The columns that were asked for, how many cells a row has, and what lies between them.
data Header { columns: List<Column>, width: Size, separator: csv.Separator }

data Column { name: Text, position: Size }

// Reads the header, which has to have the wanted columns.
pub fn Rows.new(text: Str, wanted: [Text]) -> Rows {
  separator = find_separator(text, wanted)
  var reader = csv.reader(text, separator)
  header = read_header(edit reader, separator, wanted)
  Rows { reader, header }
}

// Moves to the next row that isn't blank, or returns false if there's none.
pub fn Rows.next(edit self) -> Bool {
  while next_row(edit @reader) {
    if stray_quotes.row_hides_another(@reader.row, @header.separator, @header.width) {
      fail @mistake(:stray_quote)
    }

    if is_blank(@reader.row) { continue }
    if @reader.row.size != @header.width { fail @mistake(:bad_csv(:wrong_cell_count)) }
    return true
  }

  false
}

// There are so few columns that a search is quicker than a Map.
pub fn Rows.cell(self, name: Str) -> Str {
  column = @header.columns.first_where(one => one.name == name)
    else panic("the column was asked for in the header")
  @reader.row[column.position]
}

// The line that this row starts on.
pub fn Rows.line(self) -> Int { @reader.line }

pub fn Rows.mistake(self, take problem: Problem) -> Mistake { mistake_at(@reader, problem) }

// The one that finds the most of our columns. A guess from the whole text can be misled by notes.
fn find_separator(text: Str, wanted: [Text]) -> csv.Separator {
  separators: List<csv.Separator> = [',', '\t', ';', '|']
  separators.max_by(separator => {
    var reader = csv.reader(text, separator)
    names = read_names(edit reader) catch _ { return 0 }
    wanted.count(name => names.has(name))
  }) else panic("there are separators to choose from")
}

fn next_row(edit reader: csv.Reader) -> Bool {
  reader.next() catch e { fail Mistake { line: e.line, problem: :bad_csv(e.kind) } }
}

// A spreadsheet saves an empty row as a line of commas.
fn is_blank(row: [Text]) -> Bool { row.all(cell => cell.is_blank()) }

fn read_names(edit reader: csv.Reader) -> List<Text> {
  while next_row(edit reader) {
    if not is_blank(reader.row) { return reader.row.map(name => name.trim().lower_ascii()) }
  }

  []
}

fn read_header(edit reader: csv.Reader, separator: csv.Separator, wanted: [Text]) -> Header {
  names = read_names(edit reader)
  if stray_quotes.header_hides_a_row(reader.row, separator) {
    fail mistake_at(reader, :stray_quote)
  }

  columns = wanted.map(name => {
    position = names.find(name) else fail mistake_at(reader, :missing_column(name))
    if names.count(other => other == name) > 1 {
      fail mistake_at(reader, :bad_csv(:duplicate_column))
    }

    Column { name, position }
  })

  Header { columns, width: names.size, separator }
}

fn mistake_at(reader: csv.Reader, take problem: Problem) -> Mistake {
  Mistake { line: reader.line, problem }
}
