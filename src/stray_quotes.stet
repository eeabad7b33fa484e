// A stray quote runs its cell on to the next quote, and so takes in the rows between them. That's
// still good CSV, so it has to be told from a note of several lines by what it holds.
import csv { Separator }
import ./spans

// `width` is how many cells the header has.
pub fn row_hides_another(row: [Text], separator: Separator, width: Size) -> Bool {
  if not row.any(cell => cell.has('\n')) { return false }

  // The quotes may have shared the hidden row's separators among several cells, so the lines
  // are looked at too.
  wide = typed_lines(row, separator).filter(line => is_as_wide(line, separator, width))
  has_row_in_a_cell(row, separator, width) or has_later_label(wide, separator)
}

// Quotes can change the header's own width, so that's no guide to its later lines.
pub fn header_hides_a_row(header: [Text], separator: Separator) -> Bool {
  has_row_in_a_cell(header, separator, header.size)
    or has_later_label(typed_lines(header, separator), separator)
}

fn has_row_in_a_cell(row: [Text], separator: Separator, width: Size) -> Bool {
  row.any(cell => cell.has('\n') and is_as_wide(cell, separator, width))
}

fn is_as_wide(text: Str, separator: Separator, width: Size) -> Bool {
  text.split(separator).count() >= width
}

// The row's lines as they are in the file, less the quotes.
fn typed_lines(row: [Text], separator: Separator) -> List<Text> {
  row.join("{Char(separator)}").lines().map(line => Text(line))
}

// Whether a line after the first has as many numbers as a label.
fn has_later_label(lines: [Text], separator: Separator) -> Bool {
  lines.size > 1 and lines[1..].any(line => {
    line.split(separator).filter_map(part => spans.parse_measure(part.trim())).size >= 4
  })
}
