// What can be wrong in the tree, a labels file or a sheet.
import csv

pub data Mistake { line: Int, problem: Problem }

pub type Problem =
  // In the tree.
  | repeated(name: Text)
  | uneven_indent
  // In a labels file or a sheet.
  | bad_csv(csv.ErrorKind)
  | stray_quote
  | missing_column(column: Text)
  | bad_number(column: Text, cell: Text)
  | not_above(upper: Text, lower: Text)
  | unknown_source(name: Text)
  // Only in a sheet.
  | unknown_verdict(cell: Text)
  | unknown_listener(name: Text)
  | no_such_label(listener: Text)
  | disagrees(earlier_line: Int)

pub fn Problem.message(self) -> Text {
  match self {
    :repeated(name) => "\"{name}\" is already in the tree"
    :uneven_indent => "the indent doesn't line up with a category above, and isn't one step deeper"
    :bad_csv(kind) => "{kind.message()}"
    :stray_quote => "a cell runs over a line and may hold another row, so look for a stray quote"
    :missing_column(column) => "the header has no \"{column}\" column"
    :bad_number(column, cell) => "{column} is \"{cell}\", not a number from 0 to a trillion"
    :not_above(upper, lower) => "{upper} has to be greater than {lower}"
    :unknown_source(name) => "\"{name}\" isn't in the tree of categories"
    :unknown_verdict(cell) => "the verdict is \"{cell}\", not yes, no or a name from the tree"
    :unknown_listener(name) => "\"{name}\" isn't one of the listeners"
    :no_such_label(listener) => "{listener} has no label with these numbers and this source"
    :disagrees(earlier_line) => "line {earlier_line} gives this label a different verdict"
  }
}
