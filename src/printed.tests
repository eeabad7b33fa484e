// The tables' rows as a reader of the output gets them, with each cell under its column's name.
// Numbers stay as text, so that comparing two rows also compares how those are written.
import csv { Csv }
import ./reviews { Review }
import ./tables { to_csv }

pub data AgreedRow {
  start: Text,
  end: Text,
  low: Text,
  high: Text,
  source: Text,
  group: Text,
  differences: Text,
}

pub data GroupRow {
  group: Text,
  listener: Text,
  line: Text,
  start: Text,
  end: Text,
  low: Text,
  high: Text,
  source: Text,
  differences: Text,
}

pub data ConfusionRow { first: Text, second: Text, difference: Text, sounds: Text }

pub data StretchRow { start: Text, end: Text, doubts: Text, why: Text }

pub data SheetRow {
  group: Text,
  listener: Text,
  start: Text,
  end: Text,
  low: Text,
  high: Text,
  source: Text,
  why: Text,
  verdict: Text,
}

pub data FinalRow {
  start: Text,
  end: Text,
  low: Text,
  high: Text,
  source: Text,
  group: Text,
  basis: Text,
}

AgreedRow is Csv
GroupRow is Csv
ConfusionRow is Csv
ConfusionRow is Ordered
StretchRow is Csv
SheetRow is Csv
FinalRow is Csv

pub fn agreed(review: Review) -> List<AgreedRow> { csv.decode(to_csv(:agreed, review), ',') }

pub fn groups(review: Review) -> List<GroupRow> { csv.decode(to_csv(:groups, review), ',') }

pub fn confusions(review: Review) -> List<ConfusionRow> {
  csv.decode(to_csv(:confusions, review), ',')
}

pub fn stretches(review: Review) -> List<StretchRow> { csv.decode(to_csv(:stretches, review), ',') }

pub fn sheet(review: Review) -> List<SheetRow> { csv.decode(to_csv(:doubts, review), ',') }

pub fn final(review: Review) -> List<FinalRow> { csv.decode(to_csv(:final, review), ',') }

pub fn number(cell: Str) -> F64 { cell.to_float() else panic("this column has numbers") }
