// The results as CSV tables, for a spreadsheet or another program.
import csv
import ./findings { Finding }
import ./labels { Label }
import ./spans { Patch, format_measure }
import ./stretches { Stretch }
import ./tree { Tree }

// The findings, with the names that are needed to show them.
pub data Review { findings: List<Finding>, tree: Tree, first_name: Text, second_name: Text }

pub table Table {
  agreed
  groups
  confusions
  stretches
}

pub fn to_csv(table: Table, review: Review) -> Text {
  rows = match table {
    :agreed => agreed_rows(review)
    :groups => group_rows(review)
    :confusions => confusion_rows(review)
    :stretches => stretch_rows(review)
  }

  var writer = csv.Writer.for_people(',', line_ending: :lf)
  for row in rows { writer.write_row(row) }
  writer.take_text()
}

type Row = List<Text>

// These have the columns of a listener's file, so they can be compared with a third listener's.
fn agreed_rows(review: Review) -> List<Row> {
  var rows: List<Row> = [["start", "end", "low", "high", "source", "group", "differences"]]
  for at, finding in review.findings {
    agreed = finding.agreed else continue
    rows.push(
      patch_cells(agreed.patch)
        + [review.tree.name(agreed.source), "{at + 1}", differences_text(finding)]
    )
  }

  rows
}

// Has a row for each original label.
fn group_rows(review: Review) -> List<Row> {
  var rows: List<Row> = [
    ["group", "listener", "line", "start", "end", "low", "high", "source", "differences"],
  ]
  for at, finding in review.findings {
    for (listener, labels) in [
      (review.first_name, finding.group.first),
      (review.second_name, finding.group.second),
    ] {
      for label in labels.sorted() {
        origin: Row = ["{at + 1}", listener, "{label.line}"]
        rows.push(
          origin
            + patch_cells(label.patch)
            + [review.tree.name(label.source), differences_text(finding)]
        )
      }
    }
  }

  rows
}

fn confusion_rows(review: Review) -> List<Row> {
  var rows: List<Row> = [["first", "second", "difference", "sounds"]]
  for row in findings.confusions(review.findings, review.tree) {
    rows.push([
      review.tree.name(row.names.first),
      review.tree.name(row.names.second),
      row.difference.text,
      "{row.sounds}",
    ])
  }

  rows
}

fn stretch_rows(review: Review) -> List<Row> {
  var rows: List<Row> = [["start", "end", "doubts", "why"]]
  for stretch in stretches.to_hear_again(review.findings) {
    rows.push([
      format_measure(stretch.time.low),
      format_measure(stretch.time.high),
      "{stretch.doubts.size}",
      review.reasons(stretch).join(", "),
    ])
  }

  rows
}

fn patch_cells(patch: Patch) -> Row {
  [patch.time.low, patch.time.high, patch.pitch.low, patch.pitch.high].map(
    measure => format_measure(measure)
  )
}

pub fn differences_text(finding: Finding) -> Text {
  finding.differences.map(difference => difference.text).join(", ")
}

// Says what to listen for in a stretch, with a count for anything that comes up more than once.
pub fn Review.reasons(self, stretch: Stretch) -> List<Text> {
  var counts = Map<Text, Int>()
  for doubt in stretch.doubts { counts.increment(@reason(doubt)) }
  counts.map((reason, count) => if count == 1 { reason } else { "{reason} x{count}" })
}

fn Review.reason(self, doubt: Finding) -> Text {
  group = doubt.group
  first = "{@sources(group.first)} ({@first_name})"
  second = "{@sources(group.second)} ({@second_name})"
  lone = if group.first.is_empty() { second } else { first }
  absent = if group.first.is_empty() { @first_name } else { @second_name }
  if doubt.differences.has(:missed) {
    "{@sources(group.labels())} missed by {absent}"
  } else if doubt.differences.has(:kept_apart) {
    "{lone} kept apart from another sound"
  } else if doubt.differences.has(:confusion) {
    "{first} or {second}"
  } else {
    "timing of {@sources(group.labels())}"
  }
}

fn Review.sources(self, labels: [Label]) -> Text {
  Set.of(labels.map(label => label.source))
    .keys()
    .sorted()
    .map(source => @tree.name(source))
    .join("/")
}
