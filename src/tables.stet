// The results as CSV tables, for a spreadsheet or another program.
import csv
import ./doubts
import ./finals
import ./findings
import ./listeners { Listener }
import ./reviews { Review }
import ./spans { Patch, format_measure }
import ./stretches
import ./tree { Category }
import ./wording { differences_text }

pub table Table {
  agreed
  groups
  confusions
  stretches
  doubts
  final
}

pub fn to_csv(table: Table, review: Review) -> Text {
  rows = match table {
    :agreed => agreed_rows(review)
    :groups => group_rows(review)
    :confusions => confusion_rows(review)
    :stretches => stretch_rows(review)
    :doubts => doubt_rows(review)
    :final => final_rows(review)
  }

  var writer = csv.Writer.for_people(',', line_ending: :lf)
  for row in rows { writer.write_row(row) }
  writer.take_text()
}

// These three tables are the same, whatever names are accepted.
pub proof fn accepting_changes_no_finding(review: Review, accepted: Set<Category>, table: Table) {
  require table is :agreed | :groups | :confusions

  claim to_csv(table, Review { ..review, accepted }) == to_csv(table, review)
}

type Row = List<Text>

// These have the columns of a listener's file, so they can be compared with a third listener's.
fn agreed_rows(review: Review) -> List<Row> {
  var rows: List<Row> = [["start", "end", "low", "high", "source", "group", "differences"]]
  for at, finding in review.findings {
    agreed = finding.agreed else continue
    rows.push(
      patch_cells(agreed.patch)
        + [review.tree.name(agreed.source), "{at + 1}", differences_text(finding)]
    )
  }

  rows
}

// Has a row for each original label.
fn group_rows(review: Review) -> List<Row> {
  var rows: List<Row> = [
    ["group", "listener", "line", "start", "end", "low", "high", "source", "differences"],
  ]
  for at, finding in review.findings {
    for listener in Listener.all {
      for label in finding.group.labels_by(listener).sorted() {
        origin: Row = ["{at + 1}", review.names.of(listener), "{label.line}"]
        rows.push(
          origin
            + patch_cells(label.patch)
            + [review.tree.name(label.source), differences_text(finding)]
        )
      }
    }
  }

  rows
}

fn confusion_rows(review: Review) -> List<Row> {
  var rows: List<Row> = [["first", "second", "difference", "sounds"]]
  for row in findings.confusions(review.findings, review.tree) {
    rows.push([
      review.tree.name(row.names.first),
      review.tree.name(row.names.second),
      row.difference.text,
      "{row.sounds}",
    ])
  }

  rows
}

fn stretch_rows(review: Review) -> List<Row> {
  var rows: List<Row> = [["start", "end", "doubts", "why"]]
  for stretch in stretches.to_hear_again(review.findings, review.verdicts(), review.accepted) {
    rows.push([
      format_measure(stretch.time.low),
      format_measure(stretch.time.high),
      "{stretch.doubts.size}",
      wording.reasons(stretch, review).join(", "),
    ])
  }

  rows
}

// The sheet to fill in, which has a row for each label of each doubt.
fn doubt_rows(review: Review) -> List<Row> {
  var rows: List<Row> = [
    ["group", "listener", "start", "end", "low", "high", "source", "why", "verdict"],
  ]
  for at, finding in review.findings {
    if doubts.standing(finding, review.verdicts(), review.accepted) is :no_doubt { continue }

    why = wording.reason(finding, review)
    for listener in Listener.all {
      for label in finding.group.labels_by(listener).sorted() {
        origin: Row = ["{at + 1}", review.names.of(listener)]
        verdict = review.verdicts().on(label, listener)?.cell(label, review.tree) else ""
        rows.push(
          origin + patch_cells(label.patch) + [review.tree.name(label.source), why, verdict]
        )
      }
    }
  }

  rows
}

// These have the columns of a listener's file too.
fn final_rows(review: Review) -> List<Row> {
  var rows: List<Row> = [["start", "end", "low", "high", "source", "group", "basis"]]
  for at, finding in review.findings {
    for label in finals.final_labels(finding, review.verdicts(), review.accepted) {
      rows.push(
        patch_cells(label.patch) + [review.tree.name(label.source), "{at + 1}", label.basis.name]
      )
    }
  }

  rows
}

fn patch_cells(patch: Patch) -> Row {
  [patch.time.low, patch.time.high, patch.pitch.low, patch.pitch.high].map(
    measure => format_measure(measure)
  )
}
