// The results as a report to read in a terminal.
import unicode { Align }
import ./findings { Difference }
import ./reviews { Review }
import ./spans { Measure }
import ./stretches
import ./wording { differences_text }

type Row = List<Text>

// The long list comes first, so that the short ones are what's left on the screen.
pub fn write(review: Review, top: Int) -> Text {
  [agreed(review), summary(review), confusions(review, top), to_hear_again(review, top)].join("\n")
}

fn agreed(review: Review) -> Text {
  var rows = List<Row>()
  for at, finding in review.findings {
    label = finding.agreed else continue
    (time, pitch) = (label.patch.time, label.patch.pitch)
    hertz = "{pitch.low.to_int(:half_up)}-{pitch.high.to_int(:half_up)}"
    source = review.tree.name(label.source)
    rows.push([
      "{at + 1}",
      clock(time.low),
      clock(time.high),
      hertz,
      source,
      differences_text(finding),
    ])
  }

  header: Row = ["group", "start", "end", "Hz", "source", "differences"]
  section("Agreed labels", header, rows, [:right, :right, :right, :right])
}

fn summary(review: Review) -> Text {
  all = review.findings
  missed = all.filter(finding => finding.differences.has(:missed))
  counts: List<(Int, Text)> = [
    (all.count(finding => finding.differences.is_empty()), "marked alike"),
    (missed.count(finding => finding.group.first.is_empty()), "missed by {review.names.first}"),
    (missed.count(finding => finding.group.second.is_empty()), "missed by {review.names.second}"),
    (count_with(review, :kept_apart), "kept apart from a sound in another pitch range"),
    (count_with(review, :confusion), "given conflicting names (confusion)"),
    (count_with(review, :specificity), "named more or less specifically (specificity)"),
    (count_with(review, :grouping), "split up differently (grouping)"),
    (count_with(review, :timing), "started or ended differently (timing)"),
    (count_with(review, :pitch), "marked at different pitches (pitch)"),
  ]

  first =
    "{all.sum(finding => finding.group.first.size).with_noun("label")} by {review.names.first}"
  second = "{all.sum(finding => finding.group.second.size).with_commas()} by {review.names.second}"
  rows: List<Row> = counts.map(((count, what)) => [count.with_commas(), what])
  "{all.size.with_noun("group")}, from {first} and {second}\n{unicode.format_table(rows, [:right])}"
}

fn count_with(review: Review, difference: Difference) -> Int {
  review.findings.count(finding => finding.differences.has(difference))
}

fn confusions(review: Review, top: Int) -> Text {
  all = findings.confusions(review.findings, review.tree)
  var rows = List<Row>()
  for row in all.first_items(top) {
    names = (review.tree.name(row.names.first), review.tree.name(row.names.second))
    rows.push([row.sounds.with_commas(), names.0, names.1, row.difference.text])
  }

  header: Row = ["sounds", review.names.first, review.names.second, "difference"]
  section("Common confusions", header, rows, [:right]) + rest(all.size - rows.size, "confusions")
}

fn to_hear_again(review: Review, top: Int) -> Text {
  all = stretches.to_hear_again(review.findings, review.verdicts(), review.accepted)
  var rows = List<Row>()
  for stretch in all.first_items(top) {
    for at, reason in wording.reasons(stretch, review) {
      rows.push(
        if at == 0 {
          [clock(stretch.time.low), clock(stretch.time.high), reason]
        } else {
          ["", "", reason]
        }
      )
    }
  }

  section("Stretches to hear again{progress(review)}", ["start", "end", "why"], rows, [
    :right,
    :right,
  ]) + rest(all.size - top, "stretches")
}

fn progress(review: Review) -> Text {
  if review.sheet is none { return "" }

  settled = review.count(:settled)
  " (doubts settled: {settled.with_commas()} of {(settled + review.count(:open)).with_commas()})"
}

fn section(title: Str, take header: Row, rows: [Row], alignments: [Align]) -> Text {
  if rows.is_empty() { return "{title}\nnone\n" }
  "{title}\n{unicode.format_table([header] + rows, alignments)}"
}

fn rest(count: Int, table: Str) -> Text {
  if count > 0 { "and {count.with_commas()} more, in --csv {table}\n" } else { "" }
}

// Writes seconds as a player shows them, to the nearest hundredth.
fn clock(time: Measure) -> Text {
  hundredths = (time.units + 5000) / 10_000
  minutes = hundredths / 6000
  seconds = "{(hundredths / 100 % 60).zero_pad(2)}.{(hundredths % 100).zero_pad(2)}"
  if minutes < 60 {
    "{minutes}:{seconds}"
  } else {
    "{minutes / 60}:{(minutes % 60).zero_pad(2)}:{seconds}"
  }
}

test clock {
  0      => "0:00.00"
  65.254 => "1:05.25"
  59.995 => "1:00.00"
  3725.5 => "1:02:05.50"
}
