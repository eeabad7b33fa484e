// A plain model of the final labels, worked out from the printed sheet and agreed table. It shares
// no helper with finals.stet, so that one slip can't change both.
import ./printed { AgreedRow, FinalRow, SheetRow, number }
import ./samples

pub fn plain_final_table(agreed: [AgreedRow], sheet: [SheetRow]) -> List<FinalRow> {
  var found = agreed.filter(row => not sheet.any(doubt => doubt.group == row.group)).map(as_final)
  for group in sheet.chunks_by(row => row.group) {
    if group.all(row => not row.verdict.is_empty()) { found.extend(plain_final_rows(group)) }
  }

  found.sorted_by(row => number(row.group))
}

pub fn as_final(row: AgreedRow) -> FinalRow {
  AgreedRow { start, end, low, high, source, group, .. } = row
  FinalRow { start, end, low, high, source, group, basis: "agreed" }
}

// A settled doubt's final rows.
fn plain_final_rows(rows: [SheetRow]) -> List<FinalRow> {
  var found = List<FinalRow>()
  for source in samples.outline.lines().map(line => Text(line.trim())) {
    kept =
      rows.filter(row => row.verdict == source or (row.verdict == "yes" and row.source == source))
    sides = ["ann", "ben"].map(listener => kept.filter(row => row.listener == listener))
    boxes = if plain_shared(sides, time_of) is some(time)
        and plain_shared(sides, pitch_of) is some(pitch) {
      outside = kept.filter(row => are_apart(time_of(row), time) or are_apart(pitch_of(row), pitch))
      [(time, pitch)] + outside.map(row => (time_of(row), pitch_of(row)))
    } else {
      kept.map(row => (time_of(row), pitch_of(row)))
    }

    for (time, pitch) in boxes {
      found.push(FinalRow {
        start: time.low,
        end: time.high,
        low: pitch.low,
        high: pitch.high,
        source,
        group: rows[0].group,
        basis: "verdict",
      })
    }
  }

  found.sorted_by(row => [row.start, row.end, row.low, row.high].map(number))
}

data Ends { low: Text, high: Text }

fn time_of(row: SheetRow) -> Ends { Ends { low: row.start, high: row.end } }

fn pitch_of(row: SheetRow) -> Ends { Ends { low: row.low, high: row.high } }

// Whether one range ends by the time that the other starts.
fn are_apart(a: Ends, b: Ends) -> Bool {
  number(a.high) <= number(b.low) or number(b.high) <= number(a.low)
}

// What both sides span, in time or in pitch, if that's at least half of either's span.
fn plain_shared(sides: [List<SheetRow>], ends_of: fn(SheetRow) -> Ends) -> Ends? {
  var lows = List<Text>(), highs = List<Text>()
  for side in sides {
    lows.push(try side.map(row => ends_of(row).low).min_by(number))
    highs.push(try side.map(row => ends_of(row).high).max_by(number))
  }

  (low, high) = (try lows.max_by(number), try highs.min_by(number))
  is_solid =
    [0, 1].any(at => (number(high) - number(low)) * 2 >= number(highs[at]) - number(lows[at]))
  if is_solid { Ends { low, high } } else { none }
}
