import random
import ./label_files
import ./labels { Label }
import ./listeners { ListenerNames }
import ./plain_finals { as_final }
import ./printed { ConfusionRow, GroupRow, SheetRow, StretchRow, number }
import ./samples {
  FewMarks, HeardMorning, ben_and_ann, drawn_sheet, heard_morning, label, labels_of, morning, park,
  ragged_labels, review_of,
}
import ./spans
import ./tree { Category, Tree }
import ./verdicts

fn expect_agreed_reads_back(review: Review) {
  agreed = review.findings.filter_map(finding => finding.agreed)
  read = label_files.parse(to_csv(:agreed, review), review.tree)
  expect read.map(one => (one.patch, one.source)) == agreed.map(one => (one.patch, one.source))

  // None of these reviews has a doubt, so the final labels are the same.
  expect label_files.parse(to_csv(:final, review), review.tree) == read
}

fn expect_names_read_back(names: [Text]) {
  marked = List.filled_by(names.size, at => Label { ..label("bird", 0, 1), source: at })
  expect_agreed_reads_back(review_of(marked, marked, tree.parse(names.join("\n"))))
}

test "the agreed table reads back with names that a spreadsheet would take for formulas" {
  expect_names_read_back(["-y"])
  expect_names_read_back(["-y", "'-y", "''-y", "=a", "+b", "@c", "d;=e", "'apapane"])
}

fn odd_name(picks: [u8]) -> Text {
  signs = ["y", "1", "-", "=", "+", "@", "'", "\"", ",", ";", "|", "\t", "\r", " ", "é", "＝"]
  picks.map(pick => signs[pick % signs.size]).join("")
}

test "the agreed table reads back whatever signs the names have" (drawn: List<List<u8>>) {
  names = drawn.map(picks => Text(odd_name(picks).trim()))
  expect_names_read_back(Set.of(names.filter(name => not name.is_empty())).keys())
}

test "the agreed table reads back to the last decimal place" {
  marked = [label("wren", each(0, 0.000001, 999_999_999_999.999999), spans.max_measure)]
  expect_agreed_reads_back(review_of(marked, marked, park()))
}

// Turns "wren (ann) or thrush (ben) x2" into "thrush (ben) or wren (ann) x2".
fn exchanged_reason(reason: Str) -> Text {
  (first, some(rest)) = reason.cut_text(" or ") else return reason
  (second, count) = rest.cut(')')
  "{second}) or {first}{count else ""}"
}

fn expect_exchange_changes_only_the_order(ann: [Label], ben: [Label], categories: Tree) {
  review = review_of(ann, ben, categories)
  exchanged = Review { ..review_of(ben, ann, categories), names: ben_and_ann }
  expect to_csv(:agreed, exchanged) == to_csv(:agreed, review)
  expect printed.groups(exchanged)
    == printed.groups(review).sorted_by(row => (number(row.group), row.listener == "ann"))

  confusions = printed.confusions(review)
  swapped = printed.confusions(exchanged)
    .map(row => ConfusionRow { ..row, first: row.second, second: row.first })
  expect swapped.sorted() == confusions.sorted()
  expect swapped.map(row => (row.difference, row.sounds))
    == confusions.map(row => (row.difference, row.sounds))

  var expected = printed.stretches(review)
  for edit row in expected {
    row.why = row.why.split_text(", ").map(exchanged_reason).join(", ")
  }

  expect printed.stretches(exchanged) == expected
}

test "exchanging the files changes only the order in the tables" (ann: FewMarks, ben: FewMarks) {
  expect_exchange_changes_only_the_order(labels_of(ann), labels_of(ben), park())
}

test "exchanging the files changes only the order in a crowd's tables" (seed: u32) {
  drawn = heard_morning(seed)
  expect_exchange_changes_only_the_order(drawn.first, drawn.second, park())
}

test "the groups table has each label once, as its listener wrote it" (seed: u32) {
  drawn = heard_morning(seed)
  rows = printed.groups(drawn.without_sheet()).sorted_by(row => number(row.line))
  for (listener, marked) in [("ann", drawn.first), ("ben", drawn.second)] {
    lines = rows
      .filter(row => row.listener == listener)
      .map(row => "{row.start},{row.end},{row.low},{row.high},{row.source}")
    expect label_files.parse("start,end,low,high,source\n{lines.join("\n")}", park()) == marked
  }
}

fn plays(stretch: StretchRow, row: GroupRow) -> Bool {
  number(stretch.start) <= number(row.start) and number(row.end) <= number(stretch.end)
}

test "a group with one row is in a printed stretch, and not in the agreed table" (seed: u32) {
  review = heard_morning(seed).without_sheet()
  (agreed, to_hear) = (printed.agreed(review), printed.stretches(review))
  rows = printed.groups(review)
  for group in rows.chunks_by(row => row.group) {
    row = group[0]
    expect (group.size == 1) == (row.differences is "missed" | "kept apart")
    if group.size > 1 { continue }
    expect not agreed.any(one => one.group == row.group)
    expect to_hear.any(one => plays(one, row))
  }
}

// Each whole hertz from a listener's lowest to their highest, in a group's rows. Ragged labels stay
// under 12 Hz.
fn hertz_of(listener: Str, group: [GroupRow]) -> Set<Int> {
  ends = group
    .filter(row => row.listener == listener)
    .flat_map(row => [number(row.low), number(row.high)])
  var found = Set<Int>()
  for hertz in 0..12 {
    if ends.any(end => end <= F64(hertz)) and ends.any(end => end > F64(hertz)) {
      _ = found.add(hertz)
    }
  }

  found
}

test "a group differs in pitch just if under half is shared, and then it's heard again" (
  seed: u32,
) {
  var rng = random.new(seed)
  for _ in 0..10 {
    review = review_of(ragged_labels(edit rng), ragged_labels(edit rng), park())
    (rows, to_hear) = (printed.groups(review), printed.stretches(review))
    for group in rows.chunks_by(row => row.group) {
      (ann, ben) = (hertz_of("ann", group), hertz_of("ben", group))
      differs = ann.intersection(ben).size * 2 < min(ann.size, ben.size)
      expect group[0].differences.ends_with("pitch") == differs
      if not differs { continue }

      reason = if group[0].differences.contains("confusion") { " or " } else { "pitch of " }
      expect to_hear.any(one => one.why.contains(reason) and group.all(row => plays(one, row)))
    }
  }
}

test "no table lets a spreadsheet run a name as a formula" {
  (ann, ben) =
    (Label { ..label("bird", 0, 1), source: 1 }, Label { ..label("bird", 0, 1), source: 2 })
  table = each(Table.all)

  // A confusion has no final label, so that table gets two labels that agree.
  other = if table is :final { ann } else { ben }
  review = review_of([ann], [other], tree.parse("=x\n =y\n =z"))
  cells = csv.rows(to_csv(table, review), ',')[1..].join([])
  expect cells.any(cell => cell.starts_with("'=")) and not cells.any(cell => cell.starts_with("="))
}

test "the sheet has the rows of `groups` for just the groups that are heard again" (seed: u32) {
  review = heard_morning(seed).without_sheet()
  sheet = printed.sheet(review)
  numbers = Set.of(sheet.map(row => row.group))
  expected = printed.groups(review).filter(row => numbers.has(row.group))
  expect sheet.size == expected.size
  for at, row in sheet {
    GroupRow { group, listener, start, end, low, high, source, .. } = expected[at]
    expect row == SheetRow { ..row, group, listener, start, end, low, high, source }
  }

  to_hear = printed.stretches(review)
  expect F64(numbers.size) == to_hear.sum(row => number(row.doubts))
  expect sheet.all(row => to_hear.any(one => one.why.contains(row.why)))
}

test "a group with a shared name and another is on the sheet, and no other is there for its names" (
  seed: u32,
) {
  review = heard_morning(seed).without_sheet()
  sheet = printed.sheet(review)
  for group in printed.groups(review).chunks_by(row => row.group) {
    names = Set.of(group.map(row => row.source)).keys().sorted_by(name => samples.category(name))
    is_shared = group.any(a => group.any(b => a.listener != b.listener and a.source == b.source))
    why = sheet.first_where(row => row.group == group[0].group)?.why else ""
    differences = group[0].differences
    if not is_shared or names.size == 1 {
      expect not why.starts_with("names of")
    } else if differences.contains("confusion") {
      expect why.contains(" (ann) or ")
    } else if differences.contains("pitch") {
      expect why == "pitch of {names.join("/")}"
    } else {
      expect why == "names of {names.join("/")}"
        or (why == "timing of {names.join("/")}" and differences.contains("timing"))
    }
  }
}

// Both listeners give one sound every name. Ann renames each label, and Ben says yes or no.
fn expect_sheet_reads_back(names: [Text], first_name: Str, second_name: Str) {
  categories = tree.parse(names.join("\n"))
  marked = List.filled_by(names.size, at => Label { ..label("bird", 0, 1), source: at })
  var writer = csv.Writer.for_people(',')
  writer.write_row(["listener", "start", "end", "low", "high", "source", "verdict"])
  for at, name in names {
    writer.write_row([first_name, "0", "1", "4000", "9000", name, names[(at + 1) % names.size]])
    writer.write_row([second_name, "0", "1", "4000", "9000", name, ["yes", "no"][at % 2]])
  }

  listener_names = ListenerNames { first: first_name, second: second_name }
  heard = verdicts.parse(writer.take_text(), marked, marked, listener_names, categories)
  review = Review { ..review_of(marked, marked, categories), sheet: heard, names: listener_names }

  read = verdicts.parse(to_csv(:doubts, review), marked, marked, listener_names, categories)
  for one in marked {
    expect heard.on(one, :first) is not none and read.on(one, :first) == heard.on(one, :first)
    expect read.on(one, :second) == if one.source % 2 == 0 { :kept(one.source) } else { :rejected }
  }
}

test "the sheet reads back with names that look like verdicts, formulas or each other" {
  (first, second) =
    each(("Ann", "ann"), ("ann", " ann"), ("-y", "'-y"), (" ", "  "), ("007", "'007"))
  expect_sheet_reads_back(["wren", "No", "YES", "'no", "-y", "'-y", "true", "'true"], first, second)
}

test "the sheet reads back whatever signs the names have" (
  drawn: List<List<u8>>,
  ann: List<u8>,
  ben: List<u8>,
) {
  names =
    Set.of(drawn.map(picks => Text(odd_name(picks).trim())).filter(name => not name.is_empty()))
  (first, second) = (odd_name(ann), odd_name(ben))
  expect_sheet_reads_back(names.keys(), first, if first == second { "ben" } else { second })
}

test "verdicts change nothing in the agreed, groups and confusions tables" (seed: u32) {
  drawn = heard_morning(seed)
  (before, after) = (drawn.without_sheet(), drawn.with_sheet())
  for table in [Table.agreed, Table.groups, Table.confusions] {
    expect to_csv(table, after) == to_csv(table, before)
  }
}

test "the printed sheet keeps every verdict that was read" (seed: u32) {
  drawn = heard_morning(seed)
  heard = drawn.verdicts()
  read = HeardMorning { ..drawn, sheet: to_csv(:doubts, drawn.with_sheet()) }.verdicts()
  expect drawn.first.all(one => read.on(one, :first) == heard.on(one, :first))
  expect drawn.second.all(one => read.on(one, :second) == heard.on(one, :second))
}

test "exchanging the files changes no final label" (seed: u32) {
  drawn = heard_morning(seed)
  expect to_csv(:final, drawn.exchanged().with_sheet()) == to_csv(:final, drawn.with_sheet())
}

// Each category is accepted one time in four.
fn drawn_accepted(edit rng: random.Rng) -> Set<Category> {
  var chosen = List<Category>()
  for category in 0..samples.outline.lines().size {
    if rng.below(4) == 0 { chosen.push(category) }
  }

  park().kinds_of(chosen)
}

// A morning that has verdicts on only its first few labels, so that many groups have none.
fn partly_heard(edit rng: random.Rng) -> Review {
  (ann, ben) = (morning(edit rng), morning(edit rng))
  sheet = drawn_sheet(edit rng, ann.first_items(rng.below(20)), ben.first_items(rng.below(20)))
  HeardMorning { first: ann, second: ben, sheet }.with_sheet()
}

test "accepted names change nothing in the agreed, groups and confusions tables" (seed: u32) {
  var rng = random.new(seed)
  review = partly_heard(edit rng)
  accepting = Review { ..review, accepted: drawn_accepted(edit rng) }
  for table in [Table.agreed, Table.groups, Table.confusions] {
    expect to_csv(table, accepting) == to_csv(table, review)
  }
}

test "a group with a verdict has the same rows and final labels, whatever is accepted" (seed: u32) {
  var rng = random.new(seed)
  review = partly_heard(edit rng)
  accepting = Review { ..review, accepted: drawn_accepted(edit rng) }
  heard = printed.sheet(review).filter(row => not row.verdict.is_empty()).map(row => row.group)
  expect printed.sheet(accepting).filter(row => heard.has(row.group))
    == printed.sheet(review).filter(row => heard.has(row.group))
  expect printed.final(accepting).filter(row => heard.has(row.group))
    == printed.final(review).filter(row => heard.has(row.group))
}

test "just the accepted groups leave the sheet and the stretches, and become final" (seed: u32) {
  var rng = random.new(seed)
  review = partly_heard(edit rng)
  accepting = Review { ..review, accepted: drawn_accepted(edit rng) }
  sheet = printed.sheet(review)
  taken = printed.agreed(review).filter(row => {
    rows = sheet.filter(doubt => doubt.group == row.group)
    is_unheard = not rows.is_empty() and rows.all(doubt => doubt.verdict.is_empty())
    is_unheard
      and accepting.accepted.has(samples.category(row.source))
      and not row.differences.contains("pitch")
  })

  left = sheet.filter(doubt => not taken.any(row => row.group == doubt.group))
  expect printed.sheet(accepting) == left

  open = Set.of(left.filter(doubt => doubt.verdict.is_empty()).map(doubt => doubt.group))
  expect accepting.count(:open) == open.size
  expect printed.stretches(accepting).sum(row => number(row.doubts)) == F64(open.size)

  expected = printed.final(review) + taken.map(as_final)
  expect printed.final(accepting) == expected.sorted_by(row => number(row.group))
}

test "exchanging the files changes no final label when names are accepted" (
  seed: u32,
  names_seed: u32,
) {
  drawn = heard_morning(seed)
  var rng = random.new(names_seed)
  accepted = drawn_accepted(edit rng)
  expect to_csv(:final, Review { ..drawn.exchanged().without_sheet(), accepted })
    == to_csv(:final, Review { ..drawn.without_sheet(), accepted })
}
