import ./labels { Label }
import ./samples { label }
import ./tree { Tree }

fn review_of(ann: [Label], ben: [Label], categories: Tree) -> Review {
  found = findings.reconcile(ann, ben, categories, 0.25)
  Review { findings: found, tree: categories, first_name: "ann", second_name: "ben" }
}

fn expect_agreed_reads_back(review: Review) {
  agreed = review.findings.filter_map(finding => finding.agreed)
  read = labels.parse(to_csv(:agreed, review), review.tree)
  expect read.map(one => (one.patch, one.source)) == agreed.map(one => (one.patch, one.source))
}

fn expect_names_read_back(names: [Text]) {
  marked = List.filled_by(names.size, at => Label { ..label("bird", 0, 1), source: at })
  expect_agreed_reads_back(review_of(marked, marked, tree.parse(names.join("\n"))))
}

test "the agreed table reads back with names that a spreadsheet would take for formulas" {
  expect_names_read_back(["-y"])
  expect_names_read_back(["-y", "'-y", "''-y", "=a", "+b", "@c", "d;=e", "'apapane"])
}

test "the agreed table reads back whatever signs the names have" (drawn: List<List<u8>>) {
  signs = ["y", "1", "-", "=", "+", "@", "'", "\"", ",", ";", "|", "\t", "\r", " ", "é", "＝"]
  names = drawn.map(picks => Text(picks.map(pick => signs[pick % signs.size]).join("").trim()))
  expect_names_read_back(Set.of(names.filter(name => not name.is_empty())).keys())
}

test "the agreed table reads back to the last decimal place" {
  marked = [label("wren", each(0, 0.000001, 999_999_999_999.999999), spans.max_measure)]
  expect_agreed_reads_back(review_of(marked, marked, samples.park()))
}
