import random
import ./findings
import ./plain_finals { plain_final_table }
import ./printed
import ./samples { heard_morning, label, morning, park, scattered_labels }

// Writes each final label as its start, its end and its name.
fn summary(first: [Label], second: [Label]) -> List<Text> {
  combine(first, second)
    .map(one => "{F64(one.patch.time.low)}-{F64(one.patch.time.high)} {park().name(one.source)}")
}

test "kept labels are one sound if they share half of the shorter run, and not if it's less" {
  run = [label("wren", 0, 1), label("wren", 3, 4)]
  expect summary(run, [label("wren", 2, 9)]) == ["0-1 wren", "2-4 wren"]
  expect summary(run, [label("wren", 2.01, 9)]) == ["0-1 wren", "2.01-9 wren", "3-4 wren"]
}

test "each name is taken by itself, and labels on one patch go in the tree's order" {
  first = [label("wren", 0, 2), label("blackbird", 0, 2), label("wren", 4, 6)]
  second = [label("wren", 0, 2), label("thrush", 0, 2)]
  expect summary(first, second) == ["0-2 thrush", "0-2 blackbird", "0-2 wren", "4-6 wren"]
}

test "a kept label stands if it only touches the one label, or is at another pitch" {
  song = label("wren", 2, 4)
  expect summary([song, label("wren", 3.99, 5)], [song]) == ["2-4 wren"]
  expect summary([song, label("wren", 4, 5)], [song]) == ["2-4 wren", "4-5 wren"]
  expect summary([song], [song, label("wren", 2, 3, :low)]) == ["2-3 wren", "2-4 wren"]
}

test "one listener's kept labels all stand, even if they're the same" {
  expect summary([label("wren", 0, 2), label("wren", 0, 2)], []) == ["0-2 wren", "0-2 wren"]
  expect summary([], []).is_empty()
}

fn drawn_labels(edit rng: random.Rng, is_scattered: Bool) -> List<Label> {
  if is_scattered { scattered_labels(edit rng) } else { morning(edit rng) }
}

test "a group that isn't a doubt has an agreed label, which is final" (
  seed: u32,
  is_scattered: Bool,
) {
  var rng = random.new(seed)
  for _ in 0..10 {
    (ann, ben) = (drawn_labels(edit rng, is_scattered), drawn_labels(edit rng, is_scattered))
    for finding in findings.reconcile(ann, ben, park(), 0.25) {
      made = final_labels(finding, Verdicts.new(), Set()).map(one => (one.patch, one.source))
      if doubts.is_worth_hearing(finding, Set()) {
        expect made.is_empty()
      } else {
        agreed = try finding.agreed
        expect made == [(agreed.patch, agreed.source)]
      }
    }
  }
}

test "the final table is what a plain model makes of the sheet and the agreed table" (seed: u32) {
  review = heard_morning(seed).with_sheet()
  expect printed.final(review) == plain_final_table(printed.agreed(review), printed.sheet(review))
}
