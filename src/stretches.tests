import random
import ./doubts { has_doubtful_timing }
import ./findings
import ./labels { Label }
import ./plain_pairing { is_marked, seconds_in }
import ./samples { Mark, heard_morning, label, labels_of, morning, park, scattered_labels }

fn stretches_of(first: [Label], second: [Label]) -> List<Stretch> {
  to_hear_again(findings.reconcile(first, second, park(), 0.25), Verdicts.new(), Set())
}

// Writes each stretch as its start, its end and how many doubts it has.
fn summary(first: [Label], second: [Label]) -> List<Text> {
  stretches_of(first, second)
    .map(one => "{F64(one.time.low)}-{F64(one.time.high)}: {one.doubts.size}")
}

test "misses, confusions and large differences in timing are heard again" {
  song = [label("blackbird", 10, 14)]
  expect summary(song, []) == ["9-15: 1"]
  expect summary(song, [label("wren", 10, 14)]) == ["9-15: 1"]
  expect summary(song, [label("blackbird", 10, 11.9)]) == ["9-15: 1"]
}

test "differences of habit are not" {
  song = [label("blackbird", 10, 14)]
  expect summary(song, [label("thrush", 10, 11), label("bird", 13, 14)]).is_empty()
  expect summary(song, [label("blackbird", 10, 12)]).is_empty()
  expect summary([label("wren", 1, 1.1)], [label("wren", 1.09, 1.2)]).is_empty()
}

test "doubts that are close share a stretch, and the fullest comes first" {
  first = [label("wren", 0.5, 1), label("wren", 20, 21), label("wren", 50, 55)]
  expect summary(first, [label("wren", 22, 23)]) == ["19-24: 2", "49-56: 1", "0-2: 1"]
}

test "a long run of doubts is cut up, but one long sound isn't" {
  run = List.filled_by(30, at => label("wren", Measure(2 * at + 1), Measure(2 * at + 2)))
  expect summary(run, []) == ["0-29: 14", "28-57: 14", "56-61: 2"]
  expect summary([label("traffic", 10, 100)], []) == ["9-101: 1"]
}

test "doubts are gathered up to exactly 30 seconds, but not if their margins only touch" {
  expect summary([label("wren", 1, 20), label("wren", 21, 29)], []) == ["0-30: 2"]
  expect summary([label("wren", 1, 20), label("wren", 21, 29.01)], []) == ["0-21: 1", "20-30.01: 1"]
  expect summary([label("wren", 1, 2), label("wren", 3.99, 5)], []) == ["0-6: 2"]
  expect summary([label("wren", 1, 2), label("wren", 4, 5)], []) == ["0-3: 1", "3-6: 1"]
}

test "a long sound that starts between two doubts doesn't keep them apart" {
  first = [label("wren", 10, 11), label("traffic", 10.5, 600, :low), label("blackbird", 11, 12)]
  expect summary(first, []) == ["9-13: 2", "9.5-601: 1"]
}

test "every sound that one listener marked alone is in one stretch" (
  ann: List<Mark>,
  ben: List<Mark>,
) {
  found = findings.reconcile(labels_of(ann), labels_of(ben), park(), 0.25)
  stretches = to_hear_again(found, Verdicts.new(), Set())
  for finding in found.filter(one => one.group.labels().size == 1) {
    time = finding.group.labels()[0].patch.time
    holders = stretches.filter(stretch => stretch.doubts.has(finding))
    expect holders.size == 1
    expect holders[0].time.low <= time.low and time.high <= holders[0].time.high
  }
}

test "a sound that isn't confused is heard again just for its names, or if both marked under half" (
  seed: u32,
) {
  tree = park()
  var rng = random.new(seed)
  for _ in 0..20 {
    found = findings.reconcile(scattered_labels(edit rng), scattered_labels(edit rng), tree, 0.25)
    doubts = to_hear_again(found, Verdicts.new(), Set()).flat_map(stretch => stretch.doubts)
    for finding in found.filter(one => not one.differences.has(:confusion)) {
      group = finding.group
      seconds = seconds_in(group.extent().time)
      shared = seconds.count(at => is_marked(at, group.first) and is_marked(at, group.second))
      is_mistimed = shared * 2 < seconds.size
      may_be_two = group.first.any(a => group.second.any(b => a.source == b.source))
        and Set.of(group.labels().map(one => one.source)).size > 1
      expect doubts.has(finding) == (is_mistimed or may_be_two)
      expect has_doubtful_timing(finding) == (is_mistimed and group.labels().size > 1)
    }
  }
}

test "stretches are as short as their doubts allow, and no two could be one" (seed: u32) {
  var rng = random.new(seed)
  found = stretches_of(morning(edit rng), morning(edit rng))
  for at, one in found {
    times = one.doubts.flat_map(doubt => doubt.group.labels()).map(marked => marked.patch.time)
    expect times.map(time => max(time.low - 1, 0)).min() == one.time.low
    expect times.map(time => time.high + 1).max() == one.time.high
    expect one.doubts.size == 1 or one.time.length() <= 30
    for other in found[..at] {
      expect not one.time.overlaps(other.time) or one.time.hull(other.time).length() > 30
    }
  }
}

test "the stretches hold each open doubt once, and nothing else" (seed: u32) {
  review = heard_morning(seed).with_sheet()
  found = review.findings
  heard = review.verdicts()
  before = to_hear_again(found, Verdicts.new(), Set()).flat_map(stretch => stretch.doubts)
  after = to_hear_again(found, heard, Set()).flat_map(stretch => stretch.doubts)
  for finding in found {
    given = finding.group.first.map(one => heard.on(one, :first))
      + finding.group.second.map(one => heard.on(one, :second))
    is_doubt = before.has(finding) or given.any(verdict => verdict is not none)
    is_open = is_doubt and given.any(verdict => verdict is none)
    expect after.count(doubt => doubt == finding) == if is_open { 1 } else { 0 }
  }
}
