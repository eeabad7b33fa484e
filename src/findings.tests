import random
import ./plain_pairing { is_marked, seconds_in }
import ./samples { category, label, morning, park, ragged_labels, scattered_labels }
import ./spans { Patch, Span }

fn differences(first: [Label], second: [Label]) -> List<Text> {
  reconcile(first, second, park(), 0.25)
    .map(finding => finding.differences.map(difference => difference.text).join(", "))
}

test "each kind of difference is told from the others" {
  song = [label("blackbird", 1, 3)]
  expect differences(song, song) == [""]
  expect differences(song, []) == ["missed"] and differences([], song) == ["missed"]
  expect differences(song, [label("wren", 1, 3)]) == ["confusion"]
  expect differences(song, [label("thrush", 1, 3)]) == ["specificity"]
  expect differences(song, [label("blackbird", 1, 1.2), label("blackbird", 2.8, 3)]) == ["grouping"]
  expect differences(song, [label("blackbird", 2, 4)]) == ["timing"]
}

test "a sound can differ in several ways at once" {
  expect differences([label("bird", 0, 9)], [label("wren", 1, 2), label("wren", 3, 4)])
    == ["specificity, grouping, timing"]
}

test "timing differs only beyond the tolerance, at either end" {
  song = [label("wren", 1, 3)]
  expect differences(song, [label("wren", each(0.75, 1.25), each(2.75, 3.25))]) == [""]
  expect differences(song, [label("wren", each(0.749, 1.251), 3)]) == ["timing"]
  expect differences(song, [label("wren", 1, each(2.749, 3.251))]) == ["timing"]
}

fn leaves_a_long_gap(labels: [Label]) -> Bool {
  var whole = labels[0].patch.time
  for one in labels { whole = whole.hull(one.patch.time) }
  not seconds_in(whole).all(second => is_marked(second, labels))
}

test "timing differs within the tolerance just when a listener leaves a long gap" (seed: u32) {
  tree = park()
  var rng = random.new(seed)
  for _ in 0..20 {
    for finding in reconcile(scattered_labels(edit rng), scattered_labels(edit rng), tree, 600) {
      sides = [finding.group.first, finding.group.second].filter(side => not side.is_empty())
      expect finding.differences.has(:timing) == sides.any(side => leaves_a_long_gap(side))
    }
  }
}

test "a sound under the other listener's wide label isn't called missed" {
  expect differences(
    [label("pigeon", 0, 2, :low), label("wren", 0, 2)],
    [label("bird", 0, 2, :wide)],
  ) == ["kept apart", "specificity"]
}

test "names in one group are only compared if their labels overlap" {
  first = [label("bird", 0, 10), label("wren", 0, 2)]
  second = [label("bird", 0, 10), label("blackbird", 8, 10)]
  expect differences(first, second) == ["specificity, grouping"]
}

test "two birds in a chorus aren't confused if they only graze, or one is a stray chirp" {
  chorus = label("bird", 0, 600)
  other = each(label("blackbird", 11.99, 14), label("blackbird", 5, 100))
  expect differences([chorus, label("wren", 10, 12)], [chorus, other]) == ["specificity, grouping"]
}

fn has_confusion(first: [Label], second: [Label]) -> Bool {
  reconcile(first, second, park(), 0.25).any(finding => finding.differences.has(:confusion))
}

test "a chorus that both listeners marked neither makes a confusion nor hides one" (seed: u32) {
  var rng = random.new(seed)
  everything = Span { low: 0, high: 600 }
  chorus = Label { ..label("bird", 0, 1), patch: Patch { time: everything, pitch: everything } }
  for _ in 0..20 {
    wrens = songs_of("wren", edit rng)
    blackbirds = songs_of("blackbird", edit rng)
    expect has_confusion(wrens + [chorus], blackbirds + [chorus])
      == has_confusion(wrens, blackbirds)
  }
}

test "songs are confused with a long label just if they mark a third of it" (seed: u32) {
  var rng = random.new(seed)
  (bout, chorus) = (label("blackbird", 0, 180), label("bird", 0, 1000))
  for _ in 0..20 {
    wrens = scattered_labels(edit rng).map(one => Label { ..one, source: category("wren") })
    is_covered = seconds_in(bout.patch.time).count(second => is_marked(second, wrens)) >= 60
    expect has_confusion(wrens, [bout]) == is_covered
    expect has_confusion(wrens + [chorus], [bout, chorus]) == is_covered
  }
}

// They all have some pitch in common, so that none is kept out of a group.
fn songs_of(name: Str, edit rng: random.Rng) -> List<Label> {
  source = category(name)
  ragged_labels(edit rng).first_items(3).map(one => {
    pitch = Span { ..one.patch.pitch, high: max(one.patch.pitch.high, 5) }
    Label { ..one, source, patch: Patch { ..one.patch, pitch } }
  })
}

test "a label that's grouped only with conflicting names is always in a confusion" (seed: u32) {
  tree = park()
  var rng = random.new(seed)
  for finding in reconcile(morning(edit rng), morning(edit rng), tree, 0.25) {
    for group in [finding.group, finding.group.mirrored()] {
      is_contradicted = not group.second.is_empty()
        and group.first.any(a => group.second.all(b => not tree.are_compatible(a.source, b.source)))
      expect finding.differences.has(:confusion) or not is_contradicted
    }
  }
}

fn confusion(first: Str, second: Str, difference: Difference, sounds: Int) -> Confusion {
  Confusion {
    names: NamePair { first: category(first), second: category(second) },
    difference,
    sounds,
  }
}

test "confusions count sounds, not chirps, and keep who said what" {
  first = [
    label("wren", 0, 1),
    label("wren", 2, 3),
    label("blackbird", 10, 11),
    label("thrush", 20, 21),
    label("song thrush", 30, 31),
    label("song thrush", 40, 41),
    label("thrush", 50, 51),
  ]
  second = [
    label("pigeon", 0, 3),
    label("song thrush", 10, 11),
    label("blackbird", 20, 21),
    label("blackbird", 30, 31),
    label("blackbird", 40, 41),
    label("blackbird", 50, 51),
  ]
  expect confusions(reconcile(first, second, park(), 0), park()) == [
    confusion("song thrush", "blackbird", :confusion, 2),
    confusion("blackbird", "song thrush", :confusion, 1),
    confusion("wren", "pigeon", :confusion, 1),
    confusion("thrush", "blackbird", :specificity, 2),
  ]
}
