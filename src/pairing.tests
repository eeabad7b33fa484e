import random
import ./plain_pairing { PlainGroup, plain_groups, unnumbered }
import ./samples {
  FewMarks, Mark, crowded_labels, label, labels_of, park, ragged_labels, scattered_labels,
}
import ./spans { Measure, Span }

// Writes each group as the positions of its labels in the two lists, such as "0 1|0".
fn grouped(first: [Label], second: [Label]) -> List<Text> {
  group_labels(numbered(first), numbered(second), park())
    .map(group => "{positions(group.first)}|{positions(group.second)}")
}

fn numbered(labels: [Label]) -> List<Label> {
  List.filled_by(labels.size, at => Label { ..labels[at], line: at })
}

fn positions(labels: [Label]) -> Text {
  labels.map(one => one.line).sorted().map(line => "{line}").join(" ")
}

test "chirps join the bout that holds them, but not one that they graze" {
  chirps = [label("wren", 1, 2), label("wren", 3, 4), label("bird", 5, 6), label("wren", 6.9, 8)]
  expect grouped(chirps, [label("wren", 1, 7)]) == ["0 1 2|0", "3|"]
}

test "a small overlap is enough when there's nothing better" {
  expect grouped([label("wren", 1, 2)], [label("wren", 1.9, 3)]) == ["0|0"]
  expect grouped([label("wren", 1, 2)], [label("wren", 2, 3)]) == ["0|", "|0"]
}

test "overlapping songs stay in their own pairs" {
  first = [label("wren", 0, 4), label("wren", 1, 5), label("wren", 4, 8)]
  second = [label("wren", 0.3, 4.3), label("wren", 2, 5), label("wren", 4.5, 8)]
  expect grouped(first, second) == ["0|0", "1|1", "2|2"]
}

test "a chirp isn't taken from its bout by another bout that it grazes" {
  chirps = [label("wren", 0, 2), label("wren", 4, 5)]
  expect grouped(chirps, [label("wren", 0, 5), label("wren", 4.9, 9)]) == ["0 1|0", "|1"]
}

test "each listener may split a sound in a different place" {
  first = [label("wren", 0, 7), label("wren", 8, 10)]
  second = [label("wren", 0, 1), label("wren", 2, 10)]
  expect grouped(first, second) == ["0 1|0 1"]
}

test "a wide label goes with just one of two simultaneous sounds" {
  first = [label("pigeon", 0, 2, :low), label("wren", 0, 2)]
  expect grouped(first, [label("bird", 0, 2, :wide)]) == ["0|", "1|0"]
  expect grouped([label("bird", 0, 2, :low)], [label("bird", 0, 2)]) == ["0|", "|0"]
}

test "a sound inside a bout of another is not part of it" {
  first = [label("wren", 0, 1), label("pigeon", 2, 3, :low), label("wren", 4, 5)]
  expect grouped(first, [label("wren", 0, 5, :wide)]) == ["0 2|0", "1|"]
}

test "two names for the same patch are one sound" {
  expect grouped([label("blackbird", 0, 3)], [label(each("song thrush", "traffic"), 0, 1)])
    == ["0|0"]
  expect grouped([label("blackbird", 0, 3)], [label("song thrush", 2, 5)]) == ["0|", "|0"]
}

test "a bout is confused with chirps that spread across it, but not with a stray one" {
  chirps = [label("song thrush", 0, 1), label("wren", 4, 5), label("song thrush", 9, 10)]
  expect grouped(chirps, [label("blackbird", 0, 10)]) == ["0 2|0", "1|"]
}

test "a narrow sound isn't confused with a wide noise around it" {
  expect grouped([label("pigeon", 0, 9, :low)], [label("traffic", 0, 10, :wide)]) == ["0|", "|0"]
}

test "a compatible name wins if it overlaps well, and not if it only grazes" {
  song = label("blackbird", 0, 2)
  expect grouped([song], [label("wren", 0, 2), label("thrush", 1, 3)]) == ["|0", "0|1"]
  expect grouped([song], [label("wren", 0, 2), label("thrush", 1.5, 3)]) == ["0|0", "|1"]
}

test "a long label doesn't hide a confusion inside it" {
  chorus = label("bird", 0, 600, :wide)
  songs = [label("blackbird", 5, 7), label("wren", 20, 22)]
  expect grouped([chorus, label("song thrush", 5, 7)], songs) == ["0|1", "1|0"]

  // But a song that both named stays theirs, whatever else was marked there.
  expect grouped([chorus, label("song thrush", 5, 7), label("thrush", 5, 8)], songs)
    == ["0|1", "1|", "2|0"]
}

test "chirps stay with their own bout when another bird's lies over it" {
  chirps = [label("wren", 0, 1), label("wren", 9, 10)]
  expect grouped([label("blackbird", 0, 10), label("wren", 0, 10)], chirps).sorted()
    == ["0|", "1|0 1"]
}

test "a far longer label leaves a song to its namesake, whatever its own name is" {
  song = label("thrush", 0, 1)
  expect grouped([song], [song, label(each("bird", "blackbird", "wren"), 0, 4)]) == ["0|0", "|1"]
}

test "a far longer label of the same name still joins" {
  song = label("wren", 0, 1)
  expect grouped([song], [song, label("wren", 0, 4)]) == ["0|0 1"]
}

test "a long label may have a song that pitch keeps from its namesake" {
  songs = [label("wren", 1, 3), label("wren", 1, 3, :low)]
  second = [label("wren", 1, 3, :wide), label("bird", 0, 30, :low)]
  expect grouped(songs, second) == ["1|1", "0|0"]
  expect grouped(songs + [label("pigeon", 20, 25, :low)], second) == ["1 2|1", "0|0"]

  // But not if a second namesake can take it.
  expect grouped(songs, second + [label("wren", 0, 90, :low)]) == ["|1", "1|2", "0|0"]
}

test "a song that pitch keeps from its namesake doesn't join by a chain of overlaps" {
  coo = label("pigeon", 15, 30, :low)
  first = [label("wren", 1, 3), label("wren", 1, 3, :low), coo]
  second = [label("wren", 1, 3, :wide), label("bird", 0, 30, :low), coo]
  expect grouped(first, second) == ["2|1 2", "1|", "0|0"]
}

test "a chirp isn't confused away from its bout, to leave the bout to a long label" {
  first = [label("wren", 10, 20), label("blackbird", 12, 13)]
  second = [label("bird", 0, 600), label("wren", 12, 13)]
  expect grouped(first, second) == ["1|0", "0|1"]
}

test "a long label that has left a song to its namesake can still be paired with another" {
  song = label("blackbird", 1, 2)
  second = [song, label("thrush", 0, 10)]
  expect grouped([song, label("wren", 0, 10)], second) == ["1|1", "0|0"]
  expect grouped([song, label("thrush", 9, 20)], second) == ["1|1", "0|0"]
}

test "leaving a song to its namesake doesn't free a label for an early confusion" {
  song = label("blackbird", 1, 2)
  second = [song, label("thrush", 0, 10), label("bird", 0, 600)]
  expect grouped([song, label("wren", 0, 10)], second) == ["|1", "1|2", "0|0"]
}

test "a long label takes the chirps that would be confused with a bout inside it" {
  chirps = [label("blackbird", 10, 11), label("blackbird", 19, 20)]
  expect grouped([label("bird", 0, 600), label("wren", 10, 20)], chirps) == ["0|0 1", "1|"]
}

test "a song that one listener missed joins a confusion over it" {
  songs = [label("blackbird", 0, 3), label("wren", 1, 3)]
  expect grouped(songs, [label("song thrush", 0, 3)]) == ["0 1|0"]
}

test "two birds' chirps on one patch aren't confused if each has a bout of its own name" {
  first = [label("blackbird", 0, 10), label("wren", 0, 1), label("wren", 4, 5)]
  second = [label("wren", 0, 9), label("blackbird", 4, 5), label("blackbird", 9, 10)]
  expect grouped(first, second) == ["1 2|0", "0|1 2"]
}

test "empty and identical files" {
  twice = [label("wren", 0, 1), label("wren", 0, 1)]
  expect grouped([], []).is_empty()
  expect grouped(twice, []) == ["0|", "1|"]
  expect grouped(twice, twice) == ["0|0", "1|1"]
  expect grouped(twice, [twice[0], twice[1], label("wren", 5, 6)]) == ["0|0", "1|1", "|2"]
}

test "a blank line in one file doesn't decide a tie" {
  bout = label("wren", 0, 10, :wide)
  early = label("wren", 2, 4, :low)
  late = Label {
    ..early,
    patch: Patch { time: Span { low: 3, high: 5 }, pitch: Span { low: 4000, high: 4500 } },
  }

  first = [Label { ..bout, line: each(2, 3) }, early]
  found = group_labels(first, [Label { ..bout, line: 2 }, late], park())
  expect found.map(group => (group.first.size, group.second.size)) == [(1, 2), (1, 0)]
}

test "a label is only grouped if it overlaps one of the other listener's" (
  ann: List<Mark>,
  ben: List<Mark>,
) {
  for group in group_labels(labels_of(ann), labels_of(ben), park()) {
    if group.labels().size == 1 { continue }
    expect group.first.all(a => group.second.any(b => a.patch.overlaps(b.patch)))
    expect group.second.all(b => group.first.any(a => a.patch.overlaps(b.patch)))
    expect not group.was_kept_apart
  }
}

test "a label that the other listener plainly marked too is never missed" (
  ann: List<Mark>,
  ben: List<Mark>,
) {
  tree = park()
  first = labels_of(ann)
  second = labels_of(ben)
  found = group_labels(first, second, tree)
  missed = found.filter(group => group.second.is_empty() and not group.was_kept_apart)
  alone = found.filter(group => group.first.is_empty()).flat_map(group => group.labels())
  for a in missed.flat_map(group => group.labels()) {
    for b in second.filter(other => tree.are_compatible(a.source, other.source)) {
      // A far shorter label of another name may be explained by a confusion over just that sound.
      is_explained = is_far_longer(a, b) and a.source != b.source and found.any(group => {
        group.second.has(b)
          and group.first.any(one => not tree.are_compatible(one.source, b.source))
      })

      // Or it may have been left to a label of its own name.
      is_left = is_far_longer(a, b)
        and a.source != b.source
        and first.any(one => one.source == b.source and links.is_solid(one.patch, b.patch))

      expect is_explained or is_left or not links.is_solid(a.patch, b.patch)
      expect not (alone.has(b) and a.patch.overlaps(b.patch))
    }
  }
}

fn is_far_longer(long: Label, short: Label) -> Bool {
  long.patch.time.length() > short.patch.time.length() * 3
}

// Whether one of the other listener's labels has this song's name and could have had it, judging
// only by the finished groups. The song is the first listener's.
fn has_willing_namesake(song: Label, found: [Group]) -> Bool {
  found.any(group => {
    is_separate = group.labels().any(one => {
      one.patch.time.overlaps(song.patch.time) and not one.patch.pitch.overlaps(song.patch.pitch)
    })

    not is_separate
      and group.second.any(
        one => one.source == song.source and links.is_solid(song.patch, one.patch)
      )
  })
}

// Each group has to be a pair and labels that overlap one of that pair, without counting any
// overlap that would take a song from its namesake.
fn expect_no_song_taken(found: [Group], tree: Tree) {
  mirrored = found.map(group => group.mirrored())
  for group in found.filter(one => one.labels().size > 1) {
    var fair = List<(Label, Label)>()
    for a in group.first {
      for b in group.second {
        is_conflict = not tree.are_compatible(a.source, b.source)
        is_taken = ((is_conflict or is_far_longer(b, a)) and has_willing_namesake(a, found))
          or ((is_conflict or is_far_longer(a, b)) and has_willing_namesake(b, mirrored))
        if a.patch.overlaps(b.patch) and (a.source == b.source or not is_taken) {
          fair.push((a, b))
        }
      }
    }

    expect fair.any(((a, b)) => {
      group.first.all(one => fair.has((one, b))) and group.second.all(one => fair.has((a, one)))
    })
  }
}

test "no confusion or far longer label takes a song from its namesake" (
  ann: List<Mark>,
  ben: List<Mark>,
) {
  expect_no_song_taken(group_labels(labels_of(ann), labels_of(ben), park()), park())
}

test "no confusion or far longer label takes a song from its namesake in a crowd" (seed: u32) {
  tree = park()
  var rng = random.new(seed)
  for _ in 0..100 {
    first = crowded_labels(edit rng)
    second = crowded_labels(edit rng)
    expect_no_song_taken(group_labels(first, second, tree), tree)
  }
}

fn expect_plain_groups(first: [Label], second: [Label], tree: Tree) {
  found = group_labels(first, second, tree)
  as_plain = found.map(group => PlainGroup {
    first: group.first.sorted(),
    second: group.second.sorted(),
    was_kept_apart: group.was_kept_apart,
  })

  expect as_plain.sorted() == plain_groups(first, second, tree).sorted()
  expect found.map(group => group.extent().time.low).is_sorted()
}

test "the groups are a plain model's" (ann: FewMarks, ben: FewMarks) {
  expect_plain_groups(labels_of(ann), labels_of(ben), park())
  expect_plain_groups(labels_of(ann), labels_of(ann), park())
}

test "the groups are a plain model's in a crowd" (seed: u32) {
  tree = park()
  var rng = random.new(seed)
  for _ in 0..50 {
    expect_plain_groups(crowded_labels(edit rng), crowded_labels(edit rng), tree)
    expect_plain_groups(ragged_labels(edit rng), ragged_labels(edit rng), tree)
  }
}

test "the groups are a plain model's when labels leave long gaps" (seed: u32) {
  tree = park()
  var rng = random.new(seed)
  for _ in 0..50 {
    expect_plain_groups(scattered_labels(edit rng), scattered_labels(edit rng), tree)
  }
}

fn unnumbered_groups(first: [Label], second: [Label], tree: Tree) -> List<PlainGroup> {
  group_labels(first, second, tree).map(group => PlainGroup {
    first: unnumbered(group.first),
    second: unnumbered(group.second),
    was_kept_apart: group.was_kept_apart,
  })
}

test "the order of a file's rows doesn't change the groups" (seed: u32) {
  tree = park()
  var rng = random.new(seed)
  for _ in 0..50 {
    // Labels that both wrote to the letter can differ only in their lines.
    both = crowded_labels(edit rng)
    var first = both + crowded_labels(edit rng), second = both + crowded_labels(edit rng)
    expected = unnumbered_groups(numbered(first), numbered(second), tree)
    rng.shuffle(edit first)
    rng.shuffle(edit second)
    expect unnumbered_groups(numbered(first), numbered(second), tree) == expected
  }
}

fn scaled(labels: [Label], factor: Measure) -> List<Label> {
  labels.map(one => {
    Patch { time, pitch } = one.patch
    Label {
      ..one,
      patch: Patch { time: scaled_span(time, factor), pitch: scaled_span(pitch, factor) },
    }
  })
}

// It's exact, since the drawn labels have whole numbers.
fn scaled_span(span: Span, factor: Measure) -> Span {
  Span { low: factor * span.low.to_int(:down), high: factor * span.high.to_int(:down) }
}

// Every rule of pairing but the one on long gaps is about proportions. So this carries what the
// plain model shows of whole numbers over to fractions, and to the smallest and largest numbers
// that a file may have.
test "the scale of time and pitch only changes the groups by making gaps long" (seed: u32) {
  var rng = random.new(seed)
  factors: List<Measure> = [0.000001, 0.1, 1.1]
  for _ in 0..10 {
    first = ragged_labels(edit rng) + crowded_labels(edit rng)
    second = ragged_labels(edit rng) + crowded_labels(edit rng)
    for factor in factors {
      expect grouped(scaled(first, factor), scaled(second, factor)) == grouped(first, second)
    }

    // From 31 times as long, every gap is a long one.
    largest: Measure = 111_111_111.111111
    expect grouped(scaled(first, largest), scaled(second, largest))
      == grouped(scaled(first, 31), scaled(second, 31))
  }
}
