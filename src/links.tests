import ./samples { Mark, label, labels_of }

fn overlap(a: Span, b: Span) -> Bool { max(a.low, b.low) < min(a.high, b.high) }

test "it finds the same links as trying every pair" (ann: List<Mark>, ben: List<Mark>) {
  first = labels_of(ann).sorted()
  second = labels_of(ben).sorted()
  var expected = List<(Int, Int)>()
  for i, a in first {
    for j, b in second {
      if overlap(a.patch.time, b.patch.time) and overlap(a.patch.pitch, b.patch.pitch) {
        expected.push((i, j))
      }
    }
  }

  expect find(first, second).map(link => (Int(link.first), Int(link.second))).sorted() == expected
}

test "the same name beats a slightly better fit, but not a far better one" {
  second = [label("wren", 0, 60), label("bird", 1, 2), label("wren", 1, 2.5)]
  expect find([label("wren", 1, 2)], second).map(link => Int(link.second)) == [2, 1, 0]
}

test "an exact tie goes to the earlier label, with times that aren't whole seconds" {
  // The song is a third of the first label, and the second is a third of the song.
  second = [label("wren", 0, 0.63), label("wren", 0.07, 0.14)]
  expect find([label("wren", 0, 0.21)], second).map(link => Int(link.second)) == [0, 1]
}

test "a chirp is solidly in a bout if half of it is" {
  bout = label("wren", 0, 10).patch
  expect is_solid(bout, label("wren", 9.5, 10.5).patch)
  expect not is_solid(bout, label("wren", 9.6, 10.6).patch)
  expect not is_solid(bout, Patch { ..bout, pitch: Span { low: 8000, high: 11_000 } })
}
