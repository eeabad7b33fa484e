import ./samples { label }

test "a gap is long only if it's over 30 seconds, and then all of it counts" {
  expect unmarked_time([]) == 0
  expect unmarked_time([label("wren", 100, 101), label("wren", 131, 132)]) == 0
  expect unmarked_time([label("wren", 131.000001, 132), label("wren", 100, 101)]) == 30.000001
}

test "there's no gap while an earlier label still lasts" {
  songs = [
    label("bird", 0, 100),
    label("wren", 1, 2),
    label("wren", 90, 91),
    label("wren", 140, 141),
  ]
  expect long_gaps(songs) == [Span { low: 100, high: 140 }]
}
