import ./samples { label }

test "labels start alone, and come out in order of time" {
  late = label("wren", 5, 6)
  early = label("wren", 1, 2)
  expect Draft.new([late], [early]).finish() == [Group { second: [early] }, Group { first: [late] }]
}

test "a wide label can't bring two simultaneous sounds together" {
  song = label("wren", 0, 2)
  coo = label("pigeon", 1, 3, :low)
  wide = label("bird", 0, 3, :wide)
  var draft = Draft.new([song, coo], [wide])
  expect draft.merge(2, 0)
  expect not draft.merge(1, 0)
  expect draft.finish()
    == [Group { first: [song], second: [wide] }, Group { first: [coo], was_kept_apart: true }]
}

test "a low note and then a high one can share a group" {
  var draft =
    Draft.new([label("bird", 0, 1, :low), label("bird", 1, 2)], [label("bird", 0, 2, :wide)])
  expect draft.merge(2, 0)
  expect draft.merge(1, 0)
  expect draft.finish().map(group => group.extent()) == [label("bird", 0, 2, :wide).patch]
}
