import ./labels { Label }
import ./samples { delayed, label, park, review_of }
import ./spans { Patch, Span }

test "each line of the summary counts its own kind of sound" {
  song = label("wren", 0, 2)
  lower = Label { ..song, patch: Patch { ..song.patch, pitch: Span { low: 300, high: 4050 } } }

  // The nth kind is marked n times, so that no two lines have the same count.
  kinds: List<(List<Label>, List<Label>)> = [
    ([], [song]),
    ([song], []),
    ([song, label("wren", 0, 2, :low)], [label("wren", 0, 2, :wide)]),
    ([song], [label("traffic", 0, 2)]),
    ([song], [label("bird", 0, 2)]),
    ([song], [label("wren", 0, 1), label("wren", 1, 2)]),
    ([song], [label("wren", 0, 3)]),
    ([song], [song]),
    ([song], [lower]),
  ]
  var ann = List<Label>(), ben = List<Label>()
  for at, (first, second) in kinds {
    for repeat in 0..=at {
      ann.extend(delayed(first, Measure(100 * at + 10 * repeat)))
      ben.extend(delayed(second, Measure(100 * at + 10 * repeat)))
    }
  }

  expected = """
    48 groups, from 47 labels by ann and 49 by ben
    11  marked alike
     1  missed by ann
     2  missed by ben
     3  kept apart from a sound in another pitch range
     4  given conflicting names (confusion)
     5  named more or less specifically (specificity)
     6  split up differently (grouping)
     7  started or ended differently (timing)
     9  marked at different pitches (pitch)
    """
  expect summary(review_of(ann, ben, park())) == "{expected}\n"
}
