# Notes

[README.md](README.md) explains the terms that are used here.

## What must always hold
1. An agreed label never names a sound more specifically than both listeners did, and never sticks
   out past what either marked, in time or in pitch. A sound that only one marked never gets one.
2. Two sounds at the same time in separate pitch ranges are never put in one group, even if a wide
   label covers both.
3. Every label is in exactly one group. None is lost, and none is counted twice.
4. Exchanging the files changes no group. With listeners named after their files, it changes no
   final label either.
5. A label of another name never takes a sound from its namesake by a confusion, or by being over
   three times as long, unless separate pitch ranges keep the sound from that namesake.
6. Every doubt is in a stretch to hear again until it's settled. Whatever names are accepted, that
   includes a sound that only one listener marked, and an agreed label that rests on less than half
   of the narrower listener's pitch range.
7. Every final label is the agreed label of a group that isn't a doubt, or is made only from labels
   that verdicts kept in one settled group. A rejected label never shapes one, and every kept label
   in a settled group overlaps one of its final labels, of the name that it was kept under.
8. If both listeners wrote the very same name in a group, it never gives a vaguer final label,
   unless by a verdict or `--accept`.
9. `--accept` never changes `agreed`, `groups` or `confusions`, or the sheet's rows and the final
   labels of a group in which any label has a verdict.
10. No stray quote may hide a whole row. A row or a header that would hide one is refused.

## Other rules

### Reading the files
- The tree may have blank lines, comments that start with `#` at any indent, and several top-level
  categories, which may be indented too.
- The first category that has a parent sets the tree's step: the spaces or tabs that its indent adds
  to its parent's. Indents are compared as text, so a tab never matches spaces.
- Names ignore case, and one that's in the tree twice is a mistake.
- A labels file or a sheet is UTF-8, split by commas, tabs, semicolons or bars. Its columns are
  found by name, in any order or case. Other columns and blank rows are ignored. Any other row has
  to be as wide as the header, and a cell with a `"` in it has to be quoted, whatever the separator.
- Quotes are taken to hide a row in three cases, each reported at the line where the row starts. A
  cell runs over a line, and holds at least as many separators as lie between the header's cells. Or
  a row has two lines that are each as wide as the header, and the later has four numbers. Or the
  header runs on to a line that has four numbers.
- Numbers use a decimal point, run from 0 to a trillion, and are rounded to six places. One that
  needs rounding is only sure to keep its first 15 digits.
- A label has to end after it starts, and have `high` above `low`.
- The first mistake stops the command, which names its file and line. A file that isn't UTF-8 counts
  as unreadable, so only the file is named.
- The names for `--accept` are checked once the tree is read, before the other files. Only the first
  that isn't in the tree is reported.
- Listeners are named after their files, or "first" and "second" if the names would be the same. A
  sheet then only fits the files in the order that made it.

### Grouping
- A group starts as a pair, and another label only joins by overlapping one of that pair. So a chain
  of overlaps doesn't become one group.
- Labels that are still alone are paired in four rounds: early confusions, then solid overlaps whose
  names don't conflict, then solid overlaps whose names do, then any overlaps whose names don't.
  Each round makes all of its pairs before any label joins one. A chirp that's less than half inside
  a bout that's already paired counts as missed.
- The closest fit in time and pitch is paired first. The very same name doubles a pair's score.
  An exact tie goes to the earlier label, looking first at the listener whose labels begin earlier.
  Labels on the very same patch go in the tree's order. The order of a file's rows never matters.
- Conflicting names are only paired if each label is at least a third covered, in time and in pitch,
  by the labels with the other name, taken together, less their long gaps. So two coos five minutes
  apart, and the traffic over them, are three missed sounds.
- An *early confusion* is one that a long "bird" would otherwise hide. Its two labels are on much
  the same short sound, neither has a namesake, and the only better home for either is over three
  times as long. So if Ann marks "bird" and a wren's bout in it, Ben's robin chirps go to the
  "bird", and the wren is missed.
- A better home rules out an early confusion even if it's then left to its own namesake. Say that
  Ben's "thrush" is Ann's "wren", and lies over a short blackbird that both marked. If Ben's long
  "bird" takes the wren, the thrush is missed.
- A song that one listener missed joins a confusion over it, if they share a pitch range, and then
  counts as marked by both. Ann's blackcap and wren against Ben's garden warbler agree on "bird",
  with two pairs of confused names.
- If separate pitch ranges keep a label from all of its namesakes, a far longer label of another
  name may have it after all. That comes at the end of the second round, and only gets a label
  that's still alone. One that stays alone is kept apart.
- A long label that has left all of its songs to their namesakes can be paired with another lone
  label, in a confusion or by a small overlap.

### Results
- Names with no category in common get no agreed label.
- A group can have several differences. It differs in grouping if either listener has more than one
  label in it.
- Within a group, conflicting names are only a confusion if their overlap is solid. If both labels
  also overlap a name there that doesn't conflict, as in a chorus that both listeners marked, then
  each has to be a third covered too, as for pairing.
- The confusions table counts groups, not chirps, and keeps who said which name. Conflicting names
  come before names that are only more or less specific, and then the commonest come first. Ties
  follow the first listener's name down the tree, so exchanging the files can reorder them, and
  `--top` may then cut a different one.
- A stretch has a second's margin on each side, which may run past the end of the recording. Doubts
  whose margins overlap are gathered, up to 30 seconds, but one long sound is never cut.
- Stretches with the most doubts come first, and then the longest.
- The tables put a `'` before a name that a spreadsheet would run as a formula, such as `-y`. So in
  a labels file `'-y` means `-y`, unless only `'-y` is in the tree.
- Only `--csv final` says `open doubts: 1200`, as a plain number. The report's counts have commas.

### Verdicts
- A row with a blank verdict is ignored whatever its other cells say, but it has to be as wide as
  the header, and free of stray quotes.
- A listener's name ignores case and the spaces around it, unless only those tell the two apart. A
  name that's neither listener's fits no label.
- `yes` and a label's own name are the same verdict, so they don't disagree. No label can be renamed
  to a category that's called "yes" or "no".
- Labels that one listener wrote twice share a verdict, even if they're in different groups. Kept
  labels that don't become one can give two final rows that say the same. To count that sound once,
  reject one label, or delete a row that was written twice.
