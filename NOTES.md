# Notes

## What must always hold
1. An agreed label never names a sound more specifically than both of us did, and never sticks out
   past what either of us marked, in time or in pitch.
2. Two sounds at the same time in separate pitch ranges are never put in one group, even if a wide
   label covers both.
3. Every label that we wrote is in exactly one group. None is lost, and none is counted twice.
4. It doesn't matter whose file comes first: the groups are the same.
5. A sound that only one of us marked never becomes an agreed label, and is in a stretch to hear
   again until it's settled.
6. A label of another name never takes a sound from its namesake by an early confusion, or by being
   far longer, unless separate pitch ranges keep the sound from that namesake. README.md says what
   a namesake is, and how long is far longer.
7. An agreed label that rests on less than half of the narrower listener's pitch range is in a
   stretch to hear again until it's settled, whatever names are accepted.
8. Every final label is the agreed label of a group that isn't a doubt, or is made only from labels
   that verdicts kept in one settled group. A rejected label never shapes one.
9. Every doubt is either settled or in a stretch to hear again.
10. With listeners named after their files, exchanging the files changes no final label.
11. `--accept` changes nothing in `agreed`, `groups` or `confusions`.
12. A group in which any label has a verdict gives the same rows in the sheet and the same final
    labels, with or without `--accept`.
13. If we both wrote the very same name in a group, it never gives a vaguer final label, unless by a
    verdict or `--accept`.
14. Every label that's kept in a settled group overlaps one of that group's final labels, of the
    name that it was kept under.
15. No stray quote may hide a whole row. A row or a header that would hide one is refused, even if
    no one cell has a row's worth of separators.

## Other rules

### Reading the files
- Labels are CSV and the tree is an indented outline. An editor's own export may need its columns
  renamed first.
- The tree may have several top-level categories, blank lines, and comment lines that start with `#`.
- Names ignore case. A name that's in the tree twice is a mistake, and so is an uneven indent.
  Indents are compared as text, so a tab never matches spaces. The top level may be indented too.
- A labels file is UTF-8, split by commas, tabs, semicolons or bars. Its columns may be in any order
  or case. Other columns and blank rows are ignored. Any other row has to be as wide as the header,
  and a cell with a `"` in it has to be quoted, whatever the separator.
- Numbers use a decimal point, run from 0 to a trillion, and are rounded to six places. One that
  needs rounding is only sure to keep its first 15 digits.
- A label has to end after it starts, have `high` above `low`, and name a source in the tree.
- The first mistake stops the command, which names its file and line. A file that isn't UTF-8 counts
  as unreadable, so only the file is named.
- The names for `--accept` are checked once the tree is read, before the other files. Only the first
  that isn't in the tree is reported.
- Listeners are named after their files, or "first" and "second" if the names would be the same.

### Grouping
- Labels are only paired if they overlap in both time and pitch. Touching isn't overlapping.
- A group starts as a pair, and another label only joins by overlapping one of that pair. So a chain
  of overlaps doesn't become one group.
- The closest fit in time and pitch is paired first. The very same name doubles a pair's score.
  An exact tie goes to the earlier label, looking first at the listener whose labels begin earlier.
  Labels on the very same patch go in the tree's order. The order of a file's rows never matters.
- Two names are compatible if they're the same, or one is a kind of the other. Otherwise they conflict.
- An overlap is solid if it's at least half of the shorter label's time and the narrower one's pitch.
- Labels that are still alone are paired in this order: compatible names with a solid overlap, then
  conflicting names with a solid overlap, then compatible names with any overlap. Each round makes
  all of its pairs before any label joins one.
- Conflicting names are only paired if each label is at least a third covered, in time and in pitch,
  by the labels with the other name. The gaps between those count as covered, unless they're long.
  So a coo inside ten minutes of "traffic" is two missed sounds, and not a confusion.
- Conflicting names on much the same short sound are paired before all of those, if neither label
  has a namesake, and the only better home for either is a label over three times as long. That's
  an *early confusion*, which a long "bird" would otherwise hide.
- An early confusion needs labels of much the same length. If Ann marks "bird" and a wren's bout in
  it, then Ben's robin chirps go to the "bird", and the wren is missed.
- Leaving a song to its namesake doesn't free a label for an early confusion. Say that Ben's "thrush"
  is Ann's "wren", and lies over a short blackbird that both marked. If Ben's long "bird" takes the
  wren, the thrush is missed.
- A song that one listener missed joins a confusion over it, if they share a pitch range, and then
  counts as marked by both. Ann's blackcap and wren against Ben's garden warbler agree on "bird",
  with two pairs of confused names.
- A wide label over two simultaneous sounds in separate pitch ranges goes with the closer match. The
  other sound is "kept apart", not "missed".
- If separate pitch ranges keep a label from all of its namesakes, a far longer label of another
  name may have it after all. That comes after all the other solid, compatible overlaps, and only
  gets a label that's still alone. One that stays alone is "kept apart".
- A long label that has left all of its songs to their namesakes can still be paired, in a confusion
  or by a small overlap, with another label that's alone. Otherwise it's missed.
- A chirp that's less than half inside a bout that's already paired counts as missed.

### Results
- A group has at most one agreed label. It covers what both listeners' labels span, so it includes
  the gaps between chirps, even long ones. Names with no category in common get no agreed label.
- A group can have several differences. It differs in grouping if either listener has more than one
  label in it. Timing compares each listener's first start and last end, and looks for a long gap.
- Within a group, conflicting names are only a confusion if their overlap is solid. If both labels
  also overlap a compatible name there, as in a chorus that both listeners marked, then each has to
  be a third covered too, as for pairing.
- The confusions table counts groups, not chirps, and keeps who said which name. Conflicting names
  come before names that are only more or less specific, and then the commonest come first. Ties
  follow the first listener's name down the tree, so exchanging the files can reorder them, and
  `--top` may then cut a different one.
- A sound is worth hearing again if it's missed, kept apart or confused, or differs in pitch. So is
  one whose timing differs, if the time that the listeners share, less any long gaps, is under half
  of the group's whole length. So is a group in which both listeners wrote the very same name, if it
  has any other name too. `--accept` lets off a confusion, timing or names, and none of the others.
- A stretch has a second's margin on each side, which may run past the end of the recording. Doubts
  whose margins overlap are gathered, up to 30 seconds, but one long sound is never cut.
- Stretches with the most doubts come first, and then the longest.
- The `agreed` and `final` tables can be read back as labels files.
- The tables put a `'` before a name that a spreadsheet would run as a formula, such as `-y`. So in
  a labels file `'-y` means `-y`, unless only `'-y` is in the tree.

### Verdicts
- A sheet is read by the rules for a labels file. A row with a blank verdict is ignored whatever its
  other cells say, but it still has to be as wide as the header, and free of stray quotes.
- A listener's name ignores case and the spaces around it, unless only those tell the two apart. A
  name that's neither listener's fits no label.
- If the listeners are "first" and "second", a sheet only fits the files in the order that made it.
- `yes` and a label's own name are the same verdict, so they don't disagree. No label can be renamed
  to a category that's called "yes" or "no".
- Labels that one listener wrote twice share a verdict, even if they're in different groups.
- A group with verdicts on only some of its labels is an open doubt, even if the listeners agreed.
  It's in a stretch, as `check of wren`, and its agreed label isn't final.
- Kept labels only become one under the very same name. A kept "thrush" and a kept "blackbird" on
  one song are two final labels.
- Kept labels that don't become one each stand, even where two final rows then say the same. To
  count that sound once, reject one label, or delete a row that was written twice.
- Only `--csv final` says `open doubts: 1200`, as a plain number. The report's heading has commas,
  like its other counts.
