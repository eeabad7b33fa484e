# Notes

## Open questions
- **The spec names no file formats.** Labels are CSV and the tree is an indented outline. An
  editor's own export may need its columns renamed first.
- **Are two different names for one sound a confusion, or two missed sounds?** They're a confusion
  if they mark much the same patch of time and pitch. A coo inside ten minutes of "traffic" is not.
- **What if one wide label covers two simultaneous sounds in separate pitch ranges?** It can only be
  in one group, so it goes with the closer match. The other sound is "kept apart", not "missed".

## What must always hold
1. An agreed label never names a sound more specifically than both of us did, and never sticks out
   past what either of us marked, in time or in pitch.
2. Two sounds at the same time in separate pitch ranges are never put in one group, even if a wide
   label covers both.
3. Every label that we wrote is in exactly one group. None is lost, and none is counted twice.
4. It doesn't matter whose file comes first: the groups are the same.
5. A sound that only one of us marked never becomes an agreed label, and is always in a stretch to
   hear again.
