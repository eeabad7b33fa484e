# Reviews

## 2027-01-07, at a7102c3

**No bug found.**

### What was tried
All of it ran through the built program.
- 12,000 random pairs of files, with many ties, repeated rows, verdicts and `--accept`. From the
  printed groups, a separate model of README.md gave the same final labels, doubts and open count.
  Every open doubt was in a stretch. Exchanging the files, or shuffling their rows and reading the
  printed sheet back, changed no final label.
- Odd numbers, names and file names, including quotes, formula signs and categories called "yes" and
  "no". A byte-order mark, CR line ends, bad options and a full disk.
- Files cut short, a sheet joined to itself, a link, and the sheet piped back into the program.
- A day's 125,000 labels, as songs, bouts and both, with a verdict on each: under 0.4 s.

### For the owner to decide
Each of these follows the written rules, but could hurt, and none gives a warning. Labels are at
2000–6000 Hz, and times are in seconds.

1. **Songs that got `yes` can be left out of the final labels.** Ann has bird 0–200, and wrens at
   10–12 and 80–82. Ben has bird 0–90, and a wren at 40–42. That's one doubt. With `no` on both birds
   and `yes` on all three wrens, the only final label is wren 40–42. Ann's two wrens are taken together
   as one sound, across a long gap, though neither overlaps Ben's. Should they stand?
2. **A song that one listener missed vanishes inside a long label.** Both have bird 0–40. Only Ann has
   a wren at 10–12, and only Ben a robin at 30–32. The final label is bird 0–40, and nothing is missed
   or heard again. Should such songs be doubts?
3. **`--accept` makes a final label of almost any timing.** With `--accept bird`, bird 0–600 against
   blackcaps at 0–2 and 598–600 gives bird 0–600. With `--accept warbler`, blackcaps at 0–4 and 3.99–8
   give a blackcap of 0.01 s. Should long gaps and slivers of time stay doubts, as pitch does?
4. **Short chirps that barely overlap are "marked alike".** Wrens at 1–1.2 and 1.19–1.39 are within
   the default tolerance, so they give a final wren of 0.01 s, and aren't heard again.
5. **Two ditto marks in a hand-typed notes column swallow a label.** If two rows in a row end in `,"`,
   CSV reads the second as part of the first one's note. That label is in no group, and the exit is 0.
   Should a cell that runs over a line be refused?
6. **`yes` on two names for one song counts it twice.** A blackbird and a thrush, both at 0–4 and both
   kept, are two final labels, although both verdicts are true. NOTES.md gives this as a rule.
7. **`--accept` doesn't take a group that differs in pitch,** though its ticket makes no exception.
   This is the open question in NOTES.md.

README.md's times are the best case for very large groups. 100,000 chirps in one bout took 3 s when
evenly spaced, and 15 s when they varied in length and pitch and overlapped. Six day-long bouts over
124,000 such chirps took 4 s, where it promises under a second unless most are in one group.
