# Reviews

The owner has since decided every case in these two reviews. Cases 1, 2 and 5 of the first, and 1, 2
and 4 of the second, were faults and are fixed. The others stay, and README.md gives them.

## 2027-01-07, at a7102c3

**No bug found.**

### What was tried
All of it ran through the built program.
- 12,000 random pairs of files, with many ties, repeated rows, verdicts and `--accept`. From the
  printed groups, a separate model of README.md gave the same final labels, doubts and open count.
  Every open doubt was in a stretch. Exchanging the files, or shuffling their rows and reading the
  printed sheet back, changed no final label.
- Odd numbers, names and file names, including quotes, formula signs and categories called "yes" and
  "no". A byte-order mark, CR line ends, bad options and a full disk.
- Files cut short, a sheet joined to itself, a link, and the sheet piped back into the program.
- A day's 125,000 labels, as songs, bouts and both, with a verdict on each: under 0.4 s.

### For the owner to decide
Each of these follows the written rules, but could hurt, and none gives a warning. Labels are at
2000–6000 Hz, and times are in seconds.

1. **Songs that got `yes` can be left out of the final labels.** Ann has bird 0–200, and wrens at
   10–12 and 80–82. Ben has bird 0–90, and a wren at 40–42. That's one doubt. With `no` on both birds
   and `yes` on all three wrens, the only final label is wren 40–42. Ann's two wrens are taken together
   as one sound, across a long gap, though neither overlaps Ben's. Should they stand?
2. **A song that one listener missed vanishes inside a long label.** Both have bird 0–40. Only Ann has
   a wren at 10–12, and only Ben a robin at 30–32. The final label is bird 0–40, and nothing is missed
   or heard again. Should such songs be doubts?
3. **`--accept` makes a final label of almost any timing.** With `--accept bird`, bird 0–600 against
   blackcaps at 0–2 and 598–600 gives bird 0–600. With `--accept warbler`, blackcaps at 0–4 and 3.99–8
   give a blackcap of 0.01 s. Should long gaps and slivers of time stay doubts, as pitch does?
4. **Short chirps that barely overlap are "marked alike".** Wrens at 1–1.2 and 1.19–1.39 are within
   the default tolerance, so they give a final wren of 0.01 s, and aren't heard again.
5. **Two ditto marks in a hand-typed notes column swallow a label.** If two rows in a row end in `,"`,
   CSV reads the second as part of the first one's note. That label is in no group, and the exit is 0.
   Should a cell that runs over a line be refused?
6. **`yes` on two names for one song counts it twice.** A blackbird and a thrush, both at 0–4 and both
   kept, are two final labels, although both verdicts are true. NOTES.md gives this as a rule.
7. **`--accept` doesn't take a group that differs in pitch,** though its ticket makes no exception.
   This is the open question in NOTES.md.

README.md's times are the best case for very large groups. 100,000 chirps in one bout took 3 s when
evenly spaced, and 15 s when they varied in length and pitch and overlapped. Six day-long bouts over
124,000 such chirps took 4 s, where it promises under a second unless most are in one group.

## 2027-01-07, a second look, at ba93f07

**No bug found.** This review looked where the first didn't: at pairing, confusions, stretches, the
report, the tree and the options.

### What was tried
All of it ran through the built program.
- 20,000 random pairs of files, with ties, long gaps and near copies, against a separate model that
  starts from the labels. It gave the same groups, differences, agreed labels, confusions, stretch
  times, order of rows and counts in the report. The model was written after reading the code, so it
  could share a misreading of the rules.
- A simulated four-hour dawn of 2,093 known songs, with missed bouts and mixed habits. No confusion
  or miss was invented. When a tenth of the bouts had vague names, 6 of 821 groups merged two species
  into a final label, four of them as in case 2 below.
- Stray indents, control characters in names, line numbers after blank rows and cells of two lines,
  odd tolerances, repeated options, and files in the wrong order.
- Up to 125,000 labels, with a tree of 11,000 species, 20 day-long noises each, a day-long bout for
  each of 60 species, hourly "bird" over two pitch ranges, or no labels from one listener. Each took
  under 1 s and 210 MB. One group of 50,000 songs of 150 species took 2 s, and its sheet was 140 MB,
  since every row's `why` lists all of the names.

### For the owner to decide
These could hurt, and none gives a warning. The first review's seven cases are still open. Labels
are at 2000–6000 Hz, and times are in seconds.

1. **One stray space in the tree makes a wren a kind of robin.** Under `bird`, indent `robin` by two
   spaces, `wren` by three and `thrush` by two. Ann's wren and Ben's robin, both at 0–4, then give a
   final "robin", and aren't heard again. One space too few is refused. This is the nearest to a bug:
   NOTES.md calls "an uneven indent" a mistake, but README.md sets no width for a step. Should
   categories at the same depth have to share an indent, or every step be the same?
2. **A species that both named is lost to a second bird that only one heard.** Both have a wren at
   0–4, and Ann also has "bird" at 0–8. The only final label is bird 0–4, and nothing is missed or
   heard again. The rule on namesakes only holds off a label that's over three times as long. Should
   a group be a doubt if its agreed name is vaguer than one that both listeners wrote in it?
3. **Time that both marked can drop out of the final labels.** Ann cuts two minutes of wren into 0–60
   and 60–120. Ben cuts them into 0–30, 30–90 and 90–120. The agreed and final labels are 0–60 and
   90–120, with no doubt, so 60–90 is lost though both marked all of it. Should that be heard again?
4. **A second `--verdicts` replaces the first.** With the files in example/, put `no` on both wrens in
   one sheet, and give example/heard.csv after it. The rejected wren is final, as `agreed`. Two
   listeners who each fill in a sheet could well try this, since `--accept` can be repeated. Should
   it be refused, or both sheets be read?
5. **A sound that's renamed can count twice, across two groups.** Ann's robin bout at 0–30 and Ben's
   blackbird at 10–12 are two missed sounds. With `yes` on the first and `robin` on the second, the
   final labels have both robins, one inside the other. Kept labels only become one within a group.
6. **Two songs can be confused with traffic.** Ben's wrens at 10–12 and 41–43 make a confusion with
   Ann's traffic at 0–90, though they last for 4 s of it. Their gap of 29 s counts as covered. They're
   heard again, but no verdict takes the pair out of the confusions table.
7. **A far narrower pitch range is "marked alike".** Wrens at 0–4, one at 300–9000 Hz and the other at
   5000–5050 Hz, have no difference, and give a final wren that's 50 Hz wide. Only the narrower range
   has to be half shared, so a slip in drawing or typing one box goes straight through.
