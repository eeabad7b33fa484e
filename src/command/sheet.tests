// Printing the sheet of doubts, and reading it back with verdicts.
import server/scenarios { run_command, write_file }
import ../main {
  dawn, example, files_of, four_doubts, labels_file, printed, sheet_header, with_files,
}

test "the sheet has a row for each label of each doubt" with scenarios {
  expected = """
    group,listener,start,end,low,high,source,why,verdict
    3,ann,47,51,2000,6500,blackcap,blackcap (ann) or garden warbler (ben),
    3,ben,47.1,51.2,1800,6500,garden warbler,blackcap (ann) or garden warbler (ben),
    4,ann,48,52.5,300,800,wood pigeon,wood pigeon missed by ben,
    5,ann,75,79,2000,6500,blackcap,blackcap (ann) or garden warbler (ben),
    5,ben,75.2,79.1,1800,6000,garden warbler,blackcap (ann) or garden warbler (ben),
    6,ben,92,104,50,900,aircraft,aircraft missed by ann,
    """
  with_files(four_doubts, () => { expect dawn("--csv doubts") == printed(expected) })
}

test "a sheet is read however it was edited, and printed filled in" with scenarios {
  sheet = """
    Verdict;Listener;Source;Start;End;Low;High;Group;Note
    NO;ben;aircraft;92.0;104.00;50;900;17;wind
    Song Thrush;ann;blackbird;21;24;1500;7000;;
    Blackcap;ann;blackcap;47;51;2000;6500;1;
    yes;ann;blackcap;47;51;2000;6500;1;heard twice
    ;ben;robin;500;502;2500;9000;9;label since removed
    """
  expected = """
    group,listener,start,end,low,high,source,why,verdict
    2,ann,21,24,1500,7000,blackbird,check of thrush/blackbird,song thrush
    2,ben,21.1,24.1,1500,7500,thrush,check of thrush/blackbird,
    3,ann,47,51,2000,6500,blackcap,blackcap (ann) or garden warbler (ben),yes
    3,ben,47.1,51.2,1800,6500,garden warbler,blackcap (ann) or garden warbler (ben),
    4,ann,48,52.5,300,800,wood pigeon,wood pigeon missed by ben,
    5,ann,75,79,2000,6500,blackcap,blackcap (ann) or garden warbler (ben),
    5,ben,75.2,79.1,1800,6000,garden warbler,blackcap (ann) or garden warbler (ben),
    6,ben,92,104,50,900,aircraft,aircraft missed by ann,no
    """
  with_files(four_doubts, () => {
    write_file("heard.csv", each(sheet, expected))
    expect dawn("--verdicts heard.csv --csv doubts") == printed(expected)
  })
}

test "a verdict survives a new tolerance, and covers a label that's written twice" with scenarios {
  expected = """
    group,listener,start,end,low,high,source,why,verdict
    1,ann,1,1.2,1,2,wren,timing of wren,no
    1,ann,1,1.2,1,2,wren,timing of wren,no
    1,ben,1,2,1,2,wren,timing of wren,
    """
  with_files(files_of(["1,1.2,1,2,wren", "1,1.2,1,2,wren"], ["1,2,1,2,wren"]), () => {
    write_file("heard.csv", "{sheet_header}ann,1,1.2,1,2,wren,no")
    options = "--verdicts heard.csv --csv doubts"
    expect dawn(options) == printed(expected)
    expect dawn("{options} --tolerance 1s") == printed(expected.replace("timing", "check"))
  })
}

test "the report counts the settled doubts, and lists only the open ones" with scenarios {
  sheet = """
    group,listener,start,end,low,high,source,why,verdict
    3,ann,47,51,2000,6500,blackcap,blackcap (ann) or garden warbler (ben),yes
    3,ben,47.1,51.2,1800,6500,garden warbler,blackcap (ann) or garden warbler (ben),no
    4,ann,48,52.5,300,800,wood pigeon,wood pigeon missed by ben,
    5,ann,75,79,2000,6500,blackcap,blackcap (ann) or garden warbler (ben),no
    5,ben,75.2,79.1,1800,6000,garden warbler,blackcap (ann) or garden warbler (ben),
    6,ben,92,104,50,900,aircraft,aircraft missed by ann,traffic
    """
  expected = """
    Agreed labels
    group    start      end         Hz  source   differences
        1  0:02.10  0:06.00  3600-8800  wren
        2  0:21.10  0:24.00  1500-7000  thrush   specificity
        3  0:47.10  0:51.00  2000-6500  warbler  confusion
        5  1:15.20  1:19.00  2000-6000  warbler  confusion

    6 groups, from 5 labels by ann and 5 by ben
    1  marked alike
    1  missed by ann
    1  missed by ben
    0  kept apart from a sound in another pitch range
    2  given conflicting names (confusion)
    1  named more or less specifically (specificity)
    0  split up differently (grouping)
    0  started or ended differently (timing)
    0  marked at different pitches (pitch)

    Common confusions
    sounds  ann        ben             difference
         2  blackcap   garden warbler  confusion
         1  blackbird  thrush          specificity

    Stretches to hear again (doubts settled: 2 of 4)
      start      end  why
    0:47.00  0:53.50  wood pigeon missed by ben
    1:14.00  1:20.10  blackcap (ann) or garden warbler (ben)
    """
  with_files(four_doubts, () => {
    write_file("heard.csv", sheet)
    expect dawn("--verdicts heard.csv") == printed(expected)
  })
}

test "a verdict on a sound that was agreed opens a doubt, and another settles it" with scenarios {
  options = "--verdicts heard.csv"
  with_files(files_of(["1,2,1,2,wren"], ["1,2,1,2,wren"]), () => {
    write_file("heard.csv", sheet_header)
    expect dawn(options).stdout.ends_with("again (doubts settled: 0 of 0)\nnone\n")

    write_file("heard.csv", "{sheet_header}ben,1,2,1,2,wren,no")
    expect dawn(options).stdout.contains("again (doubts settled: 0 of 1)\n")
    expect dawn("{options} --csv stretches") == printed("start,end,doubts,why\n0,3,1,check of wren")

    write_file("heard.csv", "{sheet_header}ben,1,2,1,2,wren,no\nann,1,2,1,2,wren,no")
    expect dawn(options).stdout.ends_with("again (doubts settled: 1 of 1)\nnone\n")
  })
}

test "a sheet calls the listeners first and second if their files have one name" with scenarios {
  sheet = """
    listener,start,end,low,high,source,verdict
    First,0,4,2000,6000,wren,no
    second,0,4,2000,6000,wren,robin
    SECOND,10.5,14,2000,6000,wren,yes
    """
  expected = """
    group,listener,start,end,low,high,source,why,verdict
    1,first,0,4,2000,6000,wren,check of wren,no
    1,second,0,4,2000,6000,wren,check of wren,robin
    2,first,10,14,2000,6000,robin,robin (first) or wren (second),
    2,second,10.5,14,2000,6000,wren,robin (first) or wren (second),yes
    """
  with_files(example, () => {
    write_file("ann/dawn.csv", labels_file(["0,4,2000,6000,wren", "10,14,2000,6000,robin"]))
    write_file("ben/dawn.csv", labels_file(["0,4,2000,6000,wren", "10.5,14,2000,6000,wren"]))
    write_file("heard.csv", sheet)
    expect run_command("sounds.txt ann/dawn.csv ben/dawn.csv --verdicts heard.csv --csv doubts")
      == printed(expected)
  })
}
