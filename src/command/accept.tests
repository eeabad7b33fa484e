// Taking an agreed name as good enough, with --accept.
import server/scenarios { CommandResult, run_command, write_file }
import ../main { Files, dawn, files_of, printed, with_files }

// Six groups. Two agree on a warbler, one only on "bird" and one only on "noise".
const warblers = Files {
  outline: """
    bird
      thrush
        blackbird
        song thrush
      warbler
        blackcap
        garden warbler
      robin
      wren
      wood pigeon
    noise
      traffic
      aircraft
    """,
  ann: """
    start,end,low,high,source
    2,6,3500,9000,wren
    47,51,2000,6500,blackcap
    100,110,2000,6500,blackcap
    150,153,2000,6500,blackcap
    200,212,50,900,traffic
    250,254,300,800,wood pigeon
    """,
  ben: """
    start,end,low,high,source
    2.1,6,3600,8800,wren
    47.1,51.2,1800,6500,garden warbler
    100,103,2000,6000,blackcap
    150,153,2200,7000,robin
    201,212,50,800,aircraft
    """,
}

test "a group that agrees on an accepted name, or a kind of it, leaves the sheet" with scenarios {
  options = "--accept warbler --csv doubts"
  expected = """
    group,listener,start,end,low,high,source,why,verdict
    4,ann,150,153,2000,6500,blackcap,blackcap (ann) or robin (ben),
    4,ben,150,153,2200,7000,robin,blackcap (ann) or robin (ben),
    5,ann,200,212,50,900,traffic,traffic (ann) or aircraft (ben),
    5,ben,201,212,50,800,aircraft,traffic (ann) or aircraft (ben),
    6,ann,250,254,300,800,wood pigeon,wood pigeon missed by ben,
    """
  with_files(warblers, () => { expect dawn(options) == printed(expected) })
}

test "an accepted group's agreed label is final, under its own name" with scenarios {
  options = "--accept warbler --csv final"
  expected = """
    start,end,low,high,source,group,basis
    2.1,6,3600,8800,wren,1,agreed
    47.1,51,2000,6500,warbler,2,agreed
    100,103,2000,6000,blackcap,3,agreed
    """
  with_files(warblers, () => {
    expect dawn(options) == CommandResult { stdout: "{expected}\n", stderr: "open doubts: 3\n" }
  })
}

test "accepted names may repeat in any case, and their groups leave the stretches" with scenarios {
  options = "--accept Blackcap --accept NOISE --accept noise --csv stretches"
  expected = """
    start,end,doubts,why
    46,52.2,1,blackcap (ann) or garden warbler (ben)
    249,255,1,wood pigeon missed by ben
    149,154,1,blackcap (ann) or robin (ben)
    """
  with_files(warblers, () => { expect dawn(options) == printed(expected) })
}

test "an accepted group keeps its differences in the agreed table" with scenarios {
  options = "--accept warbler --accept noise --csv agreed"
  expected = """
    start,end,low,high,source,group,differences
    2.1,6,3600,8800,wren,1,
    47.1,51,2000,6500,warbler,2,confusion
    100,103,2000,6000,blackcap,3,timing
    150,153,2200,6500,bird,4,confusion
    201,212,50,800,noise,5,"confusion, timing"
    """
  with_files(warblers, () => { expect dawn(options) == printed(expected) })
}

test "a verdict makes an accepted group a doubt again, with its usual reason" with scenarios {
  options = "--accept warbler --accept noise --verdicts heard.csv --csv doubts"
  sheet = """
    listener,start,end,low,high,source,verdict
    ann,100,110,2000,6500,blackcap,yes
    """
  expected = """
    group,listener,start,end,low,high,source,why,verdict
    3,ann,100,110,2000,6500,blackcap,timing of blackcap,yes
    3,ben,100,103,2000,6000,blackcap,timing of blackcap,
    4,ann,150,153,2000,6500,blackcap,blackcap (ann) or robin (ben),
    4,ben,150,153,2200,7000,robin,blackcap (ann) or robin (ben),
    6,ann,250,254,300,800,wood pigeon,wood pigeon missed by ben,
    """
  with_files(warblers, () => {
    write_file("heard.csv", sheet)
    expect dawn(options) == printed(expected)
  })
}

test "verdicts that settle an accepted group give its final labels" with scenarios {
  options = "--accept warbler --accept noise --verdicts heard.csv --csv final"
  sheet = """
    listener,start,end,low,high,source,verdict
    ann,47,51,2000,6500,blackcap,yes
    ben,47.1,51.2,1800,6500,garden warbler,no
    """
  expected = """
    start,end,low,high,source,group,basis
    2.1,6,3600,8800,wren,1,agreed
    47,51,2000,6500,blackcap,2,verdict
    100,103,2000,6000,blackcap,3,agreed
    201,212,50,800,noise,5,agreed
    """
  with_files(warblers, () => {
    write_file("heard.csv", sheet)
    expect dawn(options) == CommandResult { stdout: "{expected}\n", stderr: "open doubts: 2\n" }
  })
}

test "the report counts an accepted group as a doubt only if it has a verdict" with scenarios {
  options = "--accept warbler --accept noise --verdicts heard.csv"
  sheet = """
    listener,start,end,low,high,source,verdict
    ann,47,51,2000,6500,blackcap,yes
    ben,47.1,51.2,1800,6500,garden warbler,no
    """
  expected = """
    Agreed labels
    group    start      end         Hz  source    differences
        1  0:02.10  0:06.00  3600-8800  wren
        2  0:47.10  0:51.00  2000-6500  warbler   confusion
        3  1:40.00  1:43.00  2000-6000  blackcap  timing
        4  2:30.00  2:33.00  2200-6500  bird      confusion
        5  3:21.00  3:32.00     50-800  noise     confusion, timing

    6 groups, from 6 labels by ann and 5 by ben
    1  marked alike
    0  missed by ann
    1  missed by ben
    0  kept apart from a sound in another pitch range
    3  given conflicting names (confusion)
    0  named more or less specifically (specificity)
    0  split up differently (grouping)
    2  started or ended differently (timing)
    0  marked at different pitches (pitch)

    Common confusions
    sounds  ann       ben             difference
         1  blackcap  garden warbler  confusion
         1  blackcap  robin           confusion
         1  traffic   aircraft        confusion

    Stretches to hear again (doubts settled: 1 of 3)
      start      end  why
    4:09.00  4:15.00  wood pigeon missed by ben
    2:29.00  2:34.00  blackcap (ann) or robin (ben)
    """
  with_files(warblers, () => {
    write_file("heard.csv", sheet)
    expect dawn(options) == printed(expected)
  })
}

test "accepting a name that isn't in the tree is a bad option" with scenarios {
  options = "--accept warbler --accept dodo --csv final"
  files = each("ann.csv ben.csv", "ann.csv missing.csv")
  with_files(warblers, () => {
    expect run_command("sounds.txt {files} {options}")
      == CommandResult { exit_code: 2, stderr: "dawn: --accept: \"dodo\" isn't in the tree\n" }
  })
}

test "an accepted name doesn't take a lone sound, or one that differs in pitch" with scenarios {
  ann_rows = ["10,14,300,2050,blackcap", "20,24,300,2050,blackcap", "30,34,2000,6500,blackcap"]
  ben_rows = ["10,14,2000,6500,blackcap", "20,24,2000,6500,warbler"]
  expected = """
    start,end,doubts,why
    9,15,1,pitch of blackcap
    19,25,1,pitch of warbler/blackcap
    29,35,1,blackcap missed by ben
    """
  options = "--accept warbler"
  with_files(files_of(ann_rows, ben_rows), () => {
    expect dawn("{options} --csv stretches") == printed(expected)
    expect dawn("{options} --csv final") == CommandResult {
      stdout: "start,end,low,high,source,group,basis\n",
      stderr: "open doubts: 3\n",
    }
  })
}

test "an accepted confusion that differs in pitch is still heard again, as a confusion"
    with scenarios {
  ann_rows = [
    "0,10,2000,4000,blackcap", "2,6,1000,4000,blackcap", "100,104,2000,6000,blackcap",
    "200,204,300,2050,blackcap",
  ]
  ben_rows = [
    "0,10,3000,5000,garden warbler",
    "6,10,3000,6000,garden warbler",
    "100,104,2000,6000,garden warbler",
    "200,204,2000,6000,blackcap",
  ]
  expected = """
    start,end,doubts,why
    0,11,1,blackcap (ann) or garden warbler (ben)
    199,205,1,pitch of blackcap
    """
  with_files(files_of(ann_rows, ben_rows, outline: warblers.outline), () => {
    expect dawn("--accept warbler --csv stretches") == printed(expected)
  })
}
