// Why a group is heard again, and how that is put.
import server/scenarios { CommandResult, run_command, write_file }
import ../main { Files, dawn, example, files_of, printed, with_files }

// Four groups with several names. Only in the first two did both listeners write the same one.
const hidden_birds = Files {
  ann: """
    start,end,low,high,source
    0,4,2000,6000,wren
    0,8,2000,6000,bird
    100,140,2000,6000,bird
    110,112,2000,6000,wren
    200,204,2000,6000,blackbird
    300,320,2000,6000,thrush
    """,
  ben: """
    start,end,low,high,source
    0,4,2000,6000,wren
    100,140,2000,6000,bird
    130,132,2000,6000,robin
    200,204,2000,6000,thrush
    300,308,2000,6000,blackbird
    312,320,2000,6000,song thrush
    """,
}

test "a stretch gives each kind of reason" with scenarios {
  header = "start,end,low,high,source\n"
  with_files(example, () => {
    write_file("a", "{header}1,2,1,2,wood pigeon\n1,2,5,9,wren\n3,4,5,9,robin\n")
    write_file("b", "{header}1,2,1,9,bird\n3.9,5,5,9,robin\n5,6,5,9,wren\n6,7,5,9,wren\n")
    why = "wood pigeon (a) kept apart from another sound, timing of robin, wren missed by a x2"
    expect run_command("sounds.txt a b --csv stretches")
      == printed("start,end,doubts,why\n0,8,4,\"{why}\"")
  })
}

test "a group is heard again if it shares less than half of the narrower pitch range"
    with scenarios {
  ann_rows = ["10,14,300,2050,bird", "30,34,1000,3000,bird", "50,54,1000,2999,bird"]
  ben_rows = ["10,14,2000,6500,blackcap", "30,34,2000,6500,blackcap", "50,54,2000,6500,blackcap"]
  expected = """
    start,end,doubts,why
    9,15,1,pitch of bird/blackcap
    49,55,1,pitch of bird/blackcap
    """
  with_files(files_of(ann_rows, ben_rows), () => {
    expect dawn("--csv stretches") == printed(expected)
  })
}

test "the report counts a difference in pitch, and gives it as the reason before timing"
    with scenarios {
  ann_rows = ["10,14,300,2050,bird"]
  ben_rows = ["13,20,2000,6500,blackcap"]
  expected = """
    Agreed labels
    group    start      end         Hz  source  differences
        1  0:13.00  0:14.00  2000-2050  bird    specificity, timing, pitch

    1 group, from 1 label by ann and 1 by ben
    0  marked alike
    0  missed by ann
    0  missed by ben
    0  kept apart from a sound in another pitch range
    0  given conflicting names (confusion)
    1  named more or less specifically (specificity)
    0  split up differently (grouping)
    1  started or ended differently (timing)
    1  marked at different pitches (pitch)

    Common confusions
    sounds  ann   ben       difference
         1  bird  blackcap  specificity

    Stretches to hear again
      start      end  why
    0:09.00  0:21.00  pitch of bird/blackcap
    """
  with_files(files_of(ann_rows, ben_rows), () => { expect dawn() == printed(expected) })
}

test "a name that both listeners wrote is heard again if its group has another" with scenarios {
  expected = """
    group,listener,start,end,low,high,source,why,verdict
    1,ann,0,4,2000,6000,wren,names of bird/wren,
    1,ann,0,8,2000,6000,bird,names of bird/wren,
    1,ben,0,4,2000,6000,wren,names of bird/wren,
    2,ann,100,140,2000,6000,bird,names of bird/robin/wren,
    2,ann,110,112,2000,6000,wren,names of bird/robin/wren,
    2,ben,100,140,2000,6000,bird,names of bird/robin/wren,
    2,ben,130,132,2000,6000,robin,names of bird/robin/wren,
    """
  with_files(hidden_birds, () => { expect dawn("--csv doubts") == printed(expected) })
}

test "a group that may hide a second bird isn't final until it's settled" with scenarios {
  sheet = """
    listener,start,end,low,high,source,verdict
    ann,0,4,2000,6000,wren,yes
    ann,0,8,2000,6000,bird,robin
    ben,0,4,2000,6000,wren,yes
    """
  expected = """
    start,end,low,high,source,group,basis
    0,4,2000,6000,wren,1,verdict
    0,8,2000,6000,robin,1,verdict
    200,204,2000,6000,thrush,3,agreed
    300,320,2000,6000,thrush,4,agreed
    """
  with_files(hidden_birds, () => {
    write_file("heard.csv", sheet)
    expect dawn("--verdicts heard.csv --csv final")
      == CommandResult { stdout: "{expected}\n", stderr: "open doubts: 1\n" }
  })
}

test "timing is the reason before names, and only the agreed name can be accepted" with scenarios {
  ann_rows = [
    "10,14,2000,6000,wren", "10,18,2000,6000,bird", "100,104,2000,6000,wren",
    "100,110,2000,6000,bird", "200,204,2000,6000,blackbird", "201,203,2000,6000,thrush",
  ]
  ben_rows = ["10,14,2000,6000,wren", "100,104,2000,6000,wren", "200,204,2000,6000,blackbird"]
  options = "--accept thrush --accept wren --csv stretches"
  expected = """
    start,end,doubts,why
    99,111,1,timing of bird/wren
    9,19,1,names of bird/wren
    """
  with_files(files_of(ann_rows, ben_rows), () => { expect dawn(options) == printed(expected) })
}

test "a sound that's kept apart is on the sheet, under the listener who marked it" with scenarios {
  ann_rows = ["10,14,300,800,wood pigeon", "10,14,3500,9000,wren"]
  expected = """
    group,listener,start,end,low,high,source,why,verdict
    1,ann,10,14,300,800,wood pigeon,wood pigeon (ann) kept apart from another sound,
    """
  with_files(files_of(ann_rows, ["10,14,300,9000,bird"]), () => {
    expect run_command("sounds.txt ben.csv ann.csv --csv doubts") == printed(expected)
  })
}
