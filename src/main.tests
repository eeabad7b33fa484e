// Runs the real main on a simulated machine, for the tests in command/, which has a file for each
// subject. The samples here are those that several subjects share.
import server/scenarios { CommandResult, run_command, write_file }

// The tree of categories, and each listener's labels.
pub data Files { outline: Text = small_tree, ann: Text, ben: Text }

pub const file_names = "sounds.txt ann.csv ben.csv"

pub fn with_files(given: Files, scene: fn()) {
  files = [
    ("sounds.txt", given.outline.bytes),
    ("ann.csv", given.ann.bytes),
    ("ben.csv", given.ben.bytes),
  ]
  scenarios.run(main, autostart: false, files: files, scene)
}

// Runs the command on the three files, with Ann's first.
pub fn dawn(options: Str = "") -> CommandResult { run_command("{file_names} {options}") }

pub fn printed(text: Str) -> CommandResult { CommandResult { stdout: "{text}\n" } }

fn labels_file(rows: [Str]) -> Text { "start,end,low,high,source\n" + rows.join("\n") }

pub fn files_of(ann_rows: [Str], ben_rows: [Str], outline: Str = small_tree) -> Files {
  Files { outline, ann: labels_file(ann_rows), ben: labels_file(ben_rows) }
}

pub const sheet_header = "listener,start,end,low,high,source,verdict\n"

const small_tree = """
  bird
    thrush
      blackbird
      song thrush
    warbler
      blackcap
    robin
    wren
    wood pigeon
  traffic
  """

pub const three_songs = ["0,4,2000,6000,wren", "10,14,2000,6000,robin", "20,24,2000,6000,wren"]

const example_tree: Str = embed "../example/sounds.txt"
const example_ann: Str = embed "../example/ann.csv"
const example_ben: Str = embed "../example/ben.csv"
pub const example = Files { outline: example_tree, ann: example_ann, ben: example_ben }

// Six groups, of which four are worth hearing again.
pub const four_doubts = Files {
  outline: example.outline,
  ann: """
    start,end,low,high,source
    2,6.1,3500,9000,wren
    21,24,1500,7000,blackbird
    47,51,2000,6500,blackcap
    48,52.5,300,800,wood pigeon
    75,79,2000,6500,blackcap
    """,
  ben: """
    start,end,low,high,source
    2.1,6,3600,8800,wren
    21.1,24.1,1500,7500,thrush
    47.1,51.2,1800,6500,garden warbler
    75.2,79.1,1800,6000,garden warbler
    92,104,50,900,aircraft
    """,
}

// Six groups. Two agree on a warbler, one only on "bird" and one only on "noise".
const warblers = Files {
  outline: """
    bird
      thrush
        blackbird
        song thrush
      warbler
        blackcap
        garden warbler
      robin
      wren
      wood pigeon
    noise
      traffic
      aircraft
    """,
  ann: """
    start,end,low,high,source
    2,6,3500,9000,wren
    47,51,2000,6500,blackcap
    100,110,2000,6500,blackcap
    150,153,2000,6500,blackcap
    200,212,50,900,traffic
    250,254,300,800,wood pigeon
    """,
  ben: """
    start,end,low,high,source
    2.1,6,3600,8800,wren
    47.1,51.2,1800,6500,garden warbler
    100,103,2000,6000,blackcap
    150,153,2200,7000,robin
    201,212,50,800,aircraft
    """,
}

pub const example_report: Str = embed "../example/report.txt"

test "a group that agrees on an accepted name, or a kind of it, leaves the sheet" with scenarios {
  options = "--accept warbler --csv doubts"
  expected = """
    group,listener,start,end,low,high,source,why,verdict
    4,ann,150,153,2000,6500,blackcap,blackcap (ann) or robin (ben),
    4,ben,150,153,2200,7000,robin,blackcap (ann) or robin (ben),
    5,ann,200,212,50,900,traffic,traffic (ann) or aircraft (ben),
    5,ben,201,212,50,800,aircraft,traffic (ann) or aircraft (ben),
    6,ann,250,254,300,800,wood pigeon,wood pigeon missed by ben,
    """
  with_files(warblers, () => { expect dawn(options) == printed(expected) })
}

test "an accepted group's agreed label is final, under its own name" with scenarios {
  options = "--accept warbler --csv final"
  expected = """
    start,end,low,high,source,group,basis
    2.1,6,3600,8800,wren,1,agreed
    47.1,51,2000,6500,warbler,2,agreed
    100,103,2000,6000,blackcap,3,agreed
    """
  with_files(warblers, () => {
    expect dawn(options) == CommandResult { stdout: "{expected}\n", stderr: "open doubts: 3\n" }
  })
}

test "accepted names may repeat in any case, and their groups leave the stretches" with scenarios {
  options = "--accept Blackcap --accept NOISE --accept noise --csv stretches"
  expected = """
    start,end,doubts,why
    46,52.2,1,blackcap (ann) or garden warbler (ben)
    249,255,1,wood pigeon missed by ben
    149,154,1,blackcap (ann) or robin (ben)
    """
  with_files(warblers, () => { expect dawn(options) == printed(expected) })
}

test "an accepted group keeps its differences in the agreed table" with scenarios {
  options = "--accept warbler --accept noise --csv agreed"
  expected = """
    start,end,low,high,source,group,differences
    2.1,6,3600,8800,wren,1,
    47.1,51,2000,6500,warbler,2,confusion
    100,103,2000,6000,blackcap,3,timing
    150,153,2200,6500,bird,4,confusion
    201,212,50,800,noise,5,"confusion, timing"
    """
  with_files(warblers, () => { expect dawn(options) == printed(expected) })
}

test "a verdict makes an accepted group a doubt again, with its usual reason" with scenarios {
  options = "--accept warbler --accept noise --verdicts heard.csv --csv doubts"
  sheet = """
    listener,start,end,low,high,source,verdict
    ann,100,110,2000,6500,blackcap,yes
    """
  expected = """
    group,listener,start,end,low,high,source,why,verdict
    3,ann,100,110,2000,6500,blackcap,timing of blackcap,yes
    3,ben,100,103,2000,6000,blackcap,timing of blackcap,
    4,ann,150,153,2000,6500,blackcap,blackcap (ann) or robin (ben),
    4,ben,150,153,2200,7000,robin,blackcap (ann) or robin (ben),
    6,ann,250,254,300,800,wood pigeon,wood pigeon missed by ben,
    """
  with_files(warblers, () => {
    write_file("heard.csv", sheet)
    expect dawn(options) == printed(expected)
  })
}

test "verdicts that settle an accepted group give its final labels" with scenarios {
  options = "--accept warbler --accept noise --verdicts heard.csv --csv final"
  sheet = """
    listener,start,end,low,high,source,verdict
    ann,47,51,2000,6500,blackcap,yes
    ben,47.1,51.2,1800,6500,garden warbler,no
    """
  expected = """
    start,end,low,high,source,group,basis
    2.1,6,3600,8800,wren,1,agreed
    47,51,2000,6500,blackcap,2,verdict
    100,103,2000,6000,blackcap,3,agreed
    201,212,50,800,noise,5,agreed
    """
  with_files(warblers, () => {
    write_file("heard.csv", sheet)
    expect dawn(options) == CommandResult { stdout: "{expected}\n", stderr: "open doubts: 2\n" }
  })
}

test "the report counts an accepted group as a doubt only if it has a verdict" with scenarios {
  options = "--accept warbler --accept noise --verdicts heard.csv"
  sheet = """
    listener,start,end,low,high,source,verdict
    ann,47,51,2000,6500,blackcap,yes
    ben,47.1,51.2,1800,6500,garden warbler,no
    """
  expected = """
    Agreed labels
    group    start      end         Hz  source    differences
        1  0:02.10  0:06.00  3600-8800  wren
        2  0:47.10  0:51.00  2000-6500  warbler   confusion
        3  1:40.00  1:43.00  2000-6000  blackcap  timing
        4  2:30.00  2:33.00  2200-6500  bird      confusion
        5  3:21.00  3:32.00     50-800  noise     confusion, timing

    6 groups, from 6 labels by ann and 5 by ben
    1  marked alike
    0  missed by ann
    1  missed by ben
    0  kept apart from a sound in another pitch range
    3  given conflicting names (confusion)
    0  named more or less specifically (specificity)
    0  split up differently (grouping)
    2  started or ended differently (timing)
    0  marked at different pitches (pitch)

    Common confusions
    sounds  ann       ben             difference
         1  blackcap  garden warbler  confusion
         1  blackcap  robin           confusion
         1  traffic   aircraft        confusion

    Stretches to hear again (doubts settled: 1 of 3)
      start      end  why
    4:09.00  4:15.00  wood pigeon missed by ben
    2:29.00  2:34.00  blackcap (ann) or robin (ben)
    """
  with_files(warblers, () => {
    write_file("heard.csv", sheet)
    expect dawn(options) == printed(expected)
  })
}

test "accepting a name that isn't in the tree is a bad option" with scenarios {
  options = "--accept warbler --accept dodo --csv final"
  files = each("ann.csv ben.csv", "ann.csv missing.csv")
  with_files(warblers, () => {
    expect run_command("sounds.txt {files} {options}")
      == CommandResult { exit_code: 2, stderr: "dawn: --accept: \"dodo\" isn't in the tree\n" }
  })
}

test "an accepted name doesn't take a lone sound, or one that differs in pitch" with scenarios {
  ann_rows = ["10,14,300,2050,blackcap", "20,24,300,2050,blackcap", "30,34,2000,6500,blackcap"]
  ben_rows = ["10,14,2000,6500,blackcap", "20,24,2000,6500,warbler"]
  expected = """
    start,end,doubts,why
    9,15,1,pitch of blackcap
    19,25,1,pitch of warbler/blackcap
    29,35,1,blackcap missed by ben
    """
  options = "--accept warbler"
  with_files(files_of(ann_rows, ben_rows), () => {
    expect dawn("{options} --csv stretches") == printed(expected)
    expect dawn("{options} --csv final") == CommandResult {
      stdout: "start,end,low,high,source,group,basis\n",
      stderr: "open doubts: 3\n",
    }
  })
}

test "a mistake in a sheet is reported with its line, and nothing is printed" with scenarios {
  options = "--verdicts heard.csv"
  with_files(four_doubts, () => {
    expect dawn(options)
      == CommandResult { exit_code: 2, stderr: "dawn: \"heard.csv\": no such file or folder\n" }

    write_file(
      "heard.csv",
      sheet_header + """
        ann,47,51,2000,6500,blackcap,yes
        ben,92,104,50,900,aircraft,no
        ann,47,51,2000,6500,blackcap,garden warbler
        """,
    )
    expect dawn("{options} --csv stretches") == CommandResult {
      exit_code: 1,
      stderr: "dawn: heard.csv:4: line 2 gives this label a different verdict\n",
    }

    write_file(
      "heard.csv",
      "{sheet_header}ann,48,52.5,300,800,wood pigeon,yes\nann,92,104,50,900,aircraft,no",
    )
    expect dawn("{options} --csv final") == CommandResult {
      exit_code: 1,
      stderr: "dawn: heard.csv:3: ann has no label with these numbers and this source\n",
    }

    expect dawn("--verdicts ann.csv") == CommandResult {
      exit_code: 1,
      stderr: "dawn: ann.csv:1: the header has no \"listener\" column\n",
    }
  })
}

test "a mistake is reported with its place, and nothing is printed" with scenarios {
  with_files(example, () => {
    write_file("cy.csv", "start,end,low,high,source\n1,2,3,4,dodo\n")
    write_file("twice.txt", "bird\n  bird\n")
    expect run_command("sounds.txt ann.csv cy.csv") == CommandResult {
      exit_code: 1,
      stderr: "dawn: cy.csv:2: \"dodo\" isn't in the tree of categories\n",
    }

    expect run_command("twice.txt ann.csv ben.csv") == CommandResult {
      exit_code: 1,
      stderr: "dawn: twice.txt:2: \"bird\" is already in the tree\n",
    }

    expect run_command("sounds.txt x ben.csv")
      == CommandResult { exit_code: 2, stderr: "dawn: \"x\": no such file or folder\n" }
    expect run_command("sounds.txt ann.csv").exit_code == 2
    expect dawn("--tolerance=-1s").exit_code == 2
  })
}

test "a stray space in the tree is refused" with scenarios {
  message = "the indent doesn't line up with a category above, and isn't one step deeper"
  outline = "bird\n  robin\n   wren\n  thrush\n"
  with_files(files_of(["0,4,2000,6000,wren"], ["0,4,2000,6000,robin"], outline), () => {
    expect dawn("--csv final")
      == CommandResult { exit_code: 1, stderr: "dawn: sounds.txt:3: {message}\n" }
  })
}

const stray_quote = "a cell runs over a line and may hold another row, so look for a stray quote"

test "ditto marks that would swallow a label are refused" with scenarios {
  ann_labels = """
    start,end,low,high,source,notes
    0,4,2000,6000,wren,faint
    10,14,2000,6000,robin,"
    20,24,2000,6000,wren,"
    """
  with_files(Files { ann: ann_labels, ben: labels_file(three_songs) }, () => {
    expect dawn("--csv final")
      == CommandResult { exit_code: 1, stderr: "dawn: ann.csv:3: {stray_quote}\n" }
  })
}

test "ditto marks in a sheet are refused, even beside a blank verdict" with scenarios {
  sheet = """
    listener,start,end,low,high,source,verdict,notes
    ann,0,4,2000,6000,wren,,"
    ben,0,4,2000,6000,wren,no,"
    """
  with_files(files_of(three_songs, three_songs), () => {
    write_file("heard.csv", sheet)
    expect dawn("--verdicts heard.csv --csv final")
      == CommandResult { exit_code: 1, stderr: "dawn: heard.csv:2: {stray_quote}\n" }
  })
}

test "a note may have two lines or many commas, and a tree may have any step" with scenarios {
  ann_labels = """
    start,end,low,high,source,notes
    0,4,2000,6000,wren,"faint, far, left,
    low, brief"
    10,14,2000,6000,robin,"near, loud, clear, high, long, right"
    20,24,2000,6000,wren,
    """
  expected = """
    start,end,low,high,source,group,basis
    0,4,2000,6000,wren,1,agreed
    10,14,2000,6000,robin,2,agreed
    20,24,2000,6000,wren,3,agreed
    """
  outline = "bird\n   thrush\n      blackbird\n # small birds\n   robin\n   wren\n"
  with_files(Files { outline, ann: ann_labels, ben: labels_file(three_songs) }, () => {
    expect dawn("--csv final") == printed(expected)
  })
}

test listener_names {
  "may/ann.csv", "ben"         => ("ann", "ben")
  "ann.v2.csv", "../ann.csv"   => ("ann.v2", "ann")
  "ann/day.csv", "ben/day.csv" => ("first", "second")
}
