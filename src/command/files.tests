// What the files may hold, and how a mistake in one is reported.
import server/scenarios { CommandResult, run_command, write_file }
import ../main {
  Files, dawn, example, files_of, four_doubts, labels_file, printed, sheet_header, three_songs,
  with_files,
}

const stray_quote = "a cell runs over a line and may hold another row, so look for a stray quote"

test "a mistake is reported with its place, and nothing is printed" with scenarios {
  with_files(example, () => {
    write_file("cy.csv", "start,end,low,high,source\n1,2,3,4,dodo\n")
    write_file("twice.txt", "bird\n  bird\n")
    expect run_command("sounds.txt ann.csv cy.csv") == CommandResult {
      exit_code: 1,
      stderr: "dawn: cy.csv:2: \"dodo\" isn't in the tree of categories\n",
    }

    expect run_command("twice.txt ann.csv ben.csv") == CommandResult {
      exit_code: 1,
      stderr: "dawn: twice.txt:2: \"bird\" is already in the tree\n",
    }

    expect run_command("sounds.txt x ben.csv")
      == CommandResult { exit_code: 2, stderr: "dawn: \"x\": no such file or folder\n" }
    expect run_command("sounds.txt ann.csv").exit_code == 2
    expect dawn("--tolerance=-1s").exit_code == 2
  })
}

test "a mistake in a sheet is reported with its line, and nothing is printed" with scenarios {
  options = "--verdicts heard.csv"
  with_files(four_doubts, () => {
    expect dawn(options)
      == CommandResult { exit_code: 2, stderr: "dawn: \"heard.csv\": no such file or folder\n" }

    write_file(
      "heard.csv",
      sheet_header + """
        ann,47,51,2000,6500,blackcap,yes
        ben,92,104,50,900,aircraft,no
        ann,47,51,2000,6500,blackcap,garden warbler
        """,
    )
    expect dawn("{options} --csv stretches") == CommandResult {
      exit_code: 1,
      stderr: "dawn: heard.csv:4: line 2 gives this label a different verdict\n",
    }

    write_file(
      "heard.csv",
      "{sheet_header}ann,48,52.5,300,800,wood pigeon,yes\nann,92,104,50,900,aircraft,no",
    )
    expect dawn("{options} --csv final") == CommandResult {
      exit_code: 1,
      stderr: "dawn: heard.csv:3: ann has no label with these numbers and this source\n",
    }

    expect dawn("--verdicts ann.csv") == CommandResult {
      exit_code: 1,
      stderr: "dawn: ann.csv:1: the header has no \"listener\" column\n",
    }
  })
}

test "a sheet's numbers are checked only in the rows that have a verdict" with scenarios {
  message = "start is \"1:05\", not a number from 0 to a trillion"
  sheet = """
    listener,start,end,low,high,source,verdict
    nobody,x,y,2000,6000,dodo,
    ann,1:05,69,2000,6000,wren,yes
    """
  with_files(files_of(["65,69,2000,6000,wren"], []), () => {
    write_file("heard.csv", sheet)
    expect dawn("--verdicts heard.csv --csv final")
      == CommandResult { exit_code: 1, stderr: "dawn: heard.csv:3: {message}\n" }
  })
}

test "a stray space in the tree is refused" with scenarios {
  message = "the indent doesn't line up with a category above, and isn't one step deeper"
  outline = "bird\n  robin\n   wren\n  thrush\n"
  with_files(files_of(["0,4,2000,6000,wren"], ["0,4,2000,6000,robin"], outline), () => {
    expect dawn("--csv final")
      == CommandResult { exit_code: 1, stderr: "dawn: sounds.txt:3: {message}\n" }
  })
}

test "ditto marks that would swallow a label are refused" with scenarios {
  ann_labels = """
    start,end,low,high,source,notes
    0,4,2000,6000,wren,faint
    10,14,2000,6000,robin,"
    20,24,2000,6000,wren,"
    """
  with_files(Files { ann: ann_labels, ben: labels_file(three_songs) }, () => {
    expect dawn("--csv final")
      == CommandResult { exit_code: 1, stderr: "dawn: ann.csv:3: {stray_quote}\n" }
  })
}

test "ditto marks in a sheet are refused, even beside a blank verdict" with scenarios {
  sheet = """
    listener,start,end,low,high,source,verdict,notes
    ann,0,4,2000,6000,wren,,"
    ben,0,4,2000,6000,wren,no,"
    """
  with_files(files_of(three_songs, three_songs), () => {
    write_file("heard.csv", sheet)
    expect dawn("--verdicts heard.csv --csv final")
      == CommandResult { exit_code: 1, stderr: "dawn: heard.csv:2: {stray_quote}\n" }
  })
}

test "stray quotes are refused even if they share a hidden row among several cells" with scenarios {
  ann_labels = """
    start,end,low,high,source,site,wind,note
    0,4,2000,6000,wren,",","
    10,14,2000,6000,wren,pond,",faint
    """
  with_files(Files { ann: ann_labels, ben: labels_file([]) }, () => {
    expect dawn("--csv groups")
      == CommandResult { exit_code: 1, stderr: "dawn: ann.csv:2: {stray_quote}\n" }
  })
}

test "a note may have two lines or many commas, and a tree may have any step" with scenarios {
  ann_labels = """
    start,end,low,high,source,notes
    0,4,2000,6000,wren,"faint, far, left,
    low, brief"
    10,14,2000,6000,robin,"near, loud, clear, high, long, right"
    20,24,2000,6000,wren,
    """
  expected = """
    start,end,low,high,source,group,basis
    0,4,2000,6000,wren,1,agreed
    10,14,2000,6000,robin,2,agreed
    20,24,2000,6000,wren,3,agreed
    """
  outline = "bird\n   thrush\n      blackbird\n # small birds\n   robin\n   wren\n"
  with_files(Files { outline, ann: ann_labels, ben: labels_file(three_songs) }, () => {
    expect dawn("--csv final") == printed(expected)
  })
}

test "each file has its own separator and columns, and a name may look like a formula"
    with scenarios {
  files = Files {
    outline: "bird\n  wren\n-hum\n",
    ann: """
      Source\tStart\tEnd\tLow\tHigh\tlistener\tverdict\tverdict
      -hum\t1.23456789\t5\t50\t100\tben\tno\tmaybe
      """,
    ben: """
      start|end|low|high|source
      1.2|5|50|100|'-hum
      """,
  }

  expected = """
    start,end,low,high,source,group,basis
    "1.234568","5","50","100","'-hum","1","agreed"
    """
  with_files(files, () => { expect dawn("--csv final") == printed(expected) })
}
