// The report, which is printed unless --csv asks for a table.
import server/scenarios { CommandResult, run_command, write_file }
import ../main { dawn, example, example_report, files_of, printed, sheet_header, with_files }

test "the report" with scenarios {
  with_files(example, () => { expect dawn() == CommandResult { stdout: example_report } })
}

test "a shortened list says how much it leaves out" with scenarios {
  with_files(example, () => {
    shown = dawn("--top 1").stdout
    expect shown.contains("\nand 1 more, in --csv confusions\n")
    expect shown.ends_with("missed by ben\nand 2 more, in --csv stretches\n")
    expect dawn("--top 0").exit_code == 2
  })
}

test "a report on no labels says that there's nothing to show" with scenarios {
  with_files(example, () => {
    write_file("quiet.csv", "start,end,low,high,source\n")
    shown = run_command("sounds.txt quiet.csv quiet.csv").stdout
    expect shown.starts_with("Agreed labels\nnone\n")
    expect shown.ends_with("Common confusions\nnone\n\nStretches to hear again\nnone\n")
  })
}

test "the report rounds pitch, and gives all of a listener's names for a sound" with scenarios {
  ann_rows = ["0,4,100.5,200.5,wren", "0,3,100.5,200.5,robin"]
  with_files(files_of(ann_rows, ["0,4,0,300,thrush"]), () => {
    shown = dawn().stdout
    expect shown.contains("0:04.00  101-201  bird")
    expect shown.ends_with("0:05.00  robin/wren (ann) or thrush (ben)\n")
  })
}

test "a long morning's report shows hours, and counts the doubts that it leaves out"
    with scenarios {
  ann_rows = [
    "10,14,2000,6000,robin",
    "3725.5,3729,2000,6000,blackbird",
    "3800,3810,300,800,wood pigeon",
  ]
  ben_rows = ["10,14,2000,6000,wren", "3725.5,3729,2000,6000,thrush"]
  expected = """
    Agreed labels
    group       start         end         Hz  source  differences
        1     0:10.00     0:14.00  2000-6000  bird    confusion
        2  1:02:05.50  1:02:09.00  2000-6000  thrush  specificity

    3 groups, from 3 labels by ann and 2 by ben
    0  marked alike
    0  missed by ann
    1  missed by ben
    0  kept apart from a sound in another pitch range
    1  given conflicting names (confusion)
    1  named more or less specifically (specificity)
    0  split up differently (grouping)
    0  started or ended differently (timing)
    0  marked at different pitches (pitch)

    Common confusions
    sounds  ann    ben   difference
         1  robin  wren  confusion
    and 1 more, in --csv confusions

    Stretches to hear again (doubts settled: 0 of 2)
         start         end  why
    1:03:19.00  1:03:31.00  wood pigeon missed by ben
    and 1 more, in --csv stretches
    """
  with_files(files_of(ann_rows, ben_rows), () => {
    write_file("heard.csv", sheet_header)
    expect dawn("--top 1 --verdicts heard.csv") == printed(expected)
  })
}
