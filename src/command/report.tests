// The report, which is printed unless --csv asks for a table.
import server/scenarios { CommandResult, run_command, write_file }
import ../main { dawn, example, example_report, files_of, with_files }

test "the report" with scenarios {
  with_files(example, () => { expect dawn() == CommandResult { stdout: example_report } })
}

test "a shortened list says how much it leaves out" with scenarios {
  with_files(example, () => {
    shown = dawn("--top 1").stdout
    expect shown.contains("\nand 1 more, in --csv confusions\n")
    expect shown.ends_with("missed by ben\nand 2 more, in --csv stretches\n")
    expect dawn("--top 0").exit_code == 2
  })
}

test "a report on no labels says that there's nothing to show" with scenarios {
  with_files(example, () => {
    write_file("quiet.csv", "start,end,low,high,source\n")
    shown = run_command("sounds.txt quiet.csv quiet.csv").stdout
    expect shown.starts_with("Agreed labels\nnone\n")
    expect shown.ends_with("Common confusions\nnone\n\nStretches to hear again\nnone\n")
  })
}

test "the report rounds pitch, and gives all of a listener's names for a sound" with scenarios {
  ann_rows = ["0,4,100.5,200.5,wren", "0,3,100.5,200.5,robin"]
  with_files(files_of(ann_rows, ["0,4,0,300,thrush"]), () => {
    shown = dawn().stdout
    expect shown.contains("0:04.00  101-201  bird")
    expect shown.ends_with("0:05.00  robin/wren (ann) or thrush (ben)\n")
  })
}
