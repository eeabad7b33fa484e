// The final labels, with and without verdicts.
import server/scenarios { CommandResult, run_command, write_file }
import ../main { dawn, example, example_report, files_of, four_doubts, printed, with_files }

const example_sheet: Str = embed "../../example/heard.csv"

test "the round in README.md, from the sheet to final labels" with scenarios {
  expected = """
    start,end,low,high,source,group,basis
    2.1,6,3600,8800,wren,1,agreed
    12,14.2,2000,6000,song thrush,2,agreed
    21.1,24,1500,7000,thrush,3,agreed
    35.9,38,2000,8000,robin,4,agreed
    47.1,51,2000,6500,blackcap,5,verdict
    48,52.5,300,800,wood pigeon,6,verdict
    75.2,79.1,1800,6000,garden warbler,7,verdict
    """
  options = "--verdicts heard.csv"
  with_files(example, () => {
    write_file("heard.csv", dawn("--csv doubts").stdout)
    expect dawn(options).stdout
      == example_report.replace("hear again", "hear again (doubts settled: 0 of 4)")

    write_file("heard.csv", example_sheet)
    expect dawn(options).stdout.contains("hear again (doubts settled: 3 of 4)\n")
    expect dawn("{options} --csv doubts") == CommandResult { stdout: example_sheet }
    expect dawn("{options} --csv final")
      == CommandResult { stdout: "{expected}\n", stderr: "open doubts: 1\n" }
  })
}

test "without verdicts, the final labels are the agreed ones that aren't in doubt" with scenarios {
  expected = """
    start,end,low,high,source,group,basis
    2.1,6,3600,8800,wren,1,agreed
    21.1,24,1500,7000,thrush,2,agreed
    """
  with_files(four_doubts, () => {
    expect dawn("--csv final")
      == CommandResult { stdout: "{expected}\n", stderr: "open doubts: 4\n" }
  })
}

test "a full sheet gives the same final labels, whichever file comes first" with scenarios {
  sheet = """
    group,listener,start,end,low,high,source,why,verdict
    3,ann,47,51,2000,6500,blackcap,blackcap (ann) or garden warbler (ben),yes
    3,ben,47.1,51.2,1800,6500,garden warbler,blackcap (ann) or garden warbler (ben),blackcap
    4,ann,48,52.5,300,800,wood pigeon,wood pigeon missed by ben,yes
    5,ann,75,79,2000,6500,blackcap,blackcap (ann) or garden warbler (ben),no
    5,ben,75.2,79.1,1800,6000,garden warbler,blackcap (ann) or garden warbler (ben),yes
    6,ben,92,104,50,900,aircraft,aircraft missed by ann,no
    """
  expected = """
    start,end,low,high,source,group,basis
    2.1,6,3600,8800,wren,1,agreed
    21.1,24,1500,7000,thrush,2,agreed
    47.1,51,2000,6500,blackcap,3,verdict
    48,52.5,300,800,wood pigeon,4,verdict
    75.2,79.1,1800,6000,garden warbler,5,verdict
    """
  files = each("ann.csv ben.csv", "ben.csv ann.csv")
  with_files(four_doubts, () => {
    write_file("heard.csv", sheet)
    expect run_command("sounds.txt {files} --verdicts heard.csv --csv final") == printed(expected)

    write_file("final.csv", expected)
    expect run_command("sounds.txt final.csv ann.csv").exit_code == 0
  })
}

test "kept labels of one name give one final label if they overlap solidly" with scenarios {
  ann_rows = [
    "0,3,2000,6500,blackcap", "5,7,3500,6500,wren", "9,12,2200,6000,blackcap",
    "16,19,2000,6500,blackcap", "100,104,1000,3000,bird", "120,124,1000,2999,bird",
    "140,142,3500,9000,wren", "144,146,3500,9000,wren", "160,162,2500,9000,robin",
  ]
  ben_rows = [
    "0.5,20,1800,6400,garden warbler",
    "100,104,2000,6500,blackcap",
    "120,124,2000,6500,blackcap",
    "140,146,3500,9000,wren",
    "160,162,2500,9000,robin",
  ]
  sheet = """
    listener,start,end,low,high,source,verdict
    ann,0,3,2000,6500,blackcap,yes
    ann,5,7,3500,6500,wren,yes
    ann,9,12,2200,6000,blackcap,yes
    ann,16,19,2000,6500,blackcap,no
    ann,100,104,1000,3000,bird,blackcap
    ann,120,124,1000,2999,bird,blackcap
    ann,140,142,3500,9000,wren,yes
    ann,144,146,3500,9000,wren,yes
    ann,160,162,2500,9000,robin,no
    ben,0.5,20,1800,6400,garden warbler,blackcap
    ben,100,104,2000,6500,blackcap,yes
    ben,120,124,2000,6500,blackcap,yes
    ben,140,146,3500,9000,wren,no
    """
  expected = """
    start,end,low,high,source,group,basis
    0.5,12,2000,6400,blackcap,1,verdict
    5,7,3500,6500,wren,2,verdict
    100,104,2000,3000,blackcap,3,verdict
    120,124,1000,2999,blackcap,4,verdict
    120,124,2000,6500,blackcap,4,verdict
    140,142,3500,9000,wren,5,verdict
    144,146,3500,9000,wren,5,verdict
    """
  with_files(files_of(ann_rows, ben_rows, outline: example.outline), () => {
    write_file("heard.csv", sheet)
    expect dawn("--verdicts heard.csv --csv final")
      == CommandResult { stdout: "{expected}\n", stderr: "open doubts: 1\n" }
  })
}

test "kept labels stand too if the one label of their name doesn't overlap them" with scenarios {
  ann_rows = [
    "0,200,2000,6000,bird", "10,12,2000,6000,wren", "80,82,2000,6000,wren",
    "300,330,2000,6000,robin", "400,600,2000,6000,bird", "410,412,2000,6000,wren",
    "442,444,2000,6000,wren",
  ]
  ben_rows = [
    "0,90,2000,6000,bird", "40,42,2000,6000,wren", "302,306,2000,6000,blackbird",
    "320,332,2000,6000,blackbird", "400,490,2000,6000,bird", "440,442,2000,6000,wren",
  ]
  sheet = """
    listener,start,end,low,high,source,verdict
    ann,0,200,2000,6000,bird,no
    ann,10,12,2000,6000,wren,yes
    ann,80,82,2000,6000,wren,yes
    ben,0,90,2000,6000,bird,no
    ben,40,42,2000,6000,wren,yes
    ann,300,330,2000,6000,robin,yes
    ben,302,306,2000,6000,blackbird,robin
    ben,320,332,2000,6000,blackbird,robin
    ann,400,600,2000,6000,bird,no
    ann,410,412,2000,6000,wren,yes
    ann,442,444,2000,6000,wren,yes
    ben,400,490,2000,6000,bird,no
    ben,440,442,2000,6000,wren,yes
    """
  expected = """
    start,end,low,high,source,group,basis
    10,12,2000,6000,wren,1,verdict
    40,42,2000,6000,wren,1,verdict
    80,82,2000,6000,wren,1,verdict
    302,330,2000,6000,robin,2,verdict
    410,412,2000,6000,wren,3,verdict
    440,442,2000,6000,wren,3,verdict
    442,444,2000,6000,wren,3,verdict
    """
  with_files(files_of(ann_rows, ben_rows), () => {
    write_file("heard.csv", sheet)
    expect dawn("--verdicts heard.csv --csv final") == printed(expected)
  })
}
