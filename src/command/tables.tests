// The tables that need no sheet: agreed, groups, confusions and stretches.
import server/scenarios { run_command, write_file }
import ../main { dawn, example, files_of, printed, with_files }

test "the agreed labels" with scenarios {
  expected = """
    start,end,low,high,source,group,differences
    2.1,6,3600,8800,wren,1,
    12,14.2,2000,6000,song thrush,2,grouping
    21.1,24,1500,7000,thrush,3,specificity
    35.9,38,2000,8000,robin,4,timing
    47.1,51,2000,6500,warbler,5,confusion
    75.2,79,2000,6000,warbler,7,confusion
    """
  with_files(example, () => {
    expect dawn("--csv agreed") == printed(expected)
    expect run_command("sounds.txt ben.csv ann.csv --csv agreed") == printed(expected)
    expect dawn("--csv agreed --tolerance 0.7s") == printed(expected.replace("timing", ""))

    write_file("agreed.csv", expected)
    expect run_command("sounds.txt agreed.csv ann.csv").exit_code == 0
  })
}

test "the groups have a row for each label" with scenarios {
  expected = """
    group,listener,line,start,end,low,high,source,differences
    1,ann,2,2,6.1,3500,9000,wren,
    1,ben,2,2.1,6,3600,8800,wren,
    2,ann,3,12,12.4,2000,6000,song thrush,grouping
    2,ann,4,12.9,13.3,2000,6000,song thrush,grouping
    2,ann,5,13.8,14.2,2200,6000,song thrush,grouping
    2,ben,3,11.9,14.3,1900,6200,song thrush,grouping
    3,ann,6,21,24,1500,7000,blackbird,specificity
    3,ben,4,21.1,24.1,1500,7500,thrush,specificity
    4,ann,7,35.2,38,2000,8000,robin,timing
    4,ben,5,35.9,38.6,2000,8500,robin,timing
    5,ann,8,47,51,2000,6500,blackcap,confusion
    5,ben,6,47.1,51.2,1800,6500,garden warbler,confusion
    6,ann,9,48,52.5,300,800,wood pigeon,missed
    7,ann,10,75,79,2000,6500,blackcap,confusion
    7,ben,7,75.2,79.1,1800,6000,garden warbler,confusion
    8,ben,8,92,104,50,900,aircraft,missed
    """
  with_files(example, () => { expect dawn("--csv groups") == printed(expected) })
}

test "the confusions and the stretches" with scenarios {
  confusions = """
    first,second,difference,sounds
    blackcap,garden warbler,confusion,2
    blackbird,thrush,specificity,1
    """
  stretches = """
    start,end,doubts,why
    46,53.5,2,"blackcap (ann) or garden warbler (ben), wood pigeon missed by ben"
    91,105,1,aircraft missed by ann
    74,80.1,1,blackcap (ann) or garden warbler (ben)
    """
  with_files(example, () => {
    expect dawn("--csv confusions") == printed(confusions)
    expect dawn("--csv stretches") == printed(stretches)
  })
}

test "the confusions count groups, keep who said which, and put conflicts first" with scenarios {
  ann_rows = [
    "0,4,2000,6000,blackbird",
    "10,14,2000,6000,blackbird",
    "20,24,2000,6000,blackbird",
    "30,34,2000,6000,robin",
    "40,42,2000,6000,blackcap",
    "43,45,2000,6000,blackcap",
    "50,54,2000,6000,blackcap",
    "60,64,2000,6000,garden warbler",
  ]
  ben_rows = [
    "0,4,2000,6000,thrush",
    "10,14,2000,6000,thrush",
    "20,24,2000,6000,thrush",
    "30,34,2000,6000,wren",
    "40,45,2000,6000,garden warbler",
    "50,54,2000,6000,garden warbler",
    "60,64,2000,6000,blackcap",
  ]
  expected = """
    first,second,difference,sounds
    blackcap,garden warbler,confusion,2
    garden warbler,blackcap,confusion,1
    robin,wren,confusion,1
    blackbird,thrush,specificity,3
    """
  with_files(files_of(ann_rows, ben_rows, outline: example.outline), () => {
    expect dawn("--csv confusions") == printed(expected)
  })
}
