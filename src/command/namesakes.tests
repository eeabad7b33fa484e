// A label stays with its namesake, whatever longer or conflicting labels lie over it.
import server/scenarios { run_command }
import ../main { dawn, files_of, printed, with_files }

test "a song stays with its own bout, and the long label over it is missed" with scenarios {
  ann_rows = ["0,2,3500,9000,wren", "4,6,3500,9000,wren", "8,10,3500,9000,wren"]
  ben_rows = ["0,10,3500,9000,wren", "7,30,2000,8000,bird"]
  expected = """
    group,listener,line,start,end,low,high,source,differences
    1,ann,2,0,2,3500,9000,wren,grouping
    1,ann,3,4,6,3500,9000,wren,grouping
    1,ann,4,8,10,3500,9000,wren,grouping
    1,ben,2,0,10,3500,9000,wren,grouping
    2,ben,3,7,30,2000,8000,bird,missed
    """
  with_files(files_of(ann_rows, ben_rows), () => {
    expect dawn("--csv groups") == printed(expected)
    expect run_command("sounds.txt ben.csv ann.csv --csv stretches")
      == printed("start,end,doubts,why\n6,31,1,bird missed by ann")
  })
}

test "a long label doesn't join a song that both listeners named" with scenarios {
  ann_rows = ["8,10,3500,9000,wren"]
  ben_rows = ["8,10,3500,9000,wren", "7,30,2000,8000,bird"]
  expected = """
    start,end,low,high,source,group,differences
    8,10,3500,9000,wren,2,
    """
  with_files(files_of(ann_rows, ben_rows), () => {
    expect dawn("--csv agreed") == printed(expected)
  })
}

test "a short, vague bout doesn't take the first song of a long one" with scenarios {
  ann_rows = [
    "0,2,1500,7000,song thrush",
    "5,7,1500,7000,blackbird",
    "6,8,1500,7000,song thrush",
    "20,23,1500,7000,blackbird",
    "38,40,1500,7000,blackbird",
  ]
  ben_rows = ["0,8,1500,7000,thrush", "5,40,1500,7000,blackbird"]
  expected = """
    start,end,low,high,source,group,differences
    0,8,1500,7000,thrush,1,"specificity, grouping"
    5,40,1500,7000,blackbird,2,grouping
    """
  with_files(files_of(ann_rows, ben_rows), () => {
    expect dawn("--csv agreed") == printed(expected)
  })
}

test "a long label still gathers the songs that have no namesake" with scenarios {
  ann_rows = ["0,600,2000,8000,bird", "10,20,3500,9000,wren"]
  ben_rows = [
    "10,12,3500,9000,wren", "14,16,3500,9000,wren", "18,20,3500,9000,wren",
    "100,101,1500,7000,robin",
  ]
  expected = """
    group,listener,line,start,end,low,high,source,differences
    1,ann,2,0,600,2000,8000,bird,"specificity, timing"
    1,ben,5,100,101,1500,7000,robin,"specificity, timing"
    2,ann,3,10,20,3500,9000,wren,grouping
    2,ben,2,10,12,3500,9000,wren,grouping
    2,ben,3,14,16,3500,9000,wren,grouping
    2,ben,4,18,20,3500,9000,wren,grouping
    """
  with_files(files_of(ann_rows, ben_rows), () => {
    expect dawn("--csv groups") == printed(expected)
  })
}

test "a long label isn't paired with a bout that has its own chirps" with scenarios {
  ann_rows = ["10,20,3500,9000,wren"]
  ben_rows = ["0,600,2000,8000,bird", "10,12,3500,9000,wren", "18,20,3500,9000,wren"]
  expected = """
    start,end,low,high,source,group,differences
    10,20,3500,9000,wren,2,grouping
    """
  with_files(files_of(ann_rows, ben_rows), () => {
    expect dawn("--csv agreed") == printed(expected)
  })
}

test "a label of exactly three times the length still competes" with scenarios {
  ann_rows = ["8,10,3500,9000,wren", "108,110,3500,9000,wren"]
  ben_rows = [
    "8,10,3500,9000,wren", "6,12,2000,8000,bird", "108,110,3500,9000,wren",
    "106,112.01,2000,8000,bird",
  ]
  expected = """
    start,end,low,high,source,group,differences
    8,10,3500,9000,bird,1,"specificity, grouping, timing"
    108,110,3500,9000,wren,3,
    """
  with_files(files_of(ann_rows, ben_rows), () => {
    expect dawn("--csv agreed") == printed(expected)
  })
}

test "a same-name overlap that isn't solid doesn't keep a song from a long label" with scenarios {
  ann_rows = ["8,10,3500,9000,wren"]
  ben_rows = ["0,8.5,3500,9000,wren", "7,30,2000,8000,bird"]
  expected = """
    group,listener,line,start,end,low,high,source,differences
    1,ben,2,0,8.5,3500,9000,wren,missed
    2,ann,2,8,10,3500,9000,wren,"specificity, timing"
    2,ben,3,7,30,2000,8000,bird,"specificity, timing"
    """
  with_files(files_of(ann_rows, ben_rows), () => {
    expect dawn("--csv groups") == printed(expected)
  })
}

test "two birds' songs that coincide each join their own bout" with scenarios {
  ann_rows = [
    "0,2,3500,9000,wren", "9,11,3500,9000,wren", "18,20,3500,9000,wren", "4,24,1500,7000,blackbird",
  ]
  ben_rows = [
    "0,20,3500,9000,wren", "4,6,1500,7000,blackbird", "9,11,1500,7000,blackbird",
    "22,24,1500,7000,blackbird",
  ]
  expected = """
    start,end,low,high,source,group,differences
    0,20,3500,9000,wren,1,grouping
    4,24,1500,7000,blackbird,2,grouping
    """
  with_files(files_of(ann_rows, ben_rows), () => {
    expect dawn("--csv agreed") == printed(expected)
  })
}

test "one namesake stops an early confusion, and songs with none are still confused"
    with scenarios {
  ann_rows = [
    "0,2,3500,9000,wren", "9,11,3500,9000,wren", "18,20,3500,9000,wren", "4,24,1500,7000,thrush",
    "100,200,2000,8000,bird", "110,112,3500,9000,wren",
  ]
  ben_rows = [
    "0,20,3500,9000,wren", "4,6,1500,7000,blackbird", "9,11,1500,7000,blackbird",
    "22,24,1500,7000,blackbird", "110,112,3500,9000,robin",
  ]
  expected = """
    start,end,low,high,source,group,differences
    0,20,3500,9000,wren,1,grouping
    4,24,1500,7000,thrush,2,"specificity, grouping"
    110,112,3500,9000,bird,4,confusion
    """
  with_files(files_of(ann_rows, ben_rows), () => {
    expect run_command("sounds.txt ben.csv ann.csv --csv agreed") == printed(expected)
  })
}
