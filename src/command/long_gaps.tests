// What gaps of over 30 seconds do to confusions, timing and stretches.
import server/scenarios
import ../main { dawn, files_of, printed, with_files }

test "two coos five minutes apart aren't confused with the traffic over them" with scenarios {
  ann_rows = ["100,102,300,800,wood pigeon", "400,402,300,800,wood pigeon"]
  ben_rows = ["0,600,50,1000,traffic"]
  expected = """
    start,end,doubts,why
    0,601,1,traffic missed by ann
    99,103,1,wood pigeon missed by ben
    399,403,1,wood pigeon missed by ben
    """
  with_files(files_of(ann_rows, ben_rows), () => {
    expect dawn("--csv stretches") == printed(expected)
  })
}

test "a gap of 30 seconds covers a label, and a longer one doesn't" with scenarios {
  ann_rows = [
    "10,12,300,800,wood pigeon",
    "42,44,300,800,wood pigeon",
    "210,212,300,800,wood pigeon",
    "242.01,244,300,800,wood pigeon",
  ]
  ben_rows = ["0,90,50,1000,traffic", "200,290,50,1000,traffic"]
  expected = """
    group,listener,line,start,end,low,high,source,differences
    1,ann,2,10,12,300,800,wood pigeon,"confusion, grouping, timing"
    1,ann,3,42,44,300,800,wood pigeon,"confusion, grouping, timing"
    1,ben,2,0,90,50,1000,traffic,"confusion, grouping, timing"
    2,ben,3,200,290,50,1000,traffic,missed
    3,ann,4,210,212,300,800,wood pigeon,missed
    4,ann,5,242.01,244,300,800,wood pigeon,missed
    """
  with_files(files_of(ann_rows, ben_rows), () => {
    expect dawn("--csv groups") == printed(expected)
  })
}

test "a long gap is a difference in timing, whatever the tolerance" with scenarios {
  ann_rows = [
    "0,600,2000,8000,bird", "1000,1034,1500,7000,blackbird", "1100,1135,1500,7000,blackbird",
  ]
  ben_rows = [
    "0,2,2500,9000,robin", "598,600,3500,9000,wren", "1000,1002,1500,7000,blackbird",
    "1032,1034,1500,7000,blackbird", "1100,1102,1500,7000,blackbird",
    "1133,1135,1500,7000,blackbird",
  ]
  expected = """
    start,end,low,high,source,group,differences
    0,600,2500,8000,bird,1,"specificity, grouping, timing"
    1000,1034,1500,7000,blackbird,2,grouping
    1100,1135,1500,7000,blackbird,3,"grouping, timing"
    """
  with_files(files_of(ann_rows, ben_rows), () => {
    expect dawn("--csv agreed --tolerance 60s") == printed(expected)
  })
}

test "a group is heard again if its long gaps leave less than half of it shared" with scenarios {
  ann_rows = [
    "0,600,2000,8000,bird", "1000,1100,1500,7000,blackbird", "1200,1300,1500,7000,blackbird",
  ]
  ben_rows = [
    "5,7,2500,9000,robin", "590,592,3500,9000,wren", "1000,1025,1500,7000,blackbird",
    "1075,1100,1500,7000,blackbird", "1200,1225,1500,7000,blackbird",
    "1275.01,1300,1500,7000,blackbird",
  ]
  expected = """
    start,end,doubts,why
    0,601,1,timing of bird/robin/wren
    1199,1301,1,timing of blackbird
    """
  with_files(files_of(ann_rows, ben_rows), () => {
    expect dawn("--csv stretches") == printed(expected)
  })
}
