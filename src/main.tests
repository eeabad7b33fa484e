// Runs the real main on a simulated machine, for the tests in command/, which has a file for each
// subject. The samples here are those that several subjects share.
import server/scenarios { CommandResult, run_command }

// The tree of categories, and each listener's labels.
pub data Files { outline: Text = small_tree, ann: Text, ben: Text }

pub const file_names = "sounds.txt ann.csv ben.csv"

pub fn with_files(given: Files, scene: fn()) {
  files = [
    ("sounds.txt", given.outline.bytes),
    ("ann.csv", given.ann.bytes),
    ("ben.csv", given.ben.bytes),
  ]
  scenarios.run(main, autostart: false, files: files, scene)
}

// Runs the command on the three files, with Ann's first.
pub fn dawn(options: Str = "") -> CommandResult { run_command("{file_names} {options}") }

pub fn printed(text: Str) -> CommandResult { CommandResult { stdout: "{text}\n" } }

pub fn labels_file(rows: [Str]) -> Text { "start,end,low,high,source\n" + rows.join("\n") }

pub fn files_of(ann_rows: [Str], ben_rows: [Str], outline: Str = small_tree) -> Files {
  Files { outline, ann: labels_file(ann_rows), ben: labels_file(ben_rows) }
}

pub const sheet_header = "listener,start,end,low,high,source,verdict\n"

const small_tree = """
  bird
    thrush
      blackbird
      song thrush
    warbler
      blackcap
    robin
    wren
    wood pigeon
  traffic
  """

pub const three_songs = ["0,4,2000,6000,wren", "10,14,2000,6000,robin", "20,24,2000,6000,wren"]

const example_tree: Str = embed "../example/sounds.txt"
const example_ann: Str = embed "../example/ann.csv"
const example_ben: Str = embed "../example/ben.csv"
pub const example = Files { outline: example_tree, ann: example_ann, ben: example_ben }
pub const example_report: Str = embed "../example/report.txt"

// Six groups, of which four are worth hearing again.
pub const four_doubts = Files {
  outline: example.outline,
  ann: """
    start,end,low,high,source
    2,6.1,3500,9000,wren
    21,24,1500,7000,blackbird
    47,51,2000,6500,blackcap
    48,52.5,300,800,wood pigeon
    75,79,2000,6500,blackcap
    """,
  ben: """
    start,end,low,high,source
    2.1,6,3600,8800,wren
    21.1,24.1,1500,7500,thrush
    47.1,51.2,1800,6500,garden warbler
    75.2,79.1,1800,6000,garden warbler
    92,104,50,900,aircraft
    """,
}
