// The default tolerance, and which options can be repeated.
import random
import server/scenarios { run_command, write_file }
import ../main {
  dawn, example, file_names, files_of, printed, sheet_header, three_songs, with_files,
}

test "the default tolerance is a quarter of a second" with scenarios {
  expected = """
    start,end,low,high,source,group,differences
    1,3,1,2,wren,1,
    11,13,1,2,wren,2,timing
    """
  ann_rows = ["1,3,1,2,wren", "11,13,1,2,wren"]
  ben_rows = ["1,3.25,1,2,wren", "11,13.251,1,2,wren"]
  with_files(files_of(ann_rows, ben_rows), () => {
    expect dawn("--csv agreed") == printed(expected)
  })
}

test "a second sheet is a bad option" with scenarios {
  options = "--verdicts monday.csv --verdicts tuesday.csv --csv final"
  with_files(files_of(three_songs[..2], three_songs[..1]), () => {
    write_file("monday.csv", "{sheet_header}ann,0,4,2000,6000,wren,no\nben,0,4,2000,6000,wren,no")
    write_file("tuesday.csv", "{sheet_header}ann,10,14,2000,6000,robin,yes")
    outcome = dawn(options)
    expect outcome.exit_code == 2 and outcome.stdout.is_empty()
    expect outcome.stderr.contains("--verdicts") and outcome.stderr.contains("only be given once")
  })
}

test "a file's name after -- isn't a second sheet" with scenarios {
  with_files(example, () => {
    write_file("--verdicts", example.ben)
    write_file("heard.csv", sheet_header)
    expect run_command("--verdicts heard.csv -- sounds.txt ann.csv --verdicts").exit_code == 0
  })
}

test "no sheet on a command line goes unread, and other options may repeat" (seed: u32)
    with scenarios {
  var rng = random.new(seed)
  sheets = [
    "--verdicts no.csv",
    "--verdicts=no.csv",
    "--verdicts blank.csv",
    "--verdicts=blank.csv",
  ]
  others = ["--top 1", "--top 2", "--tolerance 1s", "--accept wren", "--csv final"]
  given = List.filled_by(rng.below(4), _ => sheets[rng.below(sheets.size)])
  var words = given + List.filled_by(rng.below(5), _ => others[rng.below(others.size)])
  words.push("{file_names} --csv final")
  rng.shuffle(edit words)

  with_files(files_of(three_songs[..1], three_songs[..1]), () => {
    write_file("no.csv", "{sheet_header}ann,0,4,2000,6000,wren,no\nben,0,4,2000,6000,wren,no")
    write_file("blank.csv", sheet_header)
    outcome = run_command(words.join(" "))
    if given.size > 1 {
      expect outcome.exit_code == 2 and outcome.stdout.is_empty()
      expect outcome.stderr.contains("--verdicts")
    } else {
      expect outcome.exit_code == 0
      expect outcome.stdout.contains("wren") == not given.any(sheet => sheet.ends_with("no.csv"))
    }
  })
}
