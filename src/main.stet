// dawn TREE FIRST SECOND
//
// Reads the files and prints the results. The other modules use no ports.
import cli
import io
import system
import ./findings
import ./label_files
import ./listeners { ListenerNames }
import ./mistakes { Mistake }
import ./report
import ./reviews { Review }
import ./spans { Measure }
import ./tables { Table }
import ./tree { Category, Tree }
import ./verdicts

// Reconciles two listeners' labels for one recording. TREE is an indented outline of sound
// categories. FIRST and SECOND are CSV files with the columns start, end, low, high and source.
data Options {
  tree: cli.File,
  first: cli.File,
  second: cli.File,
  csv: Table?,                  // print one whole table as CSV, and not the report
  top: Count = 10,              // how many confusions and stretches the report lists
  tolerance: Duration = 250ms,  // how far apart starts or ends can be and still agree
  verdicts: cli.File?,          // the sheet from --csv doubts, with verdicts filled in
  accept: List<Text>,           // a category that's good enough as an agreed name
}

type Count = Int where it >= 1, "has to be at least 1"

Options is cli.Cli {
  tree as "TREE",
  first as "FIRST",
  second as "SECOND",
  csv as "--csv TABLE",
  top as "--top N",
  tolerance as "--tolerance TIME",
  verdicts as "--verdicts FILE",
  accept as "--accept NAME"
}

// A mistake in one of the files.
data BadInput { file: Text, line: Int, message: Text }

// A name from --accept that isn't in the tree.
data UnknownName { name: Text }

fn read_input<T: Owned>(file: cli.File, parse: fn(Str) -> T fails Mistake) -> T {
  text = io.read_text(file.path())
  parse(text) catch e {
    fail BadInput { file: file.text(), line: e.line, message: e.problem.message() }
  }
}

fn find_accepted(names: [Text], categories: Tree) -> Set<Category> {
  categories.kinds_of(names.map(name => categories.find(name) else fail UnknownName { name }))
}

fn read_review(options: Options) -> Review {
  categories = read_input(options.tree, tree.parse)
  accepted = find_accepted(options.accept, categories)
  first = read_input(options.first, text => label_files.parse(text, categories))
  second = read_input(options.second, text => label_files.parse(text, categories))
  names = ListenerNames.of_files(options.first.text(), options.second.text())
  sheet = options.verdicts.map(file => {
    read_input(file, text => verdicts.parse(text, first, second, names, categories))
  })

  tolerance = Measure.units(options.tolerance.micros())
  found = findings.reconcile(first, second, categories, tolerance)
  Review { findings: found, sheet, accepted, tree: categories, names }
}

// `cli` keeps just the last --verdicts. With a List it would keep them all, but then --help would
// say that the option can be repeated.
fn count_sheets() -> Int {
  var count = 0
  for word in Env.args() {
    if word == "--" { break }
    if word == "--verdicts" or word.starts_with("--verdicts=") { count += 1 }
  }

  count
}

fn report_error(exit_code: u8, message: Str) -> u8 {
  io.report(exit_code, "dawn: {system.unquoted_line(message)}")
}

fn main() -> u8 {
  options = cli.read<Options>("dawn") catch e { return cli.report(e) }
  if count_sheets() > 1 {
    return cli.report(cli.invalid("dawn", "--verdicts can only be given once"))
  }

  review = read_review(options) catch e {
    return match e {
      BadInput(bad) => report_error(1, "{bad.file}:{bad.line}: {bad.message}")
      UnknownName(bad) => report_error(2, "--accept: \"{bad.name}\" isn't in the tree")
      io.Error(reason) => report_error(2, "{reason}")
    }
  }

  output = match options.csv {
    some(table) => tables.to_csv(table, review)
    none => report.write(review, options.top)
  }

  io.with_stdout(add => add(output)) catch e {
    return report_error(3, "the output is incomplete: {e}")
  }

  if options.csv is some(:final) {
    open = review.count(:open)
    if open > 0 { io.print_error("open doubts: {open}") }
  }

  0
}
