import random
import ./mistakes { Mistake }
import ./samples { category, park }

const header = "start,end,low,high,source\n"

fn wren_on_line(line: Int) -> Label {
  patch = Patch { time: Span { low: 1.5, high: 2 }, pitch: Span { low: 4000, high: 9000 } }
  Label { patch, source: category("wren"), line }
}

test "a label keeps its line in the file" {
  text = "{header}1.5,2,4000,9000,wren\n\n,,,,\n1.5,2,4000,9000,wren"
  expect parse(text, park()) == [wren_on_line(2), wren_on_line(5)]
  expect parse(header, park()).is_empty()
}

test "columns are found by name, however a spreadsheet saved them" {
  text = each(
    "\u{feff}Source, Start, End, Note, Low, High\r\nWren, 1.5, 2,\"far, faint\", 4000, 9000\r\n",
    "start\tend\tlow\thigh\tsource\n1.5\t2\t4000\t9000\twren\n",
    "start;end;low;high;source\n1.5;2;4000;9000;wren\n",
  )
  expect parse(text, park()) == [wren_on_line(2)]
}

test "a blank row is ignored, however many cells it has and wherever it is" {
  blank = each("  ", ",,", ",,,,", ",,,,,,,")
  expect parse("{header}1.5,2,4000,9000,wren\n{blank}\n", park()) == [wren_on_line(2)]
  expect parse("{blank}\n{header}1.5,2,4000,9000,wren\n", park()) == [wren_on_line(3)]
}

test "other columns are ignored, whatever they're called" {
  text = each(
    "start,end,low,high,source,note,Note\n1.5,2,4000,9000,wren,far,faint\n",
    "start;end;low;high;source;note (a, b, c, d, e, f, g)\n1.5;2;4000;9000;wren;a, b\n",
  )
  expect parse(text, park()) == [wren_on_line(2)]
}

test "only the five columns of the rows that aren't blank decide what's read" (seed: u32) {
  var rng = random.new(seed)
  separator: csv.Separator = each(',', '\t', ';', '|')
  notes: List<Text> = ["", " ", "note", "Note", "a \"b\"", "a,".repeat(9), "a;\t|".repeat(9)]
  var columns: List<(Text, Text)> = [
    ("start", "1.5"),
    ("end", "2"),
    ("low", "4000"),
    ("high", "9000"),
    ("source", "wren"),
  ]
  for _ in 0..rng.below(4) {
    columns.push((notes[rng.below(notes.size)], notes[rng.below(notes.size)]))
  }

  rng.shuffle(edit columns)
  header_line = 1 + rng.below(3)
  var writer = csv.Writer.for_programs(separator), expected = List<Label>()
  for line in 1..=header_line + rng.below(6) {
    if line == header_line {
      writer.write_row(columns.map(column => column.0))
    } else if line < header_line or rng.below(3) == 0 {
      writer.write_row(List.filled_by(1 + rng.below(9), _ => " ".repeat(rng.below(2))))
    } else {
      writer.write_row(columns.map(column => column.1))
      expected.push(wren_on_line(line))
    }
  }

  expect parse(writer.take_text(), park()) == expected
}

test "a name is found with or without the mark that keeps a spreadsheet from running it" {
  text = header + ["-y", "'-y", "'=z", "''=z"].map(name => "1,2,3,4,{name}\n").join("")
  expect parse(text, tree.parse("-y\n'=z")).map(one => Int(one.source)) == [0, 0, 1, 1]
}

fn refusal(text: Str) -> Text {
  _ = parse(text, park()) catch e { return "{e.line}: {e.problem.message()}" }
  "accepted"
}

test refusal {
  ""                        => "1: the header has no \"start\" column"
  "start,end,low,source\n"  => "1: the header has no \"high\" column"
  "{header}x,2,3,4,wren"    => "2: start is \"x\", not a number from 0 to a trillion"
  "{header}1,2,-3,4,wren"   => "2: low is \"-3\", not a number from 0 to a trillion"
  "{header}1,1,3,4,wren"    => "2: end has to be greater than start"
  "{header}1,2,4,3,wren"    => "2: high has to be greater than low"
  "{header}\n1,2,3,4,robin" => "3: \"robin\" isn't in the tree of categories"
}

test "a short row is refused" {
  expect parse("{header}1,2,3,4,wren\n1,2,3", park()) fails Mistake {
    line: 3,
    problem: :bad_csv(:wrong_cell_count),
  }
}

test "a file is refused if a column could be mistaken for another" {
  expect refusal("start,end,low,high,source,Start\n") == "1: two columns have the same name"

  // A decimal comma shifts the cells after it.
  expect refusal("source,low,high,start,end\nwren,3,4,1,5,2\n")
    == "2: a row has a different number of cells than the header"
}

test "a missing column is named, whatever the separator is" {
  expect refusal("\"start\",end,low,source\n".replace(",", each(",", "\t", ";")))
    == "1: the header has no \"high\" column"
}

test "a damaged file is read or refused, without a panic" (position: u16, new_byte: u8?) {
  var bytes = concat([header, "1.5,2,4e3,9000,\"song thrush\"\r\n0,1,0,1,wren\n"])
  index = Int(position) % bytes.size
  if new_byte is some(byte) { bytes[index] = byte } else { bytes.truncate(index) }
  expect not refusal(bytes.utf8_lossy()).is_empty()
}

test "a cell of two lines is refused just if it has as many separators as the header" {
  separator = each(",", "\t", ";", "|")
  line_end = each("\n", "\r\n")
  count = each(0..8)
  note = "\"far{line_end}faint{",".repeat(count)}\""
  text = "start,end,low,high,source,note\n\n1.5,2,4000,9000,wren,{note}".replace(",", separator)
  if count >= 5 {
    expect parse(text, park()) fails Mistake { line: 3, problem: :stray_quote }
  } else {
    expect parse(text, park()) == [wren_on_line(3)]
  }
}

fn line_of_stray_quote(text: Str) -> Int? {
  _ = parse(text, park()) catch e {
    if e.problem is :stray_quote { return e.line }
    fail e
  }

  none
}

test "a stray quote is found in the header, in a blank row and in a row of the wrong width" {
  expect line_of_stray_quote("start;end;low;high;source;\"note\n1;2;3;4;wren;\"") == 1
  expect line_of_stray_quote("{header}\"\n,,,,\"".replace(",", "\t")) == 2
  expect line_of_stray_quote("{header}1,2,3,4,wren,\"\n1,2,3,4,wren,\"") == 2
}

const noted_header = "start,end,low,high,source,site,wind,note\n"

test "a stray quote is found even if no one cell has all of the hidden row's separators" {
  expect line_of_stray_quote("{noted_header}1,2,3,4,wren,\",\",\"\n5,6,3,4,wren,pond,\",faint") == 2
  expect line_of_stray_quote("start,end,low,high,source,site,\"note\n1,2,3,4,wren,\",faint") == 1
}

test "a row's notes may have any number of separators between them, if they hide no row" {
  notes = each(
    "\"a,b,c,d,e,f,g,h\",,\"far\nfaint\"",
    "\"a\nb,c,d,e\",\"f,g,h,i\nj\",",
    "\"a,b,c\nd,e,f\",\"g,h,i,j,k\nl\",",
    ",,\"peaks at\n1,2,3,4,5,6,7\"",
  )
  expect parse("{noted_header}1.5,2,4000,9000,wren,{notes}", park()) == [wren_on_line(2)]

  // Here the second line is as wide as the header, and the numbers in it are the row's own.
  expect parse("note,{header}\"far\nfaint\",1.5,2,4000,9000,wren", park()) == [wren_on_line(2)]
}

test "only the file's own separator counts toward a stray quote" {
  text = "start;end;low;high;source;note\n1;2;3;4;wren;\"a,b,c\nd,e,f,g\""
  expect line_of_stray_quote(text) is none
}

test "a hand-typed file gives a label for every row, or is refused" (seed: u32) {
  var rng = random.new(seed)
  separator = each(",", "\t", ";", "|")
  titles = ["note", "note", "note", "note", "\"note"]
  notes = ["", "faint", "\"", "\"", "\"", "\"far", "12\"", "\"far{separator} faint\""]
  categories = park()
  for _ in 0..100 {
    // A column that has no cell here is for notes.
    var columns: List<(Text, Text?)> = [
      ("start", "1.5"),
      ("end", "2"),
      ("low", "4000"),
      ("high", "9000"),
      ("source", "wren"),
    ]
    for _ in 0..=rng.below(4) { columns.push((titles[rng.below(titles.size)], none)) }
    if rng.below(2) == 0 { rng.shuffle(edit columns) }

    var lines: List<Text> = [columns.map(column => column.0).join(separator)]
    for _ in 0..=rng.below(3) {
      lines.push(
        columns.map(column => column.1 else Text(notes[rng.below(notes.size)])).join(separator)
      )
    }

    found = parse(lines.join("\n"), categories) catch _ { continue }
    expect found.size == lines.size - 1
  }
}
