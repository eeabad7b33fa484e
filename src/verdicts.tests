import ./samples { ann_and_ben, category, label, park }

const header = "listener,start,end,low,high,source,verdict\n"

// Ann has a wren from 1 to 2 seconds, and Ben has that and a thrush.
fn read_sheet(text: Str) -> Verdicts {
  ann: List<Label> = [label("wren", 1, 2)]
  ben = ann + [label("thrush", 1, 2)]
  parse(text, ann, ben, ann_and_ben, park())
}

fn verdict_on_wren(cell: Str) -> Verdict? {
  read_sheet("{header}ann,1,2,4000,9000,wren,{cell}").on(label("wren", 1, 2), :first)
}

test verdict_on_wren {
  "yes"         => :kept(category("wren"))
  " YES "       => :kept(category("wren"))
  "Wren"        => :kept(category("wren"))
  "Song Thrush" => :kept(category("song thrush"))
  "No"          => :rejected
  " "           => none
}

test "a verdict is about what one listener's label says, whichever line that's on" {
  found = read_sheet("{header}Ben,1.0,2.00,4e3,9000,WREN,no")
  wren = Label { ..label("wren", 1, 2), line: each(2, 70) }
  expect found.on(wren, :second) == :rejected
  expect found.on(wren, :first) is none
  expect found.on(label("thrush", 1, 2), :second) is none
}

test "yes and no outrank categories of the same name" {
  categories = tree.parse("No\nYes\nwren")
  marked = Label { ..label("bird", 1, 2), source: each(0, 1, 2) }
  expect read_verdict(each("No", "'\tno"), marked, categories) == :rejected
  expect read_verdict("Yes", marked, categories) == :kept(marked.source)
}

fn refusal(text: Str) -> Text {
  _ = read_sheet(text) catch e { return "{e.line}: {e.problem.message()}" }
  "accepted"
}

test "a sheet needs every column but group and why" {
  name = each("listener", "start", "end", "low", "high", "source", "verdict")
  expect refusal(header.replace(name, "note")) == "1: the header has no \"{name}\" column"
  expect refusal(header) == "accepted"
}

fn refusal_of_row(row: Str) -> Text { refusal("{header}ann,1,2,4000,9000,wren,yes\n{row}") }

test refusal_of_row {
  "ann,1,2,4000,9000,wren,wren"  => "accepted"
  "ben,1,2,4000,9000,wren,no"    => "accepted"
  "cy,x,2,4000,9000,dodo,"       => "accepted"
  "ann,1,2,4000,9000,wren,no"    => "3: line 2 gives this label a different verdict"
  "ann,1,2,4000,9000,wren,bird"  => "3: line 2 gives this label a different verdict"
  "ben,1,2,4000,9000,wren,y"     => "3: the verdict is \"y\", not yes, no or a name from the tree"
  "cy,1,2,4000,9000,wren,yes"    => "3: \"cy\" isn't one of the listeners"
  "ann,1,2,4000,9000,thrush,yes" => "3: ann has no label with these numbers and this source"
  "ben,1,2,4000,9001,wren,yes"   => "3: ben has no label with these numbers and this source"
  "ben,x,2,4000,9000,wren,yes"   => "3: start is \"x\", not a number from 0 to a trillion"
  "ben,1,2,4000,9000,wren,,no"   => "3: a row has a different number of cells than the header"
}

test "the first mistake in a sheet is the one that's reported" {
  expect refusal_of_row("ann,5,6,4000,9000,wren,no\nann,1,2,4000,9000,wren,y\n\"")
    .starts_with("3: ")
}

test "a labels file may have columns called listener and verdict" {
  expect label_files.parse("verdict,{header},x,1,2,3,4,wren,y", park()).size == 1
}
