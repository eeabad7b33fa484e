// What the listeners decided about each label on hearing it again, and the sheet that says so.
import csv
import unicode
import ./label_files { find_source, label_columns, read_label }
import ./labels { Label }
import ./listeners { Listener, ListenerNames }
import ./rows { Rows }
import ./spans { Patch }
import ./tree { Category, Tree }

// A label is kept under a name, which for "yes" is its own.
pub type Verdict = kept(Category) | rejected

// A sheet knows a label by who wrote it and what it says, since its line and its group can change.
data Key { listener: Listener, patch: Patch, source: Category }

fn key_of(label: Label, listener: Listener) -> Key {
  Key { listener, patch: label.patch, source: label.source }
}

// `line` is the first row of the sheet that gave the verdict.
data Entry { verdict: Verdict, line: Int }

pub type Verdicts { by_label: Map<Key, Entry> }

pub fn Verdicts.new() -> Verdicts { Verdicts { by_label: Map() } }

pub fn Verdicts.on(self, label: Label, listener: Listener) -> Verdict? {
  @by_label.get(key_of(label, listener))?.verdict
}

const sheet_columns: List<Text> = label_columns + ["listener", "verdict"]

// Reads a sheet. Rows with a blank verdict are ignored.
pub fn parse(
  text: Str,
  first: [Label],
  second: [Label],
  names: ListenerNames,
  tree: Tree,
) -> Verdicts {
  var marked = Set.of(first.map(label => key_of(label, :first)))
  marked.extend(second.map(label => key_of(label, :second)))

  var rows = Rows.new(text, sheet_columns), found = Verdicts.new()
  while rows.next() {
    cell = rows.cell("verdict").trim()
    if cell.is_empty() { continue }

    label = read_label(rows, tree)
    name = rows.cell("listener")
    listener = names.find(name) else fail rows.mistake(:unknown_listener(name))
    key = key_of(label, listener)
    if not marked.has(key) { fail rows.mistake(:no_such_label(name.trim())) }

    verdict = read_verdict(cell, label, tree) else fail rows.mistake(:unknown_verdict(cell))
    earliest = found.by_label.get_or_insert(key, Entry { verdict, line: rows.line() })
    if earliest.verdict != verdict { fail rows.mistake(:disagrees(earliest.line)) }
  }

  found
}

// The two words outrank any category of the same name, however the tree would let that be spelled.
fn read_verdict(cell: Str, label: Label, tree: Tree) -> Verdict? {
  match unicode.name_key(csv.unescape_formula(cell)) {
    "yes" => :kept(label.source)
    "no" => :rejected
    else => :kept(try find_source(cell, tree))
  }
}

// What the sheet says for this verdict on this label.
pub fn Verdict.cell(self, label: Label, tree: Tree) -> Text {
  match self {
    :kept(source) => if source == label.source { "yes" } else { tree.name(source) }
    :rejected => "no"
  }
}
