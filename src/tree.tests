import ./samples { category, park }

fn common_name(a: Str, b: Str) -> Text? {
  park().common(category(a), category(b)).map(both => Text(park().name(both)))
}

test common_name {
  "wren", "wren"             => "wren"
  "thrush", "blackbird"      => "thrush"
  "blackbird", "bird"        => "bird"
  "blackbird", "song thrush" => "thrush"
  "song thrush", "pigeon"    => "bird"
  "wren", "traffic"          => none
}

test "names are compatible if one is a kind of the other" {
  expect park().are_compatible(category("blackbird"), category(each("blackbird", "thrush", "bird")))
  expect park().are_compatible(category("bird"), category("wren"))
  expect not park().are_compatible(category("blackbird"), category(each("song thrush", "traffic")))
}

fn kind_names(names: [Str]) -> Text {
  park()
    .kinds_of(names.map(category))
    .keys()
    .sorted()
    .map(kind => Text(park().name(kind)))
    .join(", ")
}

test kind_names {
  []                                => ""
  ["blackbird"]                     => "blackbird"
  ["bird"]                          => "bird, thrush, blackbird, song thrush, wren, pigeon"
  ["traffic", "thrush"]             => "thrush, blackbird, song thrush, traffic"
  ["thrush", "blackbird", "thrush"] => "thrush, blackbird, song thrush"
}

test "a name is found whatever its case, and shown as the tree spells it" {
  tree = parse("\u{feff}# Birds\r\nVogel\r\n\r\n\tMönchsgrasmücke \r\n")
  expect tree.find(" MÖNCHSGRASMÜCKE") == 1 and tree.name(1) == "Mönchsgrasmücke"
  expect tree.common(0, 1) == 0
  expect tree.find("# Birds") is none
}

test "a name can only be in one place" {
  expect parse("bird\n  wren\n\nWren") fails TreeError { line: 4, problem: :repeated("Wren") }
}

test "an indent that could mean two things is refused" {
  expect parse(each("a\n    b\n  c", "a\n\tb\n    c", " a\n  b\nc")) fails TreeError {
    line: 3,
    problem: :uneven_indent,
  }
}

test "an outline gives each category the nearest shallower one as its parent" (steps: List<u8>) {
  var depths = List<Int>(), text = ""
  for at, step in steps {
    depth = Int(step) % ((depths.last() else -1) + 2)
    depths.push(depth)
    text.add("{"  ".repeat(depth)}name {at}\n")
  }

  tree = parse(text)
  for at, depth in depths {
    expect tree.find("name {at}") == at
    expect tree.nodes[at].parent == depths[..at].find_last_where(above => above < depth)
  }
}
