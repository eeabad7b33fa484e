import random
import ./samples { category, park }

fn common_name(a: Str, b: Str) -> Text? {
  park().common(category(a), category(b)).map(both => Text(park().name(both)))
}

test common_name {
  "wren", "wren"             => "wren"
  "thrush", "blackbird"      => "thrush"
  "blackbird", "bird"        => "bird"
  "blackbird", "song thrush" => "thrush"
  "song thrush", "pigeon"    => "bird"
  "wren", "traffic"          => none
}

test "names are compatible if one is a kind of the other" {
  expect park().are_compatible(category("blackbird"), category(each("blackbird", "thrush", "bird")))
  expect park().are_compatible(category("bird"), category("wren"))
  expect not park().are_compatible(category("blackbird"), category(each("song thrush", "traffic")))
}

fn kind_names(names: [Str]) -> Text {
  park()
    .kinds_of(names.map(category))
    .keys()
    .sorted()
    .map(kind => Text(park().name(kind)))
    .join(", ")
}

test kind_names {
  []                                => ""
  ["blackbird"]                     => "blackbird"
  ["bird"]                          => "bird, thrush, blackbird, song thrush, wren, pigeon"
  ["traffic", "thrush"]             => "thrush, blackbird, song thrush, traffic"
  ["thrush", "blackbird", "thrush"] => "thrush, blackbird, song thrush"
}

test "a name is found whatever its case, and shown as the tree spells it" {
  tree = parse("\u{feff}# Birds\r\nVogel\r\n\r\n\tMönchsgrasmücke \r\n")
  expect tree.find(" MÖNCHSGRASMÜCKE") == 1 and tree.name(1) == "Mönchsgrasmücke"
  expect tree.common(0, 1) == 0
  expect tree.find("# Birds") is none
}

test "a name can only be in one place" {
  expect parse("bird\n  wren\n\nWren") fails Mistake { line: 4, problem: :repeated("Wren") }
}

test "an indent that could mean two things is refused" {
  expect parse(each("a\n    b\n  c", "a\n\tb\n    c", " a\n  b\nc")) fails Mistake {
    line: 3,
    problem: :uneven_indent,
  }
}

test "an outline gives each category the nearest shallower one as its parent" (steps: List<u8>) {
  var depths = List<Int>(), text = ""
  for at, step in steps {
    depth = Int(step) % ((depths.last() else -1) + 2)
    depths.push(depth)
    text.add("{"  ".repeat(depth)}name {at}\n")
  }

  tree = parse(text)
  for at, depth in depths {
    expect tree.find("name {at}") == at
    expect tree.nodes[at].parent == depths[..at].find_last_where(above => above < depth)
  }
}

// An outline's indents, of which about one in six has a space or a tab too many, or one too few.
fn drawn_indents(edit rng: random.Rng) -> List<Text> {
  margin = ["", "", " ", "\t"][rng.below(4)]
  step = [" ", "  ", "   ", "\t", "\t "][rng.below(5)]
  var indents = List<Text>(), depth = -1
  for _ in 0..=rng.below(8) {
    depth = rng.below(depth + 2)
    var indent = margin + step.repeat(depth)
    match rng.below(18) {
      0 => indent.add(" ")
      1 => indent.insert(0, "\t")
      2 => _ = indent.pop()
      else => {}
    }

    indents.push(indent)
  }

  indents
}

test "an outline is read just if every indent is a whole number of its first step" (seed: u32) {
  var rng = random.new(seed)
  indents = drawn_indents(edit rng)

  // Each category follows a comment, which may have any indent.
  var text = ""
  for at, indent in indents {
    text.add("{" ".repeat(rng.below(9))}# note\n{indent}name {at}\n")
  }

  margin = indents[0]
  step = (indents.first_where(indent => indent != margin) else margin).strip_prefix(margin) else ""
  var depths = List<Int>()
  for at, indent in indents {
    allowed = List.filled_by((depths.last() else -1) + 2, steps => margin + step.repeat(steps))
    depth = allowed.find(indent) else {
      expect parse(text) fails Mistake { line: 2 * at + 2, problem: :uneven_indent }
      return
    }

    depths.push(depth)
  }

  tree = parse(text)
  for at, depth in depths {
    expect tree.nodes[at].parent == depths[..at].find_last_where(above => above < depth)
  }
}
