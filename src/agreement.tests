import ./pairing
import ./samples { Mark, category, label, labels_of, only_group, park }

fn agreed_name(first: Str, second: Str) -> Text? {
  group = only_group([label(first, 0, 1)], [label(second, 0, 1)])
  agreed_label(group, park()).map(agreed => Text(park().name(agreed.source)))
}

test agreed_name {
  "wren", "wren"             => "wren"
  "thrush", "blackbird"      => "thrush"
  "blackbird", "song thrush" => "thrush"
  "wren", "traffic"          => none
}

test "chirps and a bout agree on one label, as vague as the vaguest chirp" {
  chirps = [label("blackbird", 1, 2), label("thrush", 3, 4), label("blackbird", 5, 6.5)]
  group = only_group(chirps, [label("blackbird", 0, 6, :wide)])
  expect agreed_label(group, park())
    == Agreed { patch: label("thrush", 1, 6).patch, source: category("thrush") }
}

test "a sound that one listener missed isn't agreed" {
  expect agreed_label(only_group([label("wren", 0, 1)], []), park()) is none
  expect agreed_label(only_group([], [label("wren", 0, 1)]), park()) is none
}

test "any group that both listeners marked as birds has an agreed label" (
  ann: List<Mark>,
  ben: List<Mark>,
) {
  tree = park()
  for group in pairing.group_labels(labels_of(ann), labels_of(ben), tree) {
    traffic = group.labels().count(one => one.source == category("traffic"))
    is_agreed = group.labels().size > 1 and (traffic == 0 or traffic == group.labels().size)
    expect (agreed_label(group, tree) is not none) == is_agreed
    expect agreed_label(group.mirrored(), tree) == agreed_label(group, tree)
  }
}
