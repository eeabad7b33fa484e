// Why renaming the kept labels first, and then taking a name at a time, gives what the claims say.
part of finals

spec fn is_combined_from(label: FinalLabel, first: [Label], second: [Label]) -> Bool {
  label.basis is :verdict
    and is_made_from(label.patch, with_name(first, label.source), with_name(second, label.source))
}

spec fn with_name(labels: [Label], source: Category) -> [Label] {
  labels.filter(label => label.source == source)
}

spec fn have_same_patches(these: [Label], those: [Label]) -> Bool {
  these.all(this => those.any(that => this.patch == that.patch))
    and those.all(that => these.any(this => this.patch == that.patch))
}

spec fn are_kept_from(
  renamed: [Label],
  labels: [Label],
  listener: Listener,
  verdicts: Verdicts,
) -> Bool {
  every source: Category {
    have_same_patches(with_name(renamed, source), kept_as(source, labels, listener, verdicts))
  }
}

proof fn kept_labels_stand_for_verdicts(
  first: [Label],
  second: [Label],
  group: Group,
  verdicts: Verdicts,
) {
  require are_kept_from(first, group.first, :first, verdicts)
  require are_kept_from(second, group.second, :second, verdicts)

  claim every label: FinalLabel {
    is_combined_from(label, first, second) == is_given_by(label, group, verdicts)
  } by {
    only_patches_matter(
      label.patch,
      with_name(first, label.source),
      with_name(second, label.source),
      kept_as(label.source, group.first, :first, verdicts),
      kept_as(label.source, group.second, :second, verdicts),
    )
  }

  claim every source: Category {
    (first + second).any(label => label.source == source)
      == not all_kept_as(source, group, verdicts).is_empty()
  }

  claim every label: FinalLabel {
    if is_given_by(label, group, verdicts) {
      takes_edges_from(label.patch, all_kept_as(label.source, group, verdicts))
    }
  } by {
    edges_are_kept(
      label.patch,
      kept_as(label.source, group.first, :first, verdicts),
      kept_as(label.source, group.second, :second, verdicts),
    )
  }
}

proof fn only_patches_matter(patch: Patch, a: [Label], b: [Label], c: [Label], d: [Label]) {
  require have_same_patches(a, c), have_same_patches(b, d)
  claim is_made_from(patch, a, b) == is_made_from(patch, c, d)

  prove every extent: Patch { is_extent(extent, a) == is_extent(extent, c) }
  prove every extent: Patch { is_extent(extent, b) == is_extent(extent, d) }
}

proof fn edges_are_kept(patch: Patch, first: [Label], second: [Label]) {
  claim if is_made_from(patch, first, second) { takes_edges_from(patch, first + second) }
}
