// Why renaming the kept labels first, and then taking a name at a time, gives what the claims say.
part of finals

spec fn is_combined_from(label: FinalLabel, first: [Label], second: [Label]) -> Bool {
  label.basis is :verdict
    and is_made_from(label.patch, with_name(first, label.source), with_name(second, label.source))
}

spec fn with_name(labels: [Label], source: Category) -> [Label] {
  labels.filter(label => label.source == source)
}

spec fn have_same_patches(these: [Label], those: [Label]) -> Bool {
  these.all(this => those.any(that => this.patch == that.patch))
    and those.all(that => these.any(this => this.patch == that.patch))
}

proof fn only_patches_matter(patch: Patch, a: [Label], b: [Label], c: [Label], d: [Label]) {
  require have_same_patches(a, c), have_same_patches(b, d)
  claim is_made_from(patch, a, b) == is_made_from(patch, c, d)

  prove every extent: Patch { is_extent(extent, a) == is_extent(extent, c) }
  prove every extent: Patch { is_extent(extent, b) == is_extent(extent, d) }
}

proof fn edges_are_kept(patch: Patch, first: [Label], second: [Label]) {
  claim if is_made_from(patch, first, second) { takes_edges_from(patch, first + second) }
}
