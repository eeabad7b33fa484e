// The label that both listeners would put their name to.
import ./groups { Group, reaches }
import ./labels { Label }
import ./spans { Patch }
import ./tree { Category, Tree }

pub data Agreed { patch: Patch, source: Category }

// Both listeners marked this sound, and all that either called it is a kind of `source`.
pub spec fn both_support(group: Group, source: Category, tree: Tree) -> Bool {
  not group.first.is_empty()
    and not group.second.is_empty()
    and group.first.all(label => tree.is_kind_of(label.source, source))
    and group.second.all(label => tree.is_kind_of(label.source, source))
}

// Returns none if only one listener marked the sound, or their names have no category in common.
pub fn agreed_label(group: Group, tree: Tree) -> Agreed? {
  // It's never more specific than both listeners support.
  claim if result is some(agreed) { both_support(group, agreed.source, tree) }

  // Nor is it vaguer than it has to be, or left out when there's something to agree on.
  claim every source: Category {
    if both_support(group, source, tree) {
      result is some(agreed) and tree.is_kind_of(agreed.source, source)
    }
  }

  // So a group that has only one name agrees on that name.
  claim every one in group.first {
    if (group.first + group.second).all(label => label.source == one.source)
        and result is some(agreed) {
      agreed.source == one.source
    }
  }

  // It doesn't stick out past either listener's labels, in time or in pitch.
  claim if result is some(agreed) {
    reaches(group.first, agreed.patch) and reaches(group.second, agreed.patch)
  }

  // The two sides always overlap, so neither panic below can happen. A category that's not from
  // this tree would be the caller's bug.
  claim never panics except [Tree.common]

  source =
    try tree.common(try common_source(group.first, tree), try common_source(group.second, tree))
  (first, second) = group.extents() else panic("both listeners named a source")
  patch = first.shared(second) else panic("labels are only grouped if they overlap")
  Agreed { patch, source }
}

// The most specific category that all of these labels are a kind of.
fn common_source(labels: [Label], tree: Tree) -> Category? {
  claim every broad: Category {
    (not labels.is_empty() and labels.all(label => tree.is_kind_of(label.source, broad)))
      == (result is some(source) and tree.is_kind_of(source, broad))
  }

  var source = (try labels.first()).source
  for at in 1..labels.size {
    invariant every broad: Category {
      labels[..at].all(label => tree.is_kind_of(label.source, broad))
        == tree.is_kind_of(source, broad)
    }

    source = try tree.common(source, labels[at].source)
  }

  source
}
