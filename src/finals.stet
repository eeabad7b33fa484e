// The finished labels: those that the listeners agreed on, and those that their verdicts kept.
part proofs/finals

import ./doubts { has_verdict, is_doubt, is_settled, standing }
import ./findings { Finding }
import ./groups { Group, hull, reaches }
import ./labels { Label }
import ./links
import ./listeners { Listener }
import ./spans { Measure, Patch }
import ./tree { Category, Tree }
import ./verdicts { Verdicts }

pub table Basis {
  agreed
  verdict
}

pub data FinalLabel { patch: Patch, source: Category, basis: Basis }

// The listener's labels that verdicts kept under this name. A rejected label is never among them.
spec fn kept_as(
  source: Category,
  labels: [Label],
  listener: Listener,
  verdicts: Verdicts,
) -> [Label] {
  labels.filter(label => verdicts.on(label, listener) is some(:kept(name)) and name == source)
}

// It runs from the labels' first start to their last end, and from their lowest to their highest.
spec fn is_extent(patch: Patch, labels: [Label]) -> Bool {
  reaches(labels, patch)
    and labels.all(
      label => patch.time.holds(label.patch.time) and patch.pitch.holds(label.patch.pitch)
    )
}

spec fn are_one_sound(first: [Label], second: [Label]) -> Bool {
  any a: Patch, b: Patch {
    is_extent(a, first) and is_extent(b, second) and links.overlap_solidly(a, b)
  }
}

// If the listeners' labels are one sound, it's what both span, or the patch of a label that's clear
// of that. Otherwise it's any label's own patch.
spec fn is_made_from(patch: Patch, first: [Label], second: [Label]) -> Bool {
  opaque

  is_own = first.any(label => label.patch == patch) or second.any(label => label.patch == patch)
  if are_one_sound(first, second) {
    any a: Patch, b: Patch {
      is_extent(a, first)
        and is_extent(b, second)
        and a.shared(b) is some(both)
        and (patch == both or (is_own and not patch.meets(both)))
    }
  } else {
    is_own
  }
}

spec fn is_given_by(label: FinalLabel, group: Group, verdicts: Verdicts) -> Bool {
  label.basis is :verdict
    and is_made_from(
      label.patch,
      kept_as(label.source, group.first, :first, verdicts),
      kept_as(label.source, group.second, :second, verdicts),
    )
}

spec fn all_kept_as(source: Category, group: Group, verdicts: Verdicts) -> [Label] {
  kept_as(source, group.first, :first, verdicts) + kept_as(source, group.second, :second, verdicts)
}

spec fn takes_edges_from(patch: Patch, labels: [Label]) -> Bool {
  labels.any(label => label.patch.time.low == patch.time.low)
    and labels.any(label => label.patch.time.high == patch.time.high)
    and labels.any(label => label.patch.pitch.low == patch.pitch.low)
    and labels.any(label => label.patch.pitch.high == patch.pitch.high)
}

// Returns a group's final labels, in order of start, end, low, high and the tree.
pub fn final_labels(
  finding: Finding,
  verdicts: Verdicts,
  accepted: Set<Category>,
) -> List<FinalLabel> {
  claim if not is_doubt(finding, verdicts, accepted) {
    finding.agreed is some(agreed)
      and result == [FinalLabel { patch: agreed.patch, source: agreed.source, basis: :agreed }]
  }

  // A doubt gives nothing until it's settled, and then just what its kept labels make.
  claim if is_doubt(finding, verdicts, accepted) {
    every label: FinalLabel {
      result.has(label)
        == (is_settled(finding.group, verdicts) and is_given_by(label, finding.group, verdicts))
    }
  }

  // No kept label is left out: each overlaps a final label of the name that it was kept under.
  claim if is_settled(finding.group, verdicts) {
    every source: Category {
      every one in all_kept_as(source, finding.group, verdicts) {
        result.any(label => label.source == source and label.patch.meets(one.patch))
      }
    }
  }

  // A rejected label never stretches or trims a final one: each edge is a kept label's.
  claim every label in result {
    if is_doubt(finding, verdicts, accepted) {
      takes_edges_from(label.patch, all_kept_as(label.source, finding.group, verdicts))
    }
  }

  match standing(finding, verdicts, accepted) {
    :no_doubt => {
      agreed = finding.agreed else panic("a lone sound is a doubt, and so are unrelated names")
      [FinalLabel { patch: agreed.patch, source: agreed.source, basis: :agreed }]
    }
    :open => []
    :settled => {
      group = finding.group
      (first, second) = (kept(group.first, :first, verdicts), kept(group.second, :second, verdicts))
      proof kept_labels_stand_for_verdicts(first, second, group, verdicts)
      combine(first, second)
    }
  }
}

// A group that has a verdict gives the same final labels, whatever names are accepted.
pub proof fn verdicts_outrank_accepting(
  finding: Finding,
  verdicts: Verdicts,
  accepted: Set<Category>,
) {
  require has_verdict(finding.group, verdicts)

  claim final_labels(finding, verdicts, accepted) == final_labels(finding, verdicts, Set())
}

// If both listeners wrote the very same name in a group, then no name in it is lost to a vaguer
// final label, unless by a verdict or an accepted name.
pub proof fn shared_names_hide_nothing(
  first: [Label],
  second: [Label],
  tree: Tree,
  tolerance: Measure,
  verdicts: Verdicts,
  accepted: Set<Category>,
) {
  claim if findings.reconcile(first, second, tree, tolerance) returns found {
    every finding in found {
      group = finding.group
      if group.first.any(a => group.second.any(b => a.source == b.source))
          and not has_verdict(group, verdicts) {
        every made in final_labels(finding, verdicts, accepted) {
          accepted.has(made.source)
            or (group.first + group.second).all(label => label.source == made.source)
        }
      }
    }
  }
}

// One listener's labels that were kept, under the names that they were kept by.
fn kept(labels: [Label], listener: Listener, verdicts: Verdicts) -> List<Label> {
  claim are_kept_from(result, labels, listener, verdicts)

  labels.filter_map(label => {
    if verdicts.on(label, listener) is some(:kept(source)) {
      Label { ..label, source }
    } else {
      none
    }
  })
}

fn combine(first: [Label], second: [Label]) -> List<FinalLabel> {
  claim every label: FinalLabel { result.has(label) == is_combined_from(label, first, second) }
  claim every source: Category {
    result.any(label => label.source == source)
      == (first + second).any(label => label.source == source)
  }

  claim every one in first + second {
    result.any(label => label.source == one.source and label.patch.meets(one.patch))
  }

  sources = Set.of((first + second).map(label => label.source)).keys()
  var found = List<FinalLabel>()
  for at, source in sources {
    invariant every label: FinalLabel {
      found.has(label)
        == (sources[..at].has(label.source) and is_combined_from(label, first, second))
    }

    invariant every one in first + second {
      if sources[..at].has(one.source) {
        found.any(label => label.source == one.source and label.patch.meets(one.patch))
      }
    }

    patches = count_once(named(first, source), named(second, source))
    found.extend(patches.map(patch => FinalLabel { patch, source, basis: :verdict }))
    prove every patch in patches { found.has(FinalLabel { patch, source, basis: :verdict }) }
  }

  prove every label: FinalLabel {
    if is_combined_from(label, first, second) { sources.has(label.source) }
  }

  found.sorted_by(label => (label.patch, label.source))
}

fn named(labels: [Label], source: Category) -> List<Label> {
  labels.filter(label => label.source == source)
}

// Each listener's labels of one name are about the same sound if, taken together, they overlap
// solidly. A label that's clear of that sound is one of its own, as they all are if there's none.
fn count_once(first: [Label], second: [Label]) -> List<Patch> {
  claim every patch: Patch { result.has(patch) == is_made_from(patch, first, second) }
  claim result.size
    == if are_one_sound(first, second) {
      1 + (first + second).count(label => not label.patch.meets(result[0]))
    } else {
      first.size + second.size
    }

  claim every label in first + second { result.any(patch => patch.meets(label.patch)) }

  patches = (first + second).map(label => label.patch)
  if hull(first) is some(a) and hull(second) is some(b) and links.is_solid(a, b) {
    both = a.shared(b) else panic("a solid overlap is an overlap")
    return [both] + patches.filter(patch => not patch.overlaps(both))
  }

  patches
}
