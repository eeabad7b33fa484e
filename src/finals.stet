// The finished labels: those that the listeners agreed on, and those that their verdicts kept.
import ./doubts { standing }
import ./findings { Finding }
import ./groups { hull }
import ./labels { Label }
import ./links
import ./spans { Patch }
import ./tree { Category }
import ./verdicts { Verdicts }

pub table Basis {
  agreed
  verdict
}

pub data FinalLabel { patch: Patch, source: Category, basis: Basis }

// Returns a group's final labels, in order of start, end, low, high and the tree.
pub fn final_labels(finding: Finding, verdicts: Verdicts) -> List<FinalLabel> {
  match standing(finding, verdicts) {
    :no_doubt => {
      agreed = finding.agreed else panic("a lone sound is a doubt, and so are unrelated names")
      [FinalLabel { patch: agreed.patch, source: agreed.source, basis: :agreed }]
    }
    :open => []
    :settled => {
      group = finding.group
      combine(kept(group.first, true, verdicts), kept(group.second, false, verdicts))
    }
  }
}

// One listener's labels that were kept, under the names that they were kept by.
fn kept(labels: [Label], is_first: Bool, verdicts: Verdicts) -> List<Label> {
  labels.filter_map(label => {
    if verdicts.on(label, is_first) is some(:kept(source)) {
      Label { ..label, source }
    } else {
      none
    }
  })
}

fn combine(first: [Label], second: [Label]) -> List<FinalLabel> {
  var found = List<FinalLabel>()
  for source in Set.of((first + second).map(label => label.source)).keys() {
    patches = count_once(named(first, source), named(second, source))
    found.extend(patches.map(patch => FinalLabel { patch, source, basis: :verdict }))
  }

  found.sorted_by(label => (label.patch, label.source))
}

fn named(labels: [Label], source: Category) -> List<Label> {
  labels.filter(label => label.source == source)
}

// Each listener's labels of one name are about the same sound if, taken together, they overlap
// solidly. Otherwise each label is a sound of its own.
fn count_once(first: [Label], second: [Label]) -> List<Patch> {
  if hull(first) is some(a) and hull(second) is some(b) and links.is_solid(a, b) {
    return [a.shared(b) else panic("a solid overlap is an overlap")]
  }

  (first + second).map(label => label.patch)
}
