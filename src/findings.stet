// Says how the listeners differ about each sound.
import ./agreement { Agreed }
import ./gaps { long_gaps }
import ./groups { Group }
import ./labels { Label }
import ./links
import ./pairing
import ./spans { Measure, Span }
import ./tree { Category, Tree }

pub table Difference | text: Str {
  missed             | "missed"
  kept_apart         | "kept apart"
  confusion          | "confusion"
  specificity        | "specificity"
  grouping           | "grouping"
  timing             | "timing"
  pitch              | "pitch"
}

// What each listener called the same sound.
pub data NamePair { first: Category, second: Category }

NamePair is Ordered

pub data Finding {
  group: Group,
  agreed: Agreed?,
  // It's empty if the listeners agree in full.
  differences: List<Difference>,
  // Each pair of different names for one sound, once.
  name_pairs: List<NamePair>,
}

// A sound that only one listener marked has no agreed label, and is either missed or kept apart. No
// other sound is called that.
spec fn Finding.tells_lone_sounds_apart(self) -> Bool {
  if @group.is_one_sided() {
    @agreed is none and (@differences == [:missed] or @differences == [:kept_apart])
  } else {
    not @differences.has(:missed) and not @differences.has(:kept_apart)
  }
}

// Its agreed label has less than half of either listener's pitch range, even the narrower one's.
pub spec fn Finding.rests_on_a_sliver(self) -> Bool {
  @agreed is some(agreed)
    and is_sliver_of(agreed.patch.pitch, @group.first)
    and is_sliver_of(agreed.patch.pitch, @group.second)
}

spec fn is_sliver_of(pitch: Span, labels: [Label]) -> Bool {
  any lowest in labels {
    any highest in labels {
      2 * pitch.units() < highest.patch.pitch.high.units - lowest.patch.pitch.low.units
    }
  }
}

// An agreed label differs in pitch if it rests on a sliver, and not otherwise.
spec fn Finding.tells_slivers_apart(self) -> Bool {
  @agreed is none or @differences.has(:pitch) == @rests_on_a_sliver()
}

// Returns a finding for each group, in order of time. Starts or ends that are no more than
// `tolerance` seconds apart count as the same.
pub fn reconcile(first: [Label], second: [Label], tree: Tree, tolerance: Measure) -> List<Finding> {
  // What's proved of the groups holds for the findings, which neither add to them nor drop any.
  claim result.map(finding => finding.group) == pairing.group_labels(first, second, tree)
  claim every finding in result {
    finding.agreed == agreement.agreed_label(finding.group, tree)
  }

  claim every finding in result { finding.tells_lone_sounds_apart() }
  claim every finding in result { finding.tells_slivers_apart() }

  pairing.group_labels(first, second, tree).map(group => examine(group, tree, tolerance))
}

fn examine(group: Group, tree: Tree, tolerance: Measure) -> Finding {
  claim result.group == group and result.agreed == agreement.agreed_label(group, tree)
  claim result.tells_lone_sounds_apart()
  claim result.tells_slivers_apart()

  name_pairs = find_name_pairs(group, tree)
  Finding {
    group,
    agreed: agreement.agreed_label(group, tree),
    differences: find_differences(group, name_pairs.map(pair => pair.difference(tree)), tolerance),
    name_pairs,
  }
}

fn find_name_pairs(group: Group, tree: Tree) -> List<NamePair> {
  var pairs = Set<NamePair>()
  for (a, b) in pairing.matches_in(group, tree) {
    if a.source != b.source {
      _ = pairs.add(NamePair { first: a.source, second: b.source })
    }
  }

  pairs.keys().sorted()
}

pub fn NamePair.difference(self, tree: Tree) -> Difference {
  if tree.are_compatible(@first, @second) { :specificity } else { :confusion }
}

fn find_differences(group: Group, in_names: [Difference], tolerance: Measure) -> List<Difference> {
  (first, second) =
    group.extents() else return [if group.was_kept_apart { :kept_apart } else { :missed }]

  var found = Difference.all.filter(difference => in_names.has(difference))
  if group.first.size > 1 or group.second.size > 1 { found.push(:grouping) }

  // A bout is compared with the whole run of chirps, so only a long gap between them counts.
  offset = max((first.time.low - second.time.low).abs(), (first.time.high - second.time.high).abs())
  has_long_gap = long_gaps(group.first).size + long_gaps(group.second).size > 0
  if offset > tolerance or has_long_gap { found.push(:timing) }
  if not links.shares_half(first.pitch, second.pitch) { found.push(:pitch) }

  found
}

pub data Confusion { names: NamePair, difference: Difference, sounds: Int }

// Counts the sounds that got each pair of names. A bout counts once, however many chirps it has.
// Names that conflict come before those that are only more or less specific, commonest first.
pub fn confusions(findings: [Finding], tree: Tree) -> List<Confusion> {
  var counts = Map<NamePair, Int>()
  for finding in findings {
    for names in finding.name_pairs { counts.increment(names) }
  }

  counts
    .map((names, sounds) => Confusion { names, difference: names.difference(tree), sounds })
    .sorted_by(row => (row.difference != :confusion, -row.sounds, row.names))
}
