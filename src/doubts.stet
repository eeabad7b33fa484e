// Which groups are doubts, and which of those are settled.
import ./findings { Finding }
import ./gaps { unmarked_time }
import ./groups { Group }
import ./verdicts { Verdicts }

// Whether only listening again can settle it. A vaguer name or a different grouping is a matter of
// habit, and so is timing, unless the listeners share less than half of the group's whole length.
pub fn is_worth_hearing(finding: Finding) -> Bool {
  (first, second) = finding.group.extents() else return true
  if finding.differences.has(:confusion) or finding.differences.has(:pitch) { return true }

  // Each listener's gaps lie within the other's label in the pair that started the group. So they
  // are all in the shared time, and no moment is taken off twice.
  unmarked = unmarked_time(finding.group.first) + unmarked_time(finding.group.second)
  shares_half = first.time.shared(second.time) is some(shared)
    and (shared.length() - unmarked) * 2 >= first.time.hull(second.time).length()
  finding.differences.has(:timing) and not shares_half
}

pub table Standing {
  no_doubt
  open
  settled
}

pub spec fn is_doubt(finding: Finding, verdicts: Verdicts) -> Bool {
  is_worth_hearing(finding)
    or finding.group.first.any(label => verdicts.on(label, true) is not none)
    or finding.group.second.any(label => verdicts.on(label, false) is not none)
}

pub spec fn is_settled(group: Group, verdicts: Verdicts) -> Bool {
  group.first.all(label => verdicts.on(label, true) is not none)
    and group.second.all(label => verdicts.on(label, false) is not none)
}

// A verdict on any of its labels makes a doubt of a group, even if the listeners agreed. A verdict
// on every one settles it.
pub fn standing(finding: Finding, verdicts: Verdicts) -> Standing {
  claim (result is :settled) == is_settled(finding.group, verdicts)
  claim (result is not :no_doubt) == is_doubt(finding, verdicts)

  group = finding.group
  decided = group.first.count(label => verdicts.on(label, true) is not none)
    + group.second.count(label => verdicts.on(label, false) is not none)
  if decided == group.first.size + group.second.size {
    :settled
  } else if decided > 0 or is_worth_hearing(finding) {
    :open
  } else {
    :no_doubt
  }
}
