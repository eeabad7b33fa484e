// Which groups are doubts and why, and which of those are settled.
import ./findings { Finding }
import ./gaps { unmarked_time }
import ./groups { Group }
import ./tree { Category }
import ./verdicts { Verdicts }

pub spec fn has_accepted_name(finding: Finding, accepted: Set<Category>) -> Bool {
  finding.agreed is some(agreed) and accepted.has(agreed.source)
}

// What can make a group worth hearing again. If it has several causes, the earliest here is given
// as its reason. An accepted name lets off only the causes that are excusable.
pub table Cause | is_excusable: Bool {
  missed        | false
  kept_apart    | false
  confusion     | true
  pitch         | false  // It may well be two birds, however good the name is.
  timing        | true
  names         | true
}

fn has_cause(finding: Finding, cause: Cause) -> Bool {
  is_alone = finding.group.first.is_empty() or finding.group.second.is_empty()
  match cause {
    :missed => is_alone and not finding.differences.has(:kept_apart)
    :kept_apart => is_alone and finding.differences.has(:kept_apart)
    :confusion => finding.differences.has(:confusion)
    :pitch => finding.differences.has(:pitch)
    :timing => has_doubtful_timing(finding)
    :names => has_doubtful_names(finding.group)
  }
}

// It's the same whatever names are accepted. A doubt has none if only a verdict made it one.
pub fn main_cause(finding: Finding) -> Cause? {
  Cause.all.first_where(cause => has_cause(finding, cause))
}

// Whether only listening again can settle it. `accepted` has every name that's good enough for an
// agreed label.
pub fn is_worth_hearing(finding: Finding, accepted: Set<Category>) -> Bool {
  claim if finding.group.is_one_sided() or finding.differences.has(:pitch) { result }
  claim if finding.differences.has(:confusion) { result or has_accepted_name(finding, accepted) }

  is_accepted = finding.agreed is some(agreed) and accepted.has(agreed.source)
  Cause.all.any(cause => not (is_accepted and cause.is_excusable) and has_cause(finding, cause))
}

// A difference in timing is a matter of habit, unless the listeners share less than half of the
// group's whole length.
pub fn has_doubtful_timing(finding: Finding) -> Bool {
  (first, second) = finding.group.extents() else return false

  // Each listener's gaps lie within the other's label in the pair that started the group. So they
  // are all in the shared time, and no moment is taken off twice.
  unmarked = unmarked_time(finding.group.first) + unmarked_time(finding.group.second)
  shares_half = first.time.shared(second.time) is some(shared)
    and (shared.length() - unmarked) * 2 >= first.time.hull(second.time).length()
  finding.differences.has(:timing) and not shares_half
}

// Once both listeners have written the very same name, any other may be a second bird.
fn has_doubtful_names(group: Group) -> Bool {
  claim result == group.first.any(a => {
    group.second.any(b => a.source == b.source)
      and (group.first + group.second).any(other => other.source != a.source)
  })

  labels = group.labels()
  if labels.all(label => label.source == labels[0].source) { return false }

  first_names = Set.of(group.first.map(label => label.source))
  group.second.any(label => first_names.has(label.source))
}

pub table Standing {
  no_doubt
  open
  settled
}

pub spec fn is_doubt(finding: Finding, verdicts: Verdicts, accepted: Set<Category>) -> Bool {
  is_worth_hearing(finding, accepted) or has_verdict(finding.group, verdicts)
}

pub spec fn has_verdict(group: Group, verdicts: Verdicts) -> Bool {
  group.first.any(label => verdicts.on(label, :first) is not none)
    or group.second.any(label => verdicts.on(label, :second) is not none)
}

pub spec fn is_settled(group: Group, verdicts: Verdicts) -> Bool {
  group.first.all(label => verdicts.on(label, :first) is not none)
    and group.second.all(label => verdicts.on(label, :second) is not none)
}

// A verdict on any of its labels makes a doubt of a group, even if the listeners agreed. A verdict
// on every one settles it.
pub fn standing(finding: Finding, verdicts: Verdicts, accepted: Set<Category>) -> Standing {
  claim (result is :settled) == is_settled(finding.group, verdicts)
  claim (result is not :no_doubt) == is_doubt(finding, verdicts, accepted)

  group = finding.group
  decided = group.first.count(label => verdicts.on(label, :first) is not none)
    + group.second.count(label => verdicts.on(label, :second) is not none)
  if decided == group.first.size + group.second.size {
    :settled
  } else if decided > 0 or is_worth_hearing(finding, accepted) {
    :open
  } else {
    :no_doubt
  }
}

spec fn is_good_enough(finding: Finding, accepted: Set<Category>) -> Bool {
  has_accepted_name(finding, accepted)
    and not finding.group.is_one_sided()
    and not finding.differences.has(:pitch)
}

// A group that's good enough isn't a doubt unless it has a verdict. Any other stands as it would if
// no name were accepted.
pub proof fn accepting_only_lets_off_good_names(
  finding: Finding,
  verdicts: Verdicts,
  accepted: Set<Category>,
) {
  claim standing(finding, verdicts, accepted)
    == if is_good_enough(finding, accepted) and not has_verdict(finding.group, verdicts) {
      :no_doubt
    } else {
      standing(finding, verdicts, Set())
    }
}
