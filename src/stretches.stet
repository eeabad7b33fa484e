// Picks the stretches of the recording that are worth hearing again.
import ./doubts { has_accepted_name, is_doubt, is_settled, standing }
import ./findings { Finding }
import ./labels { Label }
import ./spans { Measure, Span }
import ./tree { Category, Tree }
import ./verdicts { Verdicts }

// Seconds to play before and after a sound, so that it can be picked out.
const margin: Measure = 1

// In a busy chorus every doubt runs into the next, so they're only gathered up to this many
// seconds.
const max_gathered: Measure = 30

pub data Stretch { time: Span, doubts: List<Finding> }

// The stretch lists this doubt, and lasts through all of its labels.
pub spec fn Stretch.plays(self, doubt: Finding) -> Bool {
  @doubts.has(doubt) and doubt.group.is_during(@time)
}

// Returns stretches that hold every open doubt, those with the most doubts first. The findings have
// to be in order of time.
pub fn to_hear_again(
  findings: [Finding],
  verdicts: Verdicts,
  accepted: Set<Category>,
) -> List<Stretch> {
  // Every doubt is either settled or in a stretch, and a stretch lists only open doubts.
  claim every finding in findings {
    if is_doubt(finding, verdicts, accepted) {
      is_settled(finding.group, verdicts) or result.any(stretch => stretch.plays(finding))
    }
  }

  claim every stretch in result {
    every doubt in stretch.doubts {
      is_doubt(doubt, verdicts, accepted) and not is_settled(doubt.group, verdicts)
    }
  }

  // Until it's settled, a sound that only one listener marked is in a stretch, from its start to
  // its end.
  claim every finding in findings {
    if finding.group.is_one_sided() and not is_settled(finding.group, verdicts) {
      result.any(stretch => stretch.plays(finding))
    }
  }

  // So is one that they marked at different pitches, or gave conflicting names that don't agree on
  // an accepted one.
  claim every finding in findings {
    if finding.differences.has(:pitch)
        or (finding.differences.has(:confusion) and not has_accepted_name(finding, accepted)) {
      is_settled(finding.group, verdicts) or result.any(stretch => stretch.plays(finding))
    }
  }

  var found = List<Stretch>()
  for at, finding in findings {
    invariant every done in findings[..at] {
      if standing(done, verdicts, accepted) is :open { found.any(stretch => stretch.plays(done)) }
    }

    invariant every done in findings[..at] {
      if done.differences.has(:pitch)
          or (done.differences.has(:confusion) and not has_accepted_name(done, accepted)) {
        is_settled(done.group, verdicts) or found.any(stretch => stretch.plays(done))
      }
    }

    if standing(finding, verdicts, accepted) is not :open { continue }

    time = with_margin(finding.group.extent().time)
    if find_room(found, time) is some(index) {
      edit home = found[index]
      home.time = home.time.hull(time)
      home.doubts.push(finding)
    } else {
      found.push(Stretch { time, doubts: [finding] })
    }
  }

  found.sorted_by(stretch => (-stretch.doubts.size, -stretch.time.length(), stretch.time))
}

pub proof fn slivers_are_heard_again(
  first: [Label],
  second: [Label],
  tree: Tree,
  tolerance: Measure,
  verdicts: Verdicts,
  accepted: Set<Category>,
) {
  claim if findings.reconcile(first, second, tree, tolerance) returns found {
    if to_hear_again(found, verdicts, accepted) returns stretches {
      every finding in found {
        if finding.rests_on_a_sliver() and not is_settled(finding.group, verdicts) {
          stretches.any(stretch => stretch.plays(finding))
        }
      }
    }
  }
}

// The recording starts at 0. Its length isn't known, so a margin may run past its end.
fn with_margin(time: Span) -> Span {
  Span { low: max(time.low - margin, 0), high: time.high + margin }
}

// The latest stretch that can take in this time. It may not be the last, which may be a long sound.
fn find_room(found: [Stretch], time: Span) -> Size? {
  too_early = found.partition_point(stretch => stretch.time.low < time.high - max_gathered)
  too_early + try found[too_early..].find_last_where(stretch => can_gather(stretch.time, time))
}

fn can_gather(a: Span, b: Span) -> Bool { a.overlaps(b) and a.hull(b).length() <= max_gathered }
