// The words for the findings, which the report and the CSV tables share.
import ./doubts
import ./findings { Finding }
import ./labels { Label }
import ./reviews { Review }
import ./stretches { Stretch }
import ./tree { Tree }

pub fn differences_text(finding: Finding) -> Text {
  finding.differences.map(difference => difference.text).join(", ")
}

// Says what to listen for in a stretch, with a count for anything that comes up more than once.
pub fn reasons(stretch: Stretch, review: Review) -> List<Text> {
  var counts = Map<Text, Int>()
  for doubt in stretch.doubts { counts.increment(reason(doubt, review)) }
  counts.map((why, count) => if count == 1 { why } else { "{why} x{count}" })
}

pub fn reason(doubt: Finding, review: Review) -> Text {
  group = doubt.group
  heard = sources(group.labels(), review.tree)
  first = "{sources(group.first, review.tree)} ({review.first_name})"
  second = "{sources(group.second, review.tree)} ({review.second_name})"
  lone = if group.first.is_empty() { second } else { first }
  absent = if group.first.is_empty() { review.first_name } else { review.second_name }
  cause = doubts.main_cause(doubt) else return "check of {heard}"
  match cause {
    :missed => "{heard} missed by {absent}"
    :kept_apart => "{lone} kept apart from another sound"
    :confusion => "{first} or {second}"
    :pitch => "pitch of {heard}"
    :timing => "timing of {heard}"
    :names => "names of {heard}"
  }
}

fn sources(labels: [Label], tree: Tree) -> Text {
  Set.of(labels.map(label => label.source))
    .keys()
    .sorted()
    .map(source => tree.name(source))
    .join("/")
}
