// The words for the findings, which the report and the CSV tables share.
import ./doubts
import ./findings { Finding }
import ./groups { Group }
import ./labels { Label }
import ./listeners { Listener }
import ./reviews { Review }
import ./stretches { Stretch }
import ./tree { Tree }

pub fn differences_text(finding: Finding) -> Text {
  finding.differences.map(difference => difference.text).join(", ")
}

// Says what to listen for in a stretch, with a count for anything that comes up more than once.
pub fn reasons(stretch: Stretch, review: Review) -> List<Text> {
  var counts = Map<Text, Int>()
  for doubt in stretch.doubts { counts.increment(reason(doubt, review)) }
  counts.map((why, count) => if count == 1 { why } else { "{why} x{count}" })
}

pub fn reason(doubt: Finding, review: Review) -> Text {
  group = doubt.group
  heard = sources(group.labels(), review.tree)
  lone: Listener = if group.first.is_empty() { :second } else { :first }
  cause = doubts.main_cause(doubt) else return "check of {heard}"
  match cause {
    :missed => "{heard} missed by {review.names.of(lone.other())}"
    :kept_apart => "{heard_by(lone, group, review)} kept apart from another sound"
    :confusion => "{heard_by(:first, group, review)} or {heard_by(:second, group, review)}"
    :pitch => "pitch of {heard}"
    :timing => "timing of {heard}"
    :names => "names of {heard}"
  }
}

fn heard_by(listener: Listener, group: Group, review: Review) -> Text {
  "{sources(group.labels_by(listener), review.tree)} ({review.names.of(listener)})"
}

fn sources(labels: [Label], tree: Tree) -> Text {
  Set.of(labels.map(label => label.source))
    .keys()
    .sorted()
    .map(source => tree.name(source))
    .join("/")
}
