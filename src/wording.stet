// The words for the findings, which the report and the CSV tables share.
import ./doubts { Standing }
import ./findings { Finding }
import ./labels { Label }
import ./stretches { Stretch }
import ./tree { Category, Tree }
import ./verdicts { Verdicts }

// The findings and any verdicts on them, with the names that are needed to show them.
pub data Review {
  findings: List<Finding>,
  verdicts: Verdicts,
  // A sheet was read, even if it had no verdicts yet.
  has_sheet: Bool = false,
  // The names from --accept, and every kind of them.
  accepted: Set<Category> = Set(),
  tree: Tree,
  first_name: Text,
  second_name: Text,
}

pub fn Review.count(self, standing: Standing) -> Int {
  @findings.count(finding => doubts.standing(finding, @verdicts, @accepted) == standing)
}

pub fn differences_text(finding: Finding) -> Text {
  finding.differences.map(difference => difference.text).join(", ")
}

// Says what to listen for in a stretch, with a count for anything that comes up more than once.
pub fn Review.reasons(self, stretch: Stretch) -> List<Text> {
  var counts = Map<Text, Int>()
  for doubt in stretch.doubts { counts.increment(@reason(doubt)) }
  counts.map((reason, count) => if count == 1 { reason } else { "{reason} x{count}" })
}

pub fn Review.reason(self, doubt: Finding) -> Text {
  group = doubt.group
  first = "{@sources(group.first)} ({@first_name})"
  second = "{@sources(group.second)} ({@second_name})"
  lone = if group.first.is_empty() { second } else { first }
  absent = if group.first.is_empty() { @first_name } else { @second_name }
  cause = doubts.main_cause(doubt) else return "check of {@sources(group.labels())}"
  match cause {
    :missed => "{@sources(group.labels())} missed by {absent}"
    :kept_apart => "{lone} kept apart from another sound"
    :confusion => "{first} or {second}"
    :pitch => "pitch of {@sources(group.labels())}"
    :timing => "timing of {@sources(group.labels())}"
    :names => "names of {@sources(group.labels())}"
  }
}

fn Review.sources(self, labels: [Label]) -> Text {
  Set.of(labels.map(label => label.source))
    .keys()
    .sorted()
    .map(source => @tree.name(source))
    .join("/")
}
