// The state of a whole run, which the report and the CSV tables are written from.
import ./doubts { Standing }
import ./findings { Finding }
import ./listeners { ListenerNames }
import ./tree { Category, Tree }
import ./verdicts { Verdicts }

pub data Review {
  findings: List<Finding>,
  // It's none without --verdicts. A sheet that was read may have no verdicts yet.
  sheet: Verdicts? = none,
  // The names from --accept, and every kind of them.
  accepted: Set<Category> = Set(),
  tree: Tree,
  names: ListenerNames,
}

const no_verdicts = Verdicts.new()

pub fn Review.verdicts(self) -> read Verdicts { @sheet else no_verdicts }

pub fn Review.count(self, standing: Standing) -> Int {
  @findings.count(finding => doubts.standing(finding, @verdicts(), @accepted) == standing)
}
