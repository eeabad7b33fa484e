// Finds the pairs of labels, one from each listener, that could be about the same sound.
import ./gaps
import ./groups
import ./labels { Label }
import ./spans { Patch, Span }

// `first` and `second` are positions in each listener's labels. The stronger a link is, the more
// alike its labels are.
pub data Link { first: Size, second: Size, strength: Int }

// The strength of a link between different names on the very same patch.
const perfect_fit = 1 << 61

pub spec fn in_time_order(labels: [Label]) -> Bool {
  every j in 0..labels.size {
    every i in 0..j { labels[i].patch.time.low <= labels[j].patch.time.low }
  }
}

pub spec fn has_link(links: [Link], i: Int, j: Int) -> Bool {
  links.any(link => link.first == i and link.second == j)
}

spec fn all_overlap(links: [Link], first: [Label], second: [Label]) -> Bool {
  every link in links {
    link.first < first.size
      and link.second < second.size
      and first[link.first].patch.meets(second[link.second].patch)
  }
}

// Links every two labels that overlap, and no others, strongest first.
pub fn find(first: [Label], second: [Label]) -> List<Link> {
  proved require in_time_order(first) and in_time_order(second)
  claim all_overlap(result, first, second)
  claim every i, a in first {
    every j, b in second {
      if a.patch.meets(b.patch) { has_link(result, i, j) }
    }
  }

  var links = List<Link>()

  // Each pair is found from the label that starts earlier, or from the first listener's in a tie.
  for i, label in first {
    invariant all_overlap(links, first, second)

    from = second.partition_point(other => other.patch.time.low < label.patch.time.low)
    to = second.partition_point(other => other.patch.time.low < label.patch.time.high)
    for j in from..to { add_if_overlapping(edit links, first, second, i, j) }
  }

  for j, label in second {
    invariant all_overlap(links, first, second)
    invariant every i, a in first {
      every at, b in second {
        if a.patch.meets(b.patch) and (at < j or a.patch.time.low <= b.patch.time.low) {
          has_link(links, i, at)
        }
      }
    }

    from = first.partition_point(other => other.patch.time.low <= label.patch.time.low)
    to = first.partition_point(other => other.patch.time.low < label.patch.time.high)
    for i in from..to { add_if_overlapping(edit links, first, second, i, j) }
  }

  links.sort_by(link => (-link.strength, link.first, link.second))
  links
}

fn add_if_overlapping(edit links: List<Link>, first: [Label], second: [Label], i: Size, j: Size) {
  claim if all_overlap(old links, first, second) { all_overlap(links, first, second) }
  claim if first[i].patch.meets(second[j].patch) { has_link(links, i, j) }
  claim every a: Size, b: Size {
    if has_link(old links, a, b) { has_link(links, a, b) }
  }

  a = first[i]
  b = second[j]
  shared = a.patch.shared(b.patch) else return

  // The very same name counts for a lot, but not so much that it beats a far better fit.
  weight = if a.source == b.source { 2 * perfect_fit } else { perfect_fit }

  // This is the only step that rounds, so equal scores always tie.
  strength = area(shared).mul_div(weight, area(a.patch.hull(b.patch)), :floor)
    else panic("the shared part is no larger than the whole")
  links.push(Link { first: i, second: j, strength: Int(strength) })
}

fn area(patch: Patch) -> i128 { i128(patch.time.length().units) * patch.pitch.length().units }

// Whether the overlap is at least half of the shorter label, and half of the narrower one's pitch.
// A chirp in a bout has that, and one that only grazes the bout's end doesn't.
pub fn is_solid(a: Patch, b: Patch) -> Bool {
  claim result == overlap_solidly(a, b)

  shares_half(a.time, b.time) and shares_half(a.pitch, b.pitch)
}

// The same rule, put another way: in time and in pitch, one of them takes in the middle of the
// other.
pub spec fn overlap_solidly(a: Patch, b: Patch) -> Bool {
  (has_middle_of(a.time, b.time) or has_middle_of(b.time, a.time))
    and (has_middle_of(a.pitch, b.pitch) or has_middle_of(b.pitch, a.pitch))
}

spec fn has_middle_of(span: Span, other: Span) -> Bool {
  2 * span.low.units <= other.low.units + other.high.units <= 2 * span.high.units
}

// Whether they have at least half of the smaller one in common.
pub fn shares_half(a: Span, b: Span) -> Bool {
  a.shared(b) is some(shared) and shared.length() * 2 >= min(a.length(), b.length())
}

// Whether these labels, which each overlap the patch, take in at least a third of its time and a
// third of its pitch. The gaps between them count, unless they're long.
pub fn covers_a_third(cover: [Label], patch: Patch) -> Bool {
  claim if result {
    groups.hull(cover) is some(whole)
      and whole.meets(patch)
      and 3 * whole.time.units() >= patch.time.units()
  }

  groups.hull(cover)?.shared(patch) is some(shared)
    and (shared.time.length() - gaps.unmarked_time(cover)) * 3 >= patch.time.length()
    and shared.pitch.length() * 3 >= patch.pitch.length()
}
