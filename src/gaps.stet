// The long gaps between labels, which count as unmarked.
import ./labels { Label }
import ./spans { Measure, Span }

// The files can't tell where a bout ends, so a gap of up to this many seconds is taken for a pause.
const longest_pause: Measure = 30

// It's over 30 seconds, from the end of one label to the start of another, and none lasts in it.
spec fn is_long_gap(gap: Span, labels: [Label]) -> Bool {
  gap.length() > 30
    and labels.any(label => label.patch.time.high == gap.low)
    and labels.any(label => label.patch.time.low == gap.high)
    and labels.all(label => not label.patch.time.overlaps(gap))
}

// The labels may be in any order.
pub fn long_gaps(labels: [Label]) -> List<Span> {
  claim every gap: Span { result.has(gap) == is_long_gap(gap, labels) }

  sorted = labels.sorted()
  earliest = sorted.first() else return []
  var found = List<Span>(), marked_until = earliest.patch.time.high
  for at, label in sorted {
    invariant sorted[..max(at, 1)].any(done => done.patch.time.high == marked_until)
    invariant sorted[..at].all(done => done.patch.time.high <= marked_until)
    invariant every gap: Span {
      found.has(gap) == (is_long_gap(gap, sorted) and gap.low < marked_until)
    }

    time = label.patch.time
    if time.low - marked_until > longest_pause {
      found.push(Span { low: marked_until, high: time.low })
    }

    marked_until = max(marked_until, time.high)
  }

  found
}

// The total length of the long gaps.
pub fn unmarked_time(labels: [Label]) -> Measure { long_gaps(labels).sum(gap => gap.length()) }
