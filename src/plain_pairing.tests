// A slow, plain model of the order of pairing in NOTES.md, for labels from the sample tree. It
// shares no helper with the real code, so that one slip can't be in both.
import ./labels { Label }
import ./spans { Measure, Patch, Span }
import ./tree { Tree }

// Each listener's labels in order, and whether the group is a label that was kept apart.
pub data PlainGroup { first: List<Label>, second: List<Label>, was_kept_apart: Bool }

PlainGroup is Ordered

// One listener's label.
data Entry { label: Label, is_first: Bool }

type Overlap = (Entry, Entry)

// The first two entries of each group are the pair that started it.
data State { groups: List<List<Entry>> = [], refused: List<Entry> = [] }

pub fn plain_groups(first: [Label], second: [Label], park: Tree) -> List<PlainGroup> {
  ann = first.sorted().map(label => Entry { label, is_first: true })
  ben = second.sorted().map(label => Entry { label, is_first: false })
  all = if unnumbered(first) <= unnumbered(second) {
    best_first(ann, ben)
  } else {
    best_first(ben, ann)
  }

  compatible = all.filter(((a, b)) => is_kind_of(a, b, park) or is_kind_of(b, a, park))
  solid = compatible.filter(is_solid)
  conflicts = all.filter(overlap => is_solid(overlap) and not compatible.has(overlap))

  var state = State {}
  state.place(conflicts.filter(overlap => is_hidden_confusion(overlap, solid)))

  open = state.both_alone(solid)
  state.place(open.filter(overlap => song_taken(overlap, open) is none))
  state.place(
    open.filter(overlap => song_taken(overlap, open) is some(song) and state.is_alone(song))
  )

  left = state.both_alone(conflicts)
  state.place(left.filter(((a, b)) => is_covered(a, b, left) and is_covered(b, a, left)))
  state.place(state.both_alone(compatible))

  for entry in ann + ben {
    if state.is_alone(entry) { state.groups.push([entry]) }
  }

  state.groups.map(group => PlainGroup {
    first: group.filter(entry => entry.is_first).map(entry => entry.label).sorted(),
    second: group.filter(entry => not entry.is_first).map(entry => entry.label).sorted(),
    was_kept_apart: group.size == 1 and state.refused.has(group[0]),
  })
}

// The labels in order, without the lines that they were on.
pub fn unnumbered(labels: [Label]) -> List<Label> {
  labels.map(label => Label { ..label, line: 0 }).sorted()
}

fn State.is_alone(self, entry: Entry) -> Bool { not @groups.any(group => group.has(entry)) }

fn State.both_alone(self, overlaps: [Overlap]) -> List<Overlap> {
  overlaps.filter(((a, b)) => @is_alone(a) and @is_alone(b))
}

fn State.place(edit self, overlaps: [Overlap]) {
  for (a, b) in overlaps {
    if @is_alone(a) and @is_alone(b) { @groups.push([a, b]) }
  }

  for (lone, partner) in overlaps.flat_map(((a, b)) => [(a, b), (b, a)]) {
    if not @is_alone(lone) { continue }
    home = @groups.find_where(group => group[..2].has(partner)) else continue
    if @groups[home].any(other => in_time(lone, other) > 0 and in_pitch(lone, other) <= 0) {
      @refused.push(lone)
    } else {
      @groups[home].push(lone)
    }
  }
}

// The sort is stable, so ties stay in the order of `these`, and then of `those`.
fn best_first(these: [Entry], those: [Entry]) -> List<Overlap> {
  these
    .flat_map(a => those.map(b => (a, b)))
    .filter(((a, b)) => in_time(a, b) > 0 and in_pitch(a, b) > 0)
    .sorted_by(((a, b)) => -score(a, b))
}

fn score(a: Entry, b: Entry) -> F64 {
  whole_time = duration(a) + duration(b) - in_time(a, b)
  whole_pitch = width(a) + width(b) - in_pitch(a, b)
  fit = in_time(a, b) * in_pitch(a, b) / (whole_time * whole_pitch)
  if a.label.source == b.label.source { fit * 2.0 } else { fit }
}

fn is_kind_of(narrow: Entry, broad: Entry, park: Tree) -> Bool {
  name = park.name(narrow.label.source)
  match park.name(broad.label.source) {
    "bird" => name != "traffic"
    "thrush" => name is "thrush" | "blackbird" | "song thrush"
    else => narrow.label.source == broad.label.source
  }
}

fn is_solid(overlap: Overlap) -> Bool {
  (a, b) = overlap
  in_time(a, b) >= min(duration(a), duration(b)) / 2.0
    and in_pitch(a, b) >= min(width(a), width(b)) / 2.0
}

// Much the same short sound, where neither label has a namesake, and the only better home for
// either is a far longer label.
fn is_hidden_confusion(overlap: Overlap, solid: [Overlap]) -> Bool {
  (a, b) = overlap
  homes = [a, b].flat_map(one => partners(one, solid).map(home => (home, one)))
  not homes.is_empty()
    and not homes.any(((home, one)) => home.label.source == one.label.source)
    and homes.all(((home, one)) => is_far_longer(home, one))
    and is_a_third_under(a, [b])
    and is_a_third_under(b, [a])
}

// The label that this overlap would take from a namesake, if there is one.
fn song_taken(overlap: Overlap, open: [Overlap]) -> Entry? {
  for (song, long) in [overlap, (overlap.1, overlap.0)] {
    name = song.label.source
    has_namesake = partners(song, open).any(other => other.label.source == name)
    if has_namesake and long.label.source != name and is_far_longer(long, song) { return song }
  }

  none
}

fn is_covered(entry: Entry, other: Entry, conflicts: [Overlap]) -> Bool {
  covers = partners(entry, conflicts).filter(one => one.label.source == other.label.source)
  is_a_third_under(entry, covers)
}

// The gaps between the covers count as covered, unless they're long.
fn is_a_third_under(entry: Entry, covers: [Entry]) -> Bool {
  Patch { time, pitch } = entry.label.patch
  labels = covers.map(one => one.label)
  F64(seconds_in(time).count(second => is_marked(second, labels))) * 3.0 >= duration(entry)
    and in_common(pitch, labels.map(one => one.patch.pitch)) * 3.0 >= width(entry)
}

// The start of each second. The drawn labels have whole numbers.
pub fn seconds_in(time: Span) -> List<Measure> {
  List.filled_by(time.length().to_int(:down), at => time.low + Measure(at))
}

// Whether the second is in one of the labels, or in a gap of at most 30 seconds between two.
pub fn is_marked(second: Measure, labels: [Label]) -> Bool {
  labels.any(a => labels.any(b => {
    (earlier, later) = (a.patch.time, b.patch.time)
    earlier.low <= second < later.high and later.low - earlier.high <= 30
  }))
}

fn partners(entry: Entry, overlaps: [Overlap]) -> List<Entry> {
  overlaps
    .filter(((a, b)) => a == entry or b == entry)
    .map(((a, b)) => if a == entry { b } else { a })
}

fn is_far_longer(long: Entry, short: Entry) -> Bool { duration(long) > 3.0 * duration(short) }

fn duration(entry: Entry) -> F64 { in_time(entry, entry) }

fn width(entry: Entry) -> F64 { in_pitch(entry, entry) }

fn in_time(a: Entry, b: Entry) -> F64 { in_common(a.label.patch.time, [b.label.patch.time]) }

fn in_pitch(a: Entry, b: Entry) -> F64 { in_common(a.label.patch.pitch, [b.label.patch.pitch]) }

// How much of a span lies between the lowest and the highest of the others. A gap is negative.
fn in_common(span: Span, others: [Span]) -> F64 {
  ends = others.flat_map(other => [other.low, other.high]).sorted()
  F64(min(span.high, ends[ends.size - 1]) - max(span.low, ends[0]))
}
