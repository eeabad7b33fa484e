// Groups of labels, and the only way to merge them. The pairing module decides which merges to try.
// Whatever it tries, this one never loses a label or mixes two separate sounds.
import ./labels { Label }
import ./listeners { Listener }
import ./spans { Patch, Span }

// The labels that each listener gave to one sound.
pub type Group {
  pub readonly first: List<Label> = [],
  pub readonly second: List<Label> = [],
  // It would have joined another group, but for a simultaneous sound there in another pitch range.
  pub readonly was_kept_apart: Bool = false,
}
  claim @first.size + @second.size >= 1
  // Simultaneous sounds in separate pitch ranges are never merged, whoever marked them.
  claim none_separate(@first, @first)
  claim none_separate(@first, @second)
  claim none_separate(@second, @second)
  // A label is either alone, or overlaps one of the other listener's.
  claim @first.size + @second.size == 1
    or (each_meets(@first, @second) and each_meets(@second, @first))

spec fn each_meets(these: [Label], those: [Label]) -> Bool {
  every this in these {
    any that in those { this.patch.meets(that.patch) }
  }
}

// Whether the group has this label from the first listener, or else from the second.
pub spec fn Group.has(self, label: Label, is_first: Bool) -> Bool {
  if is_first { @first.has(label) } else { @second.has(label) }
}

// The two labels share a moment without also sharing a pitch.
pub spec fn clash(this: Label, that: Label) -> Bool {
  (a, b) = (this.patch, that.patch)
  max(a.time.low, b.time.low) < min(a.time.high, b.time.high)
    and max(a.pitch.low, b.pitch.low) >= min(a.pitch.high, b.pitch.high)
}

pub spec fn none_separate(these: [Label], those: [Label]) -> Bool {
  every this in these {
    every that in those { not clash(this, that) }
  }
}

fn are_separate(a: Patch, b: Patch) -> Bool {
  a.time.overlaps(b.time) and not a.pitch.overlaps(b.pitch)
}

fn can_mix(these: [Label], those: [Label]) -> Bool {
  claim result == none_separate(these, those)

  these.all(this => those.all(that => not are_separate(this.patch, that.patch)))
}

spec fn Group.clashes_with(self, other: Group) -> Bool {
  any a: Label, a_is_first: Bool, b: Label, b_is_first: Bool {
    @has(a, a_is_first) and other.has(b, b_is_first) and clash(a, b)
  }
}

fn Group.can_join(self, other: Group) -> Bool {
  claim result == not @clashes_with(other)

  can_mix(@first, other.first)
    and can_mix(@first, other.second)
    and can_mix(@second, other.first)
    and can_mix(@second, other.second)
}

fn Group.absorb(edit self, other: Group) {
  proved require not other.clashes_with(self)
  proved require any a: Label, b: Label, is_first: Bool {
    other.has(a, is_first) and @has(b, not is_first) and a.patch.meets(b.patch)
  }

  claim @first == old @first + other.first and @second == old @second + other.second

  @first.extend(other.first)
  @second.extend(other.second)
  @was_kept_apart = false
}

// A label that both listeners wrote, to the letter.
pub fn Group.of_twins(label: Label) -> Group { Group { first: [label], second: [label] } }

// The same group, with the listeners exchanged.
pub fn Group.mirrored(self) -> Group { Group { ..self, first: @second, second: @first } }

pub fn Group.labels(self) -> List<Label> { @first + @second }

pub fn Group.labels_by(self, listener: Listener) -> [Label] {
  match listener {
    :first => @first
    :second => @second
  }
}

// Only one listener marked the sound.
pub spec fn Group.is_one_sided(self) -> Bool { @first.is_empty() or @second.is_empty() }

pub spec fn Group.is_during(self, time: Span) -> Bool {
  @first.all(label => time.holds(label.patch.time))
    and @second.all(label => time.holds(label.patch.time))
}

// The smallest patch that holds all of the group's labels.
pub fn Group.extent(self) -> Patch {
  claim @is_during(result.time)

  hull(@labels()) else panic("a group has a label")
}

// The same for each listener's labels, or none if only one listener marked the sound.
pub fn Group.extents(self) -> (Patch, Patch)? {
  claim if result is some((first, second)) { first.meets(second) } else { @is_one_sided() }

  (try hull(@first), try hull(@second))
}

// On each of its four sides, one of these labels goes at least as far as the patch does.
pub spec fn reaches(labels: [Label], patch: Patch) -> Bool {
  labels.any(label => label.patch.time.low <= patch.time.low)
    and labels.any(label => label.patch.time.high >= patch.time.high)
    and labels.any(label => label.patch.pitch.low <= patch.pitch.low)
    and labels.any(label => label.patch.pitch.high >= patch.pitch.high)
}

// The smallest patch that holds all of these labels.
pub fn hull(labels: [Label]) -> Patch? {
  claim if result is some(patch) { reaches(labels, patch) } else { labels.is_empty() }
  claim if result is some(patch) {
    every label in labels {
      patch.time.holds(label.patch.time) and patch.pitch.holds(label.patch.pitch)
    }
  }

  var patch = (try labels.first()).patch
  for label in labels { patch = patch.hull(label.patch) }

  patch
}

// How many times a label appears among each listener's labels in these groups.
pub spec fn count_first(groups: [Group], label: Label) -> Int {
  groups.sum(group => group.first.count_of(label))
}

pub spec fn count_second(groups: [Group], label: Label) -> Int {
  groups.sum(group => group.second.count_of(label))
}

// Every label is in exactly one group, under the listener who wrote it, and no others are.
pub spec fn is_partition(groups: [Group], first: [Label], second: [Label]) -> Bool {
  every label: Label {
    count_first(groups, label) == first.count_of(label)
      and count_second(groups, label) == second.count_of(label)
  }
}

// Groups that are still being merged. Each stays in its slot until it's merged into another.
pub type Draft { slots: List<Group?> }

spec fn count_first_in(slot: Group?, label: Label) -> Int {
  if slot is some(group) { group.first.count_of(label) } else { 0 }
}

spec fn count_second_in(slot: Group?, label: Label) -> Int {
  if slot is some(group) { group.second.count_of(label) } else { 0 }
}

// The same as `is_partition`, for a draft.
pub spec fn Draft.holds(self, first: [Label], second: [Label]) -> Bool {
  every label: Label {
    @slots.sum(slot => count_first_in(slot, label)) == first.count_of(label)
      and @slots.sum(slot => count_second_in(slot, label)) == second.count_of(label)
  }
}

pub spec fn Draft.has(self, slot: Int, label: Label, is_first: Bool) -> Bool {
  0 <= slot < @slots.size and @slots[slot] is some(group) and group.has(label, is_first)
}

// The slot has just this group's labels.
pub spec fn Draft.has_group(self, slot: Int, group: Group) -> Bool {
  every label: Label, is_first: Bool { @has(slot, label, is_first) == group.has(label, is_first) }
}

// Gives each label a slot of its own, in order, beginning with the first listener's.
pub fn Draft.new(first: [Label], second: [Label]) -> Draft {
  claim result.holds(first, second)
  claim every slot: Size, label: Label, is_first: Bool {
    result.has(slot, label, is_first)
      == ((first + second).get(slot) == label and is_first == (slot < first.size))
  }

  var slots = List<Group?>()
  for label in first { slots.push(Group { first: [label] }) }
  for label in second { slots.push(Group { second: [label] }) }
  Draft { slots }
}

// Returns false, and moves nothing, if the merge would mix two separate sounds.
pub fn Draft.merge(edit self, from: Size, into: Size) -> Bool {
  require from != into
  proved require any a: Label, b: Label, is_first: Bool {
    @has(from, a, is_first) and @has(into, b, not is_first) and a.patch.meets(b.patch)
  }

  claim every slot: Size, label: Label, is_first: Bool {
    @has(slot, label, is_first)
      == if result and slot == into {
        (old self).has(from, label, is_first) or (old self).has(into, label, is_first)
      } else {
        (old self).has(slot, label, is_first) and not (result and slot == from)
      }
  }

  claim every first: [Label], second: [Label] {
    if (old self).holds(first, second) { @holds(first, second) }
  }

  // It's only refused for a clash.
  claim result or any a: Label, a_is_first: Bool, b: Label, b_is_first: Bool {
    (old self).has(from, a, a_is_first) and (old self).has(into, b, b_is_first) and clash(a, b)
  }

  var moved = @slots[from].take() else panic("a group is merged only once")
  edit target = @slots[into] else panic("nothing joins a group that has moved")
  if not moved.can_join(target) {
    moved.was_kept_apart = true
    @slots[from] = moved
    return false
  }

  target.absorb(moved)
  true
}

// Returns the groups in order of time.
pub fn Draft.finish(take self) -> List<Group> {
  claim every first: [Label], second: [Label] {
    if (old self).holds(first, second) { is_partition(result, first, second) }
  }

  claim every group in result {
    any slot: Size { (old self).has_group(slot, group) }
  }

  var found = List<Group>()
  for at, slot in @slots {
    invariant every group in found {
      any index: Size { @has_group(index, group) }
    }

    invariant every label: Label {
      count_first(found, label) == @slots[..at].sum(each => count_first_in(each, label))
        and count_second(found, label) == @slots[..at].sum(each => count_second_in(each, label))
    }

    if slot is some(group) { found.push(group) }
  }

  spec unsorted = found
  found.sort_by(group => group.extent())
  prove every label: Label { count_first(found, label) == count_first(unsorted, label) } by {
    permutation_sum(found, unsorted, group => group.first.count_of(label))
  }

  prove every label: Label { count_second(found, label) == count_second(unsorted, label) } by {
    permutation_sum(found, unsorted, group => group.second.count_of(label))
  }

  found
}
