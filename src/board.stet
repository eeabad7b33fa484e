// Keeps track of where each label is while the groups are made.
//
// Taking every chain of overlaps as a group would turn a dawn chorus into one. So each group starts
// as a pair, and another label can only join by overlapping one of that pair.
import ./groups { Draft, Group, is_partition }
import ./labels { Label }

// Two labels that overlap, by their slots. `a` is the first listener's, and `b` is the second's.
pub data Edge { a: Size, b: Size }

pub type Board {
  // The first listener's labels, and then the second's.
  pub readonly by_slot: List<Label>,
  pub readonly first_count: Size,
  // The pair that started each label's group, or none while the label is alone.
  pub readonly pairs: List<Edge?>,
  draft: Draft,
}
  claim @first_count <= @by_slot.size and @pairs.size == @by_slot.size
  claim @draft.holds(@by_slot[..@first_count], @by_slot[@first_count..])
  // A pair stays in the group that it started.
  claim every place in @pairs {
    if place is some(pair) {
      @is_edge(pair) and @pairs[pair.a] == pair and @pairs[pair.b] == pair
    }
  }
  // The draft has each label where `pairs` says.
  claim every slot, label in @by_slot { @draft.has(@home(slot), label, slot < @first_count) }

pub spec fn Board.is_edge(self, edge: Edge) -> Bool {
  edge.a < @first_count <= edge.b < @by_slot.size
    and @by_slot[edge.a].patch.meets(@by_slot[edge.b].patch)
}

// The slot of the draft that has this label's group.
pub spec fn Board.home(self, slot: Int) -> Int {
  if 0 <= slot < @pairs.size and @pairs[slot] is some(pair) { pair.a } else { slot }
}

pub fn Board.new(first: [Label], second: [Label]) -> Board {
  claim result.by_slot == first + second and result.first_count == first.size

  Board {
    by_slot: first + second,
    first_count: first.size,
    pairs: List.filled(first.size + second.size, none),
    draft: Draft.new(first, second),
  }
}

pub fn Board.is_alone(self, slot: Size) -> Bool { @pairs[slot] is none }

// The edges come strongest first.
pub fn Board.pair_and_join(edit self, edges: [Edge]) {
  proved require every edge in edges { @is_edge(edge) }
  claim @by_slot == old @by_slot and @first_count == old @first_count

  // Pairs come first, so that two birds singing over each other stay two groups.
  for edge in edges {
    if @is_alone(edge.a) and @is_alone(edge.b) { @pair(edge) }
  }

  // No edge has two lone labels now. If it has one, that joins a paired label on the other end.
  for Edge { a, b } in edges {
    if @is_alone(a) { @join(a, b) } else if @is_alone(b) { @join(b, a) }
  }
}

fn Board.pair(edit self, edge: Edge) {
  proved require @is_edge(edge) and @is_alone(edge.a) and @is_alone(edge.b)

  if @draft.merge(edge.b, edge.a) {
    @pairs[edge.a] = edge
    @pairs[edge.b] = edge
  }
}

fn Board.join(edit self, lone: Size, partner: Size) {
  proved require @is_edge(Edge { a: min(lone, partner), b: max(lone, partner) }) and @is_alone(lone)

  pair = @pairs[partner] else return
  if (partner == pair.a or partner == pair.b) and @draft.merge(lone, pair.a) { @pairs[lone] = pair }
}

// Returns the groups in order of time.
pub fn Board.finish(take self) -> List<Group> {
  claim is_partition(result, (old @by_slot)[..old @first_count], (old @by_slot)[old @first_count..])

  @draft.finish()
}
