// Keeps track of where each label is while the groups are made.
//
// Taking every chain of overlaps as a group would turn a dawn chorus into one. So each group starts
// as a pair, and another label can only join by overlapping one of that pair.
import ./groups { Draft, Group, clash, is_partition }
import ./labels { Label }

// Two labels that overlap, by their slots. `a` is the first listener's, and `b` is the second's.
pub data Edge { a: Size, b: Size }

pub type Board {
  // The first listener's labels, and then the second's.
  pub readonly by_slot: List<Label>,
  pub readonly first_count: Size,
  // The pair that started each label's group, or none while the label is alone.
  pub readonly pairs: List<Edge?>,
  draft: Draft,
}
  claim @first_count <= @by_slot.size and @pairs.size == @by_slot.size
  claim @draft.holds(@by_slot[..@first_count], @by_slot[@first_count..])
  // A pair stays in the group that it started.
  claim every place in @pairs {
    if place is some(pair) {
      @is_edge(pair) and @pairs[pair.a] == pair and @pairs[pair.b] == pair
    }
  }
  // The draft has each label where `pairs` says, and nowhere else.
  claim every slot, label in @by_slot { @draft.has(@home(slot), label, slot < @first_count) }
  claim every home: Size, label: Label, is_first: Bool {
    if @draft.has(home, label, is_first) { @has(home, label, is_first) }
  }

pub spec fn Board.is_edge(self, edge: Edge) -> Bool {
  edge.a < @first_count <= edge.b < @by_slot.size
    and @by_slot[edge.a].patch.meets(@by_slot[edge.b].patch)
}

// The slot of the draft that has this label's group.
pub spec fn Board.home(self, slot: Int) -> Int {
  if 0 <= slot < @pairs.size and @pairs[slot] is some(pair) { pair.a } else { slot }
}

pub spec fn Board.has(self, home: Int, label: Label, is_first: Bool) -> Bool {
  any slot, one in @by_slot {
    @home(slot) == home and one == label and is_first == (slot < @first_count)
  }
}

// The group has just the labels that have this home.
pub spec fn Board.has_group(self, home: Int, group: Group) -> Bool {
  (every slot, label in @by_slot {
    if @home(slot) == home { group.has(label, slot < @first_count) }
  })
    and every label: Label, is_first: Bool {
      if group.has(label, is_first) { @has(home, label, is_first) }
    }
}

// The overlap that put a label in the group that this pair started.
pub spec fn Board.way_in(self, slot: Size, pair: Edge) -> Edge {
  if slot < @first_count { Edge { a: slot, b: pair.b } } else { Edge { a: pair.a, b: slot } }
}

// It has the same labels as an earlier board, and none of them has left a group.
pub spec fn Board.follows(self, earlier: Board) -> Bool {
  @by_slot == earlier.by_slot
    and @first_count == earlier.first_count
    and every slot, place in earlier.pairs {
      if place is not none { @pairs[slot] == place }
    }
}

// The partner is in a group that the lone label can't join, because of a clash in pitch.
pub spec fn Board.refuses(self, lone: Size, partner: Size) -> Bool {
  lone < @pairs.size
    and partner < @pairs.size
    and @pairs[partner] is not none
    and any slot, place in @pairs {
      place == @pairs[partner] and clash(@by_slot[lone], @by_slot[slot])
    }
}

// Each end of the edge is in a group, or is refused by the other end's.
pub spec fn Board.has_tried(self, edge: Edge) -> Bool {
  @is_edge(edge)
    and (@pairs[edge.a] is not none or @refuses(edge.a, edge.b))
    and (@pairs[edge.b] is not none or @refuses(edge.b, edge.a))
}

// The label is one of the pair that started its group.
spec fn Board.leads(self, slot: Size) -> Bool {
  slot < @pairs.size and @pairs[slot] is some(pair) and (slot == pair.a or slot == pair.b)
}

pub fn Board.new(first: [Label], second: [Label]) -> Board {
  claim result.by_slot == first + second and result.first_count == first.size
  claim every place in result.pairs { place is none }

  Board {
    by_slot: first + second,
    first_count: first.size,
    pairs: List.filled(first.size + second.size, none),
    draft: Draft.new(first, second),
  }
}

pub fn Board.is_alone(self, slot: Size) -> Bool { @pairs[slot] is none }

// The edges come strongest first.
pub fn Board.pair_and_join(edit self, edges: [Edge]) {
  proved require every edge in edges { @is_edge(edge) }
  claim @follows(old self)

  // A label only gets into a group by one of these edges.
  claim every slot, place in @pairs {
    if place is some(pair) and (old self).is_alone(slot) { edges.has(@way_in(slot, pair)) }
  }

  // Given an edge between two lone labels, only a clash in pitch leaves either of them alone.
  claim every edge in edges {
    if (old self).is_alone(edge.a) and (old self).is_alone(edge.b) { @has_tried(edge) }
  }

  // Pairs come first, so that two birds singing over each other stay two groups.
  for at, edge in edges {
    invariant every slot, place in @pairs {
      if place is some(pair) and (old self).is_alone(slot) {
        edges.has(pair) and (slot == pair.a or slot == pair.b)
      }
    }

    invariant every done in edges[..at] { not (@is_alone(done.a) and @is_alone(done.b)) }

    if @is_alone(edge.a) and @is_alone(edge.b) { @pair(edge) }
  }

  // No edge has two lone labels now. If it has one, that joins a paired label on the other end.
  spec paired = self
  for at, Edge { a, b } in edges {
    invariant @follows(paired)
    invariant every done in edges[..at] {
      if (old self).is_alone(done.a) and (old self).is_alone(done.b) { @has_tried(done) }
    }

    if @is_alone(a) { @join(a, b) } else if @is_alone(b) { @join(b, a) }
  }
}

fn Board.pair(edit self, edge: Edge) {
  proved require @is_edge(edge) and @is_alone(edge.a) and @is_alone(edge.b)
  claim @follows(old self)
  claim @pairs == (old @pairs).with_item_at(edge.a, edge).with_item_at(edge.b, edge)

  if @draft.merge(edge.b, edge.a) {
    @pairs[edge.a] = edge
    @pairs[edge.b] = edge
  }
}

fn Board.join(edit self, lone: Size, partner: Size) {
  proved require @is_edge(Edge { a: min(lone, partner), b: max(lone, partner) }) and @is_alone(lone)
  claim @follows(old self)
  claim @pairs == old @pairs
    or (@pairs == (old @pairs).with_item_at(lone, old @pairs[partner])
      and (old self).leads(partner))
  claim if (old self).leads(partner) and @is_alone(lone) { @refuses(lone, partner) }

  pair = @pairs[partner] else return
  if (partner == pair.a or partner == pair.b) and @draft.merge(lone, pair.a) { @pairs[lone] = pair }
}

// Returns the groups in order of time.
pub fn Board.finish(take self) -> List<Group> {
  claim is_partition(result, (old @by_slot)[..old @first_count], (old @by_slot)[old @first_count..])
  claim every group in result {
    any home: Size { (old self).has_group(home, group) }
  }

  @draft.finish()
}
