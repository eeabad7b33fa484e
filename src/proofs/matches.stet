// Why no match is missed: the last round tries every one whose labels are both still alone.
part of pairing

spec fn joins_a_match(edge: Edge, by_slot: [Label], tree: Tree) -> Bool {
  is_within(edge, by_slot) and could_match(by_slot[edge.a], by_slot[edge.b], tree)
}

spec fn no_match_is_open(board: Board, tree: Tree) -> Bool {
  every edge: Edge {
    not (is_open(edge, board) and joins_a_match(edge, board.by_slot, tree))
  }
}

proof fn grazing_leaves_no_match(
  before: Board,
  edges: [Edge],
  chosen: [Edge],
  after: Board,
  tree: Tree,
) {
  require has_open_edges(edges, before), admits(:grazing, edges, chosen, before.by_slot, tree)
  require after.follows(before), every edge in chosen { not is_open(edge, after) }
  claim no_match_is_open(after, tree)
}

proof fn lone_label_has_a_lone_slot(board: Board, home: Size, group: Group) {
  require board.has_group(home, group), group.is_one_sided()
  claim every slot, place in board.pairs {
    if board.home(slot) == home { place is none }
  }
}

spec fn is_alone_on(board: Board, label: Label, is_first: Bool) -> Bool {
  any slot, one in board.by_slot {
    one == label and is_first == (slot < board.first_count) and board.pairs[slot] is none
  }
}

proof fn finished_board_misses_no_match(board: Board, found: [Group], tree: Tree) {
  require has_groups(board, found), no_match_is_open(board, tree)
  claim no_match_is_missed(found, tree)

  prove every group: Group, home: Size, label: Label, is_first: Bool {
    if board.has_group(home, group) and group.is_one_sided() and group.has(label, is_first) {
      is_alone_on(board, label, is_first)
    }
  } by {
    lone_label_has_a_lone_slot(board, home, group)
  }

  prove every label: Label, is_first: Bool {
    if is_left_alone(label, is_first, found) { is_alone_on(board, label, is_first) }
  }

  prove every a: Size, b: Size {
    if a < board.first_count <= b < board.by_slot.size
        and board.pairs[a] is none
        and board.pairs[b] is none {
      not could_match(board.by_slot[a], board.by_slot[b], tree)
    }
  } by {
    prove not (is_open(Edge { a, b }, board) and joins_a_match(Edge { a, b }, board.by_slot, tree))
  }
}
