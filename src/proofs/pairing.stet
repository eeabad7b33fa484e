// Why no song is taken from its namesake.
//
// A song is free once each of its namesakes is in a group that refuses it for a clash in pitch.
// Groups only grow, so it then stays free. A rival, which is a label with a conflicting name or a
// far longer one of another name, only ever gets a free song:
// - The first round takes no label that has a namesake.
// - The second tries all the namesakes first, so a song that's still alone is free.
// - Later rounds only have those songs left.
part of pairing

// ## Edges

spec fn is_open(edge: Edge, board: Board) -> Bool {
  board.is_edge(edge) and board.pairs[edge.a] is none and board.pairs[edge.b] is none
}

// These are the board's edges, and any between two lone labels is among them.
spec fn has_open_edges(edges: [Edge], board: Board) -> Bool {
  (every edge in edges { board.is_edge(edge) }) and every edge: Edge {
    if is_open(edge, board) { edges.has(edge) }
  }
}

spec fn is_end(slot: Int, edge: Edge) -> Bool { slot == edge.a or slot == edge.b }

spec fn other_end(slot: Int, edge: Edge) -> Size {
  if slot == edge.a { edge.b } else { edge.a }
}

spec fn is_within(edge: Edge, by_slot: [Label]) -> Bool {
  edge.a < by_slot.size and edge.b < by_slot.size
}

spec fn joins_namesakes(edge: Edge, by_slot: [Label]) -> Bool {
  is_within(edge, by_slot) and are_namesakes(by_slot[edge.a], by_slot[edge.b])
}

spec fn has_namesake_in(edges: [Edge], slot: Int, by_slot: [Label]) -> Bool {
  any edge in edges { is_end(slot, edge) and joins_namesakes(edge, by_slot) }
}

// The end that a far longer label of another name would get, if the other end is one.
spec fn at_risk(edge: Edge, by_slot: [Label]) -> Size? {
  if not is_within(edge, by_slot) { return none }
  if is_long_rival(by_slot[edge.b], by_slot[edge.a]) { return edge.a }
  if is_long_rival(by_slot[edge.a], by_slot[edge.b]) { edge.b } else { none }
}

spec fn takes_no_namesake(edge: Edge, edges: [Edge], by_slot: [Label]) -> Bool {
  not (has_namesake_in(edges, edge.a, by_slot) or has_namesake_in(edges, edge.b, by_slot))
}

// All that the proof needs to know about which edges a round chooses.
spec fn admits(round: Round, edges: [Edge], chosen: [Edge], by_slot: [Label], tree: Tree) -> Bool {
  (every edge in chosen { edges.has(edge) }) and match round {
    :in_bout => every edge in chosen { takes_no_namesake(edge, edges, by_slot) }
    :solid => (every edge in chosen { joins_a_match(edge, by_slot, tree) })
      and every edge in edges {
        if joins_namesakes(edge, by_slot) { chosen.has(edge) }
      }
    :confused => true
    :grazing => every edge in edges {
      if joins_a_match(edge, by_slot, tree) { chosen.has(edge) }
    }
  }
}

// Every edge between namesakes is ready, and none is on which a long rival would take one.
spec fn are_ready(ready: [Edge], chosen: [Edge], by_slot: [Label]) -> Bool {
  (every edge in chosen {
    if joins_namesakes(edge, by_slot) { ready.has(edge) }
  })
    and every edge in ready {
      chosen.has(edge)
        and not (at_risk(edge, by_slot) is some(song) and has_namesake_in(chosen, song, by_slot))
    }
}

// ## The rule, on a board

// The edge leads from this song to one of its namesakes.
spec fn is_to_namesake(edge: Edge, song: Size, board: Board) -> Bool {
  board.is_edge(edge) and is_end(song, edge) and joins_namesakes(edge, board.by_slot)
}

spec fn is_free(song: Size, board: Board) -> Bool {
  every edge: Edge {
    if is_to_namesake(edge, song, board) { board.refuses(song, other_end(song, edge)) }
  }
}

spec fn is_fair(edge: Edge, board: Board, tree: Tree) -> Bool {
  if not board.is_edge(edge) { return false }
  (a, b) = (board.by_slot[edge.a], board.by_slot[edge.b])
  (is_free(edge.a, board) or not could_take(b, a, tree))
    and (is_free(edge.b, board) or not could_take(a, b, tree))
}

spec fn is_fair_board(board: Board, tree: Tree) -> Bool {
  every slot, place in board.pairs {
    if place is some(pair) { is_fair(board.way_in(slot, pair), board, tree) }
  }
}

spec fn namesakes_are_alone(board: Board) -> Bool {
  every edge: Edge {
    if board.is_edge(edge) and joins_namesakes(edge, board.by_slot) { is_open(edge, board) }
  }
}

spec fn lone_songs_are_free(board: Board) -> Bool {
  every song, place in board.pairs {
    if place is none { is_free(song, board) }
  }
}

// What holds after this many rounds.
spec fn is_fair_after(rounds: Int, board: Board, tree: Tree) -> Bool {
  is_fair_board(board, tree) and match rounds {
    0 => every place in board.pairs { place is none }
    1 => namesakes_are_alone(board)
    else => lone_songs_are_free(board)
  }
}

// Any label that has gone into a group did so by one of these edges.
spec fn grows_by(before: Board, edges: [Edge], after: Board) -> Bool {
  after.follows(before) and every slot, place in after.pairs {
    if place is some(pair) and before.pairs[slot] is none { edges.has(after.way_in(slot, pair)) }
  }
}

// ## A round

proof fn stays_fair(before: Board, edges: [Edge], after: Board, tree: Tree) {
  require is_fair_board(before, tree), grows_by(before, edges, after)
  require every edge in edges { is_fair(edge, before, tree) }
  claim is_fair_board(after, tree)
  claim if lone_songs_are_free(before) { lone_songs_are_free(after) }

  prove every song: Size {
    if is_free(song, before) { is_free(song, after) }
  }
}

proof fn ready_edges_are_fair(
  round: Round,
  board: Board,
  edges: [Edge],
  chosen: [Edge],
  ready: [Edge],
  tree: Tree,
) {
  require is_fair_after(Int(round), board, tree), has_open_edges(edges, board)
  require every edge in edges { is_open(edge, board) }
  require admits(round, edges, chosen, board.by_slot, tree), are_ready(ready, chosen, board.by_slot)
  claim every edge in ready { is_fair(edge, board, tree) }
}

proof fn lone_songs_are_freed(
  round: Round,
  before: Board,
  edges: [Edge],
  chosen: [Edge],
  ready: [Edge],
  after: Board,
  tree: Tree,
) {
  require is_fair_after(Int(round), before, tree), has_open_edges(edges, before)
  require admits(round, edges, chosen, before.by_slot, tree),
    are_ready(ready, chosen, before.by_slot)
  require after.follows(before), every edge in ready { after.has_tried(edge) }
  claim if round is :solid { lone_songs_are_free(after) }
}

// Only the second round has an edge that can take a song from a namesake.
proof fn other_rounds_are_fair(
  round: Round,
  before: Board,
  edges: [Edge],
  chosen: [Edge],
  after: Board,
  tree: Tree,
) {
  require is_fair_after(Int(round), before, tree), has_open_edges(edges, before)
  require every edge in edges { is_open(edge, before) }
  require admits(round, edges, chosen, before.by_slot, tree), after.follows(before)
  claim if round is not :solid {
    every edge in chosen { is_fair(edge, after, tree) }
  }

  prove if round is not :solid {
    every edge in chosen { is_free(edge.a, before) and is_free(edge.b, before) }
  }

  prove every song: Size {
    if is_free(song, before) { is_free(song, after) }
  }
}

proof fn early_confusions_leave_namesakes(
  before: Board,
  edges: [Edge],
  chosen: [Edge],
  after: Board,
  tree: Tree,
) {
  require every place in before.pairs { place is none }
  require has_open_edges(edges, before), admits(:in_bout, edges, chosen, before.by_slot, tree)
  require grows_by(before, chosen, after)
  claim namesakes_are_alone(after)
}

// ## From the board to the groups

spec fn has_groups(board: Board, found: [Group]) -> Bool {
  every group in found {
    any home: Size { board.has_group(home, group) }
  }
}

proof fn free_song_is_unwanted(board: Board, found: [Group], song: Size) {
  require has_groups(board, found), song < board.by_slot.size, is_free(song, board)
  claim not namesakes.is_wanted(board.by_slot[song], song < board.first_count, found)

  prove every slot, label in board.by_slot {
    if (slot < board.first_count) != (song < board.first_count)
        and are_namesakes(board.by_slot[song], label) {
      board.refuses(song, slot)
    }
  } by {
    prove is_to_namesake(Edge { a: min(slot, song), b: max(slot, song) }, song, board)
  }
}

proof fn fair_edge_has_fair_labels(board: Board, found: [Group], edge: Edge, tree: Tree) {
  require has_groups(board, found), is_fair(edge, board, tree)
  claim namesakes.is_fair(board.by_slot[edge.a], board.by_slot[edge.b], found, tree)

  if is_free(edge.a, board) { free_song_is_unwanted(board, found, edge.a) }
  if is_free(edge.b, board) { free_song_is_unwanted(board, found, edge.b) }
}

proof fn group_is_built_on_its_pair(
  board: Board,
  found: [Group],
  home: Size,
  group: Group,
  tree: Tree,
) {
  require has_groups(board, found), is_fair_board(board, tree), board.has_group(home, group)
  claim group.is_one_sided()
    or any a: Label, b: Label { namesakes.is_built_on(group, a, b, found, tree) }

  if home < board.pairs.size and board.pairs[home] is some(pair) and pair.a == home {
    prove board.home(pair.a) == home and board.home(pair.b) == home
    prove every slot, place in board.pairs {
      edge = board.way_in(slot, pair)
      if board.home(slot) == home {
        place == pair
          and namesakes.is_fair(board.by_slot[edge.a], board.by_slot[edge.b], found, tree)
      }
    } by {
      if board.home(slot) == home {
        fair_edge_has_fair_labels(board, found, board.way_in(slot, pair), tree)
      }
    }

    (a, b) = (board.by_slot[pair.a], board.by_slot[pair.b])
    prove every one in group.first { namesakes.is_fair(one, b, found, tree) } by {
      prove group.has(one, true)
    }

    prove every one in group.second { namesakes.is_fair(a, one, found, tree) } by {
      prove group.has(one, false)
    }

    prove namesakes.is_built_on(group, a, b, found, tree)
  }
}

proof fn fair_board_takes_no_song(board: Board, found: [Group], tree: Tree) {
  require has_groups(board, found), is_fair_board(board, tree)
  claim no_song_is_taken(found, tree)

  prove every group: Group, home: Size {
    if board.has_group(home, group) {
      group.is_one_sided()
        or any a: Label, b: Label { namesakes.is_built_on(group, a, b, found, tree) }
    }
  } by {
    group_is_built_on_its_pair(board, found, home, group, tree)
  }
}

proof fn mirroring_takes_no_song(found: [Group], mirrored: [Group], tree: Tree) {
  require no_song_is_taken(found, tree), mirrored.size == found.size
  require every at, group in mirrored {
    group.first == found[at].second and group.second == found[at].first
  }

  claim no_song_is_taken(mirrored, tree)

  prove every song: Label, is_first: Bool {
    if namesakes.is_wanted(song, is_first, mirrored) {
      namesakes.is_wanted(song, not is_first, found)
    }
  }

  prove every at, group in mirrored {
    every a: Label, b: Label {
      if namesakes.is_built_on(found[at], a, b, found, tree) {
        namesakes.is_built_on(group, b, a, mirrored, tree)
      }
    }
  }
}
