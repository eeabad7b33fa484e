// Why no song is taken from its namesake.
//
// A song is free once each of its namesakes is in a group with a label that's in the way. Groups
// only grow, so it then stays free. A far longer label of another name only ever gets a free song:
// - The first round pairs no far longer label, and any namesake that it takes is in a confusion.
// - The second tries all the other namesakes first, so a song that's still alone is free.
// - Later rounds only have those songs left.
part of pairing

// ## Edges

spec fn is_open(edge: Edge, board: Board) -> Bool {
  board.is_edge(edge) and board.pairs[edge.a] is none and board.pairs[edge.b] is none
}

// These are the board's edges, and any between two lone labels is among them.
spec fn has_open_edges(edges: [Edge], board: Board) -> Bool {
  (every edge in edges { board.is_edge(edge) }) and every edge: Edge {
    if is_open(edge, board) { edges.has(edge) }
  }
}

spec fn is_end(slot: Int, edge: Edge) -> Bool { slot == edge.a or slot == edge.b }

spec fn other_end(slot: Int, edge: Edge) -> Size {
  if slot == edge.a { edge.b } else { edge.a }
}

spec fn is_within(edge: Edge, by_slot: [Label]) -> Bool {
  edge.a < by_slot.size and edge.b < by_slot.size
}

spec fn joins_namesakes(edge: Edge, by_slot: [Label]) -> Bool {
  is_within(edge, by_slot) and are_namesakes(by_slot[edge.a], by_slot[edge.b])
}

spec fn has_namesake_in(edges: [Edge], slot: Int, by_slot: [Label]) -> Bool {
  any edge in edges { is_end(slot, edge) and joins_namesakes(edge, by_slot) }
}

// The end that a far longer label of another name would get, if the other end is one.
spec fn at_risk(edge: Edge, by_slot: [Label]) -> Size? {
  if not is_within(edge, by_slot) { return none }
  if could_take(by_slot[edge.b], by_slot[edge.a]) { return edge.a }
  if could_take(by_slot[edge.a], by_slot[edge.b]) { edge.b } else { none }
}

// It's a confusion, and any namesake of either end is far longer than that end.
spec fn is_early_confusion(edge: Edge, edges: [Edge], by_slot: [Label], tree: Tree) -> Bool {
  is_within(edge, by_slot)
    and are_confused(by_slot[edge.a], by_slot[edge.b], tree)
    and has_only_long_namesakes(edge.a, edges, by_slot)
    and has_only_long_namesakes(edge.b, edges, by_slot)
}

spec fn has_only_long_namesakes(slot: Size, edges: [Edge], by_slot: [Label]) -> Bool {
  every edge in edges {
    if is_end(slot, edge) and joins_namesakes(edge, by_slot) {
      namesakes.is_far_longer(by_slot[other_end(slot, edge)], by_slot[slot])
    }
  }
}

// All that the proof needs to know about which edges a round chooses.
spec fn admits(round: Round, edges: [Edge], chosen: [Edge], by_slot: [Label], tree: Tree) -> Bool {
  (every edge in chosen { edges.has(edge) }) and match round {
    :in_bout => every edge in chosen { is_early_confusion(edge, edges, by_slot, tree) }
    :solid => every edge in edges {
      if joins_namesakes(edge, by_slot) { chosen.has(edge) }
    }
    :confused => true
    :grazing => every edge in edges {
      if joins_a_match(edge, by_slot, tree) { chosen.has(edge) }
    }
  }
}

// Every edge between namesakes is ready, and none is that would take a song from one.
spec fn are_ready(ready: [Edge], chosen: [Edge], by_slot: [Label]) -> Bool {
  (every edge in chosen {
    if joins_namesakes(edge, by_slot) { ready.has(edge) }
  })
    and every edge in ready {
      chosen.has(edge)
        and not (at_risk(edge, by_slot) is some(song) and has_namesake_in(chosen, song, by_slot))
    }
}

// ## The rule, on a board

// The edge leads from this song to one of its namesakes.
spec fn is_to_namesake(edge: Edge, song: Size, board: Board) -> Bool {
  board.is_edge(edge) and is_end(song, edge) and joins_namesakes(edge, board.by_slot)
}

// The label in this slot is in the namesake's group, and keeps the song out of it.
spec fn blocks(slot: Size, namesake: Size, song: Size, board: Board, tree: Tree) -> Bool {
  (by_slot, count) = (board.by_slot, board.first_count)
  slot < by_slot.size
    and namesake < by_slot.size
    and song < by_slot.size
    and board.pairs[namesake] is not none
    and board.pairs[slot] == board.pairs[namesake]
    and namesakes.is_in_the_way(
      by_slot[slot],
      (slot < count) == (song < count),
      by_slot[namesake],
      by_slot[song],
      tree,
    )
}

spec fn is_blocked(namesake: Size, song: Size, board: Board, tree: Tree) -> Bool {
  any slot: Size { blocks(slot, namesake, song, board, tree) }
}

spec fn is_free(song: Size, board: Board, tree: Tree) -> Bool {
  every edge: Edge {
    if is_to_namesake(edge, song, board) { is_blocked(other_end(song, edge), song, board, tree) }
  }
}

spec fn is_fair(edge: Edge, board: Board, tree: Tree) -> Bool {
  board.is_edge(edge)
    and if at_risk(edge, board.by_slot) is some(song) { is_free(song, board, tree) }
}

spec fn is_fair_board(board: Board, tree: Tree) -> Bool {
  every slot, place in board.pairs {
    if place is some(pair) { is_fair(board.way_in(slot, pair), board, tree) }
  }
}

spec fn taken_namesakes_are_blocked(board: Board, tree: Tree) -> Bool {
  every edge: Edge, song: Size {
    if is_to_namesake(edge, song, board)
        and board.pairs[song] is none
        and not is_open(edge, board) {
      is_blocked(other_end(song, edge), song, board, tree)
    }
  }
}

spec fn lone_songs_are_free(board: Board, tree: Tree) -> Bool {
  every song, place in board.pairs {
    if place is none { is_free(song, board, tree) }
  }
}

// What holds after this many rounds.
spec fn is_fair_after(rounds: Int, board: Board, tree: Tree) -> Bool {
  is_fair_board(board, tree) and match rounds {
    0 => every place in board.pairs { place is none }
    1 => taken_namesakes_are_blocked(board, tree)
    else => lone_songs_are_free(board, tree)
  }
}

// Any label that has gone into a group did so by one of these edges.
spec fn grows_by(before: Board, edges: [Edge], after: Board) -> Bool {
  after.follows(before) and every slot, place in after.pairs {
    if place is some(pair) and before.pairs[slot] is none { edges.has(after.way_in(slot, pair)) }
  }
}

// ## A round

proof fn stays_fair(before: Board, edges: [Edge], after: Board, tree: Tree) {
  require is_fair_board(before, tree), grows_by(before, edges, after)
  require every edge in edges { is_fair(edge, before, tree) }
  claim is_fair_board(after, tree)
  claim if lone_songs_are_free(before, tree) { lone_songs_are_free(after, tree) }

  prove every song: Size {
    if is_free(song, before, tree) { is_free(song, after, tree) }
  }
}

proof fn ready_edges_are_fair(
  round: Round,
  board: Board,
  edges: [Edge],
  chosen: [Edge],
  ready: [Edge],
  tree: Tree,
) {
  require is_fair_after(Int(round), board, tree), has_open_edges(edges, board)
  require every edge in edges { is_open(edge, board) }
  require admits(round, edges, chosen, board.by_slot, tree), are_ready(ready, chosen, board.by_slot)
  claim every edge in ready { is_fair(edge, board, tree) }
}

proof fn lone_songs_are_freed(
  round: Round,
  before: Board,
  edges: [Edge],
  chosen: [Edge],
  ready: [Edge],
  after: Board,
  tree: Tree,
) {
  require is_fair_after(Int(round), before, tree), has_open_edges(edges, before)
  require admits(round, edges, chosen, before.by_slot, tree),
    are_ready(ready, chosen, before.by_slot)
  require after.follows(before), every edge in ready { after.has_tried(edge) }
  claim if round is :solid { lone_songs_are_free(after, tree) }
}

proof fn early_confusions_block(
  before: Board,
  edges: [Edge],
  chosen: [Edge],
  after: Board,
  tree: Tree,
) {
  require every place in before.pairs { place is none }
  require has_open_edges(edges, before), admits(:in_bout, edges, chosen, before.by_slot, tree)
  require grows_by(before, chosen, after)
  claim taken_namesakes_are_blocked(after, tree)

  prove every edge: Edge, song: Size {
    if is_to_namesake(edge, song, after) and after.pairs[other_end(song, edge)] is not none {
      is_blocked(other_end(song, edge), song, after, tree)
    }
  } by {
    namesake = other_end(song, edge)
    if after.pairs[namesake] is some(pair) {
      way_in = after.way_in(namesake, pair)
      prove chosen.has(way_in)
      prove has_only_long_namesakes(namesake, edges, after.by_slot)

      // What's in the way is the label that led the namesake into its group.
      prove blocks(other_end(namesake, way_in), namesake, song, after, tree)
    }
  }
}

// ## From the board to the groups

spec fn has_groups(board: Board, found: [Group]) -> Bool {
  every group in found {
    any home: Size { board.has_group(home, group) }
  }
}

proof fn free_song_is_unwanted(board: Board, found: [Group], song: Size, tree: Tree) {
  require has_groups(board, found), song < board.by_slot.size, is_free(song, board, tree)
  claim not namesakes.is_wanted(board.by_slot[song], song < board.first_count, found, tree)

  prove every slot, label in board.by_slot {
    if (slot < board.first_count) != (song < board.first_count)
        and are_namesakes(board.by_slot[song], label) {
      is_blocked(slot, song, board, tree)
    }
  } by {
    prove is_to_namesake(Edge { a: min(slot, song), b: max(slot, song) }, song, board)
  }
}

proof fn fair_edge_has_fair_labels(board: Board, found: [Group], edge: Edge, tree: Tree) {
  require has_groups(board, found), is_fair(edge, board, tree)
  claim namesakes.is_fair(board.by_slot[edge.a], board.by_slot[edge.b], found, tree)

  if at_risk(edge, board.by_slot) is some(song) { free_song_is_unwanted(board, found, song, tree) }
}

proof fn group_is_built_on_its_pair(
  board: Board,
  found: [Group],
  home: Size,
  group: Group,
  tree: Tree,
) {
  require has_groups(board, found), is_fair_board(board, tree), board.has_group(home, group)
  claim group.is_one_sided()
    or any a: Label, b: Label { namesakes.is_built_on(group, a, b, found, tree) }

  if home < board.pairs.size and board.pairs[home] is some(pair) and pair.a == home {
    prove board.home(pair.a) == home and board.home(pair.b) == home
    prove every slot, place in board.pairs {
      edge = board.way_in(slot, pair)
      if board.home(slot) == home {
        place == pair
          and namesakes.is_fair(board.by_slot[edge.a], board.by_slot[edge.b], found, tree)
      }
    } by {
      if board.home(slot) == home {
        fair_edge_has_fair_labels(board, found, board.way_in(slot, pair), tree)
      }
    }

    (a, b) = (board.by_slot[pair.a], board.by_slot[pair.b])
    prove every one in group.first { namesakes.is_fair(one, b, found, tree) } by {
      prove group.has(one, true)
    }

    prove every one in group.second { namesakes.is_fair(a, one, found, tree) } by {
      prove group.has(one, false)
    }

    prove namesakes.is_built_on(group, a, b, found, tree)
  }
}

proof fn fair_board_takes_no_song(board: Board, found: [Group], tree: Tree) {
  require has_groups(board, found), is_fair_board(board, tree)
  claim no_song_is_taken(found, tree)

  prove every group: Group, home: Size {
    if board.has_group(home, group) {
      group.is_one_sided()
        or any a: Label, b: Label { namesakes.is_built_on(group, a, b, found, tree) }
    }
  } by {
    group_is_built_on_its_pair(board, found, home, group, tree)
  }
}

proof fn mirroring_takes_no_song(found: [Group], mirrored: [Group], tree: Tree) {
  require no_song_is_taken(found, tree), mirrored.size == found.size
  require every at, group in mirrored {
    group.first == found[at].second and group.second == found[at].first
  }

  claim no_song_is_taken(mirrored, tree)

  prove every song: Label, is_first: Bool {
    if namesakes.is_wanted(song, is_first, mirrored, tree) {
      namesakes.is_wanted(song, not is_first, found, tree)
    }
  }

  prove every at, group in mirrored {
    every a: Label, b: Label {
      if namesakes.is_built_on(found[at], a, b, found, tree) {
        namesakes.is_built_on(group, b, a, mirrored, tree)
      }
    }
  }
}
