// Decides which labels are about the same sound.
part proofs/matches, proofs/pairing

import ./board { Board, Edge }
import ./groups { Group, is_partition }
import ./labels { Label }
import ./links
import ./namesakes { are_namesakes, could_take, is_long_rival, no_song_is_taken }
import ./spans { Patch }
import ./tree { Category, Tree }

// Returns the groups in order of time.
pub fn group_labels(first: [Label], second: [Label], tree: Tree) -> List<Group> {
  claim is_partition(result, first, second)
  claim no_song_is_taken(result, tree)
  claim no_match_is_missed(result, tree)

  // An exact tie has to go one way or the other. Putting the two lists in order by what they hold
  // makes it go the same way whichever was given first, and whatever lines the labels are on.
  a = first.sorted()
  b = second.sorted()
  if a == b { return group_twins(a) }
  if (marks(a), a) < (marks(b), b) { return group_sorted(a, b, tree) }
  exchanged = group_sorted(b, a, tree)
  found = exchanged.map(group => group.mirrored())
  proof mirroring_takes_no_song(exchanged, found, tree)
  found
}

// If the listeners' labels overlap, and one name is the other or a kind of it, they aren't both
// left alone. So a difference in timing or specificity is never taken for two missed sounds.
pub spec fn no_match_is_missed(found: [Group], tree: Tree) -> Bool {
  every a: Label, b: Label {
    if is_left_alone(a, true, found) and is_left_alone(b, false, found) {
      not could_match(a, b, tree)
    }
  }
}

spec fn is_left_alone(label: Label, is_first: Bool, found: [Group]) -> Bool {
  any group in found { group.is_one_sided() and group.has(label, is_first) }
}

spec fn could_match(a: Label, b: Label, tree: Tree) -> Bool {
  a.patch.meets(b.patch)
    and (tree.is_kind_of(a.source, b.source) or tree.is_kind_of(b.source, a.source))
}

pub proof fn exchanging_files_keeps_groups(first: [Label], second: [Label], tree: Tree) {
  claim group_labels(second, first, tree)
    == group_labels(first, second, tree).map(group => group.mirrored())
}

// What the labels say, without where they are in the file.
fn marks(labels: [Label]) -> List<(Patch, Category)> {
  labels.map(label => (label.patch, label.source))
}

// Groups a list of labels with a copy of itself.
fn group_twins(labels: [Label]) -> List<Group> {
  claim is_partition(result, labels, labels)
  claim result.all(group => group.first == group.second and group.first.size == 1)

  var twins = List<Group>()
  for at, label in labels {
    invariant is_partition(twins, labels[..at], labels[..at])

    twins.push(Group.of_twins(label))
  }

  twins
}

// The rounds go from the best evidence to the weakest. Each takes only the labels that are still
// alone, so a weak link never drags a label into a sound that's already accounted for.
table Round {
  in_bout   // The names conflict over one short sound, which a long label would otherwise take in.
  solid     // The names are compatible, and the labels overlap well.
  confused  // The names conflict, but the listeners marked much the same patch.
  grazing   // The names are compatible, and the labels overlap at all.
}

fn group_sorted(first: [Label], second: [Label], tree: Tree) -> List<Group> {
  proved require links.in_time_order(first) and links.in_time_order(second)
  claim is_partition(result, first, second)
  claim no_song_is_taken(result, tree)
  claim no_match_is_missed(result, tree)

  var board = Board.new(first, second)
  var edges =
    links.find(first, second).map(link => Edge { a: link.first, b: first.size + link.second })
  for at, round in Round.all {
    invariant has_open_edges(edges, board)

    // Each round relies on what the ones before it left, so their order matters to the proof.
    invariant is_fair_after(at, board, tree)

    edges.retain(edge => board.is_alone(edge.a) and board.is_alone(edge.b))
    play(round, edit board, edges, tree)
  }

  spec finished = board
  found = board.finish()
  proof fair_board_takes_no_song(finished, found, tree)
  proof finished_board_misses_no_match(finished, found, tree)
  found
}

fn play(round: Round, edit board: Board, edges: [Edge], tree: Tree) {
  proved require has_open_edges(edges, board)
  proved require every edge in edges { is_open(edge, board) }
  proved require is_fair_after(Int(round), board, tree)
  claim board.follows(old board)
  claim is_fair_after(Int(round) + 1, board, tree)
  claim if round is :grazing { no_match_is_open(board, tree) }

  chosen = admitted(round, edges, board.by_slot, tree)
  spec all = chosen
  spec start = board
  var (ready, held) = hold_back_for_namesakes(chosen, board.by_slot)
  proof ready_edges_are_fair(round, board, edges, all, ready, tree)
  board.pair_and_join(ready)
  proof stays_fair(start, ready, board, tree)
  proof lone_songs_are_freed(round, start, edges, all, ready, board, tree)

  // A label that's still alone was refused by all of its namesakes, so a long label may have it.
  spec halfway = board
  held.retain(edge => board.is_alone(shorter(edge, board.by_slot)))
  prove every edge in all {
    if is_open(edge, board) { held.has(edge) }
  }

  proof other_rounds_are_fair(round, start, edges, all, board, tree)
  board.pair_and_join(held)
  proof stays_fair(halfway, held, board, tree)
  prove if round is :in_bout { namesakes_are_alone(board) } by {
    early_confusions_leave_namesakes(start, edges, all, board, tree)
  }

  prove if round is :grazing { no_match_is_open(board, tree) } by {
    grazing_leaves_no_match(start, edges, all, board, tree)
  }
}

fn admitted(round: Round, edges: [Edge], by_slot: [Label], tree: Tree) -> List<Edge> {
  claim admits(round, edges, result, by_slot, tree)

  match round {
    :in_bout => confused_in_bouts(edges.filter(edge => is_solid(edge, by_slot)), by_slot, tree)
    :solid => edges.filter(edge => is_compatible(edge, by_slot, tree) and is_solid(edge, by_slot))
    :confused => well_covered(solid_conflicts(edges, by_slot, tree), by_slot)
    :grazing => edges.filter(edge => is_compatible(edge, by_slot, tree))
  }
}

fn solid_conflicts(edges: [Edge], by_slot: [Label], tree: Tree) -> List<Edge> {
  edges.filter(edge => not is_compatible(edge, by_slot, tree) and is_solid(edge, by_slot))
}

fn is_compatible(edge: Edge, by_slot: [Label], tree: Tree) -> Bool {
  tree.are_compatible(by_slot[edge.a].source, by_slot[edge.b].source)
}

fn is_solid(edge: Edge, by_slot: [Label]) -> Bool {
  links.is_solid(by_slot[edge.a].patch, by_slot[edge.b].patch)
}

// The slot of the label that lasts less time.
fn shorter(edge: Edge, by_slot: [Label]) -> Size {
  if by_slot[edge.a].patch.time.length() < by_slot[edge.b].patch.time.length() {
    edge.a
  } else {
    edge.b
  }
}

fn dwarfs(long: Label, short: Label) -> Bool {
  long.patch.time.length() > short.patch.time.length() * 3
}

// A label's namesake is one of the other listener's that has the very same name and overlaps it
// solidly. Returns the edges that can be tried at once, and then those on which a far longer label
// of another name would take a label from its namesake.
fn hold_back_for_namesakes(take edges: List<Edge>, by_slot: [Label]) -> (List<Edge>, List<Edge>) {
  claim are_ready(result.0, old edges, by_slot)
  claim every edge in result.1 { (old edges).has(edge) }
  claim every edge in old edges { result.0.has(edge) or result.1.has(edge) }

  var has_namesake = List.filled(by_slot.size, false)
  for at, edge in edges {
    invariant every slot, is_marked in has_namesake {
      if has_namesake_in(edges[..at], slot, by_slot) { is_marked }
    }

    if by_slot[edge.a].source == by_slot[edge.b].source and is_solid(edge, by_slot) {
      has_namesake[edge.a] = true
      has_namesake[edge.b] = true
    }
  }

  var held = List<Edge>()
  edges.retain(edge => {
    (a, b) = (by_slot[edge.a], by_slot[edge.b])
    is_held = a.source != b.source
      and has_namesake[shorter(edge, by_slot)]
      and (dwarfs(a, b) or dwarfs(b, a))
    if is_held { held.push(edge) }
    not is_held
  })

  (edges, held)
}

// If one listener marks ten minutes of "bird" and a wren within it, the other's "robin" on that
// same song is a confusion. Without this round it would join the long label, and the wren look
// missed. But a label that has a namesake is left to it, however long that is.
fn confused_in_bouts(solid: [Edge], by_slot: [Label], tree: Tree) -> List<Edge> {
  claim every edge in result { solid.has(edge) and takes_no_namesake(edge, solid, by_slot) }

  var in_bout = Set<Size>(), spoken_for = Set<Size>()
  compatible = solid.filter(edge => is_compatible(edge, by_slot, tree))
  for at, Edge { a, b } in compatible {
    invariant every done in compatible[..at] {
      if joins_namesakes(done, by_slot) { spoken_for.has(done.a) and spoken_for.has(done.b) }
    }

    is_same_name = by_slot[a].source == by_slot[b].source
    for (slot, other) in [(a, b), (b, a)] {
      is_good_home = is_same_name or not dwarfs(by_slot[other], by_slot[slot])
      _ = if is_good_home { spoken_for.add(slot) } else { in_bout.add(slot) }
    }
  }

  // Every compatible edge has an end that's spoken for, so those that are left conflict.
  solid.filter(edge => {
    (a, b) = (edge.a, edge.b)
    (in_bout.has(a) or in_bout.has(b))
      and not (spoken_for.has(a) or spoken_for.has(b))
      and links.covers_a_third([by_slot[a]], by_slot[b].patch)
      and links.covers_a_third([by_slot[b]], by_slot[a].patch)
  })
}

// Keeps an edge if each of its labels is well covered by the labels that have the other one's name.
// So a bout is confused with a run of chirps that spreads across it, but not with one stray chirp.
fn well_covered(edges: [Edge], by_slot: [Label]) -> List<Edge> {
  var covers = Map<(Size, Category), List<Size>>()
  for Edge { a, b } in edges {
    for (slot, other) in [(a, b), (b, a)] {
      covers.get_or_insert((slot, by_slot[other].source), []).push(other)
    }
  }

  var covered = Set<(Size, Category)>()
  for (slot, source), others in covers {
    cover = others.map(other => by_slot[other])
    if links.covers_a_third(cover, by_slot[slot].patch) { _ = covered.add((slot, source)) }
  }

  edges.filter(edge => {
    covered.has((edge.a, by_slot[edge.b].source)) and covered.has((edge.b, by_slot[edge.a].source))
  })
}

// The labels in a group whose names are about the same sound, with the first listener's first. Two
// birds can overlap by chance in a chorus that both listeners marked. So names that conflict need
// the evidence that would pair them, unless one of the labels is only there for a conflict.
pub fn matches_in(group: Group, tree: Tree) -> List<(Label, Label)> {
  (first, second) = (group.first.sorted(), group.second.sorted())
  by_slot = first + second
  edges = links.find(first, second).map(link => Edge { a: link.first, b: first.size + link.second })
  compatible = edges.filter(edge => is_compatible(edge, by_slot, tree))
  explained = Set.of(compatible.flat_map(edge => [edge.a, edge.b]))
  conflicts = solid_conflicts(edges, by_slot, tree)
  unexplained = conflicts.filter(edge => not (explained.has(edge.a) and explained.has(edge.b)))
  (compatible + well_covered(conflicts, by_slot) + unexplained).map(
    edge => (by_slot[edge.a], by_slot[edge.b])
  )
}
