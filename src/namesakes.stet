// The rule on namesakes, stated about the finished groups: a label of another name never takes a
// sound from its namesake by a confusion, or by being far longer, unless separate pitch ranges keep
// the sound from that namesake.
//
// Only claims use this. It shares no helper with the code, so that one slip can't change both.
import ./groups { Group, clash }
import ./labels { Label }
import ./links { overlap_solidly }
import ./tree { Tree }

// Each group is one label, or else a pair and labels that overlap one of that pair, without
// counting any overlap that would take a song from its namesake.
pub spec fn no_song_is_taken(groups: [Group], tree: Tree) -> Bool {
  every group in groups {
    group.is_one_sided() or any a: Label, b: Label { is_built_on(group, a, b, groups, tree) }
  }
}

pub spec fn is_built_on(group: Group, a: Label, b: Label, groups: [Group], tree: Tree) -> Bool {
  group.first.has(a)
    and group.second.has(b)
    and (every one in group.first { is_fair(one, b, groups, tree) })
    and every one in group.second { is_fair(a, one, groups, tree) }
}

// `a` is the first listener's, and `b` is the second's.
pub spec fn is_fair(a: Label, b: Label, groups: [Group], tree: Tree) -> Bool {
  a.patch.meets(b.patch)
    and not (could_take(b, a, tree) and is_wanted(a, true, groups))
    and not (could_take(a, b, tree) and is_wanted(b, false, groups))
}

// A namesake could have had this song. `is_first` says which listener marked the song.
pub spec fn is_wanted(song: Label, is_first: Bool, groups: [Group]) -> Bool {
  any group in groups {
    any namesake: Label { could_have(group, namesake, song, is_first) }
  }
}

// Only a clash in pitch can keep a song out of its namesake's group.
pub spec fn could_have(group: Group, namesake: Label, song: Label, is_first: Bool) -> Bool {
  group.has(namesake, not is_first)
    and are_namesakes(song, namesake)
    and every one: Label, one_is_first: Bool {
      if group.has(one, one_is_first) { not clash(song, one) }
    }
}

// The rival has to leave this song to any namesake that wants it.
pub spec fn could_take(rival: Label, song: Label, tree: Tree) -> Bool {
  is_long_rival(rival, song) or names_conflict(rival, song, tree)
}

pub spec fn is_long_rival(long: Label, song: Label) -> Bool {
  long.source != song.source and is_far_longer(long, song)
}

pub spec fn names_conflict(a: Label, b: Label, tree: Tree) -> Bool {
  not (tree.is_kind_of(a.source, b.source) or tree.is_kind_of(b.source, a.source))
}

pub spec fn are_namesakes(a: Label, b: Label) -> Bool {
  a.source == b.source and overlap_solidly(a.patch, b.patch)
}

pub spec fn is_far_longer(long: Label, short: Label) -> Bool {
  long.patch.time.units() > 3 * short.patch.time.units()
}
