// The tree of sound categories, which says how specific a name is.
import unicode
import ./mistakes { Mistake }

// A category's position in the tree's outline.
pub type Category = Size

type Node { name: Text, parent: Category? }

pub type Tree { nodes: List<Node>, by_name: Map<Text, Category> }
  // A parent comes before its children, so there are no cycles.
  claim every at, node in @nodes {
    if node.parent is some(parent) { parent < at }
  }

// A category that later lines may still be indented under.
type Level { indent: Text, category: Category }

// Reads an outline that has a category on each line, indented under the one that it's a kind of.
pub fn parse(text: Str) -> Tree {
  var tree = Tree { nodes: [], by_name: Map() }, levels = List<Level>()

  // What each indent adds to its parent's. The first category that has a parent sets it.
  var step: Text? = none
  for index, line in text.trim_prefix("\u{feff}").lines() {
    name = unicode.trim(line)
    if name.is_empty() or name.starts_with("#") { continue }

    (indent, _) = line.cut_text(name)
    depth = depth_of(indent, levels, step)
      else fail Mistake { line: index + 1, problem: :uneven_indent }
    if tree.find(name) is not none { fail Mistake { line: index + 1, problem: :repeated(name) } }

    levels.truncate(depth)
    if step is none and levels.last() is some(parent) { step = indent.trim_prefix(parent.indent) }
    category = tree.add(name, levels.last()?.category)
    levels.push(Level { indent, category })
  }

  tree
}

// Indents are compared as text, since a tab isn't worth any certain number of spaces.
fn depth_of(indent: Str, levels: [Level], step: Text?) -> Size? {
  deepest = levels.last() else return 0
  if indent.strip_prefix(deepest.indent) is some(added) and not added.is_empty() {
    return if step is none or step == added { levels.size } else { none }
  }

  levels.find_where(level => level.indent == indent)
}

fn Tree.add(edit self, name: Str, parent: Category?) -> Category {
  require if parent is some(above) { above < @nodes.size }

  category = @nodes.size
  @nodes.push(Node { name, parent })
  @by_name[unicode.name_key(name)] = category
  category
}

pub fn Tree.find(self, name: Str) -> Category? { @by_name.get(unicode.name_key(name)) }

pub fn Tree.name(self, category: Category) -> Str { @nodes[category].name }

// Whether `category` is `broad` itself, or is anywhere below it.
pub spec fn Tree.is_kind_of(self, category: Category, broad: Category) -> Bool {
  decreases category
  claim if result { broad <= category }

  if category == broad { return true }
  node = @nodes.get(category) else return false
  parent = node.parent else return false
  @is_kind_of(parent, broad)
}

// Returns these categories, and every kind of them.
pub fn Tree.kinds_of(self, categories: [Category]) -> Set<Category> {
  claim every category: Category {
    result.has(category) == categories.any(broad => @is_kind_of(category, broad))
  }

  var kinds = Set.of(categories)
  for at, node in @nodes {
    invariant every category: Category {
      kinds.has(category)
        == if category < at {
          categories.any(broad => @is_kind_of(category, broad))
        } else {
          categories.has(category)
        }
    }

    if node.parent is some(parent) and kinds.has(parent) { _ = kinds.add(at) }
  }

  kinds
}

// Returns the most specific category that both are a kind of, if there is one.
pub fn Tree.common(self, a: Category, b: Category) -> Category? {
  claim every broad: Category {
    (@is_kind_of(a, broad) and @is_kind_of(b, broad))
      == (result is some(both) and @is_kind_of(both, broad))
  }

  var left = a, right = b
  while left != right {
    invariant every broad: Category {
      (@is_kind_of(a, broad) and @is_kind_of(b, broad))
        == (@is_kind_of(left, broad) and @is_kind_of(right, broad))
    }

    if left > right { left = try @nodes[left].parent } else { right = try @nodes[right].parent }
  }

  left
}

// Whether both names can be right about one sound, as "thrush" and "blackbird" can.
pub fn Tree.are_compatible(self, a: Category, b: Category) -> Bool {
  claim result == (@is_kind_of(a, b) or @is_kind_of(b, a))

  @common(a, b) is some(both) and (both == a or both == b)
}
