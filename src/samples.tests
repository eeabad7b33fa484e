// Sample data that the tests share.
import ./tree { Category, Tree }

pub const outline = """
  bird
    thrush
      blackbird
      song thrush
    wren
    pigeon
  traffic
  """

pub fn park() -> Tree {
  tree.parse(outline) catch _ { panic("the sample tree is valid") }
}

pub fn category(name: Str) -> Category { park().find(name) else panic("it's in the sample tree") }
