// Sample data that the tests share.
import ./labels { Label }
import ./spans { Measure, Patch, Span }
import ./tree { Category, Tree }

pub const outline = """
  bird
    thrush
      blackbird
      song thrush
    wren
    pigeon
  traffic
  """

pub fn park() -> Tree {
  tree.parse(outline) catch _ { panic("the sample tree is valid") }
}

pub fn category(name: Str) -> Category { park().find(name) else panic("it's in the sample tree") }

pub table Band | bottom: Measure | top: Measure {
  low          | 300             | 800
  high         | 4000            | 9000
  wide         | 300             | 9000
}

pub fn label(name: Str, start: Measure, end: Measure, band: Band = :high) -> Label {
  patch = Patch {
    time: Span { low: start, high: end },
    pitch: Span { low: band.bottom, high: band.top },
  }

  Label { patch, source: category(name), line: 0 }
}
