// Sample data that the tests share.
import random
import ./findings
import ./groups { Group }
import ./labels { Label }
import ./listeners { ListenerNames }
import ./pairing
import ./reviews { Review }
import ./spans { Measure, Patch, Span }
import ./tree { Category, Tree }
import ./verdicts { Verdicts }

pub const outline = """
  bird
    thrush
      blackbird
      song thrush
    wren
    pigeon
  traffic
  """

pub fn park() -> Tree {
  tree.parse(outline) catch _ { panic("the sample tree is valid") }
}

pub fn category(name: Str) -> Category { park().find(name) else panic("it's in the sample tree") }

pub table Band | bottom: Measure | top: Measure {
  low          | 300             | 800
  high         | 4000            | 9000
  wide         | 300             | 9000
}

pub fn label(name: Str, start: Measure, end: Measure, band: Band = :high) -> Label {
  patch = Patch {
    time: Span { low: start, high: end },
    pitch: Span { low: band.bottom, high: band.top },
  }

  Label { patch, source: category(name), line: 0 }
}

pub fn only_group(first: [Label], second: [Label]) -> Group {
  [group] = pairing.group_labels(first, second, park()) else panic("these labels are one sound")
  group
}

pub table Name | text: Str {
  bird         | "bird"
  thrush       | "thrush"
  blackbird    | "blackbird"
  song_thrush  | "song thrush"
  wren         | "wren"
  traffic      | "traffic"
}

pub type Step = Int where 0 <= it <= 7

// A label on a coarse grid, so that generated ones often overlap, touch and tie.
pub data Mark { name: Name, start: Step, length: Step, bottom: Step, width: Step }

// Few enough for a slow model to keep up.
pub type FewMarks = List<Mark> where it.size <= 20

pub fn labels_of(marks: [Mark]) -> List<Label> {
  var made = List<Label>()
  for at, mark in marks {
    time = Span { low: Measure(mark.start * 2), high: Measure(mark.start * 2 + mark.length + 1) }
    pitch = Span { low: Measure(mark.bottom), high: Measure(mark.bottom + mark.width + 1) }
    made.push(Label {
      patch: Patch { time, pitch },
      source: category(mark.name.text),
      line: at + 2,
    })
  }

  made
}

// A few labels that crowd together and differ a lot in length, so that songs often lie in bouts.
pub fn crowded_labels(edit rng: random.Rng) -> List<Label> {
  names = ["bird", "thrush", "blackbird", "wren"]
  lengths = [1, 2, 3, 4, 6, 7, 13, 40]
  List.filled_by(rng.below(7), at => {
    start = rng.below(8)
    end = start + lengths[rng.below(lengths.size)]
    band = Band.all[rng.below(Band.all.size)]
    Label { ..label(names[rng.below(names.size)], Measure(start), Measure(end), band), line: at }
  })
}

// Like those, but with every name, and with pitch ranges that overlap by any amount.
pub fn ragged_labels(edit rng: random.Rng) -> List<Label> {
  lengths = [1, 2, 3, 4, 5, 6, 9, 10, 19]
  categories = outline.lines().size
  List.filled_by(rng.below(10), at => {
    (start, bottom) = (rng.below(12), rng.below(5))
    time = Span { low: Measure(start), high: Measure(start + lengths[rng.below(lengths.size)]) }
    pitch = Span { low: Measure(bottom), high: Measure(bottom + 1 + rng.below(7)) }
    Label { patch: Patch { time, pitch }, source: rng.below(categories), line: at }
  })
}

// Songs and bouts spread over a few minutes, with gaps of under, over and exactly 30 seconds. Most
// have the same name, so that several songs often have to cover a bout between them.
pub fn scattered_labels(edit rng: random.Rng) -> List<Label> {
  names = ["bird", "blackbird", "wren"]
  usual = names[rng.below(names.size)]
  lengths = [1, 4, 5, 5, 10, 25, 90, 150]
  List.filled_by(rng.below(7), at => {
    length = lengths[rng.below(lengths.size)]
    start = 5 * rng.below((180 - length) / 5)
    name = if rng.below(3) == 0 { names[rng.below(names.size)] } else { usual }
    Label { ..label(name, Measure(start), Measure(start + length)), line: at }
  })
}

// Several crowds, far enough apart to make more than one stretch.
pub fn morning(edit rng: random.Rng) -> List<Label> {
  var made = List<Label>()
  for _ in 0..6 {
    crowd = if rng.below(2) == 0 { crowded_labels(edit rng) } else { ragged_labels(edit rng) }
    for one in delayed(crowd, Measure(rng.below(6) * 25)) {
      made.push(Label { ..one, line: made.size + 2 })
    }
  }

  made
}

pub fn delayed(labels: [Label], delay: Measure) -> List<Label> {
  labels.map(one => {
    time = Span { low: one.patch.time.low + delay, high: one.patch.time.high + delay }
    Label { ..one, patch: Patch { ..one.patch, time } }
  })
}

// A sheet with verdicts on a quarter, a half, three quarters or all of the labels. Its new names
// are few, so that the listeners' labels often end up with the same one.
pub fn drawn_sheet(edit rng: random.Rng, ann: [Label], ben: [Label]) -> Text {
  categories = park()
  choices = ["yes", "yes", "no", "wren", "wren", "thrush"]
  quarters = 1 + rng.below(4)
  var rows = Map<Text, Text>()
  for (listener, marked) in [("ann", ann), ("ben", ben)] {
    for one in marked {
      (time, pitch) = (one.patch.time, one.patch.pitch)
      numbers = "{time.low},{time.high},{pitch.low},{pitch.high}"
      rows["{listener},{numbers},{categories.name(one.source)}"] = if rng.below(4) < quarters {
        choices[rng.below(choices.size)]
      } else {
        ""
      }
    }
  }

  "listener,start,end,low,high,source,verdict\n"
    + rows.map((row, verdict) => "{row},{verdict}\n").join("")
}

pub const ann_and_ben = ListenerNames { first: "ann", second: "ben" }
pub const ben_and_ann = ListenerNames { first: "ben", second: "ann" }

pub fn review_of(ann: [Label], ben: [Label], categories: Tree) -> Review {
  found = findings.reconcile(ann, ben, categories, 0.25)
  Review { findings: found, tree: categories, names: ann_and_ben }
}

// Each listener's labels for a morning, and a sheet of verdicts on them.
pub data HeardMorning {
  first: List<Label>,
  second: List<Label>,
  names: ListenerNames = ann_and_ben,
  sheet: Text,
}

pub fn heard_morning(seed: u32) -> HeardMorning {
  var rng = random.new(seed)
  (first, second) = (morning(edit rng), morning(edit rng))
  HeardMorning { first, second, sheet: drawn_sheet(edit rng, first, second) }
}

// The same files, given in the other order.
pub fn HeardMorning.exchanged(self) -> HeardMorning {
  names = ListenerNames { first: @names.second, second: @names.first }
  HeardMorning { ..self, first: @second, second: @first, names }
}

pub fn HeardMorning.verdicts(self) -> Verdicts {
  verdicts.parse(@sheet, @first, @second, @names, park()) catch _ {
    panic("the sheet fits the labels")
  }
}

pub fn HeardMorning.without_sheet(self) -> Review {
  Review { ..review_of(@first, @second, park()), names: @names }
}

pub fn HeardMorning.with_sheet(self) -> Review { Review { ..@without_sheet(), sheet: @verdicts() } }
