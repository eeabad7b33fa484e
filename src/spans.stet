// Ranges of time and pitch, and the patch of a spectrogram that two of them mark out.

// Seconds or hertz. It's exact, so labels that only touch never seem to overlap.
pub type Measure = Decimal(6)

// About a ninth of what a Measure can hold, which leaves room to add a few together.
pub const max_measure: Measure = 1_000_000_000_000

// Reads a number that isn't negative, rounded to six decimal places.
pub fn parse_measure(text: Str) -> Measure? {
  number = try text.to_float()
  measure = try (Measure.read(text) else Measure.from_float(number, :half_even))
  if 0 <= measure <= max_measure { measure } else { none }
}

pub fn format_measure(measure: Measure) -> Text { measure.text().without_trailing_zeros() }

pub data Span { low: Measure, high: Measure } where 0 <= low < high

Span is Ordered

pub fn Span.length(self) -> Measure { @high - @low }

// The length in millionths, for claims.
pub spec fn Span.units(self) -> Int { @high.units - @low.units }

// Spans that only touch don't overlap.
pub fn Span.overlaps(self, other: Span) -> Bool { @low < other.high and other.low < @high }

pub spec fn Span.holds(self, other: Span) -> Bool { @low <= other.low and other.high <= @high }

// The part that's in both.
pub fn Span.shared(self, other: Span) -> Span? {
  if not @overlaps(other) { return none }
  Span { low: max(@low, other.low), high: min(@high, other.high) }
}

// The shortest span that holds both.
pub fn Span.hull(self, other: Span) -> Span {
  Span { low: min(@low, other.low), high: max(@high, other.high) }
}

pub data Patch { time: Span, pitch: Span }

Patch is Ordered

pub fn Patch.overlaps(self, other: Patch) -> Bool {
  @time.overlaps(other.time) and @pitch.overlaps(other.pitch)
}

// What the claims mean by an overlap: the two have some time in common, and some pitch.
pub spec fn Patch.meets(self, other: Patch) -> Bool {
  max(@time.low, other.time.low) < min(@time.high, other.time.high)
    and max(@pitch.low, other.pitch.low) < min(@pitch.high, other.pitch.high)
}

pub fn Patch.shared(self, other: Patch) -> Patch? {
  Patch { time: try @time.shared(other.time), pitch: try @pitch.shared(other.pitch) }
}

pub fn Patch.hull(self, other: Patch) -> Patch {
  Patch { time: @time.hull(other.time), pitch: @pitch.hull(other.pitch) }
}

test parse_measure {
  "12.5"                => 12.5
  "3.141592653"         => 3.141593
  "0.30000000000000004" => 0.3
  "1e3"                 => 1000
  "1000000000000"       => max_measure
  "1000000000001"       => none
  "-1"                  => none
  "nan"                 => none
  "1:05"                => none
  ""                    => none
}

test format_measure {
  0      => "0"
  4000   => "4000"
  12.025 => "12.025"
}

test "spans share only what's in both, and nothing if they just touch" {
  span = Span { low: 1, high: 3 }
  expect span.shared(Span { low: 2, high: 5 }) == Span { low: 2, high: 3 }
  expect span.shared(Span { low: 3, high: 5 }) is none
  expect span.hull(Span { low: 4, high: 5 }) == Span { low: 1, high: 5 }
}
