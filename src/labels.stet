// A sound as one listener marked it.
import ./spans { Patch }
import ./tree { Category }

// `line` is the label's line in its file, which tells it from another that says the same.
pub data Label { patch: Patch, source: Category, line: Int }

Label is Ordered
