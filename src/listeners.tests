fn names_of_files(first_file: Str, second_file: Str) -> (Text, Text) {
  names = ListenerNames.of_files(first_file, second_file)
  (names.of(:first), names.of(:second))
}

test names_of_files {
  "may/ann.csv", "ben"         => ("ann", "ben")
  "ann.v2.csv", "../ann.csv"   => ("ann.v2", "ann")
  "ann/day.csv", "ben/day.csv" => ("first", "second")
}

fn find_among(cell: Str, first: Str, second: Str) -> Listener? {
  ListenerNames { first, second }.find(cell)
}

test find_among {
  "ann", "ann", "ben"   => :first
  " BEN ", "ann", "ben" => :second
  "cy", "ann", "ben"    => none
  "", "ann", "ben"      => none
  "ann", "Ann", "ann"   => :second
  " Ann", "Ann", "ann"  => :first
  "ANN", "Ann", "ann"   => none
  "ann ", "ann", "ann " => :second
  "'-y", "-y", "'-y"    => :first
  "''-y", "-y", "'-y"   => :second
  "'-y", "ann", "'-y"   => :second
}
