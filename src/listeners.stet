// The two listeners, and what they're called.
import csv
import printf
import unicode

// They're in the order of their files on the command line.
pub table Listener {
  first
  second
}

pub fn Listener.other(self) -> Listener {
  if self is :first { :second } else { :first }
}

pub data ListenerNames { first: Text, second: Text }

// Listeners are named after their files, unless that wouldn't tell them apart.
pub fn ListenerNames.of_files(first_file: Str, second_file: Str) -> ListenerNames {
  first = stem(first_file)
  second = stem(second_file)
  if first == second or first.is_empty() or second.is_empty() {
    return ListenerNames { first: "first", second: "second" }
  }

  ListenerNames { first, second }
}

fn stem(file: Str) -> Text {
  (folder, name) = file.cut_last('/')
  printf.replace_control_chars((name else folder).cut_last('.').0)
}

pub fn ListenerNames.of(self, listener: Listener) -> Str {
  match listener {
    :first => @first
    :second => @second
  }
}

// The listener that a sheet's cell names. Two files' names may differ only in case or in spaces, so
// those are ignored only when there's no closer match.
pub fn ListenerNames.find(self, cell: Str) -> Listener? {
  for name in [csv.unescape_formula(cell), csv.unescape_formula(cell.trim()), Text(cell.trim())] {
    if Listener.all.first_where(listener => @of(listener) == name) is some(exact) { return exact }

    key = unicode.name_key(name)
    close = Listener.all.filter(listener => unicode.name_key(@of(listener)) == key)
    if close is [only] { return only }
  }

  none
}
