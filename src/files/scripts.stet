// Finds and reads the Python scripts at a path, and says what had to be passed over.
import io

pub type Found = script(path: Text, source: List<u8>) | passed_over(path: Text, why: Text)

pub fn Found.path(self) -> Str {
  match self {
    :script(path, _) | :passed_over(path, _) => path
  }
}

const never_scripts: List<Text> = [".git", ".hg", ".svn", "__pycache__"]

// A file that's named is read whatever it's called. Each visit is told the names that lead from
// the path to what was found, which are none for the path itself.
pub fn each_at(path: Path, visit: fn(Parts, Found)) {
  stat = io.stat(path) catch e { return visit([], unreadable(path.display(), e)) }
  if stat?.kind == :folder { each_in_folder(path, visit) } else { visit([], read(path)) }
}

fn each_in_folder(folder: Path, visit: fn(Parts, Found)) {
  var failures = List<(Parts, Found)>()
  entries = io.walk(
    folder,
    enter: below => not never_scripts.has(last_name(below)),
    on_failure: (below, e) => failures.push(
      (parts_of(below), unreadable(joined(folder, below), e))
    ),
  ) catch e {
    return visit([], unreadable(folder.display(), e))
  }

  var is_empty = failures.is_empty()
  for (below, failure) in failures { visit(below, failure) }
  for entry in entries {
    path = joined(folder, entry.name)
    found = read_entry(entry, path) catch e { unreadable(path, e) }
    visit(parts_of(entry.name), found else continue)
    is_empty = false
  }

  if is_empty {
    visit([], :passed_over(folder.display(), "there are no Python scripts in it"))
  }
}

// Returns none if the entry isn't a script.
fn read_entry(entry: io.WalkEntry, path: Str) -> Found? {
  name = last_name(entry.name).lower_ascii()
  is_named_python = name.ends_with(".py") or name.ends_with(".pyw")
  match entry.stat.kind {
    :folder => return none
    :file => {}
    :link => match io.stat(entry.path)?.kind {
      some(:folder) => return :passed_over(path, "it's a link to a folder, which isn't followed")
      some(:file) => {}
      else => return if is_named_python {
        :passed_over(path, "it doesn't lead to a file")
      } else {
        none
      }
    }
    else => return if is_named_python {
      :passed_over(path, "it isn't a regular file")
    } else {
      none
    }
  }

  if is_named_python or has_python_shebang(entry.path) {
    :script(path, io.read(entry.path))
  } else {
    none
  }
}

fn has_python_shebang(path: Path) -> Bool {
  var start = [u8(0); 256]  // Linux reads no more of a #! line than this.
  size = io.open(path).read_at(0, edit start)
  (first_line, _) = start[..size].cut('\n')
  first_line.starts_with("#!") and first_line.contains("python")
}

fn read(path: Path) -> Found {
  :script(path.display(), io.read(path) catch e { return unreadable(path.display(), e) })
}

fn unreadable(path: Str, error: io.Error) -> Found {
  :passed_over(path, "it can't be read: {error.unquoted().trim_prefix("{error.path}: ")}")
}

fn last_name(path: Str) -> Str { path.cut_last('/').1 else path }

fn joined(folder: Path, below: Str) -> Text {
  path = "{folder.display().trim_suffix("/")}/{below}"
  rest = path.strip_prefix("./") else return path
  rest.trim_chars("/")  // Or else .//a.py would become /a.py.
}

// The names in a path, after a "/" if it's absolute. They're the same however many `./` parts and
// slashes it has. A `..` stays, since it may come after a link.
pub type Parts = List<Text>

pub fn parts_of(path: Str) -> Parts {
  var parts = path.split('/').filter(part => part is not "" | ".").map(part => "{part}")
  if path.starts_with("/") { parts.insert(0, "/") }
  parts
}
