// Reads the Python files below a folder.
import io
import ./conventions { Conventions }
import ./page { Place }
import ./source { Source }

pub fn read_source(folder: Path, conventions: Conventions) -> Source {
  entries = io.walk(folder, below => not is_left_out(below, conventions.exclude))
  var portal = Source { root: root_package(entries, conventions.entry_module()) }
  for entry in entries {
    if is_left_out(entry.name, conventions.exclude) or entry.stat.kind == :folder { continue }
    add_entry(edit portal, entry) catch e {
      portal.add_unread(Place { file: entry.name, line: 1 }, "{e.reason}")
    }
  }

  portal
}

// The folder is the entry's top package if it's a package, and the entry is where that would put
// it.
fn root_package(entries: [io.WalkEntry], entry_module: Str) -> Text? {
  files = Set.of(entries.map(entry => copy entry.name))
  if not files.has("__init__.py") { return none }
  (top, some(rest)) = entry_module.cut('.') else return entry_module
  path = rest.replace(".", "/")
  if files.has("{path}.py") or files.has("{path}/__init__.py") { top } else { none }
}

fn add_entry(edit portal: Source, entry: io.WalkEntry) {
  if entry.name.ends_with(".py") {
    portal.add(entry.name, io.read(entry.path))
  } else if entry.stat.kind == :link and io.stat(entry.path)?.kind == :folder {
    portal.add_unread(Place { file: entry.name, line: 1 }, "it's a link to a folder")
  }
}

fn is_left_out(path: Str, exclude: [Text]) -> Bool {
  name = path.cut_last('/').1 else path
  name.starts_with(".") or exclude.any(excluded => [name, path].has(excluded.trim_suffix("/")))
}

expect is_left_out(each(".venv", "a/.git", "a/tests", "a/old.py"), ["tests/", "a/old.py"])
expect not is_left_out(each("contests", "b/old.py"), ["tests/", "a/old.py"])
