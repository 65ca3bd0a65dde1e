// Reads the Python files and the templates below a folder.
import io
import ./conventions { Conventions }
import ./page { Place }
import ./source { Source }
import ./template { Template }

// The templates are sorted by file.
pub data Contents { source: Source, templates: List<Template> }

pub data NoTemplates {}

pub fn read_all(folder: Path, conventions: Conventions) -> Contents {
  entries = io.walk(folder, below => not is_left_out(below, conventions.exclude))
  files = entries.filter(
    entry => not is_left_out(entry.name, conventions.exclude) and entry.stat.kind != :folder
  )

  var portal = Source { root: root_package(entries, conventions.entry_module()) }
  for entry in files {
    add_entry(edit portal, entry) catch e {
      portal.add_unread(Place { file: entry.name, line: 1 }, "{e.reason}")
    }
  }

  templates = read_templates(edit portal, files, conventions)
  Contents { source: portal, templates }
}

fn read_templates(
  edit portal: Source,
  files: [io.WalkEntry],
  conventions: Conventions,
) -> List<Template> {
  found = files.filter(entry => conventions.is_template(entry.name))
  if found.is_empty() and not conventions.templates.is_empty() { fail NoTemplates {} }

  var templates = List<Template>()
  for entry in found.sorted_by(entry => entry.name[..]) {
    text = read_template(entry.path) catch e {
      portal.warn_unread(Place { file: entry.name, line: 1 }, "{e.reason}")
      continue
    }

    templates.push(Template(entry.name, text))
  }

  templates
}

fn read_template(path: Path) -> Text {
  if io.stat(path)?.kind == :pipe { fail io.error(path, :not_file) }  // Reading it might never end.
  io.read_text(path)
}

// The folder is the entry's top package if it's a package, and the entry is where that would put
// it.
fn root_package(entries: [io.WalkEntry], entry_module: Str) -> Text? {
  files = Set.of(entries.map(entry => copy entry.name))
  if not files.has("__init__.py") { return none }
  (top, some(rest)) = entry_module.cut('.') else return entry_module
  path = rest.replace(".", "/")
  if files.has("{path}.py") or files.has("{path}/__init__.py") { top } else { none }
}

fn add_entry(edit portal: Source, entry: io.WalkEntry) {
  if entry.name.ends_with(".py") {
    portal.add(entry.name, io.read(entry.path))
  } else if entry.stat.kind == :link and io.stat(entry.path)?.kind == :folder {
    portal.add_unread(Place { file: entry.name, line: 1 }, "it's a link to a folder")
  }
}

fn is_left_out(path: Str, exclude: [Text]) -> Bool {
  name = path.cut_last('/').1 else path
  name.starts_with(".") or exclude.any(excluded => [name, path].has(excluded.trim_suffix("/")))
}

expect is_left_out(each(".venv", "a/.git", "a/tests", "a/old.py"), ["tests/", "a/old.py"])
expect not is_left_out(each("contests", "b/old.py"), ["tests/", "a/old.py"])
