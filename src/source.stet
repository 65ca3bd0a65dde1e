// All of a portal's modules.
import ./page { Place }
import ./syntax { Call, Scope, ScopeId, Step, Syntax }

// A step's place in the source.
pub data Site { scope: ScopeId, position: Size }

// Something that the table may be missing.
pub data Warning { place: Place, message: Text }

// Each warning once, by its file and line.
pub fn in_reading_order(warnings: [Warning]) -> List<Warning> {
  Set.of(warnings).keys().sorted_by(warning => (warning.place.file[..], warning.place.line))
}

pub data Source {
  root: Text? = none,  // The package that the source folder itself is, if it's one.
  scopes: List<Scope> = [],
  files: List<Text> = [],               // The file of each scope.
  modules: Map<Text, ScopeId> = Map(),  // By dotted name.
  unread_modules: Set<Text> = Set(),
  mentions: Set<Text> = Set(),
  warnings: List<Warning> = [],
}

pub fn Source.add(edit self, file: Str, contents: [u8]) {
  (package, name) = @module_of(file)
  outline = Syntax.outline(contents, package, @scopes.size) catch e {
    return @add_unread(Place { file, line: e.line }, e.reason)
  }

  // A package is imported in preference to a file of the same name.
  if name == package or not @modules.has(name) { @modules[name] = @scopes.size }
  for scope in take outline.scopes {
    @scopes.push(scope)
    @files.push(file)
  }

  @mentions.extend(outline.mentions)
}

pub fn Source.add_unread(edit self, place: Place, reason: Str) {
  @unread_modules.add(@module_of(place.file).1)
  @warn_unread(place, reason)
}

pub fn Source.warn_unread(edit self, place: Place, reason: Str) {
  @warnings.push(Warning { place, message: "can't be read: {reason}" })
}

// The dotted names of a file's package and of the file itself.
fn Source.module_of(self, file: Str) -> (Text, Text) {
  path: Text = if @root is some(name) { "{name}/{file}" } else { file }

  // No import can name a file or a folder with a dot in it, so shop.app.py isn't shop/app.py.
  parts = path.trim_suffix(".py").split('/').map(name => name.replace(".", "/"))
  package = parts[..parts.size - 1].join(".")
  (package, if parts.last() == "__init__" { package } else { parts.join(".") })
}

pub fn Source.step(self, site: Site) -> read Step { @scopes[site.scope].steps[site.position] }

pub fn Source.call(self, site: Site) -> read Call {
  :call(call) = @step(site).action else panic("the site came from a call")
  call
}

pub fn Source.place(self, site: Site) -> Place {
  Place { file: @files[site.scope], line: @step(site).line }
}

pub fn Source.top_level(self, scope: ScopeId) -> ScopeId {
  @top_level(@scopes[scope].parent else return scope)
}

// The step that defines a class or a function.
pub fn Source.definition(self, scope: ScopeId) -> Site? {
  for outer in reverse (try @scopes[scope].parent)..scope {
    if @scopes[outer].steps.find_where(step => step.action == :define(scope)) is some(position) {
      return Site { scope: outer, position }
    }
  }

  none
}

// A decorator registers nothing until it's applied, by `@` or as in `app.page("/")(view)`.
pub fn Source.applied_at(self, site: Site) -> Site? {
  distance = try @scopes[site.scope].steps[site.position..].find_where(
    step => step.action is :call(call) and call.callee == :result(site.position)
  )
  Site { ..site, position: site.position + distance }
}

pub fn Source.sites(self) -> List<Site> {
  var sites = List<Site>()
  for id, scope in @scopes {
    for position in 0..scope.steps.size { sites.push(Site { scope: id, position }) }
  }

  sites
}

pub fn Source.call_sites(self) -> List<Site> {
  @sites().filter(site => @step(site).action is :call(_))
}
