// Finds the steps that bind each name, and which of them a read may see. It goes by Python's rules
// of scope and by the order of the steps, and knows nothing of values.
import ./source { Site, Source }
import ./syntax { ScopeId }

// When a variable is read, as its own scope sees it. That decides which bindings hide earlier ones.
pub type ReadTime =
  | at_step(Size)
  | any_time       // From another scope, perhaps halfway through this one, so nothing is hidden.
  | after_its_end  // From another scope, once this one has finished, as when a request is served.

pub type Bindings {
  source: read Source,
  by_scope: List<Map<Text, List<Size>>>,  // Where each scope binds each name, or imports "*".
}

pub fn Bindings.new(source: Source) -> Bindings {
  var by_scope = List.filled(source.scopes.size, Map<Text, List<Size>>())
  for id, scope in source.scopes {
    for position, step in scope.steps {
      if step.action is :bind(name, _) { by_scope[id].get_or_insert(name, []).push(position) }
      if step.action is :load_from(_, "*") { by_scope[id].get_or_insert("*", []).push(position) }
    }
  }

  Bindings { source, by_scope }
}

pub fn Bindings.binds(self, scope: ScopeId, name: Str) -> Bool {
  not @sites(scope, name).is_empty()
}

pub fn Bindings.names_in(self, scope: ScopeId) -> List<Text> {
  @by_scope[scope].keys() + @source.scopes[scope].unsettled
}

// The scope that a name in this one belongs to.
pub fn Bindings.home(self, name: Str, id: ScopeId) -> ScopeId {
  scope = @source.scopes[id]
  is_own = @binds(id, name) and not scope.borrowed.has(name)
  if not is_own and scope.parent is some(parent) { @home(name, parent) } else { id }
}

// This leaves out a package's own `from . import name`, which adds nothing to the package.
pub fn Bindings.sites(self, scope: ScopeId, name: Str) -> List<Site> {
  positions = @by_scope[scope].get(name) else return []
  positions.filter_map(position => {
    site = Site { scope, position }
    if @is_own_import(name, site) { none } else { some(site) }
  })
}

// Such an import, if nothing else in the package binds the name.
pub fn Bindings.own_import(self, scope: ScopeId, name: Str) -> Site? {
  if @binds(scope, name) { return none }
  Site { scope, position: try (try @by_scope[scope].get(name)).first() }
}

fn Bindings.is_own_import(self, name: Str, site: Site) -> Bool {
  @source.step(site).action is :bind(_, :member(:module(module), imported))
    and imported == name
    and @source.modules.get(module) == site.scope
}

// The scope's own bindings and star imports that a read may see, from the last to the first.
pub fn Bindings.visible(self, scope: ScopeId, name: Str, time: ReadTime) -> List<Site> {
  steps = @source.scopes[scope].steps
  var sites = @sites(scope, name) + @sites(scope, "*"), found = List<Site>()
  sites.sort_by(site => site.position)
  for binding in reverse sites {
    if time is :at_step(used) and binding.position >= max(used, steps[used].loop_end()) { continue }
    found.push(binding)
    if @surely_binds(binding, time) { break }
  }

  found
}

// Earlier bindings don't matter if this one has surely run by then. `__all__` may limit a star.
pub fn Bindings.surely_binds(self, binding: Site, time: ReadTime) -> Bool {
  steps = @source.scopes[binding.scope].steps
  step = steps[binding.position]
  step.action is :bind(_, _) and match time {
    :at_step(used) => binding.position < used < (step.block_end else steps.size)
    :any_time => false
    :after_its_end => not step.is_conditional
  }
}

// The bindings that inner scopes make after `global` or `nonlocal`. Any read may see them.
pub fn Bindings.from_inside(self, home: ScopeId, name: Str) -> List<Site> {
  if not @source.scopes[home].unsettled.has(name) { return [] }

  var found = List<Site>()
  for id, scope in @source.scopes {
    if scope.borrowed.has(name) and @home(name, id) == home { found.append(@sites(id, name)) }
  }

  found
}
