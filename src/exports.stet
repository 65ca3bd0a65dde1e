// Works out what a module's variable holds, as other modules see it. Modules may import a name from
// each other in a circle. Those imports only pass around what the circle gets in other ways.
part of names

data Export { scope: ScopeId, name: Text }

// This is none if the module has no such variable.
fn Names.exported(edit self, wanted: Export) -> Value? {
  if @exports.get(wanted) is some(known) { return known }

  var imports = List<(Export, Export)>()
  needed = graph.reachable([wanted], export => {
    if @exports.has(export) { return [] }
    origins = @binding_sites(export).filter_map(site => @imported_at(site, export.name))
    for origin in origins { imports.push((export, origin)) }
    origins
  })

  for circle in graph.strongly_connected_components(needed.keys(), imports) {
    if @exports.has(circle[0]) { continue }

    // The first entries stand in while the value is worked out, in case it depends on itself.
    for export in circle { @exports[export] = Value.unknown }
    value = @shared_value(Set.of(circle))
    for export in circle { @exports[export] = value }
  }

  @exports[wanted]
}

fn Names.binding_sites(self, export: Export) -> List<Site> {
  @bindings.visible(export.scope, export.name, :any_time)
}

// The variable of one of the source's modules that a step copies into `name`.
fn Names.imported_at(edit self, site: Site, name: Str) -> Export? {
  match @source.step(site).action {
    :load_from(module, _) => Export { scope: try @source.modules.get(module), name }
    :bind(_, :member(owner, original)) if @value(owner, site) is :module(module) => Export {
      scope: try @source.modules.get(module),
      name: original,
    }
    else => none
  }
}

// The value of variables that all import each other, or of one that's in no circle.
fn Names.shared_value(edit self, circle: Set<Export>) -> Value? {
  var values = List<Value>(), defaults = List<Value>(), is_bound = false
  for export in circle {
    if @is_assigned_elsewhere(export.name, export.scope) { return Value.unknown }
    for site in @binding_sites(export) {
      origin = @imported_at(site, export.name)
      if not (origin is some(inner) and circle.has(inner)) {
        values.push(@bound_value(export.name, site) else continue)
      } else if @source.step(site).action is :bind(_, :member(owner, name)) {
        is_bound = true
        if origin is some(from) and not @bindings.binds(from.scope, name) {
          module = @value(owner, site)
          defaults.push(@default_member(module, name))
        }
      }
    }
  }

  // An import may run before the package has the name, and so get a submodule. That isn't so for
  // one that supplies the name itself, as app.py does `app`.
  if not values.is_empty() { defaults.retain(value => @is_rival_submodule(value)) }
  agreed(values + defaults) else (if is_bound { Value.unknown } else { none })
}

fn Names.is_rival_submodule(self, value: Value) -> Bool {
  :module(module) = value else return false
  scope = @source.modules.get(module) else return true
  not @bindings.binds(scope, module.cut_last('.').1 else module)
}

// Whether `from package import name` may find that name there, and so not import the submodule.
pub fn Names.may_hide_submodule(edit self, package: Str, name: Str) -> Bool {
  scope = @source.modules.get(package) else return false
  if @bindings.binds(scope, name) { return true }
  if not @bindings.binds(scope, "*") { return false }
  if @member(:module(package), name) != :module("{package}.{name}") { return true }

  starred = graph.reachable([copy package], module => @starred_by(module))
  starred.any(
    module => not @source.modules.has(module)
      or (module != package and @importable.has("{module}.{name}"))
  )
}

fn Names.starred_by(self, module: Str) -> List<Text> {
  scope = @source.modules.get(module) else return []
  @bindings.sites(scope, "*").map(site => {
    :load_from(starred, _) = @source.step(site).action else panic("it's a star import")
    copy starred
  })
}
