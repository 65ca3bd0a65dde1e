// Works out what a name may have been given, even if it has no one value.
//
// `bindings_behind` finds the steps that may have given it anything, and `given_by` says what such
// steps give. Use those, unless the name is only read to serve a request. Then `origins` can rule
// out more, and follows the rest to its start.
part of names

// The steps that may have bound a variable, or brought it by a star import, whenever it's read.
pub fn Names.bindings_behind(edit self, expr: Expr, site: Site) -> List<Site> {
  (scope, name) = @named_variable(expr, site) else return []
  is_read_here = scope == site.scope and expr is :variable(_)
  time: ReadTime = if is_read_here { :at_step(site.position) } else { :any_time }
  var found = @bindings.from_inside(scope, name) + @bindings.visible(scope, name, time)

  // A class may read the outer variable before it has its own.
  home = @source.scopes[scope]
  if is_read_here and home.kind == :class_body and home.parent is some(parent) {
    found.append(@bindings.visible(@bindings.home(name, parent), name, :any_time))
  }

  found
}

// The expression that each of these steps gives the name. A star import may give it none.
pub fn Names.given_by(edit self, steps: [Site], name: Str) -> List<(Expr, Site)> {
  steps.filter_map(site => match @source.step(site).action {
    :bind(_, assigned) => some((copy assigned, site))
    :load_from(module, _) =>
      @bound_value(name, site).map(_ => (Expr.member(:module(module), name), site))
    else => panic("no other step binds a name")
  })
}

// What a name that has no one value may hold once startup is over, through aliases and imports. Any
// other expression is its own origin.
pub fn Names.origins(edit self, expr: Expr, site: Site) -> List<(Expr, Site)> {
  var found = List<(Expr, Site)>()
  _ = graph.reachable([(expr, site)], ((used, at)) => {
    given = @nearest_origins(used, at)
    if given.is_empty() { found.push((used, at)) }
    given
  })

  found
}

fn Names.nearest_origins(edit self, expr: Expr, site: Site) -> List<(Expr, Site)> {
  if @value(expr, site) != :unknown { return [] }
  (scope, name) = @named_variable(expr, site) else return []
  if @flow.patches(:definition(scope), name) { return [] }

  time: ReadTime = if scope == site.scope { :at_step(site.position) } else { :after_its_end }
  @given_by(@bindings.from_inside(scope, name) + @bindings.visible(scope, name, time), name)
}

// The scope and the name of the variable that `name`, `module.name` or `Class.name` reads.
fn Names.named_variable(edit self, expr: Expr, site: Site) -> (ScopeId, Text)? {
  match expr {
    :variable(name) => (@bindings.home(name, site.scope), name)
    :member(owner, name) => match @value(owner, site) {
      :module(module) => (try @source.modules.get(module), name)
      :definition(scope) if @source.scopes[scope].kind == :class_body => (scope, name)
      else => none
    }
    else => none
  }
}
