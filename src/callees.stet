// Works out the names that a function goes by: its own, and an alias that the conventions list.
part of names

// `owner` is what's before the last dot. An alias has none.
pub data Callee { owner: Value?, name: Text }

// A function by its own name, seen through any aliases.
pub fn Names.callee(edit self, written: Expr, site: Site) -> Callee? {
  match (@value(written, site), written) {
    (:member(owner, name), _) => Callee { owner, name }
    (:definition(scope), _) => Callee { owner: none, name: @source.scopes[scope].name }
    (_, :member(_, name)) => Callee { owner: Value.unknown, name }
    (_, :variable(name)) => Callee { owner: none, name }
    else => none
  }
}

// A function by its own name if that's listed, and else by a listed alias, if it has one.
pub fn Names.listed_callee(
  edit self,
  written: Expr,
  site: Site,
  is_listed: fn(Str) -> Bool,
) -> Callee? {
  own = try @callee(written, site)
  if is_listed(own.name) { return own }
  Callee { owner: none, name: try @listed_alias(written, site, is_listed) }
}

// Of the listed names on the way from what's written to a function, the one that's nearest to it.
pub fn Names.listed_alias(
  edit self,
  written: Expr,
  site: Site,
  is_listed: fn(Str) -> Bool,
) -> Text? {
  name = try written.last_name()
  if not (is_listed(name) or @aliases.has(name)) { return none }

  // A partial may change the arguments, so it isn't just another name.
  if @value(written, site) is :object(maker) and @deferred_call(maker) is not none { return none }

  chain = graph.reachable([(written, site)], ((used, at)) => @alias_targets(used, at))
  listed = chain.filter_map(((used, at)) => {
    (_, alias) = try @named_variable(used, at)
    if is_listed(alias) { some(alias) } else { none }
  })

  listed.last()
}

// A name is only an alias of what it's given if that's one thing, or several of one value.
fn Names.alias_targets(edit self, expr: Expr, site: Site) -> List<(Expr, Site)> {
  (scope, name) = @named_variable(expr, site) else return []
  steps = @bindings_behind(expr, site).filter(step => not is_outside_star(@source, step))
  given = @given_by(steps, name)
  is_sole = given.size == 1 and not @is_assigned_elsewhere(name, scope)
  if is_sole or @value(expr, site) != :unknown { given } else { [] }
}

fn is_outside_star(source: Source, site: Site) -> Bool {
  source.step(site).action is :load_from(module, "*") and not source.modules.has(module)
}

// The names that are bound to something of another name, in any scope.
fn find_aliases(source: Source) -> Set<Text> {
  var aliases = Set<Text>()
  for scope in source.scopes {
    for step in scope.steps {
      if step.action is :bind(name, value) and value.last_name() is some(other) and other != name {
        aliases.add(name)
      }
    }
  }

  aliases
}
