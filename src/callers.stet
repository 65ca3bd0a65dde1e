// Finds the calls of each function, so that its parameters and its result can have values.
part of names

// Whether the function only runs from calls that are seen to name it.
pub fn Names.has_known_callers(self, function: ScopeId) -> Bool { @callers.has(function) }

// This is none unless they're all in the source, and are known.
pub fn Names.calls_of(self, function: ScopeId) -> read List<Site>? {
  if @factories.has(@source.scopes[function].name) { return none }
  @callers.get(function)
}

fn Names.find_callers(edit self) {
  @callers.clear()
  @forget_values()

  var calls = Map<ScopeId, List<Site>>(), untraced = copy @source.mentions
  for site in @source.call_sites() {
    written = @source.call(site).callee
    called = @value(written, site)
    if called is :definition(function) {
      calls.get_or_insert(function, []).push(site)
    } else if not is_from_outside(called) and @callee(written, site) is some(callee) {
      untraced.add(callee.name)
    }
  }

  add_original_names(@source, edit untraced)

  for id, scope in @source.scopes {
    if scope.kind == :function and not untraced.has(scope.name) {
      @callers[id] = calls.get(id) else []
    }
  }

  @forget_values()  // They were worked out before any parameter was known.
}

fn factory_names(source: Source, conventions: Conventions) -> Set<Text> {
  var found = Set<Text>()
  if conventions.factory() is some(name) { found.add(name) }
  add_original_names(source, edit found)
  found
}

// After `from m import f as g`, a use of g is a use of f.
fn add_original_names(source: Source, edit used: Set<Text>) {
  count_before = used.size
  for scope in source.scopes {
    for step in scope.steps {
      if step.action is :bind(alias, :member(_, original)) and used.has(alias) {
        used.add(original)
      }
    }
  }

  if used.size > count_before { add_original_names(source, edit used) }
}
