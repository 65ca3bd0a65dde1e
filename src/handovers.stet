// Finds where a function that's known by its name, such as a loader or a global decorator, is
// passed on in a way that may hide a call of it. It's followed from name to name. Unlike in
// flow.stet, its trail can't just end: if it goes anywhere else, that's a handover.
import graph
import ./names { Names }
import ./source { Site }
import ./syntax { Call, Expr, ScopeId }

// Where a function has to come from, for its name to count.
pub type Supplier = anything | any_module | module(Text)

pub type Sought = Map<Text, Supplier>

// Whether a call of `expr` is read as a call of one of them.
pub fn is_read_as(edit names: Names, sought: Sought, expr: Expr, site: Site) -> Bool {
  callee = names.listed_callee(expr, site, name => sought.has(name)) else return false
  supplier = sought[callee.name]
  match callee.owner {
    some(:module(module)) => supplier.admits(names, module)
    none => supplier is not :module(_) or (expr is :variable(name) and names.is_unbound(name, site))
    else => supplier is :anything
  }
}

// One of the source's modules may have the name from a star import.
fn Supplier.admits(self, names: Names, module: Str) -> Bool {
  :module(wanted) = self else return true
  module == wanted or names.is_importable(module)
}

// For each trail that's lost, this has the last step at which the function could be told.
pub fn find(edit names: Names, sought: Sought) -> Set<Site> {
  if sought.is_empty() { return Set() }

  var search = Search { sought }
  for site in names.source.sites() { search.add_step(edit names, site) }
  search.start(edit names)
  while not search.pending.is_empty() {
    for handle in replace(edit search.pending, Set()) {
      for use in copy (search.uses.get(handle) else continue) {
        for origin in search.origins(edit names, use) { search.carry(edit names, use, origin) }
      }
    }
  }

  take search.lost
}

// A name, an attribute, a result or a definition, and what's done with its value.
data Use { expr: Expr, site: Site, fate: Fate }
type Fate = called | bound(Site) | given(position: Size?, keyword: Text?) | lost

// Uses are looked up by their last name, or by the call whose result they are.
type Handle = name(Text) | result(Site)

type Search {
  sought: Sought,
  uses: Map<Handle, List<Use>> = Map(),
  stars: Map<ScopeId, List<Site>> = Map(),  // The star imports of each module.
  renamings: List<(Text, Site)> = [],  // These give one of the sought names to another function.
  decorated: Set<ScopeId> = Set(),  // By one of the sought, as a page's function is.

  // The steps that may put one of the sought in each name or result, and where it came from.
  held: Map<Handle, Map<Site, Set<Site>>> = Map(),
  pending: Set<Handle> = Set(),  // Their uses have to be looked at again.
  lost: Set<Site> = Set(),
}

fn Search.add_step(edit self, edit names: Names, site: Site) {
  match names.source.step(site).action {
    // If a choice among values gets one of the sought names, its calls still go by that name.
    :bind(name, :among(parts)) if @sought.has(name) => @add_uses(names, parts, site, :bound(site))
    :bind(name, value) => {
      @add_use(names, value, site, :bound(site))
      if @sought.get(name) is some(:anything | :any_module)
          and is_renaming(edit names, name, value, site) {
        @renamings.push((name, site))
      }
    }
    :store(_, value) => @add_use(names, value, site, :lost)
    :pass_on(values) => @add_uses(names, values, site, :lost)
    :call(call) => @add_call(edit names, call, site)
    :define(scope) => for position, step in names.source.scopes[scope].steps {
      if step.action is :bind(_, :parameter(_, _, :among(fallback))) {
        @add_uses(names, fallback, site, :bound(Site { scope, position }))
      }
    }
    :load_from(module, "*") if names.source.modules.get(module) is some(scope) =>
      @stars.get_or_insert(scope, []).push(site)
    :load(_) | :load_from(_, _) => {}
  }
}

// A function's own variables often have such names, so only its imports count.
fn is_renaming(edit names: Names, name: Str, value: Expr, site: Site) -> Bool {
  if (value.last_name() else return false) == name { return false }
  (value is :member(:module(_), _) or names.source.scopes[site.scope].kind == :top_level)
    and names.value(value, site) is :definition(_) | :member(:module(_), _)
}

fn Search.add_call(edit self, edit names: Names, call: Call, site: Site) {
  @add_use(names, call.callee, site, :called)
  for at, expr in call.arguments { @add_use(names, expr, site, :given(at, none)) }
  for keyword, expr in call.keywords { @add_use(names, expr, site, :given(none, keyword)) }
  if call.callee == :variable("getattr")
      and call.arguments is [owner, attribute, ..]
      and names.value(attribute, site) is :text(name) {
    @add_use(names, :member(owner, name), site, :lost)
  }
}

fn Search.add_uses(edit self, names: Names, exprs: [Expr], site: Site, fate: Fate) {
  for expr in exprs { @add_use(names, expr, site, fate) }
}

fn Search.add_use(edit self, names: Names, expr: Expr, site: Site, fate: Fate) {
  handle: Handle = match expr {
    :variable(name) => :name(name)
    :member(owner, name) => {
      is_opened =
        name == "__call__" or owner is :items(_) | :frozen_items(_) | :joined(_) | :among(_)
      if is_opened { @add_use(names, owner, site, :lost) }
      :name(name)
    }
    :definition(scope) => :name(names.source.scopes[scope].name)
    :result(position) => :result(Site { ..site, position })
    :items(parts) | :frozen_items(parts) | :joined(parts) | :among(parts) =>
      return @add_uses(names, parts, site, :lost)
    :text(_) | :number(_) | :nothing | :module(_) | :parameter(_, _, _) | :unknown => return
  }

  @uses.get_or_insert(handle, []).push(Use { expr, site, fate })
}

// Whatever is called by one of the sought names is that function, however it was made, unless
// it's a method.
fn Search.start(edit self, edit names: Names) {
  for (name, site) in copy @renamings { @hold(names, name, site, site) }
  for name in @sought.keys() {
    @pending.add(:name(name))
    for use in copy (@uses.get(:name(name)) else continue) {
      if use.fate is not :called or not is_read_as(edit names, @sought, use.expr, use.site) {
        continue
      }

      if names.source.call(use.site).decorates is some(scope) { @decorated.add(scope) }
      for binding in names.bindings_behind(use.expr, use.site) {
        is_method = names.source.scopes[binding.scope].kind == :class_body
        if names.source.step(binding).action is :bind(_, _) and not is_method {
          @hold(names, name, binding, binding)
        }
      }
    }
  }
}

// The steps from which one of the sought may have come to this use.
fn Search.origins(self, edit names: Names, use: Use) -> List<Site> {
  if @names_one(edit names, use) { return [use.site] }

  var found = List<Site>(), is_told = false
  if use.expr is :result(position) {
    call = Site { ..use.site, position }
    found = (@held.get(:result(call))?.get(call) else return []).keys()
  } else if use.expr.last_name() is some(name) and @held.get(:name(name)) is some(holders) {
    for binding in bindings_read(edit names, use, name, holders) {
      found.append((holders.get(binding) else continue).keys())
    }

    is_told = @sought.has(name) and use.expr is :variable(_)
  }

  if found.is_empty() { return [] }
  if is_told or is_read_as(edit names, @sought, use.expr, use.site) { [use.site] } else { found }
}

// Whether a trail starts here.
fn Search.names_one(self, edit names: Names, use: Use) -> Bool {
  match use.expr {
    :variable(name) => @sought.has(name) and names.is_unbound(name, use.site)
    :definition(scope) => names.source.scopes[use.site.scope].kind == :top_level
      and not @decorated.has(scope)
      and is_read_as(edit names, @sought, use.expr, use.site)
    :member(before, name) => {
      supplier = @sought.get(name) else return false
      match names.value(use.expr, use.site) {
        :member(_, _) => is_read_as(edit names, @sought, use.expr, use.site)
        :unknown | :definition(_) if supplier is :anything => true
        :unknown => names.value(before, use.site) == :unknown
          and possible_modules(edit names, before, use.site).any(one => supplier.admits(names, one))
        else => false
      }
    }
    else => false
  }
}

// The steps whose value a name or an attribute may have. Only those of `holders` matter.
fn bindings_read(
  edit names: Names,
  use: Use,
  name: Str,
  holders: Map<Site, Set<Site>>,
) -> List<Site> {
  var found = names.bindings_behind(use.expr, use.site)
  :member(before, _) = use.expr else return found
  owner = names.value(before, use.site)
  if owner is :module(_) or not found.is_empty() { return found }

  for module in possible_modules(edit names, before, use.site) {
    found.append(names.bindings_behind(:member(:module(module), name), use.site))
  }

  // Any object may have a class's attribute. A decorator's unknown owner may be any module.
  may_be_module =
    owner == :unknown and use.fate is :called and names.source.call(use.site).decorates is not none
  found + holders.keys().filter(binding => match names.source.scopes[binding.scope].kind {
    :class_body => true
    :top_level => may_be_module
    :function | :callback => false
  })
}

fn possible_modules(edit names: Names, expr: Expr, site: Site) -> List<Text> {
  graph
    .reachable([(expr, site)], ((used, at)) => match used {
      :items(parts) | :frozen_items(parts) | :among(parts) => parts.map(one => (copy one, at))
      else => names.origins(used, at)
    })
    .filter_map(((used, at)) => {
      :module(module) = names.value(used, at) else return none
      some(module)
    })
}

fn Search.carry(edit self, edit names: Names, use: Use, origin: Site) {
  binding: Site? = match use.fate {
    :called if is_read_as(edit names, @sought, use.expr, use.site) => return
    :called | :lost => none
    :bound(site) => site
    :given(position, keyword) => parameter(edit names, use.site, position, keyword)
  }

  if binding is some(site) and names.source.step(site).action is :bind(name, _) {
    @hold(names, name, site, origin)
  } else {
    @lost.add(origin)
  }
}

// The step that binds an argument, if the call is of one of the source's plain functions.
fn parameter(edit names: Names, call: Site, position: Size?, keyword: Text?) -> Site? {
  :definition(scope) = names.value(names.source.call(call).callee, call) else return none
  function = names.source.scopes[scope]
  if function.kind != :function { return none }
  bound = try function.steps.find_where(
    step => step.action is :bind(_, :parameter(at, word, _))
      and (keyword == word or (position is not none and position == at))
  )
  Site { scope, position: bound }
}

fn Search.hold(edit self, names: Names, name: Str, binding: Site, origin: Site) {
  if name == "return" {
    calls = names.calls_of(binding.scope) else {
      @lost.add(origin)
      return
    }

    for call in calls { _ = @note(:result(call), call, origin) }
    return
  }

  var holders: List<Site> = [binding]
  while holders.pop() is some(site) {
    if @note(:name(name), site, origin) {
      holders.extend(@stars.get(names.bindings.home(name, site.scope)) else continue)
    }
  }
}

// Returns whether that's news.
fn Search.note(edit self, handle: Handle, holder: Site, origin: Site) -> Bool {
  is_new = @held.get_or_insert(handle, Map()).get_or_insert(holder, Set()).add(origin)
  if is_new { @pending.add(handle) }
  is_new
}
