// Works out what the source's names stand for. A name only has a value here if every assignment
// that could reach it agrees. bindings.stet finds those, and each part answers a related question:
//
//   assignments  What may a name have been given, if it has no one value?
//   callees      Which names does a function go by?
//   callers      Where is a function called?
//   exports      What do other modules get for a module's variable?
//   partials     Which call does a `functools.partial` stand for?
part assignments, callees, callers, exports, partials

import graph
import ./bindings { Bindings, ReadTime }
import ./conventions { Argument, Conventions }
import ./flow { Flow }
import ./source { Site, Source }
import ./syntax { Call, Expr, ScopeId }

pub type Value =
  | text(Text)
  | number(Int)
  | nothing
  | items(List<Value>)
  | module(Text)
  | definition(ScopeId)
  | object(Site)                      // What the call there made.
  | member(owner: Value, name: Text)  // Of an object, or of something outside the source.
  | unknown

pub type Names {
  pub readonly source: read Source,
  pub readonly bindings: Bindings,
  importable: Set<Text>,  // Modules, and folders that only hold modules.
  aliases: Set<Text>,  // Only these names can lead to another, so no others are followed.
  values: Map<(Site, Text), Value?> = Map(),  // The bindings that have been worked out.
  exports: Map<Export, Value?> = Map(),  // And the modules' variables.
  constructors: Set<Text>,  // Calls of these make an object, even if the source defines them.
  factories: Set<Text>,  // The factory's names. The server calls it with arguments of its own.
  callers: Map<ScopeId, List<Site>> = Map(),  // Only for functions whose every use is a plain call.
  pub readonly flow: Flow,
}

pub fn Names.new(source: Source, conventions: Conventions) -> Names {
  importable = Set.of(source.modules.keys().flat_map(name => lineage(name)))
  var names = Names {
    source,
    bindings: Bindings(source),
    importable,
    aliases: find_aliases(source),
    constructors: Set.of(conventions.constructors()),
    factories: factory_names(source, conventions),
    flow: Flow.empty(),
  }

  // The flow is traced with the values that seem sure without it, and then unsettles some of them.
  names.find_callers()
  names.flow = flow.trace_all(edit names, conventions.route_and_mount_names())
  names.find_callers()
  names
}

// For a.b.c, that's a, a.b and a.b.c.
pub fn lineage(module: Str) -> List<Text> {
  parts = module.split('.').list()
  List.filled_by(parts.size, last => parts[..last + 1].join("."))
}

pub fn Names.value(edit self, expr: Expr, site: Site) -> Value {
  match expr {
    :text(text) => :text(text)
    :number(number) => :number(number)
    :nothing => :nothing
    :items(_) if @flow.changes_lists_at(site) => :unknown
    :items(items) | :frozen_items(items) => :items(items.map(item => @value(item, site)))
    :joined(parts) => @joined(parts, site)
    :variable(name) => @variable(name, site.scope, :at_step(site.position)) else :unknown
    :member(owner, name) => @member(@value(owner, site), name)
    :module(name) => :module(name)
    :result(position) => @returned(Site { ..site, position })
    :definition(scope) => :definition(scope)
    :parameter(position, keyword, fallback) => @parameter(site.scope, position, keyword, fallback)
    :among(_) | :unknown => :unknown
  }
}

// Whether a name is built in, or comes from a star import of outside code.
pub fn Names.is_unbound(edit self, name: Str, site: Site) -> Bool {
  @variable(name, site.scope, :at_step(site.position)) is none
}

pub fn Names.is_importable(self, module: Str) -> Bool { @importable.has(module) }

fn Names.joined(edit self, parts: [Expr], site: Site) -> Value {
  var whole = ""
  for each_part in parts {
    :text(text) = @value(each_part, site) else return :unknown
    whole.add(text)
  }

  :text(whole)
}

fn Names.member(edit self, owner: Value, name: Str) -> Value {
  match owner {
    :module(module) => {
      if @source.modules.get(module) is some(scope)
          and @exported(Export { scope, name }) is some(value) {
        return value
      }

      @default_member(owner, name)
    }
    :definition(scope) if @source.scopes[scope].kind == :class_body =>
      @local(name, scope, :any_time) else :unknown
    :object(_) | :member(_, _) => :member(owner, name)
    else => :unknown
  }
}

// What a module's attribute is if the module isn't seen to assign it.
fn Names.default_member(self, owner: Value, name: Str) -> Value {
  if owner is :module(module) and @importable.has("{module}.{name}") {
    :module("{module}.{name}")
  } else {
    :member(owner, name)
  }
}

fn Names.variable(edit self, name: Str, scope: ScopeId, time: ReadTime) -> Value? {
  if @local(name, scope, time) is some(value) { return value }
  if @source.scopes[scope].parent is some(parent) { return @variable(name, parent, :any_time) }

  // A package gets a submodule from its own `from . import name`.
  @bound_value(name, try @bindings.own_import(scope, name))
}

fn Names.local(edit self, name: Str, scope: ScopeId, time: ReadTime) -> Value? {
  if @is_assigned_elsewhere(name, scope) { return Value.unknown }
  agreed(@candidates(name, scope, time))
}

fn Names.is_assigned_elsewhere(self, name: Str, scope: ScopeId) -> Bool {
  is_borrowed = @source.scopes[scope].borrowed.has(name)
  id = if is_borrowed { @bindings.home(name, scope) } else { scope }
  home = @source.scopes[id]
  own_count = if is_borrowed { @bindings.sites(scope, name).size } else { 0 }
  home.unsettled.count(other => other == name) > own_count
    or (home.kind is :top_level | :class_body and @flow.patches(:definition(id), name))
}

fn Names.candidates(edit self, name: Str, scope: ScopeId, time: ReadTime) -> List<Value> {
  visible = @bindings.visible(scope, name, time)
  var candidates = visible.filter_map(binding => @bound_value(name, binding))
  if visible.last() is some(earliest) and @bindings.surely_binds(earliest, time) {
    return candidates
  }

  // If those bindings are skipped, a class reads the name from outside, and so does a `global`.
  is_in_class = time is :at_step(_) and @source.scopes[scope].kind == :class_body
  if (is_in_class or @source.scopes[scope].borrowed.has(name))
      and @source.scopes[scope].parent is some(parent)
      and @variable(name, parent, :any_time) is some(outer) {
    candidates.push(outer)
  }

  candidates
}

fn agreed(candidates: [Value]) -> Value? {
  first = try candidates.first()
  if candidates.all(candidate => candidate == first) { first } else { Value.unknown }
}

// This is none for a star import that doesn't bring the name.
fn Names.bound_value(edit self, name: Str, site: Site) -> Value? {
  key: (Site, Text) = (site, name)
  if @values.get(key) is some(known) { return known }

  // The first entry stands in while the value is worked out, in case it depends on itself.
  @values[key] = Value.unknown
  value: Value? = match @source.step(site).action {
    :bind(_, expr) => @value(expr, site)
    :load_from(module, _) => @starred_value(name, module, site)
    else => panic("no other step binds a name")
  }

  @values[key] = value
  value
}

// An outside star that comes after a constant may be there to replace it, as local settings are.
fn Names.starred_value(edit self, name: Str, module: Str, site: Site) -> Value? {
  if @source.modules.get(module) is some(scope) { return @exported(Export { scope, name }) }
  follows_a_constant = @bindings.sites(site.scope, name).any(
    binding => binding.position < site.position
      and @source.step(binding).action is :bind(_, expr)
      and expr is :text(_) | :joined(_) | :number(_) | :nothing | :items(_) | :frozen_items(_)
  )
  if follows_a_constant { Value.unknown } else { none }
}

// This is none if the call leaves the argument out.
pub fn Names.argument(edit self, site: Site, position: Size?, keyword: Str?) -> Value? {
  call = @source.call(site)
  if call.argument(position, keyword) is some(expr) { return @value(expr, site) }
  if call.has_more() { Value.unknown } else { none }
}

// For the conventions' calls, passing None is the same as leaving an argument out.
pub fn Names.given_argument(edit self, site: Site, where_given: Argument?) -> Value? {
  given = try where_given
  value = try @argument(site, given.position, given.keyword)
  if value is :nothing { none } else { value }
}

fn Names.parameter(
  edit self,
  function: ScopeId,
  position: Size?,
  keyword: Str,
  fallback: Expr,
) -> Value {
  sites = copy (@calls_of(function) else return :unknown)
  agreed(sites.map(site => @argument(site, position, keyword) else @value(fallback, site)))
    else :unknown
}

// A result is only followed for a function's sole call, since two calls may make two objects.
fn Names.returned(edit self, site: Site) -> Value {
  :definition(function) = @value(@source.call(site).callee, site) else return :object(site)
  is_sole_call = @callers.get(function) is some([_])
  if not is_sole_call or @constructors.has(@source.scopes[function].name) { return :object(site) }
  @local("return", function, :any_time) else :nothing
}

fn Names.forget_values(edit self) {
  @values.clear()
  @exports.clear()
}

pub fn is_from_outside(value: Value) -> Bool {
  value is :member(owner, _) and (owner is :module(_) or is_from_outside(owner))
}
