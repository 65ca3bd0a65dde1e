// Works out where the source's objects may end up. It errs toward too many places: it ignores the
// order of steps, and doesn't tell a container from its items. So it can raise a doubt about a
// name's value, but never settle one.
import graph
import ./names { Names, Value, is_from_outside }
import ./source { Site }
import ./syntax { Call, Expr, ScopeId }

// Functions and attributes are matched by name, within one file. Across files, names such as `run`
// and `value` would soon join everything to everything else.
pub data Label { file: ScopeId, name: Text }

pub type Slot =
  // Objects start in these.
  | result(Site)
  | list(Site)           // Any list or set that's written in that step.
  | definition(ScopeId)  // A module, a class or a function.
  | method(Site)         // A route's or a mount's method, which is fetched there but not called.

  // They pass through these.
  | variable(ScopeId, Text)
  | starred(Text)  // A name that a star import may bring.
  | attribute(Label)
  | positional(Label, Int)
  | keyword(Label, Text)
  | returned(Label)

  // And they end in these, as the owners of such methods.
  | called_on(Site)
  | fetched_from(Site)

  // Or in this, as what's called there, or wrapped in a partial.
  | called_at(Site)

pub type Flow {
  sources: Map<Slot, List<Slot>> = Map(),
  targets: Map<Slot, List<Slot>> = Map(),
  escaped: Set<Slot> = Set(),
  changed: Set<Slot> = Set(),
  patched: Map<Slot, Set<Text>> = Map(),
}

pub fn Flow.empty() -> Flow { Flow {} }

pub fn trace_all(edit names: Names, route_and_mount_names: [Text]) -> Flow {
  var tracer = Tracer { route_and_mount_names: Set.of(route_and_mount_names) }
  for site in names.source.sites() { tracer.add_step(edit names, site) }
  tracer.look_inside_vague_owners(names)
  tracer.flow.escaped = tracer.flow.origins(tracer.escapes)
  tracer.flow.changed = tracer.flow.origins(tracer.changes)
  for attribute, owners in tracer.patches {
    for slot in tracer.flow.origins(owners) {
      if slot is :result(_) | :definition(_) {
        tracer.flow.patched.get_or_insert(slot, Set()).add(attribute)
      }
    }
  }

  take tracer.flow
}

// Every slot that may hold what these do.
pub fn Flow.destinations(self, slots: [Slot]) -> Set<Slot> {
  graph.reachable(slots, slot => @targets.get(slot) else [])
}

fn Flow.origins(self, slots: [Slot]) -> Set<Slot> {
  graph.reachable(slots, slot => @sources.get(slot) else [])
}

// Whether it may be called by outside code, or by a call that isn't known to call it.
pub fn Flow.has_escaped(self, slot: Slot) -> Bool { @escaped.has(slot) }

// Whether the lists that are written in this step may be changed in place.
pub fn Flow.changes_lists_at(self, site: Site) -> Bool { @changed.has(:list(site)) }

// Whether an attribute may be assigned from outside, as in `urls.BILLING = …`.
pub fn Flow.patches(self, owner: Slot, attribute: Str) -> Bool {
  @patched.get(owner) is some(assigned) and (assigned.has(attribute) or assigned.has(any_attribute))
}

const any_attribute = "*"
const container_reads: List<Text> = ["get", "pop", "setdefault", "values", "items"]

const container_edits: List<Text> = [
  "append", "extend", "insert", "remove", "pop", "clear", "add", "discard", "update", "setdefault",
  "difference_update", "intersection_update", "symmetric_difference_update",
]

type Tracer {
  route_and_mount_names: Set<Text>,
  flow: Flow = Flow {},
  escapes: List<Slot> = [],
  changes: List<Slot> = [],
  patches: Map<Text, List<Slot>> = Map(),  // The owners of each attribute that's assigned.
  vague_owners: List<Slot> = [],  // It isn't known which module or class these are, if any.
  vague_attributes: Set<Label> = Set(),  // What's read from them.
}

// What's before a dot.
data Owner { value: Value, slots: List<Slot>, file: ScopeId }

fn Tracer.link(edit self, from: [Slot], to: [Slot]) {
  for source in from {
    for target in to {
      @flow.targets.get_or_insert(source, []).push(target)
      @flow.sources.get_or_insert(target, []).push(source)
    }
  }
}

fn Tracer.add_step(edit self, edit names: Names, site: Site) {
  match names.source.step(site).action {
    :bind(name, value) => @link(@slots(edit names, value, site), [
      :variable(names.bindings.home(name, site.scope), name),
    ])
    :store(target, value) => @add_store(edit names, target, value, site)
    :call(call) => @add_call(edit names, call, site)
    :define(scope) => @add_definition(edit names, scope, site)
    :load_from(module, "*") if names.source.modules.get(module) is some(scope) => {
      for name in names.bindings.names_in(scope) {
        @link([:variable(scope, name)], [:starred(name)])
      }

      @link([:definition(scope)], [:definition(site.scope)])  // One now holds the other's names.
    }
    :pass_on(_) | :load(_) | :load_from(_, _) => {}
  }
}

fn Tracer.add_store(edit self, edit names: Names, target: Expr, value: Expr, site: Site) {
  targets = @slots(edit names, target, site)
  @link(@slots(edit names, value, site), targets)
  :member(owner, name) = target else return @changes.extend(targets)
  owners = @slots(edit names, owner, site)
  @patches.get_or_insert(name, []).append(owners)
}

fn Tracer.add_call(edit self, edit names: Names, call: Call, site: Site) {
  name: Text = names.callee(call.callee, site)?.name else ""
  called = names.value(call.callee, site)
  is_followed =
    called is :definition(_) or (called is :member(_, _) and @route_and_mount_names.has(name))
  var owners = List<Slot>(), file = names.source.top_level(site.scope)
  if call.callee is :member(expr, written) {
    owner = @owner(edit names, expr, site)
    if not is_followed { @add_callees(@attributes(names, owner, written), site) }
    owners = owner.slots
    file = owner.file
  } else if not is_followed {
    @add_callees(@slots(edit names, call.callee, site), site)
  }

  if names.deferred_call(site) is some(deferred) {
    @add_callees(@slots(edit names, deferred.callee, site), site)
  }

  if container_reads.has(name) { @link(owners, [:result(site)]) }
  if container_edits.has(name) { @changes.extend(owners) }
  if name == "setattr" and call.arguments is [owner, attribute, value] {
    assigned: Text = if names.value(attribute, site) is :text(text) { text } else { any_attribute }
    return @add_store(edit names, :member(owner, assigned), value, site)
  }

  if name == "getattr" {
    return @link(@fetched(edit names, call, site), [:result(site)])
  }

  // The conventions say what these do, even if their code is in the source.
  if @route_and_mount_names.has(name) { return @link(owners, [:called_on(site)]) }

  if called is :definition(scope) { file = names.source.top_level(scope) }
  label = Label { file, name }
  may_be_in_source = name != "" and not is_from_outside(called)
  if may_be_in_source { @link([:returned(label)], [:result(site)]) }

  var passed = call.keywords.map((keyword, expr) => (Slot.keyword(label, keyword), copy expr))
  for at, expr in call.arguments { passed.push((Slot.positional(label, at), copy expr)) }
  for (parameter, expr) in passed {
    given = @slots(edit names, expr, site)
    if container_edits.has(name) { @link(given, owners) }
    if may_be_in_source { @link(given, [parameter, :keyword(label, "*")]) }
    if called is not :definition(_) { @escapes.extend(given) }
  }
}

fn Tracer.add_callees(edit self, callees: [Slot], site: Site) {
  @escapes.extend(callees)
  @link(callees, [:called_at(site)])
}

// What a call of getattr may return. A computed name may be that of any method.
fn Tracer.fetched(edit self, edit names: Names, call: Call, site: Site) -> List<Slot> {
  [owner, attribute, ..] = call.arguments else return []
  match names.value(attribute, site) {
    :text(name) => @slots(edit names, :member(owner, name), site)
    else => [@fetch_method(@slots(edit names, owner, site), site)]
  }
}

fn Tracer.add_definition(edit self, edit names: Names, id: ScopeId, site: Site) {
  scope = names.source.scopes[id]
  file = names.source.top_level(id)
  if scope.kind == :class_body {
    for name in names.bindings.names_in(id) {
      @link([:variable(id, name)], [:attribute(Label { file, name })])
    }

    return
  }

  // A lambda or a comprehension has no name, and stands for what it gives.
  name = if scope.name == "__init__" { names.source.scopes[site.scope].name } else { scope.name }
  label = Label { file, name }
  @link([:variable(id, "return")], [if name == "" { :definition(id) } else { :returned(label) }])

  var skipped = 0  // A method's caller doesn't pass its first parameter.
  for step in scope.steps {
    :bind(variable, :parameter(position, keyword, fallback)) = step.action else continue
    var given = @slots(edit names, fallback, site) + [Slot.keyword(label, keyword)]
    if position == 0 and keyword is "self" | "cls" {
      skipped = 1
      if keyword == "cls" { given.push(:definition(site.scope)) }
    }

    if position is some(at) { given.push(:positional(label, at - skipped)) }
    @link(given, [:variable(id, variable)])
  }
}

// Where an expression's value may come from.
fn Tracer.slots(edit self, edit names: Names, expr: Expr, site: Site) -> List<Slot> {
  match expr {
    :items(parts) => parts.flat_map(one => @slots(edit names, one, site)) + [Slot.list(site)]
    :frozen_items(parts) | :among(parts) => parts.flat_map(one => @slots(edit names, one, site))
    :variable(name) => variables(names, name, site.scope)
    :member(before, name) => {
      owner = @owner(edit names, before, site)
      found = @attributes(names, owner, name)
      if @route_and_mount_names.has(name) {
        found + [@fetch_method(owner.slots, site)]
      } else {
        found
      }
    }
    :module(name) => module_slots(names, name)
    :result(position) => [:result(Site { ..site, position })]
    :definition(scope) => [:definition(scope)]
    :text(_) | :number(_) | :nothing | :joined(_) | :parameter(_, _, _) | :unknown => []
  }
}

fn Tracer.fetch_method(edit self, owners: [Slot], site: Site) -> Slot {
  @link(owners, [:fetched_from(site)])
  :method(site)
}

// An object's attributes are looked for in the file of its class, or else in this one.
fn Tracer.owner(edit self, edit names: Names, expr: Expr, site: Site) -> Owner {
  value = names.value(expr, site)
  var scope = site.scope
  if value is :object(made)
      and names.value(names.source.call(made).callee, made) is :definition(maker) {
    scope = maker
  }

  Owner { value, slots: @slots(edit names, expr, site), file: names.source.top_level(scope) }
}

fn Tracer.attributes(edit self, names: Names, owner: Owner, name: Str) -> List<Slot> {
  match owner.value {
    :module(module) if names.is_importable(module) => {
      submodule = module_slots(names, "{module}.{name}")
      scope = names.source.modules.get(module) else return submodule
      submodule + variables(names, name, scope)
    }
    :definition(scope) if names.bindings.binds(scope, name) => [:variable(scope, name)]
    else => {
      label = Label { file: owner.file, name }
      @vague_owners.extend(owner.slots)
      @vague_attributes.add(label)
      [:attribute(label)]
    }
  }
}

// If a vague owner may be a module, a vague attribute may be any of that module's variables.
fn Tracer.look_inside_vague_owners(edit self, names: Names) {
  var exposed = Map<Text, List<Slot>>()
  for slot in @flow.origins(@vague_owners) {
    if slot is :definition(id) and names.source.scopes[id].kind == :top_level {
      for name in names.bindings.names_in(id) {
        exposed.get_or_insert(name, []).push(:variable(id, name))
      }
    }
  }

  for label in @vague_attributes.keys() {
    @link(exposed.get(label.name) else continue, [:attribute(label)])
  }
}

fn module_slots(names: Names, module: Str) -> List<Slot> {
  [:definition(names.source.modules.get(module) else return [])]
}

// The variables that a name may be read from. A class may read the outer one before it has its own.
fn variables(names: Names, name: Str, from: ScopeId) -> List<Slot> {
  id = names.bindings.home(name, from)
  scope = names.source.scopes[id]
  var found: List<Slot> = [:variable(id, name)]
  if names.bindings.binds(id, "*") { found.push(:starred(name)) }
  if scope.kind == :class_body and scope.parent is some(parent) {
    found.append(variables(names, name, parent))
  }

  found
}
