// Walks through the portal's startup, from its entry, to learn when each call is first made.
//
// The clock follows the imports and calls that always happen. Whatever might be started in another
// way, such as by an import inside an `if`, may run at any time from then on.
import ./conventions { Conventions }
import ./handovers { Sought, Supplier }
import ./names { Names, lineage }
import ./order { Event }
import ./routers
import ./source { Site, Source }
import ./syntax { ScopeId }

const standard_loaders: List<Text> = [
  "import_module", "__import__", "exec_module", "load_module", "import_string",
]

// Other things have these names too, such as a database's session, so each comes with its module.
const module_loaders: List<(Text, Text)> = [
  ("builtins", "exec"),
  ("builtins", "eval"),
  ("pkgutil", "resolve_name"),
  ("pkgutil", "walk_packages"),
]

pub data NoSuchEntry {}

pub type Timeline {
  ticks: Map<Site, Int> = Map(),             // When the clock passed each step.
  possible_from: Map<ScopeId, Int> = Map(),  // When each scope could first run off the clock.

  // The steps during which each scope may run off the clock. A none stands for any later time.
  starters: Map<ScopeId, List<Site?>> = Map(),
}

pub fn Timeline.reaches(self, site: Site) -> Bool {
  @ticks.has(site) or @possible_from.has(site.scope)
}

// Whether `first` can't run once `second` has. Unlike with order.precedes, it needn't run at all.
pub fn Timeline.is_over_before(self, source: Source, first: Site, second: Site) -> Bool {
  var pending: List<Site> = [first], seen = Set<ScopeId>()
  while pending.pop() is some(site) {
    loop_end = source.step(site).loop_end()
    if site.scope == second.scope and not @may_repeat(source, site.scope) {
      if max(site.position + 1, loop_end) <= second.position { continue }
      return false
    }

    if not @reaches(site) { return false }
    if @ticks.get(site) is some(tick) {
      // Each step of a loop takes one tick, and what a step starts off the clock gets the next.
      end = tick + max(loop_end - site.position, if site == first { 0 } else { 1 })
      if not @waits_until(second, end) { return false }
      if source.scopes[site.scope].kind == :top_level { continue }
    }

    // Off the clock, it's over when all that may start its scope is.
    if seen.add(site.scope) and @starters.get(site.scope) is some(starters) {
      for starter in starters { pending.push(starter else return false) }
    }
  }

  true
}

// What's started off the clock at this very tick may be part of the same step.
fn Timeline.waits_until(self, site: Site, tick: Int) -> Bool {
  is_sooner = (@ticks.get(site) is some(on_clock) and on_clock < tick)
    or (@possible_from.get(site.scope) is some(off_clock) and off_clock <= tick)
  @reaches(site) and not is_sooner
}

fn Timeline.may_repeat(self, source: Source, scope: ScopeId) -> Bool {
  if source.scopes[scope].kind == :top_level { return false }
  starters = @starters.get(scope) else return false
  [some(only)] = starters else return true
  @ticks.has(Site { scope, position: 0 })
    or source.step(only).loop_end() > 0
    or @may_repeat(source, only.scope)
}

pub fn Timeline.event(self, source: Source, site: Site) -> Event {
  step = source.step(site)
  tick = @ticks.get(site)
  chances: List<Int?> = [tick, @possible_from.get(site.scope)]
  Event {
    scope: site.scope,
    position: site.position,
    block_end: step.block_end else source.scopes[site.scope].steps.size,
    // If nothing is seen to run a step, nothing says how early it might be.
    earliest: chances.filter_map(chance => chance).min() else 0,
    latest: if step.is_conditional { none } else { tick },
  }
}

pub fn follow(edit names: Names, conventions: Conventions) -> Timeline {
  module = conventions.entry_module()
  if names.source.unread_modules.has(module) { return Timeline {} }  // It has its own warning.
  top_level = names.source.modules.get(module) else fail NoSuchEntry {}

  var loaders: Sought =
    Map.of(module_loaders, ((owner, name)) => (copy name, Supplier.module(owner)))
  for name in standard_loaders + conventions.loaders { loaders[name] = :anything }
  var walk = Walk {
    loaders,
    handovers: handovers.find(edit names, loaders),
    handlers: find_handlers(edit names, conventions),
  }

  for start in imports(names.source, module) { walk.start(edit names, start, none) }
  if conventions.factory() is some(name) {
    :definition(function) = names.value(:member(:module(module), name), Site {
      scope: top_level,
      position: 0,
    }) else fail NoSuchEntry {}

    walk.run(edit names, function, none)
  }

  take walk.timeline
}

fn find_handlers(edit names: Names, conventions: Conventions) -> Set<ScopeId> {
  Set.of(names.source.call_sites().filter_map(site => {
    handler = try names.source.call(site).decorates
    if names.flow.has_escaped(:definition(handler)) { return none }
    callee = try routers.read_callee(edit names, conventions, site)
    if conventions.routes.has(callee.name) { handler } else { none }
  }))
}

// What a step sets running.
type Start = surely(ScopeId) | perhaps(ScopeId) | any_module

fn Start.weakened(self) -> Start {
  if self is :surely(scope) { :perhaps(scope) } else { self }
}

type Walk {
  loaders: Sought,
  handovers: Set<Site>,  // A loader is passed on in these, and may be called at any time afterward.
  handlers: Set<ScopeId>,  // These wait for a request, unless the source calls them by name.
  clock: Int = 0,
  started: Set<ScopeId> = Set(),
  has_loaded_anything: Bool = false,
  timeline: Timeline = Timeline {},
}

// `from` is the step that starts it, or none for the server.
fn Walk.start(edit self, edit names: Names, start: Start, from: Site?) {
  if start is :surely(scope) {
    @run(edit names, scope, from)
  } else {
    @allow(edit names, start, from)
  }
}

fn Walk.run(edit self, edit names: Names, scope: ScopeId, from: Site?) {
  // A function may be called again before its first call ends, and so get ahead of the clock.
  if @started.has(scope) { return @allow(edit names, :surely(scope), from) }
  @started.add(scope)

  for position in 0..names.source.scopes[scope].steps.size {
    site = Site { scope, position }
    @timeline.ticks[site] = @clock
    @clock += 1

    is_conditional = names.source.step(site).is_conditional
    for start in @starts(edit names, site) {
      if is_conditional { @allow(edit names, start, site) } else { @start(edit names, start, site) }
    }
  }
}

// Notes that something may run from now on, along with all that it could start.
fn Walk.allow(edit self, edit names: Names, first: Start, from: Site?) {
  var pending: List<(Start, Site?)> = [(first, from)]
  while pending.pop() is some((start, starter)) {
    match start {
      :any_module => if not replace(edit @has_loaded_anything, true) {
        for _, scope in names.source.modules { pending.push((:perhaps(scope), starter)) }
      }
      :surely(scope) | :perhaps(scope) => {
        is_imported = names.source.scopes[scope].kind == :top_level and @started.has(scope)
        if is_imported { continue }
        @timeline.starters.get_or_insert(scope, [])
          .push(if start is :surely(_) { starter } else { none })
        if @timeline.possible_from.has(scope) { continue }

        @timeline.possible_from[scope] = @clock
        for position in 0..names.source.scopes[scope].steps.size {
          site = Site { scope, position }
          for next in @starts(edit names, site) { pending.push((next, site)) }
        }
      }
    }
  }
}

fn Walk.starts(self, edit names: Names, site: Site) -> List<Start> {
  may_load = @handovers.has(site)
    or (names.source.step(site).action is :call(call)
      and handovers.is_read_as(edit names, @loaders, call.callee, site))
  named = @named_starts(edit names, site)
  if may_load { [Start.any_module] + named } else { named }
}

fn Walk.named_starts(self, edit names: Names, site: Site) -> List<Start> {
  match names.source.step(site).action {
    :bind(_, _) | :store(_, _) | :pass_on(_) => []
    :load(module) => imports(names.source, module)
    :load_from(module, name) => imports(names.source, module) + submodules(edit names, module, name)
    :define(scope) if names.source.scopes[scope].kind == :class_body => [:surely(scope)]
    :define(scope) if names.has_known_callers(scope) or @handlers.has(scope) => []
    :define(scope) => [:perhaps(scope)]
    :call(_) => called(edit names, site)
  }
}

fn called(edit names: Names, site: Site) -> List<Start> {
  :definition(scope) = names.value(names.source.call(site).callee, site) else return []
  match names.source.scopes[scope].kind {
    :function => [:surely(scope)]
    :callback => [:perhaps(scope)]
    :class_body | :top_level => []
  }
}

// Importing a module first imports the packages around it.
fn imports(source: Source, module: Str) -> List<Start> {
  lineage(module).filter_map(name => import_of(source, name))
}

// A file that can't be read might import anything.
fn import_of(source: Source, module: Str) -> Start? {
  if source.unread_modules.has(module) { return Start.any_module }
  Start.surely(try source.modules.get(module))
}

// `from package import name` imports a submodule only if the package has no such name yet.
fn submodules(edit names: Names, package: Str, name: Str) -> List<Start> {
  if name == "*" {
    if not (names.source.modules.get(package) is some(scope)
        and names.bindings.binds(scope, "__all__")) {
      return []
    }

    return names.source.modules.filter_map((module, scope) => if module.starts_with("{package}.") {
      Start.perhaps(scope)
    } else {
      none
    })
  }

  start = import_of(names.source, "{package}.{name}") else return []
  [if names.may_hide_submodule(package, name) { start.weakened() } else { start }]
}
