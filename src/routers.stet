// Finds the apps and sections in the source, and the routes and mounts that are added to each.
import ./conventions { Argument, Conventions, MountRule, RouteRule }
import ./flow { Slot }
import ./handovers { Owner }
import ./names { Callee, Names, Value, is_from_outside }
import ./page { Method }
import ./source { Site, Source, Warning }
import ./syntax { Expr }

// The global app is the one that's used by decorators with no object of their own.
pub type RouterId = made_at(Site) | global

pub data Route { path: Text, methods: List<Method>, handler: Text? }
pub data Mount { section: RouterId, written: Expr, prefix: Text }
pub type Entry = route(Route) | mount(Mount)

pub data Routers {
  apps: Map<RouterId, Text> = Map(),  // With each one's own prefix.
  entries: Map<RouterId, List<(Site, Entry)>> = Map(),
  warnings: List<Warning> = [],
}

table Unreadable | message: Str {
  owner          | "can't tell which app or section this is added to"
  path           | "this page's address isn't a constant"
  methods        | "this page's methods aren't a constant list of names"
  section        | "can't tell which section is mounted here"
  prefix         | "the prefix of what's mounted here isn't a constant"
  app_prefix     | "this app's prefix isn't a constant"
  decorator      | "this looks like a route, but the conventions don't describe it"
  unapplied      | "can't tell when this decorator is applied"
  passed_on      | "can't tell what's added with this method, which isn't called here"
  handed_over    | "can't tell what's added with this function, which isn't called here"
}

pub fn find(edit names: Names, conventions: Conventions) -> Routers {
  made = names.source.call_sites()
    .filter(site => router_of(edit names, conventions, Value.object(site)) is not none)
  holders = names.flow.destinations(made.map(site => Slot.result(site)))

  var found = Routers {}
  for slot in holders {
    if slot is :fetched_from(site) and names.flow.has_escaped(:method(site)) {
      found.warn(names.source, site, :passed_on)
    }
  }

  for site in names.source.call_sites() {
    callee = listed_callee(edit names, conventions, site) else continue
    if conventions.apps.has(callee.name) {
      found.apps[:made_at(site)] = own_prefix(edit names, conventions, site) catch _ {
        found.warn(names.source, site, :app_prefix)
        continue
      }
    }

    added = read_entry(edit names, conventions, site, callee) catch problem {
      found.warn(names.source, site, problem)
      continue
    }

    (owner, entry) = added else {
      if holders.has(:called_on(site)) { found.warn(names.source, site, :owner) }
      continue
    }

    added_at = if entry is :route(_) { applied_at(names.source, site) else site } else { site }
    found.entries.get_or_insert(owner, []).push((added_at, entry))
  }

  found.warn_of_handovers(edit names, conventions)
  if found.entries.has(:global) { found.apps[:global] = "" }
  found
}

// A method goes by its own name. A global decorator or a constructor may go by an alias.
pub fn listed_callee(edit names: Names, conventions: Conventions, site: Site) -> Callee? {
  written = names.source.call(site).callee
  callee = try names.callee(written, site)
  if conventions.routes.has(callee.name) or conventions.mounts.has(callee.name) { return callee }

  makes_object = names.value(:result(site.position), site) == :object(site)
  if makes_object and conventions.is_constructor(callee.name) { return callee }
  alias = names.listed_alias(
    written,
    site,
    name => conventions.routes.get(name)?.is_global == true
      or (makes_object and conventions.is_constructor(name)),
  ) else return callee
  if router_of(edit names, conventions, callee.owner) is not none { return callee }
  listed = Callee { owner: none, name: alias }

  // A function's own shorthand, as in `get = cache.lookup`, is only a route if it looks like one.
  rule = conventions.routes.get(listed.name) else return listed
  is_shorthand = names.source.call(site).callee is :variable(name)
    and names.source.scopes[names.bindings.home(name, site.scope)].kind != :top_level
    and applied_at(names.source, site) is none
    and not (argument(edit names, site, rule.path) is some(:text(path)) and path.has('/'))
  if is_shorthand { callee } else { listed }
}

fn Routers.warn(edit self, source: Source, site: Site, problem: Unreadable) {
  @warnings.push(Warning { place: source.place(site), message: problem.message })
}

// A line that has a warning already needs no other.
fn Routers.warn_of_handovers(edit self, edit names: Names, conventions: Conventions) {
  globals = conventions.routes.keys().filter(name => conventions.routes[name].is_global)
  warned = Set.of(@warnings.map(warning => copy warning.place))
  for site in handovers.find(edit names, Map.of(globals, name => (copy name, Owner.any_module))) {
    if not warned.has(names.source.place(site)) { @warn(names.source, site, :handed_over) }
  }
}

// Joins a prefix and what's below it with one slash.
pub fn join(prefix: Str, path: Str) -> Text {
  if path.is_empty() { prefix } else { "{prefix.trim_suffix("/")}/{path.trim_prefix("/")}" }
}

fn read_entry(
  edit names: Names,
  conventions: Conventions,
  site: Site,
  callee: Callee,
) -> (RouterId, Entry)? {
  owner = router_of(edit names, conventions, callee.owner)
  if conventions.mounts.get(callee.name) is some(rule) {
    if owner is some(parent) {
      return (
        RouterId.made_at(parent),
        Entry.mount(read_mount(edit names, conventions, site, rule)),
      )
    }

    mounted = argument(edit names, site, rule.section)
    if router_of(edit names, conventions, mounted) is not none { fail Unreadable.owner }
    if mounted == :unknown and may_be_router(edit names, callee.owner else :nothing) {
      fail Unreadable.owner
    }
  }

  rule = conventions.routes.get(callee.name) else {
    if owner is not none and looks_like_route(edit names, site) { fail Unreadable.decorator }
    return none
  }

  if owner is none and not (rule.is_global and callee.owner is none | some(:module(_))) {
    if may_be_route(edit names, site, rule, callee.owner) { fail Unreadable.owner }
    return none
  }

  if not rule.is_plain_call and applied_at(names.source, site) is none { fail Unreadable.unapplied }

  (
    owner.map(made => RouterId.made_at(made)) else RouterId.global,
    Entry.route(read_route(edit names, site, rule)),
  )
}

// Other things have a route's name too, like `settings.get("key")` and `@mock.patch("a.b")`.
fn may_be_route(edit names: Names, site: Site, rule: RouteRule, owner: Value?) -> Bool {
  takes_a_word =
    argument(edit names, site, rule.path) is some(:text(path)) and path != "" and not path.has('/')
  if applied_at(names.source, site) is not none {
    not takes_a_word or may_be_router(edit names, owner else :nothing)
  } else {
    rule.is_plain_call and not takes_a_word
  }
}

// Whether a value could be an app or a section that wasn't followed this far.
fn may_be_router(edit names: Names, value: Value) -> Bool {
  match value {
    :unknown => true
    :member(owner, _) => may_be_router(edit names, owner)
    :object(site) => not is_from_outside(names.value(names.source.call(site).callee, site))
    else => false
  }
}

// A decorator registers nothing until it's applied, by `@` or as in `app.page("/")(view)`.
fn applied_at(source: Source, site: Site) -> Site? {
  distance = try source.scopes[site.scope].steps[site.position..].find_where(
    step => step.action is :call(call) and call.callee == :result(site.position)
  )
  Site { ..site, position: site.position + distance }
}

fn looks_like_route(edit names: Names, site: Site) -> Bool {
  names.source.call(site).decorates is not none
    and names.argument(site, 0, none) is some(:text(path))
    and path.starts_with("/")
}

// The call that made a value, if it's an app or a section.
fn router_of(edit names: Names, conventions: Conventions, value: Value?) -> Site? {
  some(:object(site)) = value else return none
  name = (try listed_callee(edit names, conventions, site)).name
  if conventions.is_constructor(name) { site } else { none }
}

fn read_route(edit names: Names, site: Site, rule: RouteRule) -> Route {
  some(:text(path)) = argument(edit names, site, rule.path) else fail Unreadable.path
  methods: List<Method> = match argument(edit names, site, rule.methods) {
    none => rule.default_methods.map(name => read_method(:text(name)))
    some(:items(items)) if not items.is_empty() => items.map(item => read_method(item))
    some(single) => [read_method(single)]
  }

  Route {
    path,
    methods: Set.of(methods).keys().sorted(),
    handler: names.source.call(site).decorates.map(scope => copy names.source.scopes[scope].name),
  }
}

fn read_method(value: Value) -> Method {
  :text(name) = value else fail Unreadable.methods
  Method.of(name.upper_ascii()) else fail Unreadable.methods
}

fn read_mount(edit names: Names, conventions: Conventions, site: Site, rule: MountRule) -> Mount {
  mounted = argument(edit names, site, rule.section)
  made = router_of(edit names, conventions, mounted) else fail Unreadable.section
  section = RouterId.made_at(made)
  written = names.source.call(site).argument(rule.section.position, rule.section.keyword)
    else panic("it has a value")
  outer = read_prefix(edit names, site, rule.prefix)
  if rule.replaces_prefix and outer is some(prefix) { return Mount { section, written, prefix } }

  Mount { section, written, prefix: join(outer else "", own_prefix(edit names, conventions, made)) }
}

fn own_prefix(edit names: Names, conventions: Conventions, made: Site) -> Text {
  constructor = listed_callee(edit names, conventions, made) else panic("router_of found its name")
  where_given = conventions.sections.get(constructor.name)?.prefix else return ""
  if names.flow.patches(:result(made), where_given.keyword else "prefix") { fail Unreadable.prefix }
  read_prefix(edit names, made, where_given) else ""
}

fn read_prefix(edit names: Names, site: Site, where_given: Argument?) -> Text? {
  :text(prefix) = try argument(edit names, site, where_given) else fail Unreadable.prefix
  prefix
}

// Passing None is the same as leaving an argument out.
pub fn argument(edit names: Names, site: Site, where_given: Argument?) -> Value? {
  given = try where_given
  value = try names.argument(site, given.position, given.keyword)
  if value is :nothing { none } else { value }
}
