// Finds the apps and sections in the source, and the routes and mounts that are added to each.
import ./conventions { Argument, Conventions, MountRule, RouteRule }
import ./flow { Slot }
import ./handovers { Supplier }
import ./lookalikes { looks_like_route, may_be_router }
import ./names { Callee, Names, Value }
import ./page { Method }
import ./source { Site, Source, Warning }
import ./syntax { Expr }

// The global app is the one that's used by decorators with no object of their own.
pub type RouterId = made_at(Site) | global

pub data Route { path: Text, methods: List<Method>, handler: Text? }

pub data Mount {
  section: RouterId,

  // The argument that passes the section. One line may make many sections, which share an id, so
  // renewal.stet follows this to learn which of them is mounted.
  section_argument: Expr,
  prefix: Text,
}

pub type Entry = route(Route) | mount(Mount)

pub data Routers {
  apps: Map<RouterId, Text> = Map(),  // With each one's own prefix.
  entries: Map<RouterId, List<(Site, Entry)>> = Map(),
  warnings: List<Warning> = [],
}

table Unreadable             | message: Str {
  owner                      | "can't tell which app or section this is added to"
  path                       | "this page's address isn't a constant"
  methods                    | "this page's methods aren't a constant list of names"
  section                    | "can't tell which section is mounted here"
  prefix                     | "the prefix of what's mounted here isn't a constant"
  app_prefix                 | "this app's prefix isn't a constant"
  decorator                  | "this looks like a route, but the conventions don't describe it"
  unapplied                  | "can't tell when this decorator is applied"
  method_passed_on           | "can't tell what's added with this method, which isn't called here"
  global_decorator_passed_on | "can't tell what's added with this function, which isn't called here"
}

pub fn find(edit names: Names, conventions: Conventions) -> Routers {
  made = names.source.call_sites()
    .filter(site => router_of(edit names, conventions, Value.object(site)) is not none)
  holders = names.flow.destinations(made.map(site => Slot.result(site)))

  var found = Routers {}

  // As in `partial(app.page, …)`. `warn_of_handovers` does the same for global decorators.
  for slot in holders {
    if slot is :fetched_from(site) and names.flow.has_escaped(:method(site)) {
      found.warn(names.source, site, :method_passed_on)
    }
  }

  for site in names.source.call_sites() {
    callee = read_callee(edit names, conventions, site) else continue
    if conventions.apps.has(callee.name) {
      found.apps[:made_at(site)] = own_prefix(edit names, conventions, site) catch _ {
        found.warn(names.source, site, :app_prefix)
        continue
      }
    }

    added = read_entry(edit names, conventions, site, callee) catch problem {
      found.warn(names.source, site, problem)
      continue
    }

    (owner, entry) = added else {
      if holders.has(:called_on(site)) { found.warn(names.source, site, :owner) }
      continue
    }

    added_at = if entry is :route(_) { names.source.applied_at(site) else site } else { site }
    found.entries.get_or_insert(owner, []).push((added_at, entry))
  }

  found.warn_of_handovers(edit names, conventions)
  if found.entries.has(:global) { found.apps[:global] = "" }
  found
}

// The name that a call is looked up by in the conventions, and what it's called on.
pub fn read_callee(edit names: Names, conventions: Conventions, site: Site) -> Callee? {
  own = try names.callee(names.source.call(site).callee, site)
  alias = alias_that_counts(edit names, conventions, site, own) else return own
  Callee { owner: none, name: alias }
}

// Only a global decorator or a constructor may go by an alias, and only if its own name isn't
// listed. A method of an app or a section never does.
fn alias_that_counts(
  edit names: Names,
  conventions: Conventions,
  site: Site,
  own: Callee,
) -> Text? {
  if conventions.routes.has(own.name) or conventions.mounts.has(own.name) { return none }
  makes_object = names.value(:result(site.position), site) == :object(site)
  if makes_object and conventions.is_constructor(own.name) { return none }

  alias = try names.listed_alias(
    names.source.call(site).callee,
    site,
    name => conventions.routes.get(name)?.is_global == true
      or (makes_object and conventions.is_constructor(name)),
  )
  if router_of(edit names, conventions, own.owner) is not none { return none }

  rule = conventions.routes.get(alias) else return alias
  if looks_like_route(edit names, site, :only_an_alias(rule)) { alias } else { none }
}

fn Routers.warn(edit self, source: Source, site: Site, problem: Unreadable) {
  @warnings.push(Warning { place: source.place(site), message: problem.message })
}

// A line that has a warning already needs no other.
fn Routers.warn_of_handovers(edit self, edit names: Names, conventions: Conventions) {
  globals = conventions.routes.keys().filter(name => conventions.routes[name].is_global)
  warned = Set.of(@warnings.map(warning => copy warning.place))
  sought = Map.of(globals, name => (copy name, Supplier.any_module))
  for site in handovers.find(edit names, sought) {
    if not warned.has(names.source.place(site)) {
      @warn(names.source, site, :global_decorator_passed_on)
    }
  }
}

// Joins a prefix and what's below it with one slash.
pub fn join(prefix: Str, path: Str) -> Text {
  if path.is_empty() { prefix } else { "{prefix.trim_suffix("/")}/{path.trim_prefix("/")}" }
}

fn read_entry(
  edit names: Names,
  conventions: Conventions,
  site: Site,
  callee: Callee,
) -> (RouterId, Entry)? {
  owner = router_of(edit names, conventions, callee.owner)
  if conventions.mounts.get(callee.name) is some(rule) {
    if owner is some(parent) {
      return (
        RouterId.made_at(parent),
        Entry.mount(read_mount(edit names, conventions, site, rule)),
      )
    }

    mounted = names.given_argument(site, rule.section)
    if router_of(edit names, conventions, mounted) is not none { fail Unreadable.owner }
    if mounted == :unknown and may_be_router(edit names, callee.owner else :nothing) {
      fail Unreadable.owner
    }
  }

  rule = conventions.routes.get(callee.name) else {
    if owner is not none and looks_like_route(edit names, site, :unlisted_name) {
      fail Unreadable.decorator
    }

    return none
  }

  if owner is none and not (rule.is_global and callee.owner is none | some(:module(_))) {
    if looks_like_route(edit names, site, :other_owner(rule, callee.owner)) {
      fail Unreadable.owner
    }

    return none
  }

  if not rule.is_plain_call and names.source.applied_at(site) is none { fail Unreadable.unapplied }

  (
    owner.map(made => RouterId.made_at(made)) else RouterId.global,
    Entry.route(read_route(edit names, site, rule)),
  )
}

// The call that made a value, if it's an app or a section.
fn router_of(edit names: Names, conventions: Conventions, value: Value?) -> Site? {
  some(:object(site)) = value else return none
  name = (try read_callee(edit names, conventions, site)).name
  if conventions.is_constructor(name) { site } else { none }
}

fn read_route(edit names: Names, site: Site, rule: RouteRule) -> Route {
  some(:text(path)) = names.given_argument(site, rule.path) else fail Unreadable.path
  methods: List<Method> = match names.given_argument(site, rule.methods) {
    none => rule.default_methods.map(name => read_method(:text(name)))
    some(:items(items)) if not items.is_empty() => items.map(item => read_method(item))
    some(single) => [read_method(single)]
  }

  Route {
    path,
    methods: Set.of(methods).keys().sorted(),
    handler: names.source.call(site).decorates.map(scope => copy names.source.scopes[scope].name),
  }
}

fn read_method(value: Value) -> Method {
  :text(name) = value else fail Unreadable.methods
  Method.of(name.upper_ascii()) else fail Unreadable.methods
}

fn read_mount(edit names: Names, conventions: Conventions, site: Site, rule: MountRule) -> Mount {
  mounted = names.given_argument(site, rule.section)
  made = router_of(edit names, conventions, mounted) else fail Unreadable.section
  section = RouterId.made_at(made)
  section_argument = names.source.call(site).argument(rule.section.position, rule.section.keyword)
    else panic("it has a value")
  outer = read_prefix(edit names, site, rule.prefix)
  if rule.replaces_prefix and outer is some(prefix) {
    return Mount { section, section_argument, prefix }
  }

  Mount {
    section,
    section_argument,
    prefix: join(outer else "", own_prefix(edit names, conventions, made)),
  }
}

fn own_prefix(edit names: Names, conventions: Conventions, made: Site) -> Text {
  constructor = read_callee(edit names, conventions, made) else panic("router_of found its name")
  where_given = conventions.sections.get(constructor.name)?.prefix else return ""
  if names.flow.patches(:result(made), where_given.keyword else "prefix") { fail Unreadable.prefix }
  read_prefix(edit names, made, where_given) else ""
}

fn read_prefix(edit names: Names, site: Site, where_given: Argument?) -> Text? {
  :text(prefix) = try names.given_argument(site, where_given) else fail Unreadable.prefix
  prefix
}
