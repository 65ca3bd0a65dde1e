// Unfolds each app's nested sections into one table of pages.
import ./conventions { Conventions }
import ./names { Names }
import ./order { Chain }
import ./page { Page, Place }
import ./renewal
import ./routers { Mount, Route, RouterId, Routers }
import ./source { Site, Warning }
import ./startup { Timeline }

// The pages are in registration order, as far as that's known. The global app has no place.
pub data Table { app: Place?, pages: List<Page> }

pub spec fn Table.is_as_written(self, conventions: Conventions) -> Bool {
  every page in @pages { page.is_as_written(conventions.blanks) }
}

pub data Rebuilt { tables: List<Table>, warnings: List<Warning> }

pub fn rebuild(edit names: Names, conventions: Conventions) -> Rebuilt {
  claim if succeeds {
    every one in result.tables { one.is_as_written(conventions) }
  }

  timeline = startup.follow(edit names, conventions)
  found = routers.find(edit names, conventions)
  var builder = Builder { conventions, timeline, routers: found, warnings: found.warnings }

  // An app that's mounted in another is reached from there, and gets no table of its own.
  var tables = List<Table>()
  for app in found.apps.keys().sorted_by(app => is_mounted(found, app)) {
    if not builder.reached.has(app) { tables.push(builder.table_of(edit names, app)) }
  }

  for router, entries in found.entries {
    if not builder.reached.has(router)
        and router is :made_at(site)
        and entries.any(((_, entry)) => entry is :route(_)) {
      builder.warn(
        names.source.place(site),
        "this section isn't seen to be mounted, so its pages aren't in the table",
      )
    }
  }

  Rebuilt { tables, warnings: builder.warnings }
}

fn is_mounted(found: Routers, router: RouterId) -> Bool {
  found.entries.any(
    (_, entries) => entries.any(((_, entry)) => entry is :mount(mount) and mount.section == router)
  )
}

// The way down from an app to one of its sections.
type Trail {
  prefix: Text = "",
  mounts: List<(Site, Mount)> = [],
  chain: Chain = [],
  routers: List<RouterId>,
}

type Builder {
  conventions: read Conventions,
  timeline: read Timeline,
  routers: read Routers,
  reached: Set<RouterId> = Set(),
  warnings: List<Warning>,
}

fn Builder.table_of(edit self, edit names: Names, app: RouterId) -> Table {
  from constants
  claim result.is_as_written(@conventions)

  prefix = @routers.apps.get(app) else panic("it's one of the apps")
  Table {
    app: if app is :made_at(site) { names.source.place(site) } else { none },
    pages: @unfold(edit names, app, Trail { prefix, routers: [app] }),
  }
}

fn Builder.unfold(edit self, edit names: Names, router: RouterId, trail: Trail) -> List<Page> {
  from constants
  claim every page in result { page.is_as_written(@conventions.blanks) }

  @reached.add(router)
  entries = @routers.entries.get(router) else return []

  var pages = List<Page>()
  for (site, entry) in entries.sorted_by(
    ((site, _)) => @timeline.event(names.source, site).earliest
  ) {
    place = names.source.place(site)
    if @is_left_out(edit names, site, router, trail) {
      @warn(place, "this is added after its section was mounted, so that mount leaves it out")
      continue
    }

    if not @timeline.reaches(site) {
      @warn(place, "the entry isn't seen to reach this, so it may never be registered")
    }

    chain = trail.chain + [@timeline.event(names.source, site)]
    match entry {
      :route(route) => if @page_of(route, place, trail.prefix, chain) is some(found) {
        pages.push(found)
      }
      :mount(mount) if trail.routers.has(mount.section) =>
        @warn(place, "this mounts a section inside itself")
      :mount(mount) => {
        prefix = routers.join(trail.prefix, mount.prefix)
        pages.append(@unfold(edit names, mount.section, Trail {
          prefix,
          mounts: (copy trail.mounts) + [(site, copy mount)],
          chain,
          routers: (copy trail.routers) + [mount.section],
        }))
      }
    }
  }

  pages
}

// Whether a mount on the trail misses the page or section that `added` adds to the router. A mount
// that isn't live only carries what's below it by the last time that it runs. That's its last time
// in the whole startup, or its last with one section, if it gets a new section each time.
fn Builder.is_left_out(
  self,
  edit names: Names,
  added: Site,
  router: RouterId,
  trail: Trail,
) -> Bool {
  if @conventions.mounts_are_live { return false }

  for (mounted, mount) in trail.mounts {
    if @timeline.is_over_before(names.source, mounted, added) { return true }
    if mount.section == router
        and renewal.is_mounted_before(edit names, mount.section_argument, mounted, added) {
      return true
    }
  }

  false
}

fn Builder.page_of(edit self, route: Route, place: Place, prefix: Str, chain: Chain) -> Page? {
  claim if result is some(page) { page.is_as_written(@conventions.blanks) }

  path = routers.join(routers.join("/", prefix), route.path)
  parsed = @conventions.blanks.parse(path) catch problem {
    @warn(place, "{path} {problem.message}, so it isn't in the table")
    return none
  }

  Page {
    path,
    pattern: parsed,
    methods: route.methods,
    handler: route.handler,
    place,
    is_certain: order.is_certain(chain, @conventions.mounts_are_live),
    chain,
  }
}

fn Builder.warn(edit self, place: Place, message: Str) {
  @warnings.push(Warning { place, message })
}
