// Unfolds each app's nested sections into one table of pages.
import ./conventions { Conventions }
import ./names { Names }
import ./order { Chain }
import ./page { Page, Place }
import ./renewal
import ./routers { Route, RouterId, Routers }
import ./source { Site, Source, Warning }
import ./startup { Timeline }

// The pages are in registration order, as far as that's known. The global app has no place.
pub data Table { app: Place?, pages: List<Page> }

pub spec fn Table.is_as_written(self, conventions: Conventions) -> Bool {
  every row in @pages { row.is_as_written(conventions.blanks) }
}

pub data Rebuilt { tables: List<Table>, warnings: List<Warning> }

pub fn rebuild(edit names: Names, conventions: Conventions) -> Rebuilt {
  claim if succeeds {
    every one in result.tables { one.is_as_written(conventions) }
  }

  timeline = startup.follow(edit names, conventions)
  found = routers.find(edit names, conventions)
  missed: Set<(Site, Site)> = if conventions.mounts_are_live {
    Set()
  } else {
    find_missed(edit names, found)
  }

  var builder = Builder {
    source: names.source,
    conventions,
    timeline,
    routers: found,
    missed,
    warnings: found.warnings,
  }

  // An app that's mounted in another is reached from there, and gets no table of its own.
  var tables = List<Table>()
  for app in found.apps.keys().sorted_by(app => is_mounted(found, app)) {
    if not builder.reached.has(app) { tables.push(builder.table_of(app)) }
  }

  for router, entries in found.entries {
    if not builder.reached.has(router)
        and router is :made_at(site)
        and entries.any(((_, entry)) => entry is :route(_)) {
      builder.warn(site, "this section isn't seen to be mounted, so its pages aren't in the table")
    }
  }

  Rebuilt { tables, warnings: builder.warnings }
}

// Each mount of a section that's made anew, with each step that adds to that section too late.
fn find_missed(edit names: Names, found: Routers) -> Set<(Site, Site)> {
  var missed = Set<(Site, Site)>()
  for (site, entry) in found.entries.values().flat_map(entries => entries) {
    :mount(mount) = entry else continue
    for (added, _) in found.entries.get(mount.section) else continue {
      if renewal.is_mounted_before(edit names, mount.written, site, added) {
        missed.add((site, added))
      }
    }
  }

  missed
}

fn is_mounted(found: Routers, router: RouterId) -> Bool {
  found.entries.any(
    (_, entries) => entries.any(((_, entry)) => entry is :mount(mount) and mount.section == router)
  )
}

// The way down from an app to one of its sections.
type Trail { prefix: Text = "", mounts: Chain = [], routers: List<RouterId> }

type Builder {
  source: read Source,
  conventions: read Conventions,
  timeline: read Timeline,
  routers: read Routers,
  missed: Set<(Site, Site)>,
  reached: Set<RouterId> = Set(),
  warnings: List<Warning>,
}

fn Builder.table_of(edit self, app: RouterId) -> Table {
  claim result.is_as_written(@conventions)

  prefix = @routers.apps.get(app) else panic("it's one of the apps")
  Table {
    app: if app is :made_at(site) { @source.place(site) } else { none },
    pages: @unfold(app, Trail { prefix, routers: [app] }),
  }
}

fn Builder.unfold(edit self, router: RouterId, trail: Trail) -> List<Page> {
  claim every row in result { row.is_as_written(@conventions.blanks) }

  @reached.add(router)
  entries = @routers.entries.get(router) else return []

  var pages = List<Page>()
  for (site, entry) in entries.sorted_by(((site, _)) => @timeline.event(@source, site).earliest) {
    if @is_left_out(site, trail) {
      @warn(site, "this is added after its section was mounted, so that mount leaves it out")
      continue
    }

    if not @timeline.reaches(site) {
      @warn(site, "the entry isn't seen to reach this, so it may never be registered")
    }

    chain = trail.mounts + [@timeline.event(@source, site)]
    match entry {
      :route(route) => if @page_of(route, site, trail.prefix, chain) is some(found) {
        pages.push(found)
      }
      :mount(mount) if trail.routers.has(mount.section) =>
        @warn(site, "this mounts a section inside itself")
      :mount(mount) => {
        prefix = routers.join(trail.prefix, mount.prefix)
        pages.append(@unfold(mount.section, Trail {
          prefix,
          mounts: chain,
          routers: (copy trail.routers) + [mount.section],
        }))
      }
    }
  }

  pages
}

// A mount that isn't live only carries what's below it by the last time that it runs.
fn Builder.is_left_out(self, site: Site, trail: Trail) -> Bool {
  not @conventions.mounts_are_live and trail.mounts.any(event => {
    mount = Site { scope: event.scope, position: event.position }
    @missed.has((mount, site)) or @timeline.is_over_before(@source, mount, site)
  })
}

fn Builder.page_of(edit self, route: Route, site: Site, prefix: Str, chain: Chain) -> Page? {
  claim if result is some(row) { row.is_as_written(@conventions.blanks) }

  path = routers.join(routers.join("/", prefix), route.path)
  parsed = @conventions.blanks.parse(path) catch problem {
    @warn(site, "{path} {problem.message}, so it isn't in the table")
    return none
  }

  Page {
    path,
    pattern: parsed,
    methods: route.methods,
    handler: route.handler,
    place: @source.place(site),
    is_certain: order.is_certain(chain, @conventions.mounts_are_live),
    chain,
  }
}

fn Builder.warn(edit self, site: Site, message: Str) {
  @warnings.push(Warning { place: @source.place(site), message })
}
