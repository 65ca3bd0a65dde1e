// Checks a portal, and puts what it finds into words.
import printf { replace_control_chars }
import unicode
import ./address
import ./collisions { Collision, Verdict }
import ./conventions { Conventions }
import ./names { Names }
import ./page { Page, Place }
import ./redirects { Redirect, Redirects }
import ./source { Source, Warning }
import ./tables { Table }

pub type Report {
  tables: List<(Table, List<Collision>)>,
  redirects: Redirects,
  dead_links: List<DeadLink>,
  warnings: List<Warning>,
}

type DeadLink { place: Place, message: Text }

pub fn Report.new(source: Source, conventions: Conventions) -> Report {
  var names = Names(source, conventions.constructors(), conventions.factory())
  rebuilt = tables.rebuild(edit names, conventions)
  links = redirects.find(edit names, conventions)
  all_pages = rebuilt.tables.flat_map(one => copy one.pages)
  warnings = Set.of(source.warnings + rebuilt.warnings + links.warnings).keys()
  Report {
    tables: rebuilt.tables.map(
      one => (copy one, collisions.find(one.pages, conventions.mounts_are_live))
    ),
    dead_links: links.literal.filter_map(link => as_dead_link(link, all_pages)),
    redirects: links,
    warnings: warnings.sorted_by(warning => (warning.place.file[..], warning.place.line)),
  }
}

fn as_dead_link(redirect: Redirect, pages: [Page]) -> DeadLink? {
  message = match redirect.fate(pages) {
    :arrives => return none
    :no_page => "no page matches {redirect.link}"
    :wrong_method => "no page at {redirect.link} accepts GET"
  }

  DeadLink { place: redirect.place, message }
}

pub table Outcome | exit_code: u8 {
  clean           | 0
  faulty          | 1
  incomplete      | 3
}

pub fn Report.outcome(self) -> Outcome {
  claim @calls_for(result.exit_code)

  if @count_collisions(verdict => verdict != :special_case) > 0 { return :faulty }
  if not @dead_links.is_empty() { return :faulty }
  if @warnings.is_empty() and @count_pages() > 0 { :clean } else { :incomplete }
}

// The exit codes that README.md promises.
pub spec fn Report.calls_for(self, exit_code: u8) -> Bool {
  has_harmful_collision = any (_, found) in @tables {
    any collision in found {
      collision.verdict is :hidden | :partly_hidden | :order_unknown
    }
  }

  has_fault = has_harmful_collision or @dead_links.size > 0
  is_complete = @warnings.size == 0 and any (one, _) in @tables { one.pages.size > 0 }
  match exit_code {
    0 => not has_fault and is_complete
    1 => has_fault
    3 => not has_fault and not is_complete
    else => false
  }
}

pub fn Report.text(self) -> Text {
  dead_links = @dead_links.map(link => remark(link.place, link.message)).join("")
  warnings = @warnings.map(warning => remark(warning.place, warning.message)).join("")
  @tables.map(((one, found)) => table_text(one, found)).join("")
    + section("Redirects that lead nowhere", dead_links)
    + section("Warnings", warnings)
    + @summary()
}

fn table_text(one: Table, found: [Collision]) -> Text {
  title = if one.app is some(place) { "Pages of the app at {place_text(place)}" } else { "Pages" }
  section(title, unicode.format_table(one.pages.map(page_row), []))
    + section("Collisions", found.map(collision => collision_text(collision, one.pages)).join(""))
}

fn Report.summary(self) -> Text {
  harmless = @count_collisions(verdict => verdict == :special_case)
  redirect_count = @redirects.literal.size + @redirects.computed
  redirect_details =
    "{@dead_links.size.with_commas()} dead, {@redirects.computed.with_commas()} computed"
  counts = [
    @count_pages().with_noun("page", "pages"),
    "{@count_collisions(_ => true).with_noun("collision", "collisions")} ({harmless.with_commas()} harmless)",
    "{redirect_count.with_noun("redirect", "redirects")} ({redirect_details})",
    @warnings.size.with_noun("warning", "warnings"),
  ]
  "{counts.join(", ")}\n"
}

fn Report.count_pages(self) -> Int { @tables.sum(((one, _)) => one.pages.size) }

fn Report.count_collisions(self, is_counted: fn(Verdict) -> Bool) -> Int {
  @tables.sum(((_, found)) => found.count(collision => is_counted(collision.verdict)))
}

fn section(title: Str, body: Str) -> Text {
  if body.is_empty() { "" } else { "{replace_control_chars(title)}\n{body}\n" }
}

fn page_row(row: Page) -> List<Text> {
  cells = ["  {row.methods.join(",")}"] + page_cells(row)
  if not row.is_certain { cells + ["(may not be registered)"] } else { cells }
}

fn page_cells(row: Page) -> List<Text> { [row.path, row.handler else "-", place_text(row.place)] }

// A verdict's heading, and the labels of its first and second pages.
table wording(verdict: Verdict) -> (Str, Str, Str) {
  :hidden        => ("hidden", "wins", "loses")
  :partly_hidden => ("partly hidden", "wins", "loses")
  :special_case  => ("harmless special case", "wins", "loses")
  :order_unknown => ("order unknown", "either", "or")
}

fn collision_text(collision: Collision, pages: [Page]) -> Text {
  (heading, first, second) = wording(collision.verdict)
  request = "{collision.methods.join(",")} {address.text(collision.example)}"
  rows = [
    ["    {first}"] + page_cells(pages[collision.first]),
    ["    {second}"] + page_cells(pages[collision.second]),
  ]
  "  {heading}: {replace_control_chars(request)}\n{unicode.format_table(rows, [])}"
}

fn remark(place: Place, message: Str) -> Text {
  "  {replace_control_chars("{place_text(place)}: {message}")}\n"
}

fn place_text(place: Place) -> Text { "{place.file}:{place.line}" }
