// Checks a portal, and puts what it finds into words.
import printf { replace_control_chars }
import unicode
import ./address
import ./collisions { Collision, Verdict }
import ./conventions { Conventions }
import ./names { Names }
import ./page { Page, Place }
import ./source { Source, Warning }
import ./tables { Table }

pub type Report { tables: List<(Table, List<Collision>)>, warnings: List<Warning> }

pub fn Report.new(source: Source, conventions: Conventions) -> Report {
  var names = Names(source, conventions.constructors())
  rebuilt = tables.rebuild(edit names, conventions)
  warnings = Set.of(source.warnings + rebuilt.warnings).keys()
  Report {
    tables: rebuilt.tables.map(
      one => (copy one, collisions.find(one.pages, conventions.mounts_are_live))
    ),
    warnings: warnings.sorted_by(warning => (warning.place.file[..], warning.place.line)),
  }
}

pub table Outcome | exit_code: u8 {
  clean           | 0
  faulty          | 1
  incomplete      | 3
}

pub fn Report.outcome(self) -> Outcome {
  if @count_collisions(verdict => verdict != :special_case) > 0 { return :faulty }
  if @warnings.is_empty() and @count_pages() > 0 { :clean } else { :incomplete }
}

pub fn Report.text(self) -> Text {
  var sections = List<Text>()
  for (one, found) in @tables {
    title = if one.app is some(place) { "Pages of the app at {place_text(place)}" } else { "Pages" }
    sections.push(section(title, unicode.format_table(one.pages.map(page_row), [])))
    sections.push(
      section("Collisions", found.map(collision => collision_text(collision, one.pages)).join(""))
    )
  }

  sections.push(
    section("Warnings", @warnings.map(warning => remark(warning.place, warning.message)).join(""))
  )
  sections.join("") + @summary()
}

fn Report.summary(self) -> Text {
  harmless = @count_collisions(verdict => verdict == :special_case)
  counts = [
    @count_pages().with_noun("page", "pages"),
    "{@count_collisions(_ => true).with_noun("collision", "collisions")} ({harmless} harmless)",
    @warnings.size.with_noun("warning", "warnings"),
  ]
  "{counts.join(", ")}\n"
}

fn Report.count_pages(self) -> Int { @tables.sum(((one, _)) => one.pages.size) }

fn Report.count_collisions(self, is_counted: fn(Verdict) -> Bool) -> Int {
  @tables.sum(((_, found)) => found.count(collision => is_counted(collision.verdict)))
}

fn section(title: Str, body: Str) -> Text {
  if body.is_empty() { "" } else { "{replace_control_chars(title)}\n{body}\n" }
}

fn page_row(row: Page) -> List<Text> {
  cells = ["  {row.methods.join(",")}"] + page_cells(row)
  if row.chain.any(event => event.latest is none) {
    cells + ["(may not be registered)"]
  } else {
    cells
  }
}

fn page_cells(row: Page) -> List<Text> { [row.path, row.handler else "-", place_text(row.place)] }

// A verdict's heading, and the labels of its first and second pages.
table wording(verdict: Verdict) -> (Str, Str, Str) {
  :hidden        => ("hidden", "wins", "loses")
  :partly_hidden => ("partly hidden", "wins", "loses")
  :special_case  => ("harmless special case", "wins", "loses")
  :order_unknown => ("order unknown", "either", "or")
}

fn collision_text(collision: Collision, pages: [Page]) -> Text {
  (heading, first, second) = wording(collision.verdict)
  request = "{collision.methods.join(",")} {address.text(collision.example)}"
  rows = [
    ["    {first}"] + page_cells(pages[collision.first]),
    ["    {second}"] + page_cells(pages[collision.second]),
  ]
  "  {heading}: {replace_control_chars(request)}\n{unicode.format_table(rows, [])}"
}

fn remark(place: Place, message: Str) -> Text {
  "  {replace_control_chars("{place_text(place)}: {message}")}\n"
}

fn place_text(place: Place) -> Text { "{place.file}:{place.line}" }
