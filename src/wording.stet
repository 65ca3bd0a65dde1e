// Puts a report or an answer into words. All of the judging has been done by then.
import printf { replace_control_chars }
import unicode
import ./address
import ./answer { Answer, RankedApp }
import ./collisions { Collision, Verdict }
import ./page { Page, Place }
import ./question { Question }
import ./ranking { Standing }
import ./report { Judged, Report }
import ./requests { Miss }
import ./source { Warning }
import ./tables { Table }

pub fn of_report(findings: Report) -> Text {
  crowded_out = findings.crowded_out
    .map(lost => remark(lost.page.place, "no {lost.method} request is left for {lost.page.path}"))
    .join("")
  findings.tables.map(((one, found)) => table_text(one, found)).join("")
    + section("Pages that their special cases hide", crowded_out)
    + section("Redirects that lead nowhere", dead_ends_text(findings.redirects))
    + section("Links that lead nowhere", dead_ends_text(findings.links))
    + warnings_section(findings.warnings)
    + summary(findings)
}

fn table_text(one: Table, found: [Collision]) -> Text {
  title = if one.app is some(place) { "Pages of the app at {place_text(place)}" } else { "Pages" }
  section(title, unicode.format_table(one.pages.map(page_line), []))
    + section("Collisions", found.map(collision => collision_text(collision, one.pages)).join(""))
}

fn page_line(page: Page) -> List<Text> { ["  {page.methods.join(",")}"] + marked_page_cells(page) }

// A verdict's heading, and the labels of its first and second pages.
table verdict_words(verdict: Verdict) -> (Str, Str, Str) {
  :hidden        => ("hidden", "wins", "loses")
  :partly_hidden => ("partly hidden", "wins", "loses")
  :special_case  => ("harmless special case", "wins", "loses")
  :overlap(_)    => ("harmless overlap", "loses", "loses")
  :order_unknown => ("order unknown", "either", "or")
}

fn collision_text(collision: Collision, pages: [Page]) -> Text {
  (heading, first, second) = verdict_words(collision.verdict)
  request = "{collision.methods.join(",")} {address.text(collision.example)}"
  var lines: List<List<Text>> = [
    ["    {first}"] + page_cells(pages[collision.first]),
    ["    {second}"] + page_cells(pages[collision.second]),
  ]
  if collision.verdict is :overlap(winner) {
    lines.insert(0, ["    wins"] + page_cells(pages[winner]))
  }

  "  {heading}: {replace_control_chars(request)}\n{unicode.format_table(lines, [])}"
}

fn dead_ends_text(judged: Judged) -> Text {
  judged.dead
    .map(
      one => remark(one.referral.place, miss_text(one.miss, one.referral.link, one.referral.method))
    )
    .join("")
}

fn summary(findings: Report) -> Text {
  harmless = findings.count_collisions(verdict => verdict.is_harmless())
  var counts: List<Text> = [
    findings.count_pages().with_noun("page", "pages"),
    "{findings.count_collisions(_ => true).with_noun("collision", "collisions")} ({harmless.with_commas()} harmless)",
    tally(findings.redirects, "redirect", "redirects"),
  ]
  if findings.counts_links { counts.push(tally(findings.links, "link", "links")) }
  counts.push(findings.warnings.size.with_noun("warning", "warnings"))
  "{counts.join(", ")}\n"
}

fn tally(judged: Judged, singular: Str, plural: Str) -> Text {
  total = (judged.found.checked.size + judged.found.computed).with_noun(singular, plural)
  "{total} ({judged.dead.size.with_commas()} dead, {judged.found.computed.with_commas()} computed)"
}

pub fn of_answer(answer: Answer) -> Text {
  link = answer.question.link
  found = match answer.finding {
    :in_apps(apps) => apps.map(ranked => ranking_text(ranked, answer.question)).join("")
    :served_elsewhere => sentence("{link} is served elsewhere")
    :missed(miss) => sentence(miss_text(miss, link, answer.question.request.method))
  }

  // There's no summary, so the last section needs no blank line after it.
  (found + warnings_section(answer.warnings)).trim_suffix("\n")
}

fn ranking_text(ranked: RankedApp, question: Question) -> Text {
  var lines = List<List<Text>>()
  for (page, standing) in ranked.pages {
    lines.push(["  {label(standing, is_first: lines.is_empty())}"] + marked_page_cells(page))
  }

  app = if ranked.app is some(place) { " in the app at {place_text(place)}" } else { "" }
  section("{question}{app}", unicode.format_table(lines, []))
}

table label(standing: Standing, is_first: Bool) -> Str {
  :wins    | _     => "wins"
  :may_win | true  => "either"
  :may_win | false => "or"
  :loses   | _     => "loses"
}

fn miss_text(miss: Miss, link: Str, method: Str?) -> Text {
  match miss {
    :no_page => "no page matches {link}"
    :wrong_method => "no page at {link} accepts {method else panic("any method would have done")}"
  }
}

fn warnings_section(warnings: [Warning]) -> Text {
  section("Warnings", warnings.map(warning => remark(warning.place, warning.message)).join(""))
}

fn marked_page_cells(page: Page) -> List<Text> {
  cells = page_cells(page)
  if not page.is_certain { cells + ["(may not be registered)"] } else { cells }
}

fn page_cells(page: Page) -> List<Text> {
  [page.path, page.handler else "-", place_text(page.place)]
}

fn section(title: Str, body: Str) -> Text {
  if body.is_empty() { "" } else { "{replace_control_chars(title)}\n{body}\n" }
}

// A section of one line.
fn sentence(message: Str) -> Text { "{replace_control_chars(message)}\n\n" }

fn remark(place: Place, message: Str) -> Text {
  "  {replace_control_chars("{place_text(place)}: {message}")}\n"
}

fn place_text(place: Place) -> Text { "{place.file}:{place.line}" }
