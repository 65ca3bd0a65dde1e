// Says which page gets one request, in place of the whole report.
part of report

pub type Answer { question: Question, finding: Finding, warnings: List<Warning> }

type Finding = in_apps(List<RankedApp>) | served_elsewhere | wrong_method | no_page
type RankedApp { app: Place?, pages: List<(Page, Standing)> }

pub fn Answer.new(question: Question, source: Source, conventions: Conventions) -> Answer {
  var names = Names(source, conventions)
  rebuilt = tables.rebuild(edit names, conventions)
  Answer {
    question,
    finding: look_up(question.request, rebuilt.tables, conventions),
    warnings: in_reading_order(source.warnings + rebuilt.warnings),
  }
}

fn look_up(request: collisions.Request, portal: [Table], conventions: Conventions) -> Finding {
  if conventions.elsewhere().any(other => pattern.matches(other, request.address)) {
    return :served_elsewhere
  }

  apps = portal
    .map(one => RankedApp {
      app: one.app,
      pages: ranking.rank(one.pages, request, conventions.mounts_are_live),
    })
    .filter(ranked => not ranked.pages.is_empty())
  if not apps.is_empty() { return :in_apps(apps) }

  has_page = portal.any(one => one.pages.any(row => pattern.matches(row.pattern, request.address)))
  if has_page { :wrong_method } else { :no_page }
}

pub fn Answer.outcome(self) -> Outcome {
  match @finding {
    :wrong_method | :no_page => :faulty
    :in_apps(_) | :served_elsewhere => if @warnings.is_empty() { :clean } else { :incomplete }
  }
}

pub fn Answer.text(self) -> Text {
  link = @question.link
  found = match @finding {
    :in_apps(apps) => apps.map(ranked => ranked.text(@question)).join("")
    :served_elsewhere => sentence("{link} is served elsewhere")
    :wrong_method => sentence(wrong_method_message(link, @question.request.method))
    :no_page => sentence(no_page_message(link))
  }

  // There's no summary, so the last section needs no blank line after it.
  (found + warnings_section(@warnings)).trim_suffix("\n")
}

// A section of one line.
fn sentence(message: Str) -> Text { "{replace_control_chars(message)}\n\n" }

fn RankedApp.text(self, question: Question) -> Text {
  var rows = List<List<Text>>()
  for (row, standing) in @pages {
    rows.push(["  {label(standing, is_first: rows.is_empty())}"] + marked_page_cells(row))
  }

  app = if @app is some(place) { " in the app at {place_text(place)}" } else { "" }
  section("{question}{app}", unicode.format_table(rows, []))
}

table label(standing: Standing, is_first: Bool) -> Str {
  :wins    | _     => "wins"
  :may_win | true  => "either"
  :may_win | false => "or"
  :loses   | _     => "loses"
}
