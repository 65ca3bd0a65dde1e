// Says which page gets one request, in place of the whole report.
import ./conventions { Conventions }
import ./names { Names }
import ./outcome { Outcome }
import ./page { Page, Place }
import ./pattern
import ./question { Question }
import ./ranking { Standing }
import ./referrals { Referral }
import ./report { Report }
import ./requests { Miss, Request }
import ./source { Source, Warning, in_reading_order }
import ./tables { Table }

pub type Answer {
  pub readonly question: Question,
  pub readonly finding: Finding,
  pub readonly warnings: List<Warning>,
}

pub type Finding = in_apps(List<RankedApp>) | served_elsewhere | missed(Miss)
pub data RankedApp { app: Place?, pages: List<(Page, Standing)> }

pub fn Answer.new(question: Question, source: Source, conventions: Conventions) -> Answer {
  claim if succeeds {
    result.question == question and result.has_warnings(source.warnings)
  }

  claim if succeeds {
    any tables.rebuild(_, _) returned seen {
      result.finding.is_true(question.request, seen.tables, conventions)
        and result.has_warnings(seen.warnings)
        and every warning in result.warnings {
          source.warnings.has(warning) or seen.warnings.has(warning)
        }
    }
  }

  var names = Names(source, conventions)
  rebuilt = tables.rebuild(edit names, conventions)
  Answer {
    question,
    finding: look_up(question.request, rebuilt.tables, conventions),
    warnings: in_reading_order(source.warnings + rebuilt.warnings),
  }
}

fn look_up(request: Request, portal: [Table], conventions: Conventions) -> Finding {
  claim result.is_true(request, portal, conventions)

  if conventions.elsewhere().any(other => pattern.matches(other, request.address)) {
    return :served_elsewhere
  }

  var apps = List<RankedApp>()
  for at, one in portal {
    invariant are_ranked(apps, request, portal[..at], conventions.mounts_are_live)

    pages = ranking.rank(one.pages, request, conventions.mounts_are_live)
    if not pages.is_empty() { apps.push(RankedApp { app: one.app, pages }) }
  }

  if not apps.is_empty() { return :in_apps(apps) }

  has_page =
    portal.any(one => one.pages.any(page => pattern.matches(page.pattern, request.address)))
  :missed(if has_page { :wrong_method } else { :no_page })
}

spec fn Finding.is_true(self, request: Request, portal: [Table], conventions: Conventions) -> Bool {
  is_elsewhere = any other in conventions.elsewhere() { pattern.matches(other, request.address) }
  is_taken = any one in portal { takes(one, request) }
  is_matched = any one in portal {
    any page in one.pages { pattern.matches(page.pattern, request.address) }
  }

  match self {
    :served_elsewhere => is_elsewhere
    :in_apps(apps) => not is_elsewhere
      and is_taken
      and are_ranked(apps, request, portal, conventions.mounts_are_live)
    :missed(:wrong_method) => not is_elsewhere and not is_taken and is_matched
    :missed(:no_page) => not is_elsewhere and not is_matched
  }
}

spec fn takes(one: Table, request: Request) -> Bool {
  any page in one.pages { requests.accepts(page, request) }
}

spec fn are_ranked(
  apps: [RankedApp],
  request: Request,
  portal: [Table],
  are_mounts_live: Bool,
) -> Bool {
  wanted = portal.filter(one => takes(one, request))
  apps.size == wanted.size and every i in 0..apps.size {
    apps[i].app == wanted[i].app
      and ranking.is_exact(apps[i].pages, wanted[i].pages, request, are_mounts_live)
  }
}

spec fn Answer.has_warnings(self, wanted: [Warning]) -> Bool {
  every warning in wanted { @warnings.has(warning) }
}

pub fn Answer.outcome(self) -> Outcome {
  claim @calls_for(result.exit_code)

  match @finding {
    :missed(_) => :faulty
    :in_apps(_) | :served_elsewhere => if @warnings.is_empty() { :clean } else { :incomplete }
  }
}

// The exit codes that README.md promises.
pub spec fn Answer.calls_for(self, exit_code: u8) -> Bool {
  is_served = @finding is :in_apps(_) | :served_elsewhere
  match exit_code {
    0 => is_served and @warnings.size == 0
    1 => not is_served
    3 => is_served and @warnings.size > 0
    else => false
  }
}

// A request exits with 1 exactly when the report calls a redirect that makes it dead.
pub proof fn answer_agrees_with_report(
  answer: Answer,
  exit_code: u8,
  findings: Report,
  redirect: Referral,
  portal: [Table],
  conventions: Conventions,
) {
  spec asked = answer.question.request

  require answer.finding.is_true(asked, portal, conventions), answer.calls_for(exit_code)
  require findings.is_true(conventions), findings.has_tables(portal)
  require findings.elsewhere == conventions.elsewhere()
  require findings.redirects.found.checked.has(redirect)
  require redirect.target == :exact(asked.address), redirect.method == asked.method

  claim (exit_code == 1) == any dead in findings.redirects.dead { dead.referral == redirect }
}
